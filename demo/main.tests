import system { FakeLog, FakeStdout }

test "a limit for each opening word lets other openings through" {
  var stdout = FakeStdout.new()
  code = with Console = edit stdout, Log = FakeLog.new() { main() }
  expect code == 0
  expect stdout.out.utf8_lossy().lines() == [
    "Width 3, with up to 3 for each opening word:",
    "  18%  the cat sleeps .",
    "  18%  the dog barks .",
    "  18%  the bird sings .",
    "  Dropped: 5",
    "Width 3, with up to 1 for each opening word:",
    "  18%  the cat sleeps .",
    "   9%  rain falls .",
    "   9%  my neighbor snores .",
    "  Dropped: 3",
  ]
}
