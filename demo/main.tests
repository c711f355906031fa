import system { FakeLog, FakeStdout }

test "a limit for each opening word lets other openings through" {
  var stdout = FakeStdout.new()
  code = with Console = edit stdout, Log = FakeLog.new() { main() }
  expect code == 0
  expect stdout.out.utf8_lossy().lines() == [
    "Width 3, with up to 3 for each opening word:",
    "  18%  the cat sleeps .",
    "  18%  the dog barks .",
    "  18%  the bird sings .",
    "  Dropped: 5",
    "Width 3, with up to 1 for each opening word:",
    "  18%  the cat sleeps .",
    "   9%  rain falls .",
    "   9%  my neighbor snores .",
    "  Dropped: 3",
  ]
}

// Every sentence that's found when there's room for all of them.
fn sentences_from(text: Str) -> List<Text> {
  model = learn(text)
  start = Draft { opening: "", last_word: "" }
  roomy = Limits { width: 100, per_group: 100 }
  outcome = beam.search(start, roomy, max_steps: 10, expand: draft => next_words(model, draft))
  expect not outcome.has_dropped()
  outcome.finished.map(sentence => sentence.labels().join(" "))
}

test "sentences that end alike aren't merged if they open differently" {
  expect sentences_from("the cat .\nthe cat .\nthe dog .\na cat .\na dog .")
    == ["the cat .", "the dog .", "a cat .", "a dog ."]
}

type Word = the | my | cat | dog

test "if nothing is dropped, each opening word has a sentence for each of its endings" (
  lines: [[Word; 3]; 5],
) {
  found =
    sentences_from(lines.map(line => "{line[0].name} {line[1].name} {line[2].name} .").join("\n"))
  for [opening, _, ending] in lines {
    expect found.any(
      sentence => sentence.starts_with("{opening.name} ") and sentence.ends_with("{ending.name} .")
    )
  }
}
