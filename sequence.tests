data Place { name: Text }

Place is State {
  Label = Text
  fn key(self) -> Text { @name }
  fn group(self) -> Int { 0 }
}

fn go(from: Sequence<Place>, name: Str, score: Int) -> Sequence<Place> {
  from.followed_by(Step { label: "to {name}", score }, Place { name }, outlook: from.score + score)
}

test "a new sequence has no steps" {
  start = starting_at(Place { name: "home" })
  expect start.score == 0 and start.size == 0 and start.steps().is_empty()
}

test "two sequences go their own ways from a common prefix" {
  prefix = go(starting_at(Place { name: "home" }), "bridge", 5)
  left = go(prefix, "mill", -7)
  right = go(prefix, "inn", 2)
  expect left.steps()
    == [Step { label: "to bridge", score: 5 }, Step { label: "to mill", score: -7 }]
  expect left.score == -2 and left.state.name == "mill"
  expect right.labels() == ["to bridge", "to inn"] and right.score == 7
  expect prefix.labels() == ["to bridge"]
}

test "a long sequence is read and freed without running out of stack" {
  var walk = starting_at(Place { name: "home" })
  for _ in 0..200_000 { walk = go(walk, "on", 1) }
  expect walk.steps().size == 200_000 and walk.score == 200_000
}
