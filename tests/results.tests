// Examples of what becomes of finished sequences, and of which is the best.

import beam {
  Beam, Dropped, Extension, Limit, Limits, ResultLimits, ScoreOverflow, Sequence, State,
}

data Word { name: Text, family: Text }

Word is State {
  Label = Text
  fn key(self) -> Text { @name }
  fn group(self) -> Text { @family }
}

const trunk = Word { name: "trunk", family: "" }
const narrow = Limits { width: 1, per_group: 1 }

fn going_on(score: Int) -> Extension<Word> { Extension { label: "on", score, state: trunk } }

// "a/X 9" is an extension that finishes with key a and group X, and scores 9.
fn finishing(offer: Str) -> Extension<Word> {
  [name, family, score] =
    offer.replace("/", " ").words().map(word => copy word) else panic("a bad offer")
  Extension {
    label: name,
    score: score.to_int() else panic("a bad score"),
    state: Word { name, family },
    is_finished: true,
  }
}

// The one live sequence makes these offers, and also goes on with a score of 0.
fn offering(offers: Str) -> List<Extension<Word>> {
  offers.split(',').map(offer => finishing(offer)) + [going_on(0)]
}

fn step(edit searched: Beam<Word>, offers: Str) { searched.advance(_ => offering(offers)) }

fn described(found: Sequence<Word>) -> Text {
  "{found.state.name}/{found.state.family} {found.score}"
}

fn results(searched: Beam<Word>) -> Text { searched.finished().map(described).join(", ") }
fn best(searched: Beam<Word>) -> Text? { searched.best().map(described) }

test "there's no best result until one has finished" {
  var searched = Beam.new(trunk, narrow)
  expect searched.best() is none
  searched.advance(_ => [going_on(0)])
  expect searched.best() is none
}

test "with no limits, all that finish are results, and the first is the best" {
  var searched = Beam.new(trunk, narrow)
  step(edit searched, "a/X 9, b/X 8, c/X 7, d/Y 2, e/Z 1")
  expect results(searched) == "a/X 9, b/X 8, c/X 7, d/Y 2, e/Z 1"
  expect best(searched) == "a/X 9" and not searched.outcome().has_dropped()
}

test "a key that catches up with the best takes its place, if it finished first" {
  var searched = Beam.new(trunk, narrow)
  step(edit searched, "a/X 3, b/X 5")
  expect best(searched) == "b/X 5"
  step(edit searched, "c/X 5, a/X 5")
  expect results(searched) == "a/X 5, b/X 5, c/X 5" and best(searched) == "a/X 5"
}

test "the best result can be kept while the beam goes on" {
  var searched = Beam.new(trunk, narrow)
  step(edit searched, "a/X -3")
  earlier = searched.best()
  step(edit searched, "a/X -2")
  expect earlier?.score == -3 and best(searched) == "a/X -2"
}

fn limited(total: Limit, per_group: Limit) -> Beam<Word> {
  Beam.new(trunk, narrow, ResultLimits { total, per_group })
}

fn expect_counts(searched: Beam<Word>, merged: Size, cut: Size) {
  expect searched.merged == merged and searched.dropped == Dropped { cut }
  expect searched.dropped.total() == cut and searched.outcome().has_dropped() == (cut > 0)
}

// The step at which each result finished.
fn sizes(searched: Beam<Word>) -> List<Size> { searched.finished().map(found => found.size) }

test "what doesn't fit in the results, or in its group's share, is cut" {
  offers = "a/X 9, b/X 8, c/X 7, d/Y 2, e/Z 1"
  var searched = limited(3, 2)
  step(edit searched, offers)
  expect results(searched) == "a/X 9, b/X 8, d/Y 2"
  expect_counts(searched, merged: 0, cut: 2)

  outcome =
    beam.search(trunk, narrow, 1, _ => offering(offers), ResultLimits { total: 3, per_group: 2 })
  expect outcome.finished.map(described) == ["a/X 9", "b/X 8", "d/Y 2"]
  expect outcome.unfinished.map(found => found.labels()) == [["on"]]
  expect outcome.merged == 0 and outcome.dropped == Dropped { cut: 2 } and outcome.has_dropped()
}

test "a later step can cut an old result, unless that step fails" {
  var searched = limited(3, 2)
  step(edit searched, "a/X 9, b/X 8, c/X 7, d/Y 2, e/Z 1")
  searched.advance(_ => [finishing("f/Z 100"), going_on(1)])
  expect results(searched) == "f/Z 100, a/X 9, b/X 8"
  expect_counts(searched, merged: 0, cut: 3)

  // With its parent's 1, g would have 200.
  expect searched.advance(_ => [
    finishing("g/Y 199"),
    going_on(Int.max_value()),
  ]) fails ScoreOverflow { .. }
  expect results(searched) == "f/Z 100, a/X 9, b/X 8" and best(searched) == "f/Z 100"
  expect_counts(searched, merged: 0, cut: 3)
}

test "a tie doesn't replace a result, and the duplicate of one that's cut is cut too" {
  var searched = limited(2, 2)
  step(edit searched, "a/X 5, b/X 3")
  step(edit searched, "c/X 4, a/X 5, b/X 2")
  expect results(searched) == "a/X 5, c/X 4" and sizes(searched) == [1, 2]
  expect_counts(searched, merged: 1, cut: 2)
}

test "a result isn't merged into a better one that's cut" {
  var searched = limited(3, 1)
  step(edit searched, "a/X 9, b/Y 4")
  step(edit searched, "b/X 6")
  expect results(searched) == "a/X 9, b/Y 4"
  expect_counts(searched, merged: 0, cut: 1)

  step(edit searched, "b/X 10")
  expect results(searched) == "b/X 10"
  expect_counts(searched, merged: 1, cut: 2)
}

test "a tie for the last places goes to the keys that finished first" {
  var searched = limited(2, 2)
  step(edit searched, "a/X 3, b/X 5")
  expect best(searched) == "b/X 5"
  step(edit searched, "c/X 5, a/X 5")
  expect results(searched) == "a/X 5, b/X 5" and sizes(searched) == [2, 1]
  expect best(searched) == "a/X 5"
  expect_counts(searched, merged: 1, cut: 1)
}

test "a key that was cut counts as new if it finishes again" {
  var searched = limited(1, 1)
  step(edit searched, "a/X 1, b/X 5")
  step(edit searched, "a/X 5")
  expect results(searched) == "b/X 5"
  expect_counts(searched, merged: 0, cut: 2)
}

test "within a step too, a key's first sequence gives it its place, however it scores" {
  var searched = limited(1, 1)
  step(edit searched, "a/X 1, b/X 5, a/X 5")
  expect results(searched) == "a/X 5"
  expect_counts(searched, merged: 1, cut: 1)
}

test "a key whose result is cut keeps its place, if that step keeps it in another group" {
  var searched = limited(3, 1)
  step(edit searched, "a/X 5, b/Y 3")
  step(edit searched, "c/X 9, a/Z 3")
  expect results(searched) == "c/X 9, a/Z 3, b/Y 3"
  expect_counts(searched, merged: 0, cut: 1)
}

test "what's cut doesn't come back when a key leaves its group, so a worse one can take the room" {
  var searched = limited(3, 1)
  step(edit searched, "F/x -1, G/x -2")
  step(edit searched, "F/y 0, H/x -9")
  expect results(searched) == "F/y 0, H/x -9"
  expect_counts(searched, merged: 1, cut: 1)
}

test "the largest limits and the extreme scores are like any others" {
  var searched = limited(Int.max_value(), Int.max_value())
  step(edit searched, "a/X {Int.min_value()}")
  expect best(searched) == "a/X {Int.min_value()}"
  step(edit searched, "b/X {Int.max_value()}")
  expect results(searched) == "b/X {Int.max_value()}, a/X {Int.min_value()}"
  expect_counts(searched, merged: 0, cut: 0)
}
