// Examples of what becomes of finished sequences, and of which is the best.

import beam { Beam, Dropped, Limit, ResultLimits, ScoreOverflow }
import ./notation { Place, described, description_of, run, start, step, wide }

// The one live sequence makes these offers, and also goes on with a score of 0. So a result that
// finished in the third step is described as "on>on>a 5".
fn finish(edit searched: Beam<Place>, offers: Str) { step(edit searched, "{offers}, on 0") }

fn results(searched: Beam<Place>) -> Text { described(searched.finished()) }
fn best(searched: Beam<Place>) -> Text? { searched.best().map(description_of) }

test "there's no best result until one has finished" {
  var searched = Beam.new(start, wide(1))
  expect searched.best() is none
  step(edit searched, "on 0")
  expect searched.best() is none
}

test "with no limits, all that finish are results, and the first is the best" {
  var searched = Beam.new(start, wide(1))
  finish(edit searched, "a! 9, b! 8, c! 7, d/y! 2, e/z! 1")
  expect results(searched) == "a 9, b 8, c 7, d/y 2, e/z 1"
  expect best(searched) == "a 9" and not searched.outcome().has_dropped()
}

test "a key that catches up with the best takes its place, if it finished first" {
  var searched = Beam.new(start, wide(1))
  finish(edit searched, "a! 3, b! 5")
  expect best(searched) == "b 5"
  finish(edit searched, "c! 5, a! 5")
  expect results(searched) == "on>a 5, b 5, on>c 5" and best(searched) == "on>a 5"
}

test "the best result can be kept while the beam goes on" {
  var searched = Beam.new(start, wide(1))
  finish(edit searched, "a! -3")
  earlier = searched.best()
  finish(edit searched, "a! -2")
  expect earlier?.score == -3 and best(searched) == "on>a -2"
}

fn limited(total: Limit, per_group: Limit) -> Beam<Place> {
  Beam.new(start, wide(1), ResultLimits { total, per_group })
}

fn expect_counts(searched: Beam<Place>, merged: Size, cut: Size) {
  expect searched.merged == merged and searched.dropped == Dropped { cut }
  expect searched.dropped.total() == cut and searched.outcome().has_dropped() == (cut > 0)
}

test "what doesn't fit in the results, or in its group's share, is cut" {
  offers = "a! 9, b! 8, c! 7, d/y! 2, e/z! 1"
  var searched = limited(3, 2)
  finish(edit searched, offers)
  expect results(searched) == "a 9, b 8, d/y 2"
  expect_counts(searched, merged: 0, cut: 2)

  result_limits = ResultLimits { total: 3, per_group: 2 }
  outcome = run("{offers}, on 0", width: 1, max_steps: 1, result_limits: result_limits).outcome
  expect described(outcome.finished) == "a 9, b 8, d/y 2"
  expect described(outcome.unfinished) == "on 0"
  expect outcome.merged == 0 and outcome.dropped == Dropped { cut: 2 } and outcome.has_dropped()
}

test "a later step can cut an old result, unless that step fails" {
  var searched = limited(3, 2)
  finish(edit searched, "a! 9, b! 8, c! 7, d/y! 2, e/z! 1")
  step(edit searched, "f/z! 100, on 1")
  expect results(searched) == "on>f/z 100, a 9, b 8"
  expect_counts(searched, merged: 0, cut: 3)

  // With its parent's 1, g would have 200.
  expect step(edit searched, "g/y! 199, on {Int.max_value()}") fails ScoreOverflow { .. }
  expect results(searched) == "on>f/z 100, a 9, b 8" and best(searched) == "on>f/z 100"
  expect_counts(searched, merged: 0, cut: 3)
}

test "a tie doesn't replace a result, and the duplicate of one that's cut is cut too" {
  var searched = limited(2, 2)
  finish(edit searched, "a! 5, b! 3")
  finish(edit searched, "c! 4, a! 5, b! 2")
  expect results(searched) == "a 5, on>c 4"
  expect_counts(searched, merged: 1, cut: 2)
}

test "a result isn't merged into a better one that's cut" {
  var searched = limited(3, 1)
  finish(edit searched, "a! 9, b/y! 4")
  finish(edit searched, "b! 6")
  expect results(searched) == "a 9, b/y 4"
  expect_counts(searched, merged: 0, cut: 1)

  finish(edit searched, "b! 10")
  expect results(searched) == "on>on>b 10"
  expect_counts(searched, merged: 1, cut: 2)
}

test "a tie for the last places goes to the keys that finished first" {
  var searched = limited(2, 2)
  finish(edit searched, "a! 3, b! 5")
  expect best(searched) == "b 5"
  finish(edit searched, "c! 5, a! 5")
  expect results(searched) == "on>a 5, b 5" and best(searched) == "on>a 5"
  expect_counts(searched, merged: 1, cut: 1)
}

test "a key that was cut counts as new if it finishes again" {
  var searched = limited(1, 1)
  finish(edit searched, "a! 1, b! 5")
  finish(edit searched, "a! 5")
  expect results(searched) == "b 5"
  expect_counts(searched, merged: 0, cut: 2)
}

test "a key's first sequence in a step gives it its place among ties, however it scores" {
  var searched = limited(1, 1)
  finish(edit searched, "a! 1, b! 5, a! 5")
  expect results(searched) == "a 5"
  expect_counts(searched, merged: 1, cut: 1)
}

test "a key whose result is cut keeps its place, if that step keeps it in another group" {
  var searched = limited(3, 1)
  finish(edit searched, "a! 5, b/y! 3")
  finish(edit searched, "c! 9, a/z! 3")
  expect results(searched) == "on>c 9, on>a/z 3, b/y 3"
  expect_counts(searched, merged: 0, cut: 1)
}

test "what's cut doesn't come back when a key leaves its group, so a worse one can take the room" {
  var searched = limited(3, 1)
  finish(edit searched, "F! -1, G! -2")
  finish(edit searched, "F/y! 0, H! -9")
  expect results(searched) == "on>F/y 0, on>H -9"
  expect_counts(searched, merged: 1, cut: 1)
}

test "the largest result limits and the extreme scores are like any others" {
  var searched = limited(Int.max_value(), Int.max_value())
  finish(edit searched, "a! {Int.min_value()}")
  expect best(searched) == "a {Int.min_value()}"
  finish(edit searched, "b! {Int.max_value()}")
  expect results(searched) == "on>b {Int.max_value()}, a {Int.min_value()}"
  expect_counts(searched, merged: 0, cut: 0)
}

test "a key that leaves its group makes room for one that joins it in the same step" {
  roads = "S: F! 5, G! 3, a 0; a: H! 9, F/y! 7"
  outcome = run(roads, width: 8, result_limits: ResultLimits { total: 3, per_group: 2 }).outcome
  expect described(outcome.finished) == "a>H 9, a>F/y 7, G 3"
  expect outcome.merged == 1 and outcome.repeats == 0 and not outcome.has_dropped()
}

test "a step that fails gives no key a place among the results that tie" {
  result_limits = each(none, some(ResultLimits { total: 2, per_group: 2 }))
  var searched = Beam.new(start, wide(8), result_limits)
  expect step(edit searched, "F! 0, a {Int.max_value()} (1)") fails ScoreOverflow { .. }
  step(edit searched, "G! 0, F! 0")
  expect results(searched) == "G 0, F 0" and best(searched) == "G 0" and searched.repeats == 0
  expect_counts(searched, merged: 0, cut: 0)
}
