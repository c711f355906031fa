// Examples of a search that stops once it has found enough results.

import beam { Dropped, Limit, Outcome, ResultLimits, ScoreOverflow }
import ./roads { Place, described, roads_from, start, wide }

// A search's outcome, and the keys that it expanded, in order.
data Run { outcome: Outcome<Place>, expanded: Text }

fn run(
  roads: Str,
  enough: Limit?,
  width: Limit = 2,
  max_steps: Size = 10,
  result_limits: ResultLimits? = none,
  remembers: Bool = false,
) -> Run {
  var asked = List<Text>()
  outcome = beam.search(start, wide(width), max_steps, place => {
    asked.push(place.name)
    roads_from(place, roads)
  }, result_limits, remembers, enough)

  Run { outcome, expanded: asked.join(" ") }
}

const improving = "S: a -1, F! -9; a: b -1, G! -5; b: H! -1"

test "a search stops after the first step by which it has enough, and drops nothing for that" {
  one = run(improving, enough: 1)
  expect one.expanded == "S" and not one.outcome.has_dropped()
  expect described(one.outcome.finished) == "F -9 [-9]"
  expect described(one.outcome.unfinished) == "a -1 [-1]"

  two = run(improving, enough: 2)
  expect two.expanded == "S a" and not two.outcome.has_dropped()
  expect described(two.outcome.finished) == "G -6 [-6], F -9 [-9]"
  expect described(two.outcome.unfinished) == "b -2 [-2]"
}

test "it ends with too few results if nothing can go on" {
  Run { outcome, expanded } = run(improving, enough: each(none, some(4), some(Int.max_value())))
  expect described(outcome.finished) == "H -3 [-3], G -6 [-6], F -9 [-9]"
  expect expanded == "S a b" and outcome.unfinished.is_empty() and not outcome.has_dropped()
}

test "or if the steps run out" {
  outcome = run(improving, enough: 2, max_steps: 1).outcome
  expect described(outcome.finished) == "F -9 [-9]" and described(outcome.unfinished) == "a -1 [-1]"
}

test "the last step is taken in full" {
  Run { outcome, expanded } = run("S: F! -3, G! -1, H! -2, a -1, b -2; a: J! 0", 2, width: 1)
  expect expanded == "S" and described(outcome.finished) == "G -1 [-1], H -2 [-2], F -3 [-3]"
  expect described(outcome.unfinished) == "a -1 [-1]" and outcome.dropped == Dropped { by_width: 1 }
}

test "sequences that finish with one key count once" {
  roads = "S: a -1, F! -9, F! -8; a: b -1, F! -2; b: c -1, G! -4; c: H! 0"
  Run { outcome, expanded } = run(roads, enough: 2)
  expect expanded == "S a b" and described(outcome.finished) == "F -3 [-3], G -6 [-6]"
  expect described(outcome.unfinished) == "c -3 [-3]"
  expect outcome.merged == 2 and not outcome.has_dropped()
}

test "a search fails if its last step does, but not for a step that it doesn't take" {
  roads = "S: a 1, F! 0; a: G! 0, b {Int.max_value()}"
  outcome = run(roads, enough: 1).outcome
  expect described(outcome.finished) == "F 0 [0]" and described(outcome.unfinished) == "a 1 [1]"
  expect run(roads, enough: 2) fails ScoreOverflow { sequence_score: 1, .. }
}

test "it stops in the same way with estimates and remembering" {
  roads = "S: a -1 (-9), b -3 (-1); b: S -1, G! -2, c -1 (-1); a: d -1 (-8); c: H! 0"
  Run { outcome, expanded } = run(roads, enough: 1, remembers: true)
  expect expanded == "S b a" and described(outcome.finished) == "G -5 [-5]"
  expect described(outcome.unfinished) == "c -4 [-5], d -2 [-10]"
  expect outcome.repeats == 1 and not outcome.has_dropped()
}

const only_one = ResultLimits { total: 1, per_group: 1 }

test "a result that's cut has still been found" {
  Run { outcome, expanded } = run(improving, enough: 2, result_limits: only_one)
  expect expanded == "S a" and described(outcome.finished) == "G -6 [-6]"
  expect outcome.dropped == Dropped { cut: 1 }
}

test "a key that's cut and finishes again still counts once" {
  roads = "S: a 0, F! -1, G! -2; a: b 0, G! 0; b: c 0, H! -5; c: J! 0"
  Run { outcome, expanded } = run(roads, enough: 3, result_limits: only_one)
  expect expanded == "S a b" and described(outcome.finished) == "G 0 [0]"
  expect outcome.dropped == Dropped { cut: 3 }
}
