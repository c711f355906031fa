// Examples of a search that stops once it has found enough results.

import beam { Dropped, ResultLimits, ScoreOverflow }
import ./notation { Run, described, run }

const improving = "S: a -1, F! -9; a: b -1, G! -5; b: H! -1"

test "a search stops after the first step by which it has enough, and drops nothing for that" {
  one = run(improving, width: 2, enough: 1)
  expect one.expanded == "S" and not one.outcome.has_dropped()
  expect described(one.outcome.finished) == "F -9"
  expect described(one.outcome.unfinished) == "a -1"

  two = run(improving, width: 2, enough: 2)
  expect two.expanded == "S a" and not two.outcome.has_dropped()
  expect described(two.outcome.finished) == "a>G -6, F -9"
  expect described(two.outcome.unfinished) == "a>b -2"
}

test "a search ends with too few results if nothing can go on" {
  Run { outcome, expanded } =
    run(improving, width: 2, enough: each(none, some(4), some(Int.max_value())))
  expect described(outcome.finished) == "a>b>H -3, a>G -6, F -9"
  expect expanded == "S a b" and outcome.unfinished.is_empty() and not outcome.has_dropped()
}

test "a search ends with too few results if its steps run out" {
  outcome = run(improving, width: 2, max_steps: 1, enough: 2).outcome
  expect described(outcome.finished) == "F -9" and described(outcome.unfinished) == "a -1"
}

test "the step in which a search finds enough is taken in full" {
  Run { outcome, expanded } =
    run("S: F! -3, G! -1, H! -2, a -1, b -2; a: J! 0", width: 1, enough: 2)
  expect expanded == "S" and described(outcome.finished) == "G -1, H -2, F -3"
  expect described(outcome.unfinished) == "a -1" and outcome.dropped == Dropped { by_width: 1 }
}

test "sequences that finish with one key count once toward enough" {
  roads = "S: a -1, F! -9, F! -8; a: b -1, F! -2; b: c -1, G! -4; c: H! 0"
  Run { outcome, expanded } = run(roads, width: 2, enough: 2)
  expect expanded == "S a b" and described(outcome.finished) == "a>F -3, a>b>G -6"
  expect described(outcome.unfinished) == "a>b>c -3"
  expect outcome.merged == 2 and not outcome.has_dropped()
}

test "a search fails if its last step does, but not for a step that it doesn't take" {
  roads = "S: a 1, F! 0; a: G! 0, b {Int.max_value()}"
  outcome = run(roads, width: 2, enough: 1).outcome
  expect described(outcome.finished) == "F 0" and described(outcome.unfinished) == "a 1"
  expect run(roads, width: 2, enough: 2) fails ScoreOverflow { sequence_score: 1, .. }
}

test "a search with estimates and remembering stops when it has enough" {
  roads = "S: a -1 (-9), b -3 (-1); b: S -1, G! -2, c -1 (-1); a: d -1 (-8); c: H! 0"
  Run { outcome, expanded } = run(roads, width: 2, remembers: true, enough: 1)
  expect expanded == "S b a" and described(outcome.finished) == "b>G -5"
  expect described(outcome.unfinished) == "b>c -4 [-5], a>d -2 [-10]"
  expect outcome.repeats == 1 and not outcome.has_dropped()
}

const only_one = ResultLimits { total: 1, per_group: 1 }

test "a result that's cut still counts toward enough" {
  Run { outcome, expanded } = run(improving, width: 2, result_limits: only_one, enough: 2)
  expect expanded == "S a" and described(outcome.finished) == "a>G -6"
  expect outcome.dropped == Dropped { cut: 1 }
}

test "a key that's cut and finishes again counts once toward enough" {
  roads = "S: a 0, F! -1, G! -2; a: b 0, G! 0; b: c 0, H! -5; c: J! 0"
  Run { outcome, expanded } = run(roads, width: 2, result_limits: only_one, enough: 3)
  expect expanded == "S a b" and described(outcome.finished) == "a>G 0"
  expect outcome.dropped == Dropped { cut: 3 }
}

test "a search with one goal key never has enough of 2, and takes all its steps" {
  outcome = run("a -1, G! -1", width: 8, max_steps: 5, enough: 2).outcome
  expect described(outcome.finished) == "G -1" and described(outcome.unfinished) == "a>a>a>a>a -5"
  expect outcome.merged == 4 and outcome.repeats == 0 and not outcome.has_dropped()
}
