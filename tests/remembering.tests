// Examples of a beam that remembers where it has been.

import beam { Beam, Dropped, Limit, ResultLimits, ScoreOverflow }
import ./notation { Place, Run, described, description_of, offering, run, start, step, wide }

const highest = Int.max_value()
const lowest = Int.min_value()

fn remembering(width: Limit) -> Beam<Place> { Beam.new(start, wide(width), remembers: true) }

test "remembering gets the beam out of a cycle" {
  roads = "S: a -1; a: S -1, b -5; b: G! -1, a 0"
  var searched = remembering(1)
  for _ in 0..3 { step(edit searched, roads) }
  expect searched.live.is_empty() and searched.repeats == 2 and searched.outcome().repeats == 2

  outcome = run(roads, width: 1, remembers: true).outcome
  expect described(outcome.finished) == "a>b>G -7"
  expect outcome.repeats == 2 and outcome.merged == 0 and not outcome.has_dropped()

  forgetful = run(roads, width: 1).outcome
  expect forgetful.finished.is_empty() and forgetful.repeats == 0
  expect forgetful.dropped == Dropped { by_width: 5 }
}

test "a key is no repeat if it was dropped, if it scores higher or if it finishes" {
  roads = "S: a -5, b -1, c -9; b: a -1; a: c -10; c: a/y 13, a! 0"
  var searched = remembering(2)
  step(edit searched, roads)
  expect described(searched.live) == "b -1, a -5"
  step(edit searched, roads)
  expect described(searched.live) == "b>a -2, a>c -15"
  step(edit searched, roads)
  expect described(searched.live) == "b>a>c -12"
  expect described(searched.finished()) == "a>c>a -15"
  expect searched.repeats == 1 and searched.merged == 0
  expect searched.dropped == Dropped { by_width: 1 }
}

test "a key is expanded again when its score improves" {
  Run { outcome, expanded } = run("S: a -5, b -1; b: a -1; a: G! -1", width: 8, remembers: true)
  expect expanded == "S b a a" and described(outcome.finished) == "b>a>G -3"
  expect outcome.merged == 1 and outcome.repeats == 0 and not outcome.has_dropped()
}

test "a step that fails remembers nothing, and a repeat's outlook can fail one" {
  var searched = remembering(2)
  expect searched.advance_with([offering("a 1, b 1 ({highest})")]) fails ScoreOverflow { .. }
  expect described(searched.live) == "S 0"

  searched.advance_with([offering("a 1, G! 1 ({highest})")])
  expect described(searched.live) == "a 1" and described(searched.finished()) == "G 1"
  expect searched.repeats == 0

  expect searched.advance_with([offering("S -2 ({lowest}), c 0")]) fails ScoreOverflow { .. }
  searched.advance_with([offering("S -1 ({lowest}), c 0")])
  expect described(searched.live) == "a>c 1" and searched.repeats == 1
}

test "estimates play no part in what's a repeat, and repeats don't merge" {
  outcome =
    run("S: a 1 (-9), b 0 (9); a: b 0 (-9); b: a 0 (9), a 0 (9)", width: 2, remembers: true).outcome
  expect outcome.repeats == 4 and outcome.merged == 0 and not outcome.has_dropped()
}

test "a key that only finished isn't remembered" {
  var searched = remembering(1)
  step(edit searched, "S: a! 5, b 0")
  step(edit searched, "b: a 0")
  expect described(searched.live) == "b>a 0" and searched.repeats == 0
}

test "only the limit on steps ends a cycle that gains" {
  outcome = run("S: S 1", width: 1, remembers: true).outcome
  expect described(outcome.unfinished) == "S>S>S>S>S>S>S>S>S>S 10" and outcome.repeats == 0
}

// The README warns of this.
test "remembering misses a door that opens later, if the key leaves out the step" {
  remembers = each(false, true)
  var searched = Beam.new(start, wide(2), remembers: remembers)
  for roads in ["S: S -1", "S: G! -1"] { step(edit searched, roads) }
  expect searched.finished().is_empty() == remembers and not searched.outcome().has_dropped()
}

test "a score that was dropped by estimate isn't remembered" {
  var searched = remembering(8)
  step(edit searched, "S: a -5, a -2 (-9)")
  expect described(searched.live) == "a -5" and searched.dropped == Dropped { by_estimate: 1 }
  step(edit searched, "a: a 1")
  expect described(searched.live) == "a>a -4" and searched.dropped == Dropped { by_estimate: 1 }
  expect searched.repeats == 0 and searched.merged == 0
}

test "a sequence can finish at the start's key, where going on would be a repeat" {
  outcome = run("S: S! 0, S 0", width: 8, max_steps: 10, remembers: true).outcome
  expect outcome.finished is [only] and description_of(only) == "S 0" and only.size == 1
  expect outcome.unfinished.is_empty()
  expect outcome.repeats == 1 and outcome.merged == 0 and not outcome.has_dropped()
}

test "a copy of a beam has a memory and results of its own" {
  var original = Beam.new(start, wide(8), ResultLimits { total: 1, per_group: 1 }, remembers: true)
  step(edit original, "S: F! -5, a -1")
  var copied = copy original
  step(edit original, "a: G! -1, b -1")
  step(edit copied, "a: H! -9, b -1")
  expect described(original.finished()) == "a>G -2" and described(copied.finished()) == "F -5"
  for searched in [original, copied] {
    expect described(searched.live) == "a>b -2" and searched.dropped == Dropped { cut: 1 }
    expect searched.repeats == 0 and searched.merged == 0
  }
}
