// Examples of extensions that estimate the score that's still to come.

import beam { Beam, Dropped, Limits, ResultLimits, ScoreOverflow }
import ./notation { Recorder, described, run, start, step, wide }

const highest = Int.max_value()
const lowest = Int.min_value()

test "an estimate steers the beam, and stays out of the score" {
  roads = "S: a -1 (-10), b -3 (-2); a: G! -10; b: G! -2"
  var searched = Beam.new(start, wide(1))
  expect described(searched.live) == "S 0"
  step(edit searched, roads)
  expect described(searched.live) == "b -3 [-5]" and searched.dropped == Dropped { by_width: 1 }

  finished = run(roads, width: 1).outcome.finished
  expect described(finished) == "b>G -5"
  expect finished[0].steps().map(taken => taken.score) == [-3, -2]
  expect described(run("S: a -1, b -3; a: G! -10; b: G! -2", width: 1).outcome.finished)
    == "a>G -11"
}

test "what's live is ranked and expanded by outlook, and the results are ranked by score" {
  var searched = Beam.new(start, Limits { width: 3, per_group: 2 })
  step(edit searched, "S: a -1 (-9), b -5 (-1), c -2 (-4), d/y -4 (-20), F! -7 (100), H! -6 (-100)")
  expect described(searched.live) == "b -5 [-6], c -2 [-6], d/y -4 [-24]"
  expect described(searched.outcome().unfinished) == described(searched.live)
  expect searched.dropped == Dropped { by_group: 1 }
  expect described(searched.finished()) == "H -6, F -7"
  expect searched.best()?.state.name == "H"

  var recorder = Recorder { roads: "" }
  searched.advance(place => recorder.expand(place))
  expect recorder.asked == ["b", "c", "d"]
}

test "a candidate that gives way to a lower score with its key is dropped by estimate" {
  var searched = Beam.new(start, wide(each(3, 1)))
  step(edit searched, "S: a -5, a -2 (-9), a -5 (-1)")
  expect described(searched.live) == "a -5"
  expect searched.merged == 1 and searched.dropped == Dropped { by_estimate: 1 }
  expect searched.dropped.total() == 1 and searched.outcome().has_dropped()
}

test "an earlier step's estimate doesn't count, except that a tie goes to the better parent" {
  var searched = Beam.new(start, wide(3))
  step(edit searched, "S: a 0 (-100), b -1 (100)")
  step(edit searched, "a: c -1, d 0; b: e 0")
  expect described(searched.live) == "a>d 0, b>e -1, a>c -1"
}

test "results are merged and cut by score, whatever their estimates" {
  var searched = Beam.new(start, wide(1), ResultLimits { total: 1, per_group: 1 })
  step(edit searched, "S: F! 2 (100), G! 1 (100), G! 3 (-100)")
  expect described(searched.finished()) == "G 3"
  expect searched.merged == 1 and searched.dropped == Dropped { cut: 1 }
}

test "an outlook that overflows fails the step, even if its candidate would have been lost" {
  var searched = Beam.new(start, wide(1))
  step(edit searched, "S: a -1")
  expect step(edit searched, "a: b 0, G! 0, b -2 ({lowest})") fails ScoreOverflow {
    sequence_score: -3,
    step_score: -9223372036854775808,
  }

  expect described(searched.live) == "a -1" and searched.finished().is_empty()
}

test "an estimate can't make up for a score that overflows" {
  expect run("S: a {highest}; a: b 1 (-5)", width: 1) fails ScoreOverflow { step_score: 1, .. }
}
