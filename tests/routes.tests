// Examples of finding routes, with estimates of what's left and a memory of where the beam has
// been.

import beam { Beam, Dropped, Extension, Limit, Limits, Outcome, ResultLimits, ScoreOverflow, State }
import ./notation { Place, Recorder, Run, described, offering, run, start, step, wide }

const highest = Int.max_value()
const lowest = Int.min_value()

test "an estimate steers the beam, and stays out of the score" {
  roads = "S: a -1 (-10), b -3 (-2); a: G! -10; b: G! -2"
  var searched = Beam.new(start, wide(1))
  expect described(searched.live) == "S 0"
  step(edit searched, roads)
  expect described(searched.live) == "b -3 [-5]" and searched.dropped == Dropped { by_width: 1 }

  finished = run(roads, width: 1).outcome.finished
  expect described(finished) == "b>G -5"
  expect finished[0].steps().map(taken => taken.score) == [-3, -2]
  expect described(run("S: a -1, b -3; a: G! -10; b: G! -2", width: 1).outcome.finished)
    == "a>G -11"
}

test "what's live is ranked and expanded by outlook, and the results are ranked by score" {
  var searched = Beam.new(start, Limits { width: 3, per_group: 2 })
  step(edit searched, "S: a -1 (-9), b -5 (-1), c -2 (-4), d/y -4 (-20), F! -7 (100), H! -6 (-100)")
  expect described(searched.live) == "b -5 [-6], c -2 [-6], d/y -4 [-24]"
  expect described(searched.outcome().unfinished) == described(searched.live)
  expect searched.dropped == Dropped { by_group: 1 }
  expect described(searched.finished()) == "H -6, F -7"
  expect searched.best()?.state.name == "H"

  var recorder = Recorder { roads: "" }
  searched.advance(place => recorder.expand(place))
  expect recorder.asked == ["b", "c", "d"]
}

test "a candidate that gives way to a lower score with its key is dropped by estimate" {
  var searched = Beam.new(start, wide(each(3, 1)))
  step(edit searched, "S: a -5, a -2 (-9), a -5 (-1)")
  expect described(searched.live) == "a -5"
  expect searched.merged == 1 and searched.dropped == Dropped { by_estimate: 1 }
  expect searched.dropped.total() == 1 and searched.outcome().has_dropped()
}

test "an earlier step's estimate doesn't count, except that a tie goes to the better parent" {
  var searched = Beam.new(start, wide(3))
  step(edit searched, "S: a 0 (-100), b -1 (100)")
  step(edit searched, "a: c -1, d 0; b: e 0")
  expect described(searched.live) == "a>d 0, b>e -1, a>c -1"
}

test "results are merged and cut by score, whatever their estimates" {
  var searched = Beam.new(start, wide(1), ResultLimits { total: 1, per_group: 1 })
  step(edit searched, "S: F! 2 (100), G! 1 (100), G! 3 (-100)")
  expect described(searched.finished()) == "G 3"
  expect searched.merged == 1 and searched.dropped == Dropped { cut: 1 }
}

test "an outlook that overflows fails the step, even if its candidate would have been lost" {
  var searched = Beam.new(start, wide(1))
  step(edit searched, "S: a -1")
  expect step(edit searched, "a: b 0, G! 0, b -2 ({lowest})") fails ScoreOverflow {
    sequence_score: -3,
    step_score: -9223372036854775808,
  }

  expect described(searched.live) == "a -1" and searched.finished().is_empty()
}

test "an estimate can't make up for a score that overflows" {
  expect run("S: a {highest}; a: b 1 (-5)", width: 1) fails ScoreOverflow { step_score: 1, .. }
}

fn remembering(width: Limit) -> Beam<Place> { Beam.new(start, wide(width), remembers: true) }

test "remembering gets the beam out of a cycle" {
  roads = "S: a -1; a: S -1, b -5; b: G! -1, a 0"
  var searched = remembering(1)
  for _ in 0..3 { step(edit searched, roads) }
  expect searched.live.is_empty() and searched.repeats == 2 and searched.outcome().repeats == 2

  outcome = run(roads, width: 1, remembers: true).outcome
  expect described(outcome.finished) == "a>b>G -7"
  expect outcome.repeats == 2 and outcome.merged == 0 and not outcome.has_dropped()

  forgetful = run(roads, width: 1).outcome
  expect forgetful.finished.is_empty() and forgetful.repeats == 0
  expect forgetful.dropped == Dropped { by_width: 5 }
}

test "a key can come again if it was dropped, if it scores higher or if it finishes" {
  roads = "S: a -5, b -1, c -9; b: a -1; a: c -10; c: a/y 13, a! 0"
  var searched = remembering(2)
  step(edit searched, roads)
  expect described(searched.live) == "b -1, a -5"
  step(edit searched, roads)
  expect described(searched.live) == "b>a -2, a>c -15"
  step(edit searched, roads)
  expect described(searched.live) == "b>a>c -12"
  expect described(searched.finished()) == "a>c>a -15"
  expect searched.repeats == 1 and searched.merged == 0
  expect searched.dropped == Dropped { by_width: 1 }
}

test "a key is expanded again when its score improves" {
  Run { outcome, expanded } = run("S: a -5, b -1; b: a -1; a: G! -1", width: 8, remembers: true)
  expect expanded == "S b a a" and described(outcome.finished) == "b>a>G -3"
  expect outcome.merged == 1 and outcome.repeats == 0 and not outcome.has_dropped()
}

test "a step that fails remembers nothing, and a repeat's outlook can fail one" {
  var searched = remembering(2)
  expect searched.advance_with([offering("a 1, b 1 ({highest})")]) fails ScoreOverflow { .. }
  expect described(searched.live) == "S 0"

  searched.advance_with([offering("a 1, G! 1 ({highest})")])
  expect described(searched.live) == "a 1" and described(searched.finished()) == "G 1"
  expect searched.repeats == 0

  expect searched.advance_with([offering("S -2 ({lowest}), c 0")]) fails ScoreOverflow { .. }
  searched.advance_with([offering("S -1 ({lowest}), c 0")])
  expect described(searched.live) == "a>c 1" and searched.repeats == 1
}

test "estimates play no part in what's a repeat, and repeats don't merge" {
  outcome =
    run("S: a 1 (-9), b 0 (9); a: b 0 (-9); b: a 0 (9), a 0 (9)", width: 2, remembers: true).outcome
  expect outcome.repeats == 4 and outcome.merged == 0 and not outcome.has_dropped()
}

test "a key that only finished isn't remembered" {
  var searched = remembering(1)
  step(edit searched, "S: a! 5, b 0")
  step(edit searched, "b: a 0")
  expect described(searched.live) == "b>a 0" and searched.repeats == 0
}

test "only the limit on steps ends a cycle that gains" {
  outcome = run("S: S 1", width: 1, remembers: true).outcome
  expect described(outcome.unfinished) == "S>S>S>S>S>S>S>S>S>S 10" and outcome.repeats == 0
}

// The README warns of this.
test "remembering misses a door that opens later, if the key leaves out the step" {
  remembers = each(false, true)
  var searched = Beam.new(start, wide(2), remembers: remembers)
  for roads in ["S: S -1", "S: G! -1"] { step(edit searched, roads) }
  expect searched.finished().is_empty() == remembers and not searched.outcome().has_dropped()
}

test "the records can still be built without their new fields" {
  extension = Extension { label: "a", score: 1, state: start, is_finished: false }
  dropped = Dropped { by_width: 1, by_group: 2, cut: 3 }
  outcome = Outcome<Place> { finished: [], unfinished: [], merged: 0, dropped }
  expect extension.estimate == 0 and outcome.dropped.total() == 6 and outcome.repeats == 0
}

data Cell { x: Int, y: Int }

Cell is State {
  Label = (Int, Int)
  fn key(self) -> (Int, Int) { (@x, @y) }
  fn group(self) -> Bool { true }
}

// A 30 by 30 grid, with two walls that a route has to wind around.
fn is_open(x: Int, y: Int) -> Bool {
  0 <= x < 30 and 0 <= y < 30 and not (x == 10 and y < 27) and not (x == 20 and y > 2)
}

fn moves_from(cell: Cell) -> List<Extension<Cell>> {
  near = [(cell.x + 1, cell.y), (cell.x, cell.y + 1), (cell.x - 1, cell.y), (cell.x, cell.y - 1)]
  near.filter(((x, y)) => is_open(x, y)).map(((x, y)) => Extension {
    label: (x, y),
    score: -(1 + (7 * x + 13 * y + x * y) % 9),
    state: Cell { x, y },
    is_finished: x == 29 and y == 29,
    estimate: -3 * (58 - x - y),
  })
}

fn cross_grid(width: Limit, remembers: Bool) -> Outcome<Cell> {
  beam.search(Cell { x: 0, y: 0 }, wide(width), 300, moves_from, remembers: remembers)
}

test "a beam that remembers finds a route around the walls of a grid" {
  outcome = cross_grid(50, remembers: true)
  expect outcome.finished.map(found => (found.score, found.size)) == [(-465, 116)]
  expect outcome.merged == 1_116 and outcome.repeats == 5_287
  expect not outcome.has_dropped() and outcome.unfinished.is_empty()

  narrow = cross_grid(10, remembers: true)
  expect narrow.finished.map(found => found.score) == [-468]
  expect narrow.dropped == Dropped { by_width: 254 }
}

test "one that doesn't remember finds none" {
  expect cross_grid(each(10, 50), remembers: false).finished.is_empty()
}
