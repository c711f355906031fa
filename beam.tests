// Examples of plain steps and searches. Those of each option are in tests/.

import sim
import tasks
import ./tests/notation { NoMap, Place, Recorder, described, offering, run, start, step, wide }

test "the beam keeps a second best that later wins" {
  var beam = Beam.new(start, wide(2))
  step(edit beam, "inn 5, mill 4, pond 3")
  expect described(beam.live) == "inn 5, mill 4"

  step(edit beam, "mill: farm 9; inn: well 1")
  expect described(beam.live) == "mill>farm 13, inn>well 6"
}

test "merges and drops add up over the steps" {
  var beam = Beam.new(start, Limits { width: 2, per_group: 1 })
  beam.advance_with([offering("mill/m 5, moor/m 4, inn/i 3, pond/p 2")])
  beam.advance_with([offering("farm/f 0, well/w -9"), offering("farm/f 3, ford/f 2, bog/b -9")])
  expect described(beam.live) == "inn>farm/f 6, mill>well/w -4"
  expect beam.merged == 1 and beam.dropped == Dropped { by_width: 2, by_group: 2 }
}

test "a tie goes to the better parent, and then to the earlier extension" {
  var beam = Beam.new(start, wide(3))
  beam.advance_with([offering("inn 1, mill 2")])
  beam.advance_with([offering("well 0, farm 0"), offering("bog 1, farm 1, pond 1")])
  expect described(beam.live) == "mill>well 2, mill>farm 2, inn>bog 2"
}

test "a dead end isn't a drop, and an empty beam stays empty" {
  var beam = Beam.new(start, wide(1))
  step(edit beam, "")
  step(edit beam, "inn 1")
  expect beam.live.is_empty() and beam.dropped.total() == 0
}

test "a score that overflows fails the step, and changes nothing" {
  (extreme, further) = each((Int.max_value(), 1), (Int.min_value(), -1))
  var beam = Beam.new(start, wide(1))
  step(edit beam, "inn {extreme}")
  expect step(edit beam, "mill 0, mill 0, pond 0, well {further}") fails ScoreOverflow { .. }
  expect described(beam.live) == "inn {extreme}"
  expect beam.merged == 0 and beam.dropped.total() == 0
}

test "the wrong number of lists is a panic, and not a step that skips a sequence" {
  sim.allow_panics(1)
  lists = each(0, 2)
  expect tasks.isolated(() => {
    var beam = Beam.new(start, wide(1))
    beam.advance_with(List.filled(lists, List<Extension<Place>>()))
  }) fails tasks.StopReport { reason: :panic, .. }
}

test "a failure of the caller's own passes through, and changes nothing" {
  var beam = Beam.new(start, wide(2))
  step(edit beam, "inn 2, mill 1")
  expect step(edit beam, "inn: well 1; mill: ?") fails NoMap {}
  expect described(beam.live) == "inn 2, mill 1"
}

test "a step calls expand once for each live sequence, best outlook first" {
  var beam = Beam.new(start, wide(3)), recorder = Recorder { roads: "mill: ; well 0" }
  step(edit beam, "inn 1, bog 0, pond 3, town! 9, mill 2")
  beam.advance(place => recorder.expand(place))
  expect recorder.asked == ["pond", "mill", "inn"]
}

test "once expand has failed, it isn't called again" {
  var beam = Beam.new(start, wide(3)), recorder = Recorder { roads: "mill: ?; well 0" }
  step(edit beam, "inn 1, pond 3, mill 2")
  expect beam.advance(place => recorder.expand(place)) fails NoMap {}
  expect recorder.asked == ["pond", "mill"]
}

test "finished sequences take no room, and the beam's limits don't apply to them" {
  var beam = Beam.new(start, wide(1))
  step(edit beam, "moor! 7, mill 1, market! 9")
  step(edit beam, "meadow! 7")
  expect described(beam.finished()) == "market 9, mill>meadow 8, moor 7"
  expect beam.live.is_empty() and beam.dropped.total() == 0
}

test "a sequence can both end at a state and go on from it" {
  var beam = Beam.new(start, wide(1))
  step(edit beam, "inn! 2, inn 1")
  expect described(beam.finished()) == "inn 2" and described(beam.live) == "inn 1"
  expect beam.merged == 0
}

test "a finished sequence gives way only to a better one with its key" {
  var beam = Beam.new(start, wide(1))
  step(edit beam, "inn! 5, well! 5, bog! 5, mill 0")
  step(edit beam, "inn! 4, well! 5, bog! 6")
  expect described(beam.finished()) == "mill>bog 6, inn 5, well 5"
  expect beam.merged == 3
}

test "a step that fails sets nothing aside" {
  var beam = Beam.new(start, wide(1))
  step(edit beam, "inn {Int.max_value()}")
  expect step(edit beam, "mill! 0, well! 1") fails ScoreOverflow { .. }
  expect beam.finished().is_empty()
}

// The quick start, by the inn, is the slow way to town.
const to_town = "S: inn -1, mill -2, pond -3; inn: town! -9; mill: town! -2"
const with_a_cycle = "{to_town}; pond: pond -1"

test "a narrow search ends when its beam empties, and says that it dropped something" {
  // A thorough run damages the roads that `run` is given, which could leave this search in a cycle.
  var recorder = Recorder { roads: with_a_cycle }
  outcome = search(start, wide(1), 1 << 56, place => recorder.expand(place))
  expect described(outcome.finished) == "inn>town -10" and outcome.unfinished.is_empty()
  expect outcome.has_dropped()
}

test "a search that could go on forever returns what's left after its last step" {
  outcome = run(with_a_cycle, width: 3, max_steps: 3).outcome
  expect described(outcome.finished) == "mill>town -4"
  expect described(outcome.unfinished) == "pond>pond>pond -5"
  expect outcome.merged == 1 and not outcome.has_dropped()
}

test "a search of no steps returns its start" {
  outcome = run(with_a_cycle, width: 3, max_steps: 0).outcome
  expect outcome.finished.is_empty() and outcome.unfinished.map(route => route.size) == [0]
}

test "a search calls expand only for what's live at each of its steps" {
  (max_steps, expected) = each((0, ""), (1, "S"), (3, "S inn mill pond pond"))
  expect run(with_a_cycle, width: 3, max_steps: max_steps).expanded == expected
}

test "a failure ends a search at once, whatever has finished by then" {
  var recorder = Recorder { roads: "{to_town}; pond: bog -1; bog: ?" }
  expect search(start, wide(3), 9, place => recorder.expand(place)) fails NoMap {}
  expect recorder.asked == ["S", "inn", "mill", "pond", "bog"]
}

test "a search whose score overflows says which sum didn't fit" {
  expect run("S: inn {Int.max_value()}; inn: inn 2", width: 1) fails ScoreOverflow {
    sequence_score: 9223372036854775807,
    step_score: 2,
  }

  expect "{ScoreOverflow { sequence_score: 7, step_score: 2 }}"
    == "a step of 2 after a score of 7 doesn't fit in an Int"
}

test "the records can be built without the fields that only an option needs" {
  extension = Extension { label: "a", score: 1, state: start, is_finished: false }
  dropped = Dropped { by_width: 1, by_group: 2, cut: 3 }
  outcome = Outcome<Place> { finished: [], unfinished: [], merged: 0, dropped }
  expect extension.estimate == 0 and outcome.dropped.total() == 6 and outcome.repeats == 0
}
