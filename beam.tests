import sim
import tasks

// Its key is its name, and its group is the name's first letter.
data Place { name: Text }

Place is State {
  Label = Text
  fn key(self) -> Text { @name }
  fn group(self) -> Text { @name.first_bytes(1) }
}

fn to(name: Str, score: Int) -> Extension<Place> {
  Extension { label: name, score, state: Place { name } }
}

fn ending_at(name: Str, score: Int) -> Extension<Place> {
  Extension { ..to(name, score), is_finished: true }
}

fn from_home(width: Limit, per_group: Limit) -> Beam<Place> {
  Beam.new(Place { name: "home" }, Limits { width, per_group })
}

fn described(sequences: [Sequence<Place>]) -> Text {
  sequences.map(route => "{route.labels().join(">")} {route.score}").join(", ")
}

test "the beam keeps a second best that later wins" {
  var beam = from_home(2, 2)
  beam.advance(_ => [to("inn", 5), to("mill", 4), to("pond", 3)])
  expect described(beam.live) == "inn 5, mill 4"

  beam.advance(place => if place.name == "mill" { [to("farm", 9)] } else { [to("well", 1)] })
  expect described(beam.live) == "mill>farm 13, inn>well 6"
}

test "merges and drops add up over the steps" {
  var beam = from_home(2, 1)
  beam.advance_with([[to("mill", 5), to("moor", 4), to("inn", 3), to("pond", 2)]])
  beam.advance_with([
    [to("farm", 0), to("well", -9)],
    [to("farm", 3), to("ford", 2), to("bog", -9)],
  ])
  expect described(beam.live) == "inn>farm 6, mill>well -4"
  expect beam.merged == 1 and beam.dropped == Dropped { by_width: 2, by_group: 2 }
}

test "a tie goes to the better parent, and then to the earlier extension" {
  var beam = from_home(3, 3)
  beam.advance_with([[to("inn", 1), to("mill", 2)]])
  beam.advance_with([[to("well", 0), to("farm", 0)], [to("bog", 1), to("farm", 1), to("pond", 1)]])
  expect described(beam.live) == "mill>well 2, mill>farm 2, inn>bog 2"
}

test "a dead end isn't a drop, and an empty beam stays empty" {
  var beam = from_home(1, 1)
  beam.advance(_ => [])
  beam.advance(_ => [to("inn", 1)])
  expect beam.live.is_empty() and beam.dropped.total() == 0
}

test "a score that overflows fails the step, and changes nothing" {
  (extreme, further) = each((Int.max_value(), 1), (Int.min_value(), -1))
  var beam = from_home(1, 1)
  beam.advance(_ => [to("inn", extreme)])
  expect beam.advance(_ => [
    to("mill", 0),
    to("mill", 0),
    to("pond", 0),
    to("well", further),
  ]) fails ScoreOverflow { .. }
  expect described(beam.live) == "inn {extreme}"
  expect beam.merged == 0 and beam.dropped.total() == 0
}

test "the wrong number of lists is a panic, and not a step that skips a sequence" {
  sim.allow_panics(1)
  lists = each(0, 2)
  expect tasks.isolated(() => {
    var beam = from_home(1, 1)
    beam.advance_with(List.filled(lists, List<Extension<Place>>()))
  }) fails tasks.StopReport { reason: :panic, .. }
}

data NoMap {}

test "a failure of the caller's own passes through, and changes nothing" {
  var beam = from_home(2, 2)
  beam.advance(_ => [to("inn", 2), to("mill", 1)])
  expect beam.advance(place => if place.name == "inn" {
    [to("well", 1)]
  } else {
    fail NoMap {}
  }) fails NoMap {}

  expect described(beam.live) == "inn 2, mill 1"
}

test "a step calls expand once for each live sequence, best first" {
  var beam = from_home(3, 3), asked = List<Text>()
  beam.advance(_ => [
    to("inn", 1),
    to("bog", 0),
    to("pond", 3),
    ending_at("town", 9),
    to("mill", 2),
  ])
  beam.advance(place => {
    asked.push(place.name)
    if place.name == "mill" { [] } else { [to("well", 0)] }
  })

  expect asked == ["pond", "mill", "inn"]
}

test "once expand has failed, it isn't called again" {
  var beam = from_home(3, 3), asked = List<Text>()
  beam.advance(_ => [to("inn", 1), to("pond", 3), to("mill", 2)])
  expect beam.advance(place => {
    asked.push(place.name)
    if place.name == "mill" { fail NoMap {} }
    [to("well", 0)]
  }) fails NoMap {}

  expect asked == ["pond", "mill"]
}

test "finished sequences take no room, and the beam's limits don't apply to them" {
  var beam = from_home(1, 1)
  beam.advance(_ => [ending_at("moor", 7), to("mill", 1), ending_at("market", 9)])
  beam.advance(_ => [ending_at("meadow", 7)])
  expect described(beam.finished()) == "market 9, mill>meadow 8, moor 7"
  expect beam.live.is_empty() and beam.dropped.total() == 0
}

test "a sequence can both end at a state and go on from it" {
  var beam = from_home(1, 1)
  beam.advance(_ => [ending_at("inn", 2), to("inn", 1)])
  expect described(beam.finished()) == "inn 2" and described(beam.live) == "inn 1"
  expect beam.merged == 0
}

test "a finished sequence gives way only to a better one with its key" {
  var beam = from_home(1, 1)
  beam.advance(_ => [ending_at("inn", 5), ending_at("well", 5), ending_at("bog", 5), to("mill", 0)])
  beam.advance(_ => [ending_at("inn", 4), ending_at("well", 5), ending_at("bog", 6)])
  expect described(beam.finished()) == "mill>bog 6, inn 5, well 5"
  expect beam.merged == 3
}

test "a step that fails sets nothing aside" {
  var beam = from_home(1, 1)
  beam.advance(_ => [to("inn", Int.max_value())])
  expect beam.advance(_ => [ending_at("mill", 0), ending_at("well", 1)]) fails ScoreOverflow { .. }
  expect beam.finished().is_empty()
}

// The quick start, by the inn, is the slow way to town. The pond leads back to itself.
fn roads(place: Place) -> List<Extension<Place>> {
  match place.name {
    "home" => [to("inn", -1), to("mill", -2), to("pond", -3)]
    "inn" => [ending_at("town", -9)]
    "mill" => [ending_at("town", -2)]
    else => [to("pond", -1)]
  }
}

fn search_roads(width: Limit, max_steps: Size) -> Outcome<Place> {
  search(Place { name: "home" }, Limits { width, per_group: width }, max_steps, roads)
}

test "a narrow search ends when its beam empties, and says that it dropped something" {
  outcome = search_roads(1, 1 << 56)
  expect described(outcome.finished) == "inn>town -10" and outcome.unfinished.is_empty()
  expect outcome.has_dropped()
}

test "a search that could go on forever returns what's left after its last step" {
  outcome = search_roads(3, 3)
  expect described(outcome.finished) == "mill>town -4"
  expect described(outcome.unfinished) == "pond>pond>pond -5"
  expect outcome.merged == 1 and not outcome.has_dropped()
}

test "a search of no steps returns its start" {
  outcome = search_roads(3, 0)
  expect outcome.finished.is_empty() and outcome.unfinished.map(route => route.size) == [0]
}

test "a search calls expand only for what's live at each of its steps" {
  (max_steps, expected) = each((0, ""), (1, "home"), (3, "home inn mill pond pond"))
  var asked = List<Text>()
  _ = search(Place { name: "home" }, Limits { width: 3, per_group: 3 }, max_steps, place => {
    asked.push(place.name)
    roads(place)
  })

  expect asked.join(" ") == expected
}

test "a failure ends a search at once, whatever has finished by then" {
  var asked = List<Text>()
  expect search(Place { name: "home" }, Limits { width: 3, per_group: 3 }, 9, place => {
    asked.push(place.name)
    if asked.size == 5 { fail NoMap {} }
    roads(place)
  }) fails NoMap {}

  expect asked == ["home", "inn", "mill", "pond", "pond"]
}

test "a search whose score overflows says which sum didn't fit" {
  limits = Limits { width: 1, per_group: 1 }
  expect search(Place { name: "home" }, limits, 9, place => [
    to("inn", if place.name == "home" { Int.max_value() } else { 2 }),
  ]) fails ScoreOverflow { sequence_score: 9223372036854775807, step_score: 2 }

  expect "{ScoreOverflow { sequence_score: 7, step_score: 2 }}"
    == "a step of 2 after a score of 7 doesn't fit in an Int"
}
