// The helpers that the example tests share: a short way to write a search's moves, to run it, and
// to describe its sequences.

import beam { Beam, Extension, Limit, Limits, Outcome, ResultLimits, Sequence, State }

const usual_family = "x"

pub data Place { name: Text, family: Text = usual_family }

pub Place is State {
  Label = Text
  fn key(self) -> Text { @name }
  fn group(self) -> Text { @family }
}

pub const start = Place { name: "S" }

// "a -3 (-5)" leads to key a, with a score of -3 and an estimate of -5. "G! -1" finishes, and
// "d/y 0" is in group y. An extension's label is its key.
fn extension_from(offer: Str) -> Extension<Place> {
  words = offer.words().list()
  (name, family) = words[0].trim_suffix("!").cut('/')
  Extension {
    label: name,
    score: words[1].to_int() else panic("a bad score"),
    state: Place { name, family: family else usual_family },
    is_finished: words[0].ends_with("!"),
    estimate: (words.get(2) else "0").trim_prefix("(").trim_suffix(")").to_int()
      else panic("a bad estimate"),
  }
}

pub fn offering(offers: Str) -> List<Extension<Place>> {
  if offers.is_blank() { [] } else { offers.split(',').map(extension_from) }
}

// A failure of the caller's own.
pub data NoMap {}

// In the roads "S: a -1, b -3; a: G! -10; c: ?", S has two extensions, a has one, b has none, and
// expanding c fails. A last entry that has no name and colon is for every other place.
fn roads_from(place: Place, roads: Str) -> List<Extension<Place>> {
  for entry in roads.split(';') {
    (name, offers) = entry.cut(':')
    if offers is none { return offering(entry) }
    if name.trim() == place.name and offers is some(listed) {
      if listed.trim() == "?" { fail NoMap {} }
      return offering(listed)
    }
  }

  []
}

// Follows some roads, and records the keys that it's asked to expand, even by a call that fails.
pub data Recorder { roads: Text, asked: List<Text> = [] }

pub fn Recorder.expand(edit self, place: Place) -> List<Extension<Place>> {
  @asked.push(place.name)
  roads_from(place, @roads)
}

pub fn wide(width: Limit) -> Limits { Limits { width, per_group: width } }

pub fn step(edit searched: Beam<Place>, roads: Str) {
  searched.advance(place => roads_from(place, roads))
}

// A search's outcome, and the keys that it expanded, in order.
pub data Run { outcome: Outcome<Place>, expanded: Text }

pub fn run(
  roads: Str,
  width: Limit,
  max_steps: Size = 10,
  result_limits: ResultLimits? = none,
  remembers: Bool = false,
  enough: Limit? = none,
) -> Run {
  var recorder = Recorder { roads }
  outcome = beam.search(
    start,
    wide(width),
    max_steps,
    place => recorder.expand(place),
    result_limits,
    remembers,
    enough,
  )

  Run { outcome, expanded: recorder.asked.join(" ") }
}

// "a>d/y -4 [-9]" went by way of a to key d in group y, with a score of -4 and an outlook of -9.
// The usual group is left out, and so is an outlook that's just the score.
pub fn description_of(found: Sequence<Place>) -> Text {
  path: List<Text> = if found.size == 0 { [start.name] } else { found.labels() }
  expect path.last() == found.state.name

  family = if found.state.family == usual_family { "" } else { "/{found.state.family}" }
  outlook = if found.outlook == found.score { "" } else { " [{found.outlook}]" }
  "{path.join(">")}{family} {found.score}{outlook}"
}

pub fn described(sequences: [Sequence<Place>]) -> Text { sequences.map(description_of).join(", ") }
