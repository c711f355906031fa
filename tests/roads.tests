// A short way to write a search's moves and its sequences, for examples.

import beam { Extension, Limit, Limits, Sequence, State }

pub data Place { name: Text, family: Text = "X" }

pub Place is State {
  Label = Text
  fn key(self) -> Text { @name }
  fn group(self) -> Text { @family }
}

pub const start = Place { name: "S" }

// "a -3 (-5)" leads to key a, with a score of -3 and an estimate of -5. "G! -1" finishes, and
// "d/Y 0" is in group Y.
fn extension_from(offer: Str) -> Extension<Place> {
  words = offer.words().list()
  (name, family) = words[0].trim_suffix("!").cut('/')
  Extension {
    label: name,
    score: words[1].to_int() else panic("a bad score"),
    state: Place { name, family: family else "X" },
    is_finished: words[0].ends_with("!"),
    estimate: (words.get(2) else "0").trim_prefix("(").trim_suffix(")").to_int()
      else panic("a bad estimate"),
  }
}

pub fn offering(offers: Str) -> List<Extension<Place>> { offers.split(',').map(extension_from) }

// In the roads "S: a -1, b -3; a: G! -10", S has two extensions, a has one and b has none.
pub fn roads_from(place: Place, roads: Str) -> List<Extension<Place>> {
  for entry in roads.split(';') {
    if entry.trim().strip_prefix("{place.name}:") is some(offers) { return offering(offers) }
  }

  []
}

pub fn wide(width: Limit) -> Limits { Limits { width, per_group: width } }

// Each sequence's key, its score and its outlook.
pub fn described(sequences: [Sequence<Place>]) -> Text {
  sequences.map(found => "{found.state.name} {found.score} [{found.outlook}]").join(", ")
}
