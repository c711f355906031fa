// Examples of what becomes of finished sequences, and of which is the best.

import beam { Beam, Extension, Limits, Sequence, State }

data Word { name: Text, family: Text }

Word is State {
  Label = Text
  fn key(self) -> Text { @name }
  fn group(self) -> Text { @family }
}

const trunk = Word { name: "trunk", family: "" }
const narrow = Limits { width: 1, per_group: 1 }

fn going_on(score: Int) -> Extension<Word> { Extension { label: "on", score, state: trunk } }

// "a/X 9" is an extension that finishes with key a and group X, and scores 9.
fn finishing(offer: Str) -> Extension<Word> {
  [name, family, score] =
    offer.replace("/", " ").words().map(word => copy word) else panic("a bad offer")
  Extension {
    label: name,
    score: score.to_int() else panic("a bad score"),
    state: Word { name, family },
    is_finished: true,
  }
}

// The one live sequence makes these offers, and also goes on with a score of 0.
fn offering(offers: Str) -> List<Extension<Word>> {
  offers.split(',').map(offer => finishing(offer)) + [going_on(0)]
}

fn step(edit searched: Beam<Word>, offers: Str) { searched.advance(_ => offering(offers)) }

fn described(found: Sequence<Word>) -> Text {
  "{found.state.name}/{found.state.family} {found.score}"
}

fn results(searched: Beam<Word>) -> Text { searched.finished().map(described).join(", ") }
fn best(searched: Beam<Word>) -> Text? { searched.best().map(described) }

test "there's no best result until one has finished" {
  var searched = Beam.new(trunk, narrow)
  expect searched.best() is none
  searched.advance(_ => [going_on(0)])
  expect searched.best() is none
}

test "with no limits, all that finish are results, and the first is the best" {
  var searched = Beam.new(trunk, narrow)
  step(edit searched, "a/X 9, b/X 8, c/X 7, d/Y 2, e/Z 1")
  expect results(searched) == "a/X 9, b/X 8, c/X 7, d/Y 2, e/Z 1"
  expect best(searched) == "a/X 9" and not searched.outcome().has_dropped()
}

test "a key that catches up with the best takes its place, if it finished first" {
  var searched = Beam.new(trunk, narrow)
  step(edit searched, "a/X 3, b/X 5")
  expect best(searched) == "b/X 5"
  step(edit searched, "c/X 5, a/X 5")
  expect results(searched) == "a/X 5, b/X 5, c/X 5" and best(searched) == "a/X 5"
}

test "the best result can be kept while the beam goes on" {
  var searched = Beam.new(trunk, narrow)
  step(edit searched, "a/X -3")
  earlier = searched.best()
  step(edit searched, "a/X -2")
  expect earlier?.score == -3 and best(searched) == "a/X -2"
}
