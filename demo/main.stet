// Writes the likeliest sentences under a model of which word follows which. A plain beam fills up
// with sentences that begin alike, and a limit for each opening word lets others through.

import beam { Extension, Limits, State }

const corpus = """
  the cat sleeps .
  the cat sleeps .
  the cat eats fish .
  the dog barks .
  the dog barks .
  the dog eats bones .
  the bird sings .
  the bird sings .
  the bird eats seeds .
  rain falls .
  my neighbor snores .
  """

// How often each word follows each other. A sentence begins after "".
type Model = Map<Text, Map<Text, Int>>

fn learn(text: Str) -> Model {
  var model: Model = Map()
  for line in text.lines() {
    var previous: Text = ""
    for word in line.words() {
      model.get_or_insert(previous, Map()).increment(word)
      previous = word
    }
  }

  model
}

data Draft { opening: Text, last_word: Text }

Draft is State {
  Label = Text

  // The model only looks one word back, so the last word is all that affects how a sentence can go
  // on. But states with one key merge even across groups, and that's no drop. Without the opening
  // in the key, "a cat" would give way to "the cat", and a whole family could vanish unreported.
  fn key(self) -> (Text, Text) { (@opening, @last_word) }
  fn group(self) -> Text { @opening }
}

// Probabilities multiply, so their logarithms add up. Scores are whole numbers, here millionths.
fn log_score(count: Int, total: Int) -> Int {
  ((F64(count) / F64(total)).ln() * 1e6).round().to_int() else panic("a count is at least 1")
}

fn next_words(model: Model, draft: Draft) -> List<Extension<Draft>> {
  counts = model.get(draft.last_word) else return []
  total = counts.values().sum()
  counts.map((word, count) => {
    score = log_score(count, total)
    if word == "." {
      return Extension { label: word, score, state: draft, is_finished: true }
    }

    opening = if draft.opening.is_empty() { word } else { draft.opening }
    Extension { label: word, score, state: Draft { opening, last_word: word } }
  })
}

fn print_sentences(model: Model, limits: Limits) {
  start = Draft { opening: "", last_word: "" }
  outcome = beam.search(start, limits, max_steps: 10, expand: draft => next_words(model, draft))

  Console.print("Width {limits.width}, with up to {limits.per_group} for each opening word:")
  for sentence in outcome.finished {
    percent = (F64(sentence.score) / 1e6).exp() * 100.0
    Console.print("{percent.to_fixed(0).pad_start(4)}%  {sentence.labels().join(" ")}")
  }

  Console.print("  Dropped: {outcome.dropped.total()}")
}

fn main() {
  model = learn(corpus)
  print_sentences(model, Limits { width: 3, per_group: 3 })
  print_sentences(model, Limits { width: 3, per_group: 1 })
}
