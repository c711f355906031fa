// Examples of how a key decides whether one family's sequences merge into another's.

import beam { Extension, Limits, Outcome, ResultLimits, State }

// Its group is its first word. Its key is its last, with or without that group.
data Phrase { words: List<Text>, has_group_in_key: Bool }

Phrase is State {
  Label = Text

  fn key(self) -> (Text?, Text?) {
    (if @has_group_in_key { @group() } else { none }, @words.last())
  }

  fn group(self) -> Text? { @words.first() }
}

fn adding(phrase: Phrase, word: Str, score: Int) -> Extension<Phrase> {
  Extension { label: word, score, state: Phrase { ..phrase, words: phrase.words + [word] } }
}

fn next_words(phrase: Phrase) -> List<Extension<Phrase>> {
  match phrase.words.size {
    0 => [adding(phrase, "the", -1), adding(phrase, "a", -2)]
    1 => [adding(phrase, "cat", -1), adding(phrase, "dog", -2)]
    else => [Extension { label: ".", score: 0, state: phrase, is_finished: true }]
  }
}

fn write_phrases(has_group_in_key: Bool) -> Outcome<Phrase> {
  start = Phrase { words: [], has_group_in_key }
  few = ResultLimits { total: 4, per_group: 2 }
  beam.search(start, Limits { width: 8, per_group: 2 }, 3, next_words, few)
}

fn results(outcome: Outcome<Phrase>) -> Text {
  outcome.finished.map(found => "{found.state.words.join(" ")} {found.score}").join(", ")
}

test "states with one key merge across groups, which can take a whole family without a drop" {
  outcome = write_phrases(has_group_in_key: false)
  expect results(outcome) == "the cat -2, the dog -3"
  expect outcome.merged == 2 and not outcome.has_dropped()
}

test "with the group in the key, each family keeps its own sequences" {
  outcome = write_phrases(has_group_in_key: true)
  expect results(outcome) == "the cat -2, the dog -3, a cat -3, a dog -4"
  expect outcome.merged == 0 and not outcome.has_dropped()
}
