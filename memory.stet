// A beam's memory of where it has been: for each key that has been live, the highest score with
// which it was. A beam that doesn't remember has an empty one, so none of its candidates is a
// repeat.

part of beam

// Returns the candidates that aren't repeats, in their order, and the number that are.
fn without_repeats<S: State>(
  memory: Map<S.Identity, Int>,
  take candidates: List<Candidate<S>>,
) -> (List<Candidate<S>>, Size) {
  claim identical(result.0, fresh_among(old candidates, memory))
  claim result.1 == old candidates.size - result.0.size

  // This spares a beam that doesn't remember from working out each key again.
  if memory.is_empty() { return (candidates, 0) }
  listed = candidates.size
  candidates.retain(
    candidate => not (memory.get(candidate.state.key()) is some(best) and best >= candidate.score)
  )

  repeats = listed - candidates.size
  (candidates, repeats)
}

// None of the live sequences is a repeat, so each has the highest score that its key has had.
fn memorize<S: State>(edit memory: Map<S.Identity, Int>, live: [Sequence<S>]) {
  proved require is_ranked_by_outlook(live)
  claim has_learned(old memory, memory, live)

  for survivor in live { memory.put(survivor.state.key(), survivor.score) }
}

// The claims above are written in terms of these definitions.

// This state's key has been live with at least this score.
spec fn recalls<S: State>(memory: Map<S.Identity, Int>, reached: S, score: Int) -> Bool {
  memory.get(reached.key()) is some(highest) and highest >= score
}

spec fn fresh_among<S: State>(
  candidates: [Candidate<S>],
  memory: Map<S.Identity, Int>,
) -> [Candidate<S>] {
  candidates.filter(candidate => not recalls(memory, candidate.state, candidate.score))
}

// Each live sequence's key is remembered with its score.
spec fn are_memorized<S: State>(live: [Sequence<S>], memory: Map<S.Identity, Int>) -> Bool {
  every kept in live { memory.get(kept.state.key()) == kept.score }
}

// The live sequences are remembered, and nothing has changed for any other key.
spec fn has_learned<S: State>(
  before: Map<S.Identity, Int>,
  after: Map<S.Identity, Int>,
  live: [Sequence<S>],
) -> Bool {
  are_memorized(live, after) and every key: S.Identity {
    after.get(key) == before.get(key) or any kept in live { kept.state.key() == key }
  }
}
