// Holds results that have no limits, so there's one for every key that has finished.

part of beam

type Archive<S: State> {
  // They're in the order in which their keys first finished.
  by_key: Map<S.Identity, Sequence<S>>,
  // The position of the one that ranks first, or 0 if there's none.
  best_at: Size,
}
  claim is_keyed(@by_key)
  claim is_best_at(@best_at, @by_key.values())

fn Archive.new() -> Archive<S> { Archive { by_key: Map(), best_at: 0 } }

// Keeps each candidate that beats what has finished with its key. Returns how many sequences were
// merged away, whether old or new.
fn Archive.keep(edit self, live: [Sequence<S>], take finishing: List<Candidate<S>>) -> Size {
  proved require every candidate in finishing { has_parent_in(live, candidate) }
  claim has_only_improved(old @by_key, @by_key)
  claim every candidate in old finishing {
    @by_key.get(candidate.state.key()) is some(kept) and kept.score >= candidate.score
  }

  claim has_only_gained(old @by_key.values(), @by_key.values(), live, old finishing)
  claim result + @by_key.size == old @by_key.size + old finishing.size
  claim identical(@by_key.keys(), with_new_keys(old @by_key.keys(), old finishing))

  var merged: Size = 0
  for at, candidate in take finishing {
    // Without these the proof needs a long search, which each user's would repeat.
    invariant has_only_gained(old @by_key.values(), @by_key.values(), live, (old finishing)[..at])
      and has_only_improved(old @by_key, @by_key)
      and identical(@by_key.keys(), with_new_keys(old @by_key.keys(), (old finishing)[..at]))
      and every earlier in (old finishing)[..at] {
        @by_key.get(earlier.state.key()) is some(kept) and kept.score >= earlier.score
      }

    key = candidate.state.key()
    place = @by_key.position(key) else @by_key.size
    if place < @by_key.size {
      merged += 1
      if @by_key.value_at(place).score >= candidate.score { continue }
    }

    score = candidate.score
    @by_key[key] = built(live, candidate)

    // A key that only catches up with the best still goes ahead of it, if it finished first.
    best_score = @by_key.value_at(@best_at).score
    if score > best_score or (score == best_score and place < @best_at) { @best_at = place }
  }

  merged
}

fn Archive.best(self) -> Sequence<S>? {
  if @by_key.is_empty() { none } else { @by_key.value_at(@best_at) }
}

fn Archive.list(self) -> List<Sequence<S>> { @by_key.values() }

fn Archive.into_list(take self) -> List<Sequence<S>> {
  claim identical(result, old @by_key.values())

  var moved = List<Sequence<S>>()
  for (_, found) in take (take @by_key).into_list() { moved.push(found) }
  moved
}

// The claims above are written in terms of these definitions.

spec fn is_keyed<S: State>(by_key: Map<S.Identity, Sequence<S>>) -> Bool {
  every key, kept in by_key { kept.state.key() == key }
}

// No result is better than the one at this position, and none before it is as good.
spec fn is_best_at<S: State>(best_at: Int, results: [Sequence<S>]) -> Bool {
  if results.is_empty() { return best_at == 0 }
  0 <= best_at < results.size and every at, other in results {
    other.score < results[best_at].score
      or (other.score == results[best_at].score and at >= best_at)
  }
}

spec fn has_only_improved<S: State>(
  before: Map<S.Identity, Sequence<S>>,
  after: Map<S.Identity, Sequence<S>>,
) -> Bool {
  every key, earlier in before { after.get(key) is some(kept) and kept.score >= earlier.score }
}

proof fn keys_are_of_values<S: State>(by_key: Map<S.Identity, Sequence<S>>) {
  require is_keyed(by_key)
  claim identical(by_key.keys(), keys_of(by_key.values()))
  claim by_key.values().all_distinct(found => found.state.key())
}
