// Decides which finished sequences are kept, if there are limits on the results.

part of beam

// These are independent of the beam's limits, and never affect what's in the beam.
pub data ResultLimits {
  // The most finished sequences that are kept.
  total: Limit,
  // The most of those that are in one group. It has no effect unless it's less than the total.
  per_group: Limit,
}

// A finished sequence, and the position of the first one that has its key.
data Finalist<S: State> { sequence: Sequence<S>, first_at: Size }

pub Finalist<S: State> is Contender {
  fn key(self) -> S.Identity { @sequence.state.key() }
  fn group(self) -> S.Group { @sequence.state.group() }
  fn total(self) -> Int { @sequence.score }
  fn prospect(self) -> Int { @sequence.score }
}

data Shortlist<S: State> { kept: List<Sequence<S>>, merged: Size, cut: Size }

// Selects among finished sequences as the beam does among the others. Of two that tie, the one
// whose key comes first in `finished` goes first, and then the earlier one. Those that are kept are
// returned in that order of their keys.
fn shortlist<S: State>(take finished: List<Sequence<S>>, limits: ResultLimits) -> Shortlist<S> {
  claim is_shortlist(result.kept, result.cut, old finished, limits)
  claim result.kept.size + result.merged + result.cut == old finished.size
  claim is_within(room_of(limits), result.kept) and is_in_key_order(result.kept, old finished)
  claim every found in result.kept {
    any given in old finished { identical(found, given) }
  }

  claim every given in old finished {
    is_kept_or_cut(result.kept, limits, result.cut, given.state, given.score)
  }

  claim if result.cut == 0 {
    every found in result.kept { is_earliest(found, old finished) }
  }

  spec given = finished
  finalists = by_first_finish(finalists_from(finished))
  spec entered = finalists
  Selection { survivors, merged, dropped } =
    select(finalists, Limits { width: limits.total, per_group: limits.per_group })

  spec ranked = survivors
  ordered = by_first_finish(survivors)
  proof all_are_entered(entered, given)
  proof members_are_kept(ordered, ranked)
  proof keys_are_in_order(ordered, ranked, given)
  kept = sequences_from(ordered)
  prove every finalist in entered {
    is_kept_or_cut(kept, limits, dropped.total(), finalist.sequence.state, finalist.sequence.score)
  } by {
    cuts_are_explained(kept, ranked, room_of(limits), finalist)
  }

  proof if dropped.total() == 0 { earliest_survive(ranked, given, room_of(limits)) }
  Shortlist { kept, merged, cut: dropped.total() }
}

fn finalists_from<S: State>(take finished: List<Sequence<S>>) -> List<Finalist<S>> {
  claim identical(result, finalists_of(old finished))

  spec given = finished
  var finalists = List<Finalist<S>>(), firsts = Map<S.Identity, Size>()
  for at, sequence in take finished {
    invariant every earlier in 0..at { firsts.has(given[earlier].state.key()) }
    invariant every key, first in firsts { first == first_with(key, given) }

    first_at = firsts.get_or_insert(sequence.state.key(), at)
    finalists.push(Finalist { sequence, first_at })
  }

  finalists
}

fn by_first_finish<S: State>(take finalists: List<Finalist<S>>) -> List<Finalist<S>> {
  claim identical(result, oldest_key_first(old finalists))

  spec given = finalists
  finalists.sort_by_int(finalist => finalist.first_at)
  proof stable_sorts_agree(
    finalists,
    oldest_key_first(given),
    given,
    (a, b) => a.first_at < b.first_at,
  )
  finalists
}

fn sequences_from<S: State>(take finalists: List<Finalist<S>>) -> List<Sequence<S>> {
  claim identical(result, sequences_of(old finalists))

  var sequences = List<Sequence<S>>()
  for finalist in take finalists { sequences.push(finalist.sequence) }
  sequences
}

// The claims above are written in terms of these definitions.

// The limits of a beam that has as much room as the results do.
pub spec fn room_of(limits: ResultLimits) -> Limits {
  Limits { width: limits.total, per_group: limits.per_group }
}

// Going through `finished` from best to worst keeps just these, and cuts that many.
spec fn is_shortlist<S: State>(
  kept: [Sequence<S>],
  cuts: Int,
  finished: [Sequence<S>],
  limits: ResultLimits,
) -> Bool {
  opaque

  if finished.size > Size.max_items() { return false }
  verdict = verdict_on(best_first(oldest_key_first(finalists_of(finished))), room_of(limits))
  identical(kept, sequences_of(oldest_key_first(verdict.survivors)))
    and cuts == verdict.by_width + verdict.by_group
}

// The position of the first sequence that has this key.
spec fn first_with<S: State>(key: S.Identity, finished: [Sequence<S>]) -> Int {
  finished.find_where(found => found.state.key() == key) else finished.size
}

// A proof's lists have no limit, but a position in a real one always fits in a Size.
spec fn finalists_of<S: State>(finished: [Sequence<S>]) -> [Finalist<S>] {
  finished.map(sequence => Finalist {
    sequence,
    first_at: Size.of(first_with(sequence.state.key(), finished)) else 0,
  })
}

spec fn oldest_key_first<S: State>(finalists: [Finalist<S>]) -> [Finalist<S>] {
  finalists.sorted_by(finalist => finalist.first_at)
}

spec fn sequences_of<S: State>(finalists: [Finalist<S>]) -> [Sequence<S>] {
  finalists.map(finalist => finalist.sequence)
}

// Their keys are all different, and in the order in which they first turn up in `finished`.
spec fn is_in_key_order<S: State>(kept: [Sequence<S>], finished: [Sequence<S>]) -> Bool {
  every j in 0..kept.size {
    every i in 0..j {
      first_with(kept[i].state.key(), finished) < first_with(kept[j].state.key(), finished)
    }
  }
}

// Of the sequences with its key and its score, it's the first.
spec fn is_earliest<S: State>(found: Sequence<S>, finished: [Sequence<S>]) -> Bool {
  any at, given in finished {
    identical(given, found) and every before in 0..at {
      finished[before].state.key() != found.state.key() or finished[before].score != found.score
    }
  }
}
