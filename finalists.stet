// Decides which finished sequences are kept, if there are limits on the results.

part of beam

// These are independent of the beam's limits, and never affect what's in the beam.
pub data ResultLimits {
  // The most finished sequences that are kept.
  total: Limit,
  // The most of those that are in one group. It has no effect unless it's less than the total.
  per_group: Limit,
}

// Results that have limits.
type Shortlist<S: State> {
  limits: ResultLimits,
  standings: Standings<S>,
  // How many sequences have finished, which is the number that the next one gets.
  entered: Size,
}

fn Shortlist.new(limits: ResultLimits) -> Shortlist<S> {
  Shortlist { limits, standings: Standings.new(), entered: 0 }
}

// Keeps just what a pass through the results and these sequences would, from best to worst.
// Returns how many were merged and how many were cut, whether old or new.
fn Shortlist.keep(edit self, take finished: List<Sequence<S>>) -> (Size, Size) {
  newcomers = numbered(finished, @entered, @standings)
  @entered = add_count(@entered, newcomers.size)
  settle(edit @standings, newcomers, Limits { width: @limits.total, per_group: @limits.per_group })
}

// Numbers the sequences, starting at `first`. A key that has a result keeps its place in the order.
fn numbered<S: State>(
  take finished: List<Sequence<S>>,
  first: Size,
  standings: Standings<S>,
) -> List<Finalist<S>> {
  var finalists = List<Finalist<S>>(), firsts = Map<S.Identity, Size>()
  finalists.reserve(finished.size)
  firsts.reserve(finished.size)
  for offset, sequence in take finished {
    at = add_count(first, offset)
    key = sequence.state.key()
    first_at = standings.get(key)?.first_at else firsts.get_or_insert(key, at)
    finalists.push(Finalist { sequence, first_at, at })
  }

  finalists
}

// Gives a turn to each newcomer, and to each member that loses its place to one. The other members
// would all be kept at their turns, so they aren't visited. Returns the merges and the cuts.
fn settle<S: State>(
  edit standings: Standings<S>,
  take newcomers: List<Finalist<S>>,
  room: Limits,
) -> (Size, Size) {
  var lineup = Lineup.of(newcomers), merged: Size = 0, cut: Size = 0
  while lineup.next() is some(finalist) {
    if standings.get(finalist.key()) is some(rival) and precedes(rival, finalist) {
      merged = add_count(merged, 1)
    } else if standings.crowds_out(finalist, room) {
      cut = add_count(cut, 1)
    } else {
      admit(edit standings, edit lineup, finalist, room)
    }
  }

  (merged, cut)
}

// Makes the finalist a member. One that loses its place isn't cut yet, but waits for its turn. By
// then a better sequence may have taken its key, or a key may have left its group and made room.
fn admit<S: State>(
  edit standings: Standings<S>,
  edit lineup: Lineup<S>,
  take finalist: Finalist<S>,
  room: Limits,
) {
  if standings.remove(finalist.key()) is some(rival) { lineup.add(rival) }
  if standings.make_room(finalist.group(), room) is some(worst) { lineup.add(worst) }
  standings.add(finalist)
}

fn in_key_order<S: State>(take finalists: List<Finalist<S>>) -> List<Sequence<S>> {
  claim identical(result, sequences_of(oldest_key_first(old finalists)))

  finalists.sort_by_int(finalist => finalist.first_at)
  var sequences = List<Sequence<S>>()
  sequences.reserve(finalists.size)
  for finalist in take finalists { sequences.push(finalist.sequence) }
  sequences
}

// The claims above are written in terms of these definitions.

spec fn Shortlist.results(self) -> [Sequence<S>] {
  sequences_of(oldest_key_first(@standings.members()))
}

// The limits of a beam that has as much room as the results do.
pub spec fn room_of(limits: ResultLimits) -> Limits {
  Limits { width: limits.total, per_group: limits.per_group }
}

// Going through `finished` from best to worst keeps just these, and cuts that many.
spec fn is_shortlist<S: State>(
  kept: [Sequence<S>],
  cuts: Int,
  finished: [Sequence<S>],
  limits: ResultLimits,
) -> Bool {
  opaque

  if finished.size > Size.max_items() { return false }
  verdict = verdict_on(best_first(oldest_key_first(finalists_of(finished))), room_of(limits))
  identical(kept, sequences_of(oldest_key_first(verdict.survivors)))
    and cuts == verdict.by_width + verdict.by_group
}

// The position of the first sequence that has this key.
spec fn first_with<S: State>(key: S.Identity, finished: [Sequence<S>]) -> Int {
  finished.find_where(found => found.state.key() == key) else finished.size
}

// A proof's lists have no limit, but a position in a real one always fits in a Size.
spec fn finalists_of<S: State>(finished: [Sequence<S>]) -> [Finalist<S>] {
  range_list(0, finished.size).map(at => Finalist {
    sequence: finished[at],
    first_at: Size.of(first_with(finished[at].state.key(), finished)) else 0,
    at: Size.of(at) else 0,
  })
}

spec fn oldest_key_first<S: State>(finalists: [Finalist<S>]) -> [Finalist<S>] {
  finalists.sorted_by(finalist => finalist.first_at)
}

spec fn sequences_of<S: State>(finalists: [Finalist<S>]) -> [Sequence<S>] {
  finalists.map(finalist => finalist.sequence)
}

// Their keys are all different, and in the order in which they first turn up in `finished`.
spec fn is_in_key_order<S: State>(kept: [Sequence<S>], finished: [Sequence<S>]) -> Bool {
  every j in 0..kept.size {
    every i in 0..j {
      first_with(kept[i].state.key(), finished) < first_with(kept[j].state.key(), finished)
    }
  }
}

// Of the sequences with its key and its score, it's the first.
spec fn is_earliest<S: State>(found: Sequence<S>, finished: [Sequence<S>]) -> Bool {
  any at, given in finished {
    identical(given, found) and every before in 0..at {
      finished[before].state.key() != found.state.key() or finished[before].score != found.score
    }
  }
}
