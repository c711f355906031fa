// Decides which finished sequences are kept, if there are limits on the results.

part of beam

// Results that have limits.
type Shortlist<S: State> {
  limits: ResultLimits,
  standings: Standings<S>,
  // How many sequences have finished, which is the number that the next one gets.
  entered: Size,
}
  claim fit_in(room_of(@limits), @standings.members())
  claim are_numbered_below(@entered, @standings.members())

fn Shortlist.new(limits: ResultLimits) -> Shortlist<S> {
  claim result.limits == limits and result.results().is_empty()

  Shortlist { limits, standings: Standings.new(), entered: 0 }
}

// Keeps just what a pass through the results and these sequences would, from best to worst.
// Returns how many were merged and how many were cut, whether old or new.
fn Shortlist.keep(edit self, take finished: List<Sequence<S>>) -> (Size, Size) {
  spec given = (old self).results() + old finished

  claim @limits == old @limits and is_shortlist(@results(), result.1, given, @limits)
  claim @results().size + result.0 + result.1 == given.size
  claim is_chosen_from(given, @results(), result.1, @limits)

  spec members = @standings.members()
  newcomers = numbered(finished, @entered, @standings)
  spec entrants = newcomers
  spec all = oldest_key_first(members) + entrants
  proof numbers_give_order(members, entrants, old finished, @entered)
  @entered = add_count(@entered, newcomers.size)
  room = Limits { width: @limits.total, per_group: @limits.per_group }
  (merged, cut) = settle(edit @standings, newcomers, room)
  proof members_are_numbered(all, @standings.members(), cut, room, @entered)
  spec ordered = oldest_key_first(@standings.members())
  proof is_settled_in_order(all, @standings.members(), ordered, cut, room)
  proof settled_is_chosen(all, given, ordered, cut, @limits)
  proof if given.size <= Size.max_items() {
    settled_is_shortlist(all, given, ordered, cut, @limits)
  }

  (merged, cut)
}

fn Shortlist.best(self) -> Sequence<S>? {
  claim is_best_of(result, @results())

  best = try @standings.best()
  proof best_member_is_best(best, @standings.members())
  best.sequence
}

fn Shortlist.list(self) -> List<Sequence<S>> { in_key_order(@standings.list()) }

fn Shortlist.into_list(take self) -> List<Sequence<S>> {
  in_key_order((take @standings).into_list())
}

// Numbers the sequences, starting at `first`. A key that has a result keeps its place in the order.
fn numbered<S: State>(
  take finished: List<Sequence<S>>,
  first: Size,
  standings: Standings<S>,
) -> List<Finalist<S>> {
  claim number_on(result, old finished, first, standings.members())

  spec given = finished
  var finalists = List<Finalist<S>>(), firsts = Map<S.Identity, Size>()
  finalists.reserve(finished.size)
  firsts.reserve(finished.size)
  for offset, sequence in take finished {
    invariant finalists.size == offset
    invariant every earlier, finalist in finalists {
      is_number(finalist, earlier, given, first, standings.members())
    }

    invariant every earlier in 0..offset {
      standings.get(given[earlier].state.key()) is not none
        or firsts.has(given[earlier].state.key())
    }

    invariant every key, first_at in firsts { first_at == first + first_with(key, given) }

    at = add_count(first, offset)
    key = sequence.state.key()
    first_at = standings.get(key)?.first_at else firsts.get_or_insert(key, at)
    finalists.push(Finalist { sequence, first_at, at })
  }

  finalists
}

// Gives a turn to each newcomer, and to each member that loses its place to one. The other members
// would all be kept at their turns, so they aren't visited. Returns the merges and the cuts.
fn settle<S: State>(
  edit standings: Standings<S>,
  take newcomers: List<Finalist<S>>,
  room: Limits,
) -> (Size, Size) {
  spec all = (old standings).members() + old newcomers

  proved require are_apart(all) and lists_each_key_in_order(newcomers)
  proved require fit_in(room, standings.members())
  claim is_settled(all, standings.members(), result.1, room)
  claim result.0 + result.1 + standings.members().size == all.size

  var lineup = Lineup.of(newcomers), merged: Size = 0, cut: Size = 0
  spec var losses = Losses<S> { merged: [], cut: [] }
  loop {
    // Each finalist is a member, is waiting, or was lost for a reason that no later turn undoes.
    invariant is_under_way(all, standings.members(), lineup.waiting(), losses, room)
    invariant merged == losses.merged.size and cut == losses.cut.size
    decreases still_to_come(all, lineup.waiting())

    spec members = standings.members()
    spec earlier = lineup.waiting()
    finalist = lineup.next() else break
    spec others = lineup.waiting()
    spec turn = Turn<S> { finalist, members, others }
    proof has_its_turn(all, earlier, turn, losses, room)
    if standings.get(finalist.key()) is some(rival) and precedes(rival, finalist) {
      merged = add_count(merged, 1)
      proof is_merged_in_turn(all, turn, losses, room)
      spec losses = Losses { ..losses, merged: losses.merged + [turn.finalist] }
    } else if standings.has_no_room_for(finalist, room) {
      cut = add_count(cut, 1)
      proof is_cut_in_turn(all, turn, losses, room)
      spec losses = Losses { ..losses, cut: losses.cut + [turn.finalist] }
    } else {
      admit(edit standings, edit lineup, finalist, room)
      proof is_admitted_in_turn(all, turn, standings.members(), lineup.waiting(), losses, room)
    }

    proof fewer_are_to_come(all, earlier, lineup.waiting(), turn.finalist)
  }

  proof all_have_had_turns(all, standings.members(), losses, room)
  (merged, cut)
}

// Makes the finalist a member. One that loses its place isn't cut yet, but waits for its turn. By
// then a better sequence may have taken its key, or a key may have left its group and made room.
fn admit<S: State>(
  edit standings: Standings<S>,
  edit lineup: Lineup<S>,
  take finalist: Finalist<S>,
  room: Limits,
) {
  proved require may_be_admitted(finalist, standings.members(), room)
  claim fit_in(room, standings.members())
  claim is_reshuffled(
    old finalist,
    (old standings).members() + [old finalist],
    (old lineup).waiting(),
    standings.members(),
    lineup.waiting(),
  )

  spec before = standings.members()
  rival = standings.remove(finalist.key())
  spec between = standings.members()
  worst = standings.make_room(finalist.group(), room)
  spec unseated = listed(rival) + listed(worst)
  spec staying = standings.members()
  proof room_is_made(finalist, before, rival, between, worst, staying, room)
  if take rival is some(member) { lineup.add(member) }
  if take worst is some(member) { lineup.add(member) }
  proof places_are_swapped(
    finalist,
    before,
    (old lineup).waiting(),
    unseated,
    staying,
    lineup.waiting(),
  )
  standings.add(finalist)
}

fn in_key_order<S: State>(take finalists: List<Finalist<S>>) -> List<Sequence<S>> {
  claim identical(result, sequences_of(oldest_key_first(old finalists)))

  spec given = finalists
  finalists.sort_by_int(finalist => finalist.first_at)
  proof stable_sorts_agree(
    finalists,
    oldest_key_first(given),
    given,
    (a, b) => a.first_at < b.first_at,
  )
  var sequences = List<Sequence<S>>()
  sequences.reserve(finalists.size)
  for finalist in take finalists { sequences.push(finalist.sequence) }
  sequences
}

// The claims above are written in terms of these definitions.

spec fn Shortlist.results(self) -> [Sequence<S>] {
  sequences_of(oldest_key_first(@standings.members()))
}

// Going through `finished` from best to worst keeps just these, and cuts that many.
spec fn is_shortlist<S: State>(
  kept: [Sequence<S>],
  cuts: Int,
  finished: [Sequence<S>],
  limits: ResultLimits,
) -> Bool {
  opaque

  // A sort isn't defined beyond 2^48 items, which would fill petabytes.
  if finished.size > Size.max_items() { return true }
  verdict = verdict_on(best_first(oldest_key_first(finalists_of(finished))), room_of(limits))
  identical(kept, sequences_of(oldest_key_first(verdict.survivors)))
    and cuts == verdict.by_width + verdict.by_group
}

// What follows from that, in the terms of the rules for results.
spec fn is_chosen_from<S: State>(
  given: [Sequence<S>],
  kept: [Sequence<S>],
  cuts: Int,
  limits: ResultLimits,
) -> Bool {
  is_within(room_of(limits), kept)
    and is_in_key_order(kept, given)
    and (every found in kept {
      any one in given { identical(found, one) }
    })
    and (every one in given { is_kept_or_cut(kept, limits, cuts, one.state, one.score) })
    and if cuts == 0 {
      every found in kept { is_earliest(found, given) }
    }
}

spec fn are_numbered_below<S: State>(limit: Int, members: [Finalist<S>]) -> Bool {
  members.all_distinct(member => member.first_at)
    and every member in members { member.first_at < limit and member.at < limit }
}

// The finalists are these sequences, numbered from `first`.
spec fn number_on<S: State>(
  finalists: [Finalist<S>],
  finished: [Sequence<S>],
  first: Int,
  members: [Finalist<S>],
) -> Bool {
  finalists.size == finished.size and every offset, finalist in finalists {
    is_number(finalist, offset, finished, first, members)
  }
}

spec fn is_number<S: State>(
  finalist: Finalist<S>,
  offset: Int,
  finished: [Sequence<S>],
  first: Int,
  members: [Finalist<S>],
) -> Bool {
  identical(finished.get(offset), some(finalist.sequence))
    and finalist.at == first + offset
    and if any member in members { member.key() == finalist.key() } {
      any member in members {
        member.key() == finalist.key() and member.first_at == finalist.first_at
      }
    } else {
      finalist.first_at == first + first_with(finalist.key(), finished)
    }
}

// The members fit, and each of `all` that has no stand-in among them had no room, and was counted.
spec fn is_settled<S: State>(
  all: [Finalist<S>],
  members: [Finalist<S>],
  cuts: Int,
  room: Limits,
) -> Bool {
  opaque

  fit_in(room, members)
    and (every member in members { is_among(member, all) })
    and (every one in all {
      has_stand_in(one, members) or has_no_room_in_turn(one, members, room)
    })
    and cuts == all.count(one => not has_stand_in(one, members))
}

spec fn fit_in<S: State>(room: Limits, members: [Finalist<S>]) -> Bool {
  members.size <= room.width
    and every group: S.Group { size_of_group_among(group, members) <= room.per_group }
}

// It's a member, or one with its key precedes it.
spec fn has_stand_in<S: State>(finalist: Finalist<S>, members: [Finalist<S>]) -> Bool {
  any member in members {
    member.key() == finalist.key() and not precedes(finalist, member)
  }
}

// The members that precede it fill the whole, or its group's share. Unlike
// `has_no_room_in_standings`, it ignores any members that come after it.
spec fn has_no_room_in_turn<S: State>(
  finalist: Finalist<S>,
  members: [Finalist<S>],
  room: Limits,
) -> Bool {
  members.count(member => precedes(member, finalist)) >= room.width
    or members.count(member => precedes(member, finalist) and member.group() == finalist.group())
      >= room.per_group
}

// `first_at` tells their keys apart, and with `at`, the finalists themselves.
spec fn are_apart<S: State>(all: [Finalist<S>]) -> Bool {
  all.all_distinct(one => (one.first_at, one.at)) and every one in all, other in all {
    (one.key() == other.key()) == (one.first_at == other.first_at)
  }
}

spec fn may_be_admitted<S: State>(
  finalist: Finalist<S>,
  members: [Finalist<S>],
  room: Limits,
) -> Bool {
  fit_in(room, members)
    and not has_no_room_in_standings(finalist, members, room)
    and every member in members {
      if member.key() == finalist.key() {
        precedes(finalist, member)
      } else {
        member.first_at != finalist.first_at
      }
    }
}

// The same finalists are in or waiting, and any that has begun to wait comes after this one.
spec fn is_reshuffled<S: State>(
  finalist: Finalist<S>,
  old_members: [Finalist<S>],
  old_waiting: [Finalist<S>],
  members: [Finalist<S>],
  waiting: [Finalist<S>],
) -> Bool {
  opaque

  is_permutation(members + waiting, old_members + old_waiting)
    and every other in waiting { is_among(other, old_waiting) or precedes(finalist, other) }
}

// The position of the first sequence that has this key.
spec fn first_with<S: State>(key: S.Identity, finished: [Sequence<S>]) -> Int {
  finished.find_where(found => found.state.key() == key) else finished.size
}

// A proof's lists have no limit, but a position in a real one always fits in a Size.
spec fn finalists_of<S: State>(finished: [Sequence<S>]) -> [Finalist<S>] {
  range_list(0, finished.size).map(at => Finalist {
    sequence: finished[at],
    first_at: Size.of(first_with(finished[at].state.key(), finished)) else 0,
    at: Size.of(at) else 0,
  })
}

spec fn oldest_key_first<S: State>(finalists: [Finalist<S>]) -> [Finalist<S>] {
  finalists.sorted_by(finalist => finalist.first_at)
}

spec fn sequences_of<S: State>(finalists: [Finalist<S>]) -> [Sequence<S>] {
  finalists.map(finalist => finalist.sequence)
}

// Their keys are all different, and in the order in which they first turn up in `finished`.
spec fn is_in_key_order<S: State>(kept: [Sequence<S>], finished: [Sequence<S>]) -> Bool {
  every j in 0..kept.size {
    every i in 0..j {
      first_with(kept[i].state.key(), finished) < first_with(kept[j].state.key(), finished)
    }
  }
}

// Of the sequences with its key and its score, it's the first.
spec fn is_earliest<S: State>(found: Sequence<S>, finished: [Sequence<S>]) -> Bool {
  any at, given in finished {
    identical(given, found) and every before in 0..at {
      finished[before].state.key() != found.state.key() or finished[before].score != found.score
    }
  }
}
