// The proof that settled standings hold just the results that a pass through all the sequences
// would keep. That pass numbers them afresh, but its numbers are in the same order as a
// Shortlist's.

part of beam

// The finalists are these sequences, and their numbers are in the order of those positions.
spec fn is_numbering<S: State>(all: [Finalist<S>], given: [Sequence<S>]) -> Bool {
  all.size == given.size
    and (every at, one in all { identical(one.sequence, given[at]) })
    and lists_each_key_in_order(all)
    and every one in all, other in all {
      (one.key() == other.key()) == (one.first_at == other.first_at)
        and (one.first_at < other.first_at)
          == (first_with(one.key(), given) < first_with(other.key(), given))
    }
}

// Their keys are all different, and in the order in which they first finished.
spec fn is_oldest_first<S: State>(members: [Finalist<S>]) -> Bool {
  every j in 0..members.size, i in 0..j {
    members[i].first_at < members[j].first_at and members[i].key() != members[j].key()
  }
}

proof fn numbers_give_order<S: State>(
  members: [Finalist<S>],
  newcomers: [Finalist<S>],
  finished: [Sequence<S>],
  first: Int,
) {
  require are_numbered_below(first, members), members.all_distinct(member => member.key())
  require number_on(newcomers, finished, first, members)

  spec ordered = oldest_key_first(members)

  claim is_numbering(ordered + newcomers, sequences_of(ordered) + finished)
  claim is_permutation(ordered + newcomers, members + newcomers)
  claim are_apart(members + newcomers) and lists_each_key_in_order(newcomers)
  claim every one in ordered + newcomers {
    one.first_at < first + newcomers.size and one.at < first + newcomers.size
  }

  newcomers_follow(ordered, newcomers, finished, first)
}

// A key's number is that of its member, or else counts on from `first`.
spec fn is_placed<S: State>(
  one: Finalist<S>,
  ordered: [Finalist<S>],
  given: [Sequence<S>],
  first: Int,
) -> Bool {
  place = first_with(one.key(), given)
  0 <= place < given.size
    and given[place].state.key() == one.key()
    and one.first_at
      == if place < ordered.size { ordered[place].first_at } else { first + place - ordered.size }
}

proof fn newcomers_follow<S: State>(
  ordered: [Finalist<S>],
  newcomers: [Finalist<S>],
  finished: [Sequence<S>],
  first: Int,
) {
  require is_oldest_first(ordered), number_on(newcomers, finished, first, ordered)
  require every member in ordered { member.first_at < first and member.at < first }
  claim is_numbering(ordered + newcomers, sequences_of(ordered) + finished)
  claim every one in ordered + newcomers {
    one.first_at < first + newcomers.size and one.at < first + newcomers.size
  }

  given = sequences_of(ordered) + finished

  places_give_order(ordered + newcomers, ordered, given, first)
}

proof fn places_give_order<S: State>(
  all: [Finalist<S>],
  ordered: [Finalist<S>],
  given: [Sequence<S>],
  first: Int,
) {
  require is_oldest_first(ordered), every member in ordered { member.first_at < first }
  require every one in all { is_placed(one, ordered, given, first) }
  claim every one in all, other in all {
    (one.key() == other.key()) == (one.first_at == other.first_at)
      and (one.first_at < other.first_at)
        == (first_with(one.key(), given) < first_with(other.key(), given))
  }
}

proof fn members_are_numbered<S: State>(
  all: [Finalist<S>],
  members: [Finalist<S>],
  cuts: Int,
  room: Limits,
  limit: Int,
) {
  require is_settled(all, members, cuts, room), members.all_distinct(member => member.key())
  require every one in all, other in all {
    (one.key() == other.key()) == (one.first_at == other.first_at)
  }

  require every one in all { one.first_at < limit and one.at < limit }
  claim are_numbered_below(limit, members) and fit_in(room, members)
}

proof fn best_member_is_best<S: State>(best: Finalist<S>, members: [Finalist<S>]) {
  require members.all_distinct(member => member.first_at)
  require members.all_distinct(member => member.key())
  require is_among(best, members), every member in members { not outranks(member, best) }
  claim is_best_of(best.sequence, sequences_of(oldest_key_first(members)))

  ordered = oldest_key_first(members)
  prove is_among(best, ordered) and every member in ordered { not outranks(member, best) }
  prove every at, member in ordered {
    if identical(member, best) { is_best_at(at, sequences_of(ordered)) }
  }
}

// It's the same whichever order the members are in.
proof fn is_settled_in_order<S: State>(
  all: [Finalist<S>],
  members: [Finalist<S>],
  ordered: [Finalist<S>],
  cuts: Int,
  room: Limits,
) {
  require is_settled(all, members, cuts, room), is_permutation(ordered, members)
  claim is_settled(all, ordered, cuts, room)

  prove every one in all {
    has_stand_in(one, ordered) == has_stand_in(one, members)
      and has_no_room_in_turn(one, ordered, room) == has_no_room_in_turn(one, members, room)
  }
}

proof fn settled_is_chosen<S: State>(
  all: [Finalist<S>],
  given: [Sequence<S>],
  ordered: [Finalist<S>],
  cuts: Int,
  limits: ResultLimits,
) {
  require is_numbering(all, given), is_oldest_first(ordered)
  require is_settled(all, ordered, cuts, room_of(limits))
  claim is_chosen_from(given, sequences_of(ordered), cuts, limits)

  kept = sequences_of(ordered)
  prove every member in ordered { is_among(member, all) }

  prove every at, one in given { is_kept_or_cut(kept, limits, cuts, one.state, one.score) } by {
    loss_is_explained(all[at], all, ordered, cuts, limits)
  }

  if cuts == 0 {
    prove every one in all { has_stand_in(one, ordered) }
    prove every member in ordered { is_earliest(member.sequence, given) }
  }
}

proof fn loss_is_explained<S: State>(
  one: Finalist<S>,
  all: [Finalist<S>],
  members: [Finalist<S>],
  cuts: Int,
  limits: ResultLimits,
) {
  require is_settled(all, members, cuts, room_of(limits)), is_among(one, all)
  claim is_kept_or_cut(sequences_of(members), limits, cuts, one.sequence.state, one.score())

  if not has_stand_in(one, members) {
    no_room_in_turn_is_none_in_results(one, members, room_of(limits))
  }
}

proof fn no_room_in_turn_is_none_in_results<S: State>(
  one: Finalist<S>,
  members: [Finalist<S>],
  room: Limits,
) {
  require has_no_room_in_turn(one, members, room), fit_in(room, members)
  claim has_no_room(sequences_of(members), room, one.sequence.state, one.score())

  prove size_of_group(one.group(), sequences_of(members))
    == size_of_group_among(one.group(), members)
}

proof fn settled_is_shortlist<S: State>(
  all: [Finalist<S>],
  given: [Sequence<S>],
  ordered: [Finalist<S>],
  cuts: Int,
  limits: ResultLimits,
) {
  require given.size <= Size.max_items(), is_numbering(all, given), is_oldest_first(ordered)
  require is_settled(all, ordered, cuts, room_of(limits))
  claim is_shortlist(sequences_of(ordered), cuts, given, limits)

  room = room_of(limits)
  afresh = best_first(oldest_key_first(finalists_of(given)))
  ranked = renumbered(afresh, all)
  fresh_numbers_agree(all, given)
  both_are_in_turn(all, finalists_of(given))

  pass_keeps_members(ranked, ordered, cuts, room)
  numbers_change_no_verdict(afresh, all, room)
  survivors_are_members(verdict_on(afresh, room).survivors, finalists_of(given), all, ordered)
}

// The finalist of `all` that's at this one's position.
spec fn twin_in<S: State>(all: [Finalist<S>], one: Finalist<S>) -> Finalist<S> {
  all.get(one.at) else one
}

spec fn renumbered<S: State>(afresh: [Finalist<S>], all: [Finalist<S>]) -> [Finalist<S>] {
  afresh.map(one => twin_in(all, one))
}

// Each has the sequence of its twin, and any two are in the same order as their twins.
spec fn have_twins<S: State>(afresh: [Finalist<S>], all: [Finalist<S>]) -> Bool {
  (every one in afresh { identical(twin_in(all, one).sequence, one.sequence) })
    and every one in afresh, other in afresh {
      (one.first_at < other.first_at) == (twin_in(all, one).first_at < twin_in(all, other).first_at)
        and if precedes(one, other) { precedes(twin_in(all, one), twin_in(all, other)) }
    }
}

proof fn fresh_numbers_agree<S: State>(all: [Finalist<S>], given: [Sequence<S>]) {
  require given.size <= Size.max_items(), is_numbering(all, given)
  claim have_twins(finalists_of(given), all) and lists_each_key_in_order(finalists_of(given))
  claim identical(renumbered(finalists_of(given), all), all)
}

proof fn both_are_in_turn<S: State>(all: [Finalist<S>], afresh: [Finalist<S>]) {
  require have_twins(afresh, all), lists_each_key_in_order(afresh)
  require identical(renumbered(afresh, all), all)

  spec ranked = best_first(oldest_key_first(afresh))

  claim is_in_turn(renumbered(ranked, all)) and is_permutation(renumbered(ranked, all), all)
  claim every one in ranked { is_among(one, afresh) }

  two_sorts_give_turns(afresh, oldest_key_first(afresh), ranked)
  prove every one in ranked { is_among(one, afresh) }
  twins_are_in_turn(ranked, afresh, all)
  permutation_map(ranked, afresh, one => twin_in(all, one))
}

proof fn twins_are_in_turn<S: State>(
  ranked: [Finalist<S>],
  afresh: [Finalist<S>],
  all: [Finalist<S>],
) {
  require have_twins(afresh, all), is_in_turn(ranked), every one in ranked { is_among(one, afresh) }
  claim is_in_turn(renumbered(ranked, all))
}

proof fn numbers_change_no_verdict<S: State>(
  afresh: [Finalist<S>],
  all: [Finalist<S>],
  room: Limits,
) {
  require every one in afresh { identical(twin_in(all, one).sequence, one.sequence) }
  decreases afresh.size

  spec verdict = verdict_on(afresh, room)
  spec twin = verdict_on(renumbered(afresh, all), room)

  claim identical(twin.survivors, renumbered(verdict.survivors, all))
  claim twin.by_width == verdict.by_width and twin.by_group == verdict.by_group
  claim every survivor in verdict.survivors { is_among(survivor, afresh) }

  if afresh.last() is some(last) {
    earlier = afresh[..afresh.size - 1]
    numbers_change_no_verdict(earlier, all, room)
    prove identical(renumbered(afresh, all)[..earlier.size], renumbered(earlier, all))
    twins_are_judged_alike(last, verdict_on(earlier, room).survivors, all)
  }
}

proof fn twins_are_judged_alike<S: State>(
  last: Finalist<S>,
  survivors: [Finalist<S>],
  all: [Finalist<S>],
) {
  require every one in survivors { identical(twin_in(all, one).sequence, one.sequence) }
  require identical(twin_in(all, last).sequence, last.sequence)

  spec twins = renumbered(survivors, all)

  claim has_match_among(twin_in(all, last), twins) == has_match_among(last, survivors)
  claim twins.any(one => one.key() == last.key()) == survivors.any(one => one.key() == last.key())
  claim size_of_group_among(last.group(), twins) == size_of_group_among(last.group(), survivors)
}

proof fn survivors_are_members<S: State>(
  survivors: [Finalist<S>],
  afresh: [Finalist<S>],
  all: [Finalist<S>],
  ordered: [Finalist<S>],
) {
  require have_twins(afresh, all), every survivor in survivors { is_among(survivor, afresh) }
  require is_oldest_first(ordered), is_permutation(renumbered(survivors, all), ordered)
  claim identical(sequences_of(oldest_key_first(survivors)), sequences_of(ordered))

  sorted = oldest_key_first(survivors)
  prove every one in sorted { is_among(one, afresh) }
  permutation_sorted(renumbered(sorted, all), ordered, (a, b) => a.first_at < b.first_at)
}

spec fn members_among<S: State>(ranked: [Finalist<S>], members: [Finalist<S>]) -> [Finalist<S>] {
  ranked.filter(one => is_among(one, members))
}

// Taking all the finalists in turn keeps the members, and cuts those that have no stand-in.
proof fn pass_keeps_members<S: State>(
  ranked: [Finalist<S>],
  members: [Finalist<S>],
  cuts: Int,
  room: Limits,
) {
  require is_in_turn(ranked), is_oldest_first(members), is_settled(ranked, members, cuts, room)
  claim is_permutation(verdict_on(ranked, room).survivors, members)
  claim verdict_on(ranked, room).by_width + verdict_on(ranked, room).by_group == cuts

  kept = members_among(ranked, members)
  members_are_listed_once(ranked, members)
  is_settled_in_order(ranked, members, kept, cuts, room)
  filter_same(ranked, one => is_among(one, members), one => is_among(one, kept))
  pass_agrees_so_far(ranked, ranked.size, kept, room)
}

proof fn members_are_listed_once<S: State>(ranked: [Finalist<S>], members: [Finalist<S>]) {
  require is_in_turn(ranked), is_oldest_first(members)
  require every member in members { is_among(member, ranked) }
  claim is_permutation(members_among(ranked, members), members)

  kept = members_among(ranked, members)
  prove every one in kept + members { kept.count_of(one) == 1 and members.count_of(one) == 1 } by {
    is_listed_once(one, ranked)
    is_listed_once(one, members)
  }
}

proof fn is_listed_once<T: Exact>(item: T, items: [T]) {
  require every j in 0..items.size, i in 0..j { not identical(items[i], items[j]) }
  claim items.count_of(item) <= 1
}

proof fn pass_agrees_so_far<S: State>(
  ranked: [Finalist<S>],
  size: Int,
  members: [Finalist<S>],
  room: Limits,
) {
  require 0 <= size <= ranked.size, is_in_turn(ranked), fit_in(room, members)
  require identical(members, members_among(ranked, members))
  require members.all_distinct(member => member.key())
  require every one in ranked {
    has_stand_in(one, members) or has_no_room_in_turn(one, members, room)
  }

  decreases size

  spec verdict = verdict_on(ranked[..size], room)

  claim identical(verdict.survivors, members_among(ranked[..size], members))
  claim verdict.by_width + verdict.by_group
    == ranked[..size].count(one => not has_stand_in(one, members))

  if size > 0 {
    pass_agrees_so_far(ranked, size - 1, members, room)
    one = ranked[size - 1]
    ahead = members_among(ranked[..size - 1], members)
    behind = members_among(ranked[size - 1..], members)
    members_are_split(ranked, size - 1, members)
    fate_is_clear(one, ahead, behind, room)
  }
}

proof fn members_are_split<S: State>(ranked: [Finalist<S>], at: Int, members: [Finalist<S>]) {
  require 0 <= at < ranked.size, is_in_turn(ranked)

  spec ahead = members_among(ranked[..at], members)
  spec behind = members_among(ranked[at..], members)

  claim identical(members_among(ranked, members), ahead + behind)
  claim every member in ahead { precedes(member, ranked[at]) }
  claim every member in behind {
    identical(member, ranked[at]) or precedes(ranked[at], member)
  }
}

// The members that are ahead of a finalist decide what becomes of it, just as in a pass.
proof fn fate_is_clear<S: State>(
  one: Finalist<S>,
  ahead: [Finalist<S>],
  behind: [Finalist<S>],
  room: Limits,
) {
  spec members = ahead + behind

  require fit_in(room, members), members.all_distinct(member => member.key())
  require every member in ahead { precedes(member, one) }
  require every member in behind { identical(member, one) or precedes(one, member) }
  require has_stand_in(one, members) or has_no_room_in_turn(one, members, room)

  spec has_room =
    ahead.size < room.width and size_of_group_among(one.group(), ahead) < room.per_group

  claim ahead.any(member => member.key() == one.key()) == has_match_among(one, ahead)
  claim is_among(one, members) == (has_room and not has_match_among(one, ahead))
  claim has_stand_in(one, members) == (has_room or has_match_among(one, ahead))

  // The package's own types don't need all these steps, but a user's may (slow/user_types.sh).
  prove has_stand_in(one, members) == (is_among(one, behind) or has_match_among(one, ahead))

  // It can't be ahead of itself.
  prove is_among(one, members) == is_among(one, behind)
  counts_are_split(one, ahead, behind, room)

  // A member had room at its turn, and its key was free.
  prove if is_among(one, behind) { has_room and not has_match_among(one, ahead) }
}

proof fn counts_are_split<S: State>(
  one: Finalist<S>,
  ahead: [Finalist<S>],
  behind: [Finalist<S>],
  room: Limits,
) {
  require every member in ahead { precedes(member, one) }
  require every member in behind { not precedes(member, one) }

  spec kin = size_of_group_among(one.group(), ahead)

  claim if has_no_room_in_turn(one, ahead + behind, room) {
    ahead.size >= room.width or kin >= room.per_group
  }

  claim if is_among(one, behind) { kin < size_of_group_among(one.group(), ahead + behind) }
}
