// The proof that `settle` leaves each finalist a member, or with a reason for its loss. Turns go
// from best to worst, and only unseat what's worse, so no later turn can undo such a reason.

part of beam

spec data Losses<S: State> { merged: List<Finalist<S>>, cut: List<Finalist<S>> }

// The finalist whose turn it is, the members at that point, and the others that are waiting.
spec data Turn<S: State> {
  finalist: Finalist<S>,
  members: List<Finalist<S>>,
  others: List<Finalist<S>>,
}

// What holds between turns.
spec fn is_under_way<S: State>(
  all: [Finalist<S>],
  members: [Finalist<S>],
  waiting: [Finalist<S>],
  losses: Losses<S>,
  room: Limits,
) -> Bool {
  opaque

  is_permutation(members + waiting + losses.merged + losses.cut, all)
    and fit_in(room, members)
    and (every lost in losses.merged { has_stand_in(lost, members) and leads(lost, waiting) })
    and every lost in losses.cut {
      not has_stand_in(lost, members)
        and has_no_room_in_turn(lost, members, room)
        and leads(lost, waiting)
    }
}

spec fn leads<S: State>(finalist: Finalist<S>, waiting: [Finalist<S>]) -> Bool {
  every other in waiting { precedes(finalist, other) }
}

// What holds as a turn begins.
spec fn is_due<S: State>(
  all: [Finalist<S>],
  turn: Turn<S>,
  losses: Losses<S>,
  room: Limits,
) -> Bool {
  is_under_way(all, turn.members, turn.others + [turn.finalist], losses, room)
    and leads(turn.finalist, turn.others)
}

// No other finalist ties with the one whose turn it is.
proof fn has_its_turn<S: State>(
  all: [Finalist<S>],
  waiting: [Finalist<S>],
  turn: Turn<S>,
  losses: Losses<S>,
  room: Limits,
) {
  require are_apart(all), is_under_way(all, turn.members, waiting, losses, room)
  require is_permutation(turn.others + [turn.finalist], waiting)
  require every other in turn.others { not precedes(other, turn.finalist) }
  claim is_due(all, turn, losses, room) and fit_in(room, turn.members)
  claim is_among(turn.finalist, all) and is_among(turn.finalist, waiting)
  claim every member in turn.members {
    (precedes(member, turn.finalist) or precedes(turn.finalist, member))
      and (member.key() == turn.finalist.key()) == (member.first_at == turn.finalist.first_at)
  }

  rest = turn.members + turn.others + losses.merged + losses.cut
  prove is_permutation(rest + [turn.finalist], all)
  is_apart_from_rest(turn.finalist, rest, all)
  prove every member in turn.members { is_among(member, rest) }
  prove every other in turn.others { is_among(other, rest) }
}

proof fn is_apart_from_rest<S: State>(one: Finalist<S>, rest: [Finalist<S>], all: [Finalist<S>]) {
  require are_apart(all), is_permutation(rest + [one], all)
  claim is_among(one, all) and every other in rest {
    (precedes(other, one) or precedes(one, other))
      and (other.key() == one.key()) == (other.first_at == one.first_at)
  }
}

proof fn is_merged_in_turn<S: State>(
  all: [Finalist<S>],
  turn: Turn<S>,
  losses: Losses<S>,
  room: Limits,
) {
  require is_due(all, turn, losses, room), has_stand_in(turn.finalist, turn.members)

  spec more = Losses { ..losses, merged: losses.merged + [turn.finalist] }

  claim is_under_way(all, turn.members, turn.others, more, room)
}

proof fn is_cut_in_turn<S: State>(
  all: [Finalist<S>],
  turn: Turn<S>,
  losses: Losses<S>,
  room: Limits,
) {
  require is_due(all, turn, losses, room), not has_stand_in(turn.finalist, turn.members)
  require has_no_room_in_standings(turn.finalist, turn.members, room)

  spec more = Losses { ..losses, cut: losses.cut + [turn.finalist] }

  claim is_under_way(all, turn.members, turn.others, more, room)

  no_room_in_standings_is_none_in_turn(turn.finalist, turn.members, room)
}

proof fn no_room_in_standings_is_none_in_turn<S: State>(
  one: Finalist<S>,
  members: [Finalist<S>],
  room: Limits,
) {
  require has_no_room_in_standings(one, members, room)
  claim has_no_room_in_turn(one, members, room)
}

// They have left the members, and all come after the finalist.
spec fn make_way<S: State>(
  unseated: [Finalist<S>],
  finalist: Finalist<S>,
  members: [Finalist<S>],
  staying: [Finalist<S>],
) -> Bool {
  opaque

  is_permutation(staying + unseated, members) and leads(finalist, unseated)
}

proof fn room_is_made<S: State>(
  finalist: Finalist<S>,
  before: [Finalist<S>],
  rival: Finalist<S>?,
  between: [Finalist<S>],
  worst: Finalist<S>?,
  staying: [Finalist<S>],
  room: Limits,
) {
  require may_be_admitted(finalist, before, room)
  require is_permutation(between + listed(rival), before)
  require if rival is some(member) { member.key() == finalist.key() }
  require every member in between { member.key() != finalist.key() }
  require is_permutation(staying + listed(worst), between)
  require is_in_the_way(worst, finalist.group(), between, room)
  claim make_way(listed(rival) + listed(worst), finalist, before, staying)
  claim fit_in(room, staying + [finalist])
  claim every member in staying {
    member.key() != finalist.key() and member.first_at != finalist.first_at
  }

  one_leaves(before, rival, between)
  one_leaves(between, worst, staying)
}

proof fn one_leaves<S: State>(before: [Finalist<S>], gone: Finalist<S>?, after: [Finalist<S>]) {
  require is_permutation(after + listed(gone), before)
  claim every member in after { is_among(member, before) }
  claim if gone is some(member) { is_among(member, before) }
  claim every member in before { is_among(member, after) or identical(gone, some(member)) }
  claim before.size == after.size + Int(gone is not none)
  claim every group: S.Group {
    size_of_group_among(group, before)
      == size_of_group_among(group, after) + Int(gone is some(member) and member.group() == group)
  }
}

proof fn places_are_swapped<S: State>(
  finalist: Finalist<S>,
  members: [Finalist<S>],
  earlier: [Finalist<S>],
  unseated: [Finalist<S>],
  staying: [Finalist<S>],
  waiting: [Finalist<S>],
) {
  require make_way(unseated, finalist, members, staying)
  require is_permutation(waiting, earlier + unseated)
  claim is_reshuffled(finalist, members + [finalist], earlier, staying + [finalist], waiting)
}

proof fn is_admitted_in_turn<S: State>(
  all: [Finalist<S>],
  turn: Turn<S>,
  members: [Finalist<S>],
  waiting: [Finalist<S>],
  losses: Losses<S>,
  room: Limits,
) {
  require is_due(all, turn, losses, room), fit_in(room, members)
  require is_reshuffled(
    turn.finalist,
    turn.members + [turn.finalist],
    turn.others,
    members,
    waiting,
  )
  claim is_under_way(all, members, waiting, losses, room) and leads(turn.finalist, waiting)

  earlier = turn.others + [turn.finalist]
  prove is_permutation(members + waiting, turn.members + earlier)

  // Any that it unseated come after it, as the others that are waiting did.
  prove leads(turn.finalist, waiting)

  prove every lost in losses.cut {
    not has_stand_in(lost, members)
      and has_no_room_in_turn(lost, members, room)
      and leads(lost, waiting)
  } by {
    reason_stands(lost, turn.members, earlier, members, waiting, room)
  }
}

// Only those that come after a finalist have changed places.
proof fn reason_stands<S: State>(
  lost: Finalist<S>,
  old_members: [Finalist<S>],
  old_waiting: [Finalist<S>],
  members: [Finalist<S>],
  waiting: [Finalist<S>],
  room: Limits,
) {
  require is_permutation(members + waiting, old_members + old_waiting)
  require leads(lost, old_waiting), leads(lost, waiting)
  claim has_stand_in(lost, members) == has_stand_in(lost, old_members)
  claim has_no_room_in_turn(lost, members, room) == has_no_room_in_turn(lost, old_members, room)

  count_stands(old_members, old_waiting, members, waiting, one => precedes(one, lost))
  count_stands(old_members, old_waiting, members, waiting, one => {
    precedes(one, lost) and one.group() == lost.group()
  })
}

proof fn count_stands<T: Exact>(a: [T], a_rest: [T], b: [T], b_rest: [T], counts: fn(T) -> Bool) {
  require is_permutation(b + b_rest, a + a_rest)
  require every item in a_rest { not counts(item) }, every item in b_rest { not counts(item) }
  claim a.count(counts) == b.count(counts)
  claim (any item in a { counts(item) }) == any item in b { counts(item) }
}

// How many are waiting, or could yet be.
spec fn still_to_come<S: State>(all: [Finalist<S>], waiting: [Finalist<S>]) -> Int {
  all.count(one => not leads(one, waiting))
}

proof fn fewer_are_to_come<S: State>(
  all: [Finalist<S>],
  earlier: [Finalist<S>],
  waiting: [Finalist<S>],
  finalist: Finalist<S>,
) {
  require is_among(finalist, all), is_among(finalist, earlier), leads(finalist, waiting)
  claim 0 <= still_to_come(all, waiting) < still_to_come(all, earlier)
}

proof fn all_have_had_turns<S: State>(
  all: [Finalist<S>],
  members: [Finalist<S>],
  losses: Losses<S>,
  room: Limits,
) {
  require is_under_way(all, members, [], losses, room)
  claim is_settled(all, members, losses.cut.size, room)
  claim losses.merged.size + losses.cut.size + members.size == all.size

  prove every member in members { has_stand_in(member, members) }

  count_stands(all, [], losses.cut, members + losses.merged, one => not has_stand_in(one, members))
}
