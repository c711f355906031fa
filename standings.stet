// Holds limited results, so that one can be added, removed or found by its key, and the worst of
// them all or of a group can be found, in time that grows with the logarithm of their number.

import sorted { Entry, SortedMap }
import ./selection { Contender, Limits, count_in, rank_of }
import ./sequence { Sequence }
import ./state { State }

// A finished sequence. Those are numbered in the order in which they finish: `at` is this one's
// number, and `first_at` is that of the one which gave its key a place in that order.
internal data Finalist<S: State> { sequence: Sequence<S>, first_at: Size, at: Size }

pub Finalist<S: State> is Contender {
  fn key(self) -> S.Identity { @sequence.state.key() }
  fn group(self) -> S.Group { @sequence.state.group() }
  fn total(self) -> Int { @sequence.score }
  fn prospect(self) -> Int { @sequence.score }
}

// The better score goes first, then the key that first finished, and then the earlier sequence.
internal fn precedes<S: State>(one: Finalist<S>, other: Finalist<S>) -> Bool {
  one.total() > other.total()
    or (one.total() == other.total()
      and (one.first_at < other.first_at or (one.first_at == other.first_at and one.at < other.at)))
}

// The same order, among finalists whose keys are different.
type Rank = (Int, Int)

fn Finalist.rank(self) -> Rank { (rank_of(@total()), @first_at) }

internal type Standings<S: State> {
  by_key: Map<S.Identity, Finalist<S>>,
  by_rank: SortedMap<Rank, S.Identity>,
  // A group is only here while it has a member, so that nothing is left of one that's cut.
  by_group: Map<S.Group, SortedMap<Rank, S.Identity>>,
}
  claim every key, member in @by_key { member.key() == key }
  claim is_index(@by_rank, @by_key, none)
  claim every group: S.Group { is_group_indexed(@by_group, @by_key, group) }

internal fn Standings.new() -> Standings<S> {
  claim result.members().is_empty()

  Standings { by_key: Map(), by_rank: SortedMap.new(), by_group: Map() }
}

internal fn Standings.get(self, key: S.Identity) -> read Finalist<S>? {
  claim if result is some(member) { member.key() == key and is_among(member, @members()) }
  claim every member in @members() {
    if member.key() == key { result is some(found) and identical(found, member) }
  }

  @by_key.get(key)
}

internal fn Standings.best(self) -> read Finalist<S>? {
  claim (result is none) == @members().is_empty()
  claim if result is some(best) {
    is_among(best, @members()) and every member in @members() { not outranks(member, best) }
  }

  @by_key.get((try @by_rank.first()).value)
}

// Whether members that outrank the finalist fill the whole, or its group's share.
internal fn Standings.crowds_out(self, finalist: Finalist<S>, room: Limits) -> Bool {
  claim result == is_full_above(finalist, @members(), room)

  @in_the_way(finalist.group(), room) is some(worst) and worst.key < finalist.rank()
}

// Removes and returns a member, if there's no room for one more of this group otherwise.
internal fn Standings.make_room(edit self, group: S.Group, room: Limits) -> Finalist<S>? {
  claim is_permutation(@members() + listed(result), (old self).members())
  claim is_in_the_way(result, group, (old self).members(), room)

  @remove((try @in_the_way(group, room)).value)
}

// The group's worst member if its share is full, and otherwise the worst of all if the whole is.
fn Standings.in_the_way(self, group: S.Group, room: Limits) -> read Entry<Rank, S.Identity>? {
  claim if result is some(entry) {
    @by_key.get(entry.value) is some(worst)
      and worst.rank() == entry.key
      and is_in_the_way(worst, group, @members(), room)
  } else {
    is_in_the_way(none, group, @members(), room)
  }

  if @by_group.get(group) is some(ranks) and ranks.size >= room.per_group { return ranks.last() }
  if @by_rank.size >= room.width { @by_rank.last() } else { none }
}

internal fn Standings.add(edit self, take finalist: Finalist<S>) {
  proved require every member in @members() {
    member.key() != finalist.key() and member.first_at != finalist.first_at
  }

  claim identical(@members(), (old self).members() + [old finalist])

  key = finalist.key()
  _ = @by_rank.put(finalist.rank(), key)
  _ = @by_group.get_or_insert(finalist.group(), SortedMap.new()).put(finalist.rank(), key)
  @by_key.put(key, finalist)
}

internal fn Standings.remove(edit self, key: S.Identity) -> Finalist<S>? {
  claim is_permutation(@members() + listed(result), (old self).members())
  claim if result is some(member) { member.key() == key }
  claim every member in @members() { member.key() != key }

  finalist = try @by_key.swap_remove(key)
  _ = @by_rank.remove(finalist.rank())
  group = finalist.group()
  edit ranks = @by_group[group]
  _ = ranks.remove(finalist.rank())
  if ranks.is_empty() { @by_group.swap_remove(group) }
  finalist
}

// Returns copies of the members, in no particular order.
internal fn Standings.list(self) -> List<Finalist<S>> {
  claim identical(result, @members())

  @by_key.values()
}

// The same, but it moves them.
internal fn Standings.into_list(take self) -> List<Finalist<S>> {
  claim identical(result, (old self).members())

  var moved = List<Finalist<S>>()
  for (_, finalist) in take (take @by_key).into_list() { moved.push(finalist) }
  moved
}

// The claims above are written in terms of these definitions.

internal spec fn Standings.members(self) -> [Finalist<S>] {
  claim result.all_distinct(member => member.key())

  @by_key.values()
}

internal spec fn is_among<S: State>(finalist: Finalist<S>, finalists: [Finalist<S>]) -> Bool {
  any other in finalists { identical(other, finalist) }
}

internal spec fn listed<S: State>(finalist: Finalist<S>?) -> [Finalist<S>] {
  if finalist is some(one) { [one] } else { [] }
}

// It precedes the other, and not just by having finished earlier with the same key.
internal spec fn outranks<S: State>(one: Finalist<S>, other: Finalist<S>) -> Bool {
  one.total() > other.total() or (one.total() == other.total() and one.first_at < other.first_at)
}

// The finalist's share is full of members that outrank it, or else the whole is.
internal spec fn is_full_above<S: State>(
  finalist: Finalist<S>,
  members: [Finalist<S>],
  room: Limits,
) -> Bool {
  if count_in(finalist.group(), members) >= room.per_group {
    every member in members {
      if member.group() == finalist.group() { outranks(member, finalist) }
    }
  } else {
    members.size >= room.width and every member in members { outranks(member, finalist) }
  }
}

internal spec fn is_in_the_way<S: State>(
  found: Finalist<S>?,
  group: S.Group,
  members: [Finalist<S>],
  room: Limits,
) -> Bool {
  is_share_full = count_in(group, members) >= room.per_group
  worst = found else return not is_share_full and members.size < room.width
  is_among(worst, members)
    and (if is_share_full { worst.group() == group } else { members.size >= room.width })
    and every member in members {
      if member.group() == group or not is_share_full { not outranks(worst, member) }
    }
}

// The index has the rank and the key of each member, or of each in one group, and nothing else.
spec fn is_index<S: State>(
  index: SortedMap<Rank, S.Identity>,
  by_key: Map<S.Identity, Finalist<S>>,
  only: S.Group?,
) -> Bool {
  index.is_valid()
    and index.size
      == (if only is some(group) { count_in(group, by_key.values()) } else { by_key.size })
    and (every key, member in by_key {
      if only is none or only == member.group() { index.get(member.rank()) == key }
    })
    and every rank: Rank {
      if index.get(rank) is some(key) {
        by_key.get(key) is some(member)
          and member.rank() == rank
          and (only is none or only == member.group())
      }
    }
}

spec fn is_group_indexed<S: State>(
  by_group: Map<S.Group, SortedMap<Rank, S.Identity>>,
  by_key: Map<S.Identity, Finalist<S>>,
  group: S.Group,
) -> Bool {
  index = by_group.get(group) else return count_in(group, by_key.values()) == 0
  index.size > 0 and is_index(index, by_key, group)
}
