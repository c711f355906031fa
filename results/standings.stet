// Holds limited results, so that one can be added, removed or found by its key, and the worst of
// them all or of a group can be found, in time that grows with the logarithm of their number.

import sorted { Entry, SortedMap }
import ../selection { Limits, size_of_group_among }
import ../state { State }
import ./finalist { Finalist, Rank, is_among, listed, outranks }

pub type Standings<S: State> {
  by_key: Map<S.Identity, Finalist<S>>,
  by_rank: SortedMap<Rank, S.Identity>,
  by_group: Groups<S.Group, S.Identity>,
}
  claim every key, member in @by_key { member.key() == key }

  // Each index has the rank and the key of each member that it covers, and nothing else.
  claim @by_rank.is_valid() and @by_rank.size == @by_key.size
  claim every key, member in @by_key { @by_rank.get(member.rank()) == key }
  claim every rank: Rank {
    if @by_rank.get(rank) is some(key) { @by_key.get(key)?.rank() == rank }
  }
  claim every group: S.Group {
    @by_group.size_of(group) == size_of_group_among(group, @by_key.values())
  }
  claim are_grouped(@by_key, @by_group)

pub fn Standings.new() -> Standings<S> {
  claim result.members().is_empty()

  Standings { by_key: Map(), by_rank: SortedMap.new(), by_group: Groups { ranks: Map() } }
}

pub fn Standings.get(self, key: S.Identity) -> read Finalist<S>? {
  claim if result is some(member) { member.key() == key and is_among(member, @members()) }
  claim every member in @members() {
    if member.key() == key { result is some(found) and identical(found, member) }
  }

  @by_key.get(key)
}

pub fn Standings.best(self) -> read Finalist<S>? {
  claim (result is none) == @members().is_empty()
  claim if result is some(best) {
    is_among(best, @members()) and every member in @members() { not outranks(member, best) }
  }

  @by_key.get((try @by_rank.first()).value)
}

// Whether members that outrank the finalist fill the whole, or its group's share.
pub fn Standings.has_no_room_for(self, finalist: Finalist<S>, room: Limits) -> Bool {
  claim result == has_no_room_in_standings(finalist, @members(), room)

  @in_the_way(finalist.group(), room) is some(worst) and worst.key < finalist.rank()
}

// Removes and returns a member, if there's no room for one more of this group otherwise.
pub fn Standings.make_room(edit self, group: S.Group, room: Limits) -> Finalist<S>? {
  claim is_permutation(@members() + listed(result), (old self).members())
  claim is_in_the_way(result, group, (old self).members(), room)

  @remove((try @in_the_way(group, room)).value)
}

// The group's worst member if its share is full, and otherwise the worst of all if the whole is.
fn Standings.in_the_way(self, group: S.Group, room: Limits) -> read Entry<Rank, S.Identity>? {
  claim if result is some(entry) {
    @by_key.get(entry.value) is some(worst)
      and worst.rank() == entry.key
      and is_in_the_way(worst, group, @members(), room)
  } else {
    is_in_the_way(none, group, @members(), room)
  }

  if @by_group.ranks.get(group) is some(ranks) and ranks.size >= room.per_group {
    return ranks.last()
  }

  if @by_rank.size >= room.width { @by_rank.last() } else { none }
}

pub fn Standings.add(edit self, take finalist: Finalist<S>) {
  proved require every member in @members() {
    member.key() != finalist.key() and member.first_at != finalist.first_at
  }

  claim identical(@members(), (old self).members() + [old finalist])

  (key, group, rank) = (finalist.key(), finalist.group(), finalist.rank())
  @by_key.put(key, finalist)
  enter(edit @by_rank, rank, key)
  @by_group.add(group, rank, key)
  proof groups_follow(old @by_key, old @by_group, @by_key, @by_group, old finalist, true)
}

pub fn Standings.remove(edit self, key: S.Identity) -> Finalist<S>? {
  claim is_permutation(@members() + listed(result), (old self).members())
  claim if result is some(member) { member.key() == key }
  claim every member in @members() { member.key() != key }

  finalist = try @by_key.swap_remove(key)
  _ = @by_rank.remove(finalist.rank())
  @by_group.remove(finalist.group(), finalist.rank())
  proof groups_follow(old @by_key, old @by_group, @by_key, @by_group, finalist, false)
  finalist
}

// Returns copies of the members, in no particular order.
pub fn Standings.list(self) -> List<Finalist<S>> {
  claim identical(result, @members())

  @by_key.values()
}

// The same, but it moves them.
pub fn Standings.into_list(take self) -> List<Finalist<S>> {
  claim identical(result, (old self).members())

  var moved = List<Finalist<S>>()
  for (_, finalist) in take (take @by_key).into_list() { moved.push(finalist) }
  moved
}

// The keys of each group's members, by rank.
type Groups<Group: Key + Owned + Copy, K: Owned + Copy> { ranks: Map<Group, SortedMap<Rank, K>> }
  // A group is only here while it has a member, so nothing is left of one that's cut.
  claim every _, ranks in @ranks { ranks.is_valid() and ranks.size > 0 }

fn Groups.add(edit self, group: Group, rank: Rank, key: K) {
  proved require @key_at(group, rank) is none and @size_of(group) < Size.max_items()
  claim @differs_at(old self, group, rank, key) and @size_of(group) == (old self).size_of(group) + 1

  enter(edit @ranks.get_or_insert(group, SortedMap.new()), rank, key)
}

fn Groups.remove(edit self, group: Group, rank: Rank) {
  proved require @key_at(group, rank) is not none
  claim @differs_at(old self, group, rank, none)
    and @size_of(group) == (old self).size_of(group) - 1

  edit ranks = @ranks[group]
  _ = ranks.remove(rank)
  if ranks.is_empty() { @ranks.swap_remove(group) }
}

// This keeps the proof that a SortedMap never overflows apart from the rest.
fn enter<K: Owned + Copy>(edit index: SortedMap<Rank, K>, rank: Rank, key: K) {
  require index.size < Size.max_items()
  claim never panics

  _ = index.put(rank, key)
}

// The claims above are written in terms of these definitions.

pub spec fn Standings.members(self) -> [Finalist<S>] {
  claim result.all_distinct(member => member.key())

  @by_key.values()
}

// The finalist's share is full of members that outrank it, or else the whole is.
pub spec fn has_no_room_in_standings<S: State>(
  finalist: Finalist<S>,
  members: [Finalist<S>],
  room: Limits,
) -> Bool {
  if size_of_group_among(finalist.group(), members) >= room.per_group {
    every member in members {
      if member.group() == finalist.group() { outranks(member, finalist) }
    }
  } else {
    members.size >= room.width and every member in members { outranks(member, finalist) }
  }
}

pub spec fn is_in_the_way<S: State>(
  found: Finalist<S>?,
  group: S.Group,
  members: [Finalist<S>],
  room: Limits,
) -> Bool {
  is_share_full = size_of_group_among(group, members) >= room.per_group
  worst = found else return not is_share_full and members.size < room.width
  is_among(worst, members)
    and (if is_share_full { worst.group() == group } else { members.size >= room.width })
    and every member in members {
      if member.group() == group or not is_share_full { not outranks(worst, member) }
    }
}

spec fn Groups.key_at(self, group: Group, rank: Rank) -> K? { (try @ranks.get(group)).get(rank) }

spec fn Groups.size_of(self, group: Group) -> Int { @ranks.get(group)?.size else 0 }

// That group now has this key at that rank, or none there, and nothing else has changed.
spec fn Groups.differs_at(
  self,
  earlier: Groups<Group, K>,
  group: Group,
  rank: Rank,
  key: K?,
) -> Bool {
  (every other: Group { other == group or @size_of(other) == earlier.size_of(other) })
    and every other: Group, at: Rank {
      identical(
        @key_at(other, at),
        if other == group and at == rank { key } else { earlier.key_at(other, at) },
      )
    }
}

// Each member's key is at its rank in its group, and there are no others.
spec fn are_grouped<S: State>(
  by_key: Map<S.Identity, Finalist<S>>,
  groups: Groups<S.Group, S.Identity>,
) -> Bool {
  (every key, member in by_key { groups.key_at(member.group(), member.rank()) == key })
    and every group: S.Group, rank: Rank {
      if groups.key_at(group, rank) is some(key) {
        by_key.get(key) is some(member) and member.rank() == rank and member.group() == group
      }
    }
}

// Without this the proofs need a long search, which each user's would repeat.
proof fn groups_follow<S: State>(
  old_by_key: Map<S.Identity, Finalist<S>>,
  old_groups: Groups<S.Group, S.Identity>,
  by_key: Map<S.Identity, Finalist<S>>,
  groups: Groups<S.Group, S.Identity>,
  changed: Finalist<S>,
  is_added: Bool,
) {
  require are_grouped(old_by_key, old_groups)
  require every key: S.Identity {
    key == changed.key() or identical(by_key.get(key), old_by_key.get(key))
  }

  require if is_added {
    identical(by_key.get(changed.key()), some(changed))
      and not old_by_key.has(changed.key())
      and old_groups.key_at(changed.group(), changed.rank()) is none
      and groups.differs_at(old_groups, changed.group(), changed.rank(), changed.key())
  } else {
    identical(old_by_key.get(changed.key()), some(changed))
      and not by_key.has(changed.key())
      and groups.differs_at(old_groups, changed.group(), changed.rank(), none)
  }

  claim are_grouped(by_key, groups)
}
