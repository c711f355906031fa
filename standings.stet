// Holds limited results, so that one can be added, removed or found by its key, and the worst of
// them all or of a group can be found, in time that grows with the logarithm of their number.

import sorted { Entry, SortedMap }
import ./selection { Contender, Limits, rank_of }
import ./sequence { Sequence }
import ./state { State }

// A finished sequence. Those are numbered in the order in which they finish: `at` is this one's
// number, and `first_at` is that of the one which gave its key a place in that order.
internal data Finalist<S: State> { sequence: Sequence<S>, first_at: Size, at: Size }

pub Finalist<S: State> is Contender {
  fn key(self) -> S.Identity { @sequence.state.key() }
  fn group(self) -> S.Group { @sequence.state.group() }
  fn total(self) -> Int { @sequence.score }
  fn prospect(self) -> Int { @sequence.score }
}

// The better score goes first, then the key that first finished, and then the earlier sequence.
internal fn precedes<S: State>(one: Finalist<S>, other: Finalist<S>) -> Bool {
  one.total() > other.total()
    or (one.total() == other.total()
      and (one.first_at < other.first_at or (one.first_at == other.first_at and one.at < other.at)))
}

// The same order, among finalists whose keys are different.
type Rank = (Int, Int)

fn Finalist.rank(self) -> Rank { (rank_of(@total()), @first_at) }

internal type Standings<S: State> {
  by_key: Map<S.Identity, Finalist<S>>,
  by_rank: SortedMap<Rank, S.Identity>,
  // A group is only here while it has a member, so that nothing is left of one that's cut.
  by_group: Map<S.Group, SortedMap<Rank, S.Identity>>,
}

internal fn Standings.new() -> Standings<S> {
  Standings { by_key: Map(), by_rank: SortedMap.new(), by_group: Map() }
}

internal fn Standings.get(self, key: S.Identity) -> read Finalist<S>? { @by_key.get(key) }

internal fn Standings.best(self) -> read Finalist<S>? { @by_key.get((try @by_rank.first()).value) }

// Whether members that outrank the finalist fill the whole, or its group's share.
internal fn Standings.crowds_out(self, finalist: Finalist<S>, room: Limits) -> Bool {
  @in_the_way(finalist.group(), room) is some(worst) and worst.key < finalist.rank()
}

// Removes and returns a member, if there's no room for one more of this group otherwise.
internal fn Standings.make_room(edit self, group: S.Group, room: Limits) -> Finalist<S>? {
  @remove((try @in_the_way(group, room)).value)
}

// The group's worst member if its share is full, and otherwise the worst of all if the whole is.
fn Standings.in_the_way(self, group: S.Group, room: Limits) -> read Entry<Rank, S.Identity>? {
  if @by_group.get(group) is some(ranks) and ranks.size >= room.per_group { return ranks.last() }
  if @by_rank.size >= room.width { @by_rank.last() } else { none }
}

// No member may have its key, or its `first_at`.
internal fn Standings.add(edit self, take finalist: Finalist<S>) {
  key = finalist.key()
  _ = @by_rank.put(finalist.rank(), key)
  _ = @by_group.get_or_insert(finalist.group(), SortedMap.new()).put(finalist.rank(), key)
  @by_key.put(key, finalist)
}

internal fn Standings.remove(edit self, key: S.Identity) -> Finalist<S>? {
  finalist = try @by_key.swap_remove(key)
  _ = @by_rank.remove(finalist.rank())
  group = finalist.group()
  edit ranks = @by_group[group]
  _ = ranks.remove(finalist.rank())
  if ranks.is_empty() { @by_group.swap_remove(group) }
  finalist
}

// Returns copies of the members, in no particular order.
internal fn Standings.list(self) -> List<Finalist<S>> { @by_key.values() }

// The same, but it moves them.
internal fn Standings.into_list(take self) -> List<Finalist<S>> {
  var moved = List<Finalist<S>>()
  for (_, finalist) in take (take @by_key).into_list() { moved.push(finalist) }
  moved
}

// The claims above are written in terms of these definitions.

internal spec fn Standings.members(self) -> [Finalist<S>] { @by_key.values() }
