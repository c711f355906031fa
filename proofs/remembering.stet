// The proofs about remembering. The main one is that a search which remembers, and drops nothing,
// has matched every route that finishes. A repeat loses nothing, since its key was expanded earlier
// with at least its score.

part of beam

// The route has a match among the results if it finishes, and otherwise in the beam's memory.
spec fn covers<S: State>(searched: Beam<S>, start: S, moves: [Extension<S>]) -> Bool {
  if finishes(moves) {
    matches_route(searched.results(), start, moves)
  } else {
    searched.has_had(end_of(start, moves), moves.sum(move => move.score))
  }
}

spec fn covers_routes<S: State, E>(
  searched: Beam<S>,
  start: S,
  size: Int,
  expand: fn(S) -> List<Extension<S>> fails E,
) -> Bool {
  every moves: [Extension<S>] {
    if moves.size <= size and is_route(start, moves, expand) { covers(searched, start, moves) }
  }
}

// The beam covers all of the route but its last move.
spec fn has_come_near<S: State>(searched: Beam<S>, start: S, moves: [Extension<S>]) -> Bool {
  moves.size > 0 and covers(searched, start, moves[..moves.size - 1])
}

// A route can only leave what's covered by way of a sequence that's still to be expanded.
spec fn is_frontier_live<S: State, E>(
  searched: Beam<S>,
  start: S,
  max_steps: Int,
  expand: fn(S) -> List<Extension<S>> fails E,
) -> Bool {
  every moves: [Extension<S>] {
    if moves.size <= max_steps
        and is_route(start, moves, expand)
        and has_come_near(searched, start, moves) {
      covers(searched, start, moves) or matches_route(searched.live, start, moves[..moves.size - 1])
    }
  }
}

// What holds after `size` steps.
spec fn has_explored<S: State, E>(
  searched: Beam<S>,
  start: S,
  size: Int,
  max_steps: Int,
  expand: fn(S) -> List<Extension<S>> fails E,
) -> Bool {
  opaque

  if searched.remembers
      and searched.dropped.total() == 0
      and keys_always_suffice(start, max_steps, expand) {
    covers_routes(searched, start, size, expand)
      and is_frontier_live(searched, start, max_steps, expand)
  } else {
    true
  }
}

proof fn start_is_explored<S: State, E>(
  searched: Beam<S>,
  start: S,
  max_steps: Size,
  expand: fn(S) -> List<Extension<S>> fails E,
) {
  require searched.live is [only] and only.size == 0 and identical(only.state, start)
  require if searched.remembers {
    has_learned(Map<S.Identity, Int>(), searched.memory, searched.live)
  }

  claim has_explored(searched, start, 0, max_steps, expand)
}

proof fn explores_one_step_further<S: State, E>(
  before: Beam<S>,
  after: Beam<S>,
  start: S,
  size: Size,
  max_steps: Size,
  expand: fn(S) -> List<Extension<S>> fails E,
) {
  require size < max_steps, has_explored(before, start, size, max_steps, expand)
  require every parent in before.live {
    parent.size == size and is_real(parent, start, false, expand)
  }

  require after.remembers == before.remembers, after.has_remembered_since(before)
  require if after.dropped.total() == 0 {
    before.dropped.total() == 0 and has_lost_nothing(before, after, expand)
  }

  claim has_explored(after, start, size + 1, max_steps, expand)

  if after.remembers
      and after.dropped.total() == 0
      and keys_always_suffice(start, max_steps, expand) {
    // What was one move away is now covered, since it already was or a live sequence led there.
    prove every moves: [Extension<S>] {
      if moves.size <= max_steps
          and is_route(start, moves, expand)
          and has_come_near(before, start, moves) {
        covers(after, start, moves)
      }
    } by {
      if covers(before, start, moves) {
        stays_covered(before, after, start, moves, expand)
      } else {
        covers_last_move(before, after, start, moves, max_steps, expand)
      }
    }

    // Whatever has only now come within one move is reached from a sequence that's now live.
    prove is_frontier_live(after, start, max_steps, expand)
  }
}

proof fn stays_covered<S: State, E>(
  before: Beam<S>,
  after: Beam<S>,
  start: S,
  moves: [Extension<S>],
  expand: fn(S) -> List<Extension<S>> fails E,
) {
  require after.remembers, after.has_remembered_since(before)
  require has_lost_nothing(before, after, expand), covers(before, start, moves)
  claim covers(after, start, moves)
}

// A live sequence that matches the rest of the route can match its last move too.
proof fn covers_last_move<S: State, E>(
  before: Beam<S>,
  after: Beam<S>,
  start: S,
  moves: [Extension<S>],
  max_steps: Size,
  expand: fn(S) -> List<Extension<S>> fails E,
) {
  require 0 < moves.size <= max_steps, is_route(start, moves, expand)
  require keys_always_suffice(start, max_steps, expand)
  require every parent in before.live {
    parent.size < max_steps and is_real(parent, start, false, expand)
  }

  require after.remembers, after.has_remembered_since(before)
  require has_lost_nothing(before, after, expand)
  require matches_route(before.live, start, moves[..moves.size - 1])
  claim covers(after, start, moves)

  earlier = moves[..moves.size - 1]
  from = end_of(start, earlier)
  covers_move(before, after, from, earlier.sum(move => move.score), moves[moves.size - 1], expand)
}

proof fn covers_move<S: State, E>(
  before: Beam<S>,
  after: Beam<S>,
  from: S,
  score: Int,
  move: Extension<S>,
  expand: fn(S) -> List<Extension<S>> fails E,
) {
  require every kept in before.live {
    if kept.state.key() == from.key() { can_stand_in(kept.state, from, expand) }
  }

  require after.remembers, after.has_remembered_since(before)
  require has_lost_nothing(before, after, expand)
  require has_match(before.live, from, score), offers(from, move, expand)
  claim if move.is_finished {
    has_match(after.results(), move.state, score + move.score)
  } else {
    after.has_had(move.state, score + move.score)
  }
}

// Once the beam is empty, no route can leave what's covered.
proof fn nothing_is_left_to_explore<S: State, E>(
  searched: Beam<S>,
  start: S,
  size: Size,
  max_steps: Size,
  expand: fn(S) -> List<Extension<S>> fails E,
) {
  require searched.live.is_empty(), has_explored(searched, start, size, max_steps, expand)
  claim has_explored(searched, start, max_steps, max_steps, expand)

  if covers_routes(searched, start, size, expand)
      and is_frontier_live(searched, start, max_steps, expand) {
    prove every moves: [Extension<S>] {
      if moves.size <= max_steps and is_route(start, moves, expand) {
        covers(searched, start, moves)
      }
    } by {
      never_leaves_cover(searched, start, moves, max_steps, expand)
    }
  }
}

proof fn never_leaves_cover<S: State, E>(
  searched: Beam<S>,
  start: S,
  moves: [Extension<S>],
  max_steps: Size,
  expand: fn(S) -> List<Extension<S>> fails E,
) {
  require searched.live.is_empty(), is_frontier_live(searched, start, max_steps, expand)
  require covers_routes(searched, start, 0, expand)
  require moves.size <= max_steps, is_route(start, moves, expand)
  decreases moves.size
  claim covers(searched, start, moves)

  if not moves.is_empty() {
    never_leaves_cover(searched, start, moves[..moves.size - 1], max_steps, expand)
  }
}

proof fn explored_routes_are_matched<S: State, E>(
  searched: Beam<S>,
  start: S,
  size: Size,
  max_steps: Size,
  expand: fn(S) -> List<Extension<S>> fails E,
) {
  require has_explored(searched, start, size, max_steps, expand)
  claim if searched.remembers
      and searched.dropped.total() == 0
      and keys_always_suffice(start, max_steps, expand) {
    matches_finished_routes(searched.results(), start, size, expand)
  }
}

// Beams that remember the same take out the same repeats.
internal proof fn repeats_agree<S: State>(
  one: Beam<S>,
  other: Beam<S>,
  extensions: [List<Extension<S>>],
) {
  require one.remembers_as(other)

  spec unfinished = as_listed(one.live, extensions, false)

  claim identical(fresh_among(unfinished, one.memory), fresh_among(unfinished, other.memory))

  filter_same(
    unfinished,
    candidate => not recalls(one.memory, candidate.state, candidate.score),
    candidate => not recalls(other.memory, candidate.state, candidate.score),
  )
}
