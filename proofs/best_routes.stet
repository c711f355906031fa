// The proof that a search which drops nothing has matched every route, by induction on its steps.

part of beam

proof fn matches_one_step_further<S: State, E>(
  before: Beam<S>,
  after: Beam<S>,
  start: S,
  size: Size,
  max_steps: Size,
  expand: fn(S) -> List<Extension<S>> fails E,
) {
  require size < max_steps, keys_suffice(start, max_steps, expand)
  require every parent in before.live {
    parent.size == size and is_real(parent, start, false, expand)
  }

  require not before.remembers, has_lost_nothing(before, after, expand)
  require matches_finished_routes(before.results(), start, size, expand)
  require matches_unfinished_routes(before.live, start, size, expand)
  claim matches_finished_routes(after.results(), start, size + 1, expand)
  claim matches_unfinished_routes(after.live, start, size + 1, expand)

  prove every moves: [Extension<S>] {
    if moves.size == size + 1 and is_route(start, moves, expand) {
      matches_route(if finishes(moves) { after.results() } else { after.live }, start, moves)
    }
  } by {
    earlier = moves[..size]
    matches_move(
      before,
      after,
      end_of(start, earlier),
      earlier.sum(move => move.score),
      moves[size],
      expand,
    )
  }
}

// The sequence that has the key of `from` can match any move from there.
proof fn matches_move<S: State, E>(
  before: Beam<S>,
  after: Beam<S>,
  from: S,
  score: Int,
  move: Extension<S>,
  expand: fn(S) -> List<Extension<S>> fails E,
) {
  require every kept in before.live {
    if kept.state.key() == from.key() { can_stand_in(kept.state, from, expand) }
  }

  require not before.remembers, has_lost_nothing(before, after, expand)
  require has_match(before.live, from, score), offers(from, move, expand)
  claim has_match(
    if move.is_finished { after.results() } else { after.live },
    move.state,
    score + move.score,
  )
}

// Once the beam is empty, there are no longer routes to miss.
proof fn no_route_goes_further<S: State, E>(
  live: [Sequence<S>],
  finished: [Sequence<S>],
  start: S,
  size: Size,
  further: Size,
  expand: fn(S) -> List<Extension<S>> fails E,
) {
  require live.is_empty(), size <= further
  decreases further
  claim if matches_finished_routes(finished, start, size, expand)
      and matches_unfinished_routes(live, start, size, expand) {
    matches_finished_routes(finished, start, further, expand)
      and matches_unfinished_routes(live, start, further, expand)
  }

  if size < further {
    no_route_goes_further(live, finished, start, size, further - 1, expand)
  }
}
