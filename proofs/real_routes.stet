// The proof that each sequence in a search follows a real route.

part of beam

proof fn children_are_real<S: State, E>(
  live: [Sequence<S>],
  start: S,
  expand: fn(S) -> List<Extension<S>> fails E,
) {
  require every parent in live { is_real(parent, start, false, expand) }
  claim every parent in live, child: Sequence<S>, is_finished: Bool {
    if is_child(child, parent, is_finished, expand) { is_real(child, start, is_finished, expand) }
  } by {
    child_is_real(child, parent, start, is_finished, expand)
  }
}

proof fn child_is_real<S: State, E>(
  child: Sequence<S>,
  parent: Sequence<S>,
  start: S,
  is_finished: Bool,
  expand: fn(S) -> List<Extension<S>> fails E,
) {
  require is_real(parent, start, false, expand), is_child(child, parent, is_finished, expand)
  claim is_real(child, start, is_finished, expand)

  prove every route: Route<S>, move: Extension<S> {
    if is_route(start, route.moves, expand)
        and not finishes(route.moves)
        and follows(parent, start, route.moves)
        and offers(parent.state, move, expand)
        and is_extended(child, parent, move) {
      is_real(child, start, move.is_finished, expand)
    }
  } by {
    is_real_by(child, start, Route<S> { moves: route.moves + [move] }, expand)
  }
}

// Suggests the route that `is_real` asks for.
proof fn is_real_by<S: State, E>(
  found: Sequence<S>,
  start: S,
  route: Route<S>,
  expand: fn(S) -> List<Extension<S>> fails E,
) {
  require is_route(start, route.moves, expand), follows(found, start, route.moves)
  claim is_real(found, start, finishes(route.moves), expand)
}
