// Defines the routes that a search could take, for claims that compare its results with all of
// them.

part of beam

// `expand` offers this step from one state to the other.
spec fn is_move<S: State, E>(
  from: S,
  step: Step<S.Label>,
  to: S,
  is_finished: Bool,
  expand: fn(S) -> List<Extension<S>> fails E,
) -> Bool {
  expand(from) returns offered and any extension in offered {
    identical(step, Step { label: extension.label, score: extension.score })
      and identical(to, extension.state)
      and is_finished == extension.is_finished
  }
}

// These steps can lead from `start` to `to`. Only the last of them may finish.
spec fn is_route<S: State, E>(
  start: S,
  steps: [Step<S.Label>],
  to: S,
  is_finished: Bool,
  expand: fn(S) -> List<Extension<S>> fails E,
) -> Bool {
  last = steps.last() else return identical(to, start) and not is_finished
  any from: S {
    is_route(start, steps[..steps.size - 1], from, false, expand)
      and is_move(from, last, to, is_finished, expand)
  }
}

spec fn is_child<S: State, E>(
  child: Sequence<S>,
  parent: Sequence<S>,
  is_finished: Bool,
  expand: fn(S) -> List<Extension<S>> fails E,
) -> Bool {
  expand(parent.state) returns offered and any extension in offered {
    extension.is_finished == is_finished and is_extended(child, parent, extension)
  }
}
