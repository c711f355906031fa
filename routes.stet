// Defines the routes that a search could take, for claims that compare its results with them.

part of beam

// `expand` offers this step from one state to the other.
spec fn is_move<S: State, E>(
  from: S,
  step: Step<S.Label>,
  to: S,
  is_finished: Bool,
  expand: fn(S) -> List<Extension<S>> fails E,
) -> Bool {
  expand(from) returns offered and any extension in offered {
    identical(step, Step { label: extension.label, score: extension.score })
      and identical(to, extension.state)
      and is_finished == extension.is_finished
  }
}

// These steps can lead from `start` to `to`. Only the last of them may finish.
spec fn is_route<S: State, E>(
  start: S,
  steps: [Step<S.Label>],
  to: S,
  is_finished: Bool,
  expand: fn(S) -> List<Extension<S>> fails E,
) -> Bool {
  last = steps.last() else return identical(to, start) and not is_finished
  any from: S {
    is_route(start, steps[..steps.size - 1], from, false, expand)
      and is_move(from, last, to, is_finished, expand)
  }
}

// The child is the parent, followed by an extension that `expand` gives for it.
spec fn is_child<S: State, E>(
  child: Sequence<S>,
  parent: Sequence<S>,
  is_finished: Bool,
  expand: fn(S) -> List<Extension<S>> fails E,
) -> Bool {
  expand(parent.state) returns offered and any extension in offered {
    extension.is_finished == is_finished and is_extended(child, parent, extension)
  }
}

// `expand` fails at the sequence's state, or gives it an extension whose score overflows.
spec fn fails_at<S: State, E>(
  parent: Sequence<S>,
  expand: fn(S) -> List<Extension<S>> fails E,
) -> Bool {
  expand(parent.state) fails
    or (expand(parent.state) returns offered
      and any extension in offered { overflows(parent, extension) })
}

// States with one key really are interchangeable: each can match any move of the other's.
spec fn keys_suffice<S: State, E>(expand: fn(S) -> List<Extension<S>> fails E) -> Bool {
  every one: S, other: S {
    if one.key() == other.key() {
      expand(one) fails
        or expand(other) fails
        or (expand(one) returns moves and expand(other) returns answers and every move in moves {
          any answer in answers {
            answer.state.key() == move.state.key()
              and answer.score >= move.score
              and answer.is_finished == move.is_finished
          }
        })
    }
  }
}

// Each route that finishes within `size` steps has a match among the sequences.
spec fn matches_finished_routes<S: State, E>(
  sequences: [Sequence<S>],
  start: S,
  size: Int,
  expand: fn(S) -> List<Extension<S>> fails E,
) -> Bool {
  every steps: [Step<S.Label>], to: S {
    if steps.size <= size and is_route(start, steps, to, true, expand) {
      has_match(sequences, to, steps.sum(step => step.score))
    }
  }
}

// So does each route that's still going after exactly `size` steps.
spec fn matches_unfinished_routes<S: State, E>(
  sequences: [Sequence<S>],
  start: S,
  size: Int,
  expand: fn(S) -> List<Extension<S>> fails E,
) -> Bool {
  every steps: [Step<S.Label>], to: S {
    if steps.size == size and is_route(start, steps, to, false, expand) {
      has_match(sequences, to, steps.sum(step => step.score))
    }
  }
}

// Each result from before a step, and each extension of what was live, has a match after it.
spec fn has_lost_nothing<S: State, E>(
  before: Beam<S>,
  after: Beam<S>,
  expand: fn(S) -> List<Extension<S>> fails E,
) -> Bool {
  (every earlier in before.results() { has_match(after.results(), earlier.state, earlier.score) })
    and every parent in before.live {
      expand(parent.state) returns offered and every extension in offered {
        score = parent.score + extension.score
        if extension.is_finished {
          has_match(after.results(), extension.state, score)
        } else {
          has_match(after.live, extension.state, score)
        }
      }
    }
}
