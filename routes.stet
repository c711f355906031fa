// Defines the routes that a search could take, for claims that compare its results with them.

part of beam

// Some extensions, one after another. Unlike a Sequence, it has the states along the way.
spec data Route<S: State> { moves: List<Extension<S>> }

spec fn end_of<S: State>(start: S, moves: [Extension<S>]) -> S {
  last = moves.last() else return start
  last.state
}

spec fn finishes<S: State>(moves: [Extension<S>]) -> Bool {
  moves.last() is some(last) and last.is_finished
}

// `expand` offers each move from where the one before it led, and only the last may finish.
spec fn is_route<S: State, E>(
  start: S,
  moves: [Extension<S>],
  expand: fn(S) -> List<Extension<S>> fails E,
) -> Bool {
  last = moves.last() else return true
  earlier = moves[..moves.size - 1]
  is_route(start, earlier, expand)
    and not finishes(earlier)
    and offers(end_of(start, earlier), last, expand)
}

spec fn offers<S: State, E>(
  from: S,
  move: Extension<S>,
  expand: fn(S) -> List<Extension<S>> fails E,
) -> Bool {
  expand(from) returns offered and any extension in offered { identical(extension, move) }
}

// The sequence has the steps of these moves, and the state that they lead to.
spec fn follows<S: State>(found: Sequence<S>, start: S, moves: [Extension<S>]) -> Bool {
  identical(found.state, end_of(start, moves))
    and identical(found.history(), moves.map(move => Step { label: move.label, score: move.score }))
}

spec fn is_real<S: State, E>(
  found: Sequence<S>,
  start: S,
  is_finished: Bool,
  expand: fn(S) -> List<Extension<S>> fails E,
) -> Bool {
  any route: Route<S> {
    is_route(start, route.moves, expand)
      and finishes(route.moves) == is_finished
      and follows(found, start, route.moves)
  }
}

// The child is the parent, followed by an extension that `expand` gives for it.
spec fn is_child<S: State, E>(
  child: Sequence<S>,
  parent: Sequence<S>,
  is_finished: Bool,
  expand: fn(S) -> List<Extension<S>> fails E,
) -> Bool {
  expand(parent.state) returns offered and any extension in offered {
    extension.is_finished == is_finished and is_extended(child, parent, extension)
  }
}

// `expand` fails at the sequence's state, or gives it an extension whose score or outlook
// overflows.
spec fn fails_at<S: State, E>(
  parent: Sequence<S>,
  expand: fn(S) -> List<Extension<S>> fails E,
) -> Bool {
  expand(parent.state) fails
    or (expand(parent.state) returns offered
      and any extension in offered { overflows(parent, extension) })
}

// States that a search could merge really are interchangeable. Those are the ones with one key that
// routes of one size lead to, so it doesn't matter what `expand` would do with any others.
spec fn keys_suffice<S: State, E>(
  start: S,
  max_steps: Int,
  expand: fn(S) -> List<Extension<S>> fails E,
) -> Bool {
  every one: [Extension<S>], other: [Extension<S>] {
    if one.size == other.size < max_steps
        and goes_on(start, one, expand)
        and goes_on(start, other, expand)
        and end_of(start, one).key() == end_of(start, other).key() {
      can_stand_in(end_of(start, other), end_of(start, one), expand)
    }
  }
}

// The same goes for those that routes of different sizes lead to, as remembering needs. It's stated
// for Routes, since the one behind a live sequence isn't known to fit in a list.
spec fn keys_always_suffice<S: State, E>(
  start: S,
  max_steps: Int,
  expand: fn(S) -> List<Extension<S>> fails E,
) -> Bool {
  every one: Route<S>, other: Route<S> {
    if one.moves.size < max_steps
        and other.moves.size < max_steps
        and goes_on(start, one.moves, expand)
        and goes_on(start, other.moves, expand)
        and end_of(start, one.moves).key() == end_of(start, other.moves).key() {
      can_stand_in(end_of(start, other.moves), end_of(start, one.moves), expand)
    }
  }
}

spec fn goes_on<S: State, E>(
  start: S,
  moves: [Extension<S>],
  expand: fn(S) -> List<Extension<S>> fails E,
) -> Bool {
  is_route(start, moves, expand) and not finishes(moves)
}

// `kept` can match any move from `lost`.
spec fn can_stand_in<S: State, E>(
  kept: S,
  lost: S,
  expand: fn(S) -> List<Extension<S>> fails E,
) -> Bool {
  expand(lost) fails
    or expand(kept) fails
    or (expand(lost) returns moves and expand(kept) returns answers and every move in moves {
      any answer in answers {
        answer.state.key() == move.state.key()
          and answer.score >= move.score
          and answer.is_finished == move.is_finished
      }
    })
}

spec fn matches_route<S: State>(sequences: [Sequence<S>], start: S, moves: [Extension<S>]) -> Bool {
  has_match(sequences, end_of(start, moves), moves.sum(move => move.score))
}

// Each route that finishes within `size` steps has a match among the sequences.
spec fn matches_finished_routes<S: State, E>(
  sequences: [Sequence<S>],
  start: S,
  size: Int,
  expand: fn(S) -> List<Extension<S>> fails E,
) -> Bool {
  every moves: [Extension<S>] {
    if moves.size <= size and finishes(moves) and is_route(start, moves, expand) {
      matches_route(sequences, start, moves)
    }
  }
}

// So does each route that's still going after exactly `size` steps.
spec fn matches_unfinished_routes<S: State, E>(
  sequences: [Sequence<S>],
  start: S,
  size: Int,
  expand: fn(S) -> List<Extension<S>> fails E,
) -> Bool {
  every moves: [Extension<S>] {
    if moves.size == size and not finishes(moves) and is_route(start, moves, expand) {
      matches_route(sequences, start, moves)
    }
  }
}

// Each result from before a step, and each extension of what was live, has a match after it. An
// extension that's a repeat had one before.
spec fn has_lost_nothing<S: State, E>(
  before: Beam<S>,
  after: Beam<S>,
  expand: fn(S) -> List<Extension<S>> fails E,
) -> Bool {
  (every earlier in before.results() { has_match(after.results(), earlier.state, earlier.score) })
    and every parent in before.live {
      expand(parent.state) returns offered and every extension in offered {
        score = parent.score + extension.score
        if extension.is_finished {
          has_match(after.results(), extension.state, score)
        } else {
          has_match(after.live, extension.state, score) or before.has_had(extension.state, score)
        }
      }
    }
}
