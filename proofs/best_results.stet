// The proof that a search which drops nothing has matched every route, by induction on its steps.

part of beam

proof fn matches_one_step_further<S: State, E>(
  before: Beam<S>,
  after: Beam<S>,
  start: S,
  size: Size,
  expand: fn(S) -> List<Extension<S>> fails E,
) {
  require keys_suffice(expand), has_lost_nothing(before, after, expand)
  require matches_finished_routes(before.results(), start, size, expand)
  require matches_unfinished_routes(before.live, start, size, expand)
  claim matches_finished_routes(after.results(), start, size + 1, expand)
  claim matches_unfinished_routes(after.live, start, size + 1, expand)

  prove every steps: [Step<S.Label>], to: S {
    if steps.size == size + 1 and is_route(start, steps, to, true, expand) {
      has_match(after.results(), to, steps.sum(step => step.score))
    }
  } by {
    matches_longer_route(before, after, start, steps, to, true, expand)
  }

  prove every steps: [Step<S.Label>], to: S {
    if steps.size == size + 1 and is_route(start, steps, to, false, expand) {
      has_match(after.live, to, steps.sum(step => step.score))
    }
  } by {
    matches_longer_route(before, after, start, steps, to, false, expand)
  }
}

// All but the route's last step has a match in the beam, which can then match that step.
proof fn matches_longer_route<S: State, E>(
  before: Beam<S>,
  after: Beam<S>,
  start: S,
  steps: [Step<S.Label>],
  to: S,
  is_finished: Bool,
  expand: fn(S) -> List<Extension<S>> fails E,
) {
  require keys_suffice(expand), has_lost_nothing(before, after, expand)
  require 0 < steps.size <= Size.max_items(), is_route(start, steps, to, is_finished, expand)
  require matches_unfinished_routes(before.live, start, steps.size - 1, expand)
  claim has_match(
    if is_finished { after.results() } else { after.live },
    to,
    steps.sum(step => step.score),
  )

  earlier = steps[..steps.size - 1]
  last = steps[steps.size - 1]

  prove every from: S {
    if is_route(start, earlier, from, false, expand)
        and is_move(from, last, to, is_finished, expand) {
      has_match(
        if is_finished { after.results() } else { after.live },
        to,
        earlier.sum(step => step.score) + last.score,
      )
    }
  } by {
    matches_move(
      before,
      after,
      from,
      earlier.sum(step => step.score),
      last,
      to,
      is_finished,
      expand,
    )
  }
}

// The sequence that has the key of `from` can match any move from there.
proof fn matches_move<S: State, E>(
  before: Beam<S>,
  after: Beam<S>,
  from: S,
  score: Int,
  step: Step<S.Label>,
  to: S,
  is_finished: Bool,
  expand: fn(S) -> List<Extension<S>> fails E,
) {
  require keys_suffice(expand), has_lost_nothing(before, after, expand)
  require has_match(before.live, from, score), is_move(from, step, to, is_finished, expand)
  claim has_match(if is_finished { after.results() } else { after.live }, to, score + step.score)

  if before.live.first_where(kept => kept.state.key() == from.key() and kept.score >= score)
      is some(parent) {
    prove expand(parent.state) returns answers and any answer in answers {
      answer.state.key() == to.key()
        and answer.score >= step.score
        and answer.is_finished == is_finished
    }
  }
}

// Once the beam is empty, there are no longer routes to miss.
proof fn no_route_goes_further<S: State, E>(
  live: [Sequence<S>],
  finished: [Sequence<S>],
  start: S,
  size: Size,
  further: Size,
  expand: fn(S) -> List<Extension<S>> fails E,
) {
  require live.is_empty(), size <= further
  decreases further
  claim if matches_finished_routes(finished, start, size, expand)
      and matches_unfinished_routes(live, start, size, expand) {
    matches_finished_routes(finished, start, further, expand)
      and matches_unfinished_routes(live, start, further, expand)
  }

  if size < further {
    no_route_goes_further(live, finished, start, size, further - 1, expand)
  }
}
