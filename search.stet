// Runs a whole search, by stepping a beam until there's a reason to stop.

part of beam

// Extends the best sequences from `start`, until none can go on or they have `max_steps` steps.
// `expand` lists the ways to go on from a state, and a failure of its own ends the search.
// Without `result_limits`, there's a result for every key that finishes. With `remembers`, a key
// is only live again if its score is higher than it ever was. With `enough`, it also stops after
// the first step by which that many different keys have finished, even if some of them were cut.
pub fn search<S: State, E>(
  take start: S,
  limits: Limits,
  max_steps: Size,
  expand: fn(S) -> List<Extension<S>> fails E,
  result_limits: ResultLimits? = none,
  remembers: Bool = false,
  enough: Limit? = none,
) -> Outcome<S> fails ScoreOverflow | E {
  claim if succeeds {
    is_ranked_and_distinct(result.finished)
      and is_ranked_by_outlook(result.unfinished)
      and is_within(limits, result.unfinished)
  }

  claim if succeeds { obeys(result_limits, result.finished, result.dropped) }

  // It only stops short of `max_steps`, with sequences still live, if some number is enough.
  claim if succeeds {
    depth = depth_of(result, max_steps)
    depth == max_steps or (enough is not none and 0 < depth < max_steps)
  }

  // No sequence is longer than that, and one that's unfinished has had all its steps.
  claim if succeeds {
    (every found in result.finished { found.size <= depth_of(result, max_steps) })
      and every found in result.unfinished { found.size == depth_of(result, max_steps) }
  }

  // The claims from here on call `expand`, so they only apply if it edits nothing and uses no
  // ports. A rule that holds for any `expand` belongs above, and has to follow from Beam's own
  // claims, since a proof that needs any invariant or step below may be held up by the others.

  // Each result is a real route.
  claim if succeeds {
    every found in result.unfinished { is_real(found, old start, false, expand) }
  }

  claim if succeeds {
    every found in result.finished { is_real(found, old start, true, expand) }
  }

  // If nothing was dropped, no route within that depth beats the result with its key.
  claim if succeeds
      and not remembers
      and not result.has_dropped()
      and keys_suffice(old start, max_steps, expand) {
    matches_finished_routes(result.finished, old start, depth_of(result, max_steps), expand)
      and matches_unfinished_routes(
        result.unfinished,
        old start,
        depth_of(result, max_steps),
        expand,
      )
  }

  // If keys suffice at any step, that goes for the finished routes whether or not it remembers.
  claim if succeeds
      and not result.has_dropped()
      and keys_always_suffice(old start, max_steps, expand) {
    matches_finished_routes(result.finished, old start, depth_of(result, max_steps), expand)
  }

  // It only fails if it gets to a state where `expand` does, or a score or an outlook overflows.
  claim if fails {
    any stuck: Sequence<S> {
      stuck.size < max_steps
        and is_real(stuck, old start, false, expand)
        and fails_at(stuck, expand)
    }
  }

  spec origin = start
  var beam = Beam.new(start, limits, result_limits, remembers)
  var tally = Tally<S> { enough, keys: Set() }

  // The start is where the route with no moves leads.
  proof is_real_by(beam.live[0], origin, Route<S> { moves: [] }, expand)
  proof start_is_explored(beam, origin, max_steps, expand)
  spec var depth = max_steps
  for taken in 0..max_steps {
    invariant beam.steps == taken

    // Each sequence so far, live or finished, follows a real route.
    invariant every found in beam.live { is_real(found, origin, false, expand) }
    invariant every found in beam.results() { is_real(found, origin, true, expand) }
    invariant if not remembers
        and beam.dropped.total() == 0
        and keys_suffice(origin, max_steps, expand) {
      matches_finished_routes(beam.results(), origin, taken, expand)
        and matches_unfinished_routes(beam.live, origin, taken, expand)
    }

    invariant beam.remembers == remembers and has_explored(beam, origin, taken, max_steps, expand)
    invariant tally.enough == enough and if taken == 0 { tally.keys.is_empty() }

    if beam.live.is_empty() {
      proof nothing_is_left_to_explore(beam, origin, taken, max_steps, expand)
      proof no_route_goes_further(beam.live, beam.results(), origin, taken, max_steps, expand)
      break
    }

    if tally.has_enough() {
      spec depth = taken
      break
    }

    spec before = beam
    extensions = beam.expanded_by(expand)
    tally.note(extensions)
    beam.advance_with(extensions)
    proof children_are_real(before.live, origin, expand)
    proof explores_one_step_further(before, beam, origin, taken, max_steps, expand)
    proof if not remembers
        and beam.dropped.total() == 0
        and keys_suffice(origin, max_steps, expand) {
      matches_one_step_further(before, beam, origin, taken, max_steps, expand)
    }
  }

  proof explored_routes_are_matched(beam, origin, depth, max_steps, expand)
  beam.into_outcome()
}

// The keys that have finished in a search. It's kept apart from the results, since those forget a
// key that's cut, and their limits mustn't decide which states are expanded.
type Tally<S: State> { enough: Limit?, keys: Set<S.Identity> }

fn Tally.has_enough(self) -> Bool { @enough is some(wanted) and @keys.size >= wanted }

// If no number is enough, there's nothing to count.
fn Tally.note(edit self, extensions: [List<Extension<S>>]) {
  if @enough is none { return }
  for offered in extensions {
    for extension in offered {
      if extension.is_finished { @keys.add(extension.state.key()) }
    }
  }
}
