// The harms that a user must never meet, stated through the package's public calls, and in the
// order of the rules in NOTES.md. This file is only here for its proofs, and the package's users
// can't import it.

// This covers all of the package. In beam.stet, it would make each user's release prove the
// package's claims again.
must only panic explicitly

part proofs/by_hand, proofs/samples

import ./beam {
  Beam, Extension, Limit, Limits, Outcome, ResultLimits, Sequence, State, depth_of, has_match,
  has_rival,
}
import ./count
import ./sequence

// Harm: A good sequence is lost unfairly or in silence, or a limit is exceeded.

// This has the claims of `advance` proved for any moves, along with those below.
pub fn advance_any(edit searched: Beam<Sample>, moves: Moves) {
  claim same as advance_by_hand
  claim never panics except [count.add_count]
  claim terminates

  // If a member of a candidate's group with a worse outlook is in the beam, then so is the
  // candidate, or one with its key and at least its outlook, unless the candidate is a repeat.
  claim if succeeds {
    every parent in old searched.live {
      every extension in moves[parent.state] {
        outlook = parent.score + extension.score + extension.estimate
        is_beaten_by_worse = any kept in searched.live {
          kept.state.family == extension.state.family and kept.outlook < outlook
        }

        if is_beaten_by_worse and not extension.is_finished {
          has_rival(searched.live, extension.state, outlook)
            or (old searched).has_had(extension.state, parent.score + extension.score)
        }
      }
    }
  }

  // The same goes for the results, whether a sequence finished in this step or an earlier one.
  claim if succeeds {
    (every earlier in (old searched).results() {
      not is_wronged(searched.results(), earlier.state, earlier.score)
    })
      and every parent in old searched.live {
        every extension in moves[parent.state] {
          not (extension.is_finished
            and is_wronged(searched.results(), extension.state, parent.score + extension.score))
        }
      }
  }

  // If the outcome says that nothing was dropped, then nothing was, in this step or an earlier one.
  claim if succeeds and not searched.outcome().has_dropped() {
    not (old searched).outcome().has_dropped() and every parent in old searched.live {
      every extension in moves[parent.state] {
        score = parent.score + extension.score
        if extension.is_finished {
          has_match(searched.finished(), extension.state, score)
        } else {
          has_match(searched.live, extension.state, score)
            or (searched.remembers and (old searched).has_had(extension.state, score))
        }
      }
    }
  }

  searched.advance(sample => moves_from(moves, sample))
}

// A worse member of its group is a result, and nothing with its key and at least its score is.
spec fn is_wronged(results: [Sequence<Sample>], reached: Sample, score: Int) -> Bool {
  (any kept in results { kept.state.family == reached.family and kept.score < score })
    and not has_match(results, reached, score)
}

// This has search's own claims proved for any moves, and shows that it takes just such steps.
pub fn search_any(
  start: Sample,
  limits: Limits,
  max_steps: Size,
  moves: Moves,
  result_limits: ResultLimits?,
  remembers: Bool,
  enough: Limit?,
) -> Outcome<Sample> {
  claim same as search_by_hand
  claim never panics except [count.add_count]
  claim terminates

  beam.search(
    start,
    limits,
    max_steps,
    sample => moves_from(moves, sample),
    result_limits,
    remembers,
    enough,
  )
}

// The results never exceed the limits that were given for them.
pub proof fn results_fit(searched: Beam<Sample>) {
  claim if searched.result_limits is some(limits) {
    searched.finished().size <= limits.total and every family: Int {
      searched.finished().count(found => found.state.family == family) <= limits.per_group
    }
  }
}

// Harm: Limits on the results change where a search goes.

// Takes the same step in a beam that may limit its results, and in one that doesn't.
pub fn advance_both(
  edit limited: Beam<Sample>,
  edit plain: Beam<Sample>,
  extensions: List<List<Extension<Sample>>>,
) {
  proved require are_twins(limited, plain) and extensions.size == plain.live.size
  claim are_twins(limited, plain)

  proof beam.repeats_agree(limited, plain, extensions)
  plain.advance_with(extensions)
  limited.advance_with(extensions)
  prove every at in 0..plain.live.size { identical(limited.live[at], plain.live[at]) } by {
    sequence.is_its_history(limited.live[at], plain.live[at])
  }

  proof if limited.dropped.cut == 0 {
    beam.uncut_results_agree(old limited, limited, old plain, plain, extensions)
  }
}

// That's how two new beams start, so it holds after any number of steps.
pub fn new_both(
  start: Sample,
  limits: Limits,
  result_limits: ResultLimits,
  remembers: Bool,
) -> (Beam<Sample>, Beam<Sample>) {
  claim are_twins(result.0, result.1)

  (Beam.new(start, limits, result_limits, remembers), Beam.new(start, limits, none, remembers))
}

// They have the same live sequences, and until something is cut, the same results and counts.
pub spec fn are_twins(limited: Beam<Sample>, plain: Beam<Sample>) -> Bool {
  plain.result_limits is none
    and limited.limits == plain.limits
    and identical(limited.live, plain.live)
    and limited.remembers_as(plain)
    and limited.repeats == plain.repeats
    and limited.dropped.by_width == plain.dropped.by_width
    and limited.dropped.by_group == plain.dropped.by_group
    and limited.dropped.by_estimate == plain.dropped.by_estimate
    and if limited.dropped.cut == 0 {
      identical(limited.results(), plain.results()) and limited.merged == plain.merged
    }
}

// Harm: A beam that remembers goes back to a key for no gain, or avoids one that it never had.

// Takes any steps with a beam that remembers, and carries on after those that fail. Returns the
// beam, and all that has been live in it, from the start onward.
pub fn remember_any(
  start: Sample,
  limits: Limits,
  result_limits: ResultLimits?,
  rounds: [Moves],
) -> (Beam<Sample>, List<Sequence<Sample>>) {
  // No key is live again unless its score is higher than it ever was there before.
  claim only_returns_higher(result.1)

  // The beam remembers all that has been live, and nothing else.
  claim remembers_just(result.0, result.1)

  var searched = Beam.new(start, limits, result_limits, remembers: true)
  var past = copy searched.live
  for moves in rounds {
    invariant searched.remembers and remembers_just(searched, past)

    searched.advance(sample => moves_from(moves, sample)) catch _ { continue }
    past.extend(searched.live)
  }

  (searched, past)
}

pub spec fn only_returns_higher(past: [Sequence<Sample>]) -> Bool {
  every j in 0..past.size, i in 0..j {
    if past[i].state.id == past[j].state.id { past[i].score < past[j].score }
  }
}

pub spec fn remembers_just(searched: Beam<Sample>, past: [Sequence<Sample>]) -> Bool {
  every reached: Sample, score: Int {
    searched.has_had(reached, score) == has_match(past, reached, score)
  }
}

// Harm: Stopping at `enough` changes the outcome. That it stops neither too soon nor too late is
// claimed by `search_by_hand`.

// A search that stops early gives just what it would without `enough`, had its steps run out there.
// That goes for `search` too, which is proved to be the same as `search_by_hand`.
pub proof fn stopping_is_running_out(
  start: Sample,
  limits: Limits,
  max_steps: Size,
  moves: Moves,
  result_limits: ResultLimits?,
  remembers: Bool,
  enough: Limit?,
) {
  claim if search_by_hand(
    start, limits, max_steps, moves, result_limits, remembers, enough,
  ) returns early {
    depth = depth_of(early, max_steps)
    (if search_by_hand(start, limits, depth, moves, result_limits, remembers, none) returns short {
      identical(early, short)
    }) and not (search_by_hand(start, limits, depth, moves, result_limits, remembers, none) fails)
  }
}

// Harm: A sequence has too many steps, if the moves edit something or use a port.

// This has search's own claims proved for moves that edit something and use a port. It leaves out
// those that call `expand`, so no rule that doesn't depend on the moves may be tied to one.
pub fn search_with_effects(
  start: Sample,
  limits: Limits,
  max_steps: Size,
  edit cache: Moves,
  result_limits: ResultLimits?,
  remembers: Bool,
  enough: Limit?,
) -> Outcome<Sample> {
  // No sequence has more steps than were allowed.
  claim if succeeds {
    every found in result.finished + result.unfinished { found.size <= max_steps }
  }

  // One that's unfinished has had them all, unless some number of results is enough.
  claim if succeeds and enough is none {
    every found in result.unfinished { found.size == max_steps }
  }

  beam.search(
    start,
    limits,
    max_steps,
    sample => cached_moves(edit cache, sample),
    result_limits,
    remembers,
    enough,
  )
}

// With such moves, a beam that's stepped by hand has no sequence with more steps than it took.
pub fn advance_with_effects(edit searched: Beam<Sample>, edit cache: Moves) {
  claim if succeeds {
    beam.have_sizes((old searched).steps_taken() + 1, searched.live, searched.finished())
  }

  searched.advance(sample => cached_moves(edit cache, sample))
}

// Harm: `expand` is called twice for a sequence, or out of turn, or not at all.

// Takes a step, and adds each state that `expand` is called with to `asked`.
pub fn advance_watched(edit searched: Beam<Sample>, moves: Moves, edit asked: List<Sample>) {
  require asked.is_empty()

  // `expand` is called once for each live sequence, best outlook first, unless a call fails.
  spec states = (old searched.live).map(parent => parent.state)

  claim if succeeds { asked == states }
  claim asked.is_prefix_of(states)

  searched.advance(sample => {
    asked.push(sample)
    moves_from(moves, sample)
  })
}

// Harm: The package panics or hangs. `advance_any` and `search_any` rule that out for steps.

// Reads a beam's results, by way of each of the calls that do that.
pub fn read_any(searched: Beam<Sample>) -> (Bool, List<List<Int>>, Int?) {
  claim never panics
  claim terminates

  outcome = searched.outcome()
  (outcome.has_dropped(), outcome.finished.map(found => found.labels()), searched.best()?.score)
}

// The claims above allow `add_count` to panic. It only does once a count would pass 2^56.
pub fn add_any(so_far: Size, more: Size) -> Size {
  require so_far + more <= 1 << 56
  claim never panics

  count.add_count(so_far, more)
}
