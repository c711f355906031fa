// The work of a step on either side of selection: scoring the extensions, and building the
// sequences that are kept.

part of beam

// Returns the candidates that would go on, and those that are finished.
fn candidates_from<S: State>(
  live: [Sequence<S>],
  take extensions: List<List<Extension<S>>>,
) -> (List<Candidate<S>>, List<Candidate<S>>) fails ScoreOverflow {
  require extensions.size == live.size
  claim fails == any parent, offered in old extensions {
    any extension in offered { overflows(live[parent], extension) }
  }

  claim if succeeds {
    every parent, offered in old extensions {
      are_listed(offered, live, parent, result.0, result.1)
    }
  }

  claim if succeeds {
    all_come_from(result.0, live, old extensions, false)
      and all_come_from(result.1, live, old extensions, true)
  }

  claim if succeeds {
    identical(result.0, as_listed(live, old extensions, false))
      and identical(result.1, as_listed(live, old extensions, true))
  }

  var continuing = List<Candidate<S>>(), finishing = List<Candidate<S>>()
  continuing.reserve(count_extensions(extensions))
  spec given = extensions
  for parent, offered in take extensions {
    spec earlier_continuing = continuing
    spec earlier_finishing = finishing
    sequence_score = live[parent].score
    for at, extension in take offered {
      invariant all_come_from(continuing, live, given, false)
        and all_come_from(finishing, live, given, true)

      invariant are_listed(given[parent][..at], live, parent, continuing, finishing)
      invariant identical(
        continuing,
        earlier_continuing + children_of(parent, sequence_score, given[parent][..at], false),
      )
      invariant identical(
        finishing,
        earlier_finishing + children_of(parent, sequence_score, given[parent][..at], true),
      )

      score = add_score(sequence_score, extension.score)
      outlook = if extension.is_finished { score } else { add_score(score, extension.estimate) }
      candidate = Candidate {
        parent,
        label: extension.label,
        state: extension.state,
        score,
        outlook,
      }

      if extension.is_finished { finishing.push(candidate) } else { continuing.push(candidate) }
    }
  }

  (continuing, finishing)
}

fn count_extensions<S: State>(extensions: [List<Extension<S>>]) -> Size {
  var count: Size = 0
  for offered in extensions { count = add_count(count, offered.size) }
  count
}

fn add_score(sequence_score: Int, step_score: Int) -> Int fails ScoreOverflow {
  sequence_score.checked_add(step_score) else fail ScoreOverflow { sequence_score, step_score }
}

fn all_built<S: State>(
  live: [Sequence<S>],
  take survivors: List<Candidate<S>>,
) -> List<Sequence<S>> {
  proved require every survivor in survivors { has_parent_in(live, survivor) }
  claim are_built_from(result, live, old survivors)
  claim every at, survivor in old survivors { result[at].score == survivor.score }

  var sequences = List<Sequence<S>>()
  sequences.reserve(survivors.size)
  for survivor in take survivors { sequences.push(built(live, survivor)) }
  sequences
}

fn built<S: State>(live: [Sequence<S>], take candidate: Candidate<S>) -> Sequence<S> {
  proved require has_parent_in(live, candidate)

  parent = live[candidate.parent]
  step = Step { label: candidate.label, score: candidate.score - parent.score }
  parent.followed_by(step, candidate.state, candidate.outlook)
}

// The claims above are written in terms of these definitions.

// The candidate's parent is one of the live sequences, and one step can get from that one's score
// to its own.
spec fn has_parent_in<S: State>(live: [Sequence<S>], candidate: Candidate<S>) -> Bool {
  candidate.parent < live.size and fits(candidate.score - live[candidate.parent].score)
}

// The candidates that finish, or else those that don't, by parent and then as they were listed.
spec fn as_listed<S: State>(
  live: [Sequence<S>],
  extensions: [List<Extension<S>>],
  is_finished: Bool,
) -> [Candidate<S>] {
  parent = Size.of(extensions.size - 1) else return []
  sequence = live.get(parent) else return []
  as_listed(live, extensions[..parent], is_finished)
    + children_of(parent, sequence.score, extensions[parent], is_finished)
}

spec fn children_of<S: State>(
  parent: Size,
  parent_score: Int,
  offered: [Extension<S>],
  is_finished: Bool,
) -> [Candidate<S>] {
  last = offered.last() else return []
  earlier = children_of(parent, parent_score, offered[..offered.size - 1], is_finished)
  score = parent_score + last.score
  outlook = outlook_after(parent_score, last)
  if last.is_finished != is_finished or not fits(score) or not fits(outlook) { return earlier }

  earlier + [Candidate { parent, label: last.label, state: last.state, score, outlook }]
}

spec fn are_built_from<S: State>(
  sequences: [Sequence<S>],
  live: [Sequence<S>],
  candidates: [Candidate<S>],
) -> Bool {
  sequences.size == candidates.size
    and every at, candidate in candidates { is_built_from(sequences[at], live, candidate) }
}

spec fn is_built_from<S: State>(
  sequence: Sequence<S>,
  live: [Sequence<S>],
  candidate: Candidate<S>,
) -> Bool {
  parent = live.get(candidate.parent) else return false
  step_score = candidate.score - parent.score
  fits(step_score)
    and identical(sequence.state, candidate.state)
    and sequence.outlook == candidate.outlook
    and identical(
      sequence.history(),
      parent.history() + [Step { label: candidate.label, score: step_score }],
    )
}

spec fn stands_for<S: State>(
  candidate: Candidate<S>,
  live: [Sequence<S>],
  parent: Int,
  extension: Extension<S>,
) -> Bool {
  candidate.parent == parent
    and 0 <= parent < live.size
    and candidate.score == live[parent].score + extension.score
    and candidate.outlook == outlook_after(live[parent].score, extension)
    and identical(candidate.state, extension.state)
    and identical(candidate.label, extension.label)
}

spec fn all_come_from<S: State>(
  candidates: [Candidate<S>],
  live: [Sequence<S>],
  extensions: [List<Extension<S>>],
  is_finished: Bool,
) -> Bool {
  every candidate in candidates {
    candidate.parent < extensions.size and any extension in extensions[candidate.parent] {
      extension.is_finished == is_finished
        and stands_for(candidate, live, candidate.parent, extension)
    }
  }
}

spec fn are_listed<S: State>(
  offered: [Extension<S>],
  live: [Sequence<S>],
  parent: Int,
  continuing: [Candidate<S>],
  finishing: [Candidate<S>],
) -> Bool {
  every extension in offered {
    if extension.is_finished {
      any candidate in finishing { stands_for(candidate, live, parent, extension) }
    } else {
      any candidate in continuing { stands_for(candidate, live, parent, extension) }
    }
  }
}
