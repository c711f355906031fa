// The definitions that the claims of a beam and a search are written in. Users' claims can name the
// public ones, so those names have to stay.

part of beam

// How far a search has looked. If nothing is left to go on, no further step would have mattered.
pub spec fn depth_of<S: State>(outcome: Outcome<S>, max_steps: Size) -> Size {
  outcome.unfinished.first()?.size else max_steps
}

// The finished sequences, in the order in which their keys first finished.
pub spec fn Beam.results(self) -> [Sequence<S>] { @store.results() }

pub spec fn Beam.cuts_since(self, earlier: Beam<S>) -> Int { @dropped.cut - earlier.dropped.cut }

pub spec fn Beam.steps_taken(self) -> Size { @steps }

// The beam remembers that this state's key has been live with at least this score.
pub spec fn Beam.has_had(self, reached: S, score: Int) -> Bool { recalls(@memory, reached, score) }

// Neither beam remembers, or both remember the same.
pub spec fn Beam.remembers_as(self, other: Beam<S>) -> Bool {
  @remembers == other.remembers
    and every key: S.Identity { @memory.get(key) == other.memory.get(key) }
}

// A step has let no repeat live, and has added the live sequences and nothing else to any memory.
pub spec fn Beam.has_remembered_since(self, earlier: Beam<S>) -> Bool {
  (every kept in @live { not earlier.has_had(kept.state, kept.score) })
    and if @remembers { has_learned(earlier.memory, @memory, @live) }
}

// Each live sequence has that many steps, and no result has more.
pub spec fn have_sizes<S: State>(steps: Int, live: [Sequence<S>], results: [Sequence<S>]) -> Bool {
  (every kept in live { kept.size == steps }) and every found in results { found.size <= steps }
}

pub spec fn is_within<S: State>(limits: Limits, sequences: [Sequence<S>]) -> Bool {
  sequences.size <= limits.width
    and every group: S.Group { size_of_group(group, sequences) <= limits.per_group }
}

// The limits of a beam that has as much room as the results do.
pub spec fn room_of(limits: ResultLimits) -> Limits {
  Limits { width: limits.total, per_group: limits.per_group }
}

// The results are within their limits. If they have none, then nothing has been cut.
pub spec fn obeys<S: State>(
  limits: ResultLimits?,
  results: [Sequence<S>],
  dropped: Dropped,
) -> Bool {
  if limits is some(given) { is_within(room_of(given), results) } else { dropped.cut == 0 }
}

// A result matches a finished sequence, unless there were cuts and the results have no room for it.
pub spec fn is_kept_or_cut<S: State>(
  results: [Sequence<S>],
  limits: ResultLimits?,
  cuts: Int,
  reached: S,
  score: Int,
) -> Bool {
  has_match(results, reached, score)
    or (cuts > 0 and limits is some(given) and has_no_room(results, room_of(given), reached, score))
}

// A live sequence has the key of an unfinished candidate, and at least its score and its outlook.
// Or else there were drops, and its key or its room went to sequences with at least its outlook.
pub spec fn is_kept_or_dropped<S: State>(
  live: [Sequence<S>],
  limits: Limits,
  drops: Int,
  reached: S,
  score: Int,
  outlook: Int,
) -> Bool {
  (has_rival(live, reached, outlook) and (has_match(live, reached, score) or drops > 0))
    or (drops > 0 and has_no_room_in_beam(live, limits, reached, outlook))
}

spec fn size_of_group<S: State>(group: S.Group, sequences: [Sequence<S>]) -> Int {
  sequences.count(member => member.state.group() == group)
}

// The best scores come first, and no two have the same key.
pub spec fn is_ranked_and_distinct<S: State>(sequences: [Sequence<S>]) -> Bool {
  every j in 0..sequences.size {
    every i in 0..j {
      sequences[i].score >= sequences[j].score
        and sequences[i].state.key() != sequences[j].state.key()
    }
  }
}

// The best outlooks come first, and no two have the same key.
pub spec fn is_ranked_by_outlook<S: State>(live: [Sequence<S>]) -> Bool {
  every j in 0..live.size {
    every i in 0..j {
      live[i].outlook >= live[j].outlook and live[i].state.key() != live[j].state.key()
    }
  }
}

// One of the sequences has this state's key, and at least this outlook.
pub spec fn has_rival<S: State>(live: [Sequence<S>], reached: S, outlook: Int) -> Bool {
  any kept in live {
    kept.state.key() == reached.key() and kept.outlook >= outlook
  }
}

// One of the sequences has this state's key, and at least this score.
pub spec fn has_match<S: State>(sequences: [Sequence<S>], reached: S, score: Int) -> Bool {
  any kept in sequences { kept.state.key() == reached.key() and kept.score >= score }
}

// The results, or this state's share of them, are full of sequences that have at least this score.
pub spec fn has_no_room<S: State>(
  results: [Sequence<S>],
  limits: Limits,
  reached: S,
  score: Int,
) -> Bool {
  group = reached.group()
  (results.size == limits.width and every kept in results { kept.score >= score })
    or (size_of_group(group, results) == limits.per_group and every kept in results {
      if kept.state.group() == group { kept.score >= score }
    })
}

// The beam, or this state's group, is full of sequences that have at least this outlook.
pub spec fn has_no_room_in_beam<S: State>(
  live: [Sequence<S>],
  limits: Limits,
  reached: S,
  outlook: Int,
) -> Bool {
  group = reached.group()
  (live.size == limits.width and every kept in live { kept.outlook >= outlook })
    or (size_of_group(group, live) == limits.per_group and every kept in live {
      if kept.state.group() == group { kept.outlook >= outlook }
    })
}

// An earlier name for the same, which users' claims may have.
pub spec fn is_outranked<S: State>(
  live: [Sequence<S>],
  limits: Limits,
  reached: S,
  outlook: Int,
) -> Bool {
  has_no_room_in_beam(live, limits, reached, outlook)
}

pub spec fn is_extended<S: State>(
  child: Sequence<S>,
  parent: Sequence<S>,
  extension: Extension<S>,
) -> Bool {
  identical(child.state, extension.state)
    and child.outlook == outlook_after(parent.score, extension)
    and identical(
      child.history(),
      parent.history() + [Step { label: extension.label, score: extension.score }],
    )
}

// Only this extension's estimate counts, and not even that if it finishes.
spec fn outlook_after<S: State>(parent_score: Int, extension: Extension<S>) -> Int {
  parent_score + extension.score + if extension.is_finished { 0 } else { extension.estimate }
}

spec fn overflows<S: State>(parent: Sequence<S>, extension: Extension<S>) -> Bool {
  not fits(parent.score + extension.score) or not fits(outlook_after(parent.score, extension))
}

spec fn fits(sum: Int) -> Bool { Int.min_value() <= sum <= Int.max_value() }
