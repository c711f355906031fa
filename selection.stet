// Decides which of a step's candidates survive it.

import ./state { State }

pub type Limit = Int where it >= 1

pub data Limits {
  // The most sequences that the beam holds.
  width: Limit,
  // The most of those that are in one group. It has no effect unless it's less than the width.
  per_group: Limit,
}

// How many candidates were lost when their turn came, with no survivor that had their key and at
// least their score.
pub data Dropped {
  // The beam was full.
  by_width: Size = 0,
  // The beam had room, but the candidate's group was full.
  by_group: Size = 0,
  // It had finished, and the results or its group's share of them were full.
  cut: Size = 0,
  // A survivor had its key and a lower score, and went first because of a higher estimate.
  by_estimate: Size = 0,
}

pub fn Dropped.total(self) -> Int { @by_width + @by_group + @cut + @by_estimate }

// What selection needs to know about a candidate of any kind.
internal trait Contender: Owned + Copy {
  type Identity: Key + Owned + Copy
  type Group: Key + Owned + Copy

  key(self) -> Self.Identity uses nothing
  group(self) -> Self.Group uses nothing

  // The score of the whole sequence.
  score(self) -> Int uses nothing

  // What it's ranked by, which is that score plus any estimate of what's still to come.
  outlook(self) -> Int uses nothing
}

// A sequence that isn't built yet. Most are dropped, so it only has the position of its parent in
// the beam. Its score includes the parent's. Its size shows in the time that a step takes, so it
// leaves out the step's own score, which is the difference between those two.
internal data Candidate<S: State> {
  parent: Size,
  label: S.Label,
  state: S,
  score: Int,
  outlook: Int,
}

pub Candidate<S: State> is Contender {
  fn key(self) -> S.Identity { @state.key() }
  fn group(self) -> S.Group { @state.group() }
  fn score(self) -> Int { @score }
  fn outlook(self) -> Int { @outlook }
}

internal data Selection<C: Contender> { survivors: List<C>, merged: Size, dropped: Dropped }

// Goes through the candidates from the best outlook to the worst, and keeps each one that there's
// room for. Of two that tie, the earlier one goes first.
//
// Merging isn't a pass of its own, since one key may turn up in several groups. If the best of them
// were then dropped from a full group, the others would have been lost for nothing.
internal fn select<C: Contender>(take candidates: List<C>, limits: Limits) -> Selection<C> {
  claim result.survivors.size <= limits.width
  claim every group: C.Group {
    size_of_group_among(group, result.survivors) <= limits.per_group
  }

  claim is_ranked_without_duplicates(result.survivors)
  claim every survivor in result.survivors {
    any candidate in old candidates { identical(survivor, candidate) }
  }

  claim result.survivors.size + result.merged + result.dropped.total() == old candidates.size
  claim every candidate in old candidates {
    is_accounted_for(candidate, result.survivors, result.dropped, limits)
  }

  claim if result.dropped.by_estimate > 0 { has_unequal_estimates(old candidates) }

  // Whatever the limits are, nobody loses out to a worse member of their own group.
  claim every candidate in old candidates {
    every survivor in result.survivors {
      if survivor.group() == candidate.group() and survivor.outlook() < candidate.outlook() {
        has_rival_among(candidate, result.survivors)
      }
    }
  }

  // This settles each tie, and which count each loss goes to.
  spec verdict = verdict_on(best_first(old candidates), limits)

  claim identical(result.survivors, verdict.survivors) and result.merged == verdict.merged
  claim result.dropped.by_width == verdict.by_width and result.dropped.by_group == verdict.by_group
  claim result.dropped.by_estimate == verdict.by_estimate and result.dropped.cut == 0

  spec given = candidates
  candidates.sort_by_int(candidate => rank_of(candidate.outlook()))
  spec ranked = candidates
  prove identical(ranked, best_first(given)) by {
    stable_sorts_agree(ranked, best_first(given), given, (a, b) => a.outlook() > b.outlook())
  }

  var survivors = List<C>(), merged: Size = 0, dropped = Dropped {}
  var scores = Map<C.Identity, Int>(), group_sizes = Map<C.Group, Int>()
  most = min(candidates.size, limits.width)
  survivors.reserve(most)
  scores.reserve(most)
  for at, candidate in take candidates {
    invariant survivors.size <= limits.width and dropped.cut == 0
    invariant survivors.size + merged + dropped.total() == at
    invariant every key: C.Identity {
      scores.has(key) == any survivor in survivors { survivor.key() == key }
    }

    invariant every survivor in survivors { scores.get(survivor.key()) == survivor.score() }

    invariant every group: C.Group {
      (group_sizes.get(group) else 0) == size_of_group_among(group, survivors)
    }

    invariant every group: C.Group { size_of_group_among(group, survivors) <= limits.per_group }
    invariant is_ranked_without_duplicates(survivors)
    invariant every survivor in survivors {
      any earlier in ranked[..at] { identical(survivor, earlier) }
    }

    invariant every survivor in survivors {
      every later in ranked[at..] { survivor.outlook() >= later.outlook() }
    }

    invariant every earlier in ranked[..at] {
      is_accounted_for(earlier, survivors, dropped, limits)
    }

    invariant if dropped.by_estimate > 0 { has_unequal_estimates(ranked) }
    invariant identical(verdict_on(ranked[..at], limits), Verdict {
      survivors,
      merged,
      by_width: dropped.by_width,
      by_group: dropped.by_group,
      by_estimate: dropped.by_estimate,
    })

    spec kept_before = survivors
    spec dropped_before = dropped
    key = candidate.key()
    if scores.get(key) is some(kept_score) {
      // The package's own types don't need this step, but a user's may (slow/user_types.sh).
      prove any survivor in survivors {
        survivor.key() == key
          and survivor.score() == kept_score
          and survivor.outlook() >= candidate.outlook()
      }

      if kept_score >= candidate.score() { merged += 1 } else { dropped.by_estimate += 1 }
    } else if survivors.size == limits.width {
      dropped.by_width += 1
    } else {
      edit group_size = group_sizes.get_or_insert(candidate.group(), 0)
      if group_size == limits.per_group {
        dropped.by_group += 1
      } else {
        group_size += 1
        scores.put(key, candidate.score())
        survivors.push(candidate)
      }
    }

    // No candidate so far is left without a reason. A user's types may need these steps to show it.
    prove is_accounted_for(ranked[at], survivors, dropped, limits)
    prove every earlier in ranked[..at] {
      is_accounted_for(earlier, survivors, dropped, limits)
    } by {
      stays_accounted_for(
        earlier,
        ranked[at],
        kept_before,
        dropped_before,
        survivors,
        dropped,
        limits,
      )
    }
  }

  Selection { survivors, merged, dropped }
}

// A sort key that puts the highest score first. Plain negation would overflow on the lowest Int.
internal fn rank_of(score: Int) -> Int { -1 - score }

// The claims above are written in terms of these definitions. One whose name ends in `_among` says
// of contenders what the one without that ending says of sequences.

internal spec fn size_of_group_among<C: Contender>(group: C.Group, survivors: [C]) -> Int {
  survivors.count(survivor => survivor.group() == group)
}

internal spec fn is_ranked_without_duplicates<C: Contender>(survivors: [C]) -> Bool {
  every j in 0..survivors.size {
    every i in 0..j {
      survivors[i].outlook() >= survivors[j].outlook() and survivors[i].key() != survivors[j].key()
    }
  }
}

// The candidate survived or was merged. Or else there's a reason for its loss, and a drop is
// counted.
internal spec fn is_accounted_for<C: Contender>(
  candidate: C,
  survivors: [C],
  dropped: Dropped,
  limits: Limits,
) -> Bool {
  (has_rival_among(candidate, survivors)
      and (has_match_among(candidate, survivors) or dropped.by_estimate > 0))
    or (dropped.total() > 0 and has_no_room_among(candidate, survivors, limits))
}

// The candidate survived, or one with its key and at least its outlook did.
internal spec fn has_rival_among<C: Contender>(candidate: C, survivors: [C]) -> Bool {
  any survivor in survivors {
    survivor.key() == candidate.key() and survivor.outlook() >= candidate.outlook()
  }
}

// The candidate survived, or one with its key and at least its score did.
internal spec fn has_match_among<C: Contender>(candidate: C, survivors: [C]) -> Bool {
  any survivor in survivors {
    survivor.key() == candidate.key() and survivor.score() >= candidate.score()
  }
}

// The beam, or the candidate's group, is full of survivors that are at least as good.
internal spec fn has_no_room_among<C: Contender>(
  candidate: C,
  survivors: [C],
  limits: Limits,
) -> Bool {
  group = candidate.group()
  (survivors.size == limits.width
      and every survivor in survivors { survivor.outlook() >= candidate.outlook() })
    or (size_of_group_among(group, survivors) == limits.per_group and every survivor in survivors {
      if survivor.group() == group { survivor.outlook() >= candidate.outlook() }
    })
}

// Two of the candidates have one key, and differ in what they expect is still to come.
internal spec fn has_unequal_estimates<C: Contender>(candidates: [C]) -> Bool {
  any one in candidates, other in candidates {
    one.key() == other.key() and one.outlook() - one.score() != other.outlook() - other.score()
  }
}

internal spec data Verdict<C: Contender> {
  survivors: List<C>,
  merged: Int,
  by_width: Int,
  by_group: Int,
  by_estimate: Int,
}

// Those that tie stay in their order. It avoids `rank_of`, so that a slip there would be noticed.
internal spec fn best_first<C: Contender>(candidates: [C]) -> [C] {
  candidates.sorted_by(candidate => -1 - candidate.outlook())
}

// What becomes of the candidates if they're taken one at a time, in this order.
internal spec fn verdict_on<C: Contender>(ranked: [C], limits: Limits) -> Verdict<C> {
  claim result.survivors.size <= ranked.size and result.by_width >= 0 and result.by_group >= 0
  claim result.by_estimate >= 0

  last = ranked.last()
    else return Verdict { survivors: [], merged: 0, by_width: 0, by_group: 0, by_estimate: 0 }
  before = verdict_on(ranked[..ranked.size - 1], limits)
  if has_match_among(last, before.survivors) {
    Verdict { ..before, merged: before.merged + 1 }
  } else if before.survivors.any(survivor => survivor.key() == last.key()) {
    Verdict { ..before, by_estimate: before.by_estimate + 1 }
  } else if before.survivors.size >= limits.width {
    Verdict { ..before, by_width: before.by_width + 1 }
  } else if size_of_group_among(last.group(), before.survivors) >= limits.per_group {
    Verdict { ..before, by_group: before.by_group + 1 }
  } else {
    Verdict { ..before, survivors: before.survivors + [last] }
  }
}

// A survivor only joins where there's room, so it takes away no reason for an earlier loss.
proof fn stays_accounted_for<C: Contender>(
  earlier: C,
  latest: C,
  old_survivors: [C],
  old_dropped: Dropped,
  survivors: [C],
  dropped: Dropped,
  limits: Limits,
) {
  require is_accounted_for(earlier, old_survivors, old_dropped, limits)
  require dropped.total() >= old_dropped.total(), dropped.by_estimate >= old_dropped.by_estimate
  require identical(survivors, old_survivors)
    or (identical(survivors, old_survivors + [latest])
      and old_survivors.size != limits.width
      and size_of_group_among(latest.group(), old_survivors) != limits.per_group)

  claim is_accounted_for(earlier, survivors, dropped, limits)
}
