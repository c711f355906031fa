// Decides which of a step's candidates survive it.

import ./sequence { Step }
import ./state { State }

pub type Limit = Int where it >= 1

pub data Limits {
  // The most sequences that the beam holds.
  width: Limit,
  // The most of those that are in one group. It has no effect unless it's less than the width.
  per_group: Limit,
}

// How many candidates were lost, with nothing as good and of the same key in their place.
pub data Dropped {
  // The beam was full.
  by_width: Size = 0,
  // The beam had room, but the candidate's group was full.
  by_group: Size = 0,
}

pub fn Dropped.total(self) -> Int { @by_width + @by_group }

// A sequence that isn't built yet. Most are dropped, so it only has the position of its parent in
// the beam. Its score includes the parent's.
internal data Candidate<S: State> { parent: Size, step: Step<S.Label>, state: S, score: Int }

internal data Selection<S: State> { survivors: List<Candidate<S>>, merged: Size, dropped: Dropped }

// Goes through the candidates from best to worst, and keeps each one that there's room for. Of two
// that tie, the earlier one goes first.
//
// Merging isn't a pass of its own, since one key may turn up in several groups. If the best of them
// were then dropped from a full group, the others would have been lost for nothing.
internal fn select<S: State>(take candidates: List<Candidate<S>>, limits: Limits) -> Selection<S> {
  candidates.sort_by_int(candidate => rank_of(candidate.score))

  var survivors = List<Candidate<S>>(), merged: Size = 0, dropped = Dropped {}
  var keys = Set<S.Identity>(), group_sizes = Map<S.Group, Int>()
  for candidate in take candidates {
    key = candidate.state.key()
    if keys.has(key) {
      merged += 1
    } else if survivors.size == limits.width {
      dropped.by_width += 1
    } else {
      edit group_size = group_sizes.get_or_insert(candidate.state.group(), 0)
      if group_size == limits.per_group {
        dropped.by_group += 1
      } else {
        group_size += 1
        keys.put(key)
        survivors.push(candidate)
      }
    }
  }

  Selection { survivors, merged, dropped }
}

// A sort key that puts the highest score first. Plain negation would overflow on the lowest Int.
internal fn rank_of(score: Int) -> Int { -1 - score }
