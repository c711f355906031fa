// Decides which finished sequences are kept, if there are limits on the results.

import ./selection { Contender, Limit, Limits, Selection, select }
import ./sequence { Sequence }
import ./state { State }

// These are independent of the beam's limits, and never affect what's in the beam.
pub data ResultLimits {
  // The most finished sequences that are kept.
  total: Limit,
  // The most of those that are in one group. It has no effect unless it's less than the total.
  per_group: Limit,
}

// A finished sequence, and the position of the first one that has its key.
data Finalist<S: State> { sequence: Sequence<S>, first_at: Size }

pub Finalist<S: State> is Contender {
  fn key(self) -> S.Identity { @sequence.state.key() }
  fn group(self) -> S.Group { @sequence.state.group() }
  fn total(self) -> Int { @sequence.score }
}

internal data Shortlist<S: State> { kept: List<Sequence<S>>, merged: Size, cut: Size }

// Selects among finished sequences as the beam does among the others. Of two that tie, the one
// whose key comes first in `finished` goes first, and then the earlier one. Those that are kept are
// returned in that order of their keys.
internal fn shortlist<S: State>(
  take finished: List<Sequence<S>>,
  limits: ResultLimits,
) -> Shortlist<S> {
  Selection { survivors, merged, dropped } = select(
    by_first_finish(finalists_from(finished)),
    Limits { width: limits.total, per_group: limits.per_group },
  )

  var kept = List<Sequence<S>>()
  for survivor in take by_first_finish(survivors) { kept.push(survivor.sequence) }
  Shortlist { kept, merged, cut: dropped.total() }
}

fn finalists_from<S: State>(take finished: List<Sequence<S>>) -> List<Finalist<S>> {
  var finalists = List<Finalist<S>>(), firsts = Map<S.Identity, Size>()
  for at, sequence in take finished {
    first_at = firsts.get_or_insert(sequence.state.key(), at)
    finalists.push(Finalist { sequence, first_at })
  }

  finalists
}

fn by_first_finish<S: State>(take finalists: List<Finalist<S>>) -> List<Finalist<S>> {
  finalists.sort_by_int(finalist => finalist.first_at)
  finalists
}
