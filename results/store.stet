// Holds a beam's results. This file is the way into the folder, whose types fit together like this:
// - A Beam has a ResultStore, which is an Archive or a Shortlist.
// - An Archive holds results that have no limits. It only needs a Map, which is quicker.
// - A Shortlist holds results that have limits, and decides which are kept, merged or cut.
// - It numbers each sequence that finishes, to settle ties, and that makes it a Finalist.
// - Its Standings hold the finalists that are results now, which are called its members.
// - During a step, a Lineup holds the finalists that are waiting for their turn at a place.

part of beam

type ResultStore<S: State> = unlimited(Archive<S>) | limited(Shortlist<S>)

fn ResultStore.new(limits: ResultLimits?) -> ResultStore<S> {
  claim result.limits() == limits and result.results().is_empty()

  given = limits else return :unlimited(Archive.new())
  :limited(Shortlist.new(given))
}

// Takes in a step's candidates that finish. Returns how many sequences were merged and how many
// were cut, whether old or new.
fn ResultStore.keep(
  edit self,
  live: [Sequence<S>],
  take finishing: List<Candidate<S>>,
) -> (Size, Size) {
  proved require every candidate in finishing { has_parent_in(live, candidate) }

  spec before = (old self).results()

  claim @limits() == (old self).limits()
  claim if @limits() is some(limits) {
    is_within(room_of(limits), @results())
  } else {
    result.1 == 0
  }

  claim result.0 + result.1 + @results().size == before.size + old finishing.size
  claim every earlier in before {
    is_kept_or_cut(@results(), @limits(), result.1, earlier.state, earlier.score)
  }

  claim every candidate in old finishing {
    is_kept_or_cut(@results(), @limits(), result.1, candidate.state, candidate.score)
  }

  claim every found in @results() {
    (any earlier in before { identical(found, earlier) })
      or any candidate in old finishing { is_built_from(found, live, candidate) }
  }

  claim if @limits() is some(limits) {
    any finished: [Sequence<S>] {
      are_built_from(finished, live, old finishing)
        and is_shortlist(@results(), result.1, before + finished, limits)
    }
  }

  claim if result.1 == 0 {
    identical(keys_of(@results()), with_new_keys(keys_of(before), old finishing))
      and has_only_gained(before, @results(), live, old finishing)
  }

  match edit self {
    :unlimited(archive) => {
      proof keys_are_of_values(archive.by_key)
      (archive.keep(live, finishing), 0)
    }
    :limited(shortlist) => {
      finished = all_built(live, finishing)
      spec newcomers = finished
      (merged, cut) = shortlist.keep(finished)

      // The package's own types don't need this step, but a user's may (slow/user_types.sh).
      proof chosen_are_old_or_built(before, shortlist.results(), live, old finishing, newcomers)
      proof if cut == 0 {
        keys_keep_their_order(before, shortlist.results(), live, old finishing, newcomers)
        ties_replace_nothing(before, shortlist.results(), live, old finishing, newcomers)
      }

      (merged, cut)
    }
  }
}

// Returns a copy of the first result that has the highest score.
fn ResultStore.best(self) -> Sequence<S>? {
  claim is_best_of(result, @results())

  match self {
    :unlimited(archive) => archive.best()
    :limited(shortlist) => shortlist.best()
  }
}

// Returns copies of the results, in the order in which their keys first finished.
fn ResultStore.list(self) -> List<Sequence<S>> {
  claim identical(result, @results())

  match self {
    :unlimited(archive) => archive.list()
    :limited(shortlist) => shortlist.list()
  }
}

// The same, but it moves them.
fn ResultStore.into_list(take self) -> List<Sequence<S>> {
  claim identical(result, (old self).results())

  match take self {
    :unlimited(archive) => archive.into_list()
    :limited(shortlist) => shortlist.into_list()
  }
}

// The claims above are written in terms of these definitions.

spec fn ResultStore.limits(self) -> ResultLimits? {
  if self is :limited(shortlist) { shortlist.limits } else { none }
}

// The results, in the order in which their keys first finished.
spec fn ResultStore.results(self) -> [Sequence<S>] {
  opaque

  claim result.all_distinct(found => found.state.key())

  match self {
    :unlimited(archive) => archive.by_key.values()
    :limited(shortlist) => shortlist.results()
  }
}

// It's the first result that has the highest score, or none if there are no results.
spec fn is_best_of<S: State>(best: Sequence<S>?, results: [Sequence<S>]) -> Bool {
  chosen = best else return results.is_empty()
  any at, found in results { is_best_at(at, results) and identical(found, chosen) }
}

// Each result is as it was, or comes from a candidate that beat all before it with its key.
spec fn has_only_gained<S: State>(
  before: [Sequence<S>],
  after: [Sequence<S>],
  live: [Sequence<S>],
  finishing: [Candidate<S>],
) -> Bool {
  every kept in after { is_same_or_better(kept, before, live, finishing) }
}

spec fn is_same_or_better<S: State>(
  kept: Sequence<S>,
  before: [Sequence<S>],
  live: [Sequence<S>],
  finishing: [Candidate<S>],
) -> Bool {
  key = kept.state.key()
  (any earlier in before { identical(earlier, kept) }) or any at, candidate in finishing {
    is_built_from(kept, live, candidate)
      and (every rival in before {
        if rival.state.key() == key { rival.score < kept.score }
      })
      and every rival in finishing[..at] {
        if rival.state.key() == key { rival.score < kept.score }
      }
  }
}

spec fn keys_of<S: State>(results: [Sequence<S>]) -> [S.Identity] {
  results.map(found => found.state.key())
}

// The keys, followed by each of the candidates' that isn't there yet.
spec fn with_new_keys<S: State>(keys: [S.Identity], finishing: [Candidate<S>]) -> [S.Identity] {
  last = finishing.last() else return keys
  earlier = with_new_keys(keys, finishing[..finishing.size - 1])
  if earlier.has(last.state.key()) { earlier } else { earlier + [last.state.key()] }
}

// A stable sort by score puts the first of the best results first.
proof fn best_ranks_first<S: State>(ranked: [Sequence<S>], results: [Sequence<S>], best_at: Size) {
  require keeps_ties(ranked, results, (a, b) => a.score > b.score), is_ranked_and_distinct(ranked)
  require best_at < results.size, is_best_at(best_at, results)
  claim identical(ranked.first(), some(results[best_at]))
}
