// Diverse beam search: builds sequences step by step, and keeps only the most promising few.
// This file has the types and Beam, which takes one step at a time. `search` is in search.stet.

pub module

part candidates, definitions, memory, routes, search
part results/archive, results/shortlist, results/store
part proofs/best_routes, proofs/building, proofs/full_pass, proofs/real_routes, proofs/remembering
part proofs/turns, proofs/uncut_steps

import ./count { add_count }
import ./results/finalist { Finalist, is_among, listed, outranks, precedes }
import ./results/lineup { Lineup, is_in_turn, lists_each_key_in_order, two_sorts_give_turns }
import ./results/standings { Standings, has_no_room_in_standings, is_in_the_way }
import ./selection {
  Candidate, Contender, Selection, best_first, has_match_among, has_no_room_among, has_rival_among,
  is_accounted_for, is_ranked_without_duplicates, rank_of, select, size_of_group_among, verdict_on,
}
import ./sequence { starting_at }
import ./state

pub trait State = state.State
pub type Sequence<S: State> = sequence.Sequence<S>
pub type Step<Label: Owned> = sequence.Step<Label>
pub type Limit = selection.Limit
pub type Limits = selection.Limits
pub type Dropped = selection.Dropped

// These are independent of the beam's limits, and never affect what's in the beam.
pub data ResultLimits {
  // The most finished sequences that are kept.
  total: Limit,
  // The most of those that are in one group. It has no effect unless it's less than the total.
  per_group: Limit,
}

// One way to go on from a state.
pub data Extension<S: State> {
  label: S.Label,
  // What this step adds to the sequence's score. Higher is better, so a cost is negative.
  score: Int,
  // Where the step leads.
  state: S,
  // Whether the sequence ends here. If so it's set aside, and takes no room in the beam.
  is_finished: Bool = false,
  // A guess at the score that's still to come after this step. It only helps to rank the sequence
  // among this step's others, and is ignored if the sequence ends here.
  estimate: Int = 0,
}

// A sequence's score plus that of one of its extensions doesn't fit in an Int. If it's an outlook
// that doesn't, `sequence_score` includes the extension's score, and `step_score` is its estimate.
pub data ScoreOverflow { sequence_score: Int, step_score: Int }

ScoreOverflow is Shown {
  fn text(self) -> Text {
    "a step of {@step_score} after a score of {@sequence_score} doesn't fit in an Int"
  }
}

pub data Outcome<S: State> {
  // The best sequence that finished with each key, best first, apart from any that were cut.
  finished: List<Sequence<S>>,
  // What was still in the beam when the search stopped, best outlook first.
  unfinished: List<Sequence<S>>,
  // How many candidates gave way to one with the same key and at least their score.
  merged: Size,
  dropped: Dropped,
  // How many candidates were taken out because their key had been live with at least their score.
  repeats: Size = 0,
}

// Whether a limit or an estimate cost any candidate its place. If not, and states with one key
// really are interchangeable, the results are the best that there are in the steps that were taken.
pub fn Outcome.has_dropped(self) -> Bool { @dropped.total() > 0 }

// A search that its caller takes forward a step at a time.
pub type Beam<S: State> {
  pub readonly limits: Limits,
  pub readonly result_limits: ResultLimits?,
  pub readonly remembers: Bool,
  // The sequences that the next step will extend, best outlook first.
  pub readonly live: List<Sequence<S>>,
  // How many candidates gave way to one with the same key and at least their score.
  pub readonly merged: Size,
  pub readonly dropped: Dropped,
  // How many candidates were taken out because their key had been live with at least their score.
  pub readonly repeats: Size,
  // If it remembers, the highest score with which each key has been live.
  memory: Map<S.Identity, Int>,
  store: ResultStore<S>,
  // Only claims read this. It lets them bound a sequence's size without following `expand`.
  steps: Size,
}
  claim have_sizes(@steps, @live, @store.results())
  claim is_within(@limits, @live)
  claim is_ranked_by_outlook(@live)
  claim @store.limits() == @result_limits
  claim obeys(@result_limits, @store.results(), @dropped)
  claim if @remembers {
    are_memorized(@live, @memory)
  } else {
    @memory.is_empty() and @repeats == 0
  }

// Returns a beam whose only sequence is at `start`, with no steps and a score of 0. Without
// `result_limits`, it keeps a result for every key that finishes. With `remembers`, a key is only
// live again if its score is higher than it ever was.
pub fn Beam.new(
  take start: S,
  limits: Limits,
  result_limits: ResultLimits? = none,
  remembers: Bool = false,
) -> Beam<S> {
  claim result.limits == limits and result.results().is_empty() and result.dropped.total() == 0
  claim result.merged == 0 and result.result_limits == result_limits
  claim result.repeats == 0 and result.remembers == remembers and result.steps_taken() == 0
  claim result.live is [only]
    and only.size == 0
    and only.outlook == 0
    and identical(only.state, old start)

  // If it remembers, then the start is all that it does.
  claim if remembers {
    has_learned(Map<S.Identity, Int>(), result.memory, result.live)
  }

  var memory = Map<S.Identity, Int>()
  if remembers { memory.put(start.key(), 0) }
  Beam {
    limits,
    result_limits,
    remembers,
    live: [starting_at(start)],
    merged: 0,
    dropped: Dropped {},
    repeats: 0,
    memory,
    store: ResultStore.new(result_limits),
    steps: 0,
  }
}

// Takes one step. It calls `expand` once for each live sequence, best outlook first, and a sequence
// that gets no extensions is a dead end. If the step fails, the beam is left as it was.
pub fn Beam.advance<S: State, E>(edit self, expand: fn(S) -> List<Extension<S>> fails E)
    fails ScoreOverflow | E {
  claim fails == any parent in old @live { fails_at(parent, expand) }
  claim if fails { identical(self, old self) }
  claim @limits == old @limits and @result_limits == old @result_limits
  claim @remembers == old @remembers and if succeeds { @has_remembered_since(old self) }
  claim if succeeds { @steps_taken() == (old self).steps_taken() + 1 }

  // Each new sequence is an old one, followed by one of the extensions that `expand` gives for it.
  claim if succeeds {
    every child in @live {
      any parent in old @live { is_child(child, parent, false, expand) }
    }
  }

  claim every found in @results() {
    (any earlier in (old self).results() { identical(found, earlier) })
      or any parent in old @live { is_child(found, parent, true, expand) }
  }

  // Unless it reports a drop, each of those extensions is kept, merged or a repeat.
  claim @dropped.total() >= (old @dropped).total()
  claim if succeeds and @dropped.total() == (old @dropped).total() {
    has_lost_nothing(old self, self, expand)
  }

  @advance_with(@expanded_by(expand))
}

// Returns a list of extensions for each live sequence.
fn Beam.expanded_by<S: State, E>(
  self,
  expand: fn(S) -> List<Extension<S>> fails E,
) -> List<List<Extension<S>>> fails E {
  claim if succeeds { result.size == @live.size }

  @live.map(parent => expand(parent.state))
}

// Takes one step, given a list of extensions for each of `live`, in the same order. That suits a
// caller who scores the whole beam at once. If the step fails, the beam is left as it was.
pub fn Beam.advance_with(edit self, take extensions: List<List<Extension<S>>>) fails ScoreOverflow {
  require extensions.size == @live.size
  claim fails == any parent, offered in old extensions {
    any extension in offered { overflows((old @live)[parent], extension) }
  }

  claim if fails { identical(self, old self) }
  claim @limits == old @limits and @dropped.total() >= (old @dropped).total()
  claim @result_limits == old @result_limits and @dropped.cut >= old @dropped.cut
  claim @remembers == old @remembers and if succeeds { @has_remembered_since(old self) }
  claim if succeeds { @steps_taken() == (old self).steps_taken() + 1 }

  // Each live sequence is an old one, followed by one of the extensions that it was given.
  claim if succeeds {
    every child in @live {
      any parent, offered in old extensions {
        any extension in offered {
          not extension.is_finished and is_extended(child, (old @live)[parent], extension)
        }
      }
    }
  }

  // A candidate that isn't a repeat is only lost to those whose outlook is as good, which have its
  // key or leave it no room. Unless it's merged, that's reported.
  claim if succeeds {
    every parent, offered in old extensions {
      every extension in offered {
        score = (old @live)[parent].score + extension.score
        drops = @dropped.total() - (old @dropped).total()
        extension.is_finished
          or (old self).has_had(extension.state, score)
          or is_kept_or_dropped(
            @live,
            @limits,
            drops,
            extension.state,
            score,
            score + extension.estimate,
          )
      }
    }
  }

  // A finished sequence, old or new, only gives way to one with its key that's at least as good. Or
  // else it's cut, for want of room among those that are as good, and then that's reported.
  claim every earlier in (old self).results() {
    is_kept_or_cut(@results(), @result_limits, @cuts_since(old self), earlier.state, earlier.score)
  }

  claim if succeeds {
    every parent, offered in old extensions {
      every extension in offered {
        if extension.is_finished {
          score = (old @live)[parent].score + extension.score
          is_kept_or_cut(@results(), @result_limits, @cuts_since(old self), extension.state, score)
        }
      }
    }
  }

  // Each finished sequence was there before, or comes from an extension that finishes.
  claim every found in @results() {
    (any earlier in (old self).results() { identical(found, earlier) })
      or any parent, offered in old extensions {
        any extension in offered {
          extension.is_finished and is_extended(found, (old @live)[parent], extension)
        }
      }
  }

  // Exactly which candidates survive, in what order, and how the others are counted. Of two that
  // tie, the one with the better parent goes first, and then the one that was listed first.
  spec unfinished = as_listed(old @live, old extensions, false)
  spec entrants = fresh_among(unfinished, old @memory)
  spec verdict = verdict_on(best_first(entrants), old @limits)

  claim if succeeds { @repeats == old @repeats + unfinished.size - entrants.size }
  claim if succeeds { are_built_from(@live, old @live, verdict.survivors) }
  claim if succeeds {
    @dropped.by_width == old @dropped.by_width + verdict.by_width
      and @dropped.by_group == old @dropped.by_group + verdict.by_group
      and @dropped.by_estimate == old @dropped.by_estimate + verdict.by_estimate
  }

  // A candidate that finishes adds one to the results, the merges or the cuts.
  spec finishers = as_listed(old @live, old extensions, true)

  claim if succeeds {
    @merged + @results().size + @cuts_since(old self)
      == old @merged + (old self).results().size + verdict.merged + finishers.size
  }

  // With limits on the results, exactly which are kept, in what order, and how many are cut.
  claim if succeeds and @result_limits is some(limits) {
    any finished: [Sequence<S>] {
      are_built_from(finished, old @live, finishers)
        and is_shortlist(@results(), @cuts_since(old self), (old self).results() + finished, limits)
    }
  }

  // Unless there's a cut, those limits make no difference. Keys stay in the order in which they
  // first finished, and a tie doesn't replace a result.
  claim if succeeds and @cuts_since(old self) == 0 {
    identical(keys_of(@results()), with_new_keys(keys_of((old self).results()), finishers))
      and has_only_gained((old self).results(), @results(), old @live, finishers)
  }

  // Only this can fail, so it comes before any change.
  (continuing, finishing) = candidates_from(@live, extensions)

  (merged_results, cut) = @store.keep(@live, finishing)
  @merged = add_count(@merged, merged_results)
  @dropped.cut = add_count(@dropped.cut, cut)

  (fresh, repeats) = without_repeats(@memory, continuing)
  spec contenders = fresh
  Selection { survivors, merged, dropped } = select(fresh, @limits)
  spec kept = survivors
  @live = all_built(@live, survivors)
  if @remembers { memorize(edit @memory, @live) }
  @steps = add_count(@steps, 1)
  @repeats = add_count(@repeats, repeats)
  @merged = add_count(@merged, merged)
  @dropped.by_width = add_count(@dropped.by_width, dropped.by_width)
  @dropped.by_group = add_count(@dropped.by_group, dropped.by_group)
  @dropped.by_estimate = add_count(@dropped.by_estimate, dropped.by_estimate)

  // The package's own types don't need this step, but a user's may (slow/user_types.sh).
  proof selection_is_kept(@live, kept, contenders, dropped, @limits)
}

// Returns the best sequence that has finished with each key, best first, apart from any that were
// cut. If several tie, they're in the order in which their keys first finished. Each call copies
// and sorts them all.
pub fn Beam.finished(self) -> List<Sequence<S>> {
  claim is_permutation(result, @results()) and is_ranked_and_distinct(result)
  claim keeps_ties(result, @results(), (a, b) => a.score > b.score)

  by_rank(@store.list())
}

fn by_rank<S: State>(take sequences: List<Sequence<S>>) -> List<Sequence<S>> {
  sequences.sort_by_int(found => rank_of(found.score))
  sequences
}

// Returns the first of `finished()`, or none if nothing has finished. It only copies that one, so
// its time doesn't depend on how many there are.
pub fn Beam.best(self) -> Sequence<S>? {
  claim identical(result, @finished().first())

  prove every at in 0..@results().size {
    if is_best_at(at, @results()) { identical(@finished().first(), some(@results()[at])) }
  } by {
    best_ranks_first(@finished(), @results(), at)
  }

  @store.best()
}

// Returns the results so far. The beam can still be advanced.
pub fn Beam.outcome(self) -> Outcome<S> {
  claim identical(result.finished, @finished()) and identical(result.unfinished, @live)
  claim result.merged == @merged and result.dropped == @dropped and result.repeats == @repeats
  claim result.has_dropped()
    == (@dropped.by_width > 0
      or @dropped.by_group > 0
      or @dropped.cut > 0
      or @dropped.by_estimate > 0)

  Outcome {
    finished: @finished(),
    unfinished: @live,
    merged: @merged,
    dropped: @dropped,
    repeats: @repeats,
  }
}

// The same, but it moves the states where `outcome` has to copy them.
fn Beam.into_outcome(take self) -> Outcome<S> {
  claim identical(result, (old self).outcome())
  claim obeys(old @result_limits, result.finished, result.dropped)
  claim is_ranked_and_distinct(result.finished) and identical(result.unfinished, old @live)
  claim have_sizes(old @steps, result.unfinished, result.finished)

  spec results = @results()
  spec copied = @finished()
  Beam { live, merged, dropped, repeats, store, .. } = take self
  moved = store.into_list()
  finished = by_rank(moved)

  // Without this step the proof needs a long search, which each user's would repeat.
  proof stable_sorts_agree(finished, copied, results, (a, b) => a.score > b.score)
  Outcome { finished, unfinished: live, merged, dropped, repeats }
}
