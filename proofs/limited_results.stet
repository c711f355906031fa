// The proofs that selecting among finalists gives the results what they need, and that limits which
// cut nothing change nothing.

part of beam

// `kept` has the survivors' sequences, in some order.
spec fn are_sequences_of<S: State>(kept: [Sequence<S>], survivors: [Finalist<S>]) -> Bool {
  kept.size == survivors.size
    and (every found in kept {
      any survivor in survivors { identical(found, survivor.sequence) }
    })
    and (every survivor in survivors {
      any found in kept { identical(found, survivor.sequence) }
    })
    and every group: S.Group { size_of_group(group, kept) == count_in(group, survivors) }
}

// Reordering the survivors doesn't change which they are.
proof fn members_are_kept<S: State>(ordered: [Finalist<S>], survivors: [Finalist<S>]) {
  require is_permutation(ordered, survivors)
  claim are_sequences_of(sequences_of(ordered), survivors)
}

// Survivors have different keys, so no two tie when they're sorted by their first finish.
proof fn keys_are_in_order<S: State>(
  ordered: [Finalist<S>],
  survivors: [Finalist<S>],
  finished: [Sequence<S>],
) {
  require is_permutation(ordered, survivors), ordered.sorted((a, b) => a.first_at < b.first_at)
  require is_ranked_without_duplicates(survivors)
  require every survivor in survivors { is_finalist_in(finished, survivor) }
  claim is_in_key_order(sequences_of(ordered), finished)

  permutation_distinct(ordered, survivors, survivor => survivor.key())
}

spec fn is_finalist_in<S: State>(finished: [Sequence<S>], finalist: Finalist<S>) -> Bool {
  finalist.first_at == first_with(finalist.key(), finished)
    and finalist.first_at < finished.size
    and finished[finalist.first_at].state.key() == finalist.key()
    and any given in finished { identical(finalist.sequence, given) }
}

// Each sequence has a finalist, and there are no others.
proof fn all_are_entered<S: State>(entered: [Finalist<S>], finished: [Sequence<S>]) {
  require finished.size <= Size.max_items(), is_permutation(entered, finalists_of(finished))
  claim every finalist in entered { is_finalist_in(finished, finalist) }
  claim every given in finished {
    any finalist in entered { identical(finalist.sequence, given) }
  }
}

// Reordering the survivors doesn't change why each of the other finalists was lost.
proof fn cuts_are_explained<S: State>(
  kept: [Sequence<S>],
  survivors: [Finalist<S>],
  room: Limits,
  finalist: Finalist<S>,
) {
  require are_sequences_of(kept, survivors)
  claim if is_matched(finalist, survivors) {
    has_match(kept, finalist.sequence.state, finalist.sequence.score)
  }

  claim if is_crowded_out(finalist, survivors, room) {
    has_no_room(kept, room, finalist.sequence.state, finalist.sequence.score)
  }
}

// Of the candidates with its key and its score, it's the first.
spec fn is_first_of_equals<C: Contender>(chosen: C, candidates: [C]) -> Bool {
  any at, candidate in candidates {
    identical(candidate, chosen) and every before in 0..at {
      candidates[before].key() != chosen.key() or candidates[before].total() != chosen.total()
    }
  }
}

// Until something is dropped, the survivors are the first candidates with each key.
proof fn firsts_survive<C: Contender>(ranked: [C], size: Size, room: Limits) {
  require size <= ranked.size
  require verdict_on(ranked[..size], room).by_width + verdict_on(ranked[..size], room).by_group == 0
  decreases size
  claim every survivor in verdict_on(ranked[..size], room).survivors {
    is_first_of_equals(survivor, ranked)
  }

  claim every at in 0..size {
    any survivor in verdict_on(ranked[..size], room).survivors {
      survivor.key() == ranked[at].key()
    }
  }

  if size > 0 { firsts_survive(ranked, size - 1, room) }
}

proof fn earliest_survive<S: State>(
  survivors: [Finalist<S>],
  finished: [Sequence<S>],
  room: Limits,
) {
  require finished.size <= Size.max_items()

  spec ranked = best_first(oldest_key_first(finalists_of(finished)))

  require identical(survivors, verdict_on(ranked, room).survivors)
  require verdict_on(ranked, room).by_width + verdict_on(ranked, room).by_group == 0

  claim every survivor in survivors { is_earliest(survivor.sequence, finished) }

  firsts_survive(ranked, ranked.size, room)
  prove every survivor in survivors { is_earliest(survivor.sequence, finished) } by {
    was_earliest(survivor, finished)
  }
}

// Sequences with one key and one score tie in both sorts, so the first of them stays the first.
proof fn was_earliest<S: State>(chosen: Finalist<S>, finished: [Sequence<S>]) {
  require finished.size <= Size.max_items()
  require is_first_of_equals(chosen, best_first(oldest_key_first(finalists_of(finished))))
  claim is_earliest(chosen.sequence, finished)

  listed = finalists_of(finished)
  entered = oldest_key_first(listed)
  was_first_before_sort(chosen, best_first(entered), entered, (a, b) => a.prospect() > b.prospect())
  prove any finalist in listed { identical(finalist, chosen) }
  prove every rival in listed {
    if rival.key() == chosen.key() { rival.first_at == chosen.first_at }
  }

  was_first_before_sort(chosen, entered, listed, (a, b) => a.first_at < b.first_at)
  first_is_earliest(chosen, listed, finished)
}

proof fn first_is_earliest<S: State>(
  chosen: Finalist<S>,
  listed: [Finalist<S>],
  finished: [Sequence<S>],
) {
  require listed.size == finished.size, is_first_of_equals(chosen, listed)
  require every at in 0..listed.size { identical(listed[at].sequence, finished[at]) }
  claim is_earliest(chosen.sequence, finished)
}

proof fn was_first_before_sort<C: Contender>(
  chosen: C,
  sorted: [C],
  original: [C],
  before: fn(C, C) -> Bool,
) {
  require keeps_ties(sorted, original, before), is_first_of_equals(chosen, sorted)
  require every rival in original {
    if rival.key() == chosen.key() and rival.total() == chosen.total() {
      are_tied(chosen, rival, before)
    }
  }

  claim is_first_of_equals(chosen, original)

  prove any rival in original { identical(rival, chosen) }
}

// If every key has a result, then ordering them by their first finish just adds the new ones.
proof fn keys_keep_their_order<S: State>(
  before: Map<S.Identity, Sequence<S>>,
  after: Map<S.Identity, Sequence<S>>,
  live: [Sequence<S>],
  finishing: [Candidate<S>],
  finished: [Sequence<S>],
) {
  require is_keyed(before), is_keyed(after), are_built_from(finished, live, finishing)
  require is_in_key_order(after.values(), before.values() + finished)
  require every given in before.values() + finished {
    has_match(after.values(), given.state, given.score)
  }

  require every found in after.values() { is_earliest(found, before.values() + finished) }
  claim identical(after.keys(), with_new_keys(before.keys(), finishing))

  all = before.values() + finished
  keys_are_of_values(before)
  keys_are_of_values(after)
  new_keys_are_listed(before.keys(), finishing, all)
  listed_keys_agree(after.keys(), with_new_keys(before.keys(), finishing), all)
}

// These are the keys of the first `size` sequences, in the order in which they turn up.
spec fn lists_keys_of<S: State>(keys: [S.Identity], all: [Sequence<S>], size: Int) -> Bool {
  size <= all.size
    and (every at in 0..size { keys.has(all[at].state.key()) })
    and (every key in keys { first_with(key, all) < size })
    and every j in 0..keys.size, i in 0..j { first_with(keys[i], all) < first_with(keys[j], all) }
}

proof fn keys_are_of_values<S: State>(set_aside: Map<S.Identity, Sequence<S>>) {
  require is_keyed(set_aside)
  claim identical(set_aside.keys(), set_aside.values().map(found => found.state.key()))
  claim set_aside.values().all_distinct(found => found.state.key())
}

proof fn new_keys_are_listed<S: State>(
  keys: [S.Identity],
  finishing: [Candidate<S>],
  all: [Sequence<S>],
) {
  require lists_keys_of(keys, all, keys.size), keys.size + finishing.size <= all.size
  require every at, candidate in finishing { identical(all[keys.size + at].state, candidate.state) }
  decreases finishing.size
  claim lists_keys_of(with_new_keys(keys, finishing), all, keys.size + finishing.size)

  if not finishing.is_empty() {
    new_keys_are_listed(keys, finishing[..finishing.size - 1], all)
  }
}

proof fn listed_keys_agree<S: State>(one: [S.Identity], other: [S.Identity], all: [Sequence<S>]) {
  require lists_keys_of(one, all, all.size), lists_keys_of(other, all, all.size)
  claim identical(one, other)

  // They have the same members.
  prove (every key in one { other.has(key) }) and every key in other { one.has(key) }

  // And both are sorted by where those first turn up.
  same_members_sorted(one, other, (a, b) => first_with(a, all) < first_with(b, all))
}

// If each result is the earliest of the best with its key, then a new one beat all before it.
proof fn ties_replace_nothing<S: State>(
  before: Map<S.Identity, Sequence<S>>,
  after: Map<S.Identity, Sequence<S>>,
  live: [Sequence<S>],
  finishing: [Candidate<S>],
  finished: [Sequence<S>],
) {
  require is_keyed(before), is_keyed(after), are_built_from(finished, live, finishing)
  require every at, candidate in finishing { finished[at].score == candidate.score }
  require every given in before.values() + finished {
    has_match(after.values(), given.state, given.score)
  }

  require every found in after.values() { is_earliest(found, before.values() + finished) }
  claim has_only_gained(before, after, live, finishing)

  prove every key, kept in after { is_same_or_better(key, kept, before, live, finishing) } by {
    tie_replaces_nothing(kept, before, live, finishing, finished)
  }
}

proof fn tie_replaces_nothing<S: State>(
  kept: Sequence<S>,
  before: Map<S.Identity, Sequence<S>>,
  live: [Sequence<S>],
  finishing: [Candidate<S>],
  finished: [Sequence<S>],
) {
  require is_keyed(before), are_built_from(finished, live, finishing)
  require every at, candidate in finishing { finished[at].score == candidate.score }
  require is_earliest(kept, before.values() + finished)
  require every given in before.values() + finished {
    if given.state.key() == kept.state.key() { given.score <= kept.score }
  }

  claim is_same_or_better(kept.state.key(), kept, before, live, finishing)

  all = before.values() + finished

  if before.position(kept.state.key()) is some(place) {
    prove identical(before.get(kept.state.key()), some(all[place]))
      and all[place].state.key() == kept.state.key()
  }
}

// Beams that remember the same take out the same repeats.
internal proof fn repeats_agree<S: State>(
  one: Beam<S>,
  other: Beam<S>,
  extensions: [List<Extension<S>>],
) {
  require one.remembers_as(other)

  spec unfinished = as_listed(one.live, extensions, false)

  claim identical(fresh_among(unfinished, one.memory), fresh_among(unfinished, other.memory))

  filter_same(
    unfinished,
    candidate => not recalls(one.memory, candidate.state, candidate.score),
    candidate => not recalls(other.memory, candidate.state, candidate.score),
  )
}

// What `advance_with` claims of a step that cuts nothing leaves only one choice of results.
internal proof fn uncut_results_agree<S: State>(
  one_before: Beam<S>,
  one: Beam<S>,
  other_before: Beam<S>,
  other: Beam<S>,
  extensions: [List<Extension<S>>],
) {
  require identical(one_before.results(), other_before.results()),
    identical(one_before.live, other_before.live)
  require is_uncut_step(one_before, one, extensions), is_uncut_step(other_before, other, extensions)
  require every found in one.results() { has_match(other.results(), found.state, found.score) }
  require every found in other.results() { has_match(one.results(), found.state, found.score) }
  claim identical(one.results(), other.results())

  keys_are_of_values(one_before.set_aside)
  keys_are_of_values(other_before.set_aside)
  prove every key: S.Identity {
    identical(one_before.set_aside.get(key), other_before.set_aside.get(key))
  }

  keys_are_of_values(one.set_aside)
  keys_are_of_values(other.set_aside)
  finishing = as_listed(one_before.live, extensions, true)
  finishers_have_parents(one_before.live, extensions)
  prove every at in 0..one.results().size { identical(one.results()[at], other.results()[at]) } by {
    prove one.set_aside.keys()[at] == other.set_aside.keys()[at]
    winners_agree(
      one.results()[at],
      other.results()[at],
      one_before.set_aside,
      one_before.live,
      finishing,
    )
  }
}

internal spec fn is_uncut_step<S: State>(
  before: Beam<S>,
  after: Beam<S>,
  extensions: [List<Extension<S>>],
) -> Bool {
  finishing = as_listed(before.live, extensions, true)
  identical(after.set_aside.keys(), with_new_keys(before.set_aside.keys(), finishing))
    and has_only_gained(before.set_aside, after.set_aside, before.live, finishing)
}

proof fn winners_agree<S: State>(
  one: Sequence<S>,
  other: Sequence<S>,
  before: Map<S.Identity, Sequence<S>>,
  live: [Sequence<S>],
  finishing: [Candidate<S>],
) {
  require every candidate in finishing { has_parent_in(live, candidate) }
  require one.state.key() == other.state.key(), one.score == other.score
  require is_same_or_better(one.state.key(), one, before, live, finishing)
  require is_same_or_better(other.state.key(), other, before, live, finishing)
  claim identical(one, other)

  sequence.is_its_history(one, other)
}

proof fn finishers_have_parents<S: State>(live: [Sequence<S>], extensions: [List<Extension<S>>]) {
  claim every candidate in as_listed(live, extensions, true) { has_parent_in(live, candidate) }

  if Size.of(extensions.size - 1) is some(parent) and parent < live.size {
    finishers_have_parents(live, extensions[..parent])
    children_have_parent(live, parent, extensions[parent])
  }
}

proof fn children_have_parent<S: State>(
  live: [Sequence<S>],
  parent: Size,
  offered: [Extension<S>],
) {
  require parent < live.size
  claim every child in children_of(parent, live[parent].score, offered, true) {
    has_parent_in(live, child)
  }
}
