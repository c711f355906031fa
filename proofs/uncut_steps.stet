// The proof that limits on the results change nothing in a step that cuts nothing.

part of beam

// If every key has a result, then ordering them by their first finish just adds the new ones.
proof fn keys_keep_their_order<S: State>(
  before: [Sequence<S>],
  after: [Sequence<S>],
  live: [Sequence<S>],
  finishing: [Candidate<S>],
  finished: [Sequence<S>],
) {
  require before.all_distinct(found => found.state.key()), are_built_from(finished, live, finishing)
  require is_in_key_order(after, before + finished)
  require every given in before + finished { has_match(after, given.state, given.score) }

  require every found in after { is_earliest(found, before + finished) }
  claim identical(keys_of(after), with_new_keys(keys_of(before), finishing))

  all = before + finished
  new_keys_are_listed(keys_of(before), finishing, all)
  listed_keys_agree(keys_of(after), with_new_keys(keys_of(before), finishing), all)
}

// These are the keys of the first `size` sequences, in the order in which they turn up.
spec fn lists_keys_of<S: State>(keys: [S.Identity], all: [Sequence<S>], size: Int) -> Bool {
  size <= all.size
    and (every at in 0..size { keys.has(all[at].state.key()) })
    and (every key in keys { first_with(key, all) < size })
    and every j in 0..keys.size, i in 0..j { first_with(keys[i], all) < first_with(keys[j], all) }
}

proof fn new_keys_are_listed<S: State>(
  keys: [S.Identity],
  finishing: [Candidate<S>],
  all: [Sequence<S>],
) {
  require lists_keys_of(keys, all, keys.size), keys.size + finishing.size <= all.size
  require every at, candidate in finishing { identical(all[keys.size + at].state, candidate.state) }
  decreases finishing.size
  claim lists_keys_of(with_new_keys(keys, finishing), all, keys.size + finishing.size)

  if not finishing.is_empty() {
    new_keys_are_listed(keys, finishing[..finishing.size - 1], all)
  }
}

proof fn listed_keys_agree<S: State>(one: [S.Identity], other: [S.Identity], all: [Sequence<S>]) {
  require lists_keys_of(one, all, all.size), lists_keys_of(other, all, all.size)
  claim identical(one, other)

  // They have the same members.
  prove (every key in one { other.has(key) }) and every key in other { one.has(key) }

  // And both are sorted by where those first turn up.
  same_members_sorted(one, other, (a, b) => first_with(a, all) < first_with(b, all))
}

// If each result is the earliest of the best with its key, then a new one beat all before it.
proof fn ties_replace_nothing<S: State>(
  before: [Sequence<S>],
  after: [Sequence<S>],
  live: [Sequence<S>],
  finishing: [Candidate<S>],
  finished: [Sequence<S>],
) {
  require after.all_distinct(found => found.state.key()), are_built_from(finished, live, finishing)
  require every at, candidate in finishing { finished[at].score == candidate.score }
  require every given in before + finished { has_match(after, given.state, given.score) }

  require every found in after { is_earliest(found, before + finished) }
  claim has_only_gained(before, after, live, finishing)

  prove every kept in after { is_same_or_better(kept, before, live, finishing) } by {
    tie_replaces_nothing(kept, before, live, finishing, finished)
  }
}

proof fn tie_replaces_nothing<S: State>(
  kept: Sequence<S>,
  before: [Sequence<S>],
  live: [Sequence<S>],
  finishing: [Candidate<S>],
  finished: [Sequence<S>],
) {
  require are_built_from(finished, live, finishing)
  require every at, candidate in finishing { finished[at].score == candidate.score }
  require is_earliest(kept, before + finished)
  require every given in before + finished {
    if given.state.key() == kept.state.key() { given.score <= kept.score }
  }

  claim is_same_or_better(kept, before, live, finishing)
}

// What `advance_with` claims of a step that cuts nothing leaves only one choice of results.
internal proof fn uncut_results_agree<S: State>(
  one_before: Beam<S>,
  one: Beam<S>,
  other_before: Beam<S>,
  other: Beam<S>,
  extensions: [List<Extension<S>>],
) {
  require identical(one_before.results(), other_before.results()),
    identical(one_before.live, other_before.live)
  require is_uncut_step(one_before, one, extensions), is_uncut_step(other_before, other, extensions)
  require every found in one.results() { has_match(other.results(), found.state, found.score) }
  require every found in other.results() { has_match(one.results(), found.state, found.score) }
  claim identical(one.results(), other.results())

  finishing = as_listed(one_before.live, extensions, true)
  finishers_have_parents(one_before.live, extensions)
  prove every at in 0..one.results().size { identical(one.results()[at], other.results()[at]) } by {
    prove keys_of(one.results())[at] == keys_of(other.results())[at]
    winners_agree(
      one.results()[at],
      other.results()[at],
      one_before.results(),
      one_before.live,
      finishing,
    )
  }
}

internal spec fn is_uncut_step<S: State>(
  before: Beam<S>,
  after: Beam<S>,
  extensions: [List<Extension<S>>],
) -> Bool {
  finishing = as_listed(before.live, extensions, true)
  identical(keys_of(after.results()), with_new_keys(keys_of(before.results()), finishing))
    and has_only_gained(before.results(), after.results(), before.live, finishing)
}

proof fn winners_agree<S: State>(
  one: Sequence<S>,
  other: Sequence<S>,
  before: [Sequence<S>],
  live: [Sequence<S>],
  finishing: [Candidate<S>],
) {
  require every candidate in finishing { has_parent_in(live, candidate) }
  require before.all_distinct(found => found.state.key())
  require one.state.key() == other.state.key(), one.score == other.score
  require is_same_or_better(one, before, live, finishing)
  require is_same_or_better(other, before, live, finishing)
  claim identical(one, other)

  sequence.is_its_history(one, other)
}

proof fn finishers_have_parents<S: State>(live: [Sequence<S>], extensions: [List<Extension<S>>]) {
  claim every candidate in as_listed(live, extensions, true) { has_parent_in(live, candidate) }

  if Size.of(extensions.size - 1) is some(parent) and parent < live.size {
    finishers_have_parents(live, extensions[..parent])
    children_have_parent(live, parent, extensions[parent])
  }
}

proof fn children_have_parent<S: State>(
  live: [Sequence<S>],
  parent: Size,
  offered: [Extension<S>],
) {
  require parent < live.size
  claim every child in children_of(parent, live[parent].score, offered, true) {
    has_parent_in(live, child)
  }
}
