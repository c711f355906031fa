// The proofs that what's known of a step's candidates holds for the sequences built from them.

part of beam

// The new beam is within its limits, and has a reason for the loss of each candidate.
proof fn selection_is_kept<S: State>(
  live: [Sequence<S>],
  survivors: [Candidate<S>],
  entrants: [Candidate<S>],
  dropped: Dropped,
  limits: Limits,
) {
  require live.size == survivors.size, survivors.size <= limits.width
  require every at in 0..live.size { live[at].outlook == survivors[at].outlook }
  require every at in 0..live.size {
    identical(live[at].state, survivors[at].state) and live[at].score == survivors[at].score
  }

  require every group: S.Group { size_of_group_among(group, survivors) <= limits.per_group }
  require every entrant in entrants { is_accounted_for(entrant, survivors, dropped, limits) }
  claim is_within(limits, live)
  claim every entrant in entrants {
    is_kept_or_dropped(live, limits, dropped.total(), entrant.state, entrant.score, entrant.outlook)
  } by {
    // Without the lemma, it would take a search that depends on the user's `key` and `group`.
    reasons_are_kept(live, survivors, limits, entrant)
  }

  // Without this lemma, some users' types would need a long search to count a group.
  groups_are_kept(live, survivors, limits)
}

// Building the survivors doesn't change how many each group has.
proof fn groups_are_kept<S: State>(live: [Sequence<S>], survivors: [Candidate<S>], limits: Limits) {
  require live.size == survivors.size, survivors.size <= limits.width
  require every at in 0..live.size { identical(live[at].state, survivors[at].state) }
  require every group: S.Group { size_of_group_among(group, survivors) <= limits.per_group }
  claim is_within(limits, live)
}

// Nor does it change why each of the other candidates was lost.
proof fn reasons_are_kept<S: State>(
  live: [Sequence<S>],
  survivors: [Candidate<S>],
  limits: Limits,
  candidate: Candidate<S>,
) {
  require live.size == survivors.size
  require every at in 0..live.size { live[at].outlook == survivors[at].outlook }
  require every at in 0..live.size {
    identical(live[at].state, survivors[at].state) and live[at].score == survivors[at].score
  }

  claim if has_match_among(candidate, survivors) {
    has_match(live, candidate.state, candidate.score)
  }

  claim if has_rival_among(candidate, survivors) {
    has_rival(live, candidate.state, candidate.outlook)
  }

  claim if has_no_room_among(candidate, survivors, limits) {
    has_no_room_in_beam(live, limits, candidate.state, candidate.outlook)
  }

  // The group has as many members as it had.
  prove size_of_group(candidate.state.group(), live)
    == size_of_group_among(candidate.state.group(), survivors)
}

// A result that's chosen from the old ones and the built ones is old, or has a candidate.
proof fn chosen_are_old_or_built<S: State>(
  before: [Sequence<S>],
  after: [Sequence<S>],
  live: [Sequence<S>],
  finishing: [Candidate<S>],
  finished: [Sequence<S>],
) {
  require are_built_from(finished, live, finishing)
  require every found in after {
    any one in before + finished { identical(found, one) }
  }

  claim every found in after {
    (any earlier in before { identical(found, earlier) })
      or any candidate in finishing { is_built_from(found, live, candidate) }
  }
}
