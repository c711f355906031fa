// Steps and searches by hand, for proved.stet to compare the package's own with.

part of proved

// The claims of `advance_with` say exactly what a step does. These two change a beam in no other
// way, so those rules hold for `advance` and `search`, which are proved to be the same as them.
fn advance_by_hand(edit searched: Beam<Sample>, moves: Moves) {
  claim never panics except [count.add_count]
  claim terminates

  searched.advance_with(offers_to(searched, moves))
}

fn search_by_hand(
  start: Sample,
  limits: Limits,
  max_steps: Size,
  moves: Moves,
  result_limits: ResultLimits?,
  remembers: Bool,
  enough: Limit?,
) -> Outcome<Sample> {
  claim never panics except [count.add_count]
  claim terminates

  spec first = Beam.new(start, limits, result_limits, remembers)

  // The outcome depends only on how far it went. Without `enough`, only a step can fail it.
  claim if succeeds {
    after_steps(first, moves, depth_of(result, max_steps)) is some(last)
      and identical(result, last.outcome())
  }

  claim if enough is none and succeeds { depth_of(result, max_steps) == max_steps }
  claim if enough is none and after_steps(first, moves, max_steps) is not none { succeeds }

  // It never stops early with too few results, unless some were cut.
  claim if succeeds and enough is some(wanted) and depth_of(result, max_steps) < max_steps {
    result.finished.size >= wanted or result.dropped.cut > 0
  }

  // Nor does it ever take a step when it already has enough.
  claim if succeeds and enough is some(wanted) {
    every steps in 0..depth_of(result, max_steps) {
      may_go_on(after_steps(first, moves, steps), wanted)
    }
  }

  var searched = Beam.new(start, limits, result_limits, remembers), found = Set<Int>()
  for taken in 0..max_steps {
    invariant identical(after_steps(first, moves, taken), some(searched))
    invariant every sequence in searched.live { sequence.size == taken }
    invariant if enough is some(wanted) {
      has_counted(found, searched)
        and every steps in 0..taken { may_go_on(after_steps(first, moves, steps), wanted) }
    }

    proof if enough is not none { counts_agree(found, searched) }
    prove every later in taken..max_steps {
      if searched.live.is_empty() { identical(after_steps(first, moves, later), some(searched)) }
    } by {
      stays_put(first, moves, taken, later)
    }

    proof stays_put(first, moves, taken, max_steps)
    proof stays_failed(first, moves, taken + 1, max_steps)
    if searched.live.is_empty() { break }
    if enough is some(wanted) and found.size >= wanted { break }
    lists = offers_to(searched, moves)
    spec found_before = found
    spec before = searched
    spec offers = lists
    if enough is not none { add_finished_ids(edit found, lists) }
    searched.advance_with(lists)
    proof if enough is not none and searched.dropped.cut == 0 {
      prove every earlier in before.results() {
        has_match(searched.results(), earlier.state, earlier.score)
      }

      prove every id in found_before { has_result(searched, id) }
      prove every parent, offered in offers {
        every extension in offered {
          if extension.is_finished { has_result(searched, extension.state.id) }
        }
      }
    }
  }

  searched.outcome()
}

fn offers_to(searched: Beam<Sample>, moves: Moves) -> List<List<Extension<Sample>>> {
  searched.live.map(parent => moves_from(moves, parent.state))
}

fn add_finished_ids(edit found: Set<Int>, lists: [List<Extension<Sample>>]) {
  claim every id: Int {
    found.has(id)
      == ((old found).has(id) or any offered in lists {
        any extension in offered { extension.is_finished and extension.state.id == id }
      })
  }

  for offered in lists {
    for extension in offered {
      if extension.is_finished { found.add(extension.state.id) }
    }
  }
}

// Each result's id has been found, and unless something was cut, no other has.
spec fn has_counted(found: Set<Int>, searched: Beam<Sample>) -> Bool {
  (every kept in searched.results() { found.has(kept.state.id) })
    and if searched.dropped.cut == 0 {
      every id in found { has_result(searched, id) }
    }
}

spec fn has_result(searched: Beam<Sample>, id: Int) -> Bool {
  any kept in searched.results() { kept.state.id == id }
}

proof fn counts_agree(found: Set<Int>, searched: Beam<Sample>) {
  require has_counted(found, searched)
  claim searched.results().size <= found.size
  claim if searched.dropped.cut == 0 { searched.results().size == found.size }

  pigeonhole(searched.results(), kept => kept.state.id, found.keys())
  if searched.dropped.cut == 0 {
    pigeonhole(found.keys(), id => id, searched.results().map(kept => kept.state.id))
  }
}

// The beam has too few results, or else has nothing to expand.
spec fn may_go_on(reached: Beam<Sample>?, enough: Limit) -> Bool {
  reached is some(searched) and (searched.results().size < enough or searched.live.is_empty())
}

// The beam after that many steps, or none if one of them fails.
spec fn after_steps(first: Beam<Sample>, moves: Moves, steps: Int) -> Beam<Sample>? {
  if steps <= 0 { return first }
  stepped(try after_steps(first, moves, steps - 1), moves)
}

fn stepped(before: Beam<Sample>, moves: Moves) -> Beam<Sample>? {
  var searched = copy before
  if searched.live.is_empty() { return searched }
  searched.advance_with(offers_to(searched, moves)) catch _ { return none }
  searched
}

proof fn stays_put(first: Beam<Sample>, moves: Moves, taken: Size, later: Size) {
  require taken <= later
  decreases later
  claim if after_steps(first, moves, taken) is some(searched) and searched.live.is_empty() {
    identical(after_steps(first, moves, later), some(searched))
  }

  if taken < later { stays_put(first, moves, taken, later - 1) }
}

proof fn stays_failed(first: Beam<Sample>, moves: Moves, taken: Size, later: Size) {
  require taken <= later
  decreases later
  claim if after_steps(first, moves, taken) is none { after_steps(first, moves, later) is none }

  if taken < later { stays_failed(first, moves, taken, later - 1) }
}
