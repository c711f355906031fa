// The finalists that are waiting for their turn in a step.

import ../selection { rank_of }
import ../state { State }
import ./finalist { Finalist, listed, precedes }

// One heap would do, but a step in which thousands finish would take twice as long.
pub type Lineup<S: State> {
  // Those that it began with, from the last to go to the first.
  newcomers: List<Finalist<S>>,
  latecomers: Heap<Finalist<S>>,
}
  claim every j in 0..@newcomers.size, i in 0..j { not precedes(@newcomers[i], @newcomers[j]) }
  claim is_heap(@latecomers.items(), precedes)

pub fn Lineup.of(take finalists: List<Finalist<S>>) -> Lineup<S> {
  proved require lists_each_key_in_order(finalists)
  claim is_permutation(result.waiting(), old finalists)

  spec given = finalists
  finalists.sort_by_int(finalist => finalist.first_at)
  spec by_key = finalists
  finalists.sort_by_int(finalist => rank_of(finalist.score()))
  proof two_sorts_give_turns(given, by_key, finalists)
  finalists.reverse()
  Lineup { newcomers: finalists, latecomers: Heap() }
}

pub fn Lineup.add(edit self, take finalist: Finalist<S>) {
  claim is_permutation(@waiting(), (old self).waiting() + [old finalist])

  @latecomers.push(finalist, precedes)
}

// Removes and returns the one that precedes all the others.
pub fn Lineup.next(edit self) -> Finalist<S>? {
  claim is_permutation(@waiting() + listed(result), (old self).waiting())
  claim if result is some(first) {
    every other in @waiting() { not precedes(other, first) }
  } else {
    @waiting().is_empty()
  }

  if @newcomers.last() is some(newcomer)
      and not (@latecomers.peek() is some(latecomer) and precedes(latecomer, newcomer)) {
    return @newcomers.pop()
  }

  @latecomers.pop(precedes)
}

// The claims above are written in terms of these definitions.

pub spec fn Lineup.waiting(self) -> [Finalist<S>] { @newcomers + @latecomers.items() }

pub spec fn lists_each_key_in_order<S: State>(finalists: [Finalist<S>]) -> Bool {
  every j in 0..finalists.size, i in 0..j {
    if finalists[i].first_at == finalists[j].first_at { finalists[i].at < finalists[j].at }
  }
}

// Each precedes all that come after it.
pub spec fn is_in_turn<S: State>(finalists: [Finalist<S>]) -> Bool {
  every j in 0..finalists.size, i in 0..j { precedes(finalists[i], finalists[j]) }
}

// Both sorts are stable, so each breaks its ties by the order before it.
pub proof fn two_sorts_give_turns<S: State>(
  given: [Finalist<S>],
  by_key: [Finalist<S>],
  ranked: [Finalist<S>],
) {
  require lists_each_key_in_order(given)
  require by_key.sorted((a, b) => a.first_at < b.first_at)
  require keeps_ties(by_key, given, (a, b) => a.first_at < b.first_at)
  require ranked.sorted((a, b) => a.score() > b.score())
  require keeps_ties(ranked, by_key, (a, b) => a.score() > b.score())
  claim is_in_turn(ranked) and is_permutation(ranked, given)
}
