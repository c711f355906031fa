// The finalists that are waiting for their turn in a step.

import ./selection { rank_of }
import ./standings { Finalist, precedes }
import ./state { State }

// One heap would do, but a step in which thousands finish would take twice as long.
internal type Lineup<S: State> {
  // Those that it began with, from the last to go to the first.
  newcomers: List<Finalist<S>>,
  latecomers: Heap<Finalist<S>>,
}

// Finalists with one key have to be given in the order in which they finished.
internal fn Lineup.of(take finalists: List<Finalist<S>>) -> Lineup<S> {
  finalists.sort_by_int(finalist => finalist.first_at)
  finalists.sort_by_int(finalist => rank_of(finalist.total()))
  finalists.reverse()
  Lineup { newcomers: finalists, latecomers: Heap() }
}

internal fn Lineup.add(edit self, take finalist: Finalist<S>) {
  @latecomers.push(finalist, precedes)
}

// Removes and returns the one that precedes all the others.
internal fn Lineup.next(edit self) -> Finalist<S>? {
  if @newcomers.last() is some(newcomer)
      and not (@latecomers.peek() is some(latecomer) and precedes(latecomer, newcomer)) {
    return @newcomers.pop()
  }

  @latecomers.pop(precedes)
}
