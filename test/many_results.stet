// Runs searches that hold many results under large limits. Each takes well under a second, and
// would take minutes if a step went through the results that it leaves alone.

import beam { Beam, Dropped, Extension, Limits, Outcome, ResultLimits, State }

const time_limit = 10s
const eight = Limits { width: 8, per_group: 8 }

data Item { number: Int, family: Int = 0 }

Item is State {
  Label = Int
  fn key(self) -> Int { @number }
  fn group(self) -> Int { @family }
}

data TooSlow { name: Text }
data WrongResult { name: Text }

fn check_time(name: Str, started: MonotonicTime) {
  if Clock.monotonic() - started > time_limit { fail TooSlow { name } }
}

fn going_on(number: Int) -> Extension<Item> {
  Extension { label: 0, score: 0, state: Item { number } }
}

fn finishing(number: Int, family: Int, score: Int) -> Extension<Item> {
  Extension { label: 0, score, state: Item { number, family }, is_finished: true }
}

// Number n finishes with a score of `slope * n`, in group `n % groups`.
data Moves { slope: Int, groups: Int }

// After the first step, the live item -n offers a new key that goes on, and finishes number n.
fn Moves.from(self, item: Item) -> List<Extension<Item>> {
  if item.number == 0 { return List.filled_by(8, at => going_on(-1 - at)) }
  number = -item.number
  [going_on(item.number - 8), finishing(number, number % @groups, @slope * number)]
}

// The results have to be the numbers from `first` to `last`, after 20,001 steps.
data Expected { first: Int, last: Int, cut: Size }

fn check(name: Str, started: MonotonicTime, outcome: Outcome<Item>, expected: Expected) {
  Console.print("{name}: {Clock.monotonic() - started}")
  Expected { first, last, cut } = expected
  numbers = List.filled_by((last - first).abs() + 1, at => first + at * (last - first).sign())
  if outcome.finished.map(found => found.state.number) != numbers
      or outcome.unfinished.map(found => found.size) != List.filled(8, 20_001)
      or outcome.merged != 0
      or outcome.dropped != (Dropped { cut }) {
    fail WrongResult { name }
  }
}

fn run_search(
  name: Str,
  moves: Moves,
  limits: ResultLimits,
  expected: Expected,
  enough: beam.Limit? = none,
) {
  started = Clock.monotonic()
  max_steps: Size = if enough is none { 20_001 } else { 1_000_000 }
  outcome = beam.search(Item { number: 0 }, eight, max_steps, item => {
    check_time(name, started)
    moves.from(item)
  }, limits, enough: enough)

  check(name, started, outcome, expected)
}

fn run_watching_best(name: Str, moves: Moves, limits: ResultLimits, expected: Expected) {
  started = Clock.monotonic()
  var searched = Beam.new(Item { number: 0 }, eight, limits)
  for step in 0..=20_000 {
    searched.advance(item => moves.from(item))
    best: Int? = if step == 0 { none } else if moves.slope > 0 { 8 * step } else { 1 }
    if searched.best()?.state.number != best { fail WrongResult { name } }
    check_time(name, started)
  }

  check(name, started, searched.outcome(), expected)
}

fn main() {
  run_search(
    "room for all",
    Moves { slope: 0, groups: 1 },
    ResultLimits { total: 160_000, per_group: 160_000 },
    Expected { first: 1, last: 160_000, cut: 0 },
    enough: 160_000,
  )

  run_search(
    "three of each group",
    Moves { slope: 1, groups: 40_000 },
    ResultLimits { total: Int.max_value(), per_group: 3 },
    Expected { first: 160_000, last: 40_001, cut: 40_000 },
  )

  some_of_them = ResultLimits { total: 50_000, per_group: 50_000 }
  for (name, slope, first, last) in [("rising", 1, 160_000, 110_001), ("falling", -1, 1, 50_000)] {
    moves = Moves { slope, groups: 1 }
    expected = Expected { first, last, cut: 110_000 }
    run_search(name, moves, some_of_them, expected)
    run_watching_best("{name}, by hand", moves, some_of_them, expected)
  }
}
