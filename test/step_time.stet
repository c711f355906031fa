// Checks that a step doesn't pay for the results that it leaves alone, whichever limit is full and
// whatever finishes. Each run holds 100,000 results, and takes as many steps with one drawn
// candidate each. That takes under a second, and would take minutes if a step went through them.

import beam { Beam, Extension, Limit, Limits, ResultLimits, State }
import random

const held = 100_000
const time_limit = 10s

data Item { number: Int, family: Int }

Item is State {
  Label = Int
  fn key(self) -> Int { @number }
  fn group(self) -> Int { @family }
}

const trunk = Extension { label: 0, score: 0, state: Item { number: -1, family: 0 } }

fn finishing(number: Int, family: Int, score: Int) -> Extension<Item> {
  Extension { label: 0, score, state: Item { number, family }, is_finished: true }
}

data TooSlow { limits: ResultLimits, groups: Int, drift: Int }

// Scores rise or fall by `drift` with each step. Half of the keys that finish have done so before,
// usually in another group.
fn run(limits: ResultLimits, groups: Limit, drift: Int) {
  started = Clock.monotonic()
  var rng = random.new(1)
  var searched = Beam.new(trunk.state, Limits { width: 1, per_group: 1 }, limits)
  searched.advance(
    _ => List.filled_by(held, number => finishing(number, number % groups, rng.below(100)))
      + [trunk]
  )

  for step in 0..held {
    score = drift * step + rng.below(100)
    searched.advance(_ => [trunk, finishing(rng.below(2 * held), rng.below(groups), score)])
    _ = searched.best()
    if Clock.monotonic() - started > time_limit { fail TooSlow { limits, groups, drift } }
  }
}

fn main() {
  started = Clock.monotonic()
  for groups in [1, 400, held] {
    for total in [held, Int.max_value()] {
      for per_group in [held / groups, Int.max_value()] {
        for drift in -1..=1 { run(ResultLimits { total, per_group }, groups, drift) }
      }
    }
  }

  Console.print("36 runs in {Clock.monotonic() - started}")
}
