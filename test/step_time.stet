// Checks that a step doesn't pay for the results that it leaves alone, whichever limit is full and
// whatever finishes. Each run holds 100,000 results, and takes as many steps with one drawn
// candidate each. That takes under a second, and would take minutes if a step went through them.

import beam { Beam, Limit, Limits, ResultLimits }
import random
import ./support/items { finishing, going_on }
import ./support/trial { Trial }

const held = 100_000
const time_limit = 10s
const trunk = going_on(-1)

// Scores rise or fall by `drift` with each step. Half of the keys that finish have done so before,
// usually in another group.
fn run(limits: ResultLimits, groups: Limit, drift: Int) {
  timed = Trial("{limits}, with {groups} groups and a drift of {drift}", time_limit)
  var rng = random.new(1)
  var searched = Beam.new(trunk.state, Limits { width: 1, per_group: 1 }, limits)
  searched.advance(
    _ => List.filled_by(held, number => finishing(number, number % groups, rng.below(100)))
      + [trunk]
  )

  for step in 0..held {
    score = drift * step + rng.below(100)
    searched.advance(_ => [trunk, finishing(rng.below(2 * held), rng.below(groups), score)])
    _ = searched.best()
    timed.check_time()
  }
}

fn main() {
  all_runs = Trial("36 runs", time_limit: none)
  for groups in [1, 400, held] {
    for total in [held, Int.max_value()] {
      for per_group in [held / groups, Int.max_value()] {
        for drift in -1..=1 { run(ResultLimits { total, per_group }, groups, drift) }
      }
    }
  }

  all_runs.report()
}
