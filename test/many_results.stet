// Runs searches that hold many results under large limits. Each takes well under a second, and
// would take minutes if a step went through the results that it leaves alone.

import beam { ResultLimits }
import ./support/harvest { Expected, Harvest }
import ./support/trial { Trial }

const time_limit = 10s

// In that many steps, 160,000 keys finish.
const steps = 20_001

fn main() {
  all_of_them = ResultLimits { total: 160_000, per_group: 160_000 }
  Harvest { slope: 0, result_limits: all_of_them }.search(
    Trial("room for all", time_limit),
    Expected { steps, first: 1, last: 160_000 },
    enough: 160_000,
  )

  three_of_each = ResultLimits { total: Int.max_value(), per_group: 3 }
  Harvest { slope: 1, groups: 40_000, result_limits: three_of_each }.search(
    Trial("three of each group", time_limit),
    Expected { steps, first: 160_000, last: 40_001, cut: 40_000 },
  )

  some_of_them = ResultLimits { total: 50_000, per_group: 50_000 }
  for (name, slope, first, last) in [("rising", 1, 160_000, 110_001), ("falling", -1, 1, 50_000)] {
    moves = Harvest { slope, result_limits: some_of_them }
    expected = Expected { steps, first, last, cut: 110_000 }
    moves.search(Trial(name, time_limit), expected)
    moves.watch_best(Trial("{name}, by hand", time_limit), expected)
  }
}
