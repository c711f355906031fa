// Runs a wide search, a bushy one, a long one, two in which 1.6 million sequences finish, one that
// remembers as many keys and one that stops at 800,000 results. It checks their results and prints
// their times.

import beam { Beam, Extension, Limit, Limits, ResultLimits }
import ./support/harvest { Expected, Harvest }
import ./support/items { Item, going_on, start }
import ./support/trial { Trial }

// Each run that has this limit takes about a second at most. It would take many minutes if each
// step, or each read of the best result, went through the results or through what's remembered.
const time_limit = 30s

const modulus = 1_000_000_007

// Leads to an item that looks random, out of `keys`, with a score that does too.
fn branch(item: Item, label: Int, keys: Int) -> Extension<Item> {
  mixed = (item.number * 48_271 + label * 1_103_515_245 + 12_345) % modulus
  number = mixed % keys
  Extension {
    label,
    score: -(mixed * mixed % modulus),
    state: Item { number, family: number % 16 },
  }
}

fn run_branching(name: Str, width: Limit, branches: Size, steps: Size) {
  keys = width * branches
  limits = Limits { width, per_group: width.ceil_div(8) }
  timed = Trial(name, time_limit: none)
  outcome = beam.search(start, limits, steps, item => {
    List.filled_by(branches, label => branch(item, label, keys))
  })

  timed.report()

  // Following the best result's labels has to lead to its state, for its score.
  best = outcome.unfinished[0]
  var item = start, score = 0
  for label in best.labels() {
    taken = branch(item, label, keys)
    item = taken.state
    score += taken.score
  }

  live_keys = Set.of(outcome.unfinished.map(found => found.state.number))
  timed.check_result(outcome.unfinished.size == width and live_keys.size == width)
  timed.check_result(best.size == steps and item == best.state and score == best.score)
}

// Each live sequence offers its own key and a new one.
fn run_remembering() {
  timed = Trial("remembering", time_limit)
  var searched = Beam.new(start, Limits { width: 8, per_group: 8 }, remembers: true)
  searched.advance(_ => List.filled_by(8, at => going_on(at + 1)))
  for _ in 0..200_000 {
    searched.advance(item => [going_on(item.number), going_on(item.number + 8)])
    timed.check_time()
  }

  outcome = searched.outcome()
  timed.report()
  timed.check_result(outcome.repeats == 1_600_000 and outcome.merged == 0)
  timed.check_result(not outcome.has_dropped())
}

fn main() {
  run_branching("wide", 100_000, 10, 20)
  run_branching("bushy", 16, 50_000, 20)
  run_branching("long", 8, 16, 1_000_000)
  Harvest { slope: 1, result_limits: ResultLimits { total: 10, per_group: 10 } }.watch_best(
    Trial("limited", time_limit),
    Expected { steps: 200_001, first: 1_600_000, last: 1_599_991, cut: 1_599_990 },
  )

  Harvest { slope: 1 }.watch_best(Trial("unlimited", time_limit), Expected {
    steps: 200_001,
    first: 1_600_000,
    last: 1,
  })

  run_remembering()
  Harvest { slope: 0, groups: 16 }.search(
    Trial("enough", time_limit),
    Expected { steps: 100_001, first: 1, last: 800_000 },
    enough: 800_000,
  )
}
