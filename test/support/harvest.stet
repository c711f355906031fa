// Searches in which eight new keys finish at each step but the first.

import beam { Beam, Dropped, Extension, Limit, Limits, Outcome, ResultLimits }
import ./items { Item, finishing, going_on, start }
import ./trial { Trial }

const eight = Limits { width: 8, per_group: 8 }

// The numbers from 1 upward finish in turn. Number n scores `slope * n`, in group `n % groups`.
pub data Harvest { slope: Int, groups: Int = 1, result_limits: ResultLimits? = none }

// After that many steps, the results have to be the numbers from `first` to `last`.
pub data Expected { steps: Size, first: Int, last: Int, cut: Size = 0 }

// After the first step, the live item -n offers a new key that goes on, and finishes number n.
fn Harvest.moves_from(self, item: Item) -> List<Extension<Item>> {
  if item == start { return List.filled_by(8, at => going_on(-1 - at)) }
  number = -item.number
  [going_on(item.number - 8), finishing(number, number % @groups, @slope * number)]
}

// Given a number that's enough, the search has to stop by itself.
pub fn Harvest.search(self, trial: Trial, expected: Expected, enough: Limit? = none) {
  max_steps: Size = if enough is none { expected.steps } else { 10_000_000 }

  // These moves reach the clock by way of another function, which search's proofs have to allow.
  outcome = beam.search(start, eight, max_steps, item => {
    trial.check_time()
    @moves_from(item)
  }, @result_limits, enough: enough)

  @check(trial, outcome, expected)
}

// Steps a beam by hand, and reads its best result after each step.
pub fn Harvest.watch_best(self, trial: Trial, expected: Expected) {
  var searched = Beam.new(start, eight, @result_limits)
  for step in 0..expected.steps {
    searched.advance(item => @moves_from(item))
    number: Int? = if step == 0 { none } else if @slope > 0 { 8 * step } else { 1 }
    trial.check_result(searched.best().map(scored) == number.map(best => (best, @slope * best)))
    trial.check_time()
  }

  @check(trial, searched.outcome(), expected)
}

fn scored(found: beam.Sequence<Item>) -> (Int, Int) { (found.state.number, found.score) }

fn Harvest.check(self, trial: Trial, outcome: Outcome<Item>, expected: Expected) {
  trial.report()
  Expected { steps, first, last, cut } = expected
  numbers = List.filled_by((last - first).abs() + 1, at => first + at * (last - first).sign())
  trial.check_result(
    outcome.finished.map(scored) == numbers.map(number => (number, @slope * number))
      and outcome.unfinished.map(found => found.size) == List.filled(8, steps)
      and outcome.merged == 0
      and outcome.dropped == Dropped { cut }
  )
}
