// Runs a wide search, a bushy one and a long one, checks their results and prints their times.

import beam { Extension, Limits, State }

const modulus = 1_000_000_007

data Spot { id: Int }

Spot is State {
  Label = Int
  fn key(self) -> Int { @id }
  fn group(self) -> Int { @id % 16 }
}

// Leads to a spot that looks random, out of `spots`, with a score that does too.
fn branch(spot: Spot, label: Int, spots: Int) -> Extension<Spot> {
  mixed = (spot.id * 48_271 + label * 1_103_515_245 + 12_345) % modulus
  Extension { label, score: -(mixed * mixed % modulus), state: Spot { id: mixed % spots } }
}

data WrongResult { name: Text }

fn run(name: Str, width: beam.Limit, branches: Size, steps: Size) {
  spots = width * branches
  limits = Limits { width, per_group: width.ceil_div(8) }
  started = Clock.monotonic()
  outcome = beam.search(Spot { id: 0 }, limits, steps, spot => {
    List.filled_by(branches, label => branch(spot, label, spots))
  })

  elapsed = Clock.monotonic() - started
  Console.print(
    "{name}: dropped {outcome.dropped.total()} and merged {outcome.merged} in {elapsed}"
  )

  // Following the best result's labels has to lead to its state, for its score.
  best = outcome.unfinished[0]
  var spot = Spot { id: 0 }, score = 0
  for label in best.labels() {
    taken = branch(spot, label, spots)
    spot = taken.state
    score += taken.score
  }

  keys = Set.of(outcome.unfinished.map(found => found.state.id))
  is_full = outcome.unfinished.size == width and keys.size == width
  if not is_full or best.size != steps or spot != best.state or score != best.score {
    fail WrongResult { name }
  }
}

fn main() {
  run("wide", 100_000, 10, 20)
  run("bushy", 16, 50_000, 20)
  run("long", 8, 16, 1_000_000)
}
