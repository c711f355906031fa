// Runs a wide search, a bushy one, a long one, two in which 1.6 million sequences finish, one that
// remembers as many keys and one that stops at 800,000 results. It checks their results and prints
// their times.

import beam { Beam, Dropped, Extension, Limits, ResultLimits, State }

const modulus = 1_000_000_007

data Spot { id: Int }

Spot is State {
  Label = Int
  fn key(self) -> Int { @id }
  fn group(self) -> Int { @id % 16 }
}

// Leads to a spot that looks random, out of `spots`, with a score that does too.
fn branch(spot: Spot, label: Int, spots: Int) -> Extension<Spot> {
  mixed = (spot.id * 48_271 + label * 1_103_515_245 + 12_345) % modulus
  Extension { label, score: -(mixed * mixed % modulus), state: Spot { id: mixed % spots } }
}

data WrongResult { name: Text }

fn run(name: Str, width: beam.Limit, branches: Size, steps: Size) {
  spots = width * branches
  limits = Limits { width, per_group: width.ceil_div(8) }
  started = Clock.monotonic()
  outcome = beam.search(Spot { id: 0 }, limits, steps, spot => {
    List.filled_by(branches, label => branch(spot, label, spots))
  })

  elapsed = Clock.monotonic() - started
  Console.print(
    "{name}: dropped {outcome.dropped.total()} and merged {outcome.merged} in {elapsed}"
  )

  // Following the best result's labels has to lead to its state, for its score.
  best = outcome.unfinished[0]
  var spot = Spot { id: 0 }, score = 0
  for label in best.labels() {
    taken = branch(spot, label, spots)
    spot = taken.state
    score += taken.score
  }

  keys = Set.of(outcome.unfinished.map(found => found.state.id))
  is_full = outcome.unfinished.size == width and keys.size == width
  if not is_full or best.size != steps or spot != best.state or score != best.score {
    fail WrongResult { name }
  }
}

// Eight new keys of one group finish, with scores that count up across the steps.
fn harvest(step: Int) -> List<Extension<Spot>> {
  List.filled_by(9, label => {
    score = if label == 0 { 0 } else { 8 * (step - 1) + label }
    Extension { label, score, state: Spot { id: 16 * score }, is_finished: label > 0 }
  })
}

data TooSlow { name: Text }

// Reads the best result after each step. That takes about a second in all, and would take many
// minutes if each read went through the results.
fn run_watching_best(name: Str, result_limits: ResultLimits?, kept: Size, cut: Size) {
  started = Clock.monotonic()
  var searched = Beam.new(Spot { id: 0 }, Limits { width: 8, per_group: 8 }, result_limits)
  for step in 1..=200_000 {
    searched.advance(_ => harvest(step))
    if searched.best()?.score != 8 * step { fail WrongResult { name } }
    if Clock.monotonic() - started > 30s { fail TooSlow { name } }
  }

  Console.print("{name}: cut {searched.dropped.cut} in {Clock.monotonic() - started}")
  scores = searched.finished().map(found => found.score)
  if scores != List.filled_by(kept, at => 1_600_000 - at) or searched.dropped != (Dropped { cut }) {
    fail WrongResult { name }
  }
}

fn stay_at(id: Int) -> Extension<Spot> { Extension { label: 0, score: 0, state: Spot { id } } }

// Each live sequence offers its own key and a new one. That takes under a second in all, and would
// take many minutes if each step went through what's remembered.
fn run_remembering(name: Str) {
  started = Clock.monotonic()
  var searched = Beam.new(Spot { id: 0 }, Limits { width: 8, per_group: 8 }, remembers: true)
  searched.advance(_ => List.filled_by(8, at => stay_at(at + 1)))
  for _ in 0..200_000 {
    searched.advance(spot => [stay_at(spot.id), stay_at(spot.id + 8)])
    if Clock.monotonic() - started > 30s { fail TooSlow { name } }
  }

  outcome = searched.outcome()
  Console.print("{name}: {outcome.repeats} repeats in {Clock.monotonic() - started}")
  if outcome.repeats != 1_600_000 or outcome.merged != 0 or outcome.has_dropped() {
    fail WrongResult { name }
  }
}

// After the first step, each live sequence offers a new key that goes on and one that finishes.
fn onward_and_out(spot: Spot) -> List<Extension<Spot>> {
  if spot.id == 0 { return List.filled_by(8, at => stay_at(at + 1)) }
  [stay_at(spot.id + 8), Extension { ..stay_at(-spot.id), is_finished: true }]
}

// That takes under a second, and would take many minutes if each step went through the results.
fn run_until_enough(name: Str) {
  started = Clock.monotonic()
  limits = Limits { width: 8, per_group: 8 }
  outcome = beam.search(Spot { id: 0 }, limits, 10_000_000, onward_and_out, enough: 800_000)
  elapsed = Clock.monotonic() - started
  Console.print("{name}: {outcome.finished.size} results in {elapsed}")
  if elapsed > 30s { fail TooSlow { name } }

  sizes = outcome.unfinished.map(found => found.size)
  if outcome.finished.size != 800_000 or sizes != List.filled(8, 100_001) or outcome.has_dropped() {
    fail WrongResult { name }
  }
}

fn main() {
  run("wide", 100_000, 10, 20)
  run("bushy", 16, 50_000, 20)
  run("long", 8, 16, 1_000_000)
  run_watching_best("limited", ResultLimits { total: 10, per_group: 10 }, kept: 10, cut: 1_599_990)
  run_watching_best("unlimited", none, kept: 1_600_000, cut: 0)
  run_remembering("remembering")
  run_until_enough("enough")
}
