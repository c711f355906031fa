// Checks that a search only holds what it still needs. Each test handles many times more data than
// its memory limit, so it's stopped if the package keeps or copies what it shouldn't.

import beam { Beam, Extension, Limit, Limits, ResultLimits, State }
import sim
import tasks

const memory_limit = tasks.Limits { memory: 1 << 20 }
const payload_size = 10_000
const steps = 2_000

data Node { id: Int, family: Int, depth: Int, payload: Text }

Node is State {
  Label = Text
  fn key(self) -> Int { @id }
  fn group(self) -> Int { @family }
}

const root = Node { id: 0, family: 0, depth: 0, payload: "" }

fn payload() -> Text { "x".repeat(payload_size) }

// Both its label and its state are large.
fn heavy(from: Node, id: Int, family: Int, score: Int) -> Extension<Node> {
  Extension {
    label: payload(),
    score,
    state: Node { id, family, depth: from.depth + 1, payload: payload() },
  }
}

const limits = Limits { width: 4, per_group: 2 }

// Node 0 is a trunk that goes on forever, with empty labels. At each step it puts out branches,
// which between them die in every way that there is.
fn grow(node: Node) -> List<Extension<Node>> {
  match node.id {
    0 => [
      Extension { ..heavy(node, 0, 0, 0), label: "" },
      heavy(node, 1, 1, -1),  // It lives for three steps.
      heavy(node, 1, 1, -2),  // It's merged.
      heavy(node, 4, 1, -2),  // It survives in a group of two, and is then a dead end.
      heavy(node, 5, 1, -2),  // Its group is full.
      heavy(node, 6, 2, -9),  // The beam is full.
      // The first replaces the last step's result, and the second is worse than the first.
      Extension { ..heavy(node, 7, 0, node.depth), is_finished: true },
      Extension { ..heavy(node, 7, 0, -1), is_finished: true },
    ]
    1 => [heavy(node, 2, 2, -2)]
    2 => [heavy(node, 3, 2, 0)]  // It's crowded out, and takes its two earlier steps with it.
    else => []
  }
}

test "a search frees the branches that die, and the states that it has left" {
  outcome = tasks.isolated(limits: memory_limit, () => beam.search(root, limits, steps, grow))
  expect outcome.unfinished.map(found => found.state.id) == [0, 1, 4, 2]
  expect outcome.finished.map(found => found.size) == [steps]
  expect outcome.merged >= steps and outcome.dropped.by_group == steps
  expect outcome.dropped.by_width >= steps
}

// Every branch has a key of its own and lives for one step, and the trunk keeps gaining.
fn wander(node: Node) -> List<Extension<Node>> {
  if node.id != 0 { return [heavy(node, node.id, 1, 0)] }  // It's a repeat.
  [Extension { ..heavy(node, 0, 0, 1), label: "" }, heavy(node, node.depth + 1, 1, 0)]
}

test "a search that remembers frees the branches that die" {
  outcome = tasks.isolated(
    limits: memory_limit,
    () => beam.search(root, limits, steps, wander, remembers: true),
  )

  expect outcome.unfinished.map(found => found.state.id) == [0, steps]
  expect outcome.repeats == steps - 1 and not outcome.has_dropped()
}

// Steps a beam by hand, and returns how many earlier beams it kept.
fn step_by_hand(keeps_earlier: Bool) -> Int {
  var searched = Beam.new(root, limits), earlier = List<Beam<Node>>()
  for _ in 0..steps {
    if keeps_earlier { earlier.push(searched) }
    searched.advance_with(searched.live.map(parent => grow(parent.state)))
    _ = searched.outcome()
  }

  earlier.size
}

test "a beam that's stepped by hand frees the branches that die" {
  expect tasks.isolated(limits: memory_limit, () => step_by_hand(keeps_earlier: false)) == 0
}

test "the memory limit does stop a search that keeps its dead branches" {
  sim.allow_panics(1)
  expect tasks.isolated(
    limits: memory_limit,
    () => step_by_hand(keeps_earlier: true),
  ) fails tasks.StopReport { reason: :memory, .. }
}

const few_results = ResultLimits { total: 2, per_group: 1 }

// Each step finishes with four new keys, of which two cut the last step's results.
fn bear(node: Node) -> List<Extension<Node>> {
  id = 4 * node.depth
  score = 2 * node.depth
  fruit = [
    heavy(node, id + 1, 1, score),
    heavy(node, id + 2, 1, score),  // Its group's share is full.
    heavy(node, id + 3, 2, score),
    heavy(node, id + 4, 3, score),  // The results are full.
  ]

  [Extension { ..heavy(node, 0, 0, 0), label: "" }].list()
    + fruit.map(extension => Extension { ..extension, is_finished: true })
}

test "a search frees the results that it cuts" {
  outcome =
    tasks.isolated(limits: memory_limit, () => beam.search(root, limits, steps, bear, few_results))
  expect outcome.finished.map(found => found.size) == [steps, steps]
  expect outcome.dropped.cut == 4 * steps - 2
}

test "a search that counts toward enough frees the results that it cuts" {
  outcome = tasks.isolated(
    limits: memory_limit,
    () => beam.search(root, limits, 2 * steps, bear, few_results, enough: 4 * steps),
  )

  expect outcome.finished.map(found => found.size) == [steps, steps]
  expect outcome.dropped.cut == 4 * steps - 2
}

test "nothing is left of a key that's cut" {
  outcome = tasks.isolated(
    limits: memory_limit,
    () => beam.search(root, limits, 500, node => {
      List.filled_by(201, at => Extension {
        label: "",
        score: 0,
        state: Node { ..root, id: 201 * node.depth + at, depth: node.depth + 1 },
        is_finished: at > 0,
      })
    }, few_results),
  )

  expect outcome.dropped.cut == 99_999
}

test "nothing is left of a group that's cut, or of a result that's replaced" {
  keys = each(200, 100_000)
  outcome = tasks.isolated(
    limits: memory_limit,
    () => beam.search(
      root,
      limits,
      500,
      node => {
        List.filled_by(201, at => {
          number = 200 * node.depth + at
          Extension {
            label: "",
            score: if at > 0 { number } else { 0 },
            state: Node { ..root, id: number % keys, family: number, depth: node.depth + 1 },
            is_finished: at > 0,
          }
        })
      },
      ResultLimits { total: 200, per_group: 1 },
    ),
  )

  expect outcome.finished.all(found => found.size == 500)
  expect (if keys == 200 { outcome.merged } else { outcome.dropped.cut }) == 99_800
}

// Returns a beam with one sequence, whose labels are all large.
fn chain_of(size: Size) -> Beam<Node> {
  var searched = Beam.new(root, Limits { width: 500, per_group: 500 })
  for _ in 0..size { searched.advance(node => [heavy(node, 0, 0, 0)]) }
  searched
}

fn fan_out(edit searched: Beam<Node>) {
  searched.advance(_ => List.filled_by(500, id => {
    Extension { label: "", score: 0, state: Node { ..root, id }, is_finished: id % 2 == 0 }
  }))
}

test "sequences hold one copy of their common prefix" {
  sizes = tasks.isolated(limits: memory_limit, () => {
    var searched = chain_of(20)
    fan_out(edit searched)
    outcome = searched.outcome()
    (outcome.finished + outcome.unfinished).map(found => found.size)
  })

  expect sizes == List.filled(500, 21)
}

test "extending a long sequence allocates no more than extending a short one" {
  var short = chain_of(1), long = chain_of(200)
  expect sim.bytes_allocated(() => fan_out(edit long))
    == sim.bytes_allocated(() => fan_out(edit short))
}

test "reading the best of many results copies just that one" {
  var searched = Beam.new(root, limits)
  for _ in 0..20 { searched.advance(bear) }
  expect sim.bytes_allocated(() => { _ = searched.best() }) < 2 * payload_size
}

test "a step doesn't copy the states and labels that it keeps" {
  var searched = Beam.new(root, limits)
  var lists: List<List<Extension<Node>>> = [
    [heavy(root, 1, 1, 0), Extension { ..heavy(root, 2, 2, 0), is_finished: true }],
  ]

  expect sim.bytes_allocated(() => searched.advance_with(lists.take())) < payload_size
  expect searched.live.size == 1 and searched.finished().size == 1
}

// These are all small, so that candidates are often merged, dropped and replaced.
type Few = Int where 0 <= it < 4

data Offer { id: Few, family: Few, score: Few, is_finished: Bool }

// Returns how much a search allocates, apart from its extensions, if each of their states and
// labels holds `size` bytes. Each call of `expand` is given the next list of offers.
fn allocated_by_search(
  offers: [[Offer; 4]],
  size: Size,
  max_steps: Size,
  result_limits: ResultLimits?,
  remembers: Bool,
  enough: Limit?,
) -> Int {
  var lists = offers.map(offered => offered.map(offer => Extension {
    label: "x".repeat(size),
    score: offer.score,
    state: Node { id: offer.id, family: offer.family, depth: 0, payload: "x".repeat(size) },
    is_finished: offer.is_finished,
  }))

  sim.bytes_allocated(() => {
    _ = beam.search(
      root,
      limits,
      max_steps,
      _ => lists.pop() else [],
      result_limits,
      remembers,
      enough,
    )
  })
}

test "what a search allocates doesn't depend on the size of its states and labels" (
  offers: [[Offer; 4]; 9],
  max_steps: Few,
  remembers: Bool,
) {
  enough: Limit? = each(none, some(3))
  for result_limits in [none, some(few_results)] {
    expect allocated_by_search(offers, payload_size, max_steps, result_limits, remembers, enough)
      == allocated_by_search(offers, 1, max_steps, result_limits, remembers, enough)
  }
}

test "reading a sequence copies each of its labels once" {
  searched = chain_of(10)
  found = searched.live[0]
  expect sim.bytes_allocated(() => { _ = found.steps() }) < 11 * payload_size
  expect sim.bytes_allocated(() => { _ = found.labels() }) < 11 * payload_size
}
