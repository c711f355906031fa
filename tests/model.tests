// Compares the package with a slow model of the spec, and with trying every sequence.

import beam {
  Beam, Dropped, Extension, Limit, Limits, Outcome, ResultLimits, Sequence, State, Step,
}
import random

// These are all small, so that keys, groups and scores often coincide.
type Id = Int where 0 <= it < 6
type Family = Int where 0 <= it < 3
type Points = Int where -3 <= it <= 3
type Room = Int where 1 <= it <= 4
type Ending = Int where 0 <= it < 4  // 0 finishes the sequence.

data Token { id: Int, family: Int }

Token is State {
  Label = Int
  fn key(self) -> Int { @id }
  fn group(self) -> Int { @family }
}

// The model's sequence, which has its own copy of each step. `estimate` is that of the last one.
data Route { token: Token, steps: List<Step<Int>>, estimate: Int = 0 }

fn Route.score(self) -> Int { @steps.sum(step => step.score) }
fn Route.outlook(self) -> Int { @score() + @estimate }

fn Route.with_step(self, extension: Extension<Token>) -> Route {
  step = Step { label: extension.label, score: extension.score }
  estimate = if extension.is_finished { 0 } else { extension.estimate }
  Route { token: extension.state, steps: @steps + [step], estimate }
}

// `finished` is in the order in which the keys first finished. `past` is all that was live before
// the latest step, and `found` has each key that has ever finished.
data Model {
  result_limits: ResultLimits?,
  remembers: Bool,
  past: List<Route> = [],
  found: List<Int> = [],
  repeats: Int = 0,
  live: List<Route>,
  finished: List<Route>,
  merged: Int,
  dropped: Dropped,
}

fn Model.new(start: Token, result_limits: ResultLimits?, remembers: Bool) -> Model {
  Model {
    result_limits,
    remembers,
    live: [Route { token: start, steps: [] }],
    finished: [],
    merged: 0,
    dropped: Dropped {},
  }
}

fn Model.advance(edit self, extensions: [List<Extension<Token>>], limits: Limits) {
  var waiting = List<Route>(), finishing = List<Route>()
  @past.extend(@live)
  for parent, offered in extensions {
    for extension in offered {
      route = @live[parent].with_step(extension)
      if extension.is_finished {
        finishing.push(route)
        @found.push_unique(route.token.id)
      } else if @remembers
          and @past.any(gone => gone.token.id == route.token.id and gone.score() >= route.score()) {
        @repeats += 1
      } else {
        waiting.push(route)
      }
    }
  }

  if @result_limits is some(room) {
    @finish_within(room, finishing)
  } else {
    for route in finishing { @finish(route) }
  }

  @live = []
  for route in highest_first(waiting, next => next.outlook()) {
    if @live.first_where(kept => kept.token.id == route.token.id) is some(rival) {
      if rival.score() >= route.score() { @merged += 1 } else { @dropped.by_estimate += 1 }
    } else if @live.size >= limits.width {
      @dropped.by_width += 1
    } else if @live.count(kept => kept.token.family == route.token.family) >= limits.per_group {
      @dropped.by_group += 1
    } else {
      @live.push(route)
    }
  }
}

fn Model.finish(edit self, route: Route) {
  at = @finished.find_where(rival => rival.token.id == route.token.id)
    else return @finished.push(route)
  @merged += 1
  if route.score() > @finished[at].score() { @finished[at] = route }
}

fn Model.finish_within(edit self, room: ResultLimits, finishing: List<Route>) {
  routes = @finished + finishing
  var ids = List<Int>(), kept = List<Route>()
  for route in routes { ids.push_unique(route.token.id) }
  for route in best_first(in_order_of(ids, routes)) {
    if kept.any(rival => rival.token.id == route.token.id) {
      @merged += 1
    } else if kept.size >= room.total
        or kept.count(rival => rival.token.family == route.token.family) >= room.per_group {
      @dropped.cut += 1
    } else {
      kept.push(route)
    }
  }

  @finished = in_order_of(ids, kept)
}

fn in_order_of(ids: [Int], routes: [Route]) -> List<Route> {
  ids.flat_map(id => routes.filter(route => route.token.id == id))
}

fn best_first(routes: [Route]) -> List<Route> { highest_first(routes, route => route.score()) }

// Takes each value in turn, from the highest, so routes that tie stay in their order.
fn highest_first(routes: [Route], value_of: fn(Route) -> Int) -> List<Route> {
  var by_value = Map<Int, List<Route>>()
  for route in routes { by_value.get_or_insert(value_of(route), []).push(route) }

  var ranked = List<Route>()
  while by_value.keys().max() is some(best) { ranked.append(by_value.swap_remove(best) else []) }
  ranked
}

fn expect_same(sequences: [Sequence<Token>], routes: [Route]) {
  expect as_routes(sequences) == routes
  expect sequences.map(found => found.score) == routes.map(route => route.score())
}

fn expect_agrees(outcome: Outcome<Token>, model: Model) {
  expect_same(outcome.unfinished, model.live)
  expect_same(outcome.finished, best_first(model.finished))
  expect outcome.merged == model.merged and outcome.dropped == model.dropped
  expect outcome.repeats == model.repeats
}

fn expect_beam_agrees(real: Beam<Token>, model: Model) {
  expect_agrees(real.outcome(), model)
  expect real.best().map(as_route) == best_first(model.finished).first()
}

// `parent` picks one of the live sequences.
data Offer { parent: u8, id: Id, family: Family, points: Points, ending: Ending, estimate: Points }

// Which of the remedies for finding routes a search uses.
data Remedies { has_estimates: Bool = false, remembers: Bool = false }

// Generated limits for the results.
data Quota { total: Room, per_group: Room }

fn Quota.limits(self) -> ResultLimits? { ResultLimits { total: @total, per_group: @per_group } }

fn extensions_from(
  round: [Offer],
  parents: Limit,
  remedies: Remedies,
) -> List<List<Extension<Token>>> {
  var extensions = List.filled(parents, List<Extension<Token>>())
  for label, offer in round {
    extensions[Int(offer.parent) % parents].push(Extension {
      label,
      score: offer.points,
      state: Token { id: offer.id, family: offer.family },
      is_finished: offer.ending == 0,
      estimate: if remedies.has_estimates { offer.estimate } else { 0 },
    })
  }

  extensions
}

test "a beam agrees with the model after every step" (
  rounds: List<[Offer; 12]>,
  width: Room,
  per_group: Room,
  quota: Quota,
  remedies: Remedies,
) {
  start = Token { id: 0, family: 0 }
  limits = Limits { width, per_group }
  for result_limits in [none, quota.limits()] {
    var real = Beam.new(start, limits, result_limits, remedies.remembers)
    var model = Model.new(start, result_limits, remedies.remembers)
    for round in rounds {
      if model.live.is_empty() { break }
      extensions = extensions_from(round, model.live.size, remedies)
      real.advance_with(extensions)
      model.advance(extensions, limits)
      expect_beam_agrees(real, model)
    }
  }
}

// With few groups and scores, keys often change groups in the step that pushes other results out.
data Finish { id: Id, family: Family, points: Points }

test "a beam in which most candidates finish agrees with the model after every step" (
  rounds: [[Finish; 5]; 8],
  gain: Ending,
  quota: Quota,
) {
  start = Token { id: 0, family: 0 }
  limits = Limits { width: 1, per_group: 1 }
  var real = Beam.new(start, limits, quota.limits())
  var model = Model.new(start, quota.limits(), remembers: false)
  for round in rounds {
    var offered: List<Extension<Token>> = [Extension { label: -1, score: gain, state: start }]
    for label, Finish { id, family, points } in round {
      offered.push(Extension {
        label,
        score: points,
        state: Token { id, family },
        is_finished: true,
      })
    }

    real.advance_with([offered])
    model.advance([offered], limits)
    expect_beam_agrees(real, model)
  }
}

fn as_route(found: Sequence<Token>) -> Route {
  Route { token: found.state, steps: found.steps(), estimate: found.outlook - found.score }
}

fn as_routes(sequences: [Sequence<Token>]) -> List<Route> { sequences.map(as_route) }

test "limits on the results never change what's live, and change nothing until they cut" (
  rounds: List<[Offer; 12]>,
  width: Room,
  per_group: Room,
  quota: Quota,
  remedies: Remedies,
) {
  start = Token { id: 0, family: 0 }
  limits = Limits { width, per_group }
  var limited = Beam.new(start, limits, quota.limits(), remedies.remembers)
  var plain = Beam.new(start, limits, none, remedies.remembers)
  for round in rounds {
    if plain.live.is_empty() { break }
    extensions = extensions_from(round, plain.live.size, remedies)
    limited.advance_with(extensions)
    plain.advance_with(extensions)
    expect as_routes(limited.live) == as_routes(plain.live)
    expect Dropped { ..limited.dropped, cut: 0 } == plain.dropped
      and limited.repeats == plain.repeats
    if limited.dropped.cut > 0 { continue }
    expect as_routes(limited.finished()) == as_routes(plain.finished())
    expect limited.merged == plain.merged
  }
}

// The shape of a search whose steps are too large to generate an offer at a time.
data Shape {
  width: Limit,
  per_group: Limit,
  // The most extensions that a state gets.
  branches: Size,
  keys: Limit,
  groups: Limit,
  result_limits: ResultLimits? = none,
  remedies: Remedies = Remedies {},
}

// There are only seven scores, so ties are everywhere. `scale` spreads them over an Int's bytes,
// since a sort may treat a wide range differently.
fn random_extensions(edit rng: random.Rng, shape: Shape, scale: Int) -> List<Extension<Token>> {
  List.filled_by(rng.between(shape.branches / 2, shape.branches), label => Extension {
    label,
    score: rng.between(-3, 3) * scale,
    state: Token { id: rng.below(shape.keys), family: rng.below(shape.groups) },
    is_finished: rng.below(8) == 0,
    estimate: if shape.remedies.has_estimates { rng.between(-3, 3) * scale } else { 0 },
  })
}

// Compares a beam with the model after each of four steps, and returns the model.
fn compare_steps(shape: Shape, scale: Int, seed: u64) -> Model {
  start = Token { id: 0, family: 0 }
  limits = Limits { width: shape.width, per_group: shape.per_group }
  var rng = random.new(seed)
  var real = Beam.new(start, limits, shape.result_limits, shape.remedies.remembers)
  var model = Model.new(start, shape.result_limits, shape.remedies.remembers)
  for _ in 0..4 {
    extensions = model.live.map(_ => random_extensions(edit rng, shape, scale))
    real.advance_with(extensions)
    model.advance(extensions, limits)
    expect_beam_agrees(real, model)
  }

  model
}

test "steps of thousands of candidates agree with the model" {
  shape = each(
    Shape { width: 50, per_group: 8, branches: 40, keys: 400, groups: 8 },
    Shape { width: 300, per_group: 20, branches: 20, keys: 1_000, groups: 17 },
    Shape { width: 10, per_group: 2, branches: 1_000, keys: 300, groups: 5 },
  )

  model = compare_steps(shape, scale: each(1, 1_000_003, (1 << 58) + 1), seed: 1)

  // The comparison shows little unless each thing that can happen to a candidate did.
  expect model.live.size == shape.width and model.finished.size > 100
  expect model.merged > 0 and model.dropped.by_width > 0 and model.dropped.by_group > 0
}

test "steps that cut hundreds of results agree with the model" {
  result_limits = ResultLimits { total: 100, per_group: 7 }
  shape = Shape { width: 150, per_group: 20, branches: 40, keys: 400, groups: 17, result_limits }
  model = compare_steps(shape, scale: each(1, (1 << 58) + 1), seed: 1)
  expect model.finished.size == 100 and model.dropped.cut > 500
}

test "large steps with estimates, remembering or both agree with the model" {
  remedies = each(
    Remedies { has_estimates: true },
    Remedies { remembers: true },
    Remedies { has_estimates: true, remembers: true },
  )

  shape = Shape { width: 150, per_group: 10, branches: 40, keys: 400, groups: 17, remedies }
  model = compare_steps(shape, scale: each(1, (1 << 58) + 1), seed: 1)
  expect model.merged > 0 and (model.repeats > 0) == remedies.remembers
  expect (model.dropped.by_estimate > 0) == remedies.has_estimates
  expect model.dropped.by_width > 0 and model.dropped.by_group > 0
}

type Few = Int where 1 <= it <= 40

test "steps of any moderate shape agree with the model" (
  width: Few,
  per_group: Few,
  branches: Few,
  keys: Few,
  groups: Few,
  total: Few,
  share: Few,
  remedies: Remedies,
  seed: u64,
) {
  shape = Shape { width, per_group, branches, keys: keys * keys, groups, remedies }
  _ = compare_steps(shape, 1, seed)
  result_limits = ResultLimits { total, per_group: share }
  _ = compare_steps(Shape { ..shape, result_limits }, 1, seed)
}

// An edge depends only on the id that it leaves, so tokens with one id are interchangeable.
data Edge { from: Id, to: Id, family: Family, points: Points, ending: Ending, estimate: Points }

fn edges_from(token: Token, edges: [Edge], remedies: Remedies) -> List<Extension<Token>> {
  var extensions = List<Extension<Token>>()
  for label, edge in edges {
    if edge.from != token.id { continue }
    extensions.push(Extension {
      label,
      score: edge.points,
      state: Token { id: edge.to, family: edge.family },
      is_finished: edge.ending == 0,
      estimate: if remedies.has_estimates { edge.estimate } else { 0 },
    })
  }

  extensions
}

fn every_finished_route(route: Route, edges: [Edge], steps_left: Int) -> List<Route> {
  if steps_left == 0 { return [] }
  edges_from(route.token, edges, Remedies {}).flat_map(extension => {
    next = route.with_step(extension)
    if extension.is_finished { [next] } else { every_finished_route(next, edges, steps_left - 1) }
  })
}

test "each result is a real route, and if nothing was dropped, none was missed" (
  edges: [Edge; 12],
  width: Room,
  per_group: Room,
  remedies: Remedies,
) {
  start = Token { id: edges[0].from, family: 0 }
  routes = every_finished_route(Route { token: start, steps: [] }, edges, 3)
  for limits in [Limits { width, per_group }, Limits { width: 6, per_group: 6 }] {
    outcome = beam.search(
      start,
      limits,
      3,
      token => edges_from(token, edges, remedies),
      remembers: remedies.remembers,
    )
    for found in outcome.finished { expect routes.has(as_route(found)) }

    // There are only six keys, so only an estimate can cause a drop.
    if limits.width == 6 {
      expect outcome.dropped.total() == outcome.dropped.by_estimate
      expect remedies.has_estimates or not outcome.has_dropped()
    }

    if outcome.has_dropped() { continue }
    for route in routes {
      expect outcome.finished.any(
        found => found.state.id == route.token.id and found.score >= route.score()
      )
    }
  }
}

type StepLimit = Int where 0 <= it <= 8

test "a search expands the states that the model does, and ends where it does" (
  edges: [Edge; 12],
  width: Room,
  per_group: Room,
  max_steps: StepLimit,
  quota: Quota,
  remedies: Remedies,
  wanted: Room,
) {
  enough = each(none, some(wanted))
  start = Token { id: edges[0].from, family: 0 }
  limits = Limits { width, per_group }
  for result_limits in [none, quota.limits()] {
    var model = Model.new(start, result_limits, remedies.remembers), expected = List<Token>()
    for _ in 0..max_steps {
      expected.extend(model.live.map(route => route.token))
      model.advance(model.live.map(route => edges_from(route.token, edges, remedies)), limits)
      if enough is not none and model.found.size >= wanted { break }
    }

    var asked = List<Token>()
    outcome = beam.search(
      start,
      limits,
      max_steps,
      token => {
        asked.push(token)
        edges_from(token, edges, remedies)
      },
      result_limits,
      remedies.remembers,
      enough,
    )

    expect asked == expected
    expect_agrees(outcome, model)
  }
}

// Unlike an Edge, half of these finish, and they're dense enough that most searches go on for long.
data Fork { onward: Id, goal: Id, family: Family, points: Points, estimate: Points }

fn forks_from(token: Token, forks: [[Fork; 2]; 6]) -> List<Extension<Token>> {
  forks[token.id].flat_map(fork => {
    Fork { onward, goal, family, points, estimate } = fork
    [
      Extension { label: 0, score: points, state: Token { id: onward, family }, estimate },
      Extension { label: 1, score: points, state: Token { id: goal, family }, is_finished: true },
    ]
  })
}

type Enough = Int where 1 <= it <= 6

test "stopping early is like running out of steps, at a step that result limits don't affect" (
  forks: [[Fork; 2]; 6],
  width: Room,
  per_group: Room,
  quota: Quota,
  remembers: Bool,
  enough: Enough,
) {
  start = Token { id: 0, family: 0 }
  limits = Limits { width, per_group }

  // The fewest steps that give enough results when there are no limits on those, or else all 8.
  var taken: Size = 0
  while taken < 8 {
    outcome = beam.search(start, limits, taken, token => forks_from(token, forks), none, remembers)
    if outcome.finished.size >= enough { break }
    taken += 1
  }

  for room in [none, quota.limits()] {
    early =
      beam.search(start, limits, 8, token => forks_from(token, forks), room, remembers, enough)
    short = beam.search(start, limits, taken, token => forks_from(token, forks), room, remembers)
    expect as_routes(early.finished) == as_routes(short.finished)
    expect as_routes(early.unfinished) == as_routes(short.unfinished)
    expect early.merged == short.merged and early.repeats == short.repeats
    expect early.dropped == short.dropped
  }
}
