// Compares the package with a slow model of the spec, and with trying every sequence.

import beam { Beam, Dropped, Extension, Limits, Sequence, State, Step }

// These are all small, so that keys, groups and scores often coincide.
type Id = Int where 0 <= it < 6
type Family = Int where 0 <= it < 3
type Points = Int where -3 <= it <= 3
type Room = Int where 1 <= it <= 4
type Ending = Int where 0 <= it < 4  // 0 finishes the sequence.

data Token { id: Id, family: Family }

Token is State {
  Label = Int
  fn key(self) -> Int { @id }
  fn group(self) -> Int { @family }
}

// The model's sequence, which has its own copy of each step.
data Route { token: Token, steps: List<Step<Int>> }

fn Route.score(self) -> Int { @steps.sum(step => step.score) }

fn Route.with_step(self, extension: Extension<Token>) -> Route {
  step = Step { label: extension.label, score: extension.score }
  Route { token: extension.state, steps: @steps + [step] }
}

data Model { live: List<Route>, finished: List<Route>, merged: Int, dropped: Dropped }

fn Model.advance(edit self, extensions: [List<Extension<Token>>], limits: Limits) {
  var waiting = List<Route>()
  for parent, offered in extensions {
    for extension in offered {
      route = @live[parent].with_step(extension)
      if extension.is_finished { @finish(route) } else { waiting.push(route) }
    }
  }

  @live = []
  for route in best_first(waiting) {
    if @live.any(kept => kept.token.id == route.token.id) {
      @merged += 1
    } else if @live.size >= limits.width {
      @dropped.by_width += 1
    } else if @live.count(kept => kept.token.family == route.token.family) >= limits.per_group {
      @dropped.by_group += 1
    } else {
      @live.push(route)
    }
  }
}

fn Model.finish(edit self, route: Route) {
  at = @finished.find_where(rival => rival.token.id == route.token.id)
    else return @finished.push(route)
  @merged += 1
  if route.score() > @finished[at].score() { @finished[at] = route }
}

fn best_first(routes: [Route]) -> List<Route> {
  var ranked = List<Route>()
  for route in routes {
    ranked.insert(ranked.count(other => other.score() >= route.score()), route)
  }

  ranked
}

fn expect_same(sequences: [Sequence<Token>], routes: [Route]) {
  expect sequences.map(found => Route { token: found.state, steps: found.steps() }) == routes
  expect sequences.map(found => found.score) == routes.map(route => route.score())
}

// `parent` picks one of the live sequences.
data Offer { parent: u8, token: Token, points: Points, ending: Ending }

test "a beam agrees with the model after every step" (
  rounds: List<[Offer; 12]>,
  width: Room,
  per_group: Room,
) {
  start = Token { id: 0, family: 0 }
  limits = Limits { width, per_group }
  var real = Beam.new(start, limits)
  var model = Model {
    live: [Route { token: start, steps: [] }],
    finished: [],
    merged: 0,
    dropped: Dropped {},
  }

  for round in rounds {
    if model.live.is_empty() { break }
    var extensions = List.filled(model.live.size, List<Extension<Token>>())
    for label, offer in round {
      extensions[Int(offer.parent) % model.live.size].push(Extension {
        label,
        score: offer.points,
        state: offer.token,
        is_finished: offer.ending == 0,
      })
    }

    real.advance_with(extensions)
    model.advance(extensions, limits)
    outcome = real.outcome()
    expect_same(outcome.unfinished, model.live)
    expect_same(outcome.finished, best_first(model.finished))
    expect outcome.merged == model.merged and outcome.dropped == model.dropped
  }
}

// An edge depends only on the id that it leaves, so tokens with one id are interchangeable.
data Edge { from: Id, to: Token, points: Points, ending: Ending }

fn edges_from(token: Token, edges: [Edge]) -> List<Extension<Token>> {
  var extensions = List<Extension<Token>>()
  for label, edge in edges {
    if edge.from != token.id { continue }
    extensions.push(Extension {
      label,
      score: edge.points,
      state: edge.to,
      is_finished: edge.ending == 0,
    })
  }

  extensions
}

fn every_finished_route(route: Route, edges: [Edge], steps_left: Int) -> List<Route> {
  if steps_left == 0 { return [] }
  edges_from(route.token, edges).flat_map(extension => {
    next = route.with_step(extension)
    if extension.is_finished { [next] } else { every_finished_route(next, edges, steps_left - 1) }
  })
}

test "each result is a real route, and if nothing was dropped, none was missed" (
  edges: [Edge; 12],
  width: Room,
  per_group: Room,
) {
  start = Token { id: edges[0].from, family: 0 }
  routes = every_finished_route(Route { token: start, steps: [] }, edges, 3)
  for limits in [Limits { width, per_group }, Limits { width: 6, per_group: 6 }] {
    outcome = beam.search(start, limits, 3, token => edges_from(token, edges))
    for found in outcome.finished {
      expect routes.has(Route { token: found.state, steps: found.steps() })
    }

    // There are only six keys.
    if limits.width == 6 { expect not outcome.has_dropped() }
    if outcome.has_dropped() { continue }
    for route in routes {
      expect outcome.finished.any(
        found => found.state.id == route.token.id and found.score >= route.score()
      )
    }
  }
}
