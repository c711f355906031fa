// A larger example, which needs remembering to get across a grid.

import beam { Dropped, Extension, Limit, Outcome, State }
import ./notation { wide }

data Cell { x: Int, y: Int }

Cell is State {
  Label = (Int, Int)
  fn key(self) -> (Int, Int) { (@x, @y) }
  fn group(self) -> Bool { true }
}

// A 30 by 30 grid, with two walls that a route has to wind around.
fn is_open(x: Int, y: Int) -> Bool {
  0 <= x < 30 and 0 <= y < 30 and not (x == 10 and y < 27) and not (x == 20 and y > 2)
}

fn moves_from(cell: Cell) -> List<Extension<Cell>> {
  near = [(cell.x + 1, cell.y), (cell.x, cell.y + 1), (cell.x - 1, cell.y), (cell.x, cell.y - 1)]
  near.filter(((x, y)) => is_open(x, y)).map(((x, y)) => Extension {
    label: (x, y),
    score: -(1 + (7 * x + 13 * y + x * y) % 9),
    state: Cell { x, y },
    is_finished: x == 29 and y == 29,
    estimate: -3 * (58 - x - y),
  })
}

fn cross_grid(width: Limit, remembers: Bool) -> Outcome<Cell> {
  beam.search(Cell { x: 0, y: 0 }, wide(width), 300, moves_from, remembers: remembers)
}

test "a beam that remembers finds a route around the walls of a grid" {
  outcome = cross_grid(50, remembers: true)
  expect outcome.finished.map(found => (found.score, found.size)) == [(-465, 116)]
  expect outcome.merged == 1_116 and outcome.repeats == 5_287
  expect not outcome.has_dropped() and outcome.unfinished.is_empty()

  narrow = cross_grid(10, remembers: true)
  expect narrow.finished.map(found => found.score) == [-468]
  expect narrow.dropped == Dropped { by_width: 254 }
}

test "a beam that doesn't remember finds no route across the grid" {
  expect cross_grid(each(10, 50), remembers: false).finished.is_empty()
}
