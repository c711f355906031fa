#!/bin/sh
# Checks that a user's claims can be proved for a recursive type of state. Each such proof
# starts afresh and takes a while, so it has a script to itself.
set -eu

. test/support/new_user.sh

cat > src/main.stet <<'END'
import local/beam { Extension, Limits, State }

fn main() {}

pub type Tree = leaf | branch(List<Tree>)

// A state of a recursive type has infinitely many values, which not every definition can allow for.
data Plant { height: Int, tree: Tree }

Plant is State {
  Label = Int
  fn key(self) -> Int { @height }
  fn group(self) -> Int { @height % 3 }
}

pub fn plants_left(height: Int) -> Int {
  claim if succeeds { result <= 4 }

  outcome = beam.search(Plant { height, tree: :leaf }, Limits { width: 4, per_group: 2 }, 9, plant => [
    Extension { label: 0, score: 1, state: Plant { ..plant, tree: :branch([plant.tree]) } },
  ])

  outcome.unfinished.size
}
END
stet prove --thorough
