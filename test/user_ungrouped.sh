#!/bin/sh
# Checks that a user's claims can be proved for states that are all in one group. Each such proof
# starts afresh and takes a while, so it has a script to itself.
set -eu

. test/support/new_user.sh

cat > src/main.stet <<'END'
import local/beam { Extension, Limits, State }

fn main() {}

// A plain beam search has no use for groups, so all its states are in one.
data Cell { at: Int }

Cell is State {
  Label = Int
  fn key(self) -> Int { @at }
  fn group(self) -> Bool { true }
}

pub fn cells_left(cell: Cell) -> Int {
  claim if succeeds { result <= 3 }

  beam.search(cell, Limits { width: 3, per_group: 3 }, 5, from => [
    Extension { label: 0, score: 1, state: from },
  ]).unfinished.size
}
END
stet prove --thorough
