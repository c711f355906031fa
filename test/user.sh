#!/bin/sh
# Uses the package from a project of its own, as the README says to. A user's claims are proved
# through the package's, for the user's own types, so that can break while the package's proofs pass.
set -eu

package=$PWD
work=$(mktemp -d)
trap 'rm -rf "$work"' EXIT

# Prints a block of the README, given its language and its position among those in that language.
readme_block() {
  awk -v fence="\`\`\`$1" -v wanted="$2" '
    /^```/ { is_inside = $0 == fence && ++seen == wanted; next }
    is_inside
  ' "$package/README.md"
}

stet new "$work/user" tool empty
cd "$work/user"
rm -f src/*.tests
stet add "$package" local/beam

# Each example can be released, and prints what the README says. The claims below build on the first.
for example in 2 1; do
  readme_block stet $example > src/main.stet
  stet release
  readme_block text $example > "$work/expected"
  out/main | diff "$work/expected" -
done

cat >> src/main.stet <<'END'

pub fn numbers_left(value: Int) -> Int {
  claim if succeeds { result <= 12 }

  beam.search(Number { value }, Limits { width: 12, per_group: 8 }, 30, moves).unfinished.size
}

pub fn results_kept(value: Int) -> Int {
  claim if succeeds { result <= 5 }

  few = beam.ResultLimits { total: 5, per_group: 2 }
  beam.search(Number { value }, Limits { width: 12, per_group: 8 }, 30, moves, few).finished.size
}

// A state of a recursive type has infinitely many values, which not every definition can allow for.
type Tree = leaf | branch(List<Tree>)

data Plant { height: Int, tree: Tree }

Plant is State {
  Label = Int
  fn key(self) -> Int { @height }
  fn group(self) -> Int { @height % 3 }
}

pub fn plants_left(height: Int) -> Int {
  claim if succeeds { result <= 4 }

  outcome = beam.search(Plant { height, tree: :leaf }, Limits { width: 4, per_group: 2 }, 9, plant => [
    Extension { label: 0, score: 1, state: Plant { ..plant, tree: :branch([plant.tree]) } },
  ])

  outcome.unfinished.size
}

// A plain beam search has no use for groups, so all its states are in one.
data Cell { at: Int }

Cell is State {
  Label = Int
  fn key(self) -> Int { @at }
  fn group(self) -> Bool { true }
}

pub fn cells_left(cell: Cell) -> Int {
  claim if succeeds { result <= 3 }

  beam.search(cell, Limits { width: 3, per_group: 3 }, 5, from => [
    Extension { label: 0, score: 1, state: from },
  ]).unfinished.size
}
END
stet prove --thorough
