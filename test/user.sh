#!/bin/sh
# Uses the package from a project of its own, as the README says to. A user's claims are proved
# through the package's, for the user's own types, so that can break while the package's proofs pass.
set -eu

. test/support/new_user.sh

# Each example can be released, and prints what the README says. The claims below build on the first.
for example in 3 2 1; do
  readme_block stet $example > src/main.stet
  stet release
  readme_block text $example > "$work/expected"
  out/main | diff "$work/expected" -
done

cat >> src/main.stet <<'END'

pub fn numbers_left(value: Int) -> Int {
  claim if succeeds { result <= 12 }

  beam.search(Number { value }, Limits { width: 12, per_group: 8 }, 30, moves).unfinished.size
}

pub fn results_kept(value: Int) -> Int {
  claim if succeeds { result <= 5 }

  few = beam.ResultLimits { total: 5, per_group: 2 }
  beam.search(Number { value }, Limits { width: 12, per_group: 8 }, 30, moves, few).finished.size
}

// A search only has sequences of fewer steps left over if it's given a number that's enough.
pub fn steps_taken(value: Int, enough: beam.Limit?) -> Int {
  claim if succeeds { result <= 30 and (result == 30 or enough is not none) }

  limits = Limits { width: 12, per_group: 8 }
  beam.search(Number { value }, limits, 30, moves, enough: enough).unfinished.last()?.size else 30
}

// A definition that was renamed keeps its earlier name too, for the claims that have it.
pub proof fn a_beam_with_room_outranks_nothing(limits: Limits, reached: Number, outlook: Int) {
  claim not beam.is_outranked([], limits, reached, outlook)
}
END
stet prove --thorough
