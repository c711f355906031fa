#!/bin/sh
# Checks that a user can prove how long the sequences of the README's first example are, even if its
# moves edit something or use a port. It takes over a minute, so the gate leaves it out, and only
# proves the same for proved.stet's types. After changing a proof, run it from the package's folder.
set -eu

. test/support/new_user.sh

readme_block stet 1 > src/main.stet
cat >> src/main.stet <<'END'

const roomy = Limits { width: 12, per_group: 8 }

pub fn steps_with_a_cache(value: Int) -> (Int, Int) {
  claim if succeeds { result.0 <= 30 and result.1 <= 30 }

  var cache = Map<Int, List<Extension<Number>>>()
  outcome = beam.search(Number { value }, roomy, 30, from => {
    cache.get_or_insert_by(from.value, () => moves(from))
  })

  (outcome.finished.first()?.size else 0, outcome.unfinished.first()?.size else 0)
}

// The prover treats a port in a function that the moves call differently from one in a closure.
fn timely_moves(from: Number, deadline: Moment) -> List<Extension<Number>> {
  if Clock.now() < deadline { moves(from) } else { [] }
}

pub fn steps_by_the_clock(value: Int, deadline: Moment) -> (Int, Int) {
  claim if succeeds { result.0 <= 30 and result.1 <= 30 }

  outcome = beam.search(Number { value }, roomy, 30, from => timely_moves(from, deadline))
  (outcome.finished.first()?.size else 0, outcome.unfinished.first()?.size else 0)
}
END
stet prove --thorough
