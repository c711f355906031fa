#!/bin/sh
# Uses the package from a project of its own, as the README says to. A user's claims are proved
# through the package's, for the user's own types, so that can break while the package's proofs pass.
set -eu

package=$PWD
work=$(mktemp -d)
trap 'rm -rf "$work"' EXIT

readme_block() {
  sed -n "/^\`\`\`$1\$/,/^\`\`\`\$/p" "$package/README.md" | sed '1d;$d'
}

stet new "$work/user" tool empty
cd "$work/user"
rm -f src/*.tests
readme_block stet > src/main.stet
stet add "$package" local/beam

# The example can be released, and prints what the README says.
stet release
readme_block text > "$work/expected"
out/main | diff "$work/expected" -

cat >> src/main.stet <<'END'

pub fn numbers_left(value: Int) -> Int {
  claim if succeeds { result <= 12 }

  beam.search(Number { value }, Limits { width: 12, per_group: 8 }, 30, moves).unfinished.size
}
END
stet prove --thorough
