#!/bin/sh
# A user's claims are proved through the package's, afresh for the user's own types. This checks that
# they can be, for each of many kinds of state, key, group and label. It takes several minutes,
# so the gate leaves it out. After changing a proof, run it from the package's folder.
set -eu

. test/support/new_user.sh

cat > src/main.stet <<'END'
import local/beam { Extension, Limits, State }

pub type Tree = leaf | branch(List<Tree>)
pub type Side = left | right | named(Text)
pub data Unit {}

fn main() {}
END

while IFS='|' read -r name fields key_type key group_type group label_type; do
  cat >> src/main.stet <<END

pub data $name { $fields }

$name is State {
  Label = $label_type
  fn key(self) -> $key_type { $key }
  fn group(self) -> $group_type { $group }
}

pub fn search_$(echo "$name" | tr A-Z a-z)(start: $name, offered: List<Extension<$name>>) -> Bool {
  claim if succeeds { result }

  outcome = beam.search(start, Limits { width: 3, per_group: 2 }, 5, _ => offered)
  best = outcome.finished.first() else return outcome.unfinished.size <= 3
  best.steps().size == best.size
}
END
done <<'END'
Ungrouped|n: Int|Int|@n|Bool|true|Int
Zero|n: Int|Int|@n|Int|0|Text
Single|n: Int|Int|@n|Unit|Unit {}|Unit
Parity|n: Int|Int|@n|Bool|@n % 2 == 0|Bool
Alone|n: Int|Int|@n|Int|@n|Int
Same|n: Int|Bool|true|Int|@n|Int
Float|x: F64, n: Int|Int|@n|Bool|@x > 0.0|F64
Word|text: Text|Text|@text|Text|@text.first_bytes(1)|Char
Board|cells: [u8; 9]|[u8; 9]|@cells|u8|@cells[0]|(Int, Int)
Tour|seen: Set<Int>, at: Int|(List<Int>, Int)|(@seen.keys().sorted(), @at)|Int?|@seen.keys().first()|Int
Turn|side: Side, tree: Tree|Side|@side|Side|@side|Tree
Shared|world: Frozen<Map<Text, Int>>, path: List<Int>|List<Int>|@path|Int|@path.size|List<Text>
END

stet prove --thorough
