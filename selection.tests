data Token { id: Int, family: Int }

Token is State {
  Label = Int
  fn key(self) -> Int { @id }
  fn group(self) -> Int { @family }
}

// Selects among (key, group, score) triples, each of which is labeled with its position.
fn select_among(
  offers: [(Int, Int, Int)],
  width: Limit,
  per_group: Limit,
) -> Selection<Candidate<Token>> {
  var candidates = List<Candidate<Token>>()
  for label, (id, family, score) in offers {
    candidates.push(Candidate {
      parent: 0,
      label,
      state: Token { id, family },
      score,
      outlook: score,
    })
  }

  select(candidates, Limits { width, per_group })
}

fn positions(selection: Selection<Candidate<Token>>) -> List<Int> {
  selection.survivors.map(survivor => survivor.label)
}

test "the best survive, and a tie goes to the earlier one" {
  selection = select_among([(1, 0, 5), (2, 0, 9), (3, 0, 5), (4, 0, 1)], 2, 2)
  expect positions(selection) == [1, 0]
  expect selection.dropped == Dropped { by_width: 2 }
}

test "a duplicate is merged and not dropped, even once the beam is full" {
  selection = select_among([(1, 0, 5), (1, 0, 9), (2, 0, 4), (2, 0, 3)], 2, 2)
  expect positions(selection) == [1, 2]
  expect selection.merged == 2 and selection.dropped.total() == 0
}

test "a full group leaves room for a worse candidate from another" {
  selection = select_among([(1, 0, 9), (2, 0, 8), (3, 0, 7), (4, 1, 1)], 3, 2)
  expect positions(selection) == [0, 1, 3]
  expect selection.dropped == Dropped { by_group: 1 }
}

test "a candidate isn't merged into one that is then dropped" {
  // Key 2 is best in group 0, which is full. In group 1 it mustn't give way to key 3.
  selection = select_among([(1, 0, 9), (2, 0, 8), (2, 1, 7), (3, 1, 1)], 3, 1)
  expect positions(selection) == [0, 2]
  expect selection.merged == 0 and selection.dropped == Dropped { by_group: 2 }
}

test "a candidate that's dropped stays a drop, even if its equal then survives in another group" {
  dropped_first = select_among([(1, 0, 9), (2, 0, 8), (2, 1, 8)], 3, 1)
  expect positions(dropped_first) == [0, 2]
  expect dropped_first.merged == 0 and dropped_first.dropped == Dropped { by_group: 1 }

  kept_first = select_among([(1, 0, 9), (2, 1, 8), (2, 0, 8)], 3, 1)
  expect positions(kept_first) == [0, 1]
  expect kept_first.merged == 1 and kept_first.dropped.total() == 0
}

test "the extreme scores are ranked like any others" {
  offers = [(1, 0, Int.min_value()), (2, 0, 0), (3, 0, Int.max_value()), (4, 0, -1)]
  expect positions(select_among(offers, Int.max_value(), Int.max_value())) == [2, 1, 3, 0]
}

test "there may be no candidates" {
  selection = select_among([], 1, 1)
  expect selection.survivors.is_empty() and selection.dropped.total() == 0
}
