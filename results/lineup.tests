import ../sequence { Step, starting_at }

data Token {}

Token is State {
  Label = Int
  fn key(self) -> Bool { true }
  fn group(self) -> Bool { true }
}

type Few = Int where 0 <= it < 3

data Entrant { score: Few, first_at: Few, is_late: Bool }

test "finalists go by score, then by their key's first finish, and then by their own" (
  entrants: List<Entrant>,
) {
  var early = List<Finalist<Token>>(), late = List<Finalist<Token>>()
  for at, Entrant { score, first_at, is_late } in entrants {
    sequence = starting_at(Token {}).followed_by(Step { label: 0, score }, Token {}, score)
    finalist = Finalist { sequence, first_at, at }
    if is_late { late.push(finalist) } else { early.push(finalist) }
  }

  expected = (early + late).sorted_by(one => (-one.score(), one.first_at, one.at))
  var lineup = Lineup.of(early)
  for finalist in late { lineup.add(finalist) }
  for finalist in expected { expect lineup.next()?.at == finalist.at }
  expect lineup.next() is none
}
