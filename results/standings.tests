import ../sequence { Step, starting_at }

// These are all small, so that keys, groups and scores often coincide.
type Id = Int where 0 <= it < 8
type Few = Int where 1 <= it <= 3

data Token { id: Id, family: Few }

Token is State {
  Label = Int
  fn key(self) -> Id { @id }
  fn group(self) -> Few { @family }
}

// It takes the place of any member with its key, or else only removes that.
data Change { token: Token, score: Few, only_removes: Bool }

fn finalist_of(token: Token, score: Few, at: Size) -> Finalist<Token> {
  sequence = starting_at(token).followed_by(Step { label: 0, score }, token, score)
  Finalist { sequence, first_at: at, at }
}

fn number_of(finalist: read Finalist<Token>?) -> Size? { finalist?.at }

test "standings agree with a sorted list" (changes: List<Change>, total: Few, per_group: Few) {
  room = Limits { width: total + 2, per_group }
  var real = Standings<Token>.new(), model = List<Finalist<Token>>()
  for at, Change { token, score, only_removes } in changes {
    expected = number_of(model.first_where(member => member.key() == token.id))
    expect number_of(real.get(token.id)) == expected and real.remove(token.id)?.at == expected
    model.retain(member => member.key() != token.id)
    if not only_removes {
      real.add(finalist_of(token, score, at))
      model.push(finalist_of(token, score, at))
      model.sort_by(member => -member.score())
    }

    expect number_of(real.best()) == number_of(model.first())
    for family in 1..=3 {
      kin = model.filter(member => member.group() == family)
      full = if kin.size >= per_group { kin } else if model.size >= room.width { model } else { [] }
      var roomier = copy real
      expect roomier.make_room(family, room)?.at == number_of(full.last())
      latest = finalist_of(Token { id: 0, family }, score, at + 1)
      expect real.has_no_room_for(latest, room)
        == (full.last() is some(worst) and worst.score() >= score)
    }
  }

  numbers = model.map(member => member.at).sorted()
  expect real.list().map(member => member.at).sorted() == numbers
  expect real.into_list().map(member => member.at).sorted() == numbers
}
