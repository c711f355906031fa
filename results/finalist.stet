// A sequence that competes for a place among limited results, and the order in which those go.

import ../selection { Contender, rank_of }
import ../sequence { Sequence }
import ../state { State }

// A finished sequence. Those are numbered in the order in which they finish: `at` is this one's
// number, and `first_at` is that of the one which gave its key a place in that order.
pub data Finalist<S: State> { sequence: Sequence<S>, first_at: Size, at: Size }

pub Finalist<S: State> is Contender {
  fn key(self) -> S.Identity { @sequence.state.key() }
  fn group(self) -> S.Group { @sequence.state.group() }
  fn score(self) -> Int { @sequence.score }
  fn outlook(self) -> Int { @sequence.score }
}

// The better score goes first, then the key that first finished, and then the earlier sequence.
pub fn precedes<S: State>(one: Finalist<S>, other: Finalist<S>) -> Bool {
  one.score() > other.score()
    or (one.score() == other.score()
      and (one.first_at < other.first_at or (one.first_at == other.first_at and one.at < other.at)))
}

// The same order, among finalists whose keys are different.
pub type Rank = (Int, Int)

pub fn Finalist.rank(self) -> Rank { (rank_of(@score()), @first_at) }

// Claims about finalists are written in terms of these definitions.

pub spec fn is_among<S: State>(finalist: Finalist<S>, finalists: [Finalist<S>]) -> Bool {
  any other in finalists { identical(other, finalist) }
}

pub spec fn listed<S: State>(finalist: Finalist<S>?) -> [Finalist<S>] {
  if finalist is some(one) { [one] } else { [] }
}

// It precedes the other, and not just by having finished earlier with the same key.
pub spec fn outranks<S: State>(one: Finalist<S>, other: Finalist<S>) -> Bool {
  one.score() > other.score() or (one.score() == other.score() and one.first_at < other.first_at)
}
