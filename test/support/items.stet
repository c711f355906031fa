// The state that the timed scripts search over.

import beam { Extension, State }

pub data Item { number: Int, family: Int = 0 }

pub Item is State {
  Label = Int
  fn key(self) -> Int { @number }
  fn group(self) -> Int { @family }
}

pub const start = Item { number: 0 }

pub fn going_on(number: Int) -> Extension<Item> {
  Extension { label: 0, score: 0, state: Item { number } }
}

pub fn finishing(number: Int, family: Int, score: Int) -> Extension<Item> {
  Extension { label: 0, score, state: Item { number, family }, is_finished: true }
}
