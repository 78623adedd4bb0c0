// Small helpers for both the scripts in test/ and the tests in tests/.
import random { Rng }
import showdown { Card, State, Table }

// A script has no `expect`, so it fails by this.
pub fn check(what: Str, found: Str, expected: Str) {
  if found != expected { panic("{what}: found {found}, but expected {expected}") }
}

// Lists every order of the items, starting with their own.
// allow(may-not-terminate): each deeper call has one item fewer.
pub fn orders<T: Copy + Owned>(items: [T]) -> List<List<T>> {
  if items.is_empty() { return [[]] }

  var all = List<List<T>>()
  for at, item in items {
    for rest in orders(items[..at] + items[at + 1..]) { all.push([item] + rest) }
  }

  all
}

// Looks the cards up one at a time, in the order that they're given.
pub fn state_after(table: Table, cards: [Card]) -> State {
  var state = table.start()
  for card in cards { state = table.add(state, card) }
  state
}

pub fn between(edit rng: Rng, limits: (Int, Int)) -> Int {
  (least, most) = limits
  least + rng.below(most - least + 1)
}
