import random
import showdown { Card, Copies, Deck, Rules, State, Strength, Table }
import ../poker
import ./games

// Lists the strength that each sequence of further cards leads to.
fn future(table: Table, state: State, cards: [Card]) -> List<Strength> {
  if state.missing == 0 { return [state.strength()] }
  cards.flat_map(card => future(table, table.add(state, card), cards))
}

fn orders(suits: [Text]) -> List<List<Text>> {
  if suits.is_empty() { return [[]] }
  suits.flat_map(first => orders(suits.filter(suit => suit != first)).map(rest => [first] + rest))
}

// Lists each card once, with the suits in this order.
fn cards_in_order(table: Table, deck: Deck, suits: [Text]) -> List<Card> {
  names = suits.flat_map(suit => deck.ranks.map(rank => rank + suit)) + deck.jokers
  names.map(name => table.card(name))
}

test "in any game, there's one row for each future, up to renaming the suits" (seed: u32) {
  var rng = random.new(seed), rules = games.random_rules(edit rng)
  rules.deck.exceptions = []  // A card that's left out has no name to look it up by.
  table = showdown.compile(rules)
  decks = orders(rules.deck.suits).map(suits => cards_in_order(table, rules.deck, suits))
  if decks[0].size.pow(rules.hand_size) > 5000 { return }

  var states: List<State> = [table.start()], future_count = 0
  for _ in 0..rules.hand_size {
    futures = states.map(state => decks.map(cards => future(table, state, cards)).sorted()[0])
    future_count += Set.of(futures).size
    states = states.flat_map(state => decks[0].map(card => table.add(state, card)))
  }

  expect table.row_count() == future_count
}

fn five_card_poker(ranks: [Text], exceptions: [(Text, Copies)] = []) -> Table {
  deck = Deck { ranks, suits: ["c", "d", "h", "s"], exceptions }
  showdown.compile(Rules { deck, hand_size: 5, combinations: poker.combinations() })
}

test "leaving a card out of the deck doesn't make the table larger" {
  ranks: List<Text> = ["8", "9", "T", "J", "Q", "K", "A"]
  expect five_card_poker(ranks, [("8c", 0)]).byte_count() == five_card_poker(ranks).byte_count()
}

test "a game that ignores suits takes no more room for having them" {
  pairs = poker.high("pair", [showdown.Part.of_a_kind(2)])
  deck = Deck { ranks: ["1", "2", "3"], suits: ["a", "b", "c"] }
  table = showdown.compile(Rules { deck, hand_size: 2, combinations: [pairs] })

  // There's a row for no cards and for each rank, of three one-byte entries, and then the padding.
  expect table.row_count() == 4 and table.byte_count() == 4 * 3 + 7
}
