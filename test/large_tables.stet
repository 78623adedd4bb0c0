// Checks tables of real size against each other, and by each kind of lookup.
import random
import showdown { Card, Deck, Rules }
import ../poker
import ./common/samples { with_colors, with_joker }
import ./common/tools { state_after }

fn main() {
  check_best_five_of_seven(five_suits_and_a_joker())

  // These tables are too large for the cache and have no suitless start, so they sort each hand
  // of up to eight cards.
  check_best_five_of_seven(with_colors(poker.rules(7)))
  check_every_lookup(with_colors(Rules { ..poker.rules(8), deck: short_deck(), run_order: none }))
  check_every_lookup(with_colors(Rules { ..poker.rules(9), deck: short_deck(), run_order: none }))
}

fn five_suits_and_a_joker() -> Rules {
  var rules = with_joker(poker.rules(7))
  rules.deck.suits.push("x")
  rules
}

fn short_deck() -> Deck {
  Deck { ranks: ["7", "8", "9", "T", "J", "Q", "K", "A"], suits: ["c", "d", "h", "s"] }
}

// Each way to look up a hand deals its cards in its own order.
fn check_every_lookup(rules: Rules) {
  table = showdown.compile(rules)
  if table.byte_count() <= 4 << 20 { panic("the table fits in the cache") }

  var rng = random.new(1)
  cards = table.deck()
  for _ in 0..100_000 {
    hand = rng.sample(cards, table.hand_size())
    state = state_after(table, hand)
    if table.strength(hand) != state.strength() or table.strengths(hand) != [state.strength()] {
      panic("{hand.map(card => table.name(card))} has two strengths")
    }
  }
}

// This deals each hand in a random order.
fn check_best_five_of_seven(rules: Rules) {
  (seven, five) = (showdown.compile(rules), showdown.compile(Rules { ..rules, hand_size: 5 }))

  var rng = random.new(1)
  cards = seven.deck()
  for _ in 0..300_000 {
    hand = rng.sample(cards, 7)
    var fives = List<Card>()
    for second in 0..7 {
      for first in 0..second {
        fives.append(hand[..first] + hand[first + 1..second] + hand[second + 1..])
      }
    }

    if five.strengths(fives).max() != seven.strength(hand) {
      panic("{hand.map(card => seven.name(card))} isn't as strong as its best five cards")
    }
  }
}
