// A card only has a meaning in its own deck.
import showdown { Card, Deal, Deck, Rules, Table }
import ../poker

// Each of the five calls has to refuse a full hand.
fn expect_refused(table: Table, hand: [Card]) {
  expect table.strength(hand) fails :from_another_deck
  expect table.strengths(hand) fails :from_another_deck
  expect table.best_selection(hand) fails :from_another_deck
  expect_deal_refused(table, Deal { hands: [hand], board_size: 0 })
}

fn expect_deal_refused(table: Table, deal: Deal) {
  expect table.shares(deal) fails :from_another_deck
  expect table.deal_count(deal) fails :from_another_deck
}

test "poker of 52 cards and of 36 refuse each other's cards" {
  usual = poker.rules(5)
  ranks = usual.deck.ranks[4..]
  full = showdown.compile(usual)
  short = showdown.compile(Rules {
    ..usual,
    deck: Deck { ..usual.deck, ranks },
    run_order: ["A"] + ranks,
  })

  expect_refused(full, short.cards("Ac Ad Ah As Kc"))
  expect_refused(short, full.cards("2c 3c 4c 5c 6c"))

  hands = [full.cards("Ac Ad"), full.cards("Kh Ks")]
  expect_deal_refused(full, Deal { hands, board_size: 3, dead: short.cards("6c") })
}

test "cards work in any table of their deck, whatever its hands and copies" {
  five = showdown.compile(poker.rules(5))
  var rules = poker.rules(each(5, 7))
  rules.deck.copies = if rules.hand_size == 5 { 2 } else { 1 }
  table = showdown.compile(rules)

  names = "Ac Ad Ah As Kc 2d 3h"
  hand = five.cards(names)[..rules.hand_size]
  expect table.strength(hand) == table.strength(table.cards(names)[..rules.hand_size])
  expect table.best_selection(hand)?.combination == "four of a kind"
}
