// A card only has a meaning in its own deck.
import random { Rng }
import showdown { Card, Deal, Deck, Rules, Table }
import ../poker
import ../test/common/samples { poker_with_red_joker }
import ./games { Pick }
import ./helpers { each_kind }

// Each of the five calls has to refuse a full hand.
fn expect_refused(table: Table, hand: [Card]) {
  expect table.strength(hand) fails :from_another_deck
  expect table.strengths(hand) fails :from_another_deck
  expect table.best_selection(hand) fails :from_another_deck
  expect_deal_refused(table, Deal { hands: [hand], board_size: 0 })
}

fn expect_deal_refused(table: Table, deal: Deal) {
  expect table.shares(deal) fails :from_another_deck
  expect table.deal_count(deal) fails :from_another_deck
}

test "poker of 52 cards and of 36 refuse each other's cards" {
  usual = poker.rules(5)
  ranks = usual.deck.ranks[4..]
  full = showdown.compile(usual)
  short = showdown.compile(Rules {
    ..usual,
    deck: Deck { ..usual.deck, ranks },
    run_order: ["A"] + ranks,
  })

  expect_refused(full, short.cards("Ac Ad Ah As Kc"))
  expect_refused(short, full.cards("2c 3c 4c 5c 6c"))

  hands = [full.cards("Ac Ad"), full.cards("Kh Ks")]
  expect_deal_refused(full, Deal { hands, board_size: 3, dead: short.cards("6c") })
}

test "a card from another deck is refused after a hand's size, and before too many copies" {
  table = showdown.compile(poker.rules(5))
  stranger = showdown.compile(poker_with_red_joker()).cards("2c")
  expect table.strength(table.cards("Ac Ac Kd Qh") + stranger) fails :from_another_deck
  expect table.strength(table.cards("Ac Ac Kd") + stranger) fails :wrong_hand_size(4)

  hands = [table.cards("Ac"), table.cards("Ac")]
  expect_deal_refused(table, Deal { hands, board_size: 4, dead: stranger })
}

test "cards work in any table of their deck, whatever its hands and copies" {
  five = showdown.compile(poker.rules(5))
  var rules = poker.rules(each(5, 7))
  rules.deck.copies = if rules.hand_size == 5 { 2 } else { 1 }
  table = showdown.compile(rules)

  names = "Ac Ad Ah As Kc 2d 3h"
  hand = five.cards(names)[..rules.hand_size]
  expect table.strength(hand) == table.strength(table.cards(names)[..rules.hand_size])
  expect table.best_selection(hand)?.combination == "four of a kind"
}

// Each of these makes another deck, though some leave its cards with the same numbers.
type Change = rename | reorder | add | move_a_letter | rank_to_suit

fn changed(edit rng: Rng, take deck: Deck, change: Change) -> Deck {
  if change == :rank_to_suit and deck.ranks.size > 1 {
    deck.suits.insert(0, deck.ranks.remove(deck.ranks.size - 1))
    return deck
  }

  which = rng.below(3)
  edit names = if which == 0 { deck.ranks } else if which == 1 { deck.suits } else { deck.jokers }
  match change {
    :rename if not names.is_empty() => names[rng.below(names.size)] += "?"
    :reorder if names.size > 1 => names.rotate_left(1)
    :move_a_letter if names.size > 1 => {
      names[1] = names[0] + names[1]
      names[0] = ""
    }
    else => names.push("new")
  }

  deck
}

test "in any game, one card from any other deck is refused, wherever it is" (pick: Pick) {
  set_time_limit(120s)
  var (rng, rules, table) = pick.playable_game() else return
  for change in Change.all {
    other = rng.sample(each_kind(changed(edit rng, copy rules.deck, change)), 1)
    own = rng.sample(table.deck(), rules.hand_size)
    var hand = own[1..] + other
    rng.shuffle(edit hand)
    expect_refused(table, hand)
    expect table.strengths(own + hand + own) fails :from_another_deck
    expect_deal_refused(table, Deal { hands: [[], other], board_size: 0 })
    expect_deal_refused(table, Deal { hands: [own[1..]], board: other, board_size: 1 })
    expect_deal_refused(table, Deal { hands: [own], board_size: 0, dead: other })
  }
}
