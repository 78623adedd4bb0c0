// A deal that takes nearly all of a deck has far fewer ways than half of it does. That's too many
// to deal one by one, so these are compared with a formula.
import big { Nat }
import random
import showdown { Deal, Deck, Part, Rules }
import ../poker
import ./helpers { expect_consistent, nat }

fn factorial(number: Int) -> Nat {
  var product = nat(1)
  for factor in 1..=number { product = product.mul(nat(factor)) }
  product
}

// How many ways there are to deal groups of these sizes from this many cards.
fn ways(sizes: [Int], cards: Int) -> Nat {
  if sizes.sum() > cards { return nat(0) }

  var orders = factorial(cards - sizes.sum())
  for size in sizes { orders = orders.mul(factorial(size)) }
  factorial(cards).div_rem(orders)?.quotient else panic("a factorial isn't 0")
}

test "any deal of up to 2^56 ways is counted, however little of the deck it leaves" (seed: u32) {
  set_time_limit(120s)
  var rng = random.new(seed)
  (players, hand_size) = (1 + rng.below(3), 1 + rng.below(64))
  own_size = [0, min(hand_size, 2), hand_size, rng.below(hand_size + 1)][rng.below(4)]
  board_size = hand_size - own_size
  cards = board_size + players * own_size + rng.below(3) * rng.below(10)
  highs = rng.below(cards + 1)
  table = showdown.compile(Rules {
    deck: Deck { ranks: ["L", "H"], suits: [""], exceptions: [("L", cards - highs), ("H", highs)] },
    hand_size,
    combinations: [poker.high("high card", [Part.singles(1)])],
  })

  deal = Deal { hands: List.filled(players, []), board_size }
  sizes = [board_size] + List.filled(players, own_size)
  all = ways(sizes, cards)
  if all.compare(nat(1 << 56)) > 0 {
    expect table.shares(deal) fails :too_many_deals
    expect table.shares_by_combination(deal) fails :too_many_deals
    return
  }

  outcome = table.shares(deal)
  expect nat(outcome.deal_count) == all and table.deal_count(deal) == outcome.deal_count
  expect_consistent(table, deal)

  // A player whose cards are all low loses, unless everyone's are.
  lows = ways(sizes[..2], cards - highs).mul(ways(sizes[2..], cards - hand_size))
  for share in outcome.shares {
    expect nat(share.wins + share.ties).add(lows) == all.add(ways(sizes, cards - highs))
  }
}

test "a hand's odds are counted too, however little of the deck it leaves" (seed: u32) {
  set_time_limit(120s)
  var rng = random.new(seed)
  hand_size = 1 + rng.below(64)
  cards = hand_size + rng.below(3) * rng.below(10)
  highs = rng.below(cards + 1)

  // Each rank is one pile, or has a pile for each card.
  var deck = Deck {
    ranks: ["L", "H"],
    suits: [""],
    exceptions: [("L", cards - highs), ("H", highs)],
  }

  if cards <= 64 and rng.chance(0.5) {
    deck.suits = List.filled_by(cards, suit => "{suit}")
    deck.exceptions =
      List.filled_by(cards, suit => (if suit < highs { "L{suit}" } else { "H{suit}" }, 0))
  }

  high = Part { ..Part.singles(1), ranks: :only(["H"]) }
  table = showdown.compile(Rules { deck, hand_size, combinations: [poker.high("high", [high])] })
  all = ways([hand_size], cards)
  if all.compare(nat(1 << 56)) > 0 {
    expect table.odds([]) fails :too_many_deals
    return
  }

  odds = table.odds([])
  expect nat(odds.way_count) == all and nat(odds.nothing.count) == ways([hand_size], cards - highs)
}
