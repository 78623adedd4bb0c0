import random
import showdown { Card, Deal, Table }
import ../test/common/random_deals { DealLimits, random_deal }
import ./games
import ./helpers { nat }

// With at most three players, every share of one deal is a whole number of sixths.
const sixths = 6

data Totals {
  deals: Int = 0,
  sixths: [Int; 3] = [0; 3],
  wins: [Int; 3] = [0; 3],
  ties: [Int; 3] = [0; 3],
}

// Deals the physical cards one at a time, in every order.
fn Totals.add_deals(edit self, table: Table, deal: Deal, undealt: [Card]) {
  short = deal.hands.find_where(hand => hand.size + deal.board_size < table.hand_size())
  if deal.board.size == deal.board_size and short is none {
    return @add_showdown(deal.hands.map(hand => table.strength(hand + deal.board)))
  }

  for at, card in undealt {
    var next = copy deal
    if short is some(player) { next.hands[player].push(card) } else { next.board.push(card) }
    @add_deals(table, next, undealt[..at] + undealt[at + 1..])
  }
}

fn Totals.add_showdown(edit self, strengths: [u32]) {
  @deals += 1
  for player, strength in strengths {
    if strengths.any(other => other > strength) { continue }
    equals = strengths.count(other => other == strength)
    @sixths[player] += sixths / equals
    if equals == 1 { @wins[player] += 1 } else { @ties[player] += 1 }
  }
}

fn factorial(n: Int) -> Int {
  if n == 0 { 1 } else { n * factorial(n - 1) }
}

test "in any game, shares are those of dealing every card in turn" (seed: u32) {
  var rng = random.new(seed)
  table = showdown.compile(games.random_rules(edit rng))
  (deal, undealt) = random_deal(edit rng, table, DealLimits {
    players: (1, 3),
    board_size: (0, table.hand_size()),
    spare_cards: (0, 4),
    take_backs: (0, 4),
  }) else return

  var totals = Totals {}, orders = factorial(deal.board_size - deal.board.size)
  totals.add_deals(table, deal, undealt)
  for hand in deal.hands {
    orders *= factorial(table.hand_size() - deal.board_size - hand.size)
  }

  outcome = table.shares(deal)
  expect outcome.deal_count * orders == totals.deals
    and table.deal_count(deal) == outcome.deal_count
  expect outcome.shares.size == deal.hands.size
  for player, share in outcome.shares {
    expect (share.wins * orders, share.ties * orders) == (totals.wins[player], totals.ties[player])
    common = totals.sixths[player].gcd(sixths * totals.deals)
    expect share.fraction.numerator == nat(totals.sixths[player] / common)
    expect share.fraction.denominator == nat(sixths * totals.deals / common)
  }
}
