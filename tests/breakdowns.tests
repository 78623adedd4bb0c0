import random { Rng }
import showdown { Card, Deal, DealError, PlayerWinnings, Table, Winnings }
import ../poker
import ../test/common/samples { pairs_only }
import ./games { Scale }
import ./helpers { deal_of, nat }
import ./odds { full_hands }

// Lists the deals, wins, ties and part of the prize, unless all four are 0.
fn listing(player: PlayerWinnings) -> Text {
  (player.combinations + [("nothing", player.nothing)])
    .map(((name, won)) => "{name} {won.deals} {won.wins} {won.ties} {won.fraction}")
    .filter(line => not line.ends_with(" 0 0 0 0"))
    .join("; ")
}

test "a showdown says what each player wins with each combination" {
  table = showdown.compile(poker.rules(7))
  deal = deal_of(table, ["Ah Kh", "As Kd", "9c 9d"], "Qh Jh 9s 2c", 5)
  breakdown = table.shares_by_combination(deal)
  expect breakdown.deal_count == 42
  expect breakdown.players.map(listing) == [
    "straight flush 1 1 0 1/42; flush 8 6 0 1/7; straight 3 0 3 1/28; pair 12 0 0 0; high card 18 0 0 0",
    "straight 4 0 3 1/28; pair 14 0 0 0; high card 24 0 0 0",
    "four of a kind 1 1 0 1/42; full house 9 9 0 3/14; three of a kind 32 22 0 11/21",
  ]

  expect table.shares(deal).shares.map(share => "{share.fraction}") == ["17/84", "1/28", "16/21"]
  for player in breakdown.players {
    expect player.combinations.map(each => each.0) == poker.combinations().map(each => each.name)
  }
}

test "short and unknown hands are dealt, and those that make nothing can tie" {
  table = showdown.compile(pairs_only())
  breakdown = table.shares_by_combination(deal_of(table, ["3r", ""], "", 0))
  expect breakdown.deal_count == 60
  expect breakdown.players.map(listing)
    == ["pair 10 10 0 1/6; nothing 50 0 44 11/30", "pair 8 6 0 1/10; nothing 52 0 44 11/30"]
}

test "a lone player wins every deal, even with nothing" {
  table = showdown.compile(pairs_only())
  breakdown = table.shares_by_combination(deal_of(table, [""], "", each(0, 1, 2)))
  expect breakdown.players[0].nothing.wins == breakdown.deal_count * 6 / 7
}

test "a showdown is refused where its shares are" {
  table = showdown.compile(poker.rules(5))
  stranger = showdown.compile(pairs_only()).cards("x")
  refusals: List<(Deal, DealError)> = [
    (deal_of(table, [], "", 0), :no_players),
    (deal_of(table, ["Ac"], "Kc Kd", 1), :board_too_large),
    (deal_of(table, ["Ac", "Kc Kd"], "", 4), :wrong_hand_size(6)),
    (deal_of(table, ["Ac", "Ac"], "", 4), :too_many_copies("Ac")),
    (Deal { hands: [stranger], board_size: 4 }, :from_another_deck),
    (Deal { hands: List.filled(11, []), board_size: 0 }, :too_few_cards),
    (Deal { hands: List.filled(3, []), board_size: 0 }, :too_many_deals),
  ]

  for (deal, reason) in refusals {
    expect table.shares(deal) fails reason
    expect table.shares_by_combination(deal) fails reason
  }
}

// Checks that each player's parts add up to their share, and that they end with each combination as
// often as the odds of their own cards say.
pub fn expect_consistent(table: Table, deal: Deal) {
  (breakdown, outcome) = (table.shares_by_combination(deal), table.shares(deal))
  expect (breakdown.deal_count, breakdown.players.size) == (outcome.deal_count, deal.hands.size)
  for at, player in breakdown.players {
    parts = player.combinations.map(each => each.1) + [player.nothing]
    share = outcome.shares[at]
    expect (parts.sum(part => part.wins), parts.sum(part => part.ties)) == (share.wins, share.ties)

    var sum = nat(0), unit = nat(1)
    for part in parts {
      sum = sum.mul(part.fraction.denominator).add(part.fraction.numerator.mul(unit))
      unit = unit.mul(part.fraction.denominator)
    }

    expect sum.mul(share.fraction.denominator) == share.fraction.numerator.mul(unit)

    others = (deal.hands[..at] + deal.hands[at + 1..]).flatten()
    odds = table.odds(deal.hands[at] + deal.board, deal.dead + others)
    for position, chance in odds.combinations.map(each => each.1) + [odds.nothing] {
      expect i128(parts[position].deals) * odds.way_count == i128(chance.count) * outcome.deal_count
    }
  }
}

fn without(cards: [Card], taken: [Card]) -> List<Card> {
  var left = copy cards
  for card in taken {
    _ = left.remove(left.find(card) else panic("it's one of the cards"))
  }

  left
}

// Lists the players' full hands in each way to deal the physical cards.
fn showdowns(deal: Deal, undealt: [Card], hand_size: Int) -> List<List<List<Card>>> {
  if deal.board.size < deal.board_size {
    return full_hands(deal.board, undealt, deal.board_size).flat_map(board => {
      showdowns(Deal { ..deal, board }, without(undealt, board[deal.board.size..]), hand_size)
    })
  }

  first = deal.hands.first() else return [[]]
  full_hands(first + deal.board, undealt, hand_size).flat_map(hand => {
    left = without(undealt, hand[first.size + deal.board_size..])
    showdowns(Deal { ..deal, hands: deal.hands[1..] }, left, hand_size).map(rest => [hand] + rest)
  })
}

// Deals everything, and then takes cards back while there are few enough ways to deal them.
fn random_deal(edit rng: Rng, table: Table, players: Int, board_size: Int) -> (Deal, List<Card>) {
  var dead = table.deck(), undealt = List<Card>()
  rng.shuffle(edit dead)
  hands = List.filled_by(players, _ => dead.split_off(dead.size - (table.hand_size() - board_size)))
  var deal = Deal { hands, board: dead.split_off(dead.size - board_size), board_size, dead }
  for _ in 0..rng.below(30) {
    var wider = copy deal
    holder = rng.below(players + 4)
    edit cards = if holder < players {
      wider.hands[holder]
    } else if holder == players {
      wider.board
    } else {
      wider.dead
    }

    card = cards.pop() else continue
    if table.deal_count(wider) > 300 { continue }
    deal = wider
    undealt.push(card)
  }

  (deal, undealt)
}

// With at most four players, every share of one deal is a whole number of twelfths.
data Count { deals: Int = 0, wins: Int = 0, ties: Int = 0, twelfths: Int = 0 }

fn expect_winnings(won: Winnings, count: Count, deal_count: Int) {
  expect (won.deals, won.wins, won.ties) == (count.deals, count.wins, count.ties)
  common = count.twelfths.gcd(12 * deal_count)
  expect won.fraction.numerator == nat(count.twelfths / common)
  expect won.fraction.denominator == nat(12 * deal_count / common)
}

test "in any game, each deal counts once, under the combination that each player is shown" (
  seed: u32,
  is_like_poker: Bool,
) {
  set_time_limit(120s)
  var rng = random.new(seed)
  rules = games.random_game(edit rng, each(Scale.all), is_like_poker)
  table = showdown.compile(rules)
  (players, board_size) = (1 + rng.below(4), rng.below(rules.hand_size + 1))
  if table.deck().size < board_size + players * (rules.hand_size - board_size) { return }

  (deal, undealt) = random_deal(edit rng, table, players, board_size)
  all = showdowns(deal, undealt, rules.hand_size)
  var counts = Map<(Int, Text?), Count>()
  for hands in all {
    strengths = hands.map(hand => table.strength(hand))
    for player, hand in hands {
      edit count = counts.get_or_insert((player, table.best_selection(hand)?.combination), Count {})
      count.deals += 1
      if strengths.any(other => other > strengths[player]) { continue }
      equals = strengths.count(other => other == strengths[player])
      count.twelfths += 12 / equals
      if equals == 1 { count.wins += 1 } else { count.ties += 1 }
    }
  }

  breakdown = table.shares_by_combination(deal)
  expect breakdown.deal_count == all.size
  for at, player in breakdown.players {
    expect player.combinations.map(each => each.0) == rules.combinations.map(each => each.name)
    expect_winnings(player.nothing, counts.get((at, none)) else Count {}, all.size)
    for (name, won) in player.combinations {
      expect_winnings(won, counts.get((at, name)) else Count {}, all.size)
    }
  }

  expect_consistent(table, deal)
}
