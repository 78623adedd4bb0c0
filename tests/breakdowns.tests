import showdown { Deal, DealError, PlayerWinnings, Rules, Winnings }
import ../poker
import ../test/common/random_deals { DealLimits, random_deal }
import ../test/common/samples { pairs_only }
import ./dealers { showdowns }
import ./games { Pick }
import ./helpers { deal_of, expect_consistent, nat }

// Lists the deals, wins, ties and part of the prize, unless all four are 0.
fn listing(player: PlayerWinnings) -> Text {
  (player.combinations + [("nothing", player.nothing)])
    .map(((name, won)) => "{name} {won.deals} {won.wins} {won.ties} {won.fraction}")
    .filter(line => not line.ends_with(" 0 0 0 0"))
    .join("; ")
}

test "a showdown says what each player wins with each combination" {
  table = showdown.compile(poker.rules(7))
  deal = deal_of(table, ["Ah Kh", "As Kd", "9c 9d"], "Qh Jh 9s 2c", 5)
  breakdown = table.shares_by_combination(deal)
  expect breakdown.deal_count == 42
  expect breakdown.players.map(listing) == [
    "straight flush 1 1 0 1/42; flush 8 6 0 1/7; straight 3 0 3 1/28; pair 12 0 0 0; high card 18 0 0 0",
    "straight 4 0 3 1/28; pair 14 0 0 0; high card 24 0 0 0",
    "four of a kind 1 1 0 1/42; full house 9 9 0 3/14; three of a kind 32 22 0 11/21",
  ]

  expect table.shares(deal).shares.map(share => "{share.fraction}") == ["17/84", "1/28", "16/21"]
  for player in breakdown.players {
    expect player.combinations.map(each => each.0) == poker.combinations().map(each => each.name)
  }
}

test "short and unknown hands are dealt, and those that make nothing can tie" {
  table = showdown.compile(pairs_only())
  breakdown = table.shares_by_combination(deal_of(table, ["3r", ""], "", 0))
  expect breakdown.deal_count == 60
  expect breakdown.players.map(listing)
    == ["pair 10 10 0 1/6; nothing 50 0 44 11/30", "pair 8 6 0 1/10; nothing 52 0 44 11/30"]
}

test "in a game that has no combinations, everyone ties with nothing" {
  table = showdown.compile(Rules { ..pairs_only(), combinations: [] })
  deal = deal_of(table, ["3r", "1g", ""], "", 0)
  outcome = table.shares(deal)
  expect outcome.deal_count == 60
  expect outcome.shares.map(share => "{share.fraction} {share.wins} {share.ties}")
    == ["1/3 0 60", "1/3 0 60", "1/3 0 60"]
  expect table.shares_by_combination(deal).players.map(listing)
    == List.filled(3, "nothing 60 0 60 1/3")
}

test "a lone player wins every deal, even with nothing" {
  table = showdown.compile(pairs_only())
  breakdown = table.shares_by_combination(deal_of(table, [""], "", each(0, 1, 2)))
  expect breakdown.players[0].nothing.wins == breakdown.deal_count * 6 / 7
}

test "a showdown is refused where its shares are" {
  table = showdown.compile(poker.rules(5))
  stranger = showdown.compile(pairs_only()).cards("x")
  refusals: List<(Deal, DealError)> = [
    (deal_of(table, [], "", 0), :no_players),
    (deal_of(table, ["Ac"], "Kc Kd", 1), :board_too_large),
    (deal_of(table, ["Ac", "Kc Kd"], "", 4), :wrong_hand_size(6)),
    (deal_of(table, ["Ac", "Ac"], "", 4), :too_many_copies("Ac")),
    (Deal { hands: [stranger], board_size: 4 }, :from_another_deck),
    (Deal { hands: List.filled(11, []), board_size: 0 }, :too_few_cards),
    (Deal { hands: List.filled(3, []), board_size: 0 }, :too_many_deals),
  ]

  for (deal, reason) in refusals {
    expect table.shares(deal) fails reason
    expect table.shares_by_combination(deal) fails reason
  }
}

// With at most four players, every share of one deal is a whole number of twelfths.
data Count { deals: Int = 0, wins: Int = 0, ties: Int = 0, twelfths: Int = 0 }

fn expect_winnings(won: Winnings, count: Count, deal_count: Int) {
  expect (won.deals, won.wins, won.ties) == (count.deals, count.wins, count.ties)
  common = count.twelfths.gcd(12 * deal_count)
  expect won.fraction.numerator == nat(count.twelfths / common)
  expect won.fraction.denominator == nat(12 * deal_count / common)
}

test "in any game, each deal counts once, under the combination that each player is shown" (
  pick: Pick,
) {
  set_time_limit(120s)
  var (rng, rules) = pick.game()
  table = showdown.compile(rules)
  (deal, undealt) = random_deal(edit rng, table, DealLimits {
    players: (1, 4),
    board_size: (0, rules.hand_size),
    spare_cards: (0, 0),
    take_backs: (0, 29),
    dead_weight: 3,
    most_ways: 300,
  }) else return

  all = showdowns(deal, undealt, rules.hand_size)
  var counts = Map<(Int, Text?), Count>()
  for hands in all {
    strengths = hands.map(hand => table.strength(hand))
    for player, hand in hands {
      edit count = counts.get_or_insert((player, table.best_selection(hand)?.combination), Count {})
      count.deals += 1
      if strengths.any(other => other > strengths[player]) { continue }
      equals = strengths.count(other => other == strengths[player])
      count.twelfths += 12 / equals
      if equals == 1 { count.wins += 1 } else { count.ties += 1 }
    }
  }

  breakdown = table.shares_by_combination(deal)
  expect breakdown.deal_count == all.size
  for at, player in breakdown.players {
    expect player.combinations.map(each => each.0) == rules.combinations.map(each => each.name)
    expect_winnings(player.nothing, counts.get((at, none)) else Count {}, all.size)
    for (name, won) in player.combinations {
      expect_winnings(won, counts.get((at, name)) else Count {}, all.size)
    }
  }

  expect_consistent(table, deal)
}
