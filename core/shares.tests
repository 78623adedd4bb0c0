import showdown
import ../test/common/random_deals { DealLimits, random_deal }
import ../tests/dealers { plain_shares }
import ../tests/games { Pick }
import ./last_hand { Method }
import ./tactics { Tactic }

test "each method gets the plain dealer's shares, whichever hand is left until last" (pick: Pick) {
  set_time_limit(120s)
  var (rng, rules, table) = pick.playable_game() else return
  (deal, undealt) = random_deal(edit rng, table, DealLimits {
    players: (1, 3),
    board_size: (0, rules.hand_size - 1),
    spare_cards: (0, 8),
    take_backs: (1, 12),
    most_ways: 3000,
  }) else return

  expected = plain_shares(table, deal, undealt)
  machine = showdown.machine_of(table)
  strength_count = showdown.strength_count_of(table)
  plan = Plan(deal, Catalog(rules.deck), rules.hand_size)
  needs = deal.hands.map(hand => rules.hand_size - deal.board_size - hand.size)
  for last, needed in needs {
    for method in Method.all {
      if needed == 0 or (method == :by_pairs and (needed != 2 or needs.sum() == 2)) { continue }
      dealer = Dealer(deal, plan, machine, strength_count, _ => Tactic { last, method })
      expect share_out(dealer, machine, strength_count).shares() == expected
    }
  }
}
