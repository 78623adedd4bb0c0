// Says what each player wins with each combination, over every way to deal the rest of the cards.
import ./cards { Catalog }
import ./dealer { Dealer, Judge }
import ./deals { Deal, Plan }
import ./endings { Endings }
import ./ledger { Ledger, Winnings }
import ./machine { Machine, Strength }
import ./selections { Selector }

pub data Breakdown {
  // How many ways there are to finish the deal, counting each copy of a card as a card of its own.
  deal_count: Int,
  // In the order of the hands.
  players: List<PlayerWinnings>,
}

// These add up to the player's share, wins and ties.
pub data PlayerWinnings {
  // Each combination's name, in the rules' order, with what it wins where it's the player's best.
  combinations: List<(Text, Winnings)>,
  // The same for the deals in which the player makes no combination.
  nothing: Winnings,
}

// Enters each deal in a ledger.
data Clerk { ledger: Ledger, positions: [u32], strengths: List<Strength>, last_hand: Endings }

Clerk is Judge {
  inline fn see_board(edit self, _machine: Machine, _dealer: Dealer) {}

  fn finish_deal(edit self, machine: Machine, dealer: Dealer, ways: Int) {
    for player, state in dealer.states {
      if state.missing == 0 { @strengths[player] = state.strength() }
    }

    last = dealer.last_player() else return @ledger.record(@positions, @strengths, ways)
    @last_hand.count(machine, dealer.states[last], dealer.piles, _ => {})
    for strength in @last_hand.strengths() {
      @strengths[last] = strength
      @ledger.record(@positions, @strengths, ways * @last_hand.ways_to(strength))
    }
  }
}

pub fn play_out(deal: Deal, catalog: Catalog, machine: Machine, selector: Selector) -> Breakdown {
  claim succeeds == deals.can_be_counted(deal, catalog, machine.hand_size)
  claim if succeeds {
    result.deal_count == deals.ways_to_finish(deal, catalog, machine.hand_size)
  }

  plan = Plan(deal, catalog, machine.hand_size)
  (deal_count, strength_count) = (plan.deal_count, selector.strength_count())
  dealer = Dealer(deal, plan, machine, strength_count, situation => situation.quickest_by_state())

  names = selector.combinations[..]
  var total = Ledger(deal.hands.size, names.size)
  clerk = Clerk {
    ledger: total,
    positions: selector.positions,
    strengths: List.filled(deal.hands.size, 0),
    last_hand: Endings(machine, strength_count),
  }

  for part in dealer.deal_all(machine, clerk, (take done) => take done.ledger) { total.add(part) }

  // The dealer's loops aren't proved, and the winnings of the wrong deals would look as good as
  // any.
  if total.deal_count() != deal_count { panic("each deal is counted once") }
  Breakdown { deal_count, players: by_player(total.winnings(), names) }
}

fn by_player(accounts: [Winnings], names: [Text]) -> List<PlayerWinnings> {
  accounts.chunks(names.size + 1).map(own => PlayerWinnings {
    combinations: List.filled_by(names.size, at => (names[at], own[at])),
    nothing: own[names.size],
  })
}
