// Works out each player's share of the prize, over every way to deal the rest of the cards.
import ./boards
import ./cards { Catalog }
import ./dealer { Dealer, Judge }
import ./deals { Deal, Plan, can_be_counted, count_ways, ways_to_finish }
import ./known_hands
import ./last_hand { LastHand }
import ./machine { Machine, Strength }
import ./pot { Pot, Share, credit_for, is_unbeaten }

pub data Outcome {
  // How many ways there are to finish the deal, counting each copy of a card as a card of its own.
  deal_count: Int,
  // In the order of the hands.
  shares: List<Share>,
}

// Credits each deal to its winners.
type Sharer {
  // Each player's strength in the deal that's being counted.
  strengths: List<Strength>,
  pot: Pot,
  last_hand: LastHand,
}

pub fn play_out(deal: Deal, catalog: Catalog, machine: Machine, strength_count: Size) -> Outcome {
  claim succeeds == can_be_counted(deal, catalog, machine.hand_size)
  claim if succeeds {
    result.deal_count == ways_to_finish(deal, catalog, machine.hand_size)
  }

  plan = Plan(deal, catalog, machine.hand_size)
  (deal_count, draw_count) = (plan.deal_count, plan.draws.size)
  is_only_board = 0 < draw_count and draw_count == deal.board_size - deal.board.size
  pot = if is_only_board
      and deal.hands.size <= boards.max_players
      and draw_count <= boards.max_draws {
    known_hands.deal_boards(
      machine,
      deal.hands.map(hand => hand + deal.board),
      plan.piles,
      deal_count,
    )
  } else {
    dealer = Dealer(deal, plan, machine, strength_count, situation => situation.quickest())
    share_out(dealer, machine, strength_count)
  }

  // The dealers' loops aren't proved, and a share of the wrong deals would look as good as any.
  if pot.deal_count() != deal_count { panic("each deal is counted once") }
  Outcome { deal_count, shares: pot.shares() }
}

fn share_out(dealer: Dealer, machine: Machine, strength_count: Size) -> Pot {
  last_ways = count_ways(dealer.draws[dealer.last_start..]) catch _ {
    panic("the last hand has no more ways than the whole deal")
  }

  sharer = Sharer {
    strengths: List.filled(dealer.states.size, 0),
    pot: Pot(dealer.states.size),
    last_hand: LastHand(dealer.method, last_ways, machine, strength_count),
  }

  var pot = Pot(dealer.states.size)
  for part in dealer.deal_all(machine, sharer, (take done) => take done.pot) { pot.add(part) }
  pot
}

Sharer is Judge {
  inline fn see_board(edit self, machine: Machine, dealer: Dealer) {
    last = dealer.last_player() else return
    @last_hand.see_board(machine, dealer.states[last], dealer.piles)
  }

  inline fn finish_deal(edit self, machine: Machine, dealer: Dealer, ways: Int) {
    @record(machine, dealer, ways)
  }
}

// The last hand's deals can only end in three ways, so they're added up before they go in the pot.
simd fn Sharer.record(edit self, machine: Machine, dealer: Dealer, ways: Int) {
  require @strengths.size == dealer.states.size

  spec before = old self
  claim before.is_recorded_in(@pot, machine, dealer, ways)

  for player, state in dealer.states {
    @strengths[player] = if state.missing == 0 { state.strength() } else { 0 }
  }

  prove @strengths == known_strengths(dealer)
  draw = dealer.draws.get(dealer.last_start) else return @pot.record(@strengths, ways)

  state = dealer.states[draw.from]
  if state.missing == 0 { panic("the last draws are for a hand that's short") }
  best = @strengths.max() else 0
  taken = dealer.taken[dealer.hands_start..dealer.last_start]
  results = @last_hand.results(machine, state, dealer.piles, draw.undealt, taken, best)
  ahead = @last_hand.way_count - results.behind - results.level
  @pot.record_last_hand(
    edit @strengths,
    draw.from,
    best,
    ways * results.behind,
    ways * results.level,
    ways * ahead,
  )
}

spec fn known_strengths(dealer: Dealer) -> [Strength] {
  dealer.states.map(state => if state.missing == 0 {
    u32.wrap(state.final_strength())
  } else {
    u32(0)
  })
}

// Whether a pot is this one, with every way to finish the dealer's deal credited to the real
// winners.
spec fn Sharer.is_recorded_in(self, pot: Pot, machine: Machine, dealer: Dealer, ways: Int) -> Bool {
  strengths = known_strengths(dealer)
  draw = dealer.draws.get(dealer.last_start) else return every winners in 1..=strengths.size {
    every player in 0..strengths.size {
      pot.won(winners, player)
        == @pot.won(winners, player) + ways * credit_for(strengths, winners, player)
    }
  }

  state = dealer.states.get(draw.from) else return false
  taken = dealer.taken.slice(dealer.hands_start, dealer.last_start) else return false
  if not @last_hand.can_count(machine, state, dealer.piles, draw.undealt) { return true }
  every best in strengths {
    if is_unbeaten(strengths, best) {
      behind = @last_hand.sets(machine, state, dealer.piles, taken, :behind, best)
      level = @last_hand.sets(machine, state, dealer.piles, taken, :level, best)
      pot.adds_last_hand(
        @pot,
        strengths,
        draw.from,
        best,
        ways * behind,
        ways * level,
        ways * (@last_hand.way_count - behind - level),
      )
    } else {
      true
    }
  }
}
