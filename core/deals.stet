// Goes through every way to deal the rest of the cards.
import ./cards { Card, Catalog }
import ./errors { DealError }
import ./machine { Machine, State, Strength }
import ./pot { Pot, Share }

// A game in progress. Each player ends with a full hand, made of the board and their own cards.
pub data Deal {
  // Each player's own cards so far. A player who still needs some is dealt them.
  hands: List<List<Card>>,
  // The cards that everyone shares, so far.
  board: List<Card> = [],
  // How many cards the finished board has, which is 0 in a game that has none.
  board_size: Size,
  // Cards that nobody can be dealt, such as discards.
  dead: List<Card> = [],
}

pub data Outcome {
  // How many ways there are to finish the deal, counting each copy of a card as a card of its own.
  deal_count: Int,
  // In the order of the hands.
  shares: List<Share>,
}

// One card that's still to come, for the players in from..to. Draws come in groups, one for the
// board and one for each hand, and order doesn't matter within a group.
data Draw {
  from: Int,
  to: Int,
  // How many cards its group still needs, and how many the deck still has, both counting this one.
  needed: Int,
  undealt: Int,
}

// The undealt copies of a card.
data Pile { card: Card, left: Size }

// A group takes its cards in the order of the piles, so that each set of cards comes up once. This
// has the pile that it last took from, how many it has taken from that, and how many cards are left
// from that pile on.
data Cursor { pile: Int, taken: Int, available: Int }

// How the first of just two players has done, in deals that aren't in the pot yet.
data Duel { ahead: Int = 0, behind: Int = 0, level: Int = 0 }

type Dealer {
  draws: List<Draw>,
  piles: List<Pile>,
  // Each player's state now, and each player's strength in the deal that's being counted.
  states: List<State>,
  strengths: List<Strength>,
  // The states to go back to after each draw.
  saved: List<State> = [],
  pot: Pot,
  duel: Duel = Duel {},
}

pub fn count(deal: Deal, catalog: Catalog, machine: Machine) -> Int {
  count_ways(plan_draws(deal, machine.hand_size, undealt_piles(deal, catalog)))
}

pub fn play_out(deal: Deal, catalog: Catalog, machine: Machine) -> Outcome {
  piles = undealt_piles(deal, catalog)
  draws = plan_draws(deal, machine.hand_size, piles)
  deal_count = count_ways(draws)

  board = machine.add_all(machine.start(), deal.board)
  states = deal.hands.map(hand => machine.add_all(board, hand))
  strengths = List.filled(states.size, Strength(0))
  var dealer = Dealer { draws, piles, states, strengths, pot: Pot(states.size) }
  if draws.first() is some(first) {
    dealer.deal_from(machine, 0, first.fresh_cursor(), 1)
  } else {
    dealer.pot.record(states.map(state => state.strength()), 1)
  }

  if states.size == 2 {
    dealer.pot.record([1, 0], dealer.duel.ahead)
    dealer.pot.record([0, 1], dealer.duel.behind)
    dealer.pot.record([0, 0], dealer.duel.level)
  }

  Outcome { deal_count, shares: dealer.pot.shares() }
}

fn undealt_piles(deal: Deal, catalog: Catalog) -> List<Pile> {
  known = deal.hands.join([]) + deal.board + deal.dead
  catalog.check_supply(known)

  var piles = List.filled_by(catalog.kind_count(), index => {
    Pile { card: catalog.card_at(index), left: catalog.copies[index] }
  })

  for card in known { piles[card.index].left -= 1 }
  piles.retain(pile => pile.left > 0)
  piles
}

fn plan_draws(deal: Deal, hand_size: Int, piles: [Pile]) -> List<Draw> {
  if deal.hands.is_empty() { fail DealError.no_players }
  if deal.board.size > deal.board_size { fail DealError.board_too_large }

  var groups: List<(Int, Int, Int)> = [(0, deal.hands.size, deal.board_size - deal.board.size)]
  for player, hand in deal.hands {
    held = hand.size + deal.board_size
    if held > hand_size { fail DealError.wrong_hand_size(held) }
    groups.push((player, player + 1, hand_size - held))
  }

  var draws = List<Draw>(), undealt = piles.sum(pile => pile.left)
  for (from, to, size) in groups {
    if size > undealt { fail DealError.too_few_cards }
    for needed in reverse 1..=size {
      draws.push(Draw { from, to, needed, undealt })
      undealt -= 1
    }
  }

  draws
}

// No count along the way to one deal is larger than the count along the way here, so once this has
// succeeded, dealing can't overflow.
fn count_ways(draws: [Draw]) -> Size {
  var ways: Size = 1, drawn = 0
  for draw in draws {
    drawn += 1
    ways = Size.of(i128(ways) * draw.undealt / drawn) else fail DealError.too_many_deals
    if draw.needed == 1 { drawn = 0 }
  }

  ways
}

fn Draw.fresh_cursor(self) -> Cursor { Cursor { pile: 0, taken: 0, available: @undealt } }

// Makes this draw and all later ones in every way. `ways` is how many ways there were to make the
// earlier draws with the same cards, which is more than 1 only if cards have copies.
// allow(deep-input): a group has at most 64 draws, and each group but the last at least doubles the
// count of deals, which fits in a Size.
fn Dealer.deal_from(edit self, machine: Machine, step: Int, cursor: Cursor, ways: Int) {
  decreases @draws.size - step

  draw = @draws[step]
  if step + 1 == @draws.size {
    if @states.size == 2 { return @deal_last_to_two(machine, cursor, ways) }
    return @deal_last(machine, draw, cursor, ways)
  }

  base = @saved.size
  @saved.extend(@states[draw.from..draw.to])
  var available = cursor.available
  for at in cursor.pile..@piles.size {
    if available < draw.needed { break }
    pile = @piles[at]
    if pile.left == 0 { continue }

    for offset, edit state in @states[draw.from..draw.to] {
      state = machine.add(@saved[base + offset], pile.card)
    }

    taken = cursor.taken_from(at) + 1
    next = if draw.needed == 1 {
      @draws[step + 1].fresh_cursor()
    } else {
      Cursor { pile: at, taken, available: available - 1 }
    }

    @piles[at].left -= 1
    @deal_from(machine, step + 1, next, with_copy(ways, pile.left, taken))
    @piles[at].left += 1
    available -= pile.left
  }

  @states[draw.from..draw.to].copy_from(@saved[base..])
  @saved.truncate(base)
}

// Nearly all of the time goes here.
inline fn Dealer.deal_last(edit self, machine: Machine, draw: Draw, cursor: Cursor, ways: Int) {
  for player, state in @states {
    if state.missing == 0 { @strengths[player] = state.strength() }
  }

  for at in cursor.pile..@piles.size {
    pile = @piles[at]
    if pile.left == 0 { continue }

    for player in draw.from..draw.to {
      @strengths[player] = machine.add(@states[player], pile.card).strength()
    }

    @pot.record(@strengths, with_copy(ways, pile.left, cursor.taken_from(at) + 1))
  }
}

// With two players a deal can only end in three ways, so those are counted here in registers.
inline fn Dealer.deal_last_to_two(edit self, machine: Machine, cursor: Cursor, ways: Int) {
  (first, second) = (@states[0], @states[1])
  var all = 0, ahead = 0, behind = 0
  for at in cursor.pile..@piles.size {
    pile = @piles[at]
    deals = with_copy(ways, pile.left, cursor.taken_from(at) + 1)
    (a, b) = (final_strength(machine, first, pile.card), final_strength(machine, second, pile.card))
    all += deals
    ahead += deals * Int(a > b)
    behind += deals * Int(a < b)
  }

  @duel.ahead += ahead
  @duel.behind += behind
  @duel.level += all - ahead - behind
}

// A hand that's already full doesn't get the card.
inline fn final_strength(machine: Machine, state: State, card: Card) -> Strength {
  if state.missing == 0 { state.strength() } else { machine.add(state, card).strength() }
}

inline fn Cursor.taken_from(self, pile: Int) -> Int {
  if pile == @pile { @taken } else { 0 }
}

// Counts the ways after a group takes its nth copy of a card, from the `left` that there were. The
// division undoes the order of those copies, and is exact.
inline fn with_copy(ways: Int, left: Int, nth: Int) -> Int {
  if nth == 1 { ways * left } else { ways * left / nth }
}
