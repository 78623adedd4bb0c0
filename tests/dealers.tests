// Slow and obvious ways to go through a deal. They deal each copy of a card as a card of its own,
// and use none of the package's dealing.
import showdown { Card, Deal, Share, State, Table }
import ../core/pot { Pot }
import ../test/common/tools { state_after }

// Lists each set of the physical cards that finishes the hand.
pub fn full_hands(held: [Card], undealt: [Card], hand_size: Int) -> List<List<Card>> {
  if held.size == hand_size { return [held] }

  var hands = List<List<Card>>()
  for at, card in undealt {
    hands.append(full_hands(held + [card], undealt[at + 1..], hand_size))
  }

  hands
}

fn without(cards: [Card], taken: [Card]) -> List<Card> {
  var left = copy cards
  for card in taken {
    _ = left.remove(left.find(card) else panic("it's one of the cards"))
  }

  left
}

// Lists the players' full hands in each way to deal the physical cards.
pub fn showdowns(deal: Deal, undealt: [Card], hand_size: Int) -> List<List<List<Card>>> {
  if deal.board.size < deal.board_size {
    return full_hands(deal.board, undealt, deal.board_size).flat_map(board => {
      showdowns(Deal { ..deal, board }, without(undealt, board[deal.board.size..]), hand_size)
    })
  }

  first = deal.hands.first() else return [[]]
  full_hands(first + deal.board, undealt, hand_size).flat_map(hand => {
    left = without(undealt, hand[first.size + deal.board_size..])
    showdowns(Deal { ..deal, hands: deal.hands[1..] }, left, hand_size).map(rest => [hand] + rest)
  })
}

// This is quick enough for tens of thousands of ways, since it doesn't list them.
pub fn plain_shares(table: Table, deal: Deal, undealt: [Card]) -> List<Share> {
  var draws = List.filled_by(deal.board_size - deal.board.size, at => Draw {
    from: 0,
    to: deal.hands.size,
    starts_group: at == 0,
  })

  for player, hand in deal.hands {
    for at in 0..table.hand_size() - deal.board_size - hand.size {
      draws.push(Draw { from: player, to: player + 1, starts_group: at == 0 })
    }
  }

  states = deal.hands.map(hand => state_after(table, hand + deal.board))
  var pot = Pot(deal.hands.size), left: List<Card?> = undealt.map(card => card)
  deal_plainly(table, states, draws, edit left, 0, edit pot)
  pot.shares()
}

// A card that's still to come, for the players in from..to.
data Draw { from: Int, to: Int, starts_group: Bool }

// Deals the physical cards. Each group takes its own in the deck's order, from `first` on.
fn deal_plainly(
  table: Table,
  states: [State],
  draws: [Draw],
  edit undealt: [Card?],
  first: Int,
  edit pot: Pot,
) {
  draw = draws.first() else return pot.record(states.map(state => state.strength()), 1)
  for at in (if draw.starts_group { 0 } else { first })..undealt.size {
    card = undealt[at].take() else continue
    var next = copy states
    for edit state in next[draw.from..draw.to] { state = table.add(state, card) }
    deal_plainly(table, next, draws[1..], edit undealt, at + 1, edit pot)
    undealt[at] = card
  }
}
