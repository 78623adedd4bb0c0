// Small helpers that several files of tests use.
import big { Nat }
import showdown { Card, Deal, Deck, Rules, Table }
import ../test/common/tools { orders }

pub fn nat(number: Int) -> Nat { Nat.from_u64(u64(number)) }

pub fn names_of(table: Table, cards: [Card]) -> List<Text> {
  cards.map(card => copy table.name(card))
}

pub fn deal_of(table: Table, hands: [Str], board: Str, board_size: Size, dead: Str = "") -> Deal {
  Deal {
    hands: hands.map(hand => table.cards(hand)),
    board: table.cards(board),
    board_size,
    dead: table.cards(dead),
  }
}

// Lists each of a deck's cards once. One that's left out has no name, but a caller can get it from
// a table of the whole deck.
pub fn each_kind(deck: Deck) -> List<Card> {
  whole = Deck { ..deck, copies: 1, exceptions: [] }
  showdown.compile(Rules { deck: whole, hand_size: 1, combinations: [] }).deck()
}

// Writes a hand's best selection, as in "pair: Kh *=Kd 9s". Every order of the hand has to be shown
// in the same way.
pub fn shown(table: Table, names: Str) -> Text {
  hand = table.cards(names)
  selection = table.best_selection(hand) else return "nothing"
  for order in orders(hand) { expect table.best_selection(order) == selection }

  plays = selection.plays.map(play => {
    (name, face) = (table.name(play.card), play.rank + play.suit)
    if name == face { face } else { "{name}={face}" }
  })

  "{selection.combination}: {plays.join(" ")}"
}

// Checks that each player's parts add up to their share, and that they end with each combination as
// often as the odds of their own cards say.
pub fn expect_consistent(table: Table, deal: Deal) {
  (breakdown, outcome) = (table.shares_by_combination(deal), table.shares(deal))
  expect (breakdown.deal_count, breakdown.players.size) == (outcome.deal_count, deal.hands.size)
  for at, player in breakdown.players {
    parts = player.combinations.map(each => each.1) + [player.nothing]
    share = outcome.shares[at]
    expect (parts.sum(part => part.wins), parts.sum(part => part.ties)) == (share.wins, share.ties)

    var sum = nat(0), unit = nat(1)
    for part in parts {
      sum = sum.mul(part.fraction.denominator).add(part.fraction.numerator.mul(unit))
      unit = unit.mul(part.fraction.denominator)
    }

    expect sum.mul(share.fraction.denominator) == share.fraction.numerator.mul(unit)

    others = (deal.hands[..at] + deal.hands[at + 1..]).flatten()
    odds = table.odds(deal.hands[at] + deal.board, deal.dead + others)
    for position, chance in odds.combinations.map(each => each.1) + [odds.nothing] {
      expect i128(parts[position].deals) * odds.way_count == i128(chance.count) * outcome.deal_count
    }
  }
}
