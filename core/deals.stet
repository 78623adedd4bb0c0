// Checks a deal, lists the cards that are still to come, and counts the ways to deal them.
part proofs/deals

import ./cards { Card, Catalog, Pile, are_from, can_supply, choose, one_more_card }
import ./errors { DealError }
import ./machine { Machine }

// A game in progress. Each player ends with a full hand, made of the board and their own cards.
pub data Deal {
  // Each player's own cards so far. A player who still needs some is dealt them.
  hands: List<List<Card>>,
  // The cards that everyone shares, so far.
  board: List<Card> = [],
  // How many cards the finished board has, which is 0 in a game that has none.
  board_size: Size,
  // Cards that nobody can be dealt, such as discards.
  dead: List<Card> = [],
}

// One card that's still to come, for the players in from..to. Draws come in groups, one for the
// board and one for each hand, and order doesn't matter within a group.
pub data Draw {
  from: Int,
  to: Int,
  // How many cards its group still needs, and how many the deck still has, both counting this one.
  needed: Int,
  undealt: Int,
} where 1 <= needed <= undealt

// What's left to do in a deal that has been checked.
pub data Plan { piles: List<Pile>, draws: List<Draw>, deal_count: Size }

// Each group of draws takes any set of the cards that the groups before it left.
pub spec fn ways_to_finish(deal: Deal, catalog: Catalog, hand_size: Int) -> Int {
  undealt =
    catalog.copies.sum() - deal.hands.sum(hand => hand.size) - deal.board.size - deal.dead.size
  ways_to_draw(deal.group_sizes(hand_size), undealt)
}

spec fn Deal.group_sizes(self, hand_size: Int) -> [Int] {
  [@board_size - @board.size] + @hands.map(hand => hand_size - @board_size - hand.size)
}

spec fn ways_to_draw(sizes: [Int], undealt: Int) -> Int {
  claim result >= 0
  claim if result > 0 {
    every size in sizes { size >= 0 }
  }

  size = sizes.first() else return 1
  choose(undealt, size) * ways_to_draw(sizes[1..], undealt - size)
}

pub spec fn can_be_counted(deal: Deal, catalog: Catalog, hand_size: Int) -> Bool {
  deal.hands.size > 0
    and are_from(catalog.id, deal.known_cards())
    and can_supply(catalog.copies, deal.known_cards())
    and 0 < ways_to_finish(deal, catalog, hand_size) <= 1 << 56
}

pub fn count(deal: Deal, catalog: Catalog, machine: Machine) -> Int {
  claim succeeds == can_be_counted(deal, catalog, machine.hand_size)
  claim if succeeds { result == ways_to_finish(deal, catalog, machine.hand_size) }

  Plan(deal, catalog, machine.hand_size).deal_count
}

pub fn Plan.new(deal: Deal, catalog: Catalog, hand_size: Int) -> Plan {
  claim succeeds == can_be_counted(deal, catalog, hand_size)
  claim if succeeds {
    result.deal_count == ways_to_finish(deal, catalog, hand_size)
  }

  piles = undealt_piles(deal, catalog)
  draws = plan_draws(deal, hand_size, piles)
  deal_count = count_ways(draws)
  Plan { piles, draws, deal_count }
}

spec fn Deal.known_cards(self) -> [Card] { @hands.flat_map(hand => hand) + @board + @dead }

spec fn Deal.unseen(self, catalog: Catalog, index: Int) -> Int {
  (catalog.copies.get(index) else 0) - @known_cards().count(card => card.index == index)
}

fn undealt_piles(deal: Deal, catalog: Catalog) -> List<Pile> {
  claim succeeds
    == (are_from(catalog.id, deal.known_cards()) and can_supply(catalog.copies, deal.known_cards()))

  // Each card that's undealt has a pile, with just the copies that nobody has seen.
  claim if succeeds {
    every pile in result {
      catalog.has(pile.card) and pile.left == deal.unseen(catalog, pile.card.index)
    }
  }

  claim if succeeds {
    every index in 0..catalog.copies.size {
      result.count(pile => pile.card.index == index)
        == if deal.unseen(catalog, index) > 0 { 1 } else { 0 }
    }
  }

  claim if succeeds {
    result.sum(pile => pile.left)
      == catalog.copies.sum() - deal.hands.sum(hand => hand.size) - deal.board.size - deal.dead.size
  }

  known = deal.hands.flatten() + deal.board + deal.dead
  catalog.check_supply(known)

  var piles = List.filled_by(catalog.kind_count(), index => {
    Pile { card: catalog.card_at(index), left: catalog.copies[index] }
  })

  for at, card in known {
    invariant piles.sum(pile => pile.left) == catalog.copies.sum() - at
    invariant piles.size == catalog.copies.size and every index, pile in piles {
      pile.card.index == index
        and catalog.has(pile.card)
        and pile.left == catalog.copies[index] - known[..at].count(seen => seen.index == index)
    }

    piles[card.index].left -= 1
  }

  prove known.size == deal.hands.sum(hand => hand.size) + deal.board.size + deal.dead.size
  without_empty(piles)
}

fn without_empty(take piles: List<Pile>) -> List<Pile> {
  spec all = old piles
  proved require every index, pile in piles { pile.card.index == index }

  claim every pile in result { pile.card.index < all.size and pile == all[pile.card.index] }
  claim every index, each in all {
    result.count(pile => pile.card.index == index) == if each.left > 0 { 1 } else { 0 }
  }

  claim result.sum(pile => pile.left) == all.sum(pile => pile.left)

  // Before the empty piles go, there's one for each index.
  prove every index in 0..all.size {
    all.count(pile => pile.left > 0 and pile.card.index == index)
      == if all[index].left > 0 { 1 } else { 0 }
  }

  piles.retain(pile => pile.left > 0)
  piles
}

fn plan_draws(deal: Deal, hand_size: Int, piles: [Pile]) -> List<Draw> {
  spec sizes = deal.group_sizes(hand_size)
  spec ways = ways_to_draw(sizes, piles.sum(pile => pile.left))
  claim succeeds == (deal.hands.size > 0 and ways > 0)
  claim if succeeds { counted(result, 1) == ways }

  if deal.hands.is_empty() { fail DealError.no_players }
  if deal.board.size > deal.board_size { fail DealError.board_too_large }

  var groups: List<(Int, Int, Int)> = [(0, deal.hands.size, deal.board_size - deal.board.size)]
  for player, hand in deal.hands {
    held = hand.size + deal.board_size
    if held > hand_size { fail DealError.wrong_hand_size(held) }
    groups.push((player, player + 1, hand_size - held))
  }

  var draws = List<Draw>(), undealt = piles.sum(pile => pile.left)
  prove sizes.size == groups.size
    and every at, group in groups { group.2 == sizes[at] and group.2 >= 0 }
  for at, (from, to, size) in groups {
    invariant undealt >= 0 and counted(draws, ways_to_draw(sizes[at..], undealt)) == ways
    invariant (ways > 0) == (ways_to_draw(sizes[at..], undealt) > 0)

    if size > undealt { fail DealError.too_few_cards }
    spec available = undealt
    spec later = ways_to_draw(sizes[at + 1..], undealt - size)
    for drawn in 0..size {
      invariant undealt == available - drawn
      invariant counted(draws, later * choose(undealt, size - drawn)) == ways

      proof one_more_card(later, undealt, size - drawn)
      draws.push(Draw { from, to, needed: size - drawn, undealt })
      undealt -= 1
    }
  }

  draws
}

// This starts from the last draw, since the count then only grows, and so can't pass the limit
// unless the whole does.
pub fn count_ways(draws: [Draw]) -> Size {
  claim succeeds == (counted(draws, 1) <= 1 << 56)
  claim if succeeds { result == counted(draws, 1) }

  var ways: Size = 1
  for at, draw in reverse draws {
    // The earlier draws take what's been counted so far to the whole.
    invariant counted(draws[..at], ways) == counted(draws, 1)

    ways = Size.of(i128(ways) * draw.undealt / draw.needed) else fail DealError.too_many_deals
  }

  ways
}
