// Decides what each card may be played as.
import ./cards { Card, Catalog }
import ./names { Names }
import ./patterns { Slot }
import ./rules { Rules, Wild }

// One of the designer's Wilds, with a flag for each rank, suit and combination.
data Permit { cards: List<Card>, ranks: List<Bool>, suits: List<Bool>, combinations: List<Bool> }

pub type StandIns { permits: List<Permit>, suit_count: Size }

pub fn StandIns.new(rules: Rules, catalog: Catalog, combinations: Names) -> StandIns {
  permits = rules.wilds.map(wild => Permit(wild, catalog, combinations))
  StandIns { permits, suit_count: catalog.suits.count() }
}

fn Permit.new(wild: Wild, catalog: Catalog, combinations: Names) -> Permit {
  // It allows just the ranks, suits and combinations that the designer named.
  claim if succeeds { wild.ranks.is_flagged_by(result.ranks, catalog.ranks) }
  claim if succeeds { wild.suits.is_flagged_by(result.suits, catalog.suits) }
  claim if succeeds {
    wild.combinations.is_flagged_by(result.combinations, combinations)
  }

  // And it makes just the named cards wild.
  claim if succeeds { are_named(result.cards, wild.cards, catalog.names) }

  Permit {
    cards: cards_named(wild.cards, catalog),
    ranks: wild.ranks.flags(catalog.ranks),
    suits: wild.suits.flags(catalog.suits),
    combinations: wild.combinations.flags(combinations),
  }
}

fn cards_named(names: [Text], catalog: Catalog) -> List<Card> {
  claim if succeeds { are_named(result, names, catalog.names) }

  var cards = List<Card>()
  for name in names { cards.push(catalog.card_at(catalog.names.position(name))) }

  cards
}

spec fn are_named(cards: [Card], names: [Text], deck: Names) -> Bool {
  cards.size == names.size and every at, card in cards {
    card.index < deck.list.size and deck.list[card.index] == names[at]
  }
}

// A joker's place is past the last rank, so it's never itself.
pub fn StandIns.may_play_as(self, card: Card, rank: Int, suit: Int, combination: Int) -> Bool {
  (card.place == rank and card.suit == suit) or @permits.any(permit => {
    permit.ranks[rank]
      and permit.suits[suit]
      and permit.combinations[combination]
      and permit.cards.has(card)
  })
}

pub fn StandIns.can_fill(self, card: Card, slot: Slot, combination: Int) -> Bool {
  if not @is_wild(card) { return slot.takes_as_itself(card) }

  for suit in 0..@suit_count {
    if slot.takes(suit) and @may_play_as(card, slot.rank, suit, combination) { return true }
  }

  false
}

// Lists the suits that a card may be played as in a slot.
pub fn StandIns.suits_for(self, card: Card, slot: Slot, combination: Int) -> List<Int> {
  List
    .filled_by(@suit_count, suit => suit)
    .filter(suit => slot.takes(suit) and @may_play_as(card, slot.rank, suit, combination))
}

pub fn StandIns.is_wild(self, card: Card) -> Bool { @permits.any(permit => permit.cards.has(card)) }
