// Decides what each card may be played as.
import ./cards { Card, Catalog }
import ./names { Names }
import ./patterns { Slot, SuitSet, suit_set }
import ./rules { Rules, Wild }

// One of the designer's Wilds, with a flag for each rank, suit and combination.
data Permit { cards: List<Card>, ranks: List<Bool>, suits: List<Bool>, combinations: List<Bool> }

pub type StandIns {
  permits: List<Permit>,
  // Each permit's suits, and by each card's index, the positions of its permits.
  suit_sets: List<SuitSet>,
  permits_by_card: List<List<Int>>,
}

pub fn StandIns.new(rules: Rules, catalog: Catalog, combinations: Names) -> StandIns {
  permits = rules.wilds.map(wild => Permit(wild, catalog, combinations))
  var permits_by_card = List.filled(catalog.kind_count(), List<Int>())
  for at, permit in permits {
    for card in permit.cards { permits_by_card[card.index].push(at) }
  }

  StandIns { suit_sets: permits.map(permit => suit_set(permit.suits)), permits, permits_by_card }
}

fn Permit.new(wild: Wild, catalog: Catalog, combinations: Names) -> Permit {
  // It allows just the ranks, suits and combinations that the designer named.
  claim if succeeds { wild.ranks.is_flagged_by(result.ranks, catalog.ranks) }
  claim if succeeds { wild.suits.is_flagged_by(result.suits, catalog.suits) }
  claim if succeeds {
    wild.combinations.is_flagged_by(result.combinations, combinations)
  }

  // And it makes just the named cards wild.
  claim if succeeds { are_named(result.cards, wild.cards, catalog.names) }

  Permit {
    cards: cards_named(wild.cards, catalog),
    ranks: wild.ranks.flags(catalog.ranks),
    suits: wild.suits.flags(catalog.suits),
    combinations: wild.combinations.flags(combinations),
  }
}

fn cards_named(names: [Text], catalog: Catalog) -> List<Card> {
  claim if succeeds { are_named(result, names, catalog.names) }

  var cards = List<Card>()
  for name in names { cards.push(catalog.card_at(catalog.names.position(name))) }

  cards
}

spec fn are_named(cards: [Card], names: [Text], deck: Names) -> Bool {
  cards.size == names.size and every at, card in cards {
    card.index < deck.list.size and deck.list[card.index] == names[at]
  }
}

pub fn StandIns.can_fill(self, card: Card, slot: Slot, combination: Int) -> Bool {
  @suits_for(card, slot, combination) != 0
}

// Returns the suits that a card may be played as in a slot. A joker's place is past the last rank,
// so it's never itself.
pub inline fn StandIns.suits_for(self, card: Card, slot: Slot, combination: Int) -> SuitSet {
  var suits = u64(card.place == slot.rank) << card.suit
  for at in @permits_by_card[card.index] {
    if @permits[at].ranks[slot.rank] and @permits[at].combinations[combination] {
      suits |= @suit_sets[at]
    }
  }

  suits & slot.suits
}

pub fn StandIns.is_wild(self, card: Card) -> Bool { not @permits_by_card[card.index].is_empty() }
