// Decides what each card may be played as.
part proofs/wilds

import ./cards { Card, Catalog }
import ./names { Names }
import ./patterns { Slot, SuitSet, is_set_of, suit_set }
import ./rules { Rules, Wild, may_play_as }

// One of the designer's Wilds, with a flag for each rank, suit and combination.
data Permit { cards: List<Card>, ranks: List<Bool>, suits: List<Bool>, combinations: List<Bool> }

pub type StandIns {
  permits: List<Permit>,
  // Each permit's suits, and by each card's index, the positions of its permits.
  suit_sets: List<SuitSet>,
  permits_by_card: List<List<Int>>,
}
  claim @suit_sets.size == @permits.size
    and every at, permit in @permits { is_set_of(@suit_sets[at], permit.suits) }
  claim every index, positions in @permits_by_card {
    (every at in positions { 0 <= at < @permits.size })
      and every at, permit in @permits { positions.has(at) == permit.covers(index) }
  }

spec fn Permit.covers(self, index: Int) -> Bool {
  any card in @cards { card.index == index }
}

spec fn Permit.allows(self, card: Card, rank: Int, suit: Int, combination: Int) -> Bool {
  @covers(card.index)
    and @ranks.get(rank) == true
    and @suits.get(suit) == true
    and @combinations.get(combination) == true
}

// Whether a card may be played as this rank and suit, either as itself or by a permit.
pub spec fn StandIns.allows(self, card: Card, rank: Int, suit: Int, combination: Int) -> Bool {
  (card.place == rank and card.suit == suit)
    or any permit in @permits { permit.allows(card, rank, suit, combination) }
}

pub spec fn StandIns.fits(self, card: Card, slot: Slot, combination: Int) -> Bool {
  any suit in 0..64 {
    has_bit(slot.suits, suit) and @allows(card, slot.rank, suit, combination)
  }
}

// Whether the permits say just what the designer's Wilds do.
pub spec fn StandIns.follows(self, wilds: [Wild], catalog: Catalog, combinations: [Text]) -> Bool {
  @permits.size == wilds.size
    and every at, wild in wilds { @permits[at].follows(wild, catalog, combinations) }
}

spec fn Permit.follows(self, wild: Wild, catalog: Catalog, combinations: [Text]) -> Bool {
  are_named(@cards, wild.cards, catalog.names)
    and wild.ranks.is_flagged_by(@ranks, catalog.ranks.list)
    and wild.suits.is_flagged_by(@suits, catalog.suits.list)
    and wild.combinations.is_flagged_by(@combinations, combinations)
}

pub fn StandIns.new(rules: Rules, catalog: Catalog, combinations: Names) -> StandIns {
  claim if succeeds { result.follows(rules.wilds, catalog, combinations.list) }

  permits = rules.wilds.map(wild => Permit(wild, catalog, combinations))
  var permits_by_card = List.filled(catalog.kind_count(), List<Int>())
  for at, permit in permits {
    invariant every index, positions in permits_by_card {
      (every other in positions { 0 <= other < at })
        and every other in 0..at { positions.has(other) == permits[other].covers(index) }
    }

    for count, card in permit.cards {
      invariant every index, positions in permits_by_card {
        (every other in positions { 0 <= other <= at })
          and (every other in 0..at { positions.has(other) == permits[other].covers(index) })
          and positions.has(at) == any done in permit.cards[..count] { done.index == index }
      }

      permits_by_card[card.index].push(at)
    }
  }

  StandIns { suit_sets: permits.map(permit => suit_set(permit.suits)), permits, permits_by_card }
}

fn Permit.new(wild: Wild, catalog: Catalog, combinations: Names) -> Permit {
  // It allows just the ranks, suits and combinations that the designer named.
  claim if succeeds { wild.ranks.is_flagged_by(result.ranks, catalog.ranks.list) }
  claim if succeeds { wild.suits.is_flagged_by(result.suits, catalog.suits.list) }
  claim if succeeds {
    wild.combinations.is_flagged_by(result.combinations, combinations.list)
  }

  // And it makes just the named cards wild.
  claim if succeeds { are_named(result.cards, wild.cards, catalog.names) }

  Permit {
    cards: cards_named(wild.cards, catalog),
    ranks: wild.ranks.flags(catalog.ranks),
    suits: wild.suits.flags(catalog.suits),
    combinations: wild.combinations.flags(combinations),
  }
}

fn cards_named(names: [Text], catalog: Catalog) -> List<Card> {
  claim if succeeds { are_named(result, names, catalog.names) }

  var cards = List<Card>()
  for name in names { cards.push(catalog.card_at(catalog.names.position(name))) }

  cards
}

spec fn are_named(cards: [Card], names: [Text], deck: Names) -> Bool {
  cards.size == names.size and every at, card in cards {
    card.index < deck.list.size and deck.list[card.index] == names[at]
  }
}

pub inline fn StandIns.can_fill(self, card: Card, slot: Slot, combination: Int) -> Bool {
  claim result == @fits(card, slot, combination)

  @suits_for(card, slot, combination) != 0
}

// Returns the suits that a card may be played as in a slot. A joker's place is past the last rank,
// so it's never itself.
pub inline fn StandIns.suits_for(self, card: Card, slot: Slot, combination: Int) -> SuitSet {
  claim every suit in 0..64 {
    has_bit(result, suit)
      == (has_bit(slot.suits, suit) and @allows(card, slot.rank, suit, combination))
  }

  var suits = u64(card.place == slot.rank) << card.suit
  for count, at in @permits_by_card[card.index] {
    invariant every suit in 0..64 {
      has_bit(suits, suit)
        == ((card.place == slot.rank and card.suit == suit)
          or any done in @permits_by_card[card.index][..count] {
            @permits[done].allows(card, slot.rank, suit, combination)
          })
    }

    if @permits[at].ranks[slot.rank] and @permits[at].combinations[combination] {
      suits |= @suit_sets[at]
    }
  }

  suits & slot.suits
}

pub fn StandIns.is_wild(self, card: Card) -> Bool { not @permits_by_card[card.index].is_empty() }
