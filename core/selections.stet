// Finds the cards that give a hand its strength. The table has forgotten those, but the strength
// says which few patterns to try.
import ./cards { Card, Catalog }
import ./machine { Strength }
import ./patterns { Pattern, Slot }
import ./wilds { StandIns }

// The cards follow the order of the combination's parts, and each part's go from its top down.
pub data Selection { combination: Text, strength: Strength, plays: List<Play> }

// A card of the hand, and the rank and suit that it counts as.
pub data Play { card: Card, rank: Text, suit: Text }

pub type Selector {
  // In order of strength. Those of strength n start at first_of[n], and end where the next's start.
  entries: List<Entry> = [],
  first_of: List<Int> = [],
  slots: List<Slot> = [],
  combinations: List<Text>,
  stand_ins: StandIns,
  // By each card's index, where it's sorted. Wild cards come last.
  sort_keys: List<u32>,
}

// A pattern, whose slots start at `from`. It's simple if no card fits two slots that differ, unless
// the card is wild.
data Entry { from: Size, combination: u32, size: u8, is_simple: Bool }

const first_wild_key = 1 << 16

// A hand has at most 64 cards, so a set of its cards or of a pattern's slots has a bit for each.
const max_cards = 64

// Has the position in the hand of each slot's card.
type Chosen = [u8; max_cards]

// The patterns have to be in order of strength.
pub fn Selector.new(
  patterns: [Pattern],
  take combinations: List<Text>,
  catalog: Catalog,
  take stand_ins: StandIns,
) -> Selector {
  sort_keys = List.filled_by(catalog.kind_count(), index => {
    u32(index + if stand_ins.is_wild(catalog.card_at(index)) { first_wild_key } else { 0 })
  })

  var selector = Selector { combinations, stand_ins, sort_keys }
  for at, pattern in patterns {
    slots = pattern.slots[..]
    is_simple = slots.all(
      a => slots.all(b => a.rank != b.rank or a.suits == b.suits or a.suits & b.suits == 0)
    )
    selector.first_of.grow_to(Int(pattern.strength) + 1, at)
    selector.entries.push(Entry {
      from: selector.slots.size,
      combination: u32(pattern.combination),
      size: u8(slots.size),
      is_simple,
    })

    selector.slots.extend(slots)
  }

  selector.first_of.push(patterns.size)
  selector
}

// The strength has to be the hand's own, and not 0. Cards are tried in the order of their keys,
// which makes the answer the same for any order of the hand, and uses a wild card only where it's
// needed.
pub simd fn Selector.select(self, catalog: Catalog, hand: [Card], strength: Strength) -> Selection {
  var all_keys = u32(0), chosen: Chosen = [0; max_cards]
  for card in hand { all_keys |= @sort_keys[card.index] }

  for entry in @entries[@first_of[strength]..@first_of[Int(strength) + 1]] {
    slots = @slots[entry.from..][..entry.size]
    is_filled = if entry.is_simple and all_keys < first_wild_key {
      fill_simply(slots, hand, edit chosen)
    } else {
      @fill(slots, entry.combination, hand, edit chosen)
    }

    if not is_filled { continue }
    plays = List.filled_by(slots.size, at => {
      (card, slot) = (hand[chosen[at]], slots[at])
      suit = if slot.takes_as_itself(card) {
        Int(card.suit)
      } else {
        @wild_suit(card, slot, entry.combination, hand)
      }

      Play { card, rank: catalog.ranks.list[slot.rank], suit: catalog.suits.list[suit] }
    })

    return Selection { combination: @combinations[entry.combination], strength, plays }
  }

  panic("a hand's strength comes from a pattern that it can fill")
}

// Gives each slot the lowest card that fits and is free. Which cards fit is hard to predict, so
// this takes the least of some keys where it could have branched.
inline fn fill_simply(slots: [Slot], hand: [Card], edit chosen: Chosen) -> Bool {
  require hand.size <= max_cards, slots.size <= max_cards

  var free = u64.max_value()
  for at, slot in slots {
    var least = u64.max_value()
    for position, card in hand {
      fits = u64(card.place == slot.rank) & (slot.suits >> card.suit) & (free >> position)
      least = min(least, ((fits ^ 1) << 16) | (u64(card.suit) << 8) | u64(position))
    }

    if least >> 16 != 0 { return false }
    chosen[at] = u8.wrap(least)
    free ^= u64(1) << chosen[at]
  }

  true
}

// Gives each slot a different card of the hand.
type Matching {
  // For each card, the slots that it fills as itself, which it prefers, and then all that it fills.
  options: [[u64; 2]; max_cards] = [[0, 0]; max_cards],
  filled: u64 = 0,
  tried: u64 = 0,
}

simd fn Selector.fill(
  self,
  slots: [Slot],
  combination: Int,
  hand: [Card],
  edit chosen: Chosen,
) -> Bool {
  require hand.size <= max_cards, slots.size <= max_cards

  var matching = Matching {}, fillable = u64(0)
  for position, card in hand {
    var own = u64(0)
    for at, slot in slots {
      own |= (u64(card.place == slot.rank) & (slot.suits >> card.suit)) << at
    }

    var all = own
    if @sort_keys[card.index] >= first_wild_key {
      for at, slot in slots {
        all |= u64(@stand_ins.suits_for(card, slot, combination) != 0) << at
      }
    }

    matching.options[position] = [own, all]
    fillable |= all
  }

  if fillable.count_ones() < slots.size { return false }

  var in_order = [u8(0); max_cards]
  for position, card in hand {
    key = (u64(@sort_keys[card.index]) << 8) | u64(position)
    var earlier = 0
    for at, other in hand {
      earlier += Int((u64(@sort_keys[other.index]) << 8) | u64(at) < key)
    }

    in_order[earlier] = u8(position)
  }

  for position in in_order[..hand.size] {
    matching.tried = 0
    _ = matching.place(position, edit chosen)
    if matching.filled == fillable { return true }
  }

  false
}

// Finds a slot for one more card, by moving others along if it has to.
// allow(may-not-terminate): each deeper call marks another slot as tried, and there are at most 64.
fn Matching.place(edit self, card: u8, edit chosen: Chosen) -> Bool {
  options = @options[card]
  for slots in options {
    free = slots & ~@filled
    if free == 0 { continue }
    chosen[free.trailing_zeros()] = card
    @filled |= u64(1) << free.trailing_zeros()
    return true
  }

  for slots in options {
    while slots & ~@tried != 0 {
      slot = (slots & ~@tried).trailing_zeros()
      @tried |= u64(1) << slot
      if @place(chosen[slot], edit chosen) {
        chosen[slot] = card
        return true
      }
    }
  }

  false
}

// Where a wild card has a choice, it's shown as a card that the hand doesn't hold.
fn Selector.wild_suit(self, card: Card, slot: Slot, combination: Int, hand: [Card]) -> Int {
  allowed = @stand_ins.suits_for(card, slot, combination)
  var unheld = allowed
  for held in hand { unheld &= ~(u64(held.place == slot.rank) << held.suit) }
  (if unheld != 0 { unheld } else { allowed }).trailing_zeros()
}
