// Gives each of a pattern's slots a different card of a hand.
part proofs/matching

import ./cards { Card, Catalog }
import ./patterns { Slot }
import ./wilds { StandIns }

// A hand has at most 64 cards, so a set of its cards or of a pattern's slots has a bit for each.
pub const max_cards = 64

// Has the position in the hand of each slot's card.
pub type Chosen = [u8; max_cards]

// Has a key for each card's index. Cards are tried in that order, so wild cards come last.
pub type Matcher { sort_keys: List<u32> }

const first_wild_key = 1 << 16

pub fn Matcher.new(catalog: Catalog, stand_ins: StandIns) -> Matcher {
  sort_keys = List.filled_by(catalog.kind_count(), index => {
    u32(index + if stand_ins.is_wild(catalog.card_at(index)) { first_wild_key } else { 0 })
  })

  Matcher { sort_keys }
}

pub inline fn Matcher.is_wild(self, card: Card) -> Bool { @sort_keys[card.index] >= first_wild_key }

pub inline fn Matcher.has_wild_card(self, hand: [Card]) -> Bool {
  var all_keys = u32(0)
  for card in hand { all_keys |= @sort_keys[card.index] }
  all_keys >= first_wild_key
}

// Whether the first `count` slots have different cards of a hand of this size.
pub spec fn are_different(chosen: Chosen, count: Int, hand_size: Int) -> Bool {
  count <= max_cards and every at in 0..count {
    chosen[at] < hand_size and every earlier in 0..at { chosen[earlier] != chosen[at] }
  }
}

// Gives each slot the lowest card that fits and is free. Which cards fit is hard to predict, so
// this takes the least of some keys where it could have branched.
pub inline fn fill_simply(slots: [Slot], hand: [Card], edit chosen: Chosen) -> Bool {
  require hand.size <= max_cards, slots.size <= max_cards

  claim if result {
    are_different(chosen, slots.size, hand.size)
      and every at, slot in slots { is_own(hand[chosen[at]], slot) }
  }

  var free = u64.max_value()
  for at, slot in slots {
    invariant every done in 0..at {
      is_own(hand[chosen[done]], slots[done]) and not has_bit(free, chosen[done])
    }

    var least = u64.max_value()
    for position, card in hand {
      invariant if least >> 16 == 0 {
        u8.wrap(least) < position
          and has_bit(free, u8.wrap(least))
          and is_own(hand[u8.wrap(least)], slot)
      }

      fits = u64(card.place == slot.rank) & (slot.suits >> card.suit) & (free >> position)
      least = min(least, ((fits ^ 1) << 16) | (u64(card.suit) << 8) | u64(position))
    }

    if least >> 16 != 0 { return false }
    chosen[at] = u8.wrap(least)
    free ^= u64(1) << chosen[at]
  }

  true
}

spec fn is_own(card: Card, slot: Slot) -> Bool {
  card.place == slot.rank and has_bit(slot.suits, card.suit)
}

pub spec fn Matcher.is_own_or_wild(self, card: Card, slot: Slot) -> Bool {
  is_own(card, slot) or (card.index < @sort_keys.size and @is_wild(card))
}

// Only a wild card fits as anything but itself.
pub spec fn Matcher.fits(
  self,
  stand_ins: StandIns,
  card: Card,
  slot: Slot,
  combination: Int,
) -> Bool {
  card.index < @sort_keys.size
    and stand_ins.fits(card, slot, combination)
    and @is_own_or_wild(card, slot)
}

// A matching that's under way.
type Matching {
  // For each card, the slots that it fills as itself, which it prefers, and then all that it fills.
  options: [[u64; 2]; max_cards] = [[0, 0]; max_cards],
  filled: u64 = 0,
  tried: u64 = 0,
}

// Fills the slots with the fewest wild cards that can, and in the same way for any order of the
// hand.
pub simd fn Matcher.fill(
  self,
  stand_ins: StandIns,
  slots: [Slot],
  combination: Int,
  hand: [Card],
  edit chosen: Chosen,
) -> Bool {
  require hand.size <= max_cards, slots.size <= max_cards

  claim if result {
    are_different(chosen, slots.size, hand.size)
      and every at, slot in slots { @fits(stand_ins, hand[chosen[at]], slot, combination) }
  }

  var matching = Matching {}, fillable = u64(0)
  for position, card in hand {
    invariant every other in 0..max_cards {
      every at in 0..max_cards {
        if may_take(matching.options, other, at) {
          other < position
            and at < slots.size
            and @fits(stand_ins, hand[other], slots[at], combination)
        }
      }
    }

    var own = u64(0)
    for at, slot in slots {
      invariant every bit in 0..max_cards {
        if has_bit(own, bit) { bit < at and is_own(card, slots[bit]) }
      }

      own |= (u64(card.place == slot.rank) & (slot.suits >> card.suit)) << at
    }

    var all = own
    if @is_wild(card) {
      for at, slot in slots {
        // The card fits each slot that's marked so far.
        invariant every bit in 0..max_cards {
          if has_bit(all, bit) {
            bit < slots.size and stand_ins.fits(card, slots[bit], combination)
          }
        }

        all |= u64(stand_ins.can_fill(card, slot, combination)) << at
      }
    }

    matching.options[position] = [own, all]
    fillable |= all
  }

  if fillable.count_ones() < slots.size { return false }
  prove every at in 0..slots.size { has_bit(fillable, at) } by { all_bits(fillable, slots.size) }

  var in_order = [u8(0); max_cards]
  for position, card in hand {
    key = (u64(@sort_keys[card.index]) << 8) | u64(position)
    var earlier = 0
    for at, other in hand {
      earlier += Int((u64(@sort_keys[other.index]) << 8) | u64(at) < key)
    }

    in_order[earlier] = u8(position)
  }

  var placed = u64(0)
  for position in in_order[..hand.size] {
    invariant every slot in 0..max_cards {
      if has_bit(matching.filled, slot) { has_bit(placed, chosen[slot]) }
    }

    if (placed >> position) & 1 == 1 { panic("the cards' keys differ") }
    placed |= u64(1) << position
    matching.tried = 0
    _ = matching.place(position, edit chosen)
    if matching.filled == fillable { return true }
  }

  false
}

spec fn may_take(options: [[u64; 2]; max_cards], card: Int, slot: Int) -> Bool {
  0 <= card < max_cards and (has_bit(options[card][0], slot) or has_bit(options[card][1], slot))
}

// Whether each filled slot has a card that may take it, and those that aren't `skipped` differ.
spec fn Matching.is_sound(self, chosen: Chosen, skipped: u64) -> Bool {
  every slot in 0..max_cards {
    if has_bit(@filled, slot) {
      may_take(@options, chosen[slot], slot) and every other in 0..max_cards {
        if other != slot
            and has_bit(@filled, other)
            and not has_bit(skipped, slot)
            and not has_bit(skipped, other) {
          chosen[other] != chosen[slot]
        }
      }
    }
  }
}

// Whether a card is in a filled slot that isn't `skipped`.
spec fn Matching.holds(self, chosen: Chosen, skipped: u64, card: u8) -> Bool {
  any slot in 0..max_cards {
    has_bit(@filled, slot) and not has_bit(skipped, slot) and chosen[slot] == card
  }
}

// Finds a slot for one more card, by moving others along if it has to.
// allow(may-not-terminate): each deeper call marks another slot as tried, and there are at most 64.
fn Matching.place(edit self, card: u8, edit chosen: Chosen) -> Bool {
  proved require @is_sound(chosen, @tried) and not @holds(chosen, @tried, card)
  proved require @tried & ~@filled == 0

  spec skipped = old @tried
  spec before = old chosen
  claim @options == old @options
    and skipped & ~@tried == 0
    and @tried & ~@filled == 0
    and old @filled & ~@filled == 0
  claim result or (@filled == old @filled and chosen == before)
  claim @is_sound(chosen, skipped)
  claim every slot in 0..max_cards {
    if has_bit(skipped, slot) {
      chosen[slot] == before[slot]
    } else if has_bit(@filled, slot) {
      chosen[slot] == card or (old self).holds(before, skipped, chosen[slot])
    } else {
      true
    }
  }

  options = @options[card]
  for at, slots in options {
    invariant every done in 0..at { options[done] & ~@filled == 0 }

    free = slots & ~@filled
    if free == 0 { continue }
    chosen[free.trailing_zeros()] = card
    @filled |= u64(1) << free.trailing_zeros()
    return true
  }

  for slots in options {
    while slots & ~@tried != 0 {
      invariant @options == old @options and @filled == old @filled and chosen == before
      invariant skipped & ~@tried == 0 and @tried & ~@filled == 0

      slot = (slots & ~@tried).trailing_zeros()
      @tried |= u64(1) << slot
      if @place(chosen[slot], edit chosen) {
        chosen[slot] = card
        return true
      }
    }
  }

  false
}
