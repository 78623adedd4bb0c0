// Finds the cards that give a hand its strength. The table has forgotten those, but the strength
// says which few patterns to try.
part proofs/selections

import ./budget { Budget }
import ./cards { Card, Catalog }
import ./clutter { Clutter, held_suits }
import ./machine { Strength }
import ./matching { Chosen, Matcher, are_different, fill_simply, max_cards }
import ./patterns { Pattern, Slot, SuitSet, list_bytes, suit_set }
import ./rules { Wild, may_play_as }
import ./wilds { StandIns, allowed_by_name }

// The cards follow the order of the combination's parts, and each part's go from its top down.
pub data Selection { combination: Text, strength: Strength, plays: List<Play> }

// A card of the hand, and the rank and suit that it counts as.
pub data Play { card: Card, rank: Text, suit: Text }

pub type Selector {
  // In order of strength. Those of strength n start at first_of[n], and end where the next's start.
  entries: List<Entry> = [],
  first_of: List<Int> = [],
  slots: List<Slot> = [],
  pub readonly combinations: List<Text>,
  // By strength, the position of its combination. Strength 0's is just past the last one.
  pub readonly positions: List<u32>,
  pub readonly stand_ins: StandIns,
  matcher: Matcher,
  // By rank, the suits that the deck has a copy of it in. Any other card is absent.
  deck_suits: List<SuitSet>,
}
  claim @positions.size > 0 and @positions[0] == @combinations.size

// A pattern, whose slots start at `from`. It's simple if no card fits two slots that differ, unless
// the card is wild.
data Entry { from: Size, size: u8, is_simple: Bool }

// Has the suit that each slot's card is shown as.
type ShownSuits = [u8; max_cards]

// The patterns have to be in order of strength.
pub fn Selector.new(
  patterns: [Pattern],
  take combinations: List<Text>,
  catalog: Catalog,
  take stand_ins: StandIns,
) -> Selector {
  claim result.combinations == old combinations and identical(result.stand_ins, old stand_ins)

  rank_count = catalog.ranks.count()
  deck_suits = List.filled_by(rank_count, rank => {
    suit_set(
      List.filled_by(catalog.suits.count(), suit => catalog.copies[suit * rank_count + rank] > 0)
    )
  })

  var selector = Selector {
    positions: [u32(combinations.size)],
    matcher: Matcher(catalog, stand_ins),
    combinations,
    stand_ins,
    deck_suits,
  }

  for at, pattern in patterns {
    slots = pattern.slots[..]
    is_simple = slots.all(
      a => slots.all(b => a.rank != b.rank or a.suits == b.suits or a.suits & b.suits == 0)
    )
    selector.first_of.grow_to(Int(pattern.strength) + 1, at)
    selector.positions.grow_to(Int(pattern.strength) + 1, u32(pattern.combination))
    selector.entries.push(Entry { from: selector.slots.size, size: u8(slots.size), is_simple })
    selector.slots.extend(slots)
  }

  selector.first_of.push(patterns.size)
  selector
}

// Every strength, including 0, is less than this.
pub fn Selector.strength_count(self) -> Size { @positions.size }

pub fn Selector.name_of(self, strength: Strength) -> Str? {
  claim never panics
  claim if strength == 0 { result is none }

  try @combinations.get(try @positions.get(strength))
}

// Lists one combination's patterns. They all get strength 1, so a table of them only says whether a
// hand can make it, and is much smaller for that.
pub fn Selector.patterns_of(self, combination: Int, edit budget: Budget) -> List<Pattern> {
  var patterns = List<Pattern>()
  for strength, position in @positions {
    if position != combination { continue }
    for entry in @entries[@first_of[strength]..@first_of[strength + 1]] {
      budget.spend(list_bytes + 32 * Int(entry.size))
      patterns.push(Pattern { combination, slots: @slots[entry.from..][..entry.size], strength: 1 })
    }
  }

  patterns
}

pub spec fn Selector.follows(self, wilds: [Wild], catalog: Catalog) -> Bool {
  @stand_ins.follows(wilds, catalog, @combinations)
}

// Whether each card is one of the hand's, is used just once, and is played as the designer allows.
pub spec fn is_legal(selection: Selection, hand: [Card], wilds: [Wild], catalog: Catalog) -> Bool {
  every play in selection.plays {
    selection.plays.count(other => other.card == play.card) <= hand.count(card => card == play.card)
      and if catalog.has(play.card) {
        may_play_as(
          wilds,
          catalog.names.list[play.card.index],
          play.rank,
          play.suit,
          selection.combination,
        )
      } else {
        true
      }
  }
}

// The strength has to be the hand's own, and not 0. Several patterns may have that strength, and
// the one that's shown is the first that can be filled with the least clutter.
pub simd fn Selector.select(self, catalog: Catalog, hand: [Card], strength: Strength) -> Selection {
  claim result.strength == strength and @name_of(strength) == result.combination
  claim every wilds: List<Wild> {
    if @follows(wilds, catalog) { is_legal(result, hand, wilds, catalog) }
  }

  (combination, has_wild_card) = (@positions[strength], @matcher.has_wild_card(hand))
  var chosen: Chosen = [0; max_cards], suits: ShownSuits = [0; max_cards]
  var best: Selection? = none, least = Clutter { repeats: Int.max_value() }
  for entry in @entries[@first_of[strength]..@first_of[Int(strength) + 1]] {
    slots = @slots[entry.from..][..entry.size]
    is_filled = if entry.is_simple and not has_wild_card {
      fill_simply(slots, hand, edit chosen)
    } else {
      @matcher.fill(@stand_ins, slots, combination, hand, edit chosen)
    }

    if is_filled and @tidy(slots, combination, hand, least, edit chosen, edit suits) is some(less) {
      plays = List.filled_by(
        slots.size,
        at => @play(catalog, hand[chosen[at]], slots[at].rank, suits[at], combination),
      )
      prove every play in plays {
        plays.count(other => other.card == play.card) <= hand.count(card => card == play.card)
      } by {
        used_once(plays, chosen, hand, play.card)
      }

      best = Selection { combination: @combinations[combination], strength, plays }
      least = less

      // Only a wild card makes clutter, so nothing beats a selection that has none.
      if least.wilds == 0 { break }
    }
  }

  best else panic("a hand's strength comes from a pattern that it can fill")
}

// Shows a filled pattern with as little clutter as it can, and returns that, or none if it isn't
// less than `to_beat`. The slots have to have the fewest wild cards that can fill them. Each step
// is far slower than the last, so it stops at the first that settles the answer.
inline fn Selector.tidy(
  self,
  slots: [Slot],
  combination: Int,
  hand: [Card],
  to_beat: Clutter,
  edit chosen: Chosen,
  edit suits: ShownSuits,
) -> Clutter? {
  require hand.size <= max_cards, slots.size <= max_cards
  proved require are_different(chosen, slots.size, hand.size)
    and every at, slot in slots { @matcher.is_own_or_wild(hand[chosen[at]], slot) }

  claim if result is not none {
    are_different(chosen, slots.size, hand.size)
      and @allows(slots, combination, hand, chosen, suits)
  }

  ideal = Clutter { wilds: chosen[..slots.size].count(at => @matcher.is_wild(hand[at])) }
  if ideal >= to_beat { return none }
  if ideal.wilds == 0 {
    for at in 0..slots.size { suits[at] = hand[chosen[at]].suit }
    return ideal
  }

  quick: Clutter? = if @choose_suits(slots, combination, hand, chosen, edit suits) {
    Clutter { ..ideal, absent: @count_absent(slots, suits) }
  } else {
    none
  }

  if quick == ideal { return quick }

  floor = clutter.at_least(slots, combination, hand, @stand_ins, @deck_suits, ideal.wilds)
  if floor >= to_beat { return none }
  if quick == floor { return quick }

  tidiest = @rearrange(slots, combination, hand, edit chosen, edit suits)
  if tidiest < to_beat { tidiest } else { none }
}

inline fn Selector.play(
  self,
  catalog: Catalog,
  card: Card,
  rank: Int,
  suit: Int,
  combination: Int,
) -> Play {
  require 0 <= combination < @combinations.size

  spec is_allowed = catalog.has(card) and @stand_ins.allows(card, rank, suit, combination)
  claim result.card == card
  claim every wilds: List<Wild> {
    if @follows(wilds, catalog) and is_allowed {
      may_play_as(
        wilds,
        catalog.names.list[card.index],
        result.rank,
        result.suit,
        @combinations[combination],
      )
    }
  }

  play = Play { card, rank: catalog.ranks.list[rank], suit: catalog.suits.list[suit] }

  // The permits go by numbers, and the claim goes by the designer's names.
  prove every wilds: List<Wild> {
    if @follows(wilds, catalog) and is_allowed {
      may_play_as(
        wilds,
        catalog.names.list[card.index],
        play.rank,
        play.suit,
        @combinations[combination],
      )
    }
  } by {
    allowed_by_name(@stand_ins, wilds, catalog, @combinations, card, rank, suit, combination)
  }

  play
}

inline fn Selector.count_absent(self, slots: [Slot], suits: ShownSuits) -> Int {
  var count = 0
  for at, slot in slots { count += Int((@deck_suits[slot.rank] >> suits[at]) & 1 == 0) }
  count
}

// Whether each slot's card may be played as the slot's rank, in the suit that it's shown as.
spec fn Selector.allows(
  self,
  slots: [Slot],
  combination: Int,
  hand: [Card],
  chosen: Chosen,
  suits: ShownSuits,
) -> Bool {
  slots.size <= max_cards and every at, slot in slots {
    chosen[at] < hand.size
      and @stand_ins.allows(hand[chosen[at]], slot.rank, suits[at], combination)
  }
}

// Shows each card as itself if that fits its slot, and otherwise in the lowest suit that isn't a
// repeat, and if it can, isn't absent. This returns false where that leaves a card no suit.
inline fn Selector.choose_suits(
  self,
  slots: [Slot],
  combination: Int,
  hand: [Card],
  chosen: Chosen,
  edit suits: ShownSuits,
) -> Bool {
  require slots.size <= max_cards

  claim if result { @allows(slots, combination, hand, chosen, suits) }

  for at, slot in slots {
    card = hand[chosen[at]]
    if slot.takes_as_itself(card) and not @matcher.is_wild(card) {
      suits[at] = card.suit
      continue
    }

    var free = if slot.takes_as_itself(card) {
      u64(1) << card.suit
    } else {
      @stand_ins.suits_for(card, slot, combination) & ~held_suits(hand, slot.rank)
    }

    for earlier in 0..at {
      invariant every suit in 0..64 {
        if has_bit(free, suit) { @stand_ins.allows(card, slot.rank, suit, combination) }
      }

      is_rival = slots[earlier].rank == slot.rank and @matcher.is_wild(hand[chosen[earlier]])
      free &= ~(u64(is_rival) << suits[earlier])
    }

    if free == 0 { return false }
    if free & @deck_suits[slot.rank] != 0 { free &= @deck_suits[slot.rank] }
    suits[at] = u8(free.trailing_zeros())
  }

  true
}

// Chooses both the cards and their suits again, and returns the clutter that couldn't be helped.
fn Selector.rearrange(
  self,
  slots: [Slot],
  combination: Int,
  hand: [Card],
  edit chosen: Chosen,
  edit suits: ShownSuits,
) -> Clutter {
  require hand.size <= max_cards, slots.size <= max_cards

  claim are_different(chosen, slots.size, hand.size)
    and @allows(slots, combination, hand, chosen, suits)

  arrangement = clutter.arrange(slots, combination, hand, @stand_ins, @deck_suits)
  for at, showing in arrangement.showings {
    chosen[at] = u8(showing.position)
    suits[at] = u8(showing.suit)
  }

  arrangement.clutter
}
