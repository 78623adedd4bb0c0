// A whole hand shows at a glance whether any suit has enough cards to matter. If none has, as in
// most hands of poker, its suits can be forgotten before the first card. The table has a second
// start for that, and the few rows that follow it stay in the cache.
import ./cards { Card }
import ./views { View }

// Has a byte for each suit, whose top bit is set once the suit has enough cards to matter.
pub type SuitCounts = u64

// That many bytes fit. A deck may have more suits, but its table then has no second start.
pub const max_counted_suits = 8
const enough = 128
const top_bits: SuitCounts = 0x8080_8080_8080_8080

// `by_card` has what each card adds. A wild card counts toward every suit that it can help.
pub data SuitCounter { empty: SuitCounts, by_card: List<SuitCounts> }

// The views have to be for one suit each.
pub fn SuitCounter.new(views: [View], kind_count: Size) -> SuitCounter {
  var counter = SuitCounter { empty: 0, by_card: List.filled(kind_count, 0) }
  for view in views {
    one = one_of(view.suit())
    fewest = view.goals.map(goal => goal.to - goal.from).min() else enough
    counter.empty += one * u64(enough - fewest)

    useful = Set.of(view.fillers.flatten())
    for index, symbol in view.alphabet.symbol_of {
      if useful.has(symbol) { counter.by_card[index] += one }
    }
  }

  counter
}

// A hand has at most 64 cards, so no byte carries into the next.
pub inline fn SuitCounter.count(self, cards: [Card]) -> SuitCounts {
  var counts = @empty
  for card in cards { counts += @by_card[card.index] }
  counts
}

// What a card adds if it only counts toward this suit.
pub fn one_of(suit: Int) -> SuitCounts { u64(1) << (8 * suit) }

// Has a one for each suit that matters.
pub fn suits_that_matter(counts: SuitCounts) -> SuitCounts { (counts & top_bits) / enough }

pub inline fn any_suit_matters(counts: SuitCounts) -> Bool { counts & top_bits != 0 }
