// Groups a game's patterns by what they can see of a card.
//
// There are often far too many hands to visit, but most patterns can't tell most cards apart. A
// pair only sees ranks, and a flush in hearts only sees which hearts there are. So patterns that
// ask for the same sets of suits form a view, in which cards that look alike are one symbol. Each
// view has few enough hands to visit them all, and the game is then the best of its views.
import ./budget { Budget }
import ./cards { Card, Catalog }
import ./patterns { Pattern, Slot, SuitSet }
import ./wilds { StandIns }

// Has the symbol for each card's index, and the index of one card for each symbol.
pub data Alphabet { symbol_of: List<u16>, examples: List<u16> }

// A pattern, whose slots are from..to in its view's `slots`.
pub data Goal { from: Size, to: Size, strength: u32 }

pub data View {
  suit_sets: List<SuitSet>,
  alphabet: Alphabet,
  // How many cards the deck has for each symbol. Any more in a hand fill no slot.
  supply: List<Int>,
  goals: List<Goal>,
  // Each of these is a position in `fillers`, which has the symbols that can fill it.
  slots: List<u32>,
  fillers: List<List<u16>>,
}

// Whether all of the view's slots take the same suits, and this many.
pub fn View.asks_for(self, suit_count: Int) -> Bool {
  @suit_sets is [suits] and suits.count_ones() == suit_count
}

// For a view that only asks for one suit, returns that suit.
pub fn View.suit(self) -> Int { @suit_sets[0].trailing_zeros() }

// Whether the two views give each hand of symbols the same strength.
pub fn View.scores_like(self, other: View) -> Bool {
  @supply == other.supply
    and @goals == other.goals
    and @slots == other.slots
    and @fillers == other.fillers
}

// Whether some goal could use more of a symbol than the supply. If not, a larger supply would give
// every hand the same strength.
pub fn View.runs_short(self) -> Bool {
  var left = copy @supply
  for goal in @goals {
    slots = @slots[goal.from..goal.to]
    for slot in slots {
      for symbol in @fillers[slot] {
        if left[symbol] == 0 { return true }
        left[symbol] -= 1
      }
    }

    for slot in slots {
      for symbol in @fillers[slot] { left[symbol] += 1 }
    }
  }

  false
}

// A view before it has symbols. The same slot is another demand in each combination, since a wild
// card may be allowed in only some.
data Group { goals: List<Goal> = [], slots: List<u32> = [], demands: Map<Demand, ()> = Map() }
data Demand { suits: SuitSet, rank: u32, combination: u32 }

// The views of the fewest suits come first. Their diagrams are small, so merging them with each
// other is cheaper than merging each with a large one.
pub fn list_views(
  patterns: [Pattern],
  catalog: Catalog,
  stand_ins: StandIns,
  edit budget: Budget,
) -> List<View> {
  var groups = Map<List<SuitSet>, Group>(), sets = List<SuitSet>()
  for pattern in patterns {
    sets.clear()
    for slot in pattern.slots { sets.push_unique(slot.suits) }
    sets.sort()
    groups.get_or_insert_by(sets, () => Group {}).add(pattern)
  }

  var views = List<View>()
  for (suit_sets, group) in groups.into_list() {
    views.push(view_of(group, suit_sets, catalog, stand_ins, edit budget))
  }

  views.sorted_by(view => view.suit_sets.sum(suits => suits.count_ones()))
}

fn Group.add(edit self, pattern: Pattern) {
  from = @slots.size
  for slot in pattern.slots {
    demand = Demand {
      suits: slot.suits,
      rank: u32(slot.rank),
      combination: u32(pattern.combination),
    }

    @slots.push(u32(@demands.position_or_insert(demand, ())))
  }

  @goals.push(Goal { from, to: @slots.size, strength: pattern.strength })
}

fn view_of(
  take group: Group,
  suit_sets: [SuitSet],
  catalog: Catalog,
  stand_ins: StandIns,
  edit budget: Budget,
) -> View {
  // The table only sees a card as its symbol, and that fills just the slots that the card may fill.
  spec listed = (old group).demands.keys()
  claim if succeeds {
    result.fillers.size == listed.size and result.alphabet.symbol_of.size == catalog.kind_count()
  }

  claim if succeeds {
    every card: Card {
      if catalog.has(card) {
        every at, demand in listed {
          demand.is_judged(
            result.fillers[at].has(result.alphabet.symbol_of[card.index]),
            card,
            catalog,
            stand_ins,
          )
        }
      }
    }
  }

  // Each card has a flag for each demand, and each symbol has two more copies of one card's.
  budget.spend((catalog.kind_count() + 2 * catalog.place_count()) * group.demands.size)

  // Two cards are one symbol if they can fill the same slots. Every suit is taken to have as many
  // of a rank as any has. That changes no hand that can be dealt, and lets the suits of an uneven
  // deck still share rows.
  demands = group.demands.keys()
  met = List.filled_by(
    catalog.kind_count(),
    index => demands_met(catalog.card_at(index), demands, catalog, stand_ins),
  )
  prove every card: Card {
    if catalog.has(card) { card == catalog.card_at(card.index) }
  }

  (alphabet, fits) = alphabet_by(catalog, stand_ins, suit_sets[0], met)

  budget.spend(2 * fits.sum(flags => flags.count(can_fill => can_fill)))
  var supply = List.filled(fits.size, 0), fillers = List.filled(group.demands.size, List<u16>())
  for index, symbol in alphabet.symbol_of {
    supply[symbol] += catalog.most_copies(catalog.card_at(index).place)
  }

  for symbol, flags in fits {
    invariant fillers.size == demands.size and every at, symbols in fillers {
      every other: u16 {
        symbols.has(other) == (other < symbol and fits[other].get(at) == true)
      }
    }

    for demand, can_fill in flags {
      invariant fillers.size == demands.size and every at, symbols in fillers {
        every other: u16 {
          symbols.has(other)
            == ((other < symbol or (other == symbol and at < demand))
              and fits[other].get(at) == true)
        }
      }

      if can_fill { fillers[demand].push(u16(symbol)) }
    }
  }

  View { suit_sets, alphabet, supply, goals: take group.goals, slots: take group.slots, fillers }
}

// A card that's left out of the deck is never dealt, so it needn't meet any demand.
spec fn Demand.is_judged(
  self,
  is_met: Bool,
  card: Card,
  catalog: Catalog,
  stand_ins: StandIns,
) -> Bool {
  fits = stand_ins.fits(card, Slot { rank: @rank, suits: @suits }, @combination)
  if is_met { fits } else { not fits or catalog.copies.get(card.index) == 0 }
}

fn demands_met(card: Card, demands: [Demand], catalog: Catalog, stand_ins: StandIns) -> List<Bool> {
  claim result.size == demands.size
  claim if catalog.has(card) {
    every at, demand in demands { demand.is_judged(result[at], card, catalog, stand_ins) }
  }

  is_in_deck = catalog.most_copies(card.place) > 0
  demands.map(demand => {
    is_in_deck
      and stand_ins.can_fill(
        card,
        Slot { rank: demand.rank, suits: demand.suits },
        demand.combination,
      )
  })
}

// Tells two cards apart if any of the views does.
pub fn joint_alphabet(views: [View], catalog: Catalog, stand_ins: StandIns) -> Alphabet {
  keys =
    List.filled_by(catalog.kind_count(), index => views.map(view => view.alphabet.symbol_of[index]))
  alphabet_by(catalog, stand_ins, 0, keys).0
}

// `keys` has one for each card's index. This makes a symbol for each different key, and also
// returns each symbol's key. The symbols follow the ranks, with wild cards last, which is the
// fastest order for hands.stet. Within a rank, `first_suits` come first, so that the views of two
// suits can come out equal.
fn alphabet_by<K: Key + Copy + Owned>(
  catalog: Catalog,
  stand_ins: StandIns,
  first_suits: SuitSet,
  keys: [K],
) -> (Alphabet, List<K>) {
  require keys.size == catalog.kind_count()

  claim result.0.symbol_of.size == keys.size
  claim every index, symbol in result.0.symbol_of { result.1.get(symbol) == keys[index] }

  cards = List
    .filled_by(catalog.kind_count(), index => catalog.card_at(index))
    .sorted_by(card => (stand_ins.is_wild(card), card.place, (first_suits >> card.suit) & 1 == 0))

  var examples = Map<K, u16>(), symbol_of = List.filled(cards.size, u16(0))
  for at, card in cards {
    invariant every done in cards[..at] {
      examples.keys().get(symbol_of[done.index]) == keys[done.index]
    }

    symbol_of[card.index] = u16(examples.position_or_insert(keys[card.index], card.index))
  }

  (Alphabet { symbol_of, examples: examples.values() }, examples.keys())
}
