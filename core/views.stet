// Groups a game's patterns by what they can see of a card.
//
// There are often far too many hands to visit, but most patterns can't tell most cards apart. A
// pair only sees ranks, and a flush in hearts only sees which hearts there are. So patterns that
// ask for the same sets of suits form a view, in which cards that look alike are one symbol. Each
// view has few enough hands to visit them all, and the game is then the best of its views.
import ./budget { Budget }
import ./cards { Card, Catalog }
import ./patterns { Pattern, Slot, SuitSet }
import ./wilds { StandIns }

// Has the symbol for each card's index, and the index of one card for each symbol.
pub data Alphabet { symbol_of: List<u16>, examples: List<u16> }

// A pattern, whose slots are from..to in its view's `slots`.
pub data Goal { from: Size, to: Size, strength: u32 }

pub data View {
  suit_sets: List<SuitSet>,
  alphabet: Alphabet,
  // How many cards the deck has for each symbol.
  supply: List<Int>,
  goals: List<Goal>,
  // Each of these is a position in `fillers`, which has the symbols that can fill it.
  slots: List<u32>,
  fillers: List<List<u16>>,
}

// For a view that only asks for one suit, returns that suit.
pub fn View.suit(self) -> Int { @suit_sets[0].trailing_zeros() }

// Whether the two views give each hand of symbols the same strength.
pub fn View.scores_like(self, other: View) -> Bool {
  @supply == other.supply
    and @goals == other.goals
    and @slots == other.slots
    and @fillers == other.fillers
}

// A view before it has symbols. The same slot is another demand in each combination, since a wild
// card may be allowed in only some.
data Group { goals: List<Goal> = [], slots: List<u32> = [], demands: Map<Demand, ()> = Map() }
data Demand { suits: SuitSet, rank: u32, combination: u32 }

// The views of the fewest suits come first. Their diagrams are small, so merging them with each
// other is cheaper than merging each with a large one.
pub fn list_views(
  patterns: [Pattern],
  catalog: Catalog,
  stand_ins: StandIns,
  edit budget: Budget,
) -> List<View> {
  var groups = Map<List<SuitSet>, Group>(), sets = List<SuitSet>()
  for pattern in patterns {
    sets.clear()
    for slot in pattern.slots { sets.push_unique(slot.suits) }
    sets.sort()
    groups.get_or_insert_by(sets, () => Group {}).add(pattern)
  }

  var views = List<View>()
  for (suit_sets, group) in groups.into_list() {
    views.push(view_of(group, suit_sets, catalog, stand_ins, edit budget))
  }

  views.sorted_by(view => view.suit_sets.sum(suits => suits.count_ones()))
}

fn Group.add(edit self, pattern: Pattern) {
  from = @slots.size
  for slot in pattern.slots {
    demand = Demand {
      suits: slot.suits,
      rank: u32(slot.rank),
      combination: u32(pattern.combination),
    }

    @slots.push(u32(@demands.position_or_insert(demand, ())))
  }

  @goals.push(Goal { from, to: @slots.size, strength: pattern.strength })
}

fn view_of(
  take group: Group,
  suit_sets: [SuitSet],
  catalog: Catalog,
  stand_ins: StandIns,
  edit budget: Budget,
) -> View {
  budget.spend(catalog.kind_count() * group.demands.size)

  // Two cards are one symbol if they can fill the same slots. Every suit is taken to have as many
  // of a rank as any has. That changes no hand that can be dealt, and lets the suits of an uneven
  // deck still share rows.
  (alphabet, fits) = alphabet_by(catalog, stand_ins, suit_sets[0], card => {
    is_in_deck = catalog.most_copies(card.place) > 0
    group.demands.map((demand, _) => {
      is_in_deck
        and stand_ins.can_fill(
          card,
          Slot { rank: demand.rank, suits: demand.suits },
          demand.combination,
        )
    })
  })

  var supply = List.filled(fits.size, 0), fillers = List.filled(group.demands.size, List<u16>())
  for index, symbol in alphabet.symbol_of {
    supply[symbol] += catalog.most_copies(catalog.card_at(index).place)
  }

  for symbol, flags in fits {
    for demand, can_fill in flags {
      if can_fill { fillers[demand].push(u16(symbol)) }
    }
  }

  View { suit_sets, alphabet, supply, goals: take group.goals, slots: take group.slots, fillers }
}

// Tells two cards apart if any of the views does.
pub fn joint_alphabet(views: [View], catalog: Catalog, stand_ins: StandIns) -> Alphabet {
  alphabet_by(
    catalog,
    stand_ins,
    0,
    card => views.map(view => view.alphabet.symbol_of[card.index]),
  ).0
}

// Makes a symbol for each key, and also returns the keys. The symbols follow the ranks, with wild
// cards last, which is the fastest order for hands.stet. Within a rank, `first_suits` come first,
// so that the views of two suits can come out equal.
fn alphabet_by<K: Key + Copy + Owned>(
  catalog: Catalog,
  stand_ins: StandIns,
  first_suits: SuitSet,
  key_of: fn(Card) -> K,
) -> (Alphabet, List<K>) {
  cards = List
    .filled_by(catalog.kind_count(), index => catalog.card_at(index))
    .sorted_by(card => (stand_ins.is_wild(card), card.place, (first_suits >> card.suit) & 1 == 0))

  var examples = Map<K, u16>(), symbol_of = List.filled(cards.size, u16(0))
  for card in cards {
    symbol_of[card.index] = u16(examples.position_or_insert(key_of(card), card.index))
  }

  (Alphabet { symbol_of, examples: examples.values() }, examples.keys())
}
