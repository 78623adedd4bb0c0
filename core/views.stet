// Builds the diagram of a game from its patterns.
//
// There are far too many hands to visit, but most patterns can't tell most cards apart. A pair only
// sees ranks, and a flush in hearts only sees which hearts there are. So patterns that ask for the
// same sets of suits form a view, in which cards that look alike are one symbol. Each view has few
// enough hands to visit them all, and the game is then the best of its views.
import ./budget { Budget }
import ./cards { Catalog }
import ./diagram { Diagram, Node }
import ./multisets { Multisets }
import ./patterns { Pattern, Slot, SuitSet }
import ./wilds { StandIns }

// How the cards look to one view. `columns` has the symbol for each entry of a row. `fillers` has
// the symbols that can fill each slot in each combination, since a wild card may be allowed in only
// some.
type Alphabet { columns: List<Int>, supply: List<Int>, fillers: Map<(Int, Slot), List<Int>> }

// Returns the diagram, and its state for a hand that has no cards yet.
pub fn build_diagram(
  patterns: [Pattern],
  catalog: Catalog,
  stand_ins: StandIns,
  hand_size: Size,
  edit budget: Budget,
) -> (Diagram, Node) {
  var diagram = Diagram(catalog.suits.count(), catalog.place_count(), hand_size), root: Node = 0
  for level in 1..=hand_size {
    var row = List.filled(diagram.width, root)
    root = diagram.node(level, edit row, edit budget)
  }

  for view in group_into_views(patterns) {
    alphabet = Alphabet(view, catalog, stand_ins, edit budget)
    node = add_view(edit diagram, view, alphabet, hand_size, edit budget)
    root = diagram.better_of(hand_size, root, node, edit budget)
  }

  (diagram, root)
}

// The views of the fewest suits come first. Their diagrams are small, so merging them with each
// other is cheaper than merging each with a large one.
fn group_into_views(patterns: [Pattern]) -> List<List<Pattern>> {
  var views = Map<List<SuitSet>, List<Pattern>>()
  for pattern in patterns {
    var sets = pattern.slots.map(slot => slot.suits).sorted()
    sets.dedup()
    views.get_or_insert(sets, []).push(pattern)
  }

  var in_order = views.into_list()
  in_order.sort_by(((sets, _)) => sets.sum(suits => suits.count_ones()))
  in_order.map(((_, view)) => copy view)
}

fn add_view(
  edit diagram: Diagram,
  view: [Pattern],
  alphabet: Alphabet,
  hand_size: Size,
  edit budget: Budget,
) -> Node {
  hands = Multisets(alphabet.supply.size, hand_size, 4, edit budget)

  // Every hand's strength is at level 0, and each level above is made from the one below.
  var below = best_strengths(view, alphabet, hands, hand_size)
  var row = List.filled(diagram.width, Node(0))
  for level in 1..=hand_size {
    var nodes = List<Node>()
    hands.each(hand_size - level, (_, successors) => {
      for column, symbol in alphabet.columns { row[column] = below[successors[symbol]] }
      nodes.push(diagram.node(level, edit row, edit budget))
    })

    below = nodes
  }

  below[0]
}

fn Alphabet.new(
  view: [Pattern],
  catalog: Catalog,
  stand_ins: StandIns,
  edit budget: Budget,
) -> Alphabet {
  var fillers = Map<(Int, Slot), List<Int>>()
  for pattern in view {
    for slot in pattern.slots { _ = fillers.get_or_insert((pattern.combination, slot), []) }
  }

  // Two cards are one symbol if they can fill the same slots.
  var symbols = Map<List<Bool>, Int>(), symbol_of = List<Int>()
  for index in 0..catalog.kind_count() {
    // Every suit is taken to have as many of a rank as any has. That changes no hand that can be
    // dealt, and lets the suits of an uneven deck still share rows.
    card = catalog.card_at(index)
    copies = catalog.most_copies(card.place)
    budget.spend(fillers.size)
    fits = fillers.map(
      ((combination, slot), _) => copies > 0 and stand_ins.can_fill(card, slot, combination)
    )
    symbol = symbols.position_or_insert(fits, 0)
    symbols.value_at(symbol) += copies
    symbol_of.push(symbol)
  }

  for symbol in 0..symbols.size {
    for at, fits in symbols.key_at(symbol) {
      if fits { fillers.value_at(at).push(symbol) }
    }
  }

  columns = catalog.columns().map(card => symbol_of[card.index])
  Alphabet { columns, supply: symbols.values(), fillers }
}

// Returns the strength of each full hand of the view's symbols.
fn best_strengths(
  view: [Pattern],
  alphabet: Alphabet,
  hands: Multisets,
  hand_size: Size,
) -> List<u32> {
  var best = List.filled_by(hand_size + 1, size => List.filled(hands.count(size), u32(0)))
  for pattern in view {
    edit exact = best[pattern.slots.size]
    for symbols in alphabet.fillings(pattern) {
      number = hands.number(symbols)
      exact[number] = max(exact[number], pattern.strength)
    }
  }

  // A hand is at least as strong as it is without any one of its cards.
  for size in 0..hand_size {
    hands.each(size, (number, successors) => {
      strength = best[size][number]
      edit larger = best[size + 1]
      for successor in successors { larger[successor] = max(larger[successor], strength) }
    })
  }

  best.remove(hand_size)
}

// Returns each multiset that fills the pattern's slots, and that the deck can supply.
fn Alphabet.fillings(self, pattern: Pattern) -> List<List<Int>> {
  var fillings: List<List<Int>> = [[]]
  for slot in pattern.slots {
    var larger = Set<List<Int>>()
    for filling in fillings {
      for symbol in @fillers[(pattern.combination, slot)] {
        if filling.count(used => used == symbol) < @supply[symbol] {
          larger.add(((copy filling) + [symbol]).sorted())
        }
      }
    }

    fillings = larger.keys()
  }

  fillings
}
