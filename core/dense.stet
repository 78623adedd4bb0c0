// Builds the table by visiting every hand, for a game that has few enough of them. It takes no
// longer if the game has many views.
import ./budget { Budget }
import ./builder { Builder }
import ./cards { Catalog }
import ./hands { Hands }
import ./machine { Machine }
import ./multisets { Multisets }
import ./rows { Entry, Shape }
import ./views { Alphabet, View, joint_alphabet }
import ./wilds { StandIns }

// Merging gets slower with each view, so a game that has more is worth more hands. Past six of 54
// cards, the hands would take far more memory than merging does.
const hands_per_view = 2_000_000
const max_hands = 50_000_000

// The alphabet tells two cards apart if any of the game's views does.
pub type SmallGame { alphabet: Alphabet }

// Returns none if the game has too many hands.
pub fn SmallGame.of(
  views: [View],
  catalog: Catalog,
  stand_ins: StandIns,
  hand_size: Size,
) -> SmallGame? {
  alphabet = joint_alphabet(views, catalog, stand_ins)

  // A view that ignores suits is counted even if there's none, so that adding one never helps.
  view_count = 1 + views.count(view => not view.asks_for(catalog.suits.count()))
  limit = min(view_count * hands_per_view, max_hands)
  if views.size > 1 and not has_few_hands(alphabet.examples.size, hand_size, limit) { return none }
  SmallGame { alphabet }
}

pub fn SmallGame.build(
  self,
  views: [View],
  catalog: Catalog,
  hand_size: Size,
  edit budget: Budget,
) -> Machine {
  var hands = Hands(views, @alphabet, hand_size, edit budget)
  var builder = Builder(Shape.of(catalog), hands.highest)
  columns = builder.shape.columns().map(card => @alphabet.symbol_of[card])
  var entries = add_level(
    edit builder,
    hands.numbers,
    hand_size - 1,
    columns,
    hands.strengths.take(),
    strength => strength,
    edit budget,
  )
  for size in reverse 0..hand_size - 1 {
    entries =
      add_level(edit builder, hands.numbers, size, columns, entries, entry => entry, edit budget)
  }

  builder.finish(entries[0], hand_size)
}

fn has_few_hands(symbol_count: Int, hand_size: Int, limit: Int) -> Bool {
  var count = 1
  for size in 1..=hand_size {
    count = count * (symbol_count + size - 1) / size
    if count > limit { return false }
  }

  true
}

// Adds a state for each hand of this size. `larger` has an item for each hand of one card more.
fn add_level<T: Plain>(
  edit builder: Builder,
  numbers: Multisets,
  size: Int,
  columns: [u16],
  take larger: List<T>,
  entry_of: pure fn(T) -> Entry,
  edit budget: Budget,
) -> List<Entry> {
  count = numbers.count(size)
  level = builder.gather(count, count, edit budget, (from, to, edit batch) => {
    var row = List.filled(columns.size, Entry(0))
    numbers.each(size, from, to, (hand, successors) => {
      // Each symbol's successors mostly come one after another, but there are too many symbols for
      // the processor to notice.
      for symbol in hand % 8..successors.size by 8 { larger.prefetch(successors[symbol] + 24) }
      for column, edit entry in row { entry = entry_of(larger[successors[columns[column]]]) }
      batch.push(builder.shape, builder.below, row, builder.shape.renamings.suit_count)
    })
  })

  larger = []
  builder.add_level(level)
}
