// Builds the table for a game like poker, in which each combination either ignores suits or needs
// all of its cards in one. A state is then a hand of ranks and a prospect, and there are hardly
// more of those than the table has rows.
import parallel
import ./budget { Budget }
import ./builder { Builder }
import ./cards { Catalog }
import ./hands { Hands }
import ./machine { Machine }
import ./multisets { Multisets }
import ./prospects { Prospects, prospect_of, renaming_of }
import ./rows { Batch, Encoding, Entry, Shape }
import ./suitless { SuitCounter }
import ./tracks { Track, Tracks }
import ./views { View }

// One level's states. Hand n's prospects are in starts[n]..starts[n + 1].
data States { starts: List<Int>, prospects: List<u32> }

inline fn States.of_hand(self, hand: Int) -> [u32] { @prospects[@starts[hand]..@starts[hand + 1]] }

inline fn States.of_next_hand(self, hand: Int) -> [u32] {
  if hand + 2 < @starts.size { @of_hand(hand + 1) } else { [] }
}

// `symbols` has the symbol for each column of a row of one block.
data Ranks { shape: Shape, numbers: Multisets, symbols: List<u16> }

// `symbols` is as in `Ranks`.
pub type PokerGame { shape: Shape, symbols: List<u16>, by_suit: Tracks }

// Returns none if the game isn't of this kind.
pub fn PokerGame.of(
  views: [View],
  catalog: Catalog,
  hand_size: Size,
  edit budget: Budget,
) -> PokerGame? {
  if views.size < 2 { return none }
  (suited, by_rank) = (views[..views.size - 1], views[views.size - 1])
  if not suited.all(view => view.asks_for(1)) or not by_rank.asks_for(catalog.suits.count()) {
    return none
  }

  shape = Shape.of(catalog)
  symbols = try symbols_of_one_block(by_rank, shape)
  PokerGame { by_suit: try tracks.follow(suited, shape, hand_size, edit budget), shape, symbols }
}

pub fn PokerGame.build(
  self,
  views: [View],
  catalog: Catalog,
  hand_size: Size,
  edit budget: Budget,
) -> Machine {
  claim if succeeds { result.is_for(catalog) and result.hand_size == hand_size }

  PokerGame { shape, symbols, by_suit } = self
  (suited, by_rank) = (views[..views.size - 1], views.last_items(1))
  suit_count = catalog.suits.count()
  var starts: List<List<Track>> = [by_suit.first_by_suit]
  if suit_count <= suitless.max_counted_suits { starts.push(List.filled(suit_count, tracks.dead)) }

  var (levels, first_moves) = prospects.follow(by_suit, starts, shape, edit budget)
  var Hands { numbers, strengths, highest } =
    Hands(by_rank, by_rank[0].alphabet, hand_size, edit budget)
  ranks = Ranks { shape, numbers, symbols }

  var states: List<States> = [
    States { starts: [0, first_moves.size], prospects: first_moves.map(prospect_of) },
  ]
  for size in 1..hand_size {
    states.push(
      ranks.next_states(
        states[size - 1],
        levels[hand_size - size + 1],
        levels[hand_size - size].blocks.size,
        size,
        edit budget,
      )
    )
  }

  var builder = Builder(shape, max(highest, by_suit.highest))
  var below = Below { states: States { starts: [], prospects: [] }, prospect_count: 0, entries: [] }

  for size in reverse 0..hand_size {
    var level = Level { size, states: states.remove(size), prospects: levels.remove(1) }
    gathered = builder.gather(
      level.states.prospects.size,
      numbers.count(size),
      edit budget,
      (from, to, edit batch) => {
        if size + 1 == hand_size {
          ranks.push_last_rows(level, strengths, from, to, builder.below, edit batch)
        } else {
          ranks.push_rows(level, below, from, to, builder.below, edit batch)
        }
      },
    )

    // What's finished with is freed first, since memory peaks as a level is added.
    level.prospects.moves = []
    strengths = []
    below = Below {
      prospect_count: level.prospects.blocks.size,
      states: take level.states,
      entries: [],
    }

    below.entries = builder.add_level(gathered)
  }

  root = builder.below.renamed(below.entries[0], renaming_of(first_moves[0]))
  second = below.entries.get(1).map(entry => builder.suitless_state(entry, hand_size))
  var machine = builder.finish(root, hand_size)
  if second is some(state) {
    machine.set_suitless_start(catalog, state, SuitCounter(suited, catalog.kind_count()))
  }

  machine
}

// Returns none if the view tells two suits apart, as it does if only one of their cards is wild.
fn symbols_of_one_block(view: View, shape: Shape) -> List<u16>? {
  symbols = shape.columns().map(card => view.alphabet.symbol_of[card])
  blocks = symbols[shape.joker_count..]
  if not blocks.chunks(shape.rank_count).all(block => blocks.starts_with(block)) { return none }
  symbols[..shape.row_size(1)]
}

// Lists the states whose hands have this size. They may be many times as many as the smaller ones,
// so they're counted before any is stored.
fn Ranks.next_states(
  self,
  smaller: States,
  moves: Prospects,
  prospect_count: Int,
  size: Int,
  edit budget: Budget,
) -> States {
  budget.spend(8 * @numbers.count(size))
  var starts = List.filled(@numbers.count(size) + 1, 0)
  parallel.parts(edit starts[1..], @numbers.terms(size), (symbol, edit counts) => {
    @each_next(smaller, moves, prospect_count, size, symbol, (hand, _) => { counts[hand] += 1 })
  })

  for hand in 1..starts.size { starts[hand] += starts[hand - 1] }

  state_count = starts[starts.size - 1]
  budget.spend(4 * state_count)
  var prospects = List.filled(state_count, u32(0))
  bounds = @numbers.terms(size).map(hand => starts[hand])
  parallel.parts(edit prospects, bounds, (symbol, edit part) => {
    var count = 0
    @each_next(smaller, moves, prospect_count, size, symbol, (_, prospect) => {
      part[count] = prospect
      count += 1
    })
  })

  States { starts, prospects }
}

// Visits each state whose hand ends in this symbol, and so can be reached by dealing it last.
// `visit` gets the number of the hand without it, in order, and the state's prospect.
inline fn Ranks.each_next(
  self,
  smaller: States,
  moves: Prospects,
  prospect_count: Int,
  size: Int,
  symbol: Int,
  visit: fn(Int, u32),
) {
  columns =
    List.filled_by(@symbols.size, column => column).filter(column => @symbols[column] == symbol)
  var last_seen_in = List.filled(prospect_count, u32(0))
  for hand in 0..@numbers.term(size - 1, symbol + 1) {
    moves.prefetch(
      smaller.of_next_hand(hand),
      columns[0],
      columns[0] + moves.stride - @symbols.size + 1,
    )
    for prospect in smaller.of_hand(hand) {
      row = moves.moves[Int(prospect) * moves.stride..]
      for column in columns {
        for suit in 0..if column < @shape.joker_count { 1 } else { Int(moves.blocks[prospect]) } {
          next = prospect_of(row[suit * @shape.rank_count + column])
          if replace(edit last_seen_in[next], u32(hand + 1)) <= hand { visit(hand, next) }
        }
      }
    }
  }
}

// The level that's being added, whose hands have `size` cards, and the one below it.
data Level { size: Int, states: States, prospects: Prospects }
data Below { states: States, prospect_count: Size, entries: List<Entry> }

// With one card to come, an entry is the better of what the ranks and the suits make.
simd fn Ranks.push_last_rows(
  self,
  level: Level,
  strengths: [u32],
  from: Int,
  to: Int,
  encoding: Encoding,
  edit batch: Batch,
) {
  stride = Int(level.prospects.stride)
  var by_rank = List.filled(stride, u32(0)), row = List.filled(stride, Entry(0))
  @numbers.each(level.size, from, to, (hand, successors) => {
    for column, symbol in @symbols { by_rank[column] = strengths[successors[symbol]] }
    for column in @symbols.size..stride { by_rank[column] = by_rank[column - @shape.rank_count] }

    level.prospects.prefetch(level.states.of_next_hand(hand), 0, stride)
    for prospect in level.states.of_hand(hand) {
      by_suit = level.prospects.moves[prospect * stride..][..stride]
      for column in 0..stride { row[column] = max(by_rank[column], by_suit[column]) }

      batch.push(@shape, encoding, row, level.prospects.blocks[prospect])
    }
  })
}

// Fills all of a hand's rows together, a column at a time. Each column leads to one larger hand,
// whose few states can then be found directly by their prospects.
simd fn Ranks.push_rows(
  self,
  level: Level,
  below: Below,
  from: Int,
  to: Int,
  encoding: Encoding,
  edit batch: Batch,
) {
  (stride, moves) = (Int(level.prospects.stride), level.prospects.moves[..])
  var by_prospect = List.filled(below.prospect_count, u32(0)), rows = List<Entry>()
  @numbers.each(level.size, from, to, (hand, successors) => {
    own = level.states.of_hand(hand)
    rows.grow_to(own.size * stride, 0)
    for column, symbol in @symbols {
      entries = below.entries[below.states.starts[successors[symbol]]..]
      for at, prospect in below.states.of_hand(successors[symbol]) {
        by_prospect[prospect] = u32(at)
      }

      for at, prospect in own {
        var suited_column = column
        end = if column < @shape.joker_count {
          column + 1
        } else {
          @shape.row_size(level.prospects.blocks[prospect])
        }

        while suited_column < end {
          move = moves[prospect * stride + suited_column]
          rows[at * stride + suited_column] =
            encoding.renamed(entries[by_prospect[prospect_of(move)]], renaming_of(move))
          suited_column += @shape.rank_count
        }
      }
    }

    level.prospects.prefetch(level.states.of_next_hand(hand), 0, stride)
    for at, prospect in own {
      batch.push(@shape, encoding, rows[at * stride..], level.prospects.blocks[prospect])
    }
  })
}
