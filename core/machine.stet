// The finished table: a state machine that takes one lookup for each card.
//
// A row has a block of entries for each suit, but suits that can't matter any more have equal
// blocks. Each row is turned so that those come last, and only the first of them is stored. So a
// hand that could still be a flush usually takes two blocks, and one that can't takes one.
import ./cards { Card }
import ./diagram { Diagram, Node, id_of, turn_of }
import ./errors { RulesError }

// The higher strength wins, and equal ones tie. A hand that makes no combination has 0.
pub type Strength = u32

// A hand that has been partly dealt.
pub type State { position: Position, pub readonly missing: Size }

// A row starts at `block`. A card moves `turn` suits along before it's looked up, and the suits
// from `last_suit` on share a block. Once no cards are missing, `block` is the hand's strength.
data Position { block: Entry, last_suit: Suit, turn: Suit }

// An entry is a Position, in as few bytes as this table's largest one needs. Its turn is added to
// the turn so far.
pub type Machine {
  entries: List<u8>,
  entry_bytes: Int where 1 <= it <= max_entry_bytes,
  entry_mask: Entry,
  suit_bits: Int where 0 <= it <= 6,
  suit_mask: Suit,
  suit_count: Int where 1 <= it <= 64,
  block_size: Int where 1 <= it <= 1 << 16,
  first: Position,
  pub readonly hand_size: Size,
  pub readonly row_count: Size,
}

// These ranges, and those of Machine's fields, keep overflow checks out of a lookup.
const max_entry_bytes = 5
type Entry = Int where 0 <= it < 1 << (8 * max_entry_bytes)
type Suit = Int where 0 <= it < 64

// Where the rows of one level go. `stored` lists them in order, each with the turn that it's stored
// in, and `positions` says for a row's id how to reach it with a turn of 0.
type Level { stored: List<Node> = [], positions: List<Position?> }

// Every entry is read as a u64, so the last one needs this many bytes after it.
const padding = 7

const batch_size = 64

// Copies out the rows that a hand can reach. The diagram also has those of each view and merge.
pub fn Machine.new(source: Diagram, root: Node, hand_size: Size) -> Machine {
  (levels, block_count) = lay_out(source, root, hand_size)
  suit_bits = (source.suit_count - 1).bit_width()
  largest = max(block_count, source.highest_strength(hand_size, root))
  entry_bytes = (largest.bit_width() + 2 * suit_bits).ceil_div(8)
  if entry_bytes > max_entry_bytes { fail RulesError.too_many_states }

  var entries = List.filled(block_count * source.block_size * entry_bytes + padding, u8(0)), at = 0
  var row = List.filled(source.width, Node(0))
  for level in reverse 1..=hand_size {
    for node in levels[level].stored {
      source.read_row(level, node, edit row)
      kept = levels[level].position_of(node, source).last_suit + 1
      for next in row[..kept * source.block_size] {
        to = if level == 1 {
          Position { block: next, last_suit: 0, turn: 0 }
        } else {
          levels[level - 1].position_of(next, source)
        }

        entries.store_le64(
          at,
          u64((((to.block << suit_bits) | to.last_suit) << suit_bits) | to.turn),
        )
        at += entry_bytes
      }
    }
  }

  Machine {
    entries,
    entry_bytes,
    entry_mask: (1 << (8 * entry_bytes)) - 1,
    suit_bits,
    suit_mask: (1 << suit_bits) - 1,
    suit_count: source.suit_count,
    block_size: source.block_size,
    first: levels[hand_size].position_of(root, source),
    hand_size,
    row_count: levels.sum(level => level.stored.size),
  }
}

// Gives each row that can be reached its blocks, and also returns how many there are in all.
fn lay_out(source: Diagram, root: Node, hand_size: Size) -> (List<Level>, Int) {
  var levels = List.filled_by(hand_size + 1, level => {
    Level { positions: List<Position?>.filled(source.row_count(level), none) }
  })

  var block_count = 0, row = List.filled(source.width, Node(0)), reached: List<Node> = [root]
  for level in reverse 1..=hand_size {
    var is_reached = List.filled(source.row_count(level - 1), false), below = List<Node>()
    for node in reached {
      source.read_row(level, node, edit row)
      (turn, kept) = shortest_turn(row, source.block_size)
      stored = source.turned(level, node, turn)
      back = (source.suit_count - turn_of(stored)) % source.suit_count
      levels[level].stored.push(stored)
      levels[level].positions[id_of(node)] = Position {
        block: block_count,
        last_suit: kept - 1,
        turn: back,
      }

      block_count += kept

      if level == 1 { continue }
      for next in row {
        if not replace(edit is_reached[id_of(next)], true) { below.push(next) }
      }
    }

    reached = below
  }

  (levels, block_count)
}

// Returns the turn that puts the longest run of equal blocks last, and how many blocks are then
// needed.
fn shortest_turn(row: [Node], block_size: Int) -> (Int, Int) {
  suit_count = row.size / block_size
  var best = (0, suit_count), run = 1

  // A run may wrap around, so this goes around twice.
  for step in 1..2 * suit_count {
    (before, suit) = ((step - 1) % suit_count, step % suit_count)
    is_same = row[before * block_size..][..block_size] == row[suit * block_size..][..block_size]
    run = if is_same { run + 1 } else { 1 }
    if run >= suit_count { return (0, 1) }
    if suit_count - run + 1 < best.1 { best = ((suit + 1) % suit_count, suit_count - run + 1) }
  }

  best
}

fn Level.position_of(self, node: Node, source: Diagram) -> Position {
  position = @positions[id_of(node)] else panic("every row that can be reached was laid out")
  Position { ..position, turn: wrapped(position.turn + turn_of(node), source.suit_count) }
}

// Takes the sum of two suits or turns back into range.
inline fn wrapped(sum: Int, suit_count: Int) -> Int {
  if sum < suit_count { sum } else { sum - suit_count }
}

pub fn Machine.byte_count(self) -> Int { @entries.size }

pub fn Machine.start(self) -> State { State { position: @first, missing: @hand_size } }

pub inline fn Machine.add(self, state: State, card: Card) -> State {
  require state.missing > 0

  position = @follow(state.position, @locate(state.position, card))
  State { position, missing: state.missing - 1 }
}

// Returns where a card's entry starts.
inline fn Machine.locate(self, from: Position, card: Card) -> Int {
  require card.suit < @suit_count, card.place < @block_size

  block = from.block + min(wrapped(from.turn + card.suit, @suit_count), from.last_suit)
  (block * @block_size + card.place) * @entry_bytes
}

inline fn Machine.follow(self, from: Position, at: Int) -> Position {
  entry = Int(@entries.load_le64(at) & u64(@entry_mask))
  Position {
    block: entry >> (2 * @suit_bits),
    last_suit: (entry >> @suit_bits) & @suit_mask,
    turn: wrapped(from.turn + (entry & @suit_mask), @suit_count),
  }
}

pub inline fn Machine.add_all(self, state: State, cards: [Card]) -> State {
  var next = state
  for card in cards { next = @add(next, card) }
  next
}

// Returns the strength of each hand. `cards` has the hands one after another.
pub simd fn Machine.strengths(self, cards: [Card]) -> List<Strength> {
  var strengths = List<Strength>(), starts = [0; batch_size]

  // A large table isn't in the cache, and each of a hand's lookups has to wait for the last. So the
  // hands of a batch take turns, and their waits overlap.
  for batch in cards.chunks(batch_size * @hand_size) {
    count = batch.size / @hand_size
    var positions = [@first; batch_size]
    for dealt in 0..@hand_size {
      for hand in 0..count {
        starts[hand] = @locate(positions[hand], batch[hand * @hand_size + dealt])
        @entries.prefetch(starts[hand])
      }

      for hand in 0..count { positions[hand] = @follow(positions[hand], starts[hand]) }
    }

    for position in positions[..count] { strengths.push(u32(position.block)) }
  }

  strengths
}

pub inline fn State.strength(self) -> Strength {
  require @missing == 0

  u32(@position.block)
}
