// The finished table: a state machine that takes one lookup for each card.
import ./cards { Card }
import ./diagram { Diagram, Node }

// The higher strength wins, and equal ones tie. A hand that makes no combination has 0.
pub type Strength = u32

// A hand that has been partly dealt. Each later card moves `turn` suits along before it's looked up
// in the row. Once no cards are missing, `row` is the hand's strength.
pub type State { row: u32, turn: u32, pub readonly missing: u32 }

// The next row, and how much further to turn.
data Entry { row: u32, turn: u32 }

// Each row has a block for each suit, and an entry for each place in that. The first row is for an
// empty hand.
pub type Machine {
  entries: List<Entry>,
  suit_count: Size,
  block_size: Size,
  pub readonly hand_size: Size,
}

// Copies out the rows that a hand can reach. The diagram also has those of each view and merge.
pub fn Machine.new(source: Diagram, root: Node, hand_size: Size) -> Machine {
  var entries = List<Entry>(), nodes: List<Node> = [root], row_count = u32(1)
  var row = List.filled(source.width, Node(0))
  for level in reverse 2..=hand_size {
    var entry_of = List<Entry?>.filled(source.row_count(level - 1), none), below = List<Node>()
    for node in nodes {
      source.read_row(level, node, edit row)
      for next in row {
        (id, turn) = (diagram.id_of(next), diagram.turn_of(next))
        entry = entry_of[id] else {
          below.push(next)
          row_count += 1
          Entry { row: row_count - 1, turn: u32(source.suit_count - turn) }
        }

        entry_of[id] = entry
        entries.push(Entry { ..entry, turn: u32((Int(entry.turn) + turn) % source.suit_count) })
      }
    }

    nodes = below
  }

  for node in nodes {
    source.read_row(1, node, edit row)
    for strength in row { entries.push(Entry { row: strength, turn: 0 }) }
  }

  entries.shrink_to_fit()
  Machine { entries, suit_count: source.suit_count, block_size: source.block_size, hand_size }
}

pub fn Machine.row_count(self) -> Int { @entries.size / (@suit_count * @block_size) }

pub fn Machine.byte_count(self) -> Int { 8 * @entries.size }

pub fn Machine.start(self) -> State { State { row: 0, turn: 0, missing: u32(@hand_size) } }

pub inline fn Machine.add(self, state: State, card: Card) -> State {
  require state.missing > 0, card.suit < @suit_count, card.place < @block_size

  block = Int(state.row) * @suit_count + @wrapped(state.turn + card.suit)
  entry = @entries[block * @block_size + card.place]
  State { row: entry.row, turn: u32(@wrapped(state.turn + entry.turn)), missing: state.missing - 1 }
}

// Takes the sum of two suits or turns back into range.
inline fn Machine.wrapped(self, sum: Int) -> Int {
  if sum < @suit_count { sum } else { sum - @suit_count }
}

pub inline fn Machine.add_all(self, state: State, cards: [Card]) -> State {
  var next = state
  for card in cards { next = @add(next, card) }
  next
}

pub inline fn State.strength(self) -> Strength {
  require @missing == 0

  @row
}
