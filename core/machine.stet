// The finished table: a state machine that takes one lookup for each card.
import ./cards { Card }
import ./diagram { Diagram, Node }

// The higher strength wins, and equal ones tie. A hand that makes no combination has 0.
pub type Strength = u32

// A hand that has been partly dealt. Once no cards are missing, `row` is its strength.
pub type State { row: u32, pub readonly missing: u32 }

State is Equal

// Each row has an entry for each card. The first row is for an empty hand.
pub type Machine { entries: List<u32>, width: Size, pub readonly hand_size: Size }

// Copies out the states that a hand can reach. The diagram also has those of each view and merge.
pub fn Machine.new(diagram: Diagram, root: Node, hand_size: Size) -> Machine {
  var entries = List<u32>(), nodes: List<Node> = [root], row_count = u32(1)
  for level in reverse 2..=hand_size {
    // No entry leads to row 0, so that marks a node that hasn't been met yet.
    var row_of = List.filled(diagram.node_count(level - 1), u32(0)), below = List<Node>()
    for node in nodes {
      for next in diagram.row(level, node) {
        if row_of[next] == 0 {
          row_of[next] = row_count
          row_count += 1
          below.push(next)
        }

        entries.push(row_of[next])
      }
    }

    nodes = below
  }

  for node in nodes { entries.extend(diagram.row(1, node)) }
  entries.shrink_to_fit()
  Machine { entries, width: diagram.width, hand_size }
}

pub fn Machine.row_count(self) -> Int { @entries.size / @width }

pub fn Machine.byte_count(self) -> Int { 4 * @entries.size }

pub fn Machine.start(self) -> State { State { row: 0, missing: u32(@hand_size) } }

pub inline fn Machine.add(self, state: State, card: Card) -> State {
  require state.missing > 0, card.index < @width

  State { row: @entries[Int(state.row) * @width + card.index], missing: state.missing - 1 }
}

pub inline fn Machine.add_all(self, state: State, cards: [Card]) -> State {
  var next = state
  for card in cards { next = @add(next, card) }
  next
}

pub inline fn State.strength(self) -> Strength {
  require @missing == 0

  @row
}
