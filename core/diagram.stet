// A decision diagram: a store of states in which no two have the same future.
//
// A state's level is the number of cards that are still to come. At level 0, a state is just a
// strength. Above that, it's a row that has the next state for each card. Rows are built from the
// bottom up, and equal rows are stored once, so two states are the same number exactly when every
// way of finishing the hand gives both the same strength.
//
// Most games treat their suits alike, so that three clubs have the future of three hearts with the
// suits renamed. Such states share a row too. A state is a stored row and a turn, which says to
// move each later card that many suits along, wrapping around, before it's looked up. That's true
// of any game, and one that favors a suit just shares less.
import ./budget { Budget }
import ./errors { RulesError }
import ./pools { Pool }

// Above level 0, this has a stored row's id, and below that its turn.
pub type Node = u32

const turn_bits = 6
const max_rows = 1 << (32 - turn_bits)

// The weakest and the strongest hand that a state can end in.
data Bounds { lowest: u32, highest: u32 }

type Layer {
  rows: Pool<Node>,
  bounds: List<Bounds> = [],
  // The smallest turn that leaves each row's future as it is. A node's turn is always less.
  periods: List<u8> = [],
}

// A row has a block for each suit, and a block has an entry for each place. layers[0] stays empty.
pub type Diagram {
  pub readonly suit_count: Size,
  pub readonly block_size: Size,
  pub readonly width: Size,
  layers: List<Layer>,
}

// What one call of `better_of` keeps for a level: the pairs that it has merged, and a row to fill.
type Scratch { merged: Map<u64, Node>, row: List<Node> }

const bytes_per_row = 40
const bytes_per_pair = 32

pub fn id_of(node: Node) -> Int { node >> turn_bits }

pub fn turn_of(node: Node) -> Int { node & ((1 << turn_bits) - 1) }

pub inline fn node_of(id: Int, turn: Int) -> Node { u32((id << turn_bits) | turn) }

pub fn Diagram.new(suit_count: Size, block_size: Size, top_level: Size) -> Diagram {
  require suit_count <= 1 << turn_bits

  width = suit_count * block_size
  layers = List.filled(top_level + 1, Layer { rows: Pool(width) })
  Diagram { suit_count, block_size, width, layers }
}

pub fn Diagram.row_count(self, level: Int) -> Size { @layers[level].rows.count }

pub fn Diagram.highest_strength(self, level: Int, node: Node) -> Int {
  @layers[level].bounds[id_of(node)].highest
}

inline fn Diagram.stored_row(self, level: Int, id: Int) -> [Node] {
  @layers[level].rows.record(u32(id))
}

// Returns the state that's like this one after each later card has moved `turn` suits along.
pub inline fn Diagram.turned(self, level: Int, node: Node, turn: Int) -> Node {
  if level == 0 { return node }

  period = @layers[level].periods[id_of(node)]
  node_of(id_of(node), u32(turn_of(node) + turn) % period)
}

// Writes the state that each card leads to.
pub fn Diagram.read_row(self, level: Int, node: Node, edit row: [Node]) {
  row.copy_from(@stored_row(level, id_of(node)))
  @turn_row(level, edit row, turn_of(node))
}

fn Diagram.turn_row(self, level: Int, edit row: [Node], turn: Int) {
  if turn == 0 { return }

  row.rotate_left(turn * @block_size)
  if level == 1 { return }
  for edit next in row { next = @turned(level - 1, next, turn) }
}

// Returns the state that has this row, and adds it if it's new. The row may be left turned.
pub fn Diagram.node(edit self, level: Int, edit row: [Node], edit budget: Budget) -> Node {
  require level >= 1, row.size == @width

  // Of all the row's turns, the one that's stored is the first in dictionary order.
  var first = 0, period = @suit_count
  for turn in 1..@suit_count {
    order = @compare_turns(level, row, turn, first)
    if order < 0 { first = turn }
    if order == 0 {
      period = turn - first
      break
    }
  }

  @turn_row(level, edit row, first)
  id = @store(level, row, u8(period), edit budget)
  node_of(id, if first == 0 { 0 } else { period - first })
}

// Compares the row after one turn with the row after another, and returns the sign of the result.
fn Diagram.compare_turns(self, level: Int, row: [Node], a: Int, b: Int) -> Int {
  var at_a = a * @block_size, at_b = b * @block_size
  for _ in 0..row.size {
    (left, right) = (@turned(level - 1, row[at_a], a), @turned(level - 1, row[at_b], b))
    if left != right {
      return if left < right { -1 } else { 1 }
    }

    at_a = if at_a + 1 == row.size { 0 } else { at_a + 1 }
    at_b = if at_b + 1 == row.size { 0 } else { at_b + 1 }
  }

  0
}

// Returns the row's id.
fn Diagram.store(edit self, level: Int, row: [Node], period: u8, edit budget: Budget) -> Int {
  hash = row_hash(row)
  if @layers[level].rows.find(row, hash) is some(id) { return id }

  if @row_count(level) == max_rows { fail RulesError.too_many_states }
  budget.spend(4 * @width + bytes_per_row)
  bounds = @row_bounds(level, row)
  edit layer = @layers[level]
  layer.bounds.push(bounds)
  layer.periods.push(period)
  layer.rows.add(row, hash)
}

// Returns the state that ends every hand with the greater of the strengths that a and b give it.
pub fn Diagram.better_of(edit self, level: Int, a: Node, b: Node, edit budget: Budget) -> Node {
  require level >= 1

  var scratch = List.filled(level + 1, Scratch { merged: Map(), row: List.filled(@width, Node(0)) })
  @merge(level, a, b, edit scratch, edit budget)
}

// The scratch has an item for each level up to this one.
// allow(deep-input): it recurses once for each level, and a hand has at most 64.
fn Diagram.merge(
  edit self,
  level: Int,
  a: Node,
  b: Node,
  edit scratch: [Scratch],
  edit budget: Budget,
) -> Node {
  require level >= 1
  decreases level

  if a == b { return a }

  // This is where suits are forgotten: once a flush can't come or can't win, only the other is
  // left.
  (bounds_a, bounds_b) = (@layers[level].bounds[id_of(a)], @layers[level].bounds[id_of(b)])
  if bounds_a.lowest >= bounds_b.highest { return a }
  if bounds_b.lowest >= bounds_a.highest { return b }

  // Both are turned back until the less symmetric one is as it's stored, so that the work on a pair
  // serves for all of its turns.
  leads_a = @layers[level].periods[id_of(a)] >= @layers[level].periods[id_of(b)]
  lead = if leads_a { a } else { b }
  other = @turned(level, if leads_a { b } else { a }, @suit_count - turn_of(lead))
  pair = (u64(id_of(lead)) << 32) | u64(other)
  if scratch[level].merged.get(pair) is some(known) { return @turned(level, known, turn_of(lead)) }

  @read_row(level, other, edit scratch[level].row)
  if level == 1 {
    raise_to(edit scratch[1].row, @stored_row(1, id_of(lead)))
  } else {
    for card in 0..@width {
      (next_lead, next_other) = (@stored_row(level, id_of(lead))[card], scratch[level].row[card])
      next = @merge(level - 1, next_lead, next_other, edit scratch[..level], edit budget)
      scratch[level].row[card] = next
    }
  }

  node = @node(level, edit scratch[level].row, edit budget)
  budget.spend(bytes_per_pair)
  scratch[level].merged[pair] = node
  @turned(level, node, turn_of(lead))
}

simd fn raise_to(edit strengths: [u32], others: [u32]) {
  require others.size == strengths.size

  for at in 0..strengths.size { strengths[at] = max(strengths[at], others[at]) }
}

fn Diagram.row_bounds(self, level: Int, row: [Node]) -> Bounds {
  var lowest = u32.max_value(), highest = u32(0)
  for next in row {
    bounds = if level == 1 {
      Bounds { lowest: next, highest: next }
    } else {
      @layers[level - 1].bounds[id_of(next)]
    }

    lowest = min(lowest, bounds.lowest)
    highest = max(highest, bounds.highest)
  }

  Bounds { lowest, highest }
}

// A row is far longer than what pools.stet's hash is for. So each item is mixed with its position
// and not with the last item's result, and the loop can run in vectors.
simd fn row_hash(row: [Node]) -> u32 {
  var sum = u32(0)
  for at, node in row {
    mixed = (node +% u32.wrap(at) *% 0x9e37_79b9) *% 0x85eb_ca6b
    sum +%= (mixed ^ (mixed >> 15)) *% 0xc2b2_ae35
  }

  sum ^ (sum >> 16)
}
