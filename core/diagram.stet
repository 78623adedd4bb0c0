// A decision diagram: a store of states in which no two have the same future.
//
// A state's level is the number of cards that are still to come. At level 0, a state is just a
// strength. Above that, it's a row that has the next state for each card. Rows are built from the
// bottom up, and equal rows are stored once, so two states are the same number exactly when every
// way of finishing the hand gives both the same strength.
import ./budget { Budget }

pub type Node = u32

// The weakest and the strongest hand that a state can end in.
data Bounds { lowest: u32, highest: u32 }

type Layer {
  rows: List<Node> = [],
  bounds: List<Bounds> = [],
  // A hash table with open addressing, which is at most half full. An entry has a row's hash in its
  // top half and one more than its node in its bottom half, so that 0 is free to mean empty.
  index: List<u64> = List.filled(16, u64(0)),
}

// layers[0] stays empty.
pub type Diagram { pub readonly width: Size, layers: List<Layer> }

// What one call of `better_of` keeps for a level: the pairs that it has merged, and a row to fill.
type Scratch { merged: Map<u64, Node>, row: List<Node> }

const bytes_per_node = 40
const bytes_per_pair = 32

pub fn Diagram.new(width: Size, top_level: Size) -> Diagram {
  Diagram { width, layers: List.filled(top_level + 1, Layer {}) }
}

pub fn Diagram.node_count(self, level: Int) -> Size { @layers[level].bounds.size }

pub fn Diagram.row(self, level: Int, node: Node) -> [Node] {
  @layers[level].rows[Int(node) * @width..][..@width]
}

// Returns the state that has this row, and adds it if it's new.
pub fn Diagram.node(edit self, level: Int, row: [Node], edit budget: Budget) -> Node {
  require level >= 1, row.size == @width

  hash = hash_of(row)
  mask = @layers[level].index.size - 1
  var at = Int(hash) & mask
  while @layers[level].index[at] != 0 {
    entry = @layers[level].index[at]
    node = u32.wrap(entry) - 1
    if entry >> 32 == hash and @row(level, node) == row { return node }
    at = (at + 1) & mask
  }

  budget.spend(4 * @width + bytes_per_node)
  bounds = @row_bounds(level, row)
  edit layer = @layers[level]
  layer.rows.extend(row)
  layer.bounds.push(bounds)
  layer.index[at] = (hash << 32) | u64(layer.bounds.size)
  if 2 * layer.bounds.size > layer.index.size { layer.grow_index() }
  u32(layer.bounds.size - 1)
}

// Returns the state that ends every hand with the greater of the strengths that a and b give it.
pub fn Diagram.better_of(edit self, level: Int, a: Node, b: Node, edit budget: Budget) -> Node {
  var scratch = List.filled(level + 1, Scratch { merged: Map(), row: List.filled(@width, Node(0)) })
  @merge(level, a, b, edit scratch, edit budget)
}

// The scratch has an item for each level up to this one.
// allow(deep-input): it recurses once for each level, and a hand has at most 64.
fn Diagram.merge(
  edit self,
  level: Int,
  a: Node,
  b: Node,
  edit scratch: [Scratch],
  edit budget: Budget,
) -> Node {
  decreases level

  if level == 0 or a == b { return max(a, b) }

  // This is where suits are forgotten: once a flush can't come or can't win, only the other is
  // left.
  (first, second) = (@layers[level].bounds[a], @layers[level].bounds[b])
  if first.lowest >= second.highest { return a }
  if second.lowest >= first.highest { return b }

  pair = (u64(a) << 32) | u64(b)
  if scratch[level].merged.get(pair) is some(known) { return known }

  if level == 1 {
    greater_items(@row(1, a), @row(1, b), edit scratch[1].row)
  } else {
    for card in 0..@width {
      (next_a, next_b) = (@row(level, a)[card], @row(level, b)[card])
      next = @merge(level - 1, next_a, next_b, edit scratch[..level], edit budget)
      scratch[level].row[card] = next
    }
  }

  node = @node(level, scratch[level].row, edit budget)
  budget.spend(bytes_per_pair)
  scratch[level].merged[pair] = node
  node
}

simd fn greater_items(a: [Node], b: [Node], edit out: [Node]) {
  require a.size == out.size, b.size == out.size

  for at in 0..out.size { out[at] = max(a[at], b[at]) }
}

fn Diagram.row_bounds(self, level: Int, row: [Node]) -> Bounds {
  var lowest = u32.max_value(), highest = u32(0)
  for next in row {
    bounds = if level == 1 {
      Bounds { lowest: next, highest: next }
    } else {
      @layers[level - 1].bounds[next]
    }

    lowest = min(lowest, bounds.lowest)
    highest = max(highest, bounds.highest)
  }

  Bounds { lowest, highest }
}

fn Layer.grow_index(edit self) {
  var larger = List.filled(2 * @index.size, u64(0))
  mask = larger.size - 1
  for entry in @index {
    if entry == 0 { continue }
    var at = Int(entry >> 32) & mask
    while larger[at] != 0 { at = (at + 1) & mask }
    larger[at] = entry
  }

  @index = larger
}

// Returns 32 bits. Each item is mixed with its position and not with the last item's result, so
// that the loop can run in vectors.
simd fn hash_of(row: [Node]) -> u64 {
  var sum = u32(0)
  for at, node in row {
    mixed = (node +% u32.wrap(at) *% 0x9e37_79b9) *% 0x85eb_ca6b
    sum +%= (mixed ^ (mixed >> 15)) *% 0xc2b2_ae35
  }

  u64(sum ^ (sum >> 16))
}
