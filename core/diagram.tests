// A game of two cards from a deck of one rank and four suits, as the strength of each of its
// sixteen hands. With few strengths, many states have the same future.
type Small = u32 where it <= 1
type Game = [Small; 16]

fn Diagram.node_with(edit self, level: Int, row: [Node], memory_limit: Size = 1000) -> Node {
  var budget = Budget(memory_limit), scratch = copy row
  @node(level, edit scratch, edit budget)
}

fn Diagram.from_strengths(edit self, level: Int, strengths: [u32]) -> Node {
  if level == 0 { return strengths[0] }

  var row = List<Node>()
  for part in strengths.chunks(strengths.size / @width) {
    row.push(@from_strengths(level - 1, part))
  }

  @node_with(level, row)
}

fn Diagram.strengths(self, level: Int, node: Node) -> List<u32> {
  if level == 0 { return [node] }

  var row = List.filled(@width, Node(0))
  @read_row(level, node, edit row)
  row.flat_map(next => @strengths(level - 1, next))
}

test "merging takes the better strength for every hand" (first: Game, second: Game) {
  // The same sixteen strengths also make a game of four cards from two suits, or two from two
  // ranks.
  for (suit_count, block_size, level) in [(4, 1, 2), (2, 1, 4), (2, 2, 2), (1, 2, 4)] {
    var diagram = Diagram(suit_count, block_size, level), budget = Budget(10_000)
    a = diagram.from_strengths(level, first.map(small => u32(small)))
    b = diagram.from_strengths(level, second.map(small => u32(small)))
    merged = diagram.better_of(level, a, b, edit budget)

    expected = List.filled_by(16, hand => u32(max(first[hand], second[hand])))
    expect diagram.strengths(level, merged) == expected
    expect (a == b) == (first == second)
    expect diagram.from_strengths(level, expected) == merged
  }
}

test "a game with its suits moved along takes no new rows" (game: Game) {
  var diagram = Diagram(4, 1, 2)
  node = diagram.from_strengths(2, game.map(small => u32(small)))
  counts = (diagram.row_count(1), diagram.row_count(2))
  for turn in 0..4 {
    moved = List.filled_by(16, hand => u32(game[(hand / 4 + turn) % 4 * 4 + (hand + turn) % 4]))
    expect diagram.from_strengths(2, moved) == diagram.turned(2, node, turn)
  }

  expect (diagram.row_count(1), diagram.row_count(2)) == counts
}

test "rows are still found after the index has grown" {
  var diagram = Diagram(1, 2, 1)
  for _ in 0..2 {
    for n in 0..u32(1000) { expect id_of(diagram.node_with(1, [n % 7, n])) == n }
  }

  expect diagram.row_count(1) == 1000
}

test "rows whose hashes collide are kept apart" {
  var seen = Map<u32, List<Node>>(), n = u32(0)
  while not seen.has(row_hash([n / 1000, n % 1000])) {
    seen[row_hash([n / 1000, n % 1000])] = [n / 1000, n % 1000]
    n += 1
  }

  row = [n / 1000, n % 1000]
  var diagram = Diagram(1, 2, 1)
  expect id_of(diagram.node_with(1, row)) == 0
  expect id_of(diagram.node_with(1, seen[row_hash(row)])) == 1
}

test "a new row has to fit in the budget" {
  var diagram = Diagram(1, 2, 1)
  expect diagram.node_with(1, [1, 2], 50) == 0
  expect diagram.node_with(1, [1, 2], 0) == 0
  expect diagram.node_with(1, [2, 1], 2) fails :too_large(2)
}
