// A game of three cards from a deck of two, as the strength of each of its eight hands. With few
// strengths, many states have the same future.
type Small = u32 where it <= 2
type Game = [Small; 8]

fn Diagram.from_strengths(edit self, level: Int, strengths: [u32]) -> Node {
  if level == 0 { return strengths[0] }

  half = strengths.size / 2
  left = @from_strengths(level - 1, strengths[..half])
  right = @from_strengths(level - 1, strengths[half..])
  var budget = Budget(1000)
  @node(level, [left, right], edit budget)
}

fn Diagram.strengths(self, level: Int, node: Node) -> List<u32> {
  if level == 0 {
    [node]
  } else {
    @row(level, node).flat_map(next => @strengths(level - 1, next))
  }
}

test "merging takes the better strength for every hand" (first: Game, second: Game) {
  var diagram = Diagram(2, 3), budget = Budget(10_000)
  a = diagram.from_strengths(3, first.map(small => u32(small)))
  b = diagram.from_strengths(3, second.map(small => u32(small)))
  merged = diagram.better_of(3, a, b, edit budget)

  expected = List.filled_by(8, hand => u32(max(first[hand], second[hand])))
  expect diagram.strengths(3, merged) == expected
  expect (a == b) == (first == second)
  expect diagram.from_strengths(3, expected) == merged
}

test "rows are still found after the index has grown" {
  var diagram = Diagram(2, 1), budget = Budget(1_000_000)
  for _ in 0..2 {
    for n in 0..u32(1000) { expect diagram.node(1, [n % 7, n], edit budget) == n }
  }

  expect diagram.node_count(1) == 1000
}

test "rows whose hashes collide are kept apart" {
  var seen = Map<u64, List<Node>>(), n = u32(0)
  while not seen.has(hash_of([n / 1000, n % 1000])) {
    seen[hash_of([n / 1000, n % 1000])] = [n / 1000, n % 1000]
    n += 1
  }

  row = [n / 1000, n % 1000]
  var diagram = Diagram(2, 1), budget = Budget(1000)
  expect diagram.node(1, row, edit budget) == 0
  expect diagram.node(1, seen[hash_of(row)], edit budget) == 1
}

test "a new row has to fit in the budget" {
  var diagram = Diagram(2, 1), budget = Budget(50)
  expect diagram.node(1, [1, 2], edit budget) == 0
  expect diagram.node(1, [1, 2], edit budget) == 0
  expect diagram.node(1, [2, 1], edit budget) fails :too_large(50)
}
