import ./cards { Deck }
import ./names { Names }
import ./patterns { Pattern, Slot, SuitSet }
import ./rules { Rules }
import ./views { list_views }
import ./wilds { StandIns }

// The cards are 1a 2a 1b 2b, in that order.
fn diagram_of(patterns: [Pattern], hand_size: Size) -> (Diagram, Node) {
  var budget = Budget(100_000)
  rules = Rules { deck: Deck { ranks: ["1", "2"], suits: ["a", "b"] }, hand_size, combinations: [] }
  catalog = Catalog(rules.deck)
  stand_ins = StandIns(rules, catalog, Names([]))
  build_diagram(
    list_views(patterns, catalog, stand_ins, edit budget),
    catalog,
    hand_size,
    edit budget,
  )
}

fn row_of(diagram: Diagram, level: Int, node: Node) -> List<Node> {
  var row = List.filled(diagram.width, Node(0))
  diagram.read_row(level, node, edit row)
  row
}

fn state_after(diagram: Diagram, root: Node, hand_size: Int, cards: [Int]) -> Node {
  var node = root
  for dealt, card in cards { node = row_of(diagram, hand_size - dealt, node)[card] }
  node
}

fn pattern_of(strength: u32, ranks: [Int], suits: SuitSet) -> Pattern {
  Pattern { combination: 0, slots: ranks.map(rank => Slot { rank, suits }), strength }
}

test "a hand gets the best pattern that it fills, in any view" {
  patterns = [pattern_of(1, [1], 0b11), pattern_of(2, [0, 1], 0b10), pattern_of(3, [1, 1], 0b11)]
  (diagram, root) = diagram_of(patterns, 2)
  for (first, second, strength) in [(0, 2, 0), (0, 1, 1), (0, 3, 1), (2, 3, 2), (1, 3, 3)] {
    expect state_after(diagram, root, 2, [first, second]) == strength
    expect state_after(diagram, root, 2, [second, first]) == strength
  }
}

test "suits are remembered only while they can matter" {
  (diagram, root) = diagram_of([pattern_of(1, [0, 1], 0b01), pattern_of(2, [1, 1], 0b11)], 3)
  expect state_after(diagram, root, 3, [1]) != state_after(diagram, root, 3, [3])
  expect state_after(diagram, root, 3, [0, 1]) != state_after(diagram, root, 3, [2, 3])
  expect row_of(diagram, 1, state_after(diagram, root, 3, [1, 3])) == [2, 2, 2, 2]
}

test "with no patterns, every hand has a strength of 0" {
  (diagram, root) = diagram_of([], 2)
  expect state_after(diagram, root, 2, [each(0..4), each(0..4)]) == 0
}
