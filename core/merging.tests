import random
import ../tests/games
import ./names { Names }
import ./patterns

test "the table gives any cards the strength that the diagram does" (seed: u32) {
  var rng = random.new(seed), budget = Budget(1 << 30)
  rules = games.random_rules(edit rng, most_suits: 7)
  catalog = Catalog(rules.deck)
  stand_ins = StandIns(rules, catalog, Names(rules.combinations.map(each => copy each.name)))
  ranked = patterns.list_patterns(rules, catalog, edit budget)
  (diagram, root) = views.build_diagram(ranked, catalog, stand_ins, rules.hand_size, edit budget)
  table = build(ranked, catalog, stand_ins, rules.hand_size, edit budget)

  columns = catalog.columns()
  var row = List.filled(diagram.width, Node(0))
  for _ in 0..200 {
    var node = root, state = table.start()
    for level in reverse 1..=rules.hand_size {
      column = rng.below(columns.size)
      diagram.read_row(level, node, edit row)
      (node, state) = (row[column], table.add(state, columns[column]))
    }

    expect state.strength() == node
  }
}
