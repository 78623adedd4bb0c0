// Builds the table for any game, by making a diagram for each view and merging them. It never has
// to visit all of the game's hands. building.stet says when it's used.
import ./budget { Budget }
import ./builder { Builder }
import ./cards { Card, Catalog }
import ./diagram { Diagram, Node, id_of, node_of, turn_of }
import ./hands { Hands }
import ./machine { Machine }
import ./rows { Entry, Shape }
import ./views { View }

pub fn build(views: [View], catalog: Catalog, hand_size: Size, edit budget: Budget) -> Machine {
  (diagram, root) = build_diagram(views, catalog, hand_size, edit budget)
  copy_out(diagram, root, Shape.of(catalog), hand_size)
}

// Lists the card for each entry of a diagram's row. That has each place of each suit, with the
// jokers in every suit, so that moving the suits along just rotates the row.
fn diagram_cards(catalog: Catalog) -> List<Card> {
  (rank_count, suit_count) = (catalog.ranks.count(), catalog.suits.count())
  var cards = List<Card>()
  for suit in 0..suit_count {
    for rank in 0..rank_count { cards.push(catalog.card_at(suit * rank_count + rank)) }
    for joker in suit_count * rank_count..catalog.kind_count() {
      cards.push(catalog.card_at(joker))
    }
  }

  cards
}

// Lays a diagram's row out in the table's columns, which have the jokers just once, before the
// suits.
inline fn to_columns(nexts: [Node], block_size: Size, shape: Shape, edit row: List<Entry>) {
  row.clear()
  for next in nexts[shape.rank_count..block_size] { row.push(next) }
  for block in nexts.chunks(block_size) {
    for next in block[..shape.rank_count] { row.push(next) }
  }
}

// Returns the diagram, and its state for a hand that has no cards yet.
fn build_diagram(
  views: [View],
  catalog: Catalog,
  hand_size: Size,
  edit budget: Budget,
) -> (Diagram, Node) {
  var diagram = Diagram(catalog.suits.count(), catalog.place_count(), hand_size), root: Node = 0
  for level in 1..=hand_size {
    var row = List.filled(diagram.width, root)
    root = diagram.node(level, edit row, edit budget)
  }

  cards = diagram_cards(catalog)
  for at, view in views {
    symbols = cards.map(card => view.alphabet.symbol_of[card.index])
    hands = Hands(views[at..][..1], view.alphabet, hand_size, edit budget)
    node = add_view(edit diagram, hands, symbols, hand_size, edit budget)
    root = diagram.better_of(hand_size, root, node, edit budget)
  }

  (diagram, root)
}

// `symbols` has one for each entry of a diagram's row.
fn add_view(
  edit diagram: Diagram,
  take hands: Hands,
  symbols: [u16],
  hand_size: Size,
  edit budget: Budget,
) -> Node {
  // Every hand's strength is at level 0, and each level above is made from the one below.
  var below = take hands.strengths, row = List.filled(diagram.width, Node(0))
  for level in 1..=hand_size {
    size = hand_size - level
    var nodes = List<Node>()
    hands.numbers.each(size, 0, hands.numbers.count(size), (_, successors) => {
      for at, symbol in symbols { row[at] = below[successors[symbol]] }
      nodes.push(diagram.node(level, edit row, edit budget))
    })

    below = nodes
  }

  below[0]
}

// Copies out the rows that a hand can reach. The diagram also has those of each view and merge.
fn copy_out(diagram: Diagram, root: Node, shape: Shape, hand_size: Size) -> Machine {
  // The table is usually a small part of the diagram, whose memory has been counted.
  var uncounted = Budget(1 << 56)
  var builder = Builder(shape, u32(diagram.highest_strength(hand_size, root)))
  turns = List.filled_by(diagram.suit_count, steps => shape.renamings.turn(steps))
  reached = reachable_nodes(diagram, root, hand_size)

  // The entries for the last level's rows, by their ids.
  var entries = List<Entry>()
  for level in 1..=hand_size {
    nodes = reached[level]
    gathered = builder.gather(nodes.size, nodes.size, edit uncounted, (from, to, edit batch) => {
      var nexts = List.filled(diagram.width, Node(0)), row = List<Entry>()
      for node in nodes[from..to] {
        diagram.read_row(level, node, edit nexts)
        to_columns(nexts, diagram.block_size, shape, edit row)
        if level > 1 {
          for edit next in row {
            next = builder.below.renamed(entries[id_of(u32(next))], turns[turn_of(u32(next))])
          }
        }

        batch.push(shape, builder.below, row, diagram.suit_count)
      }
    })

    added = builder.add_level(gathered)
    entries = List.filled(diagram.row_count(level), 0)
    for at, node in nodes { entries[id_of(node)] = added[at] }
  }

  builder.finish(entries[id_of(root)], hand_size)
}

// Lists each level's nodes. Apart from the root, they're as they are stored, with no turn.
fn reachable_nodes(diagram: Diagram, root: Node, hand_size: Size) -> List<List<Node>> {
  var reached = List.filled(hand_size + 1, List<Node>()), row = List.filled(diagram.width, Node(0))
  reached[hand_size] = [root]
  for level in reverse 2..=hand_size {
    var is_reached = List.filled(diagram.row_count(level - 1), false), below = List<Node>()
    for node in reached[level] {
      diagram.read_row(level, node, edit row)
      for next in row {
        if not replace(edit is_reached[id_of(next)], true) { below.push(node_of(id_of(next), 0)) }
      }
    }

    reached[level - 1] = below
  }

  reached
}
