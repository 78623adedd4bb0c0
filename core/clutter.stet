// Says which of a hand's best selections is the tidiest, and fills a pattern in the tidiest way.
//
// Which cards are played, in which slots and as which suits all affect each other. So this finds
// the cheapest flow from the cards, through the faces that they may be shown as, to the slots.
import graph { Network }
import ./cards { Card }
import ./patterns { Slot, SuitSet }
import ./wilds { StandIns }

// What counts against a selection, from the worst down. The one that's shown has the least.
pub data Clutter {
  // Wild cards that are shown as the same card as an earlier one, or stand in for one that's held.
  repeats: Int = 0,
  // Cards that are shown as one which the deck has no copy of.
  absent: Int = 0,
  // Wild cards that are played at all, even as themselves.
  wilds: Int = 0,
}

Clutter is Ordered

// A flow's cost has a digit for each of those, in the same order. A hand has at most 64 cards, so
// none carries into the next. That leaves two digits below, to choose between equal clutters.
const digit = 128

fn Clutter.cost(self) -> u32 {
  u32(((@repeats * digit + @absent) * digit + @wilds) * digit * digit)
}

fn Clutter.of_cost(cost: Int) -> Clutter {
  digits = cost / (digit * digit)
  Clutter {
    repeats: digits / (digit * digit),
    absent: digits / digit % digit,
    wilds: digits % digit,
  }
}

const repeat_cost = Clutter { repeats: 1 }.cost()
const absent_cost = Clutter { absent: 1 }.cost()

// Without this, a wild card that fits as itself could take the place of a card that isn't wild.
const wild_cost = Clutter { wilds: 1 }.cost()

// Where a repeat can't be helped, these choose a wild card as itself, and then as a card that's
// held.
const stand_in_cost: u32 = digit
const twin_cost: u32 = 1

// The card at a position in the hand, and the suit that it's shown as.
pub data Showing { position: Int, suit: Int }

pub spec fn Showing.is_allowed(
  self,
  rank: Int,
  combination: Int,
  hand: [Card],
  stand_ins: StandIns,
) -> Bool {
  0 <= @position < hand.size and stand_ins.allows(hand[@position], rank, @suit, combination)
}

// Has a showing for each slot.
pub data Arrangement { showings: List<Showing>, clutter: Clutter }

const source = 0
const sink = 1

// A rank and a suit. Wild cards reach its node through a gate, where only the first goes free.
data Face { rank: Int, suit: Int, gate: Int, node: Int }

// An edge between a face and a card or a slot, which is given by its position.
data Link { edge: Int, face: Int, position: Int }

spec fn Link.has_rank_of(self, faces: [Face], slots: [Slot]) -> Bool {
  0 <= @face < faces.size
    and 0 <= @position < slots.size
    and faces[@face].rank == slots[@position].rank
}

spec fn Link.is_allowed(
  self,
  faces: [Face],
  combination: Int,
  hand: [Card],
  stand_ins: StandIns,
) -> Bool {
  0 <= @face < faces.size
    and 0 <= @position < hand.size
    and stand_ins.allows(hand[@position], faces[@face].rank, faces[@face].suit, combination)
}

// A network that's being built.
type Routes {
  node_count: Size = sink + 1,
  edges: List<(Int, Int)> = [],
  capacities: List<u32> = [],
  costs: List<u32> = [],
}

fn Routes.add_node(edit self) -> Int {
  @node_count += 1
  @node_count - 1
}

// Returns the edge's number.
fn Routes.add_edge(edit self, from: Int, to: Int, capacity: Int, cost: u32 = 0) -> Int {
  @edges.push((from, to))
  @capacities.push(u32(capacity))
  @costs.push(cost)
  @edges.size - 1
}

// The hand has to be able to fill the slots. Its order doesn't affect which cards are shown.
// `deck_suits` has the suits that aren't absent, for each rank.
pub fn arrange(
  slots: [Slot],
  combination: Int,
  hand: [Card],
  stand_ins: StandIns,
  deck_suits: [SuitSet],
) -> Arrangement {
  // Each slot has a card of its own, which the designer lets be played that way.
  claim result.showings.size == slots.size and every at, showing in result.showings {
    showing.is_allowed(slots[at].rank, combination, hand, stand_ins)
      and every earlier in 0..at { result.showings[earlier].position != showing.position }
  }

  var routes = Routes {}
  (faces, to_slots) = routes.add_slots(slots, deck_suits)
  from_cards = routes.add_cards(faces, combination, hand, stand_ins)
  network = Network.from_edges(routes.node_count, routes.edges) else panic("each end is a node")
  flow = network.min_cost_flow(source, sink, routes.capacities, routes.costs, slots.size)

  // Each card that flows into a face takes the first empty slot that the face flows on to.
  var left = copy flow.edge_flows, showings = List<Showing?>.filled(slots.size, none)
  for card in from_cards {
    invariant showings.size == slots.size and every at, each in showings {
      if each is some(showing) {
        showing.is_allowed(slots[at].rank, combination, hand, stand_ins)
          and every other in 0..showings.size {
            other == at or showings[other]?.position != showing.position
          }
      }
    }

    if left[card.edge] == 0 { continue }
    if showings.any(each => each?.position == card.position) { panic("a card flows to one face") }
    slot = to_slots.first_where(
      link => link.face == card.face and left[link.edge] > 0 and showings[link.position] is none
    ) else panic("what flows into a face flows out")

    left[slot.edge] -= 1
    showings[slot.position] = Showing { position: card.position, suit: faces[card.face].suit }
  }

  Arrangement {
    showings: showings.map(showing => showing else panic("the hand can fill the slots")),
    clutter: Clutter.of_cost(Int(flow.cost(routes.costs))),
  }
}

// Adds the slots and the faces that they take. Slots that are alike share their edges, so that they
// can be filled in order, with the wild cards last.
fn Routes.add_slots(edit self, slots: [Slot], deck_suits: [SuitSet]) -> (List<Face>, List<Link>) {
  claim every link in result.1 { link.has_rank_of(result.0, slots) }

  var faces = List<Face>(), links = List<Link>()
  for position, slot in slots {
    invariant every link in links { link.has_rank_of(faces, slots) }

    if slots[..position].find(slot) is some(first) {
      alike = links.filter(link => link.position == first)
      links.append(alike.map(link => Link { ..link, position }))
      continue
    }

    node = @add_node()
    _ = @add_edge(node, sink, slots.count(other => other == slot))
    for suit in 0..64 {
      if not slot.takes(suit) { continue }
      face = faces.find_where(each => each.rank == slot.rank and each.suit == suit) else faces.size
      if face == faces.size { faces.push(@add_face(slot.rank, suit, slots.size)) }
      cost = if (deck_suits[slot.rank] >> suit) & 1 == 0 { absent_cost } else { 0 }
      links.push(Link { edge: @add_edge(faces[face].node, node, slots.size, cost), face, position })
    }
  }

  (faces, links)
}

fn Routes.add_face(edit self, rank: Int, suit: Int, capacity: Int) -> Face {
  face = Face { rank, suit, gate: @add_node(), node: @add_node() }
  _ = @add_edge(face.gate, face.node, 1)
  _ = @add_edge(face.gate, face.node, capacity, repeat_cost + twin_cost)
  face
}

// Adds the cards in an order that isn't the hand's, with the wild ones last.
fn Routes.add_cards(
  edit self,
  faces: [Face],
  combination: Int,
  hand: [Card],
  stand_ins: StandIns,
) -> List<Link> {
  claim every link in result { link.is_allowed(faces, combination, hand, stand_ins) }

  var positions = List.filled_by(hand.size, position => position), links = List<Link>()
  positions.sort_by(position => (stand_ins.is_wild(hand[position]), hand[position].index))
  for position in positions {
    invariant every link in links { link.is_allowed(faces, combination, hand, stand_ins) }

    (card, node) = (hand[position], @add_node())
    is_wild = stand_ins.is_wild(card)
    _ = @add_edge(source, node, 1, if is_wild { wild_cost } else { 0 })
    for at, face in faces {
      exactly = Slot { rank: face.rank, suits: u64(1) << face.suit }
      if not stand_ins.can_fill(card, exactly, combination) { continue }

      cost: u32 = if exactly.takes_as_itself(card) {
        0
      } else if hand.any(held => exactly.takes_as_itself(held)) {
        stand_in_cost + repeat_cost
      } else {
        stand_in_cost
      }

      edge = @add_edge(node, if is_wild { face.gate } else { face.node }, 1, cost)
      links.push(Link { edge, face: at, position })
    }
  }

  links
}

// Returns a clutter that no arrangement gets below, given the fewest wild cards that fill the
// slots. It's far quicker than `arrange`, which matters where thousands of patterns tie.
pub fn at_least(
  slots: [Slot],
  combination: Int,
  hand: [Card],
  stand_ins: StandIns,
  deck_suits: [SuitSet],
  wilds: Int,
) -> Clutter {
  var repeats = 0, absent = 0
  for at, slot in slots {
    if slots[..at].any(earlier => earlier.rank == slot.rank) { continue }

    // Treats all the slots of a rank as one that takes any of their suits.
    var merged = copy slot, unfilled = 0
    for other in slots {
      if other.rank != slot.rank { continue }
      merged.suits |= other.suits
      unfilled += 1
    }

    held = held_suits(hand, slot.rank)
    var reached: SuitSet = 0, own: SuitSet = 0
    for card in hand {
      is_own = merged.takes_as_itself(card)
      if stand_ins.is_wild(card) {
        reached |= stand_ins.suits_for(card, merged, combination)
        own |= u64(is_own) << card.suit
      } else if is_own {
        unfilled -= 1
      }
    }

    // Each free suit takes one wild card, and the rest are repeats, of a real card if there's any.
    (free, real) = ((reached & ~held) | own, reached & deck_suits[slot.rank])
    repeats += max(unfilled - free.count_ones(), 0)
    placed = if real == 0 { unfilled } else { min(unfilled, free.count_ones()) }
    absent += max(placed - (free & real).count_ones(), 0)
  }

  Clutter { repeats, absent, wilds }
}

pub fn held_suits(hand: [Card], rank: Int) -> SuitSet {
  var suits: SuitSet = 0
  for card in hand { suits |= u64(card.place == rank) << card.suit }
  suits
}
