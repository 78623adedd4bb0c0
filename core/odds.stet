// Says how often one hand ends as each combination.
import ./cards { Card, Catalog }
import ./deals { Deal }
import ./endings { Endings }
import ./fractions { Fraction, nat }
import ./machine { Machine, Strength }
import ./selections { Selector }

// Some of the ways to finish a hand, and what part they are of all the ways.
pub data Chance { count: Int, fraction: Fraction }

pub data Odds {
  // How many ways there are to finish the hand, counting each copy of a card as a card of its own.
  way_count: Int,
  // Each combination's name, in the rules' order, with the ways in which it's the hand's best.
  combinations: List<(Text, Chance)>,
  // The ways in which the hand makes no combination.
  nothing: Chance,
  // Each strength that comes up, with its ways, from the strongest down. That may include 0.
  strengths: List<(Strength, Int)>,
}

pub fn alone(held: [Card], dead: [Card]) -> Deal { Deal { hands: [held], board_size: 0, dead } }

// The deal has to have one player, and no board.
pub fn of_hand(deal: Deal, catalog: Catalog, machine: Machine, selector: Selector) -> Odds {
  way_count = deals.count(deal, catalog, machine)
  piles = endings.in_fastest_order(deals.undealt_piles(deal, catalog))
  var ends = Endings(machine, selector.positions.size)
  ends.count(machine, machine.add_all(machine.start(), deal.hands[0]), piles, _ => {})
  strengths = ends.strengths().sorted().reversed().map(each => (each, Int(ends.ways_to(each))))

  // The counting isn't proved, and the odds of the wrong hands would look as good as any.
  if strengths.sum(each => each.1) != way_count { panic("each way is counted once") }
  by_combination(strengths, way_count, selector)
}

fn by_combination(strengths: [(Strength, Int)], way_count: Int, selector: Selector) -> Odds {
  names = selector.combinations[..]
  var counts = List.filled(names.size + 1, 0)
  for (strength, ways) in strengths { counts[selector.positions[strength]] += ways }

  Odds {
    way_count,
    combinations: List.filled_by(names.size, at => (names[at], Chance(counts[at], way_count))),
    nothing: Chance(counts[names.size], way_count),
    strengths,
  }
}

fn Chance.new(count: Size, way_count: Size) -> Chance {
  Chance { count, fraction: Fraction(nat(count), nat(way_count)) }
}
