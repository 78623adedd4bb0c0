// Says how often one hand ends as each combination.
import ./budget { Budget }
import ./cards { Card, Catalog, Pile }
import ./deals { Deal }
import ./endings { Endings }
import ./fractions { Fraction, nat }
import ./machine { Machine, Strength }
import ./selections { Selector }

// Some of the ways to finish a hand, and what part they are of all the ways.
pub data Chance { count: Int, fraction: Fraction }

pub data Odds {
  // How many ways there are to finish the hand, counting each copy of a card as a card of its own.
  way_count: Int,
  // Each combination's name, in the rules' order, with the ways in which it's the hand's best.
  combinations: List<(Text, Chance)>,
  // The ways in which the hand makes no combination.
  nothing: Chance,
  // Each strength that comes up, with its ways, from the strongest down. That may include 0.
  strengths: List<(Strength, Int)>,
}

pub data Overlaps {
  way_count: Int,
  // Each combination's name, in the rules' order, with the ways in which the hand can make it, even
  // if it has a better one.
  combinations: List<(Text, Chance)>,
}

// A hand that's under way, and the cards that it may still get.
pub type Drawing { held: List<Card>, piles: List<Pile>, pub readonly way_count: Size }

pub fn Drawing.new(held: [Card], dead: [Card], catalog: Catalog, machine: Machine) -> Drawing {
  deal = Deal { hands: [held], board_size: 0, dead }
  way_count = deals.count(deal, catalog, machine)
  Drawing { held, piles: endings.in_fastest_order(deals.undealt_piles(deal, catalog)), way_count }
}

pub fn Drawing.odds(self, machine: Machine, selector: Selector) -> Odds {
  by_combination(@strengths(machine, selector.positions.size, _ => {}), @way_count, selector)
}

// The table has to give strength 1 to the hands that make a combination, and 0 to the others.
pub fn Drawing.chance_to_make(self, machine: Machine, edit budget: Budget) -> Chance {
  strengths = @strengths(machine, 2, bytes => budget.spend(bytes))
  Chance(strengths.sum(((strength, ways)) => strength * ways), @way_count)
}

fn Drawing.strengths<E>(
  self,
  machine: Machine,
  strength_count: Size,
  spend: fn(Int) fails E,
) -> List<(Strength, Int)> fails E {
  var ends = Endings(machine, strength_count)
  ends.count(machine, machine.add_all(machine.start(), @held), @piles, spend)
  strengths = ends.strengths().sorted().reversed().map(each => (each, Int(ends.ways_to(each))))

  // The counting isn't proved, and the odds of the wrong hands would look as good as any.
  if strengths.sum(each => each.1) != @way_count { panic("each way is counted once") }
  strengths
}

fn by_combination(strengths: [(Strength, Int)], way_count: Int, selector: Selector) -> Odds {
  names = selector.combinations[..]
  var counts = List.filled(names.size + 1, 0)
  for (strength, ways) in strengths { counts[selector.positions[strength]] += ways }

  Odds {
    way_count,
    combinations: List.filled_by(names.size, at => (names[at], Chance(counts[at], way_count))),
    nothing: Chance(counts[names.size], way_count),
    strengths,
  }
}

fn Chance.new(count: Size, way_count: Size) -> Chance {
  Chance { count, fraction: Fraction(nat(count), nat(way_count)) }
}
