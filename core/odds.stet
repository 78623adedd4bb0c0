// Says how often one hand ends as each combination.
import ./budget { Budget }
import ./cards { Card, Catalog, Pile }
import ./deals { Deal, Plan }
import ./endings { Endings }
import ./fractions { Fraction, nat }
import ./machine { Machine, Strength }
import ./selections { Selector }

// Some of the ways to finish a hand, and what part they are of all the ways.
pub data Chance { count: Int, fraction: Fraction }

pub data Odds {
  // How many ways there are to finish the hand, counting each copy of a card as a card of its own.
  way_count: Int,
  // Each combination's name, in the rules' order, with the ways in which it's the hand's best.
  combinations: List<(Text, Chance)>,
  // The ways in which the hand makes no combination.
  nothing: Chance,
  // Each strength that comes up, with its ways, from the strongest down. That may include 0.
  strengths: List<(Strength, Int)>,
}

// Whether the ways are all there, both by strength and by combination.
pub spec fn adds_up(odds: Odds) -> Bool {
  odds.strengths.sum(each => each.1) == odds.way_count
    and odds.combinations.sum(each => each.1.count) + odds.nothing.count == odds.way_count
}

// Whether each combination, in the rules' order, has just the ways of its own strengths.
pub spec fn follows(odds: Odds, selector: Selector) -> Bool {
  odds.combinations.size == selector.combinations.size
    and odds.nothing.is_part(
      ways_in(odds.strengths, selector, odds.combinations.size),
      odds.way_count,
    )
    and every position, each in odds.combinations {
      each.0 == selector.combinations[position]
        and each.1.is_part(ways_in(odds.strengths, selector, position), odds.way_count)
    }
}

spec fn ways_in(strengths: [(Strength, Int)], selector: Selector, position: Int) -> Int {
  strengths.sum(each => if selector.positions.get(each.0) == position { each.1 } else { 0 })
}

spec fn Chance.is_part(self, count: Int, way_count: Int) -> Bool {
  @count == count and @fraction.equals(count, way_count)
}

pub data Overlaps {
  way_count: Int,
  // Each combination's name, in the rules' order, with the ways in which the hand can make it, even
  // if it has a better one.
  combinations: List<(Text, Chance)>,
}

// A hand that's under way, and the cards that it may still get.
pub type Drawing { held: List<Card>, piles: List<Pile>, pub readonly way_count: Size }

// The deal in which this is the only hand.
pub fn alone(held: [Card], dead: [Card]) -> Deal { Deal { hands: [held], board_size: 0, dead } }

pub fn Drawing.new(held: [Card], dead: [Card], catalog: Catalog, machine: Machine) -> Drawing {
  claim succeeds == deals.can_be_counted(alone(held, dead), catalog, machine.hand_size)
  claim if succeeds {
    result.way_count == deals.ways_to_finish(alone(held, dead), catalog, machine.hand_size)
  }

  plan = Plan(alone(held, dead), catalog, machine.hand_size)
  Drawing { held, piles: endings.in_fastest_order(plan.piles), way_count: plan.deal_count }
}

pub fn Drawing.odds(self, machine: Machine, selector: Selector) -> Odds {
  claim result.way_count == @way_count and adds_up(result) and follows(result, selector)

  by_combination(@strengths(machine, selector.strength_count(), _ => {}), @way_count, selector)
}

// The table has to give strength 1 to the hands that make a combination, and 0 to the others.
pub fn Drawing.chance_to_make(self, machine: Machine, edit budget: Budget) -> Chance {
  strengths = @strengths(machine, 2, bytes => budget.spend(bytes))
  Chance(strengths.sum(((strength, ways)) => strength * ways), @way_count)
}

fn Drawing.strengths<E>(
  self,
  machine: Machine,
  strength_count: Size,
  spend: fn(Int) fails E,
) -> List<(Strength, Int)> fails E {
  claim if succeeds { result.sum(each => each.1) == @way_count }

  var ends = Endings(machine, strength_count)
  ends.count(machine, machine.add_all(machine.start(), @held), @piles, spend)
  strengths = ends.strengths().sorted().reversed().map(each => (each, Int(ends.ways_to(each))))

  // The counting isn't proved, and the odds of the wrong hands would look as good as any.
  if strengths.sum(each => each.1) != @way_count { panic("each way is counted once") }
  strengths
}

fn by_combination(strengths: [(Strength, Int)], way_count: Int, selector: Selector) -> Odds {
  proved require strengths.sum(each => each.1) == way_count

  claim result.way_count == way_count and adds_up(result) and follows(result, selector)

  names = selector.combinations[..]
  var counts = List.filled(names.size + 1, 0)
  for at, (strength, ways) in strengths {
    invariant counts.size == names.size + 1 and counts.sum() == strengths[..at].sum(each => each.1)
    invariant every position, count in counts {
      count == ways_in(strengths[..at], selector, position)
    }

    counts[selector.positions[strength]] += ways
  }

  Odds {
    way_count,
    combinations: List.filled_by(names.size, at => (names[at], Chance(counts[at], way_count))),
    nothing: Chance(counts[names.size], way_count),
    strengths,
  }
}

fn Chance.new(count: Size, way_count: Size) -> Chance {
  claim result.is_part(count, way_count)

  Chance { count, fraction: Fraction(nat(count), nat(way_count)) }
}
