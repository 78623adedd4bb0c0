// Counts the ways to finish a hand that needs two cards, for many deals at once.
part proofs/pairs

import ./cards { Pile }
import ./machine { Machine, State, Strength }
import ./standings { Results, Standing, stands }

// For a player who needs two cards, this has the strength that each two piles would give. It serves
// for every way to deal the players before, since their few cards only take some pairs away.
pub type Pairs {
  left: List<u32> = [],
  strengths: List<Strength> = [],
  totals: Map<Strength, Results> = Map(),
}
  claim is_symmetric(@strengths, @left.size)
  claim every best, total in @totals {
    every standing: Standing {
      total.of(standing)
        == Grid { left: @left, strengths: @strengths, standing, best }.pairs([], @left.size)
    }
  }

// Asks how many pairs of cards have one standing.
spec data Grid { left: List<u32>, strengths: List<Strength>, standing: Standing, best: Strength }

// Counts each pair once, among the cards that are still in the first `end` piles.
spec fn Grid.pairs(self, taken: [Int], end: Int) -> Int {
  if end <= 0 { return 0 }
  pile = end - 1
  left = @left_in(pile, taken)
  @pairs(taken, pile) + left * @partners(pile, taken, pile) + two_of(left) * @counts(pile, pile)
}

// How many of those cards make such a pair with one from this pile.
spec fn Grid.partners(self, pile: Int, taken: [Int], end: Int) -> Int {
  if end <= 0 { return 0 }
  @partners(pile, taken, end - 1) + @left_in(end - 1, taken) * @counts(pile, end - 1)
}

spec fn Grid.left_in(self, pile: Int, taken: [Int]) -> Int {
  (@left.get(pile) else 0) - taken.count_of(pile)
}

spec fn Grid.counts(self, first: Int, second: Int) -> Int {
  stands(cell(@strengths, @left.size, first, second), @standing, @best)
}

spec fn two_of(count: Int) -> Int { count * (count - 1) / 2 }

spec fn cell(strengths: [Strength], size: Int, row: Int, column: Int) -> Int {
  strengths.get(row * size + column) else 0
}

spec fn is_symmetric(strengths: [Strength], size: Int) -> Bool {
  every row in 0..size {
    every column in 0..size {
      cell(strengths, size, row, column) == cell(strengths, size, column, row)
    }
  }
}

spec fn Pairs.grid(self, standing: Standing, best: Strength) -> Grid {
  Grid { left: @left, strengths: @strengths, standing, best }
}

// How many pairs have this standing, once these cards have been taken.
pub spec fn Pairs.count(self, taken: [Int], standing: Standing, best: Strength) -> Int {
  @grid(standing, best).pairs(taken, @left.size)
}

pub fn Pairs.new() -> Pairs { Pairs {} }

pub simd fn Pairs.look_up(edit self, machine: Machine, state: State, piles: [Pile]) {
  claim @left.size == piles.size and every at, pile in piles { @left[at] == pile.left }
  claim has_pairs(@strengths, machine, state, piles, piles.size, 0)

  @left = piles.map(pile => u32(pile.left))
  @strengths.grow_to(piles.size * piles.size, 0)
  @totals.clear()
  for first, pile in piles {
    invariant has_pairs(@strengths, machine, state, piles, first, 0)

    after = machine.add(state, pile.card)
    for second in 0..first + 1 {
      invariant has_pairs(@strengths, machine, state, piles, first, second)

      strength = machine.add(after, piles[second].card).strength()
      proof cells_differ(piles.size, first, second)
      proof cells_differ(piles.size, second, first)
      @strengths[first * piles.size + second] = strength
      @strengths[second * piles.size + first] = strength
    }
  }
}

// Whether the strengths are right for each two piles that come before `first` and `second`.
spec fn has_pairs(
  strengths: [Strength],
  machine: Machine,
  state: State,
  piles: [Pile],
  first: Int,
  second: Int,
) -> Bool {
  every high in 0..piles.size {
    every low in 0..high + 1 {
      if high < first or (high == first and low < second) {
        cell(strengths, piles.size, high, low)
            == machine.strength_with(machine.after(state, piles[high].card), piles[low].card)
          and cell(strengths, piles.size, low, high) == cell(strengths, piles.size, high, low)
      }
    }
  }
}

// `taken` has the pile of each card that has been dealt since `look_up`.
pub simd fn Pairs.results(edit self, taken: [Int], best: Strength) -> Results {
  claim @left == old @left and @strengths == old @strengths
  claim every standing: Standing {
    result.of(standing) == (old self).count(taken, standing, best)
  }

  var results = @totals.get(best) else @count_all(best)
  for at, pile in taken {
    invariant every gone in taken[..at] { 0 <= gone < @left.size }
    invariant results.behind == @grid(:behind, best).pairs(taken[..at], @left.size)
    invariant results.level == @grid(:level, best).pairs(taken[..at], @left.size)

    results.add_times(@with_any_card(pile, best), -1)

    // That took away its pairs with itself and with the cards that had gone, which weren't there.
    spec before = results
    for count, gone in taken[..at + 1] {
      invariant results.behind
        == before.behind + taken[..count].sum(each => @grid(:behind, best).counts(pile, each))
      invariant results.level
        == before.level + taken[..count].sum(each => @grid(:level, best).counts(pile, each))

      results.add(@strengths[pile * @left.size + gone], best, 1)
    }

    prove taken[..at + 1] == taken[..at] + [pile]
    proof taking_a_card(@grid(:behind, best), taken[..at], pile)
    proof taking_a_card(@grid(:level, best), taken[..at], pile)
  }

  results
}

simd fn Pairs.count_all(edit self, best: Strength) -> Results {
  claim @left == old @left and @strengths == old @strengths
  claim every standing: Standing {
    result.of(standing) == @grid(standing, best).pairs([], @left.size)
  }

  var twice = Results {}
  for pile, left in @left {
    invariant twice.behind == ordered_pairs(@grid(:behind, best), pile, @left.size)
    invariant twice.level == ordered_pairs(@grid(:level, best), pile, @left.size)

    twice.add_times(@with_any_card(pile, best), left)
    twice.add(@strengths[pile * @left.size + pile], best, -Int(left))
  }

  // Each pair has been counted in both of its orders, so halving is exact.
  proof each_pair_has_two_orders(@grid(:behind, best), @left.size)

  // The same goes for those that are level.
  proof each_pair_has_two_orders(@grid(:level, best), @left.size)
  results = Results { behind: twice.behind / 2, level: twice.level / 2 }
  @totals[best] = results
  results
}

// Pairs one card of this pile with each card, even itself.
inline fn Pairs.with_any_card(self, pile: Int, best: Strength) -> Results {
  require 0 <= pile < @left.size

  claim result.behind == @grid(:behind, best).partners(pile, [], @left.size)
  claim result.level == @grid(:level, best).partners(pile, [], @left.size)

  row = @strengths.chunk(pile, @left.size)
  var behind = 0, level = 0
  for other, left in @left {
    behind += if row[other] < best { left } else { 0 }
    level += if row[other] == best { left } else { 0 }
  }

  Results { behind, level }
}
