// Counts how the last player to be dealt does against the best of the others.
part proofs/last_hand

import ./cards { Cursor, Pile, Ways, choose, one_more_copy, with_copy }
import ./endings { Endings }
import ./machine { Machine, State, Strength }

// In how many ways the player's hand ends up behind or level with the best.
pub data Results { behind: Int = 0, level: Int = 0 }

pub type Standing = behind | level

pub spec fn Results.of(self, standing: Standing) -> Int {
  if standing == :behind { @behind } else { @level }
}

// Is 1 if a strength has this standing against the best, and otherwise 0.
pub spec fn stands(strength: Int, standing: Standing, best: Strength) -> Int {
  if (if standing == :behind { strength < best } else { strength == best }) { 1 } else { 0 }
}

pub inline fn Results.add(edit self, strength: Strength, best: Strength, ways: Int) {
  @behind += ways * Int(strength < best)
  @level += ways * Int(strength == best)
}

pub inline fn Results.add_times(edit self, other: Results, times: Int) {
  @behind += other.behind * times
  @level += other.level * times
}

// Asks how many sets of undealt cards give a hand one standing.
pub spec data Finish { machine: Machine, piles: List<Pile>, standing: Standing, best: Strength }

// Counts the sets that have at least `taken` copies from this pile, and otherwise only later cards.
// The state has those copies already, and needs `missing` cards more.
pub spec fn Finish.sets(self, state: State, missing: Int, pile: Int, taken: Int) -> Int {
  decreases (missing, @piles.size - pile)

  Pile { card, left } = @piles.get(pile) else return 0
  if missing <= 0 {
    return choose(left, taken) * stands(state.final_strength(), @standing, @best)
  }

  @sets(@machine.after(state, card), missing - 1, pile, taken + 1)
    + choose(left, taken) * @sets(state, missing, pile + 1, 0)
}

// allow(deep-input): it recurses once for each card, and a hand has at most 64.
pub simd fn finish_hand(
  machine: Machine,
  state: State,
  piles: [Pile],
  cursor: Cursor,
  best: Strength,
  ways: Ways = 1,
) -> Results {
  require state.missing > 0,
    0 <= cursor.pile < piles.size,
    0 <= cursor.taken <= piles[cursor.pile].left

  // `ways` includes the choice of the copies that the cursor has taken.
  spec copies = choose(piles[cursor.pile].left, cursor.taken)
  spec earlier = ways / copies
  spec is_valid = ways == earlier * copies
    and cursor.available == piles[cursor.pile..].sum(pile => pile.left) - cursor.taken
  claim every standing: Standing {
    if is_valid {
      result.of(standing)
        == earlier * Finish { machine, piles, standing, best }.sets(
          state, state.missing, cursor.pile, cursor.taken,
        )
    }
  }

  decreases state.missing

  spec behind = Finish { machine, piles, standing: :behind, best }
  spec level = Finish { machine, piles, standing: :level, best }
  proof one_more_copy(earlier, piles[cursor.pile].left, cursor.taken)
  var results = Results {}, available = cursor.available
  if state.missing == 1 {
    same = piles[cursor.pile]
    if same.left > cursor.taken {
      results.add(
        machine.add(state, same.card).strength(),
        best,
        Int(with_copy(ways, same.left - cursor.taken, cursor.taken + 1)),
      )
    }

    results.add_times(with_one_card(machine, state, piles[cursor.pile + 1..], best), Int(ways))
    proof last_card(behind, state, cursor.pile, cursor.taken)
    proof last_card(level, state, cursor.pile, cursor.taken)
    return results
  }

  for at in cursor.pile..piles.size {
    invariant if is_valid {
      available == piles[at..].sum(pile => pile.left) - cursor.taken_from(at)
        and behind.has_reached(at, results, state, cursor, earlier, ways)
        and level.has_reached(at, results, state, cursor, earlier, ways)
    }

    proof no_sets(behind, state, at, cursor.taken_from(at))
    proof no_sets(level, state, at, cursor.taken_from(at))
    if available < state.missing { break }
    left = piles[at].left - cursor.taken_from(at)
    if left == 0 { continue }

    next = Cursor { pile: at, taken: cursor.taken_from(at) + 1, available: available - 1 }
    after = machine.add(state, piles[at].card)
    spec before = if at == cursor.pile { earlier } else { ways }
    proof one_more_copy(before, piles[at].left, cursor.taken_from(at))
    prove before * choose(piles[at].left, next.taken) / choose(piles[at].left, next.taken) == before
    results.add_times(
      finish_hand(machine, after, piles, next, best, with_copy(ways, left, next.taken)),
      1,
    )
    available -= left
  }

  results
}

// Deals the last card from each of the piles.
inline fn with_one_card(machine: Machine, state: State, piles: [Pile], best: Strength) -> Results {
  claim every standing: Standing {
    result.of(standing) == piles.sum(
      pile => pile.left * stands(machine.strength_with(state, pile.card), standing, best)
    )
  }

  var results = Results {}
  for pile in piles {
    results.add(machine.add(state, pile.card).strength(), best, pile.left)
  }

  results
}

// How many of the ways in the last count have this standing.
pub spec fn ways_that_stand(endings: Endings, standing: Standing, best: Strength) -> Int {
  endings.strengths().sum(strength => endings.counted(strength) * stands(strength, standing, best))
}

// Adds up the ways in the last count.
pub fn from_endings(endings: Endings, best: Strength) -> Results {
  claim every standing: Standing {
    result.of(standing) == ways_that_stand(endings, standing, best)
  }

  var results = Results {}
  for strength in endings.strengths() { results.add(strength, best, endings.ways_to(strength)) }

  results
}

// For a player who needs two cards, this has the strength that each two piles would give. It serves
// for every way to deal the players before, since their few cards only take some pairs away.
pub type Pairs {
  left: List<u32> = [],
  strengths: List<Strength> = [],
  totals: Map<Strength, Results> = Map(),
}
  claim is_symmetric(@strengths, @left.size)
  claim every best, total in @totals {
    every standing: Standing {
      total.of(standing)
        == Grid { left: @left, strengths: @strengths, standing, best }.pairs([], @left.size)
    }
  }

// Asks how many pairs of cards have one standing.
spec data Grid { left: List<u32>, strengths: List<Strength>, standing: Standing, best: Strength }

// Counts each pair once, among the cards that are still in the first `end` piles.
spec fn Grid.pairs(self, taken: [Int], end: Int) -> Int {
  if end <= 0 { return 0 }
  pile = end - 1
  left = @left_in(pile, taken)
  @pairs(taken, pile) + left * @partners(pile, taken, pile) + two_of(left) * @counts(pile, pile)
}

// How many of those cards make such a pair with one from this pile.
spec fn Grid.partners(self, pile: Int, taken: [Int], end: Int) -> Int {
  if end <= 0 { return 0 }
  @partners(pile, taken, end - 1) + @left_in(end - 1, taken) * @counts(pile, end - 1)
}

spec fn Grid.left_in(self, pile: Int, taken: [Int]) -> Int {
  (@left.get(pile) else 0) - taken.count_of(pile)
}

spec fn Grid.counts(self, first: Int, second: Int) -> Int {
  stands(cell(@strengths, @left.size, first, second), @standing, @best)
}

spec fn two_of(count: Int) -> Int { count * (count - 1) / 2 }

spec fn cell(strengths: [Strength], size: Int, row: Int, column: Int) -> Int {
  strengths.get(row * size + column) else 0
}

spec fn is_symmetric(strengths: [Strength], size: Int) -> Bool {
  every row in 0..size {
    every column in 0..size {
      cell(strengths, size, row, column) == cell(strengths, size, column, row)
    }
  }
}

spec fn Pairs.grid(self, standing: Standing, best: Strength) -> Grid {
  Grid { left: @left, strengths: @strengths, standing, best }
}

// How many pairs have this standing, once these cards have been taken.
pub spec fn Pairs.count(self, taken: [Int], standing: Standing, best: Strength) -> Int {
  @grid(standing, best).pairs(taken, @left.size)
}

pub fn Pairs.new() -> Pairs { Pairs {} }

pub simd fn Pairs.look_up(edit self, machine: Machine, state: State, piles: [Pile]) {
  claim @left.size == piles.size and every at, pile in piles { @left[at] == pile.left }
  claim has_pairs(@strengths, machine, state, piles, piles.size, 0)

  @left = piles.map(pile => u32(pile.left))
  @strengths.grow_to(piles.size * piles.size, 0)
  @totals.clear()
  for first, pile in piles {
    invariant has_pairs(@strengths, machine, state, piles, first, 0)

    after = machine.add(state, pile.card)
    for second in 0..first + 1 {
      invariant has_pairs(@strengths, machine, state, piles, first, second)

      strength = machine.add(after, piles[second].card).strength()
      proof cells_differ(piles.size, first, second)
      proof cells_differ(piles.size, second, first)
      @strengths[first * piles.size + second] = strength
      @strengths[second * piles.size + first] = strength
    }
  }
}

// Whether the strengths are right for each two piles that come before `first` and `second`.
spec fn has_pairs(
  strengths: [Strength],
  machine: Machine,
  state: State,
  piles: [Pile],
  first: Int,
  second: Int,
) -> Bool {
  every high in 0..piles.size {
    every low in 0..high + 1 {
      if high < first or (high == first and low < second) {
        cell(strengths, piles.size, high, low)
            == machine.strength_with(machine.after(state, piles[high].card), piles[low].card)
          and cell(strengths, piles.size, low, high) == cell(strengths, piles.size, high, low)
      }
    }
  }
}

// `taken` has the pile of each card that has been dealt since `look_up`.
pub simd fn Pairs.results(edit self, taken: [Int], best: Strength) -> Results {
  claim @left == old @left and @strengths == old @strengths
  claim every standing: Standing {
    result.of(standing) == (old self).count(taken, standing, best)
  }

  var results = @totals.get(best) else @count_all(best)
  for at, pile in taken {
    invariant every gone in taken[..at] { 0 <= gone < @left.size }
    invariant results.behind == @grid(:behind, best).pairs(taken[..at], @left.size)
    invariant results.level == @grid(:level, best).pairs(taken[..at], @left.size)

    results.add_times(@with_any_card(pile, best), -1)

    // That took away its pairs with itself and with the cards that had gone, which weren't there.
    spec before = results
    for count, gone in taken[..at + 1] {
      invariant results.behind
        == before.behind + taken[..count].sum(each => @grid(:behind, best).counts(pile, each))
      invariant results.level
        == before.level + taken[..count].sum(each => @grid(:level, best).counts(pile, each))

      results.add(@strengths[pile * @left.size + gone], best, 1)
    }

    prove taken[..at + 1] == taken[..at] + [pile]
    proof taking_a_card(@grid(:behind, best), taken[..at], pile)
    proof taking_a_card(@grid(:level, best), taken[..at], pile)
  }

  results
}

simd fn Pairs.count_all(edit self, best: Strength) -> Results {
  claim @left == old @left and @strengths == old @strengths
  claim every standing: Standing {
    result.of(standing) == @grid(standing, best).pairs([], @left.size)
  }

  var twice = Results {}
  for pile, left in @left {
    invariant twice.behind == ordered_pairs(@grid(:behind, best), pile, @left.size)
    invariant twice.level == ordered_pairs(@grid(:level, best), pile, @left.size)

    twice.add_times(@with_any_card(pile, best), left)
    twice.add(@strengths[pile * @left.size + pile], best, -Int(left))
  }

  // Each pair has been counted in both of its orders, so halving is exact.
  proof each_pair_has_two_orders(@grid(:behind, best), @left.size)

  // The same goes for those that are level.
  proof each_pair_has_two_orders(@grid(:level, best), @left.size)
  results = Results { behind: twice.behind / 2, level: twice.level / 2 }
  @totals[best] = results
  results
}

// Pairs one card of this pile with each card, even itself.
inline fn Pairs.with_any_card(self, pile: Int, best: Strength) -> Results {
  require 0 <= pile < @left.size

  claim result.behind == @grid(:behind, best).partners(pile, [], @left.size)
  claim result.level == @grid(:level, best).partners(pile, [], @left.size)

  row = @strengths.chunk(pile, @left.size)
  var behind = 0, level = 0
  for other, left in @left {
    behind += if row[other] < best { left } else { 0 }
    level += if row[other] == best { left } else { 0 }
  }

  Results { behind, level }
}
