// Counts how the last player to be dealt does against the best of the others.
import ./cards { Pile }
import ./machine { Machine, State, Strength }

// In how many ways the player's hand ends up behind or level with the best.
pub data Results { behind: Int = 0, level: Int = 0 }

pub inline fn Results.add(edit self, strength: Strength, best: Strength, ways: Int) {
  @behind += ways * Int(strength < best)
  @level += ways * Int(strength == best)
}

pub inline fn Results.add_times(edit self, other: Results, times: Int) {
  @behind += other.behind * times
  @level += other.level * times
}

// Deals the last card from each of the piles.
pub inline fn with_one_card(
  machine: Machine,
  state: State,
  piles: [Pile],
  best: Strength,
) -> Results {
  var results = Results {}
  for pile in piles {
    results.add(machine.add(state, pile.card).strength(), best, pile.left)
  }

  results
}

// For a player who needs two cards, this has the strength that each two piles would give. It serves
// for every way to deal the players before, since their few cards only take some pairs away.
pub type Pairs {
  left: List<u32> = [],
  strengths: List<Strength> = [],
  totals: Map<Strength, Results> = Map(),
}

pub fn Pairs.new() -> Pairs { Pairs {} }

pub simd fn Pairs.look_up(edit self, machine: Machine, state: State, piles: [Pile]) {
  @left = piles.map(pile => u32(pile.left))
  @strengths.grow_to(piles.size * piles.size, 0)
  @totals.clear()
  for first, pile in piles {
    after = machine.add(state, pile.card)
    for second in 0..=first {
      strength = machine.add(after, piles[second].card).strength()
      @strengths[first * piles.size + second] = strength
      @strengths[second * piles.size + first] = strength
    }
  }
}

// `taken` has the pile of each card that has been dealt since `look_up`.
pub simd fn Pairs.results(edit self, taken: [Int], best: Strength) -> Results {
  var results = @totals.get(best) else @count_all(best)
  for at, pile in taken {
    results.add_times(@with_any_card(pile, best), -1)

    // That took away its pairs with itself and with the cards that had gone, which weren't there.
    for gone in taken[..at + 1] { results.add(@strengths[pile * @left.size + gone], best, 1) }
  }

  results
}

simd fn Pairs.count_all(edit self, best: Strength) -> Results {
  var twice = Results {}
  for pile, left in @left {
    twice.add_times(@with_any_card(pile, best), left)
    twice.add(@strengths[pile * @left.size + pile], best, -Int(left))
  }

  results = Results { behind: twice.behind / 2, level: twice.level / 2 }
  @totals[best] = results
  results
}

// Pairs one card of this pile with each card, even itself.
inline fn Pairs.with_any_card(self, pile: Int, best: Strength) -> Results {
  row = @strengths.chunk(pile, @left.size)
  var behind = 0, level = 0
  for other, left in @left {
    behind += if row[other] < best { left } else { 0 }
    level += if row[other] == best { left } else { 0 }
  }

  Results { behind, level }
}
