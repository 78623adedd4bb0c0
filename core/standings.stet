// How one hand ends up against the best of the others, and what it means to count that.
part proofs/standings

import ./cards { Pile, choose, one_more_copy }
import ./machine { Machine, State, Strength }

// In how many ways the player's hand ends up behind or level with the best.
pub data Results { behind: Int = 0, level: Int = 0 }

pub type Standing = behind | level

pub spec fn Results.of(self, standing: Standing) -> Int {
  if standing == :behind { @behind } else { @level }
}

// Is 1 if a strength has this standing against the best, and otherwise 0.
pub spec fn stands(strength: Int, standing: Standing, best: Strength) -> Int {
  if (if standing == :behind { strength < best } else { strength == best }) { 1 } else { 0 }
}

pub inline fn Results.add(edit self, strength: Strength, best: Strength, ways: Int) {
  @behind += ways * Int(strength < best)
  @level += ways * Int(strength == best)
}

pub inline fn Results.add_times(edit self, other: Results, times: Int) {
  @behind += other.behind * times
  @level += other.level * times
}

// Asks how many sets of undealt cards give a hand one standing.
pub spec data Finish { machine: Machine, piles: List<Pile>, standing: Standing, best: Strength }

pub spec fn Finish.is_about(self, machine: Machine, piles: [Pile]) -> Bool {
  identical(@machine, machine) and @piles == piles
}

// Counts the sets that have at least `taken` copies from this pile, and otherwise only later cards.
// The state has those copies already, and needs `missing` cards more.
pub spec fn Finish.sets(self, state: State, missing: Int, pile: Int, taken: Int) -> Int {
  decreases (missing, @piles.size - pile)

  Pile { card, left } = @piles.get(pile) else return 0
  if missing <= 0 {
    return choose(left, taken) * stands(state.final_strength(), @standing, @best)
  }

  @sets(@machine.after(state, card), missing - 1, pile, taken + 1)
    + choose(left, taken) * @sets(state, missing, pile + 1, 0)
}
