// Counts the ways to finish one hand, by the strength that it ends with.
//
// It goes through the piles once, and keeps how many sets of the cards so far lead to each state.
// Sets that have the same future are counted together, so the work grows with the table's size, and
// not with the number of ways.
import ./cards { Pile, Ways, with_copy }
import ./machine { Machine, State, Strength }
import ./rows { Entry }

// It can be used again for another hand, which saves allocating.
pub type Endings {
  // For the states that are missing one card, then two, and so on.
  unfinished: List<Map<Entry, Size>>,
  finished: Counts,
  // How many lookups all of its counts have made.
  pub readonly lookup_count: Size = 0,
}

// `ways` has an item for every strength, and `found` lists those that aren't 0.
data Counts { ways: List<Size>, found: List<Strength> = [] }

// Roughly what a Map takes for an entry, with its room to grow.
const bytes_per_state = 48

// Fewer states can be reached from a few whole ranks than from a few whole suits.
pub fn in_fastest_order(piles: [Pile]) -> List<Pile> { piles.sorted_by(pile => pile.card.place) }

pub fn Endings.new(machine: Machine, strength_count: Size) -> Endings {
  Endings {
    unfinished: List.filled(machine.hand_size, Map<Entry, Size>()),
    finished: Counts { ways: List.filled(strength_count, 0) },
  }
}

// The strengths that came up in the last count, in no particular order.
pub fn Endings.strengths(self) -> [Strength] { @finished.found }

pub fn Endings.ways_to(self, strength: Strength) -> Size { @finished.ways[strength] }

pub spec fn Endings.counted(self, strength: Strength) -> Int { @finished.ways.get(strength) else 0 }

// There have to be at most 2^56 ways. `spend` is given the bytes that each new state takes.
pub simd fn Endings.count<E>(
  edit self,
  machine: Machine,
  state: State,
  piles: [Pile],
  spend: fn(Int) fails E,
) fails E {
  for strength in @finished.found { @finished.ways[strength] = 0 }
  @finished.found.clear()
  if state.missing == 0 { return @finished.add(state.strength(), 1) }

  edit levels = @unfinished[..state.missing]
  for edit level in levels { level.clear() }
  levels[state.missing - 1][machine.entry_of(state)] = 1

  var later = piles.sum(pile => pile.left)
  for pile in piles {
    later -= pile.left

    // The fullest hands go first, so that none takes from this pile twice.
    for at in 0..min(state.missing, pile.left + later) {
      @lookup_count += levels[at].size * min(at + 1, pile.left)
      take_copies(machine, levels[at], pile, later, edit levels[..at], edit @finished, spend)
    }
  }
}

// Gives each hand of a level one or more of a pile's copies, in every way. `later` is how many
// cards the piles after it have.
inline fn take_copies<E>(
  machine: Machine,
  level: Map<Entry, Size>,
  pile: Pile,
  later: Int,
  edit fuller: [Map<Entry, Size>],
  edit finished: Counts,
  spend: fn(Int) fails E,
) fails E {
  missing = fuller.size + 1
  for entry, earlier_ways in level {
    var state = machine.state_for(entry, missing), ways: Ways = earlier_ways
    for nth in 1..=min(missing, pile.left) {
      state = machine.add(state, pile.card)
      ways = with_copy(ways, pile.left - nth + 1, nth)

      // A hand that can't be finished is dropped, since there may be more of those than of deals.
      if state.missing == 0 {
        finished.add(state.strength(), Size(ways))
      } else if state.missing <= later {
        edit total = fuller[state.missing - 1].get_or_insert(machine.entry_of(state), 0)
        if total == 0 { spend(bytes_per_state) }
        total += Size(ways)
      }
    }
  }
}

inline fn Counts.add(edit self, strength: Strength, ways: Size) {
  if @ways[strength] == 0 { @found.push(strength) }
  @ways[strength] += ways
}
