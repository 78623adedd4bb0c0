// Counts the ways to finish one hand, by the strength that it ends with.
//
// It goes through the piles once, and keeps how many sets of the cards so far lead to each state.
// Sets that have the same future are counted together, so the work grows with the table's size, and
// not with the number of ways.
part proofs/endings

import ./cards { Pile, Ways, choose, one_more_copy, with_copy }
import ./machine { Machine, State, Strength }
import ./rows { Entry }
import ./standings { Finish, Standing, same_sets, stands, too_few_cards, too_many_copies }

// It can be used again for another hand, which saves allocating.
pub type Endings {
  // For the states that are missing one card, then two, and so on.
  unfinished: List<Level>,
  finished: Counts,
  // How many lookups all of its counts have made.
  pub readonly lookup_count: Size = 0,
}

// How many sets of cards lead to each state of one size, by the state's entry.
type Level = Map<Entry, Size>

// `ways` has an item for every strength, and `found` lists those that aren't 0.
type Counts { ways: List<Size>, found: List<Strength> = [] }
  claim every strength in @found { strength < @ways.size }
  claim every strength, ways in @ways { @found.count(each => each == strength) == min(ways, 1) }

// Roughly what a Map takes for an entry, with its room to grow.
const bytes_per_state = 48

// Fewer states can be reached from a few whole ranks than from a few whole suits.
pub fn in_fastest_order(piles: [Pile]) -> List<Pile> { piles.sorted_by(pile => pile.card.place) }

pub fn Endings.new(machine: Machine, strength_count: Size) -> Endings {
  Endings {
    unfinished: List.filled(machine.hand_size, Level()),
    finished: Counts { ways: List.filled(strength_count, 0) },
  }
}

// The strengths that came up in the last count, in no particular order.
pub fn Endings.strengths(self) -> [Strength] { @finished.found }

pub fn Endings.ways_to(self, strength: Strength) -> Size { @finished.ways[strength] }

// How many of the ways in the last count have this standing.
pub spec fn Endings.ways_that_stand(self, standing: Standing, best: Strength) -> Int {
  @finished.that_stand(standing, best)
}

spec fn Counts.that_stand(self, standing: Standing, best: Strength) -> Int {
  weighed(@found, @ways, standing, best)
}

spec fn weighed(found: [Strength], ways: [Size], standing: Standing, best: Strength) -> Int {
  found.sum(strength => (ways.get(strength) else 0) * stands(strength, standing, best))
}

// There have to be at most 2^56 ways. `spend` is given the bytes that each new state takes.
pub simd fn Endings.count<E>(
  edit self,
  machine: Machine,
  state: State,
  piles: [Pile],
  spend: fn(Int) fails E,
) fails E {
  // It counts each set of the cards once, under the strength that its lookups would give.
  spec is_valid = state.missing > 0 and machine.entries_keep_futures(state, state.missing, piles)
  claim if succeeds {
    every finish: Finish {
      if is_valid and finish.is_about(machine, piles) {
        @ways_that_stand(finish.standing, finish.best) == finish.sets(state, state.missing, 0, 0)
      }
    }
  }

  @finished.clear()
  if state.missing == 0 { return @finished.add(state.strength(), 1) }

  edit levels = @unfinished[..state.missing]
  for edit level in levels { level.clear() }
  prove every finish: Finish {
    are_sound(finish, levels) and pending(finish, levels, 0) == 0
  }

  add_ways(machine, state, 1, edit levels, _ => {})

  var later = piles.sum(pile => pile.left)
  for at, pile in piles {
    invariant later == piles[at..].sum(each => each.left)
    invariant every finish: Finish {
      if is_valid and finish.is_about(machine, piles) {
        are_sound(finish, levels)
          and total(finish, @finished, levels, at) == finish.sets(state, state.missing, 0, 0)
      }
    }

    later -= pile.left
    @lookup_count += take_pile(machine, piles, at, later, edit levels, edit @finished, spend)
  }

  prove every finish: Finish {
    if finish.is_about(machine, piles) { pending(finish, levels, piles.size) == 0 }
  } by {
    out_of_reach(finish, levels, 0, piles.size, 0)
  }
}

// Gives every hand each number of copies from one pile, and returns how many lookups that took.
// `later` is how many cards the piles after it have.
inline fn take_pile<E>(
  machine: Machine,
  piles: [Pile],
  pile: Int,
  later: Int,
  edit levels: [Level],
  edit finished: Counts,
  spend: fn(Int) fails E,
) -> Size fails E {
  proved require 0 <= pile < piles.size and later == piles[pile + 1..].sum(each => each.left)

  spec before = old levels
  spec counted = old finished
  claim if succeeds {
    every finish: Finish {
      if is_ready(finish, machine, piles, before) {
        are_sound(finish, levels)
          and total(finish, finished, levels, pile + 1) == total(finish, counted, before, pile)
      }
    }
  }

  // The fullest hands go first, so that none takes from this pile twice.
  left = piles[pile].left
  end = min(levels.size, left + later)
  var lookup_count: Size = 0
  for at in 0..end {
    invariant every other in at..levels.size { identical(levels[other], before[other]) }
    invariant every finish: Finish {
      if is_ready(finish, machine, piles, before) {
        are_sound(finish, levels[..at])
          and total(finish, finished, levels[..at], pile + 1)
            == total(finish, counted, before[..at], pile)
      }
    }

    lookup_count += levels[at].size * min(at + 1, left)
    take_level(machine, piles, pile, later, levels[at], edit levels[..at], edit finished, spend)
  }

  prove later >= 0 and piles[pile..].sum(each => each.left) == left + later
  prove every finish: Finish {
    if finish.is_about(machine, piles) {
      pending(finish, before, pile) == pending(finish, before[..end], pile)
    }
  } by {
    out_of_reach(finish, before, end, pile, left + later)
  }

  prove every finish: Finish {
    if finish.is_about(machine, piles) {
      pending(finish, levels, pile + 1) == pending(finish, levels[..end], pile + 1)
    }
  } by {
    out_of_reach(finish, levels, end, pile + 1, later)
  }

  lookup_count
}

// Does that for the hands of one level. They stay in it too, for the sets that skip the pile.
inline fn take_level<E>(
  machine: Machine,
  piles: [Pile],
  pile: Int,
  later: Int,
  level: Level,
  edit fuller: [Level],
  edit finished: Counts,
  spend: fn(Int) fails E,
) fails E {
  proved require 0 <= pile < piles.size and later == piles[pile + 1..].sum(each => each.left)

  spec before = old fuller
  spec counted = old finished
  spec hands = level.entry_list()
  claim if succeeds {
    every finish: Finish {
      if is_ready(finish, machine, piles, before) and is_sound(finish, level, fuller.size + 1) {
        are_sound(finish, fuller)
          and total(finish, finished, fuller, pile + 1)
              + sets_from(finish, hands, fuller.size + 1, pile + 1)
            == total(finish, counted, before, pile + 1)
              + sets_from(finish, hands, fuller.size + 1, pile)
      }
    }
  }

  for at in 0..level.size {
    invariant every finish: Finish {
      if is_ready(finish, machine, piles, before) and is_sound(finish, level, fuller.size + 1) {
        are_sound(finish, fuller)
          and total(finish, finished, fuller, pile + 1)
              + sets_from(finish, hands[..at], fuller.size + 1, pile + 1)
            == total(finish, counted, before, pile + 1)
              + sets_from(finish, hands[..at], fuller.size + 1, pile)
      }
    }

    state = machine.state_for(level.key_at(at), fuller.size + 1)
    take_copies(
      machine,
      piles,
      pile,
      later,
      state,
      level.value_at(at),
      edit fuller,
      edit finished,
      spend,
    )
  }
}

// Gives one hand, which `earlier_ways` sets lead to, one or more of the pile's copies in every way.
inline fn take_copies<E>(
  machine: Machine,
  piles: [Pile],
  pile: Int,
  later: Int,
  start: State,
  earlier_ways: Size,
  edit fuller: [Level],
  edit finished: Counts,
  spend: fn(Int) fails E,
) fails E {
  proved require 0 <= pile < piles.size and later == piles[pile + 1..].sum(each => each.left)
  proved require start.missing == fuller.size + 1

  spec before = old fuller
  spec counted = old finished
  claim if succeeds {
    every finish: Finish {
      if is_ready(finish, machine, piles, before) and leads_on(finish, start, start.missing) {
        are_sound(finish, fuller)
          and total(finish, finished, fuller, pile + 1)
              + earlier_ways * finish.sets(start, start.missing, pile + 1, 0)
            == total(finish, counted, before, pile + 1)
              + earlier_ways * finish.sets(start, start.missing, pile, 0)
      }
    }
  }

  Pile { card, left } = piles[pile]
  var state = start, ways: Ways = earlier_ways
  for taken in 0..min(start.missing, left) {
    invariant state.missing == start.missing - taken and ways == earlier_ways * choose(left, taken)
    invariant every finish: Finish {
      if is_ready(finish, machine, piles, before) and leads_on(finish, start, start.missing) {
        are_sound(finish, fuller)
          and leads_on(finish, state, state.missing)
          and total(finish, finished, fuller, pile + 1)
              + with_more(finish, state, pile, taken, earlier_ways)
            == total(finish, counted, before, pile + 1)
              + with_more(finish, start, pile, 0, earlier_ways)
      }
    }

    spec previous = state
    proof one_more_copy(earlier_ways, left, taken)
    state = machine.add(state, card)
    ways = with_copy(ways, left - taken, taken + 1)
    prove every finish: Finish {
      if finish.is_about(machine, piles) {
        is_one_step(finish, previous, state, pile, taken, earlier_ways, ways)
      }
    } by {
      one_step(finish, previous, state, pile, taken, earlier_ways, ways)
    }

    // A hand that can't be finished is dropped, since there may be more of those than of deals.
    if state.missing == 0 {
      finished.add(state.strength(), Size(ways))
    } else if state.missing <= later {
      add_ways(machine, state, Size(ways), edit fuller, spend)
    }
  }

  prove every finish: Finish {
    if finish.is_about(machine, piles) {
      with_more(finish, state, pile, min(start.missing, left), earlier_ways) == 0
        and with_more(finish, start, pile, 0, earlier_ways)
            + earlier_ways * finish.sets(start, start.missing, pile + 1, 0)
          == earlier_ways * finish.sets(start, start.missing, pile, 0)
    }
  } by {
    first_and_last(finish, start, state, pile, earlier_ways)
  }
}

// Counts some more sets that lead to an unfinished state.
inline fn add_ways<E>(
  machine: Machine,
  state: State,
  ways: Size,
  edit levels: [Level],
  spend: fn(Int) fails E,
) fails E {
  require 1 <= state.missing <= levels.size

  spec before = old levels
  claim if succeeds {
    every finish: Finish {
      if identical(finish.machine, machine)
          and machine.entries_keep_futures(state, state.missing, finish.piles)
          and are_sound(finish, before) {
        are_sound(finish, levels) and every pile in 0..=finish.piles.size {
          pending(finish, levels, pile)
            == pending(finish, before, pile) + ways * finish.sets(state, state.missing, pile, 0)
        }
      }
    }
  }

  entry = machine.entry_of(state)
  edit sum = levels[state.missing - 1].get_or_insert(entry, 0)
  if sum == 0 { spend(bytes_per_state) }
  sum += ways

  prove every finish: Finish {
    every pile in 0..=finish.piles.size {
      if identical(finish.machine, machine)
          and machine.entries_keep_futures(state, state.missing, finish.piles) {
        pending(finish, levels, pile)
          == pending(finish, before, pile) + ways * finish.sets(state, state.missing, pile, 0)
      }
    }
  } by {
    same_sets(finish, state, machine.state_at(entry, state.missing), state.missing, pile, 0)
    one_level_changes(finish, levels, before, state.missing, pile)
    one_entry_changes(
      finish,
      levels[state.missing - 1],
      before[state.missing - 1],
      state.missing,
      pile,
      entry,
      ways,
    )
  }
}

fn Counts.clear(edit self) {
  claim @found.is_empty()

  for at, strength in @found {
    invariant every other, ways in @ways {
      ways == 0 or @found[at..].count(each => each == other) > 0
    }

    @ways[strength] = 0
  }

  @found.clear()
}

inline fn Counts.add(edit self, strength: Strength, ways: Size) {
  require ways > 0

  claim every standing: Standing {
    every best: Strength {
      @that_stand(standing, best)
        == (old self).that_stand(standing, best) + ways * stands(strength, standing, best)
    }
  }

  spec before = old self
  if @ways[strength] == 0 { @found.push(strength) }
  @ways[strength] += ways
  prove every standing: Standing {
    every best: Strength {
      weighed(@found, @ways, standing, best)
        == weighed(@found, before.ways, standing, best) + ways * stands(strength, standing, best)
    }
  } by {
    one_count_changes(@found, @ways, before.ways, strength, ways, standing, best)
  }
}
