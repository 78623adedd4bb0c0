// Counts how the last player to be dealt does against the best of the others. There are three ways
// to do that, which give the same results, and tactics.stet chooses among them.
part proofs/last_hand

import ./cards { Cursor, Pile, Ways, choose, one_more_copy, with_copy }
import ./endings { Endings }
import ./machine { Machine, State, Strength }
import ./pairs { Pairs }
import ./standings { Finish, Results, Standing, last_card, no_sets, stands }

pub type Method =
  // Deals each set of cards.
  | one_by_one
  // Looks up each pair once for all of a board's deals. The hand has to need two cards, and another
  // hand has to be short too.
  | by_pairs
  // Counts together the sets of cards that lead to the same state.
  | by_state

// A method, with what it keeps from one deal to the next.
type Counter = one_by_one | by_pairs(Pairs) | by_state(Endings)

pub type LastHand {
  counter: Counter,
  // How many ways there are to finish it, which is the same in each deal.
  pub readonly way_count: Size,
}

pub fn LastHand.new(
  method: Method,
  way_count: Size,
  machine: Machine,
  strength_count: Size,
) -> LastHand {
  counter: Counter = match method {
    :one_by_one => :one_by_one
    :by_pairs => :by_pairs(Pairs())
    :by_state => :by_state(Endings(machine, strength_count))
  }

  LastHand { counter, way_count }
}

// The board is finished, and the other short hands are about to be dealt.
pub inline fn LastHand.see_board(edit self, machine: Machine, state: State, piles: [Pile]) {
  if edit @counter is :by_pairs(pairs) { pairs.look_up(machine, state, piles) }
}

// The piles have `undealt` cards, and `taken` has the pile of each card since `see_board`.
pub inline fn LastHand.results(
  edit self,
  machine: Machine,
  state: State,
  piles: [Pile],
  undealt: Int,
  taken: [Int],
  best: Strength,
) -> Results {
  require state.missing > 0

  claim @way_count == old @way_count
  claim every standing: Standing {
    if (old self).can_count(machine, state, piles, undealt) {
      result.of(standing) == (old self).sets(machine, state, piles, taken, standing, best)
    }
  }

  match edit @counter {
    :one_by_one => finish_hand(machine, state, piles, Cursor.fresh(undealt), best)
    :by_pairs(pairs) => pairs.results(taken, best)
    :by_state(endings) => {
      endings.count(machine, state, piles, _ => {})

      // The ways that don't lose or tie are taken to win, so a way that's lost would go unnoticed.
      counted = endings.strengths().sum(strength => endings.ways_to(strength))
      if counted != @way_count { panic("each way is counted once") }
      from_endings(endings, best)
    }
  }
}

// How many sets of the undealt cards give the hand this standing.
pub spec fn LastHand.sets(
  self,
  machine: Machine,
  state: State,
  piles: [Pile],
  taken: [Int],
  standing: Standing,
  best: Strength,
) -> Int {
  if @counter is :by_pairs(pairs) { return pairs.count(taken, standing, best) }
  Finish { machine, piles, standing, best }.sets(state, state.missing, 0, 0)
}

// What each method relies on.
pub spec fn LastHand.can_count(
  self,
  machine: Machine,
  state: State,
  piles: [Pile],
  undealt: Int,
) -> Bool {
  match @counter {
    :one_by_one => undealt == piles.sum(pile => pile.left)
    :by_pairs(_) => true
    :by_state(_) => machine.entries_keep_futures(state, state.missing, piles)
  }
}

// allow(deep-input): it recurses once for each card, and a hand has at most 64.
simd fn finish_hand(
  machine: Machine,
  state: State,
  piles: [Pile],
  cursor: Cursor,
  best: Strength,
  ways: Ways = 1,
) -> Results {
  require state.missing > 0,
    0 <= cursor.pile < piles.size,
    0 <= cursor.taken <= piles[cursor.pile].left

  // `ways` includes the choice of the copies that the cursor has taken.
  spec copies = choose(piles[cursor.pile].left, cursor.taken)
  spec earlier = ways / copies
  spec is_valid = ways == earlier * copies
    and cursor.available == piles[cursor.pile..].sum(pile => pile.left) - cursor.taken
  claim every standing: Standing {
    if is_valid {
      result.of(standing)
        == earlier * Finish { machine, piles, standing, best }.sets(
          state, state.missing, cursor.pile, cursor.taken,
        )
    }
  }

  decreases state.missing

  spec behind = Finish { machine, piles, standing: :behind, best }
  spec level = Finish { machine, piles, standing: :level, best }
  proof one_more_copy(earlier, piles[cursor.pile].left, cursor.taken)
  var results = Results {}, available = cursor.available
  if state.missing == 1 {
    same = piles[cursor.pile]
    if same.left > cursor.taken {
      results.add(
        machine.add(state, same.card).strength(),
        best,
        Int(with_copy(ways, same.left - cursor.taken, cursor.taken + 1)),
      )
    }

    results.add_times(with_one_card(machine, state, piles[cursor.pile + 1..], best), Int(ways))
    proof last_card(behind, state, cursor.pile, cursor.taken)
    proof last_card(level, state, cursor.pile, cursor.taken)
    return results
  }

  for at in cursor.pile..piles.size {
    invariant if is_valid {
      available == piles[at..].sum(pile => pile.left) - cursor.taken_from(at)
        and has_reached(behind, at, results, state, cursor, earlier, ways)
        and has_reached(level, at, results, state, cursor, earlier, ways)
    }

    proof no_sets(behind, state, at, cursor.taken_from(at))
    proof no_sets(level, state, at, cursor.taken_from(at))
    if available < state.missing { break }
    left = piles[at].left - cursor.taken_from(at)
    if left == 0 { continue }

    next = Cursor { pile: at, taken: cursor.taken_from(at) + 1, available: available - 1 }
    after = machine.add(state, piles[at].card)
    spec before = if at == cursor.pile { earlier } else { ways }
    proof one_more_copy(before, piles[at].left, cursor.taken_from(at))
    prove before * choose(piles[at].left, next.taken) / choose(piles[at].left, next.taken) == before
    results.add_times(
      finish_hand(machine, after, piles, next, best, with_copy(ways, left, next.taken)),
      1,
    )
    available -= left
  }

  results
}

// Deals the last card from each of the piles.
inline fn with_one_card(machine: Machine, state: State, piles: [Pile], best: Strength) -> Results {
  claim every standing: Standing {
    result.of(standing) == piles.sum(
      pile => pile.left * stands(machine.strength_with(state, pile.card), standing, best)
    )
  }

  var results = Results {}
  for pile in piles {
    results.add(machine.add(state, pile.card).strength(), best, pile.left)
  }

  results
}

// Adds up the ways in the last count.
fn from_endings(endings: Endings, best: Strength) -> Results {
  claim every standing: Standing {
    result.of(standing) == endings.ways_that_stand(standing, best)
  }

  var results = Results {}
  for strength in endings.strengths() { results.add(strength, best, endings.ways_to(strength)) }

  results
}
