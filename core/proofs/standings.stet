part of standings

pub proof fn too_many_copies(finish: Finish, state: State, missing: Int, pile: Int, taken: Int) {
  require 0 <= pile < finish.piles.size

  claim if taken > finish.piles[pile].left { finish.sets(state, missing, pile, taken) == 0 }
  decreases missing

  if missing > 0 {
    too_many_copies(
      finish,
      finish.machine.after(state, finish.piles[pile].card),
      missing - 1,
      pile,
      taken + 1,
    )
  }
}

pub proof fn too_few_cards(finish: Finish, state: State, missing: Int, pile: Int, taken: Int) {
  require 0 <= pile <= finish.piles.size, 0 <= taken

  claim if finish.piles[pile..].sum(each => each.left) - taken < missing {
    finish.sets(state, missing, pile, taken) == 0
  }

  decreases (missing, finish.piles.size - pile)

  if missing > 0 and pile < finish.piles.size {
    too_few_cards(
      finish,
      finish.machine.after(state, finish.piles[pile].card),
      missing - 1,
      pile,
      taken + 1,
    )
    too_few_cards(finish, state, missing, pile + 1, 0)
  }
}

// The last card is another copy from the same pile, or any card of a later one.
pub proof fn last_card(finish: Finish, state: State, pile: Int, taken: Int) {
  require 0 <= pile < finish.piles.size

  spec same = finish.piles[pile]
  claim finish.sets(state, 1, pile, taken)
    == choose(same.left, taken + 1) * stands(
      finish.machine.strength_with(state, same.card),
      finish.standing,
      finish.best,
    )
      + choose(same.left, taken) * finish.piles[pile + 1..].sum(
        each => each.left
          * stands(finish.machine.strength_with(state, each.card), finish.standing, finish.best)
      )

  decreases finish.piles.size - pile

  if pile + 1 < finish.piles.size {
    last_card(finish, state, pile + 1, 0)
    one_more_copy(1, finish.piles[pile + 1].left, 0)
  }
}

// Nothing is lost by stopping once too few cards are left, or by skipping an empty pile.
pub proof fn no_sets(finish: Finish, state: State, pile: Int, taken: Int) {
  require 0 <= pile < finish.piles.size, 0 <= taken

  spec next = finish.machine.after(state, finish.piles[pile].card)
  claim if finish.piles[pile..].sum(each => each.left) - taken < state.missing {
    finish.sets(state, state.missing, pile, taken) == 0
  }

  claim if taken == finish.piles[pile].left {
    finish.sets(next, state.missing - 1, pile, taken + 1) == 0
  }

  too_few_cards(finish, state, state.missing, pile, taken)
  too_many_copies(finish, next, state.missing - 1, pile, taken + 1)
}

pub proof fn same_sets(finish: Finish, a: State, b: State, missing: Int, pile: Int, taken: Int) {
  require 0 <= pile <= finish.piles.size

  claim if finish.machine.have_one_future(a, b, missing, finish.piles) {
    finish.sets(a, missing, pile, taken) == finish.sets(b, missing, pile, taken)
  }

  decreases (missing, finish.piles.size - pile)

  if missing > 0 and pile < finish.piles.size {
    card = finish.piles[pile].card
    (next_a, next_b) = (finish.machine.after(a, card), finish.machine.after(b, card))
    same_sets(finish, next_a, next_b, missing - 1, pile, taken + 1)
    same_sets(finish, a, b, missing, pile + 1, 0)
  }
}
