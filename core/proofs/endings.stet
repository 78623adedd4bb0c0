part of endings

// The proof follows one number, `total`, which no pile changes. It starts as the number of sets
// that have some standing, and ends as the number that were counted with it.
spec fn total(finish: Finish, finished: Counts, levels: [Level], pile: Int) -> Int {
  finished.that_stand(finish.standing, finish.best) + pending(finish, levels, pile)
}

// How many sets the unfinished hands will still add, with the cards from this pile on.
spec fn pending(finish: Finish, levels: [Level], pile: Int) -> Int {
  level = levels.last() else return 0
  pending(finish, levels[..levels.size - 1], pile)
    + sets_from(finish, level.entry_list(), levels.size, pile)
}

spec fn sets_from(finish: Finish, hands: [MapEntry<Entry, Size>], missing: Int, pile: Int) -> Int {
  hands.sum(
    hand => hand.value * finish.sets(finish.machine.state_at(hand.key, missing), missing, pile, 0)
  )
}

// Whether entries keep the futures of the states that come after this one.
spec fn leads_on(finish: Finish, state: State, missing: Int) -> Bool {
  every pile in finish.piles {
    finish.machine.entries_keep_futures(
      finish.machine.after(state, pile.card),
      missing - 1,
      finish.piles,
    )
  }
}

spec fn is_sound(finish: Finish, level: Level, missing: Int) -> Bool {
  every entry, _ in level {
    leads_on(finish, finish.machine.state_at(entry, missing), missing)
  }
}

spec fn are_sound(finish: Finish, levels: [Level]) -> Bool {
  every at, level in levels { is_sound(finish, level, at + 1) }
}

// Whether the question is about these cards and this table, and the table can answer it.
spec fn is_ready(finish: Finish, machine: Machine, piles: [Pile], levels: [Level]) -> Bool {
  finish.is_about(machine, piles) and are_sound(finish, levels)
}

// The hands that need more cards than are left add nothing.
proof fn out_of_reach(finish: Finish, levels: [Level], end: Int, pile: Int, cards: Int) {
  require 0 <= end <= levels.size, 0 <= pile <= finish.piles.size
  require cards == finish.piles[pile..].sum(each => each.left), end == levels.size or cards <= end

  claim pending(finish, levels, pile) == pending(finish, levels[..end], pile)

  if end < levels.size {
    out_of_reach(finish, levels[..levels.size - 1], end, pile, cards)
    no_sets_from(finish, levels[levels.size - 1].entry_list(), levels.size, pile)
  }
}

proof fn no_sets_from(finish: Finish, hands: [MapEntry<Entry, Size>], missing: Int, pile: Int) {
  require 0 <= pile <= finish.piles.size, finish.piles[pile..].sum(each => each.left) < missing

  claim sets_from(finish, hands, missing, pile) == 0

  if hands.last() is some(hand) {
    no_sets_from(finish, hands[..hands.size - 1], missing, pile)
    too_few_cards(finish, finish.machine.state_at(hand.key, missing), missing, pile, 0)
  }
}

proof fn one_level_changes(
  finish: Finish,
  levels: [Level],
  before: [Level],
  missing: Int,
  pile: Int,
) {
  require levels.size == before.size, 1 <= missing <= levels.size
  require every at, level in levels { at == missing - 1 or identical(level, before[at]) }

  claim pending(finish, levels, pile)
      - sets_from(finish, levels[missing - 1].entry_list(), missing, pile)
    == pending(finish, before, pile)
      - sets_from(finish, before[missing - 1].entry_list(), missing, pile)

  last = levels.size - 1
  if missing <= last {
    one_level_changes(finish, levels[..last], before[..last], missing, pile)
  }
}

proof fn one_entry_changes(
  finish: Finish,
  level: Level,
  before: Level,
  missing: Int,
  pile: Int,
  entry: Entry,
  ways: Int,
) {
  require level.get(entry) is some(sum)
    and sum == (before.get(entry) else 0) + ways
    and identical(level.entry_list(), map_with_entry(before.entry_list(), entry, sum))

  claim sets_from(finish, level.entry_list(), missing, pile)
    == sets_from(finish, before.entry_list(), missing, pile)
      + ways * finish.sets(finish.machine.state_at(entry, missing), missing, pile, 0)
}

// The sets that take more than `taken` copies from the pile, for a hand that has those already.
spec fn with_more(finish: Finish, state: State, pile: Int, taken: Int, earlier_ways: Int) -> Int {
  card = finish.piles.get(pile)?.card else return 0
  if state.missing == 0 { return 0 }
  earlier_ways * finish.sets(finish.machine.after(state, card), state.missing - 1, pile, taken + 1)
}

// Those sets either take just one more copy, or more than that.
spec fn is_one_step(
  finish: Finish,
  state: State,
  next: State,
  pile: Int,
  taken: Int,
  earlier_ways: Int,
  ways: Int,
) -> Bool {
  just_one = if next.missing == 0 {
    ways * stands(next.final_strength(), finish.standing, finish.best)
  } else if 0 <= pile < finish.piles.size
      and next.missing <= finish.piles[pile + 1..].sum(each => each.left) {
    ways * finish.sets(next, next.missing, pile + 1, 0)
  } else {
    0
  }

  with_more(finish, state, pile, taken, earlier_ways)
    == just_one + with_more(finish, next, pile, taken + 1, earlier_ways)
}

proof fn one_step(
  finish: Finish,
  state: State,
  next: State,
  pile: Int,
  taken: Int,
  earlier_ways: Int,
  ways: Int,
) {
  require 0 <= pile < finish.piles.size, next.missing == state.missing - 1
  require next == finish.machine.after(state, finish.piles[pile].card)
  require ways == earlier_ways * choose(finish.piles[pile].left, taken + 1)

  claim is_one_step(finish, state, next, pile, taken, earlier_ways, ways)

  too_few_cards(finish, next, next.missing, pile + 1, 0)
}

proof fn first_and_last(finish: Finish, start: State, state: State, pile: Int, earlier_ways: Int) {
  require 0 <= pile < finish.piles.size, start.missing > 0
  require state.missing == start.missing - min(start.missing, finish.piles[pile].left)

  spec same = finish.piles[pile]
  claim with_more(finish, state, pile, min(start.missing, same.left), earlier_ways) == 0
  claim with_more(finish, start, pile, 0, earlier_ways)
      + earlier_ways * finish.sets(start, start.missing, pile + 1, 0)
    == earlier_ways * finish.sets(start, start.missing, pile, 0)

  too_many_copies(
    finish,
    finish.machine.after(state, same.card),
    state.missing - 1,
    pile,
    same.left + 1,
  )
}

proof fn one_count_changes(
  found: [Strength],
  ways: [Size],
  before: [Size],
  strength: Strength,
  more: Int,
  standing: Standing,
  best: Strength,
) {
  require ways.size == before.size, strength < ways.size
  require every other, each in ways {
    each == before[other] + if other == strength { more } else { 0 }
  }

  claim weighed(found, ways, standing, best)
    == weighed(found, before, standing, best)
      + found.count(each => each == strength) * more * stands(strength, standing, best)

  if not found.is_empty() {
    one_count_changes(found[..found.size - 1], ways, before, strength, more, standing, best)
  }
}
