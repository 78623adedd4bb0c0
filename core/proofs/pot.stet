part of pot

// The fractions that `Pot.shares` claims to return add up to exactly one.
pub proof fn shares_add_up_to_one(pot: Pot) {
  spec size = pot.player_count()
  claim range_list(0, pot.account_count).sum(account => pot.chips_won(account, size))
    == chips_in_prize(size) * pot.deals()

  no_chip_is_lost(pot, size)
}

proof fn no_chip_is_lost(pot: Pot, most: Int) {
  require 0 <= most <= pot.tallies.size

  claim range_list(0, pot.account_count).sum(account => pot.chips_won(account, most))
    == chips_in_prize(most) * pot.tallies[..most].sum(tally => tally.deals)

  if most > 0 {
    no_chip_is_lost(pot, most - 1)
    accounts = range_list(0, pot.account_count)
    prove chips_in_prize(most) / most == chips_in_prize(most - 1)
    prove accounts.sum(account => pot.won(most, account)) == pot.tallies[most - 1].won.sum()
    chips_add_up(pot, most, pot.account_count)
  }
}

proof fn chips_add_up(pot: Pot, most: Int, count: Int) {
  require most > 0, count >= 0

  spec accounts = range_list(0, count)
  claim accounts.sum(account => pot.chips_won(account, most))
    == accounts.sum(account => pot.chips_won(account, most - 1)) * most
      + accounts.sum(account => pot.won(most, account)) * (chips_in_prize(most) / most)

  if count > 0 { chips_add_up(pot, most, count - 1) }
}

// `marks` has 1 for the best of the other players, and 0, 1 or 2 for the last.
proof fn same_winners(
  real: [Strength],
  marks: [Strength],
  last: Int,
  best: Strength,
  mark: Strength,
) {
  require marks.size == real.size, 0 <= last < real.size, marks[last] == mark, mark <= 2
  require real[last] == 0, real.has(best), is_unbeaten(real, best)
  require every player, strength in real {
    player == last or marks[player] == u32(strength == best)
  }

  claim every own: Strength {
    if (own < best) == (mark == 0) and (own > best) == (mark == 2) {
      every winners in 1..=real.size {
        every player in 0..real.size {
          credit_for(marks, winners, player)
            == credit_for(real.with_item_at(last, own), winners, player)
        }
      }
    }
  }
}
