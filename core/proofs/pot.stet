part of pot

// The fractions that `Pot.shares` claims to return add up to exactly one.
pub proof fn shares_add_up_to_one(pot: Pot) {
  spec size = pot.player_count()
  claim range_list(0, size).sum(player => pot.chips_won(player, size))
    == chips_in_prize(size) * pot.deals()

  no_chip_is_lost(pot, size)
}

proof fn no_chip_is_lost(pot: Pot, most: Int) {
  require 0 <= most <= pot.tallies.size

  claim range_list(0, pot.tallies.size).sum(player => pot.chips_won(player, most))
    == chips_in_prize(most) * pot.tallies[..most].sum(tally => tally.deals)

  if most > 0 {
    no_chip_is_lost(pot, most - 1)
    players = range_list(0, pot.tallies.size)
    prove chips_in_prize(most) / most == chips_in_prize(most - 1)
    prove players.sum(player => pot.won(most, player)) == pot.tallies[most - 1].won.sum()
    chips_add_up(pot, most, pot.tallies.size)
  }
}

proof fn chips_add_up(pot: Pot, most: Int, count: Int) {
  require most > 0, count >= 0

  spec players = range_list(0, count)
  claim players.sum(player => pot.chips_won(player, most))
    == players.sum(player => pot.chips_won(player, most - 1)) * most
      + players.sum(player => pot.won(most, player)) * (chips_in_prize(most) / most)

  if count > 0 { chips_add_up(pot, most, count - 1) }
}
