part of ledger

proof fn accounts_differ(player_count: Int, width: Int) {
  claim every player in 0..player_count {
    every column in 0..width {
      0 <= player * width + column < player_count * width and every other in 0..player_count {
        every other_column in 0..width {
          (other * width + other_column == player * width + column)
            == (other == player and other_column == column)
        }
      }
    }
  }
}

// What a player has in their first few columns together.
spec fn Ledger.won_in(self, winners: Int, player: Int, columns: Int) -> Int {
  if columns <= 0 {
    0
  } else {
    @won_in(winners, player, columns - 1) + @won(winners, player, columns - 1)
  }
}

// Whether the pot has just what each player's columns have together.
spec fn Ledger.splits(self, pot: Pot) -> Bool {
  pot.player_count() == @accounts.size and every player in 0..@accounts.size {
    every winners in 1..=@accounts.size {
      @won_in(winners, player, @width) == pot.won(winners, player)
    }
  }
}

// Over all of a player's columns, a ledger credits a deal just as `Pot.record` does.
pub proof fn a_deal_is_credited_alike(
  ledger: Ledger,
  before: Ledger,
  positions: [u32],
  strengths: [Strength],
  deals: Int,
  winners: Int,
  player: Int,
  columns: Int,
) {
  require ledger.adds(before, positions, strengths, deals)
  require 1 <= winners <= strengths.size, 0 <= player < strengths.size, 0 <= columns <= ledger.width

  claim ledger.won_in(winners, player, columns)
    == before.won_in(winners, player, columns)
      + if positions.get(strengths[player]) is some(own) and own < columns {
        deals * credit_for(strengths, winners, player)
      } else {
        0
      }

  if columns > 0 {
    a_deal_is_credited_alike(
      ledger,
      before,
      positions,
      strengths,
      deals,
      winners,
      player,
      columns - 1,
    )
  }
}

// So the winnings that `Ledger.winnings` claims to return add up to the share, wins and ties that
// `Pot.shares` does, if the two have counted the same deals.
pub proof fn parts_add_up(ledger: Ledger, pot: Pot, player: Int) {
  require ledger.splits(pot), 0 <= player < pot.player_count()

  spec players = pot.player_count()
  spec own = range_list(player * ledger.width, player * ledger.width + ledger.width)
  claim own.sum(account => ledger.pot.chips_won(account, players)) == pot.chips_won(player, players)
  claim own.sum(account => ledger.pot.won(1, account)) == pot.won(1, player)
  claim own.sum(account => ledger.pot.ties(account, players)) == pot.ties(player, players)

  add_up_to(ledger, pot, player, players)
  one_more_winner(ledger, player, 1, ledger.width)
}

proof fn add_up_to(ledger: Ledger, pot: Pot, player: Int, most: Int) {
  require ledger.splits(pot), 0 <= player < pot.player_count(), 0 <= most <= pot.player_count()

  spec own = range_list(player * ledger.width, player * ledger.width + ledger.width)
  claim own.sum(account => ledger.pot.chips_won(account, most)) == pot.chips_won(player, most)
  claim own.sum(account => ledger.pot.ties(account, most)) == pot.ties(player, most)

  if most > 0 {
    add_up_to(ledger, pot, player, most - 1)
    one_more_winner(ledger, player, most, ledger.width)
  }
}

proof fn one_more_winner(ledger: Ledger, player: Int, most: Int, columns: Int) {
  require most > 0, columns >= 0

  spec own = range_list(player * ledger.width, player * ledger.width + columns)
  spec won = ledger.won_in(most, player, columns)
  claim own.sum(account => ledger.pot.won(most, account)) == won
  claim own.sum(account => ledger.pot.chips_won(account, most))
    == own.sum(account => ledger.pot.chips_won(account, most - 1)) * most
      + won * (chips_in_prize(most) / most)
  claim own.sum(account => ledger.pot.ties(account, most))
    == own.sum(account => ledger.pot.ties(account, most - 1)) + if most > 1 { won } else { 0 }

  if columns > 0 { one_more_winner(ledger, player, most, columns - 1) }
}
