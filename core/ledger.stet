// Keeps count of the combination that each player ends with, and of what they win with it.
part proofs/ledger

import ./fractions { Fraction }
import ./machine { Strength }
import ./pot { Pot, chips_in_prize, credit_for }

// One player's result over the deals in which they end with one combination.
pub data Winnings {
  deals: Int,
  // How many of those the player wins alone, and in how many they're one of several winners.
  wins: Int,
  ties: Int,
  // The part of the prize that they take in those deals, averaged over all of the deals.
  fraction: Fraction,
}

// Each player has `width` accounts in a row: one for each combination, and then one for nothing.
pub type Ledger {
  width: Size,
  pot: Pot,
  // How many deals each account has, whether it wins them or not.
  deals: List<Size>,
  // Each player's account in the deal that's being counted.
  accounts: List<Int>,
}
  claim @accounts.size == @pot.player_count()
    and @pot.account_count == @accounts.size * @width
    and @deals.size == @pot.account_count

// A column is a combination's position, or the one after them for nothing.
spec fn Ledger.deals_in(self, player: Int, column: Int) -> Int {
  @deals.get(player * @width + column) else 0
}

// In how many deals the player is one of this many winners, with this column's combination.
spec fn Ledger.won(self, winners: Int, player: Int, column: Int) -> Int {
  @pot.won(winners, player * @width + column)
}

// Whether it has just these deals more than it had, each under the player's own combination.
spec fn Ledger.adds(
  self,
  before: Ledger,
  positions: [u32],
  strengths: [Strength],
  deals: Int,
) -> Bool {
  @width == before.width and every player, strength in strengths {
    every column in 0..@width {
      added = if positions.get(strength) == column { deals } else { 0 }
      @deals_in(player, column) == before.deals_in(player, column) + added
        and every winners in 1..=strengths.size {
          @won(winners, player, column)
            == before.won(winners, player, column) + added * credit_for(strengths, winners, player)
        }
    }
  }
}

pub fn Ledger.new(player_count: Size, combination_count: Size) -> Ledger {
  claim result.pot.deals() == 0 and every deals in result.deals { deals == 0 }

  width = combination_count + 1
  Ledger {
    width,
    pot: Pot(player_count, width),
    deals: List.filled(player_count * width, 0),
    accounts: List.filled(player_count, 0),
  }
}

pub fn Ledger.deal_count(self) -> Int { @pot.deal_count() }

// Counts some deals, in all of which the players have these strengths. `positions` has the position
// of each strength's combination.
pub inline fn Ledger.record(edit self, positions: [u32], strengths: [Strength], deals: Size) {
  require strengths.size == @accounts.size

  claim @adds(old self, positions, strengths, deals)

  spec before = @deals
  for player, strength in strengths {
    invariant @accounts.size == strengths.size and @deals.size == before.size
    invariant every done in 0..player {
      positions.get(strengths[done]) is some(own)
        and own < @width
        and @accounts[done] == done * @width + own
    }

    invariant every other, each in strengths {
      every column in 0..@width {
        @deals[other * @width + column]
          == before[other * @width + column]
            + if other < player and positions.get(each) == column { deals } else { 0 }
      }
    }

    position = positions[strength]
    if position >= @width { panic("a strength is for a combination, or for nothing") }
    account = player * @width + position
    proof accounts_differ(strengths.size, @width)
    @accounts[player] = account
    @deals[account] += deals
  }

  proof accounts_differ(strengths.size, @width)
  @pot.record_in(@accounts, strengths, deals)
}

// Adds the deals that another ledger has counted, for the same players and combinations.
pub fn Ledger.add(edit self, other: Ledger) {
  require other.width == @width, other.accounts.size == @accounts.size

  claim every account in 0..@deals.size {
    @deals[account] == (old self).deals[account] + other.deals[account]
      and every winners in 1..=@accounts.size {
        @pot.won(winners, account)
          == (old self).pot.won(winners, account) + other.pot.won(winners, account)
      }
  }

  @pot.add(other.pot)
  for account, deals in other.deals { @deals[account] += deals }
}

// Returns each account's winnings. At least one deal has to have been counted.
pub fn Ledger.winnings(self) -> List<Winnings> {
  spec players = @pot.player_count()
  claim result.size == @deals.size
  claim every account, each in result {
    each.deals == @deals[account]
      and each.wins == @pot.won(1, account)
      and each.ties == @pot.ties(account, players)
      and each.fraction.equals(
        @pot.chips_won(account, players),
        chips_in_prize(players) * @pot.deals(),
      )
  }

  shares = @pot.shares()
  List.filled_by(shares.size, account => Winnings {
    deals: @deals[account],
    wins: shares[account].wins,
    ties: shares[account].ties,
    fraction: shares[account].fraction,
  })
}
