// Keeps count of the combination that each player ends with, and of what they win with it.
import ./fractions { Fraction }
import ./machine { Strength }
import ./pot { Pot }

// One player's result over the deals in which they end with one combination.
pub data Winnings {
  deals: Int,
  // How many of those the player wins alone, and in how many they're one of several winners.
  wins: Int,
  ties: Int,
  // The part of the prize that they take in those deals, averaged over all of the deals.
  fraction: Fraction,
}

// Each player has `width` accounts in a row: one for each combination, and then one for nothing.
pub type Ledger {
  width: Size,
  pot: Pot,
  // How many deals each account has, whether it wins them or not.
  deals: List<Size>,
  // Each player's account in the deal that's being counted.
  accounts: List<Int>,
}

pub fn Ledger.new(player_count: Size, combination_count: Size) -> Ledger {
  width = combination_count + 1
  Ledger {
    width,
    pot: Pot(player_count, width),
    deals: List.filled(player_count * width, 0),
    accounts: List.filled(player_count, 0),
  }
}

pub fn Ledger.deal_count(self) -> Int { @pot.deal_count() }

// Counts some deals, in all of which the players have these strengths. `positions` has the position
// of each strength's combination.
pub inline fn Ledger.record(edit self, positions: [u32], strengths: [Strength], deals: Size) {
  for player, strength in strengths {
    account = player * @width + positions[strength]
    @accounts[player] = account
    @deals[account] += deals
  }

  @pot.record_in(@accounts, strengths, deals)
}

// Adds the deals that another ledger has counted, for the same players and combinations.
pub fn Ledger.add(edit self, other: Ledger) {
  @pot.add(other.pot)
  for account, deals in other.deals { @deals[account] += deals }
}

// Returns each account's winnings. At least one deal has to have been counted.
pub fn Ledger.winnings(self) -> List<Winnings> {
  shares = @pot.shares()
  List.filled_by(shares.size, account => Winnings {
    deals: @deals[account],
    wins: shares[account].wins,
    ties: shares[account].ties,
    fraction: shares[account].fraction,
  })
}
