// Keeps count of who wins each deal, and then divides the prize.
//
// A win goes to an account. A player usually has just one, whose number is the player's own, but
// may have several to tell kinds of win apart.
part proofs/pot

import big { Nat }
import ./fractions { Fraction, nat }
import ./machine { Strength }

// One player's or account's result over all of the deals.
pub data Share {
  // The player's part of the prize, on average. All of the players' parts add up to exactly 1.
  fraction: Fraction,
  // How many deals the player wins alone, and in how many they're one of several winners.
  wins: Int,
  ties: Int,
}

// The deals that have one particular number of winners, and how many of them each account has.
// With many players, most numbers never come up, so `won` stays empty until its number does.
data Tally { deals: Size = 0, won: List<Size> = [] }

fn Tally.of(self, account: Int) -> Size {
  if @won.is_empty() { 0 } else { @won[account] }
}

// tallies[n] is for the deals that have n + 1 winners. Nothing is divided until the end.
pub type Pot { tallies: List<Tally>, pub readonly account_count: Size }
  claim every n, tally in @tallies {
    (tally.won.is_empty() or tally.won.size == @account_count)
      and tally.won.sum() == (n + 1) * tally.deals
  }

// In how many deals the account has one of this many winners.
pub spec fn Pot.won(self, winners: Int, account: Int) -> Int {
  if 1 <= winners <= @tallies.size and 0 <= account < @account_count {
    @tallies[winners - 1].won.get(account) else 0
  } else {
    0
  }
}

pub spec fn Pot.deals(self) -> Int { @tallies.sum(tally => tally.deals) }

pub fn Pot.deal_count(self) -> Int { @tallies.sum(tally => tally.deals) }

pub spec fn Pot.player_count(self) -> Int { @tallies.size }

pub fn Pot.new(player_count: Size, accounts_each: Size = 1) -> Pot {
  claim result.tallies.size == player_count and result.account_count == player_count * accounts_each
  claim every tally in result.tallies { tally.deals == 0 and tally.won.is_empty() }

  Pot { tallies: List.filled(player_count, Tally {}), account_count: player_count * accounts_each }
}

// Counts some deals, in all of which the players have these strengths.
pub inline fn Pot.record(edit self, strengths: [Strength], deals: Size) {
  require strengths.size == @tallies.size, strengths.size == @account_count, strengths.size > 0

  // Just the players whom nobody beats are credited, and all of them alike.
  claim every count in 1..=strengths.size {
    every player in 0..strengths.size {
      @won(count, player)
        == (old self).won(count, player) + deals * credit_for(strengths, count, player)
    }
  }

  claim @tallies.size == strengths.size and @account_count == strengths.size

  best = best_of(strengths)
  winners = strengths.count(strength => strength == best)

  edit tally = @tallies[winners - 1]
  if tally.won.is_empty() { tally.won = List.filled(strengths.size, 0) }
  tally.deals += deals
  credit(edit tally.won, strengths, best, deals)
}

// Does what `record` does, but each player's wins go to the account that's listed for them.
pub inline fn Pot.record_in(edit self, accounts: [Int], strengths: [Strength], deals: Size) {
  require strengths.size == @tallies.size, accounts.size == strengths.size, strengths.size > 0
  proved require every player, account in accounts {
    0 <= account < @account_count and every earlier in 0..player { accounts[earlier] != account }
  }

  claim every count in 1..=strengths.size {
    (every player, account in accounts {
      @won(count, account)
        == (old self).won(count, account) + deals * credit_for(strengths, count, player)
    })
      and every account in 0..@account_count {
        accounts.has(account) or @won(count, account) == (old self).won(count, account)
      }
  }

  claim @tallies.size == strengths.size and @account_count == old @account_count

  best = best_of(strengths)
  winners = strengths.count(strength => strength == best)

  edit tally = @tallies[winners - 1]
  if tally.won.is_empty() { tally.won = List.filled(@account_count, 0) }
  tally.deals += deals
  credit_in(edit tally.won, accounts, strengths, best, deals)
}

// Counts deals that differ only in the strength of the player `last`, which is behind the best of
// the others in `behind` of them, and so on. `strengths` has 0 for that player, and is overwritten.
pub inline fn Pot.record_last_hand(
  edit self,
  edit strengths: [Strength],
  last: Int,
  best: Strength,
  behind: Size,
  level: Size,
  ahead: Size,
) {
  require strengths.size == @tallies.size,
    strengths.size == @account_count,
    0 <= last < strengths.size
  proved require strengths[last] == 0 and strengths.has(best) and is_unbeaten(strengths, best)

  claim @adds_last_hand(old self, old strengths, last, best, behind, level, ahead)

  // Only the order of the strengths matters, so the best of the others is called 1.
  spec real = strengths
  for edit strength in strengths { strength = u32(strength == best) }
  strengths[last] = 0
  proof same_winners(real, strengths, last, best, 0)
  @record(strengths, behind)
  strengths[last] = 1
  proof same_winners(real, strengths, last, best, 1)
  @record(strengths, level)
  strengths[last] = 2
  proof same_winners(real, strengths, last, best, 2)
  @record(strengths, ahead)
}

// Whether it's as if each of those deals were recorded with the real strengths, whatever the last
// one is.
pub spec fn Pot.adds_last_hand(
  self,
  before: Pot,
  strengths: [Strength],
  last: Int,
  best: Strength,
  behind: Int,
  level: Int,
  ahead: Int,
) -> Bool {
  0 <= last < strengths.size and every lower: Strength {
    every higher: Strength {
      if (behind == 0 or lower < best) and (ahead == 0 or higher > best) {
        every winners in 1..=strengths.size {
          every player in 0..strengths.size {
            @won(winners, player)
              == before.won(winners, player)
                + behind * credit_for(strengths.with_item_at(last, lower), winners, player)
                + level * credit_for(strengths.with_item_at(last, best), winners, player)
                + ahead * credit_for(strengths.with_item_at(last, higher), winners, player)
          }
        }
      }
    }
  }
}

// Adds the deals that another pot has counted, for the same players and accounts.
pub fn Pot.add(edit self, other: Pot) {
  require other.tallies.size == @tallies.size, other.account_count == @account_count

  claim @tallies.size == other.tallies.size and @account_count == other.account_count
  claim every winners in 1..=@tallies.size {
    every account in 0..@account_count {
      @won(winners, account) == (old self).won(winners, account) + other.won(winners, account)
    }
  }

  for n, more in other.tallies {
    @tallies[n] = Tally {
      deals: @tallies[n].deals + more.deals,
      won: added(@tallies[n].won, more.won),
    }
  }
}

fn added(first: [Size], second: [Size]) -> List<Size> {
  if first.is_empty() { return second }
  if second.is_empty() { return first }
  List.filled_by(first.size, account => first[account] + second[account])
}

inline fn best_of(strengths: [Strength]) -> Strength {
  require strengths.size > 0

  claim strengths.has(result) and is_unbeaten(strengths, result)

  var best = strengths[0]
  for strength in strengths { best = max(best, strength) }
  best
}

// Who wins is hard to predict, so this multiplies where it could have branched.
inline fn credit(edit won: [Size], strengths: [Strength], best: Strength, deals: Size) {
  require won.size == strengths.size

  claim won.sum() == (old won).sum() + deals * strengths.count(strength => strength == best)
  claim every player, strength in strengths {
    won[player] == (old won)[player] + if strength == best { deals } else { 0 }
  }

  for player, strength in strengths { won[player] += deals * Int(strength == best) }
}

inline fn credit_in(
  edit won: [Size],
  accounts: [Int],
  strengths: [Strength],
  best: Strength,
  deals: Size,
) {
  proved require accounts.size == strengths.size and every player, account in accounts {
    0 <= account < won.size and every earlier in 0..player { accounts[earlier] != account }
  }

  spec before = old won
  claim won.sum() == before.sum() + deals * strengths.count(strength => strength == best)
  claim every player, account in accounts {
    won[account] == before[account] + if strengths[player] == best { deals } else { 0 }
  }

  claim every account in 0..won.size { accounts.has(account) or won[account] == before[account] }

  for player, strength in strengths {
    invariant every other, account in accounts {
      won[account]
        == before[account] + if other < player and strengths[other] == best { deals } else { 0 }
    }

    won[accounts[player]] += deals * Int(strength == best)
  }
}

// Is 1 if the player is one of exactly this many winners, and otherwise 0.
pub spec fn credit_for(strengths: [Strength], winners: Int, player: Int) -> Int {
  if strengths.get(player) is some(own)
      and is_unbeaten(strengths, own)
      and winners == winner_count(strengths) {
    1
  } else {
    0
  }
}

pub spec fn is_unbeaten(strengths: [Strength], strength: Strength) -> Bool {
  every other in strengths { other <= strength }
}

pub spec fn winner_count(strengths: [Strength]) -> Int {
  strengths.count(strength => is_unbeaten(strengths, strength))
}

// Returns each account's share. At least one deal has to have been counted.
pub fn Pot.shares(self) -> List<Share> {
  spec size = @tallies.size
  claim result.size == @account_count

  // Each deal's prize is split evenly among its winners, and each deal counts alike.
  claim every account, share in result {
    share.fraction.equals(@chips_won(account, size), chips_in_prize(size) * @deals())
  }

  claim every account, share in result {
    share.wins == @won(1, account) and share.ties == @ties(account, size)
  }

  (parts, whole) = @divide()
  List.filled_by(parts.size, account => Share {
    fraction: Fraction(parts[account], whole),
    wins: @tallies[0].of(account),
    ties: @tallies[1..].sum(tally => tally.of(account)),
  })
}

// In how many deals an account has one of several winners, of whom there are at most this many.
pub spec fn Pot.ties(self, account: Int, most: Int) -> Int {
  if most <= 1 { 0 } else { @ties(account, most - 1) + @won(most, account) }
}

// A prize of this many chips can be split evenly among any number of winners, up to `most`.
pub spec fn chips_in_prize(most: Int) -> Int {
  claim result > 0

  if most <= 0 { 1 } else { most * chips_in_prize(most - 1) }
}

// How many of those an account takes, in the deals that have at most that many winners.
pub spec fn Pot.chips_won(self, account: Int, most: Int) -> Int {
  if most <= 0 { return 0 }
  @chips_won(account, most - 1) * most + @won(most, account) * (chips_in_prize(most) / most)
}

// Returns each account's part of the prize, and the whole prize, in a unit that makes all of them
// whole numbers.
fn Pot.divide(self) -> (List<Nat>, Nat) {
  claim result.0.size == @account_count
  claim result.0.sum(part => part.value()) == result.1.value()
  claim every account, part in result.0 {
    part.value() * (chips_in_prize(@tallies.size) * @deals())
      == @chips_won(account, @tallies.size) * result.1.value()
  }

  claim (result.1.value() > 0) == (@deals() > 0)

  // One deal's prize is `units`, which is multiplied by each number of winners that turns up.
  var parts = List.filled(@account_count, Nat.zero()), whole = Nat.zero(), units = nat(1)
  for n, tally in @tallies {
    invariant parts.size == @account_count and parts.sum(part => part.value()) == whole.value()
    invariant units.value() > 0
      and whole.value() == units.value() * @tallies[..n].sum(done => done.deals)
    invariant every account, part in parts {
      part.value() * chips_in_prize(n) == @chips_won(account, n) * units.value()
    }

    prove chips_in_prize(n + 1) == (n + 1) * chips_in_prize(n)
    prove chips_in_prize(n + 1) / (n + 1) == chips_in_prize(n)

    prove if tally.deals == 0 {
      every won in tally.won { won == 0 }
    }

    if tally.deals == 0 { continue }
    winners = nat(n + 1)
    parts = scale_and_add(parts, winners, tally.won, units)
    whole = whole.add(units.mul(nat(tally.deals))).mul(winners)
    units = units.mul(winners)
  }

  (parts, whole)
}

// Multiplies each part by `scale`, and adds `each_win` for each of that account's wins.
fn scale_and_add(parts: [Nat], scale: Nat, won: [Size], each_win: Nat) -> List<Nat> {
  require won.size == parts.size

  claim result.size == parts.size
  claim result.sum(part => part.value())
    == parts.sum(part => part.value()) * scale.value() + won.sum() * each_win.value()
  claim every account, part in result {
    part.value() == parts[account].value() * scale.value() + won[account] * each_win.value()
  }

  var sums = List<Nat>()
  for account, part in parts {
    invariant sums.sum(each => each.value())
      == parts[..account].sum(each => each.value()) * scale.value()
        + won[..account].sum() * each_win.value()

    sums.push(part.mul(scale).add(each_win.mul(nat(won[account]))))
  }

  sums
}
