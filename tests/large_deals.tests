// Tries deals that are large enough for each shortcut that `shares` has, against a plain dealer.
import random { Rng }
import showdown { Card, Deal, Deck, Part, Rules, State, Table, Wild }
import ../core/pot { Pot }
import ../poker
import ../test/common/tools { state_after }
import ./breakdowns
import ./games { Limits, Scale }

// A card that's still to come, for the players in from..to.
data Draw { from: Int, to: Int, starts_group: Bool }

// Deals the physical cards. Each group takes its own in the deck's order, from `first` on.
fn deal_plainly(
  table: Table,
  states: [State],
  draws: [Draw],
  edit undealt: [Card?],
  first: Int,
  edit pot: Pot,
) {
  draw = draws.first() else return pot.record(states.map(state => state.strength()), 1)
  for at in (if draw.starts_group { 0 } else { first })..undealt.size {
    card = undealt[at].take() else continue
    var next = copy states
    for edit state in next[draw.from..draw.to] { state = table.add(state, card) }
    deal_plainly(table, next, draws[1..], edit undealt, at + 1, edit pot)
    undealt[at] = card
  }
}

// Deals everything, and then takes cards back while there are at most `most` ways to deal them.
fn compare(
  edit rng: Rng,
  table: Table,
  players: Int,
  board_size: Int,
  hand_chance: F64,
  most: Int,
) {
  var undealt = table.deck()
  own_size = table.hand_size() - board_size
  if undealt.size < board_size + players * own_size { return }

  rng.shuffle(edit undealt)
  var deal = Deal { hands: [], board: undealt.split_off(undealt.size - board_size), board_size }
  for _ in 0..players { deal.hands.push(undealt.split_off(undealt.size - own_size)) }
  if hand_chance > 0.0 {
    deal.dead = undealt.split_off(min(undealt.size, 3 + rng.below(10)))
  }

  for _ in 0..12 {
    var shorter = copy deal
    player = players - 1 - rng.below(min(players, 3))
    edit cards = if rng.chance(hand_chance) { shorter.hands[player] } else { shorter.board }
    card = cards.pop() else continue
    if table.deal_count(shorter) > most { break }
    deal = shorter
    undealt.push(card)
  }

  var draws = List.filled_by(board_size - deal.board.size, at => Draw {
    from: 0,
    to: players,
    starts_group: at == 0,
  })

  for player, hand in deal.hands {
    for at in 0..own_size - hand.size {
      draws.push(Draw { from: player, to: player + 1, starts_group: at == 0 })
    }
  }

  states = deal.hands.map(hand => state_after(table, hand + deal.board))

  var pot = Pot(players), left: List<Card?> = undealt.map(card => card)
  deal_plainly(table, states, draws, edit left, 0, edit pot)
  expect table.shares(deal).shares == pot.shares()
  breakdowns.expect_consistent(table, deal)
  expect_same_in_other_seats(edit rng, table, deal)
}

fn expect_same_in_other_seats(edit rng: Rng, table: Table, deal: Deal) {
  var seats = List.filled_by(deal.hands.size, at => at)
  rng.shuffle(edit seats)
  moved = Deal { ..deal, hands: seats.map(at => copy deal.hands[at]) }

  (shares, players) = (table.shares(deal).shares, table.shares_by_combination(deal).players)
  expect table.shares(moved).shares == seats.map(at => copy shares[at])
  expect table.shares_by_combination(moved).players == seats.map(at => copy players[at])
}

test "hands that are short get the plain dealer's shares" (seed: u32) {
  set_time_limit(120s)
  var rng = random.new(seed)
  table = showdown.compile(games.random_flush_rules(edit rng))
  (players, board_size) = (2 + rng.below(3), rng.below(table.hand_size()))
  compare(edit rng, table, players, board_size, 0.8, 40_000)
}

test "known hands get the plain dealer's shares" (seed: u32, has_flushes: Bool) {
  set_time_limit(120s)
  var rng = random.new(seed)
  rules = if has_flushes {
    games.random_flush_rules(edit rng, Limits { suits: (1, 6) })
  } else {
    games.random_rules(edit rng, Limits { suits: (1, 6) })
  }

  table = showdown.compile(rules)
  board_size = max(1, table.hand_size() - 1 - rng.below(2))
  players = if rng.chance(0.1) { 12 + rng.below(2) } else { 1 + rng.below(4) }
  compare(edit rng, table, players, board_size, 0.0, 40_000)
}

test "boards on which several suits matter are each counted once" {
  set_time_limit(120s)
  ranks: List<Text> = ["1", "2", "3", "4", "5"]
  table = showdown.compile(Rules {
    deck: Deck { ranks, suits: ["a", "b", "c", "d"], jokers: ["*", "-"], exceptions: [("5a", 2)] },
    hand_size: 6,
    combinations: [
      poker.high("three", [Part.of_a_kind(3)]),
      poker.high("flush", [Part.singles(each(3, 4))], :same),
      poker.high("high card", [Part.singles(2)]),
    ],
    wilds: [Wild { cards: ["*"], suits: :only(["a", "b"]) }],
  })

  var rng = random.new(each(0..3))
  compare(edit rng, table, 3, 4, 0.0, 40_000)
}

test "deals of larger games get the plain dealer's shares" (seed: u32, is_like_poker: Bool) {
  set_time_limit(120s)
  var rng = random.new(seed)
  scale = each(Scale.long_hands, :many_ranks, :many_suits)
  table = showdown.compile(games.random_game(edit rng, scale, is_like_poker))
  board_size = max(0, table.hand_size() - 1 - rng.below(3))
  (players, hand_chance) = (1 + rng.below(4), if rng.chance(0.5) { 0.0 } else { 0.6 })
  compare(edit rng, table, players, board_size, hand_chance, 10_000)
}
