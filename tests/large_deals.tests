// Tries deals that are large enough for each shortcut that `shares` has, against a plain dealer.
import random { Rng }
import showdown { Deal, Deck, Part, Rules, Table, Wild }
import ../poker
import ../test/common/random_deals { DealLimits, random_deal }
import ./dealers { plain_shares }
import ./games { Limits, Pick }
import ./helpers { expect_consistent }

// Only the board is short.
fn known_hands(players: (Int, Int), board_size: (Int, Int), most_ways: Int) -> DealLimits {
  DealLimits { players, board_size, take_backs: (12, 12), hand_weight: 0, most_ways }
}

// Most of the deck is dead, so that there's room for several hands to be short.
fn short_hands(players: (Int, Int), board_size: (Int, Int), most_ways: Int) -> DealLimits {
  DealLimits { players, board_size, spare_cards: (3, 12), take_backs: (12, 12), most_ways }
}

fn compare(edit rng: Rng, table: Table, limits: DealLimits) {
  (deal, undealt) = random_deal(edit rng, table, limits) else return
  expect table.shares(deal).shares == plain_shares(table, deal, undealt)
  expect_consistent(table, deal)
  expect_same_in_other_seats(edit rng, table, deal)
}

fn expect_same_in_other_seats(edit rng: Rng, table: Table, deal: Deal) {
  var seats = List.filled_by(deal.hands.size, at => at)
  rng.shuffle(edit seats)
  moved = Deal { ..deal, hands: seats.map(at => copy deal.hands[at]) }

  (shares, players) = (table.shares(deal).shares, table.shares_by_combination(deal).players)
  expect table.shares(moved).shares == seats.map(at => copy shares[at])
  expect table.shares_by_combination(moved).players == seats.map(at => copy players[at])
}

test "hands that are short get the plain dealer's shares" (seed: u32) {
  set_time_limit(120s)
  var rng = random.new(seed)
  table = showdown.compile(games.random_flush_rules(edit rng))
  compare(edit rng, table, short_hands((2, 4), (0, table.hand_size() - 1), 40_000))
}

test "known hands get the plain dealer's shares" (seed: u32, is_like_poker: Bool) {
  set_time_limit(120s)
  var rng = random.new(seed)
  rules = if is_like_poker {
    games.random_flush_rules(edit rng, Limits { suits: (1, 6) })
  } else {
    games.random_rules(edit rng, Limits { suits: (1, 6) })
  }

  table = showdown.compile(rules)
  board_size = (max(1, table.hand_size() - 2), max(1, table.hand_size() - 1))
  players = if rng.chance(0.1) { (12, 13) } else { (1, 4) }
  compare(edit rng, table, known_hands(players, board_size, 40_000))
}

test "boards on which several suits matter are each counted once" {
  set_time_limit(120s)
  ranks: List<Text> = ["1", "2", "3", "4", "5"]
  table = showdown.compile(Rules {
    deck: Deck { ranks, suits: ["a", "b", "c", "d"], jokers: ["*", "-"], exceptions: [("5a", 2)] },
    hand_size: 6,
    combinations: [
      poker.high("three", [Part.of_a_kind(3)]),
      poker.high("flush", [Part.singles(each(3, 4))], :same),
      poker.high("high card", [Part.singles(2)]),
    ],
    wilds: [Wild { cards: ["*"], suits: :only(["a", "b"]) }],
  })

  var rng = random.new(each(0..3))
  compare(edit rng, table, known_hands((3, 3), (4, 4), 40_000))
}

test "deals of larger games get the plain dealer's shares" (pick: Pick) {
  set_time_limit(120s)
  var (rng, rules) = pick.game(games.larger_scales)
  table = showdown.compile(rules)
  board_size = (max(0, table.hand_size() - 3), table.hand_size() - 1)
  limits = if rng.chance(0.5) {
    known_hands((1, 4), board_size, 10_000)
  } else {
    short_hands((1, 4), board_size, 10_000)
  }

  compare(edit rng, table, limits)
}
