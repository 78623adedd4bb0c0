// Runs the package under a real cap on memory, which fails the test if it's passed.
import random { Rng }
import showdown { Combination, Deal, Deck, Part, Rules, RulesError, Wild }
import tasks
import ../poker
import ../test/common/samples { numbered_deck }

const memory_limit = 4 << 20

// This leaves room for the threads' batches, and for a list that has just doubled.
const cap = 5 * memory_limit / 2

// It doesn't matter whether the game is refused.
fn compile_under_cap(rules: Rules) {
  tasks.isolated(limits: tasks.Limits { memory: cap }, () => {
    _ = showdown.compile(rules, memory_limit) catch :too_large(_) { return }
  })
}

// It never runs short of a card.
fn deck_of(rank_count: Int, suit_count: Int) -> Deck { numbered_deck(rank_count, suit_count, 64) }

fn of_one_suit(cards: Int) -> Combination {
  Combination { name: "one suit", parts: [Part.any_cards(cards)], suits: :same, tie_breakers: [] }
}

fn high_card() -> Combination { poker.high("high card", [Part.singles(1)]) }

test "a flush game of many suits keeps to the memory limit" {
  combinations = [of_one_suit(2), high_card()]
  compile_under_cap(Rules { deck: deck_of(13, 8), hand_size: 7, combinations })
}

test "a game that has many rows for each hand of ranks keeps to the memory limit" {
  combinations = [of_one_suit(3), high_card()]
  compile_under_cap(Rules { deck: deck_of(5, 16), hand_size: 7, combinations })
}

// Each size up to the most is about as likely as its double.
fn size_up_to(edit rng: Rng, most: Int) -> Int {
  F64(most + 1).pow(rng.float()).to_int_clamped(1, most)
}

// Each of these makes another stage of the compiler the one that takes the most.
type Growth = suits | only_flushes | ranks | long_combinations | kickers | wild_cards

fn large_game(edit rng: Rng, growth: Growth) -> Rules {
  match growth {
    :suits => Rules {
      deck: deck_of(5 + rng.below(20), 2 + rng.below(15)),
      hand_size: 4 + rng.below(5),
      combinations: [of_one_suit(2 + rng.below(2)), high_card()],
    }
    :only_flushes => Rules {
      deck: deck_of(3 + rng.below(12), 2 + rng.below(7)),
      hand_size: 3 + rng.below(5),
      combinations: [3, 1][..1 + rng.below(2)].map(
        size => poker.high("{size}", [Part.singles(size)], :same)
      ),
    }
    :ranks => Rules {
      deck: deck_of(size_up_to(edit rng, 3000), 1 + rng.below(2)),
      hand_size: size_up_to(edit rng, 4),
      combinations: [of_one_suit(1), high_card()][rng.below(2)..],
    }
    :long_combinations => {
      parts = [Part.any_cards(1 + rng.below(16)), Part.any_cards(32), Part.any_cards(16)]
      Rules { deck: deck_of(2, 1), hand_size: 64, combinations: [poker.high("all", parts)] }
    }
    :kickers => {
      // Each of these parts doubles the ways to leave kickers out.
      parts = List.filled(size_up_to(edit rng, 64), Part.kickers(1))
      Rules { deck: deck_of(2, 1), hand_size: parts.size, combinations: [poker.high("all", parts)] }
    }
    :wild_cards => {
      // A card may be played as any rank whose number shares a bit with its own.
      deck = deck_of(1 + rng.below(2000), 1)
      wilds = List.filled_by(11, bit => {
        ranks = deck.ranks.filter(rank => ((rank.to_int() else 0) >> bit) & 1 == 1)
        Wild { cards: ranks.map(rank => "{rank}/0"), ranks: :only(ranks) }
      })

      Rules { deck, hand_size: 1, combinations: [high_card()], wilds }
    }
  }
}

test "however a game grows, compiling it keeps to the memory limit" (seed: u32) {
  set_time_limit(120s)
  var rng = random.new(seed)
  compile_under_cap(large_game(edit rng, each(Growth.all)))
}

test "a game whose table is built two ways keeps to the memory limit" (seed: u32) {
  set_time_limit(120s)
  var rng = random.new(seed)
  var rules = large_game(edit rng, :suits)
  rules.deck = Deck { ..deck_of(2 + rng.below(12), 2 + rng.below(5)), copies: 1 }
  if rng.chance(0.5) { rules.combinations[0].tie_breakers = [:high(0)] }
  compile_under_cap(rules)
}

test "counting the ways to make each combination keeps to the memory limit" {
  set_time_limit(120s)

  deck = Deck { ..deck_of(each(5, 9, 13, 24), each(4, 8)), copies: 2 }
  (hand_size, combination) = each(
    (5, poker.high("pair", [Part.of_a_kind(2), Part.kickers(3)])),
    (5, poker.high("flush", [Part.singles(4)], :same)),
    (6, poker.high("suited run", [Part.run(3)], :same)),
  )

  if hand_size > 5 and deck.ranks.size > 9 { return }
  table = showdown.compile(Rules { deck, hand_size, combinations: [combination, high_card()] })
  tasks.isolated(limits: tasks.Limits { memory: cap }, () => {
    making = table.odds_of_making([], [], memory_limit) catch RulesError.too_large(_) { return }
    expect making.combinations[1].1.count == making.way_count
  })
}

test "a deal of many players takes little memory" {
  table =
    showdown.compile(Rules { deck: deck_of(13, 4), hand_size: 3, combinations: [high_card()] })
  deal = Deal { hands: table.deck()[..1000].map(card => [card]), board_size: 2 }
  outcome = tasks.isolated(limits: tasks.Limits { memory: 32 << 20 }, () => table.shares(deal))
  expect outcome.shares.size == 1000
}

test "whatever is left to deal, the memory only grows in step with the players" {
  set_time_limit(120s)
  table =
    showdown.compile(Rules { deck: deck_of(4, 16), hand_size: 2, combinations: [high_card()] })
  (players, board_size) = (each(300, 1500), each(0, 1))
  var deal = Deal {
    hands: table.deck().chunks(2).list()[..players].map(cards => copy cards[board_size..]),
    board_size,
  }

  for edit hand in deal.hands[..each(0, 1)] { _ = hand.pop() }

  limits = tasks.Limits { memory: players * 8000 }
  expect tasks.isolated(limits, () => table.shares(deal)).shares.size == players
  expect tasks.isolated(limits, () => table.shares_by_combination(deal)).players.size == players
}
