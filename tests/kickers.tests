// A hand that's short of kickers still makes its combination.
import random
import showdown { Combination, Deal, Deck, Part, Rules, Table, TieBreaker, Wild }
import ../poker
import ../test/common/samples { with_joker }
import ./helpers { shown }

// The joker can't be a kicker, since it's only wild where there are none.
fn poker_with_a_bug() -> Table {
  bug = Wild { cards: ["*"], combinations: :only(["straight flush", "flush", "straight"]) }
  showdown.compile(with_joker(poker.rules(5), [bug]))
}

// Each hand has to beat the next.
fn expect_falling(table: Table, hands: [Str]) {
  for at in 1..hands.size {
    expect table.strength(table.cards(hands[at - 1])) > table.strength(table.cards(hands[at]))
  }
}

test "four aces need no kicker" {
  table = poker_with_a_bug()
  expect shown(table, "Ac Ad Ah As *") == "four of a kind: Ac Ad Ah As"
  expect_falling(table, ["Ac Ad Ah As 2c", "Ac Ad Ah As *", "Kc Kd Kh Ks Qc", "7c 5d 4h 3s 2c"])
  expect shown(table, "9c 8d 7h 6s *") == "straight: *=Tc 9c 8d 7h 6s"
}

test "a missing kicker in poker is below every rank" {
  table = poker_with_a_bug()
  expect shown(table, "Kc Kd Kh 4s *") == "three of a kind: Kc Kd Kh 4s"
  expect shown(table, "Kc Kd 4h 4s *") == "two pair: Kc Kd 4h 4s"
  expect shown(table, "Kc Kd 9h 4s *") == "pair: Kc Kd 9h 4s"
  expect_falling(table, ["Kh Ks 9c 4d 2h", "Kc Kd 9h 4s *", "Kh Ks 8c 7d 6h"])
  expect shown(table, "Ac 9d 7h 4s *") == "high card: Ac 9d 7h 4s"
  expect_falling(table, ["Ad 9c 7s 4h 2d", "Ac 9d 7h 4s *", "Kc Qd Jh 9s 8c"])
}

test "drawing a joker that can't be a kicker doesn't lose the prize" {
  table = poker_with_a_bug()
  hands = [table.cards("Kc Kd 9h 4s"), table.cards("Kh Ks 8c 7d 6h")]
  outcome = table.shares(Deal { hands, board_size: 0 })
  expect outcome.deal_count == 44
  expect outcome.shares.map(share => "{share.fraction}") == ["1", "0"]
}

test "without jokers, poker ranks hands as it would if it needed every kicker" {
  var rules = poker.rules(each(5, 7)), rng = random.new(1)
  rules.deck = Deck { ..rules.deck, ranks: rules.deck.ranks[..each(2, 6)], copies: each(1, 2) }
  rules.run_order = none
  marked = showdown.compile(rules)
  for edit combination in rules.combinations {
    for edit part in combination.parts { part.is_kickers = false }
  }

  unmarked = showdown.compile(rules)
  deck = marked.deck()
  for _ in 0..1000 {
    hand = rng.sample(deck, rules.hand_size)
    other = rng.sample(deck, rules.hand_size)
    expect marked.best_selection(hand)?.plays == unmarked.best_selection(hand)?.plays
    expect (marked.strength(hand) < marked.strength(other))
      == (unmarked.strength(hand) < unmarked.strength(other))
  }
}

// A pair and then this part, from a deck whose two jokers aren't wild.
fn pair_and(part: Part, tie_breakers: [TieBreaker]) -> Table {
  showdown.compile(Rules {
    deck: Deck { ranks: ["1", "2", "3", "4", "5"], suits: ["r", "g"], jokers: ["x", "y"] },
    hand_size: 4,
    combinations: [Combination { name: "pair", parts: [Part.of_a_kind(2), part], tie_breakers }],
  })
}

test "where lower kickers win, a missing one is above every rank" {
  expect_falling(pair_and(Part.kickers(2), [:high(0), :low(1)]), [
    "4r 4g x y", "3r 3g 2r 1r", "3r 3g 5r 4r", "3r 3g 1r x", "3r 3g 2r x", "3r 3g x y",
  ])
}

test "a part that isn't marked as kickers needs all of its cards" {
  table = pair_and(Part.singles(2), [:high(0), :low(1)])
  expect shown(table, each("4r 4g x y", "3r 3g 1r x", "3r 3g 2r x", "3r 3g x y")) == "nothing"
}

test "a tie goes to the suit of the top kicker that's there, and none loses to any" {
  table = pair_and(Part.kickers(2), [:suit(1)])
  expect_falling(table, ["3r 3g 1g x", "3r 3g 5r 4r", "3r 3g x y"])
}

test "a kicker is left out if the hand is stronger without it" {
  expect shown(pair_and(Part.kickers(2), [:suit(1)]), "3r 3g 5r 1g") == "pair: 3r 3g 1g"
}

test "kickers that break no tie are still shown" {
  expect shown(pair_and(Part.kickers(2), [:high(0)]), "3r 3g 5r 1g") == "pair: 3r 3g 5r 1g"
}

test "kickers in a run stay in a row, and those in a set stay whole" {
  runs = pair_and(Part { ..Part.run(2), is_kickers: true }, [:high(1)])
  expect shown(runs, "1r 1g 5r 3r") == "pair: 1r 1g 5r"
  expect_falling(runs, ["1r 1g 5r 4r", "1r 1g 5r 3r", "1r 1g 4r 3r"])

  sets = pair_and(Part { ..Part.of_a_kind(2), is_kickers: true }, [:high(1)])
  expect shown(sets, "1r 1g 5r 3r") == "pair: 1r 1g"
}

test "a combination that's all kickers still takes a card" {
  table = showdown.compile(Rules {
    deck: Deck { ranks: ["1", "2"], suits: ["r"], jokers: ["x", "y"] },
    hand_size: 2,
    combinations: [poker.high("high card", [Part.kickers(2)])],
  })

  expect shown(table, "1r x") == "high card: 1r"
  expect shown(table, "x y") == "nothing" and table.strength(table.cards("x y")) == 0
}

test "a hand has to have room for all of a combination's kickers" {
  pair = poker.high("pair", [Part.of_a_kind(2), Part.kickers(3)])
  rules = Rules { deck: poker.rules(4).deck, hand_size: 4, combinations: [pair] }
  expect showdown.compile(rules) fails :bad_combination("pair", "has more cards than a hand")
}
