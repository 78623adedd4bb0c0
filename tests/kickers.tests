// A hand that's short of kickers still makes its combination.
import showdown { Deal, Deck, Rules, Table, Wild }
import ../poker

// The joker can't be a kicker, since it's only wild where there are none.
fn poker_with_a_bug() -> Table {
  usual = poker.rules(5)
  showdown.compile(Rules {
    ..usual,
    deck: Deck { ..usual.deck, jokers: ["*"] },
    wilds: [Wild { cards: ["*"], combinations: :only(["straight flush", "flush", "straight"]) }],
  })
}

fn shown(table: Table, hand: Str) -> Text {
  selection = table.best_selection(table.cards(hand)) else return "nothing"
  "{selection.combination}: {selection.plays.map(play => play.rank + play.suit).join(" ")}"
}

// Each hand has to beat the next.
fn expect_falling(table: Table, hands: [Str]) {
  for at in 1..hands.size {
    expect table.strength(table.cards(hands[at - 1])) > table.strength(table.cards(hands[at]))
  }
}

test "four aces need no kicker" {
  table = poker_with_a_bug()
  expect shown(table, "Ac Ad Ah As *") == "four of a kind: Ac Ad Ah As"
  expect_falling(table, ["Ac Ad Ah As 2c", "Ac Ad Ah As *", "Kc Kd Kh Ks Qc", "7c 5d 4h 3s 2c"])
  expect shown(table, "9c 8d 7h 6s *") == "straight: Tc 9c 8d 7h 6s"
}

test "a missing kicker in poker is below every rank" {
  table = poker_with_a_bug()
  expect shown(table, "Kc Kd Kh 4s *") == "three of a kind: Kc Kd Kh 4s"
  expect shown(table, "Kc Kd 4h 4s *") == "two pair: Kc Kd 4h 4s"
  expect shown(table, "Kc Kd 9h 4s *") == "pair: Kc Kd 9h 4s"
  expect_falling(table, ["Kh Ks 9c 4d 2h", "Kc Kd 9h 4s *", "Kh Ks 8c 7d 6h"])
  expect shown(table, "Ac 9d 7h 4s *") == "high card: Ac 9d 7h 4s"
  expect_falling(table, ["Ad 9c 7s 4h 2d", "Ac 9d 7h 4s *", "Kc Qd Jh 9s 8c"])
}

test "drawing a joker that can't be a kicker doesn't lose the prize" {
  table = poker_with_a_bug()
  hands = [table.cards("Kc Kd 9h 4s"), table.cards("Kh Ks 8c 7d 6h")]
  outcome = table.shares(Deal { hands, board_size: 0 })
  expect outcome.deal_count == 44
  expect outcome.shares.map(share => "{share.fraction}") == ["1", "0"]
}
