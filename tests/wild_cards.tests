// Each wild card is shown as a card of its own.
import showdown { Combination, Copies, Deck, HandSize, Part, Rules, Table, Wild }
import ../poker
import ../test/common/samples { deuces_wild, with_joker }
import ./helpers { shown }

// There are two copies of each joker.
fn poker_with(hand_size: HandSize, jokers: [Wild]) -> Table {
  var rules = Rules { ..poker.rules(hand_size), wilds: jokers }
  rules.deck.jokers = jokers.flat_map(wild => wild.cards)
  rules.deck.exceptions = rules.deck.jokers.map(name => (copy name, 2))
  showdown.compile(rules)
}

test "deuces are shown as different cards that the hand doesn't hold" {
  table = showdown.compile(deuces_wild())
  expect shown(table, "Kh 2h 2s 9s 4c") == "three of a kind: Kh 2h=Kc 2s=Kd 9s 4c"
  expect shown(table, "Jh 2c 2d 2s 9d") == "four of a kind: Jh 2c=Jc 2d=Jd 2s=Js 9d"
}

test "a deuce that's played as itself is shown as itself" {
  expect shown(showdown.compile(deuces_wild()), "Ac 2d 3h 4s 5c") == "straight: 5c 4s 3h 2d Ac"
}

test "a second deck doesn't make room for twins" {
  expect shown(showdown.compile(deuces_wild(copies: 2)), "Qc 2h 2h 9s 4d")
    == "three of a kind: Qc 2h=Qd 2h=Qh 9s 4d"
}

test "two copies of a joker are shown as different cards" {
  expect shown(poker_with(7, [Wild { cards: ["*"] }]), "8d 8s * * Ad Ts 5h")
    == "four of a kind: 8d 8s *=8c *=8h Ad"
}

test "a wild card leaves a suit for one that has no other" {
  table = poker_with(5, [Wild { cards: ["*"] }, Wild { cards: ["B"], suits: :only(["c", "s"]) }])
  expect shown(table, "Kh Ks * B 7d") == "four of a kind: Kh Ks *=Kd B=Kc 7d"
}

fn flush_of_three(exceptions: [(Text, Copies)]) -> Table {
  showdown.compile(Rules {
    deck: Deck {
      ranks: ["1", "2", "3", "4", "5"],
      suits: ["r", "g", "b", "y"],
      jokers: ["*"],
      exceptions,
    },
    hand_size: 3,
    combinations: [
      Combination { name: "flush", parts: [Part.any_cards(3)], suits: :same, tie_breakers: [] },
    ],
    wilds: [Wild { cards: ["*"] }],
  })
}

test "a wild card takes another rank where that's as strong" {
  expect shown(flush_of_three([]), "1r 2r *") == "flush: *=3r 2r 1r"
}

test "a wild card that could only be a repeat is left out for one that needn't be" {
  table = showdown.compile(Rules {
    deck: Deck { ..poker.rules(3).deck, jokers: ["H", "*"] },
    hand_size: 3,
    combinations: [poker.high("pair", [Part.of_a_kind(2)])],
    wilds: [Wild { cards: ["H"], suits: :only(["h"]) }, Wild { cards: ["*"], suits: :only(["s"]) }],
  })

  expect shown(table, "Ah H *") == "pair: Ah *=As"
}

test "five of a kind from four suits is still shown, with just one repeat" {
  table = showdown.compile(deuces_wild())
  expect shown(table, "Kc Kd Kh Ks 2c") == "five of a kind: Kc Kd Kh Ks 2c=Kc"
  expect shown(table, "Kh 2c 2d 2h 2s") == "five of a kind: Kh 2c=Kc 2d=Kd 2h=Ks 2s=Kh"
  expect shown(showdown.compile(deuces_wild(copies: 2)), "2c 2c 2d 2h 2s")
    == "five of a kind: 2c=Ac 2c=Ad 2d=Ah 2h=As 2s=Ac"
}

test "another wild card is played if that avoids a repeat" {
  table = showdown.compile(Rules {
    deck: Deck { ..poker.rules(5).deck, jokers: ["R"], exceptions: [("R", 2)] },
    hand_size: 5,
    combinations: [Combination { name: "three", parts: [Part.of_a_kind(3)], tie_breakers: [] }],
    wilds: [Wild { cards: ["R"], suits: :only(["d", "h"]) }],
  })

  expect shown(table, "Kh Kd Qc R R") == "three: Qc R=Qd R=Qh"
}

test "a wild card that fits as itself is left out, even while another has to be a repeat" {
  king = Part { ..Part.any_cards(1), ranks: :only(["K"]) }
  parts = [
    Part { ..king, suits: :one_of([["c", "d"]]) },
    Part { ..king, suits: :one_of([["c", "s"]]) },
    Part { ..Part.of_a_kind(2), ranks: :only(["Q"]), suits: :same },
  ]

  table = showdown.compile(Rules {
    deck: Deck { ranks: ["Q", "K"], suits: ["c", "d", "h", "s"], jokers: ["*"] },
    hand_size: 5,
    combinations: [Combination { name: "court", parts, tie_breakers: [] }],
    wilds: [
      Wild { cards: ["Ks"], ranks: :only(["K"]) },
      Wild { cards: ["*"], ranks: :only(["Q"]) },
    ],
  })

  expect shown(table, "Kc Kd Ks Qc *") == "court: Kd Kc Qc *=Qc"
}

test "two copies of a wild card are only both themselves if nothing else is free" {
  var rules = Rules { ..poker.rules(5), wilds: [Wild { cards: ["Ah"] }] }
  rules.deck.copies = 2
  table = showdown.compile(rules)
  expect shown(table, "Ac Ah Ah 9s 4d") == "three of a kind: Ac Ah Ah=Ad 9s 4d"
  expect shown(table, "Ac Ad As Ah Ah") == "five of a kind: Ac Ad As Ah Ah"
}

test "the second copy of a wild card is shown as a card that was left out, rather than as itself" {
  var rules = Rules { ..poker.rules(5), wilds: [Wild { cards: ["Ah"] }] }
  rules.deck = Deck { ..rules.deck, copies: 2, exceptions: [("Ad", 0), ("As", 0)] }
  expect shown(showdown.compile(rules), "Ac Ah Ah 9s 4d") == "three of a kind: Ac Ah Ah=Ad 9s 4d"
}

fn poker_without(names: Str) -> Table {
  var rules = with_joker(poker.rules(5))
  rules.deck.exceptions = names.words().map(name => (copy name, 0))
  showdown.compile(rules)
}

test "a wild card isn't shown as a card that was left out of the deck, if a real one is free" {
  table = poker_without("Kc")
  expect shown(table, "Kh * 9s 4c 2d") == "pair: Kh *=Kd 9s 4c 2d"
  expect shown(table, "Kh Kd * 4c 2d") == "three of a kind: Kd Kh *=Ks 4c 2d"
}

test "a wild card is shown as a card that was left out, rather than be a repeat or weaker" {
  expect shown(poker_without("Kc"), "Kh Kd Ks * 2d") == "four of a kind: Kd Kh Ks *=Kc 2d"
  expect shown(poker_without("Tc Td Th Ts"), "Kh Qd Jc * 9s") == "straight: Kh Qd Jc *=Tc 9s"
}

test "a wild card takes another rank that's as strong, if the deck has that card" {
  expect shown(flush_of_three([("3r", 0), ("4r", 0)]), "1r 2r *") == "flush: *=5r 2r 1r"
}

test "another wild card is played if that avoids a card that was left out" {
  table = showdown.compile(Rules {
    deck: Deck {
      ..poker.rules(5).deck,
      jokers: ["*"],
      exceptions: [("*", 2), ("Kc", 0), ("Ks", 0)],
    },
    hand_size: 5,
    combinations: [Combination { name: "three", parts: [Part.of_a_kind(3)], tie_breakers: [] }],
    wilds: [Wild { cards: ["*"] }],
  })

  expect shown(table, "Kh Kd Qc * *") == "three: Qc *=Qd *=Qh"
}
