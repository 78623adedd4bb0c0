import random
import ./poker
import ./test/common/samples { poker_with_red_joker, short_poker, with_joker }
import ./tests/helpers { deal_of, shown }

// These are for the other files' tests that have to look inside a table.
pub fn machine_of(table: Table) -> read Machine { table.machine }

pub fn strength_count_of(table: Table) -> Size { table.selector.strength_count() }

fn Table.strength_of(self, names: Str) -> Strength { @strength(@cards(names)) }

test "poker's hands come in the usual order" {
  table = compile(poker.rules(5))
  rising = [
    "7c 5d 4h 3s 2c", "Ac Kd Qh Js 9c", "2c 2d 5h 4s 3c", "2c 2d Ah 4s 3c", "3c 3d 5h 4s 2c",
    "Qc Qd Jh Js Ac", "Kc Kd 2h 2s 3c", "2c 2d 2h 4s 3c", "Ac 2d 3h 4s 5c", "2c 3d 4h 5s 6c",
    "Tc Jd Qh Ks Ac", "7h 5h 4h 3h 2h", "As Ks Qs Js 9s", "2c 2d 2h As Ac", "3c 3d 3h 2s 2c",
    "2c 2d 2h 2s 3c", "Ad 2d 3d 4d 5d", "Tc Jc Qc Kc Ac",
  ]

  for at in 1..rising.size {
    expect table.strength_of(rising[at - 1]) < table.strength_of(rising[at])
  }

  expect table.strength_of("As Ks Qs Js 9s") == table.strength_of("9d Jd Qd Kd Ad")
  expect table.strength_of("Qc Kd Ah 2s 3c") < table.strength_of("2c 2d 5h 4s 3c")
}

test "a larger hand is as strong as its best five cards" {
  (five, seven) = (compile(short_poker(5)), compile(short_poker(7)))
  expect seven.strength_of("9c 9d Tc Td Jc Jd As") == five.strength_of("Jc Jd Tc Td As")
  expect seven.strength_of("9c 9d 9h Tc Td Th As") == five.strength_of("Tc Td Th 9c 9d")
  expect seven.strength_of("9c Tc Jc Qc Kc Ad Kd") == five.strength_of("9c Tc Jc Qc Kc")
}

test "the supplied flush needs five ranks, and README.md's flush for two decks doesn't" {
  var rules = short_poker(5)
  rules.deck.copies = 2
  expect shown(compile(rules), "Ah Ah Qh Jh 9h") == "pair: Ah Ah Qh Jh 9h"

  rules.combinations[4] = poker.high("flush", [Part.any_cards(5)], :same)
  expect shown(compile(rules), "Ah Ah Qh Jh 9h") == "flush: Ah Ah Qh Jh 9h"
}

test "a set and a run don't share a rank" {
  both = poker.high("set and run", [Part.of_a_kind(3), Part.run(3)])
  table = compile(Rules { deck: poker.rules(6).deck, hand_size: 6, combinations: [both] })
  expect shown(table, "7c 7d 7h 8s 9s Td") == "set and run: 7c 7d 7h Td 9s 8s"
  expect shown(table, "7c 7d 7h 6s 7s 8s") == "nothing"
}

test "a hand can be dealt a card at a time" {
  table = compile(short_poker(5))
  var state = table.start()
  for dealt, card in table.cards("Ac Kd Ah 9s 9c") {
    expect state.missing == 5 - dealt
    state = table.add(state, card)
  }

  expect state.strength() == table.strength_of("9c 9s Kd Ac Ah")
}

test "a hand that the deck can't deal is refused" {
  table = compile(short_poker(5))
  expect table.strength_of("Ac Kd Ah 9s") fails :wrong_hand_size(4)
  expect table.strength_of("Ac Kd Ah 9s 9c Tc") fails :wrong_hand_size(6)
  expect table.strength_of("Ac Kd Ah 9s Ac") fails :too_many_copies("Ac")
  expect table.strength_of("Ac Kd Ah 9s 2c") fails :unknown_card("2c")
  expect table.strengths(table.cards("Ac Kd Ah 9s 9c Ac Kd")) fails :wrong_hand_size(2)
  expect table.strengths(table.cards("Ac Kd Ah 9s 9c Kd Kd Ah 9s 9c")) fails :too_many_copies("Kd")
}

test "rules that would take too much memory are refused" {
  expect compile(short_poker(7), memory_limit: 100_000) fails :too_large(100_000)
  expect compile(short_poker(64)) fails :too_large(default_memory_limit)
}

fn joker_table(wilds: [Wild]) -> Table { compile(with_joker(short_poker(5), wilds)) }

test "a wild card is whatever helps most, even a card that the hand has" {
  table = joker_table([Wild { cards: ["*", "9c"] }])
  expect table.strength_of("* Kh Qh Jh Th") == table.strength_of("Ah Kh Qh Jh Th")
  expect table.strength_of("* 9c Qd Kh Kd") == table.strength_of("Kc Ks Qd Kh Kd")
  expect table.strength_of("* Tc Td Th Ts") > table.strength_of("Ah Kh Qh Jh Th")
}

test "a wild card keeps to its ranks, suits and combinations" {
  // This is the bug of California draw poker: an ace, or any card in a straight or a flush.
  fills = Allowed.only(["straight flush", "flush", "straight"])
  bug = joker_table([
    Wild { cards: ["*"], ranks: :only(["A"]) },
    Wild { cards: ["*"], combinations: fills },
  ])
  expect bug.strength_of("* Kh Kd Jh Th") == bug.strength_of("Ac Kh Kd Jh Th")
  expect bug.strength_of("* Ad Kh Jh Th") == bug.strength_of("Qc Ad Kh Jh Th")

  red = joker_table([Wild { cards: ["*"], suits: :only(["d", "h"]) }])
  expect red.strength_of("* Kh Qh Jh Th") == red.strength_of("Ah Kh Qh Jh Th")
  expect red.strength_of("* Ks Qs Js Ts") == red.strength_of("Ah Ks Qs Js Ts")
}

test "a joker that isn't wild stands for nothing" {
  table = joker_table([])
  expect table.strength_of("* Kh Qh Jh Th") < table.strength_of("Ac Kd Qh Jh 9s")
  expect shown(table, "* Kh Qh Jh Th") == "high card: Kh Qh Jh Th"
}

test "a name that has a space can only be found by itself" {
  table = compile(poker_with_red_joker())
  hand = [table.card("Red Joker")] + table.cards("Kh Kd 9s 4c")
  expect table.combination(table.strength(hand)) == "three of a kind"
  expect table.cards("Red Joker") fails :unknown_card("Red")
}

test "a wild card's misspelled name is refused" {
  expect joker_table([Wild { cards: ["?"] }]) fails :unknown_name("?")
  expect joker_table([Wild { cards: ["*"], combinations: :only(["flash"]) }]) fails :unknown_name(
    "flash"
  )
}

test "two combinations can't share a name" {
  rules = Rules { ..short_poker(5), combinations: poker.combinations() + poker.combinations() }
  expect compile(rules) fails :repeated_name("five of a kind")
}

test "a strength alone gives its combination's name" {
  table = joker_table([])
  expect table.combination(table.strength_of("Ac Kc Qc Jc Tc")) == "straight flush"
  expect table.combination(table.strength_of("Ac Ad * Jc Tc")) == "pair"
  expect table.combination(1) == "high card"
  expect table.combination(0) is none and table.combination(u32.max_value()) is none
  expect compile(Rules { ..short_poker(5), combinations: [] }).combination(each(0, 1)) is none
}

test "a selection lists its cards part by part" {
  table = compile(short_poker(7))
  expect shown(table, "9c 9d Tc Td Jc Jd As") == "two pair: Jc Jd Tc Td As"
  expect shown(table, "9c 9d 9h Ac Ad Th Js") == "full house: 9c 9d 9h Ac Ad"
  expect shown(table, "9c Tc Jc Qc Kc Ad Kd") == "straight flush: Kc Qc Jc Tc 9c"
}

test "a selection says what each wild card stands for" {
  table = joker_table([Wild { cards: ["*", "9c"] }])
  expect shown(table, "* Kc Kd Jh Th") == "three of a kind: Kc Kd *=Kh Jh Th"
  expect shown(table, "* 9c Kc Qc Jc") == "straight flush: 9c=Ac Kc Qc Jc *=Tc"
  expect shown(table, "9c 9d 9h 9s *") == "five of a kind: 9d 9h 9s 9c *=9d"
}

test "a wild card gives up a slot that only another can fill" {
  table = joker_table([Wild { cards: ["9c"] }, Wild { cards: ["*"], ranks: :only(["A"]) }])
  expect shown(table, "* 9c Kh Qh Jh") == "straight flush: *=Ah Kh Qh Jh 9c=Th"
}

test "a selection leaves out a wild card that it can do without" {
  table = compile(Rules {
    deck: Deck { ..short_poker(4).deck, jokers: ["*"] },
    hand_size: 4,
    combinations: [
      poker.high("rainbow", [Part.of_a_kind(3)], :different),
      Combination { name: "run", parts: [Part.run(3)], tie_breakers: [] },
    ],
    wilds: [Wild { cards: ["*"] }],
  })

  expect shown(table, "Kd Kh Ks *") == "rainbow: Kd Kh Ks"
  expect shown(table, "Ac Kd Qh *") == "run: Ac Kd Qh"
}

fn Table.fractions(self, deal: Deal) -> Text {
  @shares(deal).shares.map(share => "{share.fraction}").join(" ")
}

test "a share is over the cards that nobody has seen" {
  // Of the 16 cards that are left, only the last two kings save the second hand.
  table = compile(short_poker(7))
  expect table.fractions(deal_of(table, ["Ac Ad", "Kc Kd"], "9c 9d Th Ts", 5)) == "7/8 1/8"
  expect table.fractions(deal_of(table, ["Ac Ad", "Kc Kd"], "9c 9d Th Ts", 5, "Kh")) == "14/15 1/15"
}

test "players who all play the board split the prize" {
  table = compile(short_poker(7))
  deal = deal_of(table, ["Ac Ad", "Kc Kd", "9c 9d"], "Ah Kh Qh Jh Th", 5)
  expect table.fractions(deal) == "1/3 1/3 1/3"
  expect table.deal_count(deal) == 1
}

test "a deal that can't be finished is refused" {
  table = compile(short_poker(5))
  expect table.shares(deal_of(table, [], "", 0)) fails :no_players
  expect table.shares(deal_of(table, ["Ac"], "Kc Kd", 1)) fails :board_too_large
  expect table.shares(deal_of(table, ["Ac", "Kc Kd"], "", 4)) fails :wrong_hand_size(6)
  expect table.shares(deal_of(table, ["Ac", "Ac"], "", 4)) fails :too_many_copies("Ac")
  expect table.shares(deal_of(table, ["Ac"], "Kc", 4, "Kc")) fails :too_many_copies("Kc")
  expect table.shares(deal_of(table, ["", "", "", "", ""], "", 0)) fails :too_few_cards
}

// The higher of two ranks wins, however many cards a hand has.
fn high_card(hand_size: HandSize, suit_count: Size, copies: Copies) -> Table {
  deck = Deck { ranks: ["L", "H"], suits: List.filled_by(suit_count, suit => "{suit}"), copies }
  compile(Rules { deck, hand_size, combinations: [poker.high("high card", [Part.singles(1)])] })
}

test "copies of a card are counted without being dealt one by one" {
  table = high_card(1, 1, 1_000_000)
  outcome = table.shares(deal_of(table, ["H0", ""], "", 0))
  expect outcome.deal_count == 1_999_999 and outcome.shares[0].ties == 999_999
  expect "{outcome.shares[1].fraction}" == "999999/3999998"
  expect table.shares(deal_of(table, ["", "", ""], "", 0)) fails :too_many_deals
}

test "the most copies that a deck can have don't overflow a count" {
  table = high_card(2, 64, (1 << 32) - 1)
  expect table.deal_count(deal_of(table, ["H0"], "", 0)) == 128 * ((1 << 32) - 1) - 1
  expect table.shares(deal_of(table, [""], "", 0)) fails :too_many_deals
}

test "dealing out the whole deck doesn't try the sets that would run short" {
  table = high_card(40, 20, 1)
  expect table.fractions(deal_of(table, ["", ""], "", 40)) == "1/2 1/2"
}

test "a deal isn't too large just because part of it could be dealt in too many ways" {
  // The whole deck is one board, though there are more than 2^56 ways to deal half of it.
  whole = high_card(60, 30, 1)
  expect whole.shares(deal_of(whole, [""], "", 60)).deal_count == 1

  // Two players split a deck of 48. One only loses if the other gets all 24 high cards.
  halves = high_card(24, 1, 24)
  outcome = halves.shares(deal_of(halves, ["", ""], "", 0))
  expect outcome.deal_count == 32_247_603_683_100
  expect outcome.shares.all(share => share.wins == 1 and "{share.fraction}" == "1/2")
}

test "a large batch gives each hand its strength, and fails at its first bad hand" {
  table = compile(short_poker(5))
  var rng = random.new(1)
  var hands = List.filled_by(3 * hands_in_chunk + 1, _ => {
    rng.sample(table.deck()[..if rng.chance(0.5) { 6 } else { 24 }], 5)
  })

  expect table.strengths(hands.flatten())
    == hands.map(hand => table.machine.add_all(table.start(), hand).strength())

  hands[hands_in_chunk + 1] = table.cards("Kd Kd Ah 9s 9c")
  hands[3 * hands_in_chunk] = table.cards("Ac Ac")
  expect table.strengths(hands.flatten()) fails :too_many_copies("Kd")
}
