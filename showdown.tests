import ./poker

fn Table.strength_of(self, names: Str) -> Strength { @strength(@cards(names)) }

// Poker with only the ranks from nine up, which is quick to compile.
fn short_poker(hand_size: HandSize) -> Rules {
  deck = Deck { ranks: ["9", "T", "J", "Q", "K", "A"], suits: ["c", "d", "h", "s"] }
  Rules { deck, hand_size, combinations: poker.combinations() }
}

test "poker's hands come in the usual order" {
  table = compile(poker.rules(5))
  rising = [
    "7c 5d 4h 3s 2c", "Ac Kd Qh Js 9c", "2c 2d 5h 4s 3c", "2c 2d Ah 4s 3c", "3c 3d 5h 4s 2c",
    "Qc Qd Jh Js Ac", "Kc Kd 2h 2s 3c", "2c 2d 2h 4s 3c", "Ac 2d 3h 4s 5c", "2c 3d 4h 5s 6c",
    "Tc Jd Qh Ks Ac", "7h 5h 4h 3h 2h", "As Ks Qs Js 9s", "2c 2d 2h As Ac", "3c 3d 3h 2s 2c",
    "2c 2d 2h 2s 3c", "Ad 2d 3d 4d 5d", "Tc Jc Qc Kc Ac",
  ]

  for at in 1..rising.size {
    expect table.strength_of(rising[at - 1]) < table.strength_of(rising[at])
  }

  expect table.strength_of("As Ks Qs Js 9s") == table.strength_of("9d Jd Qd Kd Ad")
  expect table.strength_of("Qc Kd Ah 2s 3c") < table.strength_of("2c 2d 5h 4s 3c")
}

test "a larger hand is as strong as its best five cards" {
  (five, seven) = (compile(short_poker(5)), compile(short_poker(7)))
  expect seven.strength_of("9c 9d Tc Td Jc Jd As") == five.strength_of("Jc Jd Tc Td As")
  expect seven.strength_of("9c 9d 9h Tc Td Th As") == five.strength_of("Tc Td Th 9c 9d")
  expect seven.strength_of("9c Tc Jc Qc Kc Ad Kd") == five.strength_of("9c Tc Jc Qc Kc")
}

test "a hand can be dealt a card at a time" {
  table = compile(short_poker(5))
  var state = table.start()
  for dealt, card in table.cards("Ac Kd Ah 9s 9c") {
    expect state.missing == 5 - dealt
    state = table.add(state, card)
  }

  expect state.strength() == table.strength_of("9c 9s Kd Ac Ah")
}

test "a hand that the deck can't deal is refused" {
  table = compile(short_poker(5))
  expect table.strength_of("Ac Kd Ah 9s") fails :wrong_hand_size(4)
  expect table.strength_of("Ac Kd Ah 9s 9c Tc") fails :wrong_hand_size(6)
  expect table.strength_of("Ac Kd Ah 9s Ac") fails :too_many_copies("Ac")
  expect table.strength_of("Ac Kd Ah 9s 2c") fails :unknown_card("2c")
}

test "rules that would take too much memory are refused" {
  expect compile(short_poker(7), memory_limit: 100_000) fails :too_large(100_000)
  expect compile(short_poker(64)) fails :too_large(default_memory_limit)
}
