fn Pot.listing(self) -> Text {
  @shares().map(share => "{share.fraction} ({share.wins}, {share.ties})").join(", ")
}

test "the best hand takes the whole prize" {
  var pot = Pot(3)
  pot.record([1, 9, 0], 4)
  expect pot.listing() == "0 (0, 0), 1 (4, 0), 0 (0, 0)"
}

test "ties of different sizes are each split evenly" {
  var pot = Pot(3)
  pot.record([5, 5, 5], 1)
  pot.record([5, 5, 2], 2)
  pot.record([1, 0, 0], 3)
  expect pot.listing() == "13/18 (3, 3), 2/9 (0, 3), 1/18 (0, 1)"
  expect pot.shares()[1].fraction.to_float() == 2.0 / 9.0
}

test "a player's wins can go to several accounts" {
  var pot = Pot(2, accounts_each: 2)
  pot.record_in([0, 2], [7, 3], 3)
  pot.record_in([1, 3], [5, 5], 2)
  pot.record_in([1, 2], [0, 1], 1)
  expect pot.listing() == "1/2 (3, 0), 1/6 (0, 2), 1/6 (1, 0), 1/6 (0, 2)"
}

test "shares stay exact when their denominator outgrows any fixed width" {
  var pot = Pot(120)
  for winners in 1..=120 {
    pot.record(List.filled_by(120, player => u32(player < winners)), 1)
  }

  shares = pot.shares()
  expect shares[0].fraction.denominator.bit_length() > 128
  expect "{shares[119].fraction}" == "1/14400"
}
