expect [1, 2, 3, 4, 5, 6, 64].map(suits => Renamings(suits).count) == [1, 2, 6, 24, 120, 6, 64]

test "renamings combine and undo as their images do" (a: u8, b: u8) {
  all = Renamings(each(1, 2, 4, 5, 7))
  (first, second) = (u8(a % all.count), u8(b % all.count))
  expect all.find(suit => all.image(first, suit)) == first
  for suit in 0..all.suit_count {
    expect all.image(0, suit) == suit
    expect all.image(all.then(first, second), suit) == all.image(second, all.image(first, suit))
    expect all.image(all.inverse(first), all.image(first, suit)) == suit
    expect all.image(all.turn(a), suit) == (suit + a) % all.suit_count
  }
}
