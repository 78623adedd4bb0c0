test "the sorting network sorts" (keys: [u64; 5]) {
  (a, b, c, d, e) = falling(keys[0], keys[1], keys[2], keys[3], keys[4])
  expect keys.sorted() == [e, d, c, b, a]
}

test "the suits are moved along to their last order" (numbers: List<u8>) {
  by_suit = numbers.map(number => Track(number % 3)) + [dead]
  orders = List.filled_by(by_suit.size, first => by_suit[first..] + by_suit[..first])
  expect orders.max() == orders[best_first(by_suit)]
}
