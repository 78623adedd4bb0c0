test "the sorting network sorts" (keys: [u64; 5]) {
  (a, b, c, d, e) = falling(keys[0], keys[1], keys[2], keys[3], keys[4])
  expect keys.sorted() == [e, d, c, b, a]
}
