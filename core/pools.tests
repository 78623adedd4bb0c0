test "each record keeps its number, as the index grows and however hashes collide" {
  hash_count = each(u32(1), 7, u32.max_value())
  var pool = Pool<u32>.new(2)
  for _ in 0..2 {
    for n in 0..u32(300) {
      record = [n % 7, n]
      hash = hash_of(record) % hash_count
      pool.prefetch_record(hash)
      expect pool.add(record, hash) == n and pool.record(n) == record
      expect pool.find(record, hash) == n
    }
  }

  expect pool.count == 300 and pool.find([7, 0], 0) is none
}
