// Stores records of one size end to end, each of them once, and numbers them from 0.
//
// The caller supplies each record's hash, since it can often work that out on another thread, or
// early enough to prefetch by it.

pub type Pool<T: Plain + Equal> {
  pub readonly record_size: Int where 0 <= it < 1 << 30,
  pub readonly count: Size = 0,
  pub readonly items: List<T>,
  // A hash table with open addressing. An entry has a record's hash in its top half and one more
  // than its number in its bottom half, so that 0 is free to mean empty.
  index: List<u64> = List.filled(16, u64(0)),
}

pub fn Pool.new(record_size: Int) -> Pool<T> { Pool { record_size, items: List<T>() } }

pub inline fn Pool.record(self, number: u32) -> [T] {
  @items[Int(number) * @record_size..][..@record_size]
}

// Returns the record's number, and adds it if it's new.
pub inline fn Pool.add(edit self, record: [T], hash: u32) -> u32 {
  at = @probe(record, hash)
  if @index[at] != 0 { return u32.wrap(@index[at]) - 1 }

  @items.extend(record)
  @count += 1
  @index[at] = (u64(hash) << 32) | u64(u32(@count))
  if 8 * @count > 5 * @index.size { @grow_index() }
  u32(@count - 1)
}

pub inline fn Pool.find(self, record: [T], hash: u32) -> u32? {
  u32.wrap(@index[@probe(record, hash)]).checked_sub(1)
}

inline fn Pool.probe(self, record: [T], hash: u32) -> Int {
  mask = @index.size - 1
  var at = Int(hash) & mask
  loop {
    entry = @index[at]
    if entry == 0 or (entry >> 32 == hash and are_equal(@record(u32.wrap(entry) - 1), record)) {
      return at
    }

    at = (at + 1) & mask
  }
}

// `==` would make a call, and read a short record back from memory that has only just been written.
inline fn are_equal<T: Plain + Equal>(stored: [T], record: [T]) -> Bool {
  if record.size > 8 { return stored == record }

  for at, item in record {
    if stored[at] != item { return false }
  }

  true
}

pub inline fn Pool.prefetch_index(self, hash: u32) {
  @index.prefetch(Int(hash) & (@index.size - 1))
}

pub inline fn Pool.prefetch_record(self, hash: u32) {
  entry = @index[Int(hash) & (@index.size - 1)]
  end = Int(if entry >> 32 == hash { u32.wrap(entry) } else { 1 }) * @record_size
  @items.prefetch(end - @record_size)
  @items.prefetch(end - 1)
}

pub fn Pool.into_items(take self) -> List<T> { take @items }

fn Pool.grow_index(edit self) {
  var larger = List.filled(2 * @index.size, u64(0))
  mask = larger.size - 1
  for entry in @index {
    if entry == 0 { continue }
    var at = Int(entry >> 32) & mask
    while larger[at] != 0 { at = (at + 1) & mask }
    larger[at] = entry
  }

  @index = larger
}

// Mixes one more number into a hash. The top half of the result is the better one.
pub inline fn mixed(hash: u64, number: u64) -> u64 {
  (hash.rotate_left(29) ^ number) *% 0x9e37_79b9_7f4a_7c15
}

pub inline fn hash_of(numbers: [u32]) -> u32 {
  var hash = u64(0)
  for number in numbers { hash = mixed(hash, number) }
  u32(hash >> 32)
}
