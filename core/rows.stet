// Puts rows in a standard form, so that two states have the same future, after some renaming of the
// suits, exactly when their rows come out as the same bytes.
//
// A row has an entry for each joker, and then a block for each suit, with an entry for each rank.
// Suits that can't matter any more have equal blocks. The standard form puts those last and keeps
// one of them, which is called the rest. What comes before that is the row's own part.
//
// A position in a row is a column. It isn't a card's `place`, where the jokers come after the
// ranks.
import ./cards { Catalog }
import ./pools { mixed }
import ./renamings { Renaming, Renamings, max_shuffled_suits }

// A state, as the table holds it. From the low bits up, it has a pose, the number of a rest and the
// number of an own part. A pose stands for a kind of row and a renaming, which a card's suit goes
// through before it's looked up. Once no cards are missing, an entry is just a strength.
pub type Entry = u64

pub data Shape { rank_count: u32, joker_count: u16, renamings: Renamings }

pub fn Shape.of(catalog: Catalog) -> Shape {
  Shape {
    rank_count: u32(catalog.ranks.count()),
    joker_count: u16(catalog.place_count() - catalog.ranks.count()),
    renamings: Renamings(catalog.suits.count()),
  }
}

// Returns the index of the card for each entry of a row that has all of its blocks.
pub fn Shape.columns(self) -> List<Int> {
  kind_count = @row_size(@renamings.suit_count)
  List.filled_by(kind_count, column => (column + kind_count - @joker_count) % kind_count)
}

pub inline fn Shape.row_size(self, blocks: Int) -> Int { @joker_count + blocks * @rank_count }

// How the entries for one level's states are written.
pub data Encoding {
  pose_bits: Int where 0 <= it <= 16,
  // For each renaming, what each pose becomes.
  renamed_poses: List<u16>,
  // The bytes that an entry takes. A state that has forgotten all suits has pose 0, so where there
  // are only those, entries are narrow and leave the pose out.
  wide: u8,
  narrow: u8,
}

pub fn Encoding.of_strengths(highest: u32, renamings: Renamings) -> Encoding {
  width = width_for(highest.bit_width())
  Encoding {
    pose_bits: 0,
    renamed_poses: List.filled(renamings.count, 0),
    wide: width,
    narrow: width,
  }
}

// Returns the fewest bytes that hold this many bits. A lookup loads at most eight.
pub fn width_for(bits: Int) -> u8 {
  require 0 <= bits <= 64

  claim 1 <= result <= 8 and bits <= 8 * result and (result == 1 or bits > 8 * (result - 1))

  u8(max(1, bits.ceil_div(8)))
}

pub inline fn Encoding.width(self, is_narrow: Bool) -> u8 {
  if is_narrow { @narrow } else { @wide }
}

// Returns the state that's like this one once each later card's suit has been renamed.
pub inline fn Encoding.renamed(self, entry: Entry, renaming: Renaming) -> Entry {
  pose = entry & ((u64(1) << @pose_bits) - 1)
  entry ^ pose ^ @renamed_poses[(Int(renaming) << @pose_bits) + Int(pose)]
}

// The renamings that leave a row's future as it is, with a bit for each.
pub data Symmetry { words: [u64; 2] = [0, 0] }

fn Symmetry.add(edit self, renaming: Renaming) {
  @words[renaming / 64] |= u64(1) << (renaming % 64)
}

pub fn Symmetry.has(self, renaming: Renaming) -> Bool {
  (@words[renaming / 64] >> (renaming % 64)) & 1 == 1
}

pub data Kind { own_blocks: u8, has_narrow_rest: Bool, symmetry: Symmetry }

// A row in a batch. The state that it came from reaches it through `renaming`.
pub data Row { own_hash: u32, rest_hash: u32, kind: u16, renaming: Renaming, repeats_rest: Bool }

// Rows in their standard form, ready to be stored. `bytes` has each one's own part and then its
// rest, unless that repeats the last row's.
pub type Batch {
  pub readonly rows: List<Row> = [],
  pub readonly kinds: List<Kind> = [],
  pub readonly bytes: List<u8> = [],
  used: Size = 0,
  last_rest: (Size, Size) = (0, 0),
  // The kinds that `sort_suits` has led to, by their ties and whether the rest is narrow.
  sorted_kinds: [u16?; 2 << max_shuffled_suits] = [none; 2 << max_shuffled_suits],
}

// Every entry is read and written as a u64, so the last one needs this many bytes after it.
pub const padding = 7

pub fn Batch.new() -> Batch { Batch {} }

// A row may have fewer blocks than there are suits, and then its last block is for all the others.
pub simd fn Batch.push(edit self, shape: Shape, below: Encoding, row: [Entry], blocks: Int) {
  require 1 <= blocks <= shape.renamings.suit_count

  order = sort_suits(shape, below, row, blocks) else search_orders(shape, below, row, blocks)
  back = shape.renamings.inverse(order.renaming)
  room = shape.row_size(order.own_blocks + 1) * below.wide + padding
  if @bytes.size < @used + room { @bytes.grow_to(@used + @used / 4 + room, 0) }

  is_suitless = order.own_blocks == 0
  var own_hash = @pack(below, row[..shape.joker_count], back, is_suitless)
  for slot in 0..order.own_blocks {
    block = shape.block(row, blocks, shape.renamings.image(back, slot))
    own_hash = mixed(own_hash, @pack(below, block, back, false))
  }

  rest = shape.block(row, blocks, shape.renamings.image(back, order.own_blocks))
  var poses = u64(0)
  if below.pose_bits > 0 {
    for entry in rest { poses |= entry }
  }

  has_narrow_rest = poses & ((u64(1) << below.pose_bits) - 1) == 0
  if is_suitless and not has_narrow_rest { panic("a forgotten suit never matters again") }

  start = @used
  rest_hash = @pack(below, rest, back, has_narrow_rest)
  repeats_rest = @rows.last() is some(last)
    and last.rest_hash == rest_hash >> 32
    and @kinds[last.kind].has_narrow_rest == has_narrow_rest
    and @bytes[start..@used] == @bytes[@last_rest.0..@last_rest.1]
  if repeats_rest { @used = start } else { @last_rest = (start, @used) }

  @rows.push(Row {
    own_hash: u32(own_hash >> 32),
    rest_hash: u32(rest_hash >> 32),
    kind: @kind_number(shape.renamings, order, has_narrow_rest),
    renaming: order.renaming,
    repeats_rest,
  })
}

// Empties the batch, and keeps its memory.
pub fn Batch.clear(edit self) {
  @rows.clear()
  @used = 0
}

inline fn Shape.block(self, row: [Entry], blocks: Int, suit: Int) -> [Entry] {
  row[@row_size(min(suit, blocks - 1))..][..@rank_count]
}

// Appends the entries, renamed, and returns a hash of them.
inline fn Batch.pack(
  edit self,
  below: Encoding,
  entries: [Entry],
  renaming: Renaming,
  is_narrow: Bool,
) -> u64 {
  width = below.width(is_narrow)
  shift = if is_narrow { below.pose_bits } else { 0 }
  start = @used
  @used += entries.size * width

  edit bytes = @bytes[start..]
  var hash = u64(0)
  if is_narrow or renaming == 0 or below.pose_bits == 0 {
    for at, entry in entries {
      bytes.store_le64(at * width, entry >> shift)
      hash = stirred(hash, entry)
    }
  } else {
    for at, entry in entries {
      renamed = below.renamed(entry, renaming)
      bytes.store_le64(at * width, renamed)
      hash = stirred(hash, renamed)
    }
  }

  mixed(hash, 0)
}

// This is weaker than `mixed`, but doesn't wait for the last number's multiplication.
inline fn stirred(hash: u64, number: u64) -> u64 {
  hash.rotate_left(23) +% number *% 0xd6e8_feb8_6659_fd93
}

// The renaming that takes a row to its standard form.
data Order { renaming: Renaming, own_blocks: u8, symmetry: FoundSymmetry }

// With `ties`, bit i says that blocks i and i + 1 are equal, and there's no other symmetry.
type FoundSymmetry = ties(u8) | listed(Symmetry)

// A hash of a block that no renaming changes.
inline fn signature(below: Encoding, block: [Entry]) -> u64 {
  var hash = u64(0)
  for entry in block { hash = stirred(hash, entry >> below.pose_bits) }
  hash >> 8
}

// Orders the suits by how many have an equal block, and then by their signatures. That settles
// nearly every row. It returns none if two different blocks tie.
inline fn sort_suits(shape: Shape, below: Encoding, row: [Entry], blocks: Int) -> Order? {
  suit_count = shape.renamings.suit_count
  if suit_count > max_shuffled_suits { return none }

  all_tied = u8((1 << (suit_count - 1)) - 1)
  if blocks == 1 {
    return Order { renaming: 0, own_blocks: 0, symmetry: :ties(all_tied) }
  }

  var signatures = [u64.max_value(); max_shuffled_suits]
  for suit in 0..suit_count {
    signatures[suit] = if suit < blocks {
      signature(below, shape.block(row, blocks, suit))
    } else {
      signatures[suit - 1]
    }
  }

  if blocks == 2 and suit_count > 2 and signatures[0] != signatures[1] {
    return Order { renaming: 0, own_blocks: 1, symmetry: :ties(all_tied - 1) }
  }

  var keys = [u64.max_value(); max_shuffled_suits], most_equals = 0
  for suit in 0..suit_count {
    var equals = 0
    for other in 0..max_shuffled_suits { equals += Int(signatures[other] == signatures[suit]) }
    keys[suit] = (u64(equals) << 59) | (signatures[suit] << 3) | u64(suit)
    most_equals = max(most_equals, equals)
  }

  var slots = [u8(0); max_shuffled_suits], sorted = [u8(0); max_shuffled_suits]
  for suit in 0..suit_count {
    var slot = 0
    for other in 0..max_shuffled_suits { slot += Int(keys[other] < keys[suit]) }
    (slots[suit], sorted[slot]) = (u8(slot), u8(suit))
  }

  var ties = u8(0)
  for slot in 1..suit_count {
    (a, b) = (sorted[slot - 1], sorted[slot])
    if signatures[a] != signatures[b] { continue }
    if a < blocks - 1 and shape.block(row, blocks, a) != shape.block(row, blocks, b) { return none }
    ties |= u8(1) << (slot - 1)
  }

  Order {
    renaming: shape.renamings.find(suit => slots[suit]),
    own_blocks: u8(suit_count - most_equals),
    symmetry: :ties(ties),
  }
}

// Tries every renaming. It keeps those that need the fewest blocks, then those whose signatures
// come first in dictionary order, and then those whose entries do.
fn search_orders(shape: Shape, below: Encoding, row: [Entry], blocks: Int) -> Order {
  renamings = shape.renamings
  suit_count = renamings.suit_count
  by_suit = List.filled_by(suit_count, suit => shape.block(row, blocks, suit))
  signatures = by_suit.map(block => signature(below, block))
  first_equal = by_suit.map(block => by_suit.find(block))

  // Each of these says which suit goes in each slot.
  var backs = List.filled_by(renamings.count, back => Renaming(back)), own_blocks = suit_count - 1
  while own_blocks > 0
      and keep_least(edit backs, back => {
        (a, b) = (renamings.image(back, own_blocks - 1), renamings.image(back, own_blocks))
        u64(first_equal[a] != first_equal[b])
      }) == 0 {
    own_blocks -= 1
  }

  for slot in 0..=own_blocks {
    _ = keep_least(edit backs, back => signatures[renamings.image(back, slot)])
  }

  for entry in row[..shape.joker_count] {
    _ = keep_least(edit backs, back => below.renamed(entry, back))
  }

  for slot in 0..=own_blocks {
    for rank in 0..shape.rank_count {
      if backs.size == 1 or own_blocks == 0 { break }
      _ = keep_least(
        edit backs,
        back => below.renamed(by_suit[renamings.image(back, slot)][rank], back),
      )
    }
  }

  var symmetry = Symmetry {}
  for back in backs {
    symmetry.add(renamings.then(backs[0], renamings.inverse(back)))
  }

  Order {
    renaming: renamings.inverse(backs[0]),
    own_blocks: u8(own_blocks),
    symmetry: :listed(symmetry),
  }
}

// Keeps the renamings that have the least key, and returns that key.
inline fn keep_least(edit candidates: List<Renaming>, key_of: fn(Renaming) -> u64) -> u64 {
  var least = u64.max_value(), greatest = u64(0)
  for candidate in candidates {
    key = key_of(candidate)
    (least, greatest) = (min(least, key), max(greatest, key))
  }

  if least != greatest { candidates.retain(candidate => key_of(candidate) == least) }
  least
}

inline fn Batch.kind_number(
  edit self,
  renamings: Renamings,
  order: Order,
  has_narrow_rest: Bool,
) -> u16 {
  own_blocks = order.own_blocks
  match order.symmetry {
    :listed(symmetry) => @number_of(Kind { own_blocks, has_narrow_rest, symmetry })
    :ties(ties) => {
      at = 2 * Int(ties) + Int(has_narrow_rest)
      if @sorted_kinds[at] is some(known) { return known }
      number =
        @number_of(Kind { own_blocks, has_narrow_rest, symmetry: symmetry_of(ties, renamings) })
      @sorted_kinds[at] = number
      number
    }
  }
}

fn Batch.number_of(edit self, kind: Kind) -> u16 {
  if @kinds.find(kind) is some(number) { return u16(number) }
  @kinds.push(kind)
  u16(@kinds.size - 1)
}

// Returns the renamings that keep each slot within its run of ties.
fn symmetry_of(ties: u8, renamings: Renamings) -> Symmetry {
  runs = List.filled_by(renamings.suit_count, slot => (~ties & ((u8(1) << slot) - 1)).count_ones())
  var symmetry = Symmetry {}
  for renaming in 0..u8(renamings.count) {
    var keeps_runs = true
    for slot, run in runs {
      keeps_runs = keeps_runs and runs[renamings.image(renaming, slot)] == run
    }

    if keeps_runs { symmetry.add(renaming) }
  }

  symmetry
}
