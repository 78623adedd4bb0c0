// Follows all of the suits at once. A prospect is a track for each suit, with the suits renamed so
// that the highest track comes first and the dead ones come last.
import ./budget { Budget }
import ./errors { RulesError }
import ./pools { Pool, hash_of }
import ./renamings { Renaming, Renamings, max_shuffled_suits }
import ./rows { Shape }
import ./tracks { Track, Tracks, dead }

// A prospect's number, and below that the renaming that leads to it. At level 1, it's the best
// strength of any suit.
pub type Move = u32

const renaming_bits = 7

pub inline fn prospect_of(move: Move) -> u32 { move >> renaming_bits }

pub inline fn renaming_of(move: Move) -> Renaming { u8(move & ((1 << renaming_bits) - 1)) }

// One level's prospects. Each has a row of moves, with a block for each live suit and one for all
// of the dead ones. The rows are `stride` apart.
pub data Prospects { blocks: List<u8> = [], stride: u32 = 0, moves: List<Move> = [] }

const prospects_in_chunk = 128

// Returns the prospects at each level. Those at the top are for `starts`, and each one's move is
// returned too.
pub fn follow(
  tracks: Tracks,
  starts: [List<Track>],
  shape: Shape,
  edit budget: Budget,
) -> (List<Prospects>, List<Move>) {
  var levels = List.filled(tracks.levels.size, Prospects {})
  var found = Found(shape), sorter = Sorter(shape), first_moves = List<Move>()
  for start in starts {
    sorter.tracks.copy_from(start)
    renaming = sorter.sort(shape.renamings)
    first_moves.push((found.add(sorter.sorted, 0) << renaming_bits) | renaming)
  }

  for level in reverse 1..levels.size {
    rows = tracks.levels[level]
    below = if level == 1 { Found(shape) } else { find_next(found, rows, shape, edit budget) }
    levels[level] = list_moves(found.pool, below.pool, rows, shape, level == 1)
    found = below
  }

  (levels, first_moves)
}

// A hand can be dealt in any order, so it's enough to search by dealing each one in the order of
// its places. `first_places` has the lowest place that may follow each prospect.
data Found { pool: Pool<Track>, first_places: List<u16> = [] }

fn Found.new(shape: Shape) -> Found { Found { pool: Pool<Track>.new(shape.renamings.suit_count) } }

inline fn Found.add(edit self, prospect: [Track], place: u16) -> u32 {
  number = @pool.add(prospect, hash_of(prospect))
  if number == @first_places.size { @first_places.push(place) }
  @first_places[number] = min(@first_places[number], place)
  number
}

simd fn find_next(found: Found, rows: Pool<Track>, shape: Shape, edit budget: Budget) -> Found {
  var next = Found(shape), sorter = Sorter(shape)
  for number, first_place in found.first_places {
    prospect = found.pool.record(u32(number))
    (blocks, count_before) = (block_count(prospect), next.pool.count)
    for place in first_place..shape.row_size(1) {
      for suit in 0..if place < shape.joker_count { 1 } else { blocks } {
        sorter.deal(prospect, rows, shape, suit, place)
        _ = sorter.sort(shape.renamings)
        _ = next.add(sorter.sorted, u16(place))
      }
    }

    budget.spend(
      (next.pool.count - count_before) * 4 * (shape.row_size(prospect.size) + prospect.size + 8)
    )
  }

  if next.pool.count > 1 << (32 - renaming_bits) { fail RulesError.too_many_states }
  next
}

inline fn block_count(prospect: [Track]) -> Int {
  last_live = prospect.find_last_where(track => track != dead) else -1
  min(last_live + 2, prospect.size)
}

fn list_moves(
  pool: Pool<Track>,
  below: Pool<Track>,
  rows: Pool<Track>,
  shape: Shape,
  is_last_card: Bool,
) -> Prospects {
  blocks = List.filled_by(pool.count, number => u8(block_count(pool.record(u32(number)))))
  stride = shape.row_size(blocks.max() else 1)
  var moves = List.filled(pool.count * stride, Move(0))
  moves.parallel_chunks(prospects_in_chunk * stride, (start, edit chunk) => {
    var sorter = Sorter(shape)
    for at in 0..chunk.size / stride {
      prospect = pool.record(u32(start / stride + at))
      sorter.write_moves(prospect, below, rows, shape, is_last_card, edit chunk.chunk(at, stride))
    }
  })

  Prospects { blocks, stride: u32(stride), moves }
}

// Room for each suit's track, before and after they're put in order.
data Sorter { tracks: List<Track>, sorted: List<Track> }

fn Sorter.new(shape: Shape) -> Sorter {
  tracks = List.filled(shape.renamings.suit_count, dead)
  Sorter { tracks, sorted: tracks }
}

simd fn Sorter.write_moves(
  edit self,
  prospect: [Track],
  below: Pool<Track>,
  rows: Pool<Track>,
  shape: Shape,
  is_last_card: Bool,
  edit moves: [Move],
) {
  for suit in 0..block_count(prospect) {
    for place in (if suit == 0 { 0 } else { Int(shape.joker_count) })..shape.row_size(1) {
      @deal(prospect, rows, shape, suit, place)
      moves[suit * shape.rank_count + place] = if is_last_card {
        @tracks.max() else dead
      } else {
        renaming = @sort(shape.renamings)
        next = below.find(@sorted, hash_of(@sorted))
          else panic("every prospect that can be reached was found")
        (next << renaming_bits) | renaming
      }
    }
  }
}

// A place here is a position in a row of one block, so the jokers come first.
inline fn Sorter.deal(
  edit self,
  prospect: [Track],
  rows: Pool<Track>,
  shape: Shape,
  suit: Int,
  place: Int,
) {
  as_other = if place < shape.joker_count { place } else { place + shape.rank_count }
  for at, edit track in @tracks {
    track = rows.items[Int(prospect[at]) * rows.record_size + as_other]
  }

  @tracks[suit] = rows.record(prospect[suit])[place]
}

// Returns the renaming that takes each suit to its position in `sorted`.
inline fn Sorter.sort(edit self, renamings: Renamings) -> Renaming {
  if not renamings.has_every_order() { return @turn(renamings) }

  var keys = [u64(0); max_shuffled_suits]
  for suit in 0..max_shuffled_suits {
    if suit < @tracks.size { keys[suit] = (u64(@tracks[suit]) << 3) | u64(7 - suit) }
  }

  var slots = [0; max_shuffled_suits]
  for suit in 0..max_shuffled_suits {
    for other in 0..max_shuffled_suits { slots[suit] += Int(keys[other] > keys[suit]) }
    if suit < @tracks.size { @sorted[slots[suit]] = @tracks[suit] }
  }

  renamings.find(suit => slots[suit])
}

// Where suits can only be moved along, this takes the turn that's last in dictionary order.
fn Sorter.turn(edit self, renamings: Renamings) -> Renaming {
  count = @tracks.size
  var first = 0
  for other in 1..count {
    for at in 0..count {
      (best, rival) = (@tracks[(first + at) % count], @tracks[(other + at) % count])
      if rival > best { first = other }
      if rival != best { break }
    }
  }

  @sorted[..count - first].copy_from(@tracks[first..])
  @sorted[count - first..].copy_from(@tracks[..first])
  renamings.turn(count - first)
}
