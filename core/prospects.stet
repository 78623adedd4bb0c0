// Follows all of the suits at once. A prospect is a track for each suit, with the suits renamed so
// that the highest track comes first and the dead ones come last.
import ./budget { Budget }
import ./errors { RulesError }
import ./pools { Pool, hash_of }
import ./renamings { Renaming, Renamings, max_shuffled_suits }
import ./rows { Shape }
import ./tracks { Track, Tracks, dead }

// A prospect's number, and below that the renaming that leads to it. At level 1, it's the best
// strength of any suit.
pub type Move = u32

const renaming_bits = 7

pub inline fn prospect_of(move: Move) -> u32 { move >> renaming_bits }

pub inline fn renaming_of(move: Move) -> Renaming { u8(move & ((1 << renaming_bits) - 1)) }

// One level's prospects. Each has a row of moves, with a block for each live suit and one for all
// of the dead ones. The rows are `stride` apart.
pub data Prospects { blocks: List<u8> = [], stride: u32 = 0, moves: List<Move> = [] }

pub inline fn Prospects.prefetch(self, prospects: [u32], from_column: Int, to_column: Int) {
  for prospect in prospects {
    row = Int(prospect) * @stride
    for column in from_column..to_column - 1 by 16 { @moves.prefetch(row + column) }
    @moves.prefetch(row + to_column - 1)
  }
}

const prospects_in_chunk = 128

// Returns the prospects at each level. Those at the top are for `starts`, and each one's move is
// returned too.
pub fn follow(
  tracks: Tracks,
  starts: [List<Track>],
  shape: Shape,
  edit budget: Budget,
) -> (List<Prospects>, List<Move>) {
  var levels = List.filled(tracks.levels.size, Prospects {})
  var found = Found(shape), first_moves = List<Move>()
  for start in starts {
    first_moves.push(move_to(shape.renamings, suit => start[suit], sorted => found.add(sorted, 0)))
  }

  for level in reverse 1..levels.size {
    rows = tracks.levels[level]
    below = if level == 1 { Found(shape) } else { find_next(found, rows, shape, edit budget) }
    levels[level] = list_moves(found.pool, below.pool, rows, shape, level == 1)
    found = below
  }

  (levels, first_moves)
}

// A hand can be dealt in any order, so it's enough to search by dealing each one in the order of
// its columns, in a row of one block. `first_columns` has the lowest that may follow each prospect.
data Found { pool: Pool<Track>, first_columns: List<u16> = [] }

// A prospect of fewer than five suits is padded with dead tracks.
fn Found.new(shape: Shape) -> Found {
  Found { pool: Pool<Track>.new(max(shape.renamings.suit_count, max_shuffled_suits)) }
}

inline fn prospect_in(pool: Pool<Track>, number: Int, shape: Shape) -> [Track] {
  pool.record(u32(number))[..shape.renamings.suit_count]
}

inline fn Found.add(edit self, prospect: [Track], column: u16) -> u32 {
  number = @pool.add(prospect, hash_of(prospect))
  if number == @first_columns.size { @first_columns.push(column) }
  @first_columns[number] = min(@first_columns[number], column)
  number
}

simd fn find_next(found: Found, rows: Pool<Track>, shape: Shape, edit budget: Budget) -> Found {
  var next = Found(shape)
  for number, first_column in found.first_columns {
    prospect = prospect_in(found.pool, number, shape)
    (blocks, count_before) = (block_count(prospect), next.pool.count)
    for column in first_column..shape.row_size(1) {
      for suit in 0..if column < shape.joker_count { 1 } else { blocks } {
        _ = deal(prospect, rows, shape, suit, column, sorted => next.add(sorted, u16(column)))
      }
    }

    budget.spend(
      (next.pool.count - count_before) * 4 * (shape.row_size(prospect.size) + prospect.size + 8)
    )
  }

  if next.pool.count > 1 << (32 - renaming_bits) { fail RulesError.too_many_states }
  next
}

inline fn block_count(prospect: [Track]) -> Int {
  last_live = prospect.find_last_where(track => track != dead) else -1
  min(last_live + 2, prospect.size)
}

fn list_moves(
  pool: Pool<Track>,
  below: Pool<Track>,
  rows: Pool<Track>,
  shape: Shape,
  is_last_card: Bool,
) -> Prospects {
  blocks = List.filled_by(pool.count, number => u8(block_count(prospect_in(pool, number, shape))))
  stride = shape.row_size(blocks.max() else 1)
  var moves = List.filled(pool.count * stride, Move(0))
  moves.parallel_chunks(prospects_in_chunk * stride, (start, edit chunk) => {
    for at in 0..chunk.size / stride {
      prospect = prospect_in(pool, start / stride + at, shape)
      write_moves(prospect, below, rows, shape, is_last_card, edit chunk.chunk(at, stride))
    }
  })

  Prospects { blocks, stride: u32(stride), moves }
}

simd fn write_moves(
  prospect: [Track],
  below: Pool<Track>,
  rows: Pool<Track>,
  shape: Shape,
  is_last_card: Bool,
  edit moves: [Move],
) {
  for suit in 0..block_count(prospect) {
    for column in (if suit == 0 { 0 } else { Int(shape.joker_count) })..shape.row_size(1) {
      moves[suit * shape.rank_count + column] = if is_last_card {
        var best = dead
        for at, track in prospect {
          best = max(best, next_track(track, rows, shape, column, at == suit))
        }

        best
      } else {
        deal(prospect, rows, shape, suit, column, sorted => {
          below.find(sorted, hash_of(sorted))
            else panic("every prospect that can be reached was found")
        })
      }
    }
  }
}

// `column` is for a row of one block. A track's row has a second block, for the other suits' cards.
inline fn next_track(
  track: Track,
  rows: Pool<Track>,
  shape: Shape,
  column: Int,
  is_own_suit: Bool,
) -> Track {
  at = if is_own_suit or column < shape.joker_count { column } else { column + shape.rank_count }
  rows.items[Int(track) * rows.record_size + at]
}

inline fn deal(
  prospect: [Track],
  rows: Pool<Track>,
  shape: Shape,
  suit: Int,
  column: Int,
  number_of: fn([Track]) -> u32,
) -> Move {
  move_to(
    shape.renamings,
    at => next_track(prospect[at], rows, shape, column, at == suit),
    number_of,
  )
}

// Puts the suits' tracks in order, and returns the move to the prospect that they make.
inline fn move_to(
  renamings: Renamings,
  track_of: fn(Int) -> Track,
  number_of: fn([Track]) -> u32,
) -> Move {
  if not renamings.has_every_order() {
    var turned = List.filled_by(renamings.suit_count, track_of)
    first = best_first(turned)
    turned.rotate_left(first)
    return (number_of(turned) << renaming_bits) | renamings.turn(turned.size - first)
  }

  // With a fixed count, all of this stays in registers.
  var keys = [u64(0); max_shuffled_suits]
  for suit in 0..max_shuffled_suits {
    if suit < renamings.suit_count { keys[suit] = (u64(track_of(suit)) << 3) | u64(7 - suit) }
  }

  (a, b, c, d, e) = falling(keys[0], keys[1], keys[2], keys[3], keys[4])
  suits = [~a & 7, ~b & 7, ~c & 7, ~d & 7, ~e & 7]
  number = number_of([u32(a >> 3), u32(b >> 3), u32(c >> 3), u32(d >> 3), u32(e >> 3)])
  (number << renaming_bits) | renamings.inverse(renamings.find(slot => Int(suits[slot])))
}

// A sorting network.
inline fn falling(
  first: u64,
  second: u64,
  third: u64,
  fourth: u64,
  fifth: u64,
) -> (u64, u64, u64, u64, u64) {
  var (a, b, c, d, e) = (first, second, third, fourth, fifth)
  (a, d, b, e) = (max(a, d), min(a, d), max(b, e), min(b, e))
  (a, c, b, d) = (max(a, c), min(a, c), max(b, d), min(b, d))
  (a, b, c, e) = (max(a, b), min(a, b), max(c, e), min(c, e))
  (b, c, d, e) = (max(b, c), min(b, c), max(d, e), min(d, e))
  (a, b, max(c, d), min(c, d), e)
}

// Where suits can only be moved along, the order starts at the one that makes it last in dictionary
// order. This runs for each move of each prospect, so it only takes a few steps for each suit.
fn best_first(by_suit: [Track]) -> Int {
  count = by_suit.size
  var first = 0, rival = 1, matched = 0
  while rival < count and matched < count {
    decreases 3 * count - first - rival - matched

    (best, other) = (track_at(by_suit, first + matched), track_at(by_suit, rival + matched))
    if other == best {
      matched += 1
      continue
    }

    // Each start in the loser's matched tracks would lose to its twin in the winner's.
    if other > best {
      first = max(first + matched + 1, rival)
      rival = first + 1
    } else {
      rival += matched + 1
    }

    matched = 0
  }

  first
}

// Wraps around once, without dividing.
inline fn track_at(by_suit: [Track], at: Int) -> Track {
  by_suit[if at < by_suit.size { at } else { at - by_suit.size }]
}
