// Follows a view that only asks for one suit, such as that of the flushes in hearts. A track is a
// state of such a view, and tracks that have the same future have the same number, even if they're
// for different suits.
import ./budget { Budget }
import ./hands { Hands }
import ./pools { Pool, hash_of }
import ./rows { Shape }
import ./views { View }

// At level 0, it's a strength.
pub type Track = u32

// The track of a suit that can't make anything any more.
pub const dead: Track = 0

// Each level's pool has a row for each track. That has the next track for each joker, then for each
// rank in the track's own suit, and then for each rank in any other.
pub data Tracks { levels: List<Pool<Track>>, first_by_suit: List<Track>, highest: u32 = 0 }

// The views have to be for one suit each. Returns none if one tells two other suits apart, as it
// does if only one of their cards is wild.
pub fn follow(views: [View], shape: Shape, hand_size: Size, edit budget: Budget) -> Tracks? {
  var empty = Pool<Track>.new(shape.row_size(2))
  dead_row = List.filled(shape.row_size(2), dead)
  _ = empty.add(dead_row, hash_of(dead_row))

  var tracks = Tracks {
    levels: List.filled(hand_size + 1, empty),
    first_by_suit: List.filled(shape.renamings.suit_count, dead),
  }

  var columns = List<List<u16>>()
  for view in views { columns.push(try symbols_by_column(view, shape)) }
  for at, view in views {
    var twin = 0
    while not (columns[twin] == columns[at] and views[twin].scores_like(view)) { twin += 1 }

    tracks.first_by_suit[view.suit()] = if twin < at {
      tracks.first_by_suit[views[twin].suit()]
    } else {
      hands = Hands(views[at..][..1], view.alphabet, hand_size, edit budget)
      tracks.add_view(hands, columns[at], hand_size, edit budget)
    }
  }

  tracks
}

fn symbols_by_column(view: View, shape: Shape) -> List<u16>? {
  symbols = view.alphabet.symbol_of[..]
  blocks = symbols[..symbols.size - shape.joker_count].chunks(shape.rank_count).list()
  other = blocks[(view.suit() + 1) % blocks.size]
  for suit, block in blocks {
    if suit != view.suit() and block != other { return none }
  }

  symbols.last_items(shape.joker_count) + blocks[view.suit()] + other
}

// Returns the view's track for a hand that has no cards yet.
fn Tracks.add_view(
  edit self,
  take hands: Hands,
  columns: [u16],
  hand_size: Size,
  edit budget: Budget,
) -> Track {
  @highest = max(@highest, hands.highest)
  var below = take hands.strengths, by_symbol = List.filled(hands.numbers.symbol_count, dead)
  for level in 1..=hand_size {
    size = hand_size - level

    // Most hands repeat a track, so they're first matched by the shorter row of symbols.
    var seen = Pool<Track>.new(by_symbol.size), seen_tracks = List<Track>(), by_hand = List<Track>()
    hands.numbers.each(size, 0, hands.numbers.count(size), (_, successors) => {
      for symbol, edit next in by_symbol { next = below[successors[symbol]] }
      number = seen.add(by_symbol, hash_of(by_symbol))
      if number == seen_tracks.size {
        budget.spend(8 * columns.size)
        row = columns.map(symbol => by_symbol[symbol])
        seen_tracks.push(@levels[level].add(row, hash_of(row)))
      }

      by_hand.push(seen_tracks[number])
    })

    below = by_hand
  }

  below[0]
}

// Returns roughly how many ways the suits' tracks can go together, over all unfinished hands.
pub fn Tracks.count_together(self, shape: Shape) -> F64 {
  var by_first = Map<Track, List<List<Int>>>(), total = 0.0
  for first in @first_by_suit {
    _ = by_first.get_or_insert_by(first, () => @count_by_cards(first, shape))
  }

  for size in 0..@levels.size - 1 {
    // By how many of the hand's cards the suits so far take.
    var counts = List.filled_by(size + 1, taken => if taken == 0 { 1.0 } else { 0.0 })
    for first in @first_by_suit {
      own = by_first[first][size]
      counts = List.filled_by(size + 1, taken => {
        List.filled_by(taken + 1, cards => counts[taken - cards] * F64(own[cards])).sum()
      })
    }

    total += counts.sum()
  }

  total
}

// For each size of hand, counts one suit's tracks by the fewest of its cards that lead to each. It
// leaves out jokers, and takes any other suit's card to be like the highest.
fn Tracks.count_by_cards(self, first: Track, shape: Shape) -> List<List<Int>> {
  var fewest = Map.of_pairs([(first, 0)]), counts: List<List<Int>> = [[1]]
  for level in reverse 2..@levels.size {
    var next = Map<Track, Int>()
    for track, cards in fewest {
      row = @levels[level].record(track)[shape.joker_count..]
      keep_least(edit next, row[row.size - 1], cards)
      for after in row[..shape.rank_count] { keep_least(edit next, after, cards + 1) }
    }

    fewest = next
    counts.push(List.filled_by(counts.size + 1, cards => fewest.count((_, each) => each == cards)))
  }

  counts
}

fn keep_least(edit numbers: Map<Track, Int>, track: Track, number: Int) {
  edit least = numbers.get_or_insert(track, number)
  least = min(least, number)
}
