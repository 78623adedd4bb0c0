// Builds the table for a game in which every combination needs all of its cards in one suit. That's
// what flushes.stet does, but with no hand of ranks to keep, a state is just a prospect.
import ./budget { Budget }
import ./builder { Builder }
import ./cards { Catalog }
import ./machine { Machine }
import ./prospects { prospect_of, renaming_of }
import ./rows { Entry, Shape }
import ./tracks { Tracks }
import ./views { View }

pub type FlushGame { shape: Shape, by_suit: Tracks, ranks_lone_suits: Bool }

// Roughly what a prospect's move takes, with its part of the row that it's turned into.
const bytes_per_move = 6

// Returns none if the game isn't of this kind.
pub fn FlushGame.of(
  views: [View],
  catalog: Catalog,
  hand_size: Size,
  edit budget: Budget,
) -> FlushGame? {
  if catalog.suits.count() == 1 or not views.all(view => view.asks_for(1)) { return none }

  shape = Shape.of(catalog)
  FlushGame {
    by_suit: try tracks.follow(views, shape, hand_size, edit budget),
    shape,
    ranks_lone_suits: ranks_lone_suits(views),
  }
}

// Whether the strength of a combination of one card depends on its suit.
fn ranks_lone_suits(views: [View]) -> Bool {
  by_view = views.map(view => {
    view.goals.filter(goal => goal.to - goal.from == 1).map(goal => goal.strength)
  })

  by_view.any(strengths => strengths != by_view[0])
}

// A prospect keeps what each suit has made, even once another suit has beaten it, so the other ways
// to build a table may need far less memory. But they take several times as long for each byte.
// This says how many bytes they're worth trying with first, as a part of the prospects' own.
pub fn FlushGame.room_for_other_ways(self) -> Size {
  renamings = @shape.renamings
  are_alike = @by_suit.first_by_suit.all(track => track == @by_suit.first_by_suit[0])
  count = @by_suit.count_together(@shape) / F64(if are_alike { renamings.count } else { 1 })

  // Prospects waste least where the suits can be sorted, and most where suits rank lone cards.
  can_be_sorted = are_alike and renamings.has_every_order()
  part = if @ranks_lone_suits { 1.0 } else if can_be_sorted { 1.0 / 32.0 } else { 1.0 / 4.0 }

  bytes = count * F64(bytes_per_move * @shape.row_size(renamings.suit_count))
  (part * bytes).to_int_clamped(0, 1 << 56)
}

pub fn FlushGame.build(self, hand_size: Size, edit budget: Budget) -> Machine {
  claim if succeeds { result.hand_size == hand_size and result.suitless is none }

  var (levels, first_moves) =
    prospects.follow(@by_suit, [@by_suit.first_by_suit], @shape, edit budget)

  // The entries for the last level's prospects, by their numbers.
  var builder = Builder(@shape, @by_suit.highest), entries = List<Entry>()
  for missing in 1..=hand_size {
    var level = levels.remove(1)
    count = level.blocks.size
    gathered = builder.gather(count, count, edit budget, (from, to, edit batch) => {
      var row = List.filled(level.stride, Entry(0))
      for prospect in from..to {
        moves = level.moves.chunk(prospect, level.stride)[..@shape.row_size(level.blocks[prospect])]
        for column, move in moves {
          row[column] = if missing == 1 {
            move
          } else {
            builder.below.renamed(entries[prospect_of(move)], renaming_of(move))
          }
        }

        batch.push(@shape, builder.below, row, level.blocks[prospect])
      }
    })

    level.moves = []  // Memory peaks as a level is added.
    entries = builder.add_level(gathered)
  }

  root = builder.below.renamed(entries[0], renaming_of(first_moves[0]))
  builder.finish(root, hand_size)
}
