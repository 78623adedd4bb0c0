// Chooses how to build a game's table. There are four ways, which all give the same strengths. From
// the fastest to the slowest, they are:
// 1. only_flushes.stet, for a game in which every combination needs all of its cards in one suit.
// 2. flushes.stet, for a game like poker, which also has combinations that ignore suits.
// 3. dense.stet, for a game that has few enough hands to visit them all.
// 4. merging.stet, for any game.
//
// Those that suit a game are tried in that order, since if one runs out of memory, the next may
// still fit. But a game of only flushes first tries 3 and 4 with a little of the memory, since they
// sometimes need far less than 1 does.
import parallel
import ./budget { Budget }
import ./cards { Catalog }
import ./dense { SmallGame }
import ./errors { RulesError }
import ./flushes { PokerGame }
import ./machine { Machine }
import ./merging
import ./only_flushes { FlushGame }
import ./views { View }
import ./wilds { StandIns }

// What to build a table of.
pub data Job { views: [View], catalog: read Catalog, stand_ins: read StandIns, hand_size: Size }

// A way that suits the game, with what was worked out in finding that it does.
type Way = only_flushes(FlushGame) | flushes(PokerGame) | dense(SmallGame) | merging

data Attempt { way: Way, room: Budget }

spec fn Job.is_done_by(self, machine: Machine) -> Bool {
  machine.is_for(@catalog) and machine.hand_size == @hand_size
}

// A hand that the deck can't deal may have any strength. If its extra cards fill no slot, the table
// is spared the combinations that they would make. If they count like any other, it needn't
// remember which cards it has seen. Either may be smaller, and only building both tells which.
pub fn Job.smaller_machine(self, left: Budget) -> Machine fails RulesError {
  claim if succeeds { @is_done_by(result) }

  if not @views.any(view => view.runs_short()) { return @build(left) }

  var plentiful_views = copy @views
  for edit view in plentiful_views { view.supply.fill(@hand_size) }
  plenty = Job { ..self, views: plentiful_views }

  // A game of flushes can be built twice at once, if each fits in half of the memory.
  half = Budget(left.left / 2)
  var (first, second) = parallel.both_complete(
    () => @first_to_fit(@flush_attempts(half)),
    () => plenty.first_to_fit(plenty.flush_attempts(half)),
  )

  // Any other table is built by itself.
  if first is none {
    first = @build(left) catch _ { none }
  }

  plentiful = take second else (plenty.build(left) catch e { return take first else fail e })
  if take first is some(scarce) and scarce.row_count <= plentiful.row_count {
    scarce
  } else {
    plentiful
  }
}

// Uses the first way that suits the game and fits in the memory.
fn Job.build(self, left: Budget) -> Machine fails RulesError {
  claim if succeeds { @is_done_by(result) }

  if take @first_to_fit(@flush_attempts(left)) is some(machine) { return machine }
  if take @first_to_fit(@dense_attempts(left)) is some(machine) { return machine }
  @make(Attempt { way: :merging, room: left })
}

// Lists what to try first for a game of flushes. There's nothing for any other game, or if even
// following its suits takes too much memory.
fn Job.flush_attempts(self, left: Budget) -> List<Attempt> {
  var room = copy left
  all_suited = FlushGame.of(@views, @catalog, @hand_size, edit room) catch _ { return [] }
  if take all_suited is some(game) {
    little = Budget(min(game.room_for_other_ways(), room.left))
    var attempts = @dense_attempts(little)
    attempts.push(Attempt { way: :merging, room: little })
    attempts.push(Attempt { way: :only_flushes(game), room })
    return attempts
  }

  like_poker = PokerGame.of(@views, @catalog, @hand_size, edit room) catch _ { return [] }
  if take like_poker is some(game) { [Attempt { way: :flushes(game), room }] } else { [] }
}

fn Job.dense_attempts(self, room: Budget) -> List<Attempt> {
  game = take SmallGame.of(@views, @catalog, @stand_ins, @hand_size) else return []
  [Attempt { way: :dense(game), room }]
}

// Makes the attempts in order, and returns none unless one of them has enough room.
fn Job.first_to_fit(self, take attempts: List<Attempt>) -> Machine? {
  claim if result is some(machine) { @is_done_by(machine) }

  for attempt in take attempts {
    return @make(attempt) catch _ { continue }
  }

  none
}

fn Job.make(self, attempt: Attempt) -> Machine fails RulesError {
  claim if succeeds { @is_done_by(result) }

  var room = copy attempt.room
  match attempt.way {
    :only_flushes(game) => game.build(@hand_size, edit room)
    :flushes(game) => game.build(@views, @catalog, @hand_size, edit room)
    :dense(game) => game.build(@views, @catalog, @hand_size, edit room)
    :merging => merging.build(@views, @catalog, @hand_size, edit room)
  }
}
