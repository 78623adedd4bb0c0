// Checks that a game in which only flushes count is no harder to compile than it has to be.
import showdown { Combination, HandSize, Part, Rules, TieBreaker }
import tasks
import ../poker
import ./common/samples { numbered_deck, padded, with_joker }
import ./common/tools { check }

fn main() {
  table = showdown.compile(game(13, 4, 7, high_card_flush(7)))
  check(
    "High Card Flush",
    "{table.odds([]).combinations.map(each => each.1.count)}",
    "[6864, 267696, 3814668, 26137540, 78881088, 24676704, 0]",
  )

  check_against_padded(game(13, 4, 7, high_card_flush(7)))
  check_against_padded(game(13, 4, 7, [suited(Part.run(3))]))
  check_against_padded(game(13, 5, 6, [suited(Part.singles(2))]))
  check_against_padded(game(5, 16, 5, high_card_flush(5)))
  check_against_padded(with_joker(game(13, 4, 6, high_card_flush(6))))

  // Following each suit would take far more memory than these games need.
  highest = Combination { ..suited(Part.singles(1)), tie_breakers: [:high(0), TieBreaker.suit(0)] }
  flush_or_highest = game(13, 5, 6, [suited(Part.singles(6)), highest])
  check("a flush or the highest card", "{rows_in_little_memory(flush_or_highest)}", "12156")

  var sure_thing = game(2, 12, 20, [Combination { ..suited(Part.any_cards(2)), tie_breakers: [] }])
  sure_thing.deck.copies = 20
  check("a flush that every hand has", "{rows_in_little_memory(sure_thing)}", "20")
}

fn rows_in_little_memory(rules: Rules) -> Int {
  tasks.isolated(
    limits: tasks.Limits { memory: 32 << 20 },
    () => showdown.compile(rules).row_count(),
  )
}

fn suited(part: Part) -> Combination { poker.high("{part.rank_count} cards", [part], :same) }

fn high_card_flush(most: HandSize) -> List<Combination> {
  List.filled_by(most, fewer => suited(Part.singles(most - fewer)))
}

fn game(ranks: Size, suits: Size, hand_size: HandSize, combinations: [Combination]) -> Rules {
  Rules { deck: numbered_deck(ranks, suits), hand_size, combinations }
}

// With any one card as a last combination, it's a game like poker, and that sets the pace.
fn check_against_padded(rules: Rules) {
  start = Clock.monotonic()
  most_rows = rows_on_one_core(padded(rules), 60s)
  rows = rows_on_one_core(rules, (Clock.monotonic() - start) * 4 + 200ms)
  if rows > most_rows { panic("{rows} rows, where {most_rows} would do") }
}

// The limit is on processor time, so a busy machine doesn't use it up.
fn rows_on_one_core(rules: Rules, limit: Duration) -> Int {
  tasks.isolated(
    limits: tasks.Limits { cpu: :total(limit) },
    () => showdown.compile(rules).row_count(),
  )
}
