// Up to eight suits are counted in the bytes of one word, and a deck may have 64. Made-up games are
// unlikely to hit those limits in just the right way, so these do.
import showdown { Card, Deal, HandSize, Part, Rules, Table }
import ../poker
import ../test/common/samples { numbered_deck }
import ../test/common/tools { state_after }

fn flush_game(
  suit_count: Int,
  rank_count: Int,
  hand_size: HandSize,
  flush_size: HandSize,
) -> Rules {
  Rules {
    deck: numbered_deck(rank_count, suit_count),
    hand_size,
    combinations: [
      poker.high("flush", [Part.singles(flush_size)], :same),
      poker.high("high card", [Part.singles(1)]),
    ],
  }
}

// Looks the hand up in each way.
fn combination_of(table: Table, hand: [Card]) -> Text? {
  state = state_after(table, hand)
  expect table.strength(hand) == state.strength() and table.strengths(hand) == [state.strength()]
  table.best_selection(hand)?.combination
}

test "a flush counts in each suit, however many suits there are" {
  suit_count = each(2, 5, 6, 7, 8, 9, 64)
  table = showdown.compile(flush_game(suit_count, 4, 4, 3))
  for suit in 0..suit_count {
    other = (suit + 1) % suit_count
    expect combination_of(table, table.cards("0/{suit} 3/{other} 1/{suit} 2/{suit}")) == "flush"
    expect combination_of(table, table.cards("0/{suit} 3/{other} 1/{suit} 2/{other}"))
      == "high card"
  }
}

test "a board makes a flush in each suit, however many suits there are" {
  suit_count = each(7, 8, 9)
  table = showdown.compile(flush_game(suit_count, 6, 4, 4))
  for suit in 0..suit_count {
    other = (suit + 1) % suit_count
    hands = [table.cards("0/{suit} 1/{suit}"), table.cards("5/{other} 5/{(suit + 2) % suit_count}")]

    // The first hand only wins with two of the four cards that are left in its suit.
    expect table.shares(Deal { hands, board_size: 2 }).shares[0].wins == 6
  }
}

test "a suit can have all 64 cards of a hand" {
  var rules = flush_game(2, 2, 64, 2)
  rules.deck.copies = 64
  table = showdown.compile(rules)
  suit = each(0, 1)
  lows = List.filled(63, table.card("0/{suit}"))
  expect combination_of(table, lows + [table.card("1/{suit}")]) == "flush"
  expect combination_of(table, [table.card("1/{suit}")] + lows) == "flush"
  expect combination_of(table, lows + [table.card("1/{1 - suit}")]) == "high card"
}

test "the start for hands whose suits don't matter can double a table's rows" {
  expect showdown.compile(flush_game(each(2, 8), 300, 2, 2)).row_count() == 2 * 301

  // Nine suits have no such start.
  expect showdown.compile(flush_game(9, 300, 2, 2)).row_count() == 301
}
