// Each way to look up a hand has its own quick check of the hand's copies, and so does each kind of
// table. All of them have to refuse just what the deck can't deal.
import showdown { Card, Deal, Deck, Rules, Table }
import ../poker
import ../test/common/samples { with_colors }
import ./games { Pick }
import ./helpers { each_kind }

// Returns the first card that's one too many.
fn first_extra(table: Table, deck: Deck, hand: [Card]) -> Text? {
  for at, card in hand {
    name = table.name(card)
    copies = deck.exceptions.first_where(((other, _)) => other == name)?.1 else deck.copies
    if hand[..at + 1].count(other => other == card) > copies { return name }
  }

  none
}

fn expect_refused(table: Table, hand: [Card], extra: Str) {
  expect table.strength(hand) fails :too_many_copies(extra)
  expect table.strengths(hand) fails :too_many_copies(extra)
  expect table.best_selection(hand) fails :too_many_copies(extra)
  expect table.shares(Deal { hands: [hand], board_size: 0 }) fails :too_many_copies(extra)
}

test "in any game, a hand is refused just if the deck hasn't enough of a card" (pick: Pick) {
  set_time_limit(120s)
  var (rng, rules) = pick.game()
  (table, kinds) = (showdown.compile(rules), each_kind(rules.deck))
  for _ in 0..30 {
    hand = List.filled_by(rules.hand_size, _ => kinds[rng.below(kinds.size)])
    if first_extra(table, rules.deck, hand) is some(extra) {
      expect_refused(table, hand, extra)
    } else {
      expect table.strengths(hand) == [table.strength(hand)]
    }
  }
}

fn five_card_game(has_colors: Bool, deck: Deck) -> Table {
  rules = Rules { deck, hand_size: 5, combinations: poker.combinations() }
  showdown.compile(if has_colors { with_colors(rules) } else { rules })
}

fn short_deck() -> Deck {
  Deck { ranks: ["2", "3", "Q", "K", "A"], suits: ["c", "d", "h", "s"] }
}

test "one deck can't deal a card twice, whatever the combinations are" {
  table = five_card_game(each(false, true), short_deck())
  expect_refused(table, table.cards("Ac Ac Ad Ah 2c"), "Ac")
}

test "two decks can deal a card twice, but not three times" {
  table = five_card_game(each(false, true), Deck { ..short_deck(), copies: 2 })
  expect table.best_selection(table.cards("Ac Ac Ad Ah 2c"))?.combination == "four of a kind"
  expect_refused(table, table.cards("Ac Ac Ad Ac 2c"), "Ac")
}

test "a card that was left out of the deck is refused" {
  whole = five_card_game(false, short_deck())
  table = five_card_game(each(false, true), Deck { ..short_deck(), exceptions: [("2c", 0)] })
  expect_refused(table, whole.cards("Ac Kd Qh 3s 2c"), "2c")
}
