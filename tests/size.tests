import showdown { Copies, Deck, Rules, Table }
import ../poker

fn five_card_poker(ranks: [Text], exceptions: [(Text, Copies)] = []) -> Table {
  deck = Deck { ranks, suits: ["c", "d", "h", "s"], exceptions }
  showdown.compile(Rules { deck, hand_size: 5, combinations: poker.combinations() })
}

test "leaving a card out of the deck doesn't make the table larger" {
  ranks: List<Text> = ["8", "9", "T", "J", "Q", "K", "A"]
  expect five_card_poker(ranks, [("8c", 0)]).byte_count() == five_card_poker(ranks).byte_count()
}

test "a game that ignores suits takes no more room for having them" {
  pairs = poker.high("pair", [showdown.Part.of_a_kind(2)])
  deck = Deck { ranks: ["1", "2", "3"], suits: ["a", "b", "c"] }
  table = showdown.compile(Rules { deck, hand_size: 2, combinations: [pairs] })

  // There's a row for no cards and for each rank, of three one-byte entries, and then the padding.
  expect table.row_count() == 4 and table.byte_count() == 4 * 3 + 7
}
