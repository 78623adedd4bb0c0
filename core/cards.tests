fn small_deck() -> Deck { Deck { ranks: ["1", "2"], suits: ["a", "b"], jokers: ["*"] } }

fn listing(deck: Deck) -> Text {
  catalog = Catalog(deck)
  catalog.all_cards().map(card => copy catalog.name(card)).join(" ")
}

test "a deck has each rank in each suit, and then its jokers" {
  expect listing(small_deck()) == "1a 2a 1b 2b *"
}

test "cards can be repeated or left out" {
  deck = Deck { ..small_deck(), copies: 2, exceptions: [("2a", 0), ("*", 3), ("1b", 1)] }
  expect listing(deck) == "1a 1a 1b 2b 2b * * *"
  expect Catalog(deck).card("2a") fails :unknown_card("2a")
  expect Catalog(deck).card("3a") fails :unknown_card("3a")
}

test "no card can be used more often than the deck has it" {
  catalog = Catalog(Deck { ..small_deck(), exceptions: [("*", 2)] })
  (one, joker) = (catalog.card("1a"), catalog.card("*"))
  expect catalog.check_supply([joker, one, joker]) succeeds
  expect catalog.check_supply([one, joker, one]) fails :too_many_copies("1a")
  expect catalog.check_supply([joker, joker, joker]) fails :too_many_copies("*")
}

test "a deck whose names are unclear is refused" {
  expect Catalog(Deck { ranks: ["1", "1"], suits: ["a"] }) fails :repeated_name("1")
  expect Catalog(Deck { ranks: ["1", "11"], suits: ["a", "1a"] }) fails :repeated_name("11a")
  expect Catalog(Deck { ..small_deck(), jokers: ["2b"] }) fails :repeated_name("2b")
  expect Catalog(Deck { ..small_deck(), exceptions: [("3a", 1)] }) fails :unknown_name("3a")
  expect Catalog(Deck { ..small_deck(), exceptions: [("*", 1), ("*", 2)] }) fails :repeated_name(
    "*"
  )
}

test "a deck that's empty or too large is refused" {
  expect Catalog(Deck { ranks: [], suits: ["a"] }) fails :bad_deck(_)
  expect Catalog(Deck { ranks: ["1"], suits: [] }) fails :bad_deck(_)

  suits = List.filled_by(65, i => "s{i}")
  expect Catalog(Deck { ranks: ["1"], suits: suits[..64] }) succeeds
  expect Catalog(Deck { ranks: ["1"], suits }) fails :bad_deck(_)

  ranks = List.filled_by(1025, i => "{i}")
  expect Catalog(Deck { ranks, suits: suits[..64] }) fails :bad_deck(_)
}

test "a card from a fuller deck is refused where it was left out" {
  stripped = Catalog(Deck { ..small_deck(), exceptions: [("2a", 0)] })
  expect stripped.check_supply([Catalog(small_deck()).card("2a")]) fails :too_many_copies("2a")
}

test "the screen only passes cards that the deck can supply" (picks: [u8; 4], copies: [u8; 2]) {
  // Cards 0 and 64 share a bit.
  exceptions: List<(Text, Copies)> = [(each("0a", "64a"), copies[0] % 4)]
  ranks = List.filled_by(65, rank => "{rank}")
  catalog = Catalog(Deck { ranks, suits: ["a"], copies: copies[1] % 4, exceptions })
  cards = picks.map(pick => catalog.card_at([0, 1, 2, 3, 63, 64][pick % 6]))
  for size in 0..=cards.size {
    if Screen(catalog).passes(cards[..size]) { expect catalog.check_supply(cards[..size]) succeeds }
  }
}
