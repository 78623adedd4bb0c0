// A designer's run that compares variants of a game, and then plays out some hands of hold'em. It
// prints a digest of the answers, which no tuning may change, and logs how long each part took.
import random { Rng }
import showdown {
  Card, Chance, Combination, Deal, Deck, Part, Rules, Suits, Table, TieBreaker, Wild,
}
import ../poker

const hands_each_way = 1_000_000
const selection_count = 100_000
const batch_size = 10_000
const known_deal_count = 60

fn main() {
  var rng = random.new(1)
  for (title, rules) in variants() {
    start = Clock.monotonic()
    table = showdown.compile(rules)
    var times = "{title}: compile {ms_since(start)}"
    Console.print("{title}: {table.row_count()} rows")

    var shoe = Shoe { cards: table.deck(), rng: random.new(rng.next()) }
    timed("singly", edit times, () => look_up_singly(table, edit shoe))
    timed("batches", edit times, () => look_up_in_batches(table, edit shoe))
    timed("by card", edit times, () => look_up_by_card(table, edit shoe))
    timed("selections", edit times, () => select(table, edit shoe))
    timed("known hands", edit times, () => share_among_known(table, edit shoe))
    timed("unknown cards", edit times, () => share_with_unknown(table, edit shoe))
    timed("odds", edit times, () => counts(table.odds([]).combinations))
    timed("making", edit times, () => counts(table.odds_of_making([]).combinations))
    Log.line("{times} ms, and {table.byte_count()} bytes")
  }

  holdem = showdown.compile(poker.rules(7))
  time_showdown(holdem, ["Ac Ad", "Kh Ks"])
  time_showdown(holdem, ["Ac Ad", "Kh Ks", "7c 8c", "2d 2h", "Qs Js", "9d Th"])
  time_showdown(holdem, ["Ac Ad", ""])
}

// The whole board is still to come.
fn time_showdown(table: Table, hands: [Str]) {
  deal = Deal { hands: hands.map(hand => table.cards(hand)), board_size: 5 }
  var times = hands.map(hand => if hand.is_empty() { "unknown" } else { hand }).join(" against ")
  Console.print("{times}: {table.deal_count(deal)} deals")
  timed("shares", edit times, () => "{table.shares(deal).shares.map(share => share.fraction)}")
  timed("by combination", edit times, () => {
    "{table.shares_by_combination(deal).players[0].combinations.map(((_, won)) => won.wins)}"
  })

  Log.line("{times} ms")
}

fn variants() -> List<(Text, Rules)> {
  usual = poker.rules(7)
  short = Deck { ..usual.deck, ranks: usual.deck.ranks[4..] }
  jokers: List<Wild> = [
    Wild { cards: ["red"], suits: :only(["d", "h"]) },
    Wild { cards: ["black"], suits: :only(["c", "s"]) },
  ]

  [
    ("52 cards", usual),
    ("36 cards", Rules { ..usual, deck: short, run_order: ["A"] + short.ranks }),
    ("five suits", Rules { ..usual, deck: Deck { ..usual.deck, suits: usual.deck.suits + ["x"] } }),
    ("deuces wild", Rules { ..usual, wilds: [Wild { cards: ["2c", "2d", "2h", "2s"] }] }),
    (
      "two jokers",
      Rules { ..usual, deck: Deck { ..usual.deck, jokers: ["red", "black"] }, wilds: jokers },
    ),
    ("double deck", double_deck()),
    ("eight cards", poker.rules(8)),
    ("five cards", poker.rules(5)),
  ]
}

fn double_deck() -> Rules {
  ranks: List<Text> = ["2", "3", "4", "5", "6", "7", "J", "Q", "K", "A"]
  one_color = Suits.one_of([["d", "h"], ["c", "s"]])
  Rules {
    deck: Deck { ranks, suits: ["c", "d", "h", "s"], copies: 2 },
    hand_size: 6,
    combinations: [
      then_by_suit("straight flush", [Part.run(5)], :same),
      poker.high("rainbow four", [Part.of_a_kind(4)], :different),
      then_by_suit("color straight", [Part.run(5)], one_color),
      poker.high("four of a kind", [Part.of_a_kind(4)]),
      poker.high("full house", [Part.of_a_kind(3), Part.of_a_kind(2)]),
      then_by_suit("flush", [Part.singles(5)], :same),
      then_by_suit("straight", [Part.run(5)]),
      poker.high("rainbow three", [Part.of_a_kind(3)], :different),
      poker.high("two pair", [Part.sets(2, 2)]),
      poker.high("color pair", [Part.of_a_kind(2)], one_color),
      then_by_suit("pair", [Part.of_a_kind(2)]),
      then_by_suit("high card", [Part.singles(1)]),
    ],
  }
}

fn then_by_suit(name: Str, parts: [Part], suits: Suits = :unrestricted) -> Combination {
  by_rank = poker.high(name, parts, suits)
  Combination { ..by_rank, tie_breakers: by_rank.tie_breakers + [TieBreaker.suit(0)] }
}

fn timed<E>(part: Str, edit times: Text, run: fn() -> Text fails E) fails E {
  start = Clock.monotonic()
  digest = run()
  times.add(", {part} {ms_since(start)}")
  Console.print("  {part}: {digest}")
}

fn ms_since(start: MonotonicTime) -> Text {
  (1000.0 * (Clock.monotonic() - start).float_seconds()).to_fixed(1)
}

type Shoe { cards: List<Card>, rng: Rng }

// Shuffles just the top of the deck, and returns it.
fn Shoe.draw(edit self, count: Int) -> edit [Card] {
  for at in 0..count { @cards.swap(at, at + @rng.below(@cards.size - at)) }
  @cards[..count]
}

fn look_up_singly(table: Table, edit shoe: Shoe) -> Text {
  var total = 0
  for _ in 0..hands_each_way { total += table.strength(shoe.draw(table.hand_size())) }
  "{total}"
}

fn look_up_in_batches(table: Table, edit shoe: Shoe) -> Text {
  var total = 0, hands = List<Card>()
  for _ in 0..hands_each_way / batch_size {
    hands.clear()
    for _ in 0..batch_size { hands.extend(shoe.draw(table.hand_size())) }
    total += table.strengths(hands).sum(strength => Int(strength))
  }

  "{total}"
}

fn look_up_by_card(table: Table, edit shoe: Shoe) -> Text {
  var total = 0
  for _ in 0..hands_each_way {
    var state = table.start()
    for card in shoe.draw(table.hand_size()) { state = table.add(state, card) }
    total += state.strength()
  }

  "{total}"
}

fn select(table: Table, edit shoe: Shoe) -> Text {
  var digest = u64(0)
  for _ in 0..selection_count {
    selection = table.best_selection(shoe.draw(table.hand_size())) else continue
    digest = mixed(digest, selection.combination.size)
    for play in selection.plays {
      digest = mixed(mixed(mixed(digest, play.card.index), play.rank[0]), play.suit[0])
    }
  }

  "{digest}"
}

// Each player holds two cards, and the rest are on the board.
fn share_among_known(table: Table, edit shoe: Shoe) -> Text {
  board_size = table.hand_size() - 2
  var digest = u64(0)
  for number in 0..known_deal_count {
    (players, showing) = (2 + number % 8, number * board_size / known_deal_count)
    deal = shoe.deal(List.filled(players, 2), showing, board_size)
    digest = with_shares(digest, table, deal)
  }

  "{digest}"
}

fn share_with_unknown(table: Table, edit shoe: Shoe) -> Text {
  board_size = table.hand_size() - 2
  deals = [
    shoe.deal([2, 0], board_size - 2, board_size),
    shoe.deal([2, 0, 0], board_size - 1, board_size),
    shoe.deal([board_size, board_size], 0, 0),
  ]

  var digest = u64(0)
  for deal in deals { digest = with_shares(digest, table, deal) }
  "{digest}"
}

fn Shoe.deal(edit self, held: [Int], showing: Int, board_size: Size) -> Deal {
  var cards = copy @draw(held.sum() + showing), hands = List<List<Card>>()
  for count in held { hands.push(cards.split_off(cards.size - count)) }
  Deal { hands, board: cards, board_size }
}

fn with_shares(earlier: u64, table: Table, deal: Deal) -> u64 {
  var digest = earlier
  for share in table.shares(deal).shares {
    digest = mixed(mixed(digest, share.wins), share.ties)
    for byte in "{share.fraction}".bytes { digest = mixed(digest, byte) }
  }

  digest
}

fn counts(chances: [(Text, Chance)]) -> Text { "{chances.map(((_, chance)) => chance.count)}" }

fn mixed(digest: u64, number: Int) -> u64 { digest *% 1_000_003 +% u64(number) }
