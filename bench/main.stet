// Prints the size of some tables, and times compiling, looking up hands and dividing the prize.
import random
import showdown { Card, Deal, Deck, Rules, Table, Wild }
import ../poker

const hand_count = 2_000_000

fn main() {
  usual = poker.rules(7)
  _ = timed_compile("five cards", poker.rules(5))
  holdem = timed_compile("seven cards", usual)
  joker = Deck { ..usual.deck, jokers: ["*"] }
  _ = timed_compile("with a joker", Rules { ..usual, deck: joker, wilds: [Wild { cards: ["*"] }] })
  _ = timed_compile("five suits", Rules {
    ..usual,
    deck: Deck { ..usual.deck, suits: usual.deck.suits + ["x"] },
  })

  _ = timed_compile("eight cards", poker.rules(8))

  time_lookups(holdem)
  time_shares(holdem, ["Ac Ad", "Kh Ks"])
  time_shares(holdem, ["Ac Ad", "Kh Ks", "7c 8c", "2d 2h", "Qs Js", "9d Th"])
  time_shares(holdem, ["Ac Ad", ""])
}

fn timed_compile(title: Str, rules: Rules) -> Table {
  start = Clock.monotonic()
  table = showdown.compile(rules)
  size = "{table.row_count().with_commas()} rows, {table.byte_count().with_commas()} bytes"
  Console.print("{title}: {size}, compiled in {(Clock.monotonic() - start).ms()} ms")
  table
}

fn time_lookups(table: Table) {
  var rng = random.new(1), hands = List<Card>()
  deck = table.deck()
  for _ in 0..hand_count { hands.append(rng.sample(deck, table.hand_size())) }

  time_hands(
    "one at a time",
    () => hands.chunks(table.hand_size()).map(hand => table.strength(hand)),
  )
  time_hands("all at once", () => table.strengths(hands))
}

fn time_hands<E>(title: Str, look_up: fn() -> List<u32> fails E) fails E {
  start = Clock.monotonic()
  total = look_up().sum(strength => Int(strength))
  each = (Clock.monotonic() - start).micros() * 1000 / hand_count
  Console.print("random hands, {title}: {each} ns each, with a total strength of {total}")
}

fn time_shares(table: Table, hands: [Str]) {
  start = Clock.monotonic()
  deal = Deal { hands: hands.map(hand => table.cards(hand)), board_size: 5 }
  outcome = table.shares(deal)
  took = (Clock.monotonic() - start).ms()
  Console.print(
    "{hands}: {outcome.deal_count.with_commas()} deals in {took} ms, and the first hand gets {outcome.shares[0].fraction}"
  )

  again = Clock.monotonic()
  (name, won) = table.shares_by_combination(deal).players[0].combinations[3]
  Console.print(
    "  by combination in {(Clock.monotonic() - again).ms()} ms, with {won.fraction} for a {name}"
  )
}
