// Checks tables of real size against published counts.
import showdown {
  Card, Combination, Copies, Deal, Deck, Odds, Part, Rules, RulesError, State, Table,
}
import tasks
import ../poker
import ./common/samples { deuces_wild }
import ./common/tools { check }

// How many hands have one strength, and the first of them.
data Class { count: Int = 0, example: List<Card> = [] }

fn main() {
  holdem = showdown.compile(poker.rules(7))
  check("hold'em's size", "{holdem.row_count()} {holdem.byte_count()}", "143595 6700441")
  check(
    "seven cards",
    census(holdem),
    "4824: 41584 224848 3473184 4047644 6180020 6461620 31433400 58627800 23294460",
  )

  check(
    "the odds of seven cards",
    listed(holdem.odds([])),
    "133784560 4824: 0 41584 224848 3473184 4047644 6180020 6461620 31433400 58627800 23294460",
  )

  check(
    "the odds of two decks",
    listed(shoe_of(2).odds([])),
    "21243342120 4837: 3354728 5680000 130020800 920215296 558019136 861289600 1449854720 "
      + "5559181760 8774035200 2981690880",
  )

  eight = shoe_of(8).odds([])
  check(
    "the odds of eight decks",
    "{eight.way_count} {eight.combinations[0].1.count} {eight.combinations[4].1.count}",
    "406615732729440 197076478560 9647776792576",
  )

  five = poker.rules(5)
  check(
    "five cards",
    census(showdown.compile(five)),
    "7462: 40 624 3744 5108 10200 54912 123552 1098240 1302540",
  )

  check(
    "deuces wild",
    census(showdown.compile(deuces_wild())).cut(' ').1 else "",
    "672 2552 31552 12672 14472 62232 355080 95040 1225008 799680",
  )

  check("badugi", census(showdown.compile(badugi())), "1092: 17160 154440 96252 2873")

  hands = [holdem.cards("Ac Ad"), holdem.cards("Kh Ks")]
  outcome = holdem.shares(Deal { hands, board_size: 5 })
  aces = outcome.shares[0]
  check(
    "aces against kings",
    "{outcome.deal_count} {aces.wins} {aces.ties} {aces.fraction}",
    "1712304 1388072 6538 29603/36432",
  )

  unknown = Deal { hands: [hands[0], []], board_size: 5 }
  parts = holdem.shares_by_combination(unknown).players[0].combinations.map(each => each.1)
  check(
    "aces against any hand, by combination",
    "{parts.sum(part => part.deals)} {parts.sum(part => part.wins)} {parts.sum(part => part.ties)}",
    "2097572400 1781508418 11402312",
  )

  var unlike = poker.rules(7)
  unlike.combinations.insert(6, poker.high("unlike run", [Part.run(4)], :different))
  refusal = "{showdown.compile(unlike).row_count()}" catch e { "{e}" }
  check("a run of unlike suits", refusal, "{RulesError.too_large(showdown.default_memory_limit)}")

  check("six cards of 64 suits", "{rows_within_seconds(with_64_suits(poker.rules(6)))}", "30213")

  check("making, with little memory", making_within(holdem, 2 << 20), "too large")
  check("making, with enough memory", making_within(holdem, 32 << 20), "133784560")

  // Each suit has ten straight flushes.
  making = showdown.compile(with_64_suits(five)).odds_of_making([], memory_limit: 32 << 20)
  check("the straight flushes of 64 suits", "{making.combinations[1].1.count}", "640")
}

fn shoe_of(decks: Copies) -> Table {
  var rules = poker.rules(7)
  rules.deck.copies = decks
  showdown.compile(rules)
}

fn listed(odds: Odds) -> Text {
  counts = odds.combinations.map(((_, chance)) => "{chance.count}")
  "{odds.way_count} {odds.strengths.size}: {counts.join(" ")}"
}

// This fails if it takes more than 2.5 times its limit.
fn making_within(table: Table, memory_limit: Size) -> Text {
  tasks.isolated(limits: tasks.Limits { memory: 5 * memory_limit / 2 }, () => {
    "{table.odds_of_making([], [], memory_limit).way_count}" catch RulesError.too_large(_) {
      "too large"
    }
  })
}

// Looks up every hand, and returns the number of strengths, and then how many hands make each
// combination, from the best down.
fn census(table: Table) -> Text {
  var classes = List<Class>(), hand = List<Card>()
  count_hands(table, table.deck(), table.start(), edit hand, edit classes)
  classes.retain(class => class.count > 0)

  var counts = Map<Text, Int>()
  for class in reverse classes {
    name = table.best_selection(class.example)?.combination else "nothing"
    counts.get_or_insert(name, 0) += class.count
  }

  "{classes.size}: {counts.values().map(count => "{count}").join(" ")}"
}

// allow(may-not-terminate): each call deals one more card of a hand.
fn count_hands(
  table: Table,
  undealt: [Card],
  state: State,
  edit hand: List<Card>,
  edit classes: List<Class>,
) {
  for at, card in undealt {
    next = table.add(state, card)
    hand.push(card)
    if next.missing > 0 {
      count_hands(table, undealt[at + 1..], next, edit hand, edit classes)
    } else {
      if next.strength() >= classes.size { classes.grow_to(next.strength() + 1, Class {}) }
      edit class = classes[next.strength()]
      if class.count == 0 { class.example = hand }
      class.count += 1
    }

    _ = hand.pop()
  }
}

// The most cards that share no rank or suit win, and then the lowest.
fn badugi() -> Rules {
  deck = poker.rules(5).deck
  combinations = [4, 3, 2, 1].map(size => Combination {
    name: "{size} cards",
    parts: [Part.singles(size)],
    tie_breakers: [:low(0)],
    suits: :different,
  })

  Rules { deck: Deck { ..deck, ranks: ["A"] + deck.ranks[..12] }, hand_size: 4, combinations }
}

fn with_64_suits(rules: Rules) -> Rules {
  Rules { ..rules, deck: Deck { ..rules.deck, suits: List.filled_by(64, suit => "/{suit}") } }
}

// The limit is about ten times what the work should take.
fn rows_within_seconds(rules: Rules) -> Int {
  tasks.isolated(limits: tasks.Limits { cpu: :total(15s) }, () => {
    showdown.compile(rules).row_count()
  })
}
