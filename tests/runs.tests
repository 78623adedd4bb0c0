// A rank is never kept out of a run just because the run order doesn't list it.
import random
import showdown { Deck, Part, Rules, Table }
import ../poker
import ./games { Limits }
import ./helpers { shown }
import ./model

fn names(text: Str) -> List<Text> { text.words().map(name => copy name) }

fn poker_with_order(run_order: Str) -> Rules {
  Rules { ..poker.rules(5), run_order: names(run_order) }
}

fn verdict(rules: Rules) -> Text {
  _ = showdown.compile(rules) catch e { return "{e}" }
  "compiles"
}

fn lacks(rank: Str) -> Text {
  "the run order lacks the rank \"{rank}\", which a run allows"
}

fn made_by(table: Table, hand: Str) -> Str? { table.combination(table.strength(table.cards(hand))) }

// Counts the straights and the straight flushes of a fresh deck.
fn straights(table: Table) -> (Int, Int) {
  odds = table.odds([])
  (odds.combinations[5].1.count, odds.combinations[1].1.count)
}

test "a rank that's added to poker has to be put in the run order" {
  var rules = poker.rules(5)
  rules.deck.ranks.insert(10, "C")
  expect verdict(rules) == lacks("C")

  rules.run_order = ["A"] + rules.deck.ranks
  table = showdown.compile(rules)
  expect made_by(table, "9c Td Jh Cs Qc") == "straight"
  expect made_by(table, "9c Td Jh Qs Kc") == "high card"
  expect straights(table) == (11_220, 44)
}

test "a rank may be left out of the run order once no run allows it" {
  order = "3 4 5 6 7 8 9 T J Q K A"
  var rules = poker_with_order(order)
  expect verdict(rules) == lacks("2")

  (first, second) = each((1, 5), (5, 1))
  rules.combinations[first].parts[0].ranks = :only(names(order))
  expect verdict(rules) == lacks("2")

  rules.combinations[second].parts[0].ranks = :only(names(order))
  expect straights(showdown.compile(rules)) == (8160, 32)
}

test "a rank that the deck has no card of may be left out of the run order" {
  var rules = poker_with_order("A 2 3 4 5 6 7 J Q K A")
  rules.deck.exceptions =
    names("8 9 T").flat_map(rank => { rules.deck.suits.map(suit => (rank + suit, 0)) })

  table = showdown.compile(rules)
  expect made_by(table, "5c 6d 7h Js Qc") == "straight"
  expect straights(table) == (7140, 28)

  _ = rules.deck.exceptions.pop()
  expect verdict(rules) == lacks("T")
}

test "a run of kickers needs its ranks in the run order too" {
  kickers = Part { ..Part.run(2), is_kickers: true }
  var rules = Rules {
    deck: Deck { ranks: names("1 2 3 4"), suits: ["r", "g"] },
    hand_size: 4,
    combinations: [poker.high("pair", [Part.of_a_kind(2), kickers])],
    run_order: names("1 2 3"),
  }

  expect showdown.compile(rules) fails :not_in_run_order("4")

  rules.combinations[0].parts[1].ranks = :only(names("1 2 3"))
  expect shown(showdown.compile(rules), "1r 1g 4r 3r") == "pair: 1r 1g 3r"
}

test "in any game, a run order is refused just if it forgets a rank, and the lowest is named" (
  seed: u32,
) {
  var rng = random.new(seed)
  for _ in 0..10 {
    var rules = games.random_rules(edit rng, Limits { ranks: (1, 5), suits: (1, 2) })
    rules.deck.exceptions =
      rules.deck.ranks.flat_map(rank => rules.deck.suits.map(suit => (rank + suit, rng.below(2))))
    listed = rng.below(rules.deck.ranks.size + 1)
    rules.run_order = rng.sample(rules.deck.ranks, listed)

    forgotten = model.forgotten_ranks(rules)
    expect verdict(rules) == if forgotten.first() is some(rank) { lacks(rank) } else { "compiles" }
  }
}
