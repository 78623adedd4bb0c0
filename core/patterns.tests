import ./cards { Deck }
import ./rules { TieBreaker }

fn rules_of(parts: [Part], tie_breakers: [TieBreaker], suits: Suits = :unrestricted) -> Rules {
  Rules {
    deck: Deck { ranks: ["1", "2", "3"], suits: ["a", "b", "c"] },
    hand_size: 3,
    combinations: [Combination { name: "it", parts, tie_breakers, suits }],
  }
}

// Writes each pattern as its slots and its strength. A slot that takes any suit is just its rank.
fn listing(rules: Rules, memory_limit: Size = 1_000_000) -> Text {
  var budget = Budget(memory_limit)
  list_patterns(rules, Catalog(rules.deck), edit budget)
    .map(pattern => "{pattern.slots.map(slot => slot_text(slot)).join("")}={pattern.strength}")
    .join(" ")
}

fn slot_text(slot: Slot) -> Text {
  "{slot.rank + 1}{["!", "a", "b", "ab", "c", "ac", "bc", ""][slot.suits]}"
}

test "tie-breakers are tried in order, and what they leave out ties" {
  parts = [Part.of_a_kind(2), Part.singles(1)]
  expect listing(rules_of(parts, [:high(0), :high(1)])) == "112=1 113=2 221=3 223=4 331=5 332=6"
  expect listing(rules_of(parts, [:low(1), :high(0)])) == "113=1 223=2 112=3 332=4 221=5 331=6"
  expect listing(rules_of(parts, [:high(0)])) == "112=1 113=1 221=2 223=2 331=3 332=3"
}

test "an earlier combination beats all of a later one" {
  single = rules_of([Part.singles(1)], [:high(0)])
  pair = Combination { name: "pair", parts: [Part.of_a_kind(2)], tie_breakers: [] }
  rules = Rules { ..single, combinations: [pair] + single.combinations }
  expect listing(rules) == "1=1 2=2 3=3 11=4 22=4 33=4"
}

test "only an unrestricted part repeats a rank" {
  expect listing(rules_of([Part.singles(2)], [:high(0)])) == "21=1 31=2 32=3"
  expect listing(rules_of([Part.any_cards(2)], [:high(0)])) == "11=1 21=2 22=3 31=4 32=5 33=6"

  threes = Part { ..Part.of_a_kind(2), ranks: :only(["3"]) }
  expect listing(rules_of([threes, Part.any_cards(1)], [:high(1)])) == "331=1 332=2 333=3"
}

test "a run follows the run order, and never uses a rank twice" {
  rules = rules_of([Part.run(2)], [:high(0)])
  expect listing(rules) == "21=1 32=2"
  expect listing(Rules { ..rules, run_order: ["3", "1", "2", "3", "3"] }) == "13=1 21=2 32=3"
}

test "rules about suits narrow the slots" {
  pair = Part { ..Part.of_a_kind(2), ranks: :only(["1"]) }
  expect listing(rules_of([pair], [], :same)) == "1a1a=1 1b1b=1 1c1c=1"
  expect listing(rules_of([pair], [], :one_of([["a", "c"], ["b"]]))) == "1ac1ac=1 1b1b=1"
  expect listing(rules_of([pair], [:suit(0)])) == "1a1=1 1b1=2 1c1=3"
  expect listing(rules_of([Part { ..pair, suits: :different }], [:suit(0)], :one_of([["a", "b"]])))
    == "1a1b=1 1b1a=2"
}

test "a combination that makes no sense is refused" {
  expect listing(rules_of([], [])) fails :bad_combination("it", "has no parts")
  expect listing(rules_of([Part.sets(2, 2)], [])) fails :bad_combination(
    "it",
    "has more cards than a hand",
  )
  expect listing(
    rules_of([Part.run(2)], [each(TieBreaker.high(1), :low(1), :suit(1))])
  ) fails :bad_combination("it", "has no part 1 to break ties by")
}

test "a misspelled name is refused" {
  rules = rules_of([Part.run(2)], [])
  expect listing(Rules { ..rules, run_order: ["1", "A"] }) fails :unknown_name("A")
  expect listing(rules_of([Part.run(2)], [], :one_of([["z"]]))) fails :unknown_name("z")
  expect listing(rules_of([Part { rank_count: 1, ranks: :only(["a"]) }], [])) fails :unknown_name(
    "a"
  )
}

test "listing stops at the memory limit" {
  expect listing(rules_of([Part.any_cards(3)], []), 1000) fails :too_large(1000)
}
