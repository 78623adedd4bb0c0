import random { Rng }
import showdown { Card, Chance, DealError, Deck, Part, Rules, RulesError, Strength, Table, Wild }
import ../poker
import ../test/common/random_deals { DealLimits, random_deal }
import ../test/common/samples { pairs_only, with_joker }
import ./dealers { full_hands }
import ./games { Pick }
import ./helpers { names_of, nat }
import ./model

fn counts(chances: [(Text, Chance)]) -> List<Int> { chances.map(((_, chance)) => chance.count) }

// This has two pair above three of a kind.
fn swapped(take rules: Rules) -> Rules {
  rules.combinations.swap(6, 7)
  rules
}

test "five-card poker has the well-known odds" {
  table = showdown.compile(poker.rules(5))
  odds = table.odds([])
  expect (odds.way_count, odds.strengths.size, odds.nothing.count) == (2_598_960, 7462, 0)
  expect odds.combinations.map(each => each.0) == poker.combinations().map(each => each.name)
  expect counts(odds.combinations)
    == [0, 40, 624, 3744, 5108, 10_200, 54_912, 123_552, 1_098_240, 1_302_540]
  expect "{odds.combinations[8].1.fraction} {odds.nothing.fraction}" == "352/833 0"
  expect odds.nothing.fraction.to_float() == 0.0

  (strongest, ways) = odds.strengths[0]
  expect ways == 4 and table.combination(strongest) == "straight flush"

  full = table.odds(table.cards("Kc Kd 9h 4s 2c"))
  expect full.way_count == 1 and counts(full.combinations) == [0, 0, 0, 0, 0, 0, 0, 0, 1, 0]
}

test "with a joker, the higher of two pair and three of a kind is the commoner" {
  rules = with_joker(poker.rules(5))
  odds = showdown.compile(rules).odds([])
  expect odds.way_count == 2_869_685
  expect counts(odds.combinations)
    == [13, 204, 3120, 6552, 7804, 20_532, 137_280, 123_552, 1_268_088, 1_302_540]
  expect counts(showdown.compile(swapped(rules)).odds([]).combinations)[6..8] == [205_920, 54_912]
}

test "the ways to make each combination don't depend on their order" {
  rules = with_joker(poker.rules(5))
  making = showdown.compile(rules).odds_of_making([])
  expect making.way_count == 2_869_685
  expect counts(making.combinations)
    == [13, 204, 3133, 9048, 8008, 20_736, 146_965, 214_968, 1_551_797, 2_869_685]

  var others = showdown.compile(swapped(rules)).odds_of_making([]).combinations
  others.swap(6, 7)
  expect others == making.combinations
}

test "held and dead cards aren't dealt" {
  table = showdown.compile(poker.rules(7))
  (held, dead) = (table.cards("Ah Kh Qh 7h 2c"), table.cards("Jh Ac"))
  odds = table.odds(held, dead)
  expect odds.way_count == 990
  expect counts(odds.combinations) == [0, 0, 0, 0, 324, 9, 11, 67, 336, 243]
  expect counts(table.odds_of_making(held, dead).combinations)
    == [0, 0, 0, 0, 324, 12, 13, 78, 570, 990]
}

test "a wild card keeps to its combinations" {
  fills: List<Text> = ["straight flush", "flush", "straight"]
  wild = Wild { cards: ["*"], combinations: :only(fills) }
  table = showdown.compile(with_joker(poker.rules(5), [wild]))
  held = table.cards("Ac Ad Ah *")
  odds = table.odds(held)
  expect odds.way_count == 49 and counts(odds.combinations) == [0, 0, 1, 0, 0, 0, 48, 0, 0, 0]
  expect counts(table.odds_of_making(held).combinations) == [0, 0, 1, 0, 0, 0, 49, 0, 49, 49]
}

test "hands that make nothing are counted apart, whatever a combination is called" {
  var rules = pairs_only()
  rules.combinations[0].name = each("pair", "nothing", "")
  odds = showdown.compile(rules).odds([])
  expect (odds.way_count, counts(odds.combinations), odds.nothing.count) == (21, [3], 18)
  expect odds.strengths == [(3, 1), (2, 1), (1, 1), (0, 18)]
}

fn expect_refused(table: Table, held: [Card], dead: [Card], reason: DealError) {
  expect table.odds(held, dead) fails reason

  // The cards are refused first, however little memory there is.
  for limit in [showdown.default_memory_limit, 0] {
    expect table.odds_of_making(held, dead, limit) fails DealError(found) and found == reason
  }
}

test "odds of either kind are refused where shares would be" {
  table = showdown.compile(poker.rules(5))
  usual = poker.rules(5).deck
  short = Rules { deck: Deck { ..usual, ranks: usual.ranks[4..] }, hand_size: 1, combinations: [] }
  (ace, stranger) = (table.cards("Ac"), showdown.compile(short).cards("Ac"))
  expect_refused(table, table.deck()[..6], [], :wrong_hand_size(6))
  expect_refused(table, ace, ace, :too_many_copies("Ac"))
  expect_refused(table, [], stranger, :from_another_deck)
  expect_refused(table, [], table.deck()[..48], :too_few_cards)

  shoe = showdown.compile(Rules { ..poker.rules(7), deck: Deck { ..usual, copies: 20 } })
  expect_refused(shoe, [], [], :too_many_deals)
}

test "the ways to make each combination are refused if they'd take too much memory" {
  table = showdown.compile(poker.rules(5))
  expect table.odds_of_making([], memory_limit: 100_000) fails RulesError.too_large(100_000)
}

test "counting the ways to make a combination takes from the same memory as its table" {
  suited_run = poker.high("suited run", [Part.run(2)], :same)
  table =
    showdown.compile(Rules { deck: poker.rules(5).deck, hand_size: 5, combinations: [suited_run] })
  making = table.odds_of_making([], memory_limit: 16 << 20)
  expect (making.way_count, counts(making.combinations)) == (2_598_960, [840_852])

  // This is enough for the table alone.
  expect table.odds_of_making([], memory_limit: 7_000_000) fails RulesError.too_large(7_000_000)
}

// A hand that's under way, and each way to finish it.
data Draw { held: List<Card>, dead: List<Card>, hands: List<List<Card>> }

// Returns none if the deck has too few cards for a hand.
fn random_draw(edit rng: Rng, table: Table) -> Draw? {
  (deal, undealt) = try random_deal(edit rng, table, DealLimits {
    players: (1, 1),
    board_size: (0, 0),
    spare_cards: (0, 0),
    take_backs: (0, 39),
    board_weight: 0,
    dead_weight: 3,
    most_ways: 500,
  })

  held = deal.hands[0]
  Draw { held, dead: deal.dead, hands: full_hands(held, undealt, table.hand_size()) }
}

fn expect_chance(chance: Chance, count: Int, way_count: Int) {
  common = count.gcd(way_count)
  expect chance.count == count
  expect chance.fraction.numerator == nat(count / common)
  expect chance.fraction.denominator == nat(way_count / common)
}

test "in any game, each way to finish counts once, as the combination that's shown" (pick: Pick) {
  set_time_limit(120s)
  var (rng, rules) = pick.game()
  table = showdown.compile(rules)
  Draw { held, dead, hands } = random_draw(edit rng, table) else return
  odds = table.odds(held, dead)
  expect odds.way_count == hands.size and odds.combinations.size == rules.combinations.size

  shown = hands.map(hand => table.best_selection(hand)?.combination)
  expect_chance(odds.nothing, shown.count(name => name is none), hands.size)
  for at, (name, chance) in odds.combinations {
    expect name == rules.combinations[at].name
    expect_chance(chance, shown.count(other => other == name), hands.size)
  }

  var by_strength = Map<Strength, Int>()
  for hand in hands { by_strength.increment(table.strength(hand)) }
  expect odds.strengths == by_strength.into_list().sorted().reversed()
}

test "in any game, a combination can be made in the ways that it would get if it were first" (
  pick: Pick,
) {
  set_time_limit(120s)
  var (rng, rules) = pick.game()
  table = showdown.compile(rules)
  Draw { held, dead, .. } = random_draw(edit rng, table) else return
  making = table.odds_of_making(held, dead)
  expect making.combinations.size == rules.combinations.size

  at = rng.below(rules.combinations.size)
  var moved = copy rules
  moved.combinations.swap(0, at)
  first = showdown.compile(moved).odds(held, dead)
  expect (making.way_count, making.combinations[at]) == (first.way_count, first.combinations[0])
}

test "in any small game, the hands that can make a combination are the model's" (seed: u32) {
  set_time_limit(120s)
  var rng = random.new(seed)
  rules = games.random_game(edit rng, :small, false)
  table = showdown.compile(rules)
  Draw { held, dead, hands } = random_draw(edit rng, table) else return
  if hands.size > 60 { return }

  names = hands.map(hand => names_of(table, hand))
  for at, (_, chance) in table.odds_of_making(held, dead).combinations {
    alone = Rules { ..rules, combinations: [rules.combinations[at]] }
    expect_chance(
      chance,
      names.count(hand => not model.best_value(alone, hand).is_empty()),
      hands.size,
    )
  }
}
