import random { Rng }
import showdown { Card, Combination, Rules, Selection, State, Strength, Table }
import ../test/common/tools { state_after }
import ./games { Pick }
import ./helpers { names_of }
import ./model { Face, Play, Value }

test "in any game, hands compare as their best selections do" (pick: Pick) {
  set_time_limit(120s)  // The model is slow on a hand of wild cards.
  var (rng, rules, table) = pick.playable_game() else return
  var seen = List<(Strength, Value)>()
  for _ in 0..12 {
    hand = rng.sample(table.deck(), rules.hand_size)
    (strength, value) = (table.strength(hand), model.best_value(rules, names_of(table, hand)))
    expect (strength == 0) == value.is_empty()
    expect table.combination(strength)
      == value.first().map(top => rules.combinations[-top].name[..])
    for (other_strength, other_value) in seen {
      expect (strength < other_strength) == (value < other_value)
      expect (strength == other_strength) == (value == other_value)
    }

    seen.push((strength, value))
  }
}

test "in any game, the order of a hand's cards doesn't matter" (pick: Pick) {
  set_time_limit(120s)
  var (rng, _, table) = pick.playable_game() else return
  for _ in 0..20 {
    var hand = rng.sample(table.deck(), table.hand_size())
    strength = table.strength(hand)
    for _ in 0..6 {
      rng.shuffle(edit hand)
      expect table.strength(hand) == strength
      expect state_after(table, hand).strength() == strength
    }
  }
}

test "looking up many hands at once gives each its own strength" (pick: Pick, count: u8) {
  set_time_limit(120s)
  var (rng, _, table) = pick.playable_game() else return
  var hands = List<List<Card>>()
  for _ in 0..count { hands.push(rng.sample(table.deck(), table.hand_size())) }
  expect table.strengths(hands.join([])) == hands.map(hand => table.strength(hand))
}

fn plays_of(table: Table, selection: Selection) -> List<Play> {
  selection.plays.map(play => Play {
    card: table.name(play.card),
    face: Face { rank: play.rank, suit: play.suit },
  })
}

fn combination_of(rules: Rules, selection: Selection) -> Combination {
  rules.combinations.first_where(each => each.name == selection.combination)
    else panic("the combination is one of the game's")
}

fn expect_best_and_legal(rules: Rules, edit rng: Rng) {
  table = showdown.compile(rules)
  if table.deck().size < rules.hand_size { return }

  for _ in 0..6 {
    hand = rng.sample(table.deck(), rules.hand_size)
    best = model.best_value(rules, names_of(table, hand))
    expect table.best_selection(hand.reversed()) == table.best_selection(hand)
    selection = table.best_selection(hand) else {
      expect best.is_empty()
      continue
    }

    combination = combination_of(rules, selection)
    faces = selection.plays.map(play => Face { rank: play.rank, suit: play.suit })
    expect model.value_of(rules, combination, faces) == best
    expect selection.strength == table.strength(hand)
    for at, play in selection.plays {
      expect model.faces_of(rules, combination, table.name(play.card)).has(faces[at])
      expect selection.plays.count(each => each.card == play.card)
        <= hand.count(card => card == play.card)
    }
  }
}

test "in any game, the cards that are shown are a best legal selection" (pick: Pick) {
  set_time_limit(120s)  // The model is slow on a hand of wild cards.
  var (rng, rules) = pick.game()
  expect_best_and_legal(rules, edit rng)
}

test "with many wild cards, those that are shown are a best legal selection" (seed: u32) {
  set_time_limit(120s)
  var rng = random.new(seed)
  expect_best_and_legal(games.random_wild_game(edit rng), edit rng)
}

fn expect_tidiest(rules: Rules, edit rng: Rng) {
  table = showdown.compile(rules)
  if table.deck().size < rules.hand_size { return }

  for _ in 0..12 {
    hand = rng.sample(table.deck(), rules.hand_size)
    selection = table.best_selection(hand) else continue
    expect table.best_selection(rng.sample(hand, hand.size)) == selection

    // No other combination could be as strong, so the model needn't try them.
    combination = combination_of(rules, selection)
    expect not model.has_tidier(
      rules,
      combination,
      names_of(table, hand),
      plays_of(table, selection),
    )
  }
}

test "in any game, no best selection is tidier than the one that's shown" (pick: Pick) {
  set_time_limit(120s)  // The model is slow on a hand of wild cards.
  var (rng, rules) = pick.game()
  expect_tidiest(rules, edit rng)
}

test "with many wild cards, no best selection is tidier than the one that's shown" (seed: u32) {
  set_time_limit(120s)
  var rng = random.new(seed)
  for _ in 0..4 { expect_tidiest(games.random_wild_game(edit rng), edit rng) }
}

test "with cards left out of the deck, the selection that's shown is a best one, and the tidiest" (
  seed: u32,
) {
  set_time_limit(120s)
  var rng = random.new(seed)
  for _ in 0..4 {
    drawn = games.random_wild_game(edit rng)
    rules = games.with_gaps(edit rng, drawn)
    expect_tidiest(rules, edit rng)
    expect_best_and_legal(rules, edit rng)
  }
}

// Deals every sequence of cards, and keeps the strength of each hand by its sorted cards.
fn deal_every_order(
  table: Table,
  kinds: [Card],
  state: State,
  dealt: [u16],
  edit seen: Map<List<u16>, Strength>,
) {
  if state.missing == 0 {
    expect seen.get_or_insert(dealt.sorted(), state.strength()) == state.strength()
    return
  }

  for card in kinds {
    deal_every_order(table, kinds, table.add(state, card), dealt + [card.index], edit seen)
  }
}

test "in a game that has few hands, every order of every hand is as strong" (pick: Pick) {
  set_time_limit(120s)
  (_, rules) = pick.game()
  table = showdown.compile(rules)
  var kinds = table.deck(), seen = Map<List<u16>, Strength>()
  kinds.dedup()
  if kinds.size.pow(table.hand_size()) > 20_000 { return }

  deal_every_order(table, kinds, table.start(), [], edit seen)
}
