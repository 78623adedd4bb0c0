// Tests rules 6 and 8 of NOTES.md, which say how small a table has to be.
import random
import showdown { Card, Combination, Copies, Deal, Deck, Part, Rules, State, Strength, Table }
import ../core/budget { Budget }
import ../core/building { Game }
import ../poker
import ../test/common/samples
import ../test/common/tools { orders }
import ./games { Pick, Scale }
import ./helpers { each_kind }

// Lists the strength that each sequence of further cards leads to.
fn future(table: Table, state: State, deck: [Card]) -> List<Strength> {
  if state.missing == 0 { return [state.strength()] }
  deck.flat_map(card => future(table, table.add(state, card), deck))
}

// More than five suits can only be moved along.
fn renamed_suits(suits: [Text]) -> List<List<Text>> {
  if suits.size <= 5 { return orders(suits) }
  List.filled_by(suits.size, first => suits[first..] + suits[..first])
}

// Lists each card once, with the suits in this order.
fn cards_in_order(table: Table, deck: Deck, suits: [Text]) -> List<Card> {
  faces = suits.flat_map(suit => deck.ranks.map(rank => rank + suit)) + deck.jokers
  faces.map(name => table.card(name))
}

test "in any game, there's one row for each future, up to renaming the suits" (pick: Pick) {
  set_time_limit(120s)
  var (_, game) = pick.game()
  game.deck.exceptions = []  // A card that's left out has no name to look it up by.
  table = showdown.compile(game)
  decks = renamed_suits(game.deck.suits).map(suits => cards_in_order(table, game.deck, suits))
  if decks.size * decks[0].size.pow(game.hand_size) > 120_000 { return }

  var states: List<State> = [table.start()], future_count = 0
  if showdown.machine_of(table).suitless is some(suitless) { states.push(suitless.first) }
  for _ in 0..game.hand_size {
    futures = states.map(state => decks.map(deck => future(table, state, deck)).sorted()[0])
    future_count += Set.of(futures).size

    // States that have the same future lead to the same futures, so one can stand for the others.
    states = Map
      .of(states, state => (future(table, state, decks[0]), state))
      .values()
      .flat_map(state => decks[0].map(card => table.add(state, card)))
  }

  expect table.row_count() == future_count
}

// The proof of counting by state assumes this, as `Machine.entries_keep_futures`.
test "in any game, states have the same entry just if they have the same future" (pick: Pick) {
  set_time_limit(120s)
  (_, game) = pick.game()
  (table, deck) = (showdown.compile(game), each_kind(game.deck))
  if deck.size.pow(game.hand_size) > 20_000 { return }

  machine = showdown.machine_of(table)
  var states: List<State> = [table.start()]
  for missing in reverse 1..=game.hand_size {
    var futures = Map<u64, List<Strength>>(), twins = List<State>()
    for state in states {
      entry = machine.entry_of(state)
      expect future(table, state, deck) == futures.get_or_insert_by(entry, () => {
        twins.push(machine.state_for(entry, missing))
        future(table, twins[twins.size - 1], deck)
      })
    }

    expect Set.of(futures.values()).size == futures.size
    states = (states + twins).flat_map(state => deck.map(card => table.add(state, card)))
  }
}

fn five_card_poker(ranks: [Text], exceptions: [(Text, Copies)] = []) -> Table {
  deck = Deck { ranks, suits: ["c", "d", "h", "s"], exceptions }
  showdown.compile(Rules { deck, hand_size: 5, combinations: poker.combinations() })
}

test "leaving a card out of the deck doesn't make the table larger" {
  ranks: List<Text> = ["8", "9", "T", "J", "Q", "K", "A"]
  expect five_card_poker(ranks, [("8c", 0)]).byte_count() == five_card_poker(ranks).byte_count()
}

test "a game that ignores suits takes no more room for having them" {
  pairs = poker.high("pair", [Part.of_a_kind(2)])
  deck = Deck { ranks: ["1", "2", "3"], suits: ["a", "b", "c"] }
  table = showdown.compile(Rules { deck, hand_size: 2, combinations: [pairs] })

  // There's a row for no cards and for each rank, of three one-byte entries, and then the padding.
  expect table.row_count() == 4 and table.byte_count() == 4 * 3 + 7
}

test "hands that the deck can't deal don't make a table keep each suit's ranks" {
  set_time_limit(120s)
  table = showdown.compile(Rules {
    ..poker.rules(7),
    combinations: [
      Combination { name: "one suit", parts: [Part.any_cards(3)], suits: :same, tie_breakers: [] },
      poker.high("high card", [Part.singles(1)]),
    ],
  })

  expect table.row_count() <= 240

  three_clubs = table.strength(table.cards("2c 5c 9c Ad Kh Qs Js"))
  expect three_clubs == table.strength(table.cards("2d 3d 4d 5h 6h 7s 8s"))
  expect three_clubs > table.strength(table.cards("Ac Kc Qd Jd 9h 8h 7s"))
  expect table.strength(table.cards("2c 2c 9c Ad Kh Qs Js")) fails :too_many_copies("2c")

  hands = [table.cards("2c 5c"), table.cards("Ad Kh")]
  outcome = table.shares(Deal { hands, board: table.cards("9c 8d 7h 3s"), board_size: 5 })
  expect outcome.deal_count == 44
  expect outcome.shares.map(share => "{share.fraction}") == ["3/4", "1/4"]
}

// Each card that's in the deck gets this many copies.
fn with_copies(take rules: Rules, copies: Copies) -> Rules {
  rules.deck.copies = copies
  rules.deck.exceptions.retain(((_, count)) => count == 0)
  rules
}

test "in any game, a table has no more rows than with a hand's worth of each card" (pick: Pick) {
  set_time_limit(120s)
  var (rng, rules) = pick.game()
  if rng.chance(0.5) { rules.deck.copies = 1 }

  // The lower limits decide which way a table is built, and whether it is at all.
  limit = if rng.chance(0.5) { 1 << 30 } else { 4000 << rng.below(8) }
  plenty = showdown.compile(
    with_copies(copy rules, rules.hand_size + rng.below(3)),
    limit,
  ) catch :too_large(_) {
    return
  }

  expect showdown.compile(rules, limit).row_count() <= plenty.row_count()
}

test "in any game, a table has no more rows than if a card that's one too many made nothing" (
  pick: Pick,
) {
  set_time_limit(120s)
  (_, rules) = pick.game()
  var spending = Budget(showdown.default_memory_limit)
  game = Game(rules, edit spending)
  expect showdown.compile(rules).row_count() <= game.scarce_row_count(spending)
}

test "a game of only flushes compiles wherever it would with any one card as a last combination" (
  seed: u32,
) {
  set_time_limit(120s)
  var rng = random.new(seed)
  rules = games.random_game_of_flushes(edit rng, each(Scale.all))
  padded = samples.padded(rules)

  // This is about the least memory in which that compiles.
  var limit = 4000
  while (showdown.compile(padded, limit).row_count() catch :too_large(_) { 0 }) == 0 {
    limit += limit / 2
  }

  (table, other) = (showdown.compile(rules, limit), showdown.compile(padded, limit))
  expect table.row_count() <= other.row_count()
  for _ in 0..if table.deck().size < rules.hand_size { 0 } else { 20 } {
    hand = rng.sample(table.deck(), rules.hand_size)
    expect table.strength(hand) == max(Int(other.strength(hand)) - 1, 0)
  }
}
