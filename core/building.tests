// Compares each way to build a table with a plain reading of the patterns.
import random { Rng }
import ../tests/games { Limits, Pick, Scale }
import ./cards { Card }
import ./multisets { Multisets }
import ./names { Names }
import ./patterns { Pattern, Slot, list_patterns }
import ./rules { Rules }
import ./views { list_views }

pub data Game {
  catalog: Catalog,
  stand_ins: StandIns,
  patterns: List<Pattern>,
  views: List<View>,
  hand_size: Size,
}

pub fn Game.new(rules: Rules, edit budget: Budget) -> Game {
  catalog = Catalog(rules.deck)
  stand_ins = StandIns(rules, catalog, Names(rules.combinations.map(each => copy each.name)))
  patterns = list_patterns(rules, catalog, edit budget)
  views = list_views(patterns, catalog, stand_ins, edit budget)
  Game { catalog, stand_ins, patterns, views, hand_size: rules.hand_size }
}

// How many rows the table has if a card that's one too many makes nothing.
pub fn Game.scarce_row_count(self, left: Budget) -> Int {
  Job { views: @views, catalog: @catalog, stand_ins: @stand_ins, hand_size: @hand_size }.build(
    left
  ).row_count
}

// These two return none if the way doesn't suit the game.
fn Game.by_visiting(self, edit budget: Budget) -> Machine? {
  small = try SmallGame.of(@views, @catalog, @stand_ins, @hand_size)
  small.build(@views, @catalog, @hand_size, edit budget)
}

fn Game.by_ranks_and_flushes(self, edit budget: Budget) -> Machine? {
  like_poker = try PokerGame.of(@views, @catalog, @hand_size, edit budget)
  like_poker.build(@views, @catalog, @hand_size, edit budget)
}

fn Game.fills(self, cards: [Card], slots: [Slot], combination: Int) -> Bool {
  slot = slots.first() else return true
  for at, card in cards {
    if @stand_ins.can_fill(card, slot, combination)
        and @fills(cards[..at] + cards[at + 1..], slots[1..], combination) {
      return true
    }
  }

  false
}

fn Game.plain_strength(self, hand: [Card]) -> u32 {
  @patterns.last_where(pattern => @fills(hand, pattern.slots, pattern.combination))?.strength else 0
}

fn strength_in(table: Machine, hand: [Card]) -> u32 {
  table.add_all(table.start(), hand).strength()
}

// The two tables also have to agree on cards that the deck couldn't deal.
fn Game.compare(self, edit rng: Rng, merged: Machine, quick: Machine) {
  deck = @catalog.all_cards()
  for _ in 0..if deck.size < @hand_size { 0 } else { 10 } {
    hand = rng.sample(deck, @hand_size)
    expect strength_in(merged, hand) == @plain_strength(hand)
    expect strength_in(quick, hand) == strength_in(merged, hand)
    expect quick.strength(hand, _ => {}) == strength_in(merged, hand)
  }

  for _ in 0..200 {
    hand = List.filled_by(@hand_size, _ => @catalog.card_at(rng.below(@catalog.kind_count())))
    expect strength_in(quick, hand) == strength_in(merged, hand)
    expect quick.strength(hand, _ => {}) == strength_in(merged, hand)
  }
}

test "visiting every hand makes the table that merging does" (seed: u32) {
  set_time_limit(120s)
  var rng = random.new(seed), budget = Budget(1 << 30)
  game = Game(games.random_rules(edit rng, Limits { suits: (1, 7) }), edit budget)
  merged = merging.build(game.views, game.catalog, game.hand_size, edit budget)
  quick = game.by_visiting(edit budget) else panic("a made-up game is small")

  expect (quick.row_count, quick.hand_size) == (merged.row_count, game.hand_size)
  game.compare(edit rng, merged, quick)
}

test "following ranks and flushes makes the table that merging does" (seed: u32) {
  set_time_limit(120s)
  compare_flush_game(seed)
}

test "a prospect of many suits has one number, even where two of its tracks are equal" {
  compare_flush_game(1586027571)
}

fn compare_flush_game(seed: u32) {
  var rng = random.new(seed), budget = Budget(1 << 30)
  game = Game(games.random_flush_rules(edit rng, Limits { suits: (1, 7) }), edit budget)
  merged = merging.build(game.views, game.catalog, game.hand_size, edit budget)
  quick = game.by_ranks_and_flushes(edit budget) else return

  // Only the quick table may have a second start. tests/size.tests counts its rows too.
  expect quick.row_count == merged.row_count
    or (quick.suitless is not none and quick.row_count > merged.row_count)

  // That start has at most one row for each unfinished hand of ranks and jokers.
  by_rank = Multisets(quick.place_count, game.hand_size, 0, edit budget)
  expect quick.row_count - merged.row_count
    <= List.filled_by(game.hand_size, size => by_rank.count(size)).sum()
  game.compare(edit rng, merged, quick)
}

test "following only flushes makes the table that merging does" (seed: u32) {
  set_time_limit(120s)
  var rng = random.new(seed), budget = Budget(1 << 30)
  game = Game(games.random_game_of_flushes(edit rng, each(Scale.all)), edit budget)
  by_suit = FlushGame.of(game.views, game.catalog, game.hand_size, edit budget) else return
  merged = merging.build(game.views, game.catalog, game.hand_size, edit budget)
  quick = by_suit.build(game.hand_size, edit budget)
  expect quick.row_count == merged.row_count
  game.compare(edit rng, merged, quick)
}

test "in larger games too, each way to build a table gives the patterns' strengths" (pick: Pick) {
  set_time_limit(120s)
  var (rng, rules) = pick.game(games.larger_scales)
  var budget = Budget(1 << 30)
  game = Game(rules, edit budget)
  merged = merging.build(game.views, game.catalog, game.hand_size, edit budget)
  if game.by_visiting(edit budget) is some(quick) {
    expect quick.row_count == merged.row_count
    game.compare(edit rng, merged, quick)
  }

  if game.by_ranks_and_flushes(edit budget) is some(quick) { game.compare(edit rng, merged, quick) }
}
