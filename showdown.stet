// Compiles a custom deck's hand rankings into a lookup table.

pub module

import ./core/breakdowns
import ./core/budget { Budget }
import ./core/building { Job }
import ./core/cards { Catalog, Screen, are_from, can_supply }
import ./core/deals
import ./core/errors
import ./core/fractions
import ./core/ledger
import ./core/machine { Machine }
import ./core/names { Names }
import ./core/odds { Drawing }
import ./core/patterns
import ./core/pot
import ./core/rules
import ./core/selections { Selector, is_legal }
import ./core/shares
import ./core/views
import ./core/wilds { StandIns }

pub type Card = cards.Card
pub type Copies = cards.Copies
pub type Deck = cards.Deck

pub type Allowed = rules.Allowed
pub type Arrangement = rules.Arrangement
pub type Combination = rules.Combination
pub type HandSize = rules.HandSize
pub type Part = rules.Part
pub type Rules = rules.Rules
pub type Suits = rules.Suits
pub type TieBreaker = rules.TieBreaker
pub type Wild = rules.Wild

pub type Play = selections.Play
pub type Selection = selections.Selection
pub type State = machine.State
pub type Strength = machine.Strength

pub type Deal = deals.Deal
pub type Fraction = fractions.Fraction
pub type Outcome = shares.Outcome
pub type Share = pot.Share

pub type Breakdown = breakdowns.Breakdown
pub type PlayerWinnings = breakdowns.PlayerWinnings
pub type Winnings = ledger.Winnings

pub type Chance = odds.Chance
pub type Odds = odds.Odds
pub type Overlaps = odds.Overlaps

pub type DealError = errors.DealError
pub type RulesError = errors.RulesError

pub const default_memory_limit: Size = 1 << 30

// How many of a batch's hands one thread takes at a time.
const hands_in_chunk = 256

// A game's compiled rules. Nothing changes it, so any number of threads can read it at once.
pub type Table {
  catalog: Catalog,
  screen: Screen,
  machine: Machine,
  selector: Selector,
  wilds: ProofOnly<List<Wild>>,
}
  claim @screen.deck == @catalog.id
    and @screen.copies == @catalog.copies
    and @machine.is_for(@catalog)
  claim @selector.follows(@wilds, @catalog)

// Fails with `too_large` once its work has taken about `memory_limit` bytes. The finished table is
// only a part of that.
pub fn compile(game: Rules, memory_limit: Size = default_memory_limit) -> Table fails RulesError {
  claim if succeeds {
    result.wilds == game.wilds and result.hand_size() == game.hand_size
  }

  claim if succeeds { result.catalog.lists(game.deck) }
  claim if succeeds { rules.forgets_no_rank(game, result.catalog) }

  var spending = Budget(memory_limit)
  catalog = Catalog(game.deck)
  combinations = Names(game.combinations.map(combination => copy combination.name))
  stand_ins = StandIns(game, catalog, combinations)
  rules.check_run_order(game, catalog)
  ranked = patterns.list_patterns(game, catalog, edit spending)
  all_views = views.list_views(ranked, catalog, stand_ins, edit spending)
  job = Job { views: all_views, catalog, stand_ins, hand_size: game.hand_size }
  table = job.smaller_machine(spending)
  selector = Selector(ranked, combinations.list, catalog, stand_ins)
  Table {
    screen: Screen(catalog),
    catalog,
    machine: table,
    selector,
    wilds: proof_only(game.wilds),
  }
}

// Finds a card by its name, such as "Qh".
pub fn Table.card(self, name: Str) -> Card fails DealError { @catalog.card(name) }

// Finds cards by their names, with spaces between them, as in "Qh Jh".
pub fn Table.cards(self, text: Str) -> List<Card> fails DealError {
  text.words().map(name => @card(name))
}

// The card has to be from this deck, which isn't checked.
pub fn Table.name(self, card: Card) -> Str { @catalog.name(card) }

// Lists the whole deck, with each card as many times as it has copies.
pub fn Table.deck(self) -> List<Card> { @catalog.all_cards() }

pub fn Table.hand_size(self) -> Size { @machine.hand_size }

spec fn Table.can_deal(self, hand: [Card]) -> Bool {
  hand.size == @machine.hand_size
    and are_from(@catalog.id, hand)
    and can_supply(@catalog.copies, hand)
}

// Returns the strength of the best selection from a full hand.
pub inline fn Table.strength(self, hand: [Card]) -> Strength fails DealError {
  claim succeeds == @can_deal(hand)

  if hand.size != @hand_size() { fail :wrong_hand_size(hand.size) }
  @machine.strength(hand, held => @check_supply(held))
}

// Returns the strengths of full hands that follow each other in one list. Their waits for memory
// overlap, so with a large table this is faster than a call for each.
pub fn Table.strengths(self, hands: [Card]) -> List<Strength> fails DealError {
  size = @hand_size()
  var strengths = List.filled(hands.size / size, Strength(0))
  strengths.parallel_chunks(hands_in_chunk, (first, edit chunk) => {
    @write_strengths(hands[first * size..], edit chunk)
  })

  if hands.size % size != 0 { fail :wrong_hand_size(hands.size % size) }
  strengths
}

// Does one thread's part of `strengths`.
inline fn Table.write_strengths(self, hands: [Card], edit strengths: [Strength]) fails DealError {
  require strengths.size * @machine.hand_size <= hands.size

  claim succeeds
    == every number in 0..strengths.size { @can_deal(hands.chunk(number, @machine.hand_size)) }

  @machine.write_strengths(hands, edit strengths, held => @check_supply(held))
}

// Returns the name of the combination that hands of this strength make, or none for strength 0. A
// number that no hand has may get any answer.
pub fn Table.combination(self, strength: Strength) -> Str? {
  claim never panics
  claim if strength == 0 { result is none }

  @selector.name_of(strength)
}

// Returns the cards that give a full hand its strength, or none if it makes no combination.
pub fn Table.best_selection(self, hand: [Card]) -> Selection? fails DealError {
  claim succeeds == @can_deal(hand)
  claim if succeeds and result is some(selection) { is_legal(selection, hand, @wilds, @catalog) }
  claim if succeeds and result is some(selection) {
    @combination(selection.strength) == selection.combination
  }

  strength = @strength(hand)
  if strength == 0 { none } else { @selector.select(@catalog, hand, strength) }
}

inline fn Table.check_supply(self, hand: [Card]) fails DealError {
  claim succeeds == (are_from(@catalog.id, hand) and can_supply(@catalog.copies, hand))

  if not @screen.passes(hand) { @catalog.check_supply(hand) }
}

// Returns the state of a hand that has no cards yet.
pub fn Table.start(self) -> State { @machine.start() }

// Deals a hand one more card, in one lookup. A state doesn't remember its cards, so it's up to the
// caller not to use one more often than the deck has it. Nor does this check that it's from this
// deck.
pub inline fn Table.add(self, state: State, card: Card) -> State {
  require state.missing > 0

  @machine.add(state, card)
}

// Counts the ways to finish a hand, by the combination and by the strength that it ends with. Dead
// cards can't be dealt. It refuses what `shares` would, if this were the only hand.
pub fn Table.odds(self, held: [Card], dead: [Card] = []) -> Odds fails DealError {
  claim succeeds == deals.can_be_counted(odds.alone(held, dead), @catalog, @machine.hand_size)
  claim if succeeds {
    result.way_count == deals.ways_to_finish(odds.alone(held, dead), @catalog, @machine.hand_size)
  }

  claim if succeeds { odds.adds_up(result) and odds.follows(result, @selector) }

  Drawing(held, dead, @catalog, @machine).odds(@machine, @selector)
}

// Counts the ways in which a hand can make each combination, even where it has a better one. It
// refuses what `odds` does. It compiles a table for each combination in turn, and fails with
// `too_large` once its work on one has taken about `memory_limit` bytes.
pub fn Table.odds_of_making(
  self,
  held: [Card],
  dead: [Card] = [],
  memory_limit: Size = default_memory_limit,
) -> Overlaps fails DealError | RulesError {
  claim (fails DealError(_))
    == not deals.can_be_counted(odds.alone(held, dead), @catalog, @machine.hand_size)
  claim if succeeds {
    result.way_count == deals.ways_to_finish(odds.alone(held, dead), @catalog, @machine.hand_size)
  }

  drawing = Drawing(held, dead, @catalog, @machine)
  var combinations = List<(Text, Chance)>()
  for position, name in @selector.combinations {
    var spending = Budget(memory_limit)
    own = @selector.patterns_of(position, edit spending)
    all_views = views.list_views(own, @catalog, @selector.stand_ins, edit spending)
    job = Job {
      views: all_views,
      catalog: @catalog,
      stand_ins: @selector.stand_ins,
      hand_size: @hand_size(),
    }

    table = job.smaller_machine(spending)
    spending.spend(table.byte_count())
    combinations.push((name, drawing.chance_to_make(table, edit spending)))
  }

  Overlaps { way_count: drawing.way_count, combinations }
}

// Returns each player's exact share of the prize, over every way to deal the cards still to come.
pub fn Table.shares(self, deal: Deal) -> Outcome fails DealError {
  shares.play_out(deal, @catalog, @machine, @selector.strength_count())
}

// Splits each player's share, wins and ties by the combination that they end with. It refuses what
// `shares` does.
pub fn Table.shares_by_combination(self, deal: Deal) -> Breakdown fails DealError {
  breakdowns.play_out(deal, @catalog, @machine, @selector)
}

// Says at once how many deals `shares` would count, which bounds how long it would take.
pub fn Table.deal_count(self, deal: Deal) -> Int fails DealError {
  deals.count(deal, @catalog, @machine)
}

// How many rows the lookup table has.
pub fn Table.row_count(self) -> Int { @machine.row_count }

// How many bytes those rows take.
pub fn Table.byte_count(self) -> Int { @machine.byte_count() }
