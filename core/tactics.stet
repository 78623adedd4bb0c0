// Chooses which short hand to leave until last, and how to count its cards. Every choice gives the
// same answer, but one may take thousands of times as long as another. Seats play no part in it.
//
// Counting by state pays where many sets of cards lead to the same state. That depends on the game
// and on the cards that the hand has, so it's tried on a small part of one made-up deal.
import random { Rng }
import ./cards { Card, Pile }
import ./endings { Endings }
import ./last_hand { Method }
import ./machine { Machine, State }

pub data Tactic { last: Int, method: Method }

// A deal that's under way. The board's cards to come are among those that each state is missing.
pub data Situation {
  machine: read Machine,
  strength_count: Size,
  states: [State],
  board_draws: Int,
  piles: [Pile],
  deal_count: Int,
}

// `Pairs` takes four bytes for each two piles, which should fit in the cache.
const max_paired_piles = 512

// With fewer deals, choosing would take longer than it could save.
const least_deals_to_choose = 2000

// These are rough times in nanoseconds. Counts are floats too, since only their rough size matters.
const deal_time = 50.0
const lookup_time = 5.0
const paired_card_time = 1.5
const strength_time = 1.0

// It's nearer 20, but a trial has fewer sets to count together, and so finds too small a saving.
const state_lookup_time = 14.0

// A trial takes at most about this part of the time that the deal would without it.
const trial_part = 1.0 / 16.0

// Dealing a set of cards one by one, in every way. Copies of a card count as the same.
data Effort { sets: F64, lookups: F64 }

// One way to deal all of the cards but the player `last`'s, of which there are about `deals`.
data Sample { last: Int, state: State, piles: List<Pile>, boards: F64, deals: F64, hand_draws: Int }

data Estimate { tactic: Tactic, time: F64 }

// Returns none if no hand is short.
pub fn Situation.quickest(self) -> Tactic? {
  candidates = @candidates()
  longest = try candidates.first()
  if @deal_count < least_deals_to_choose or @own_draws(longest) == 1 {
    return Tactic { last: longest, method: :one_by_one }
  }

  samples = candidates.map(last => @sample(last))
  plain = try samples.map(sample => sample.without_states()).min_by(each => each.time)
  by_state = samples.map(sample => @by_state(sample, plain.time * trial_part))
  ([plain] + by_state).min_by(each => each.time)?.tactic
}

// Does the same for a caller that needs the last hand's ways to each strength.
pub fn Situation.quickest_by_state(self) -> Tactic? {
  candidates = @candidates()
  if @deal_count < least_deals_to_choose or candidates.size <= 1 {
    return Tactic { last: try candidates.first(), method: :by_state }
  }

  samples = candidates.map(last => @sample(last))
  untried = try samples.map(sample => sample.time_by_state(1.0)).min_by(time => time)
  samples.map(sample => @by_state(sample, untried * trial_part)).min_by(each => each.time)?.tactic
}

fn Situation.own_draws(self, player: Int) -> Int { @states[player].missing - @board_draws }

// Lists the players whose hands are short, from the one that needs the most cards.
fn Situation.short_hands(self) -> List<Int> {
  var players = List.filled_by(@states.size, player => player)
  players.retain(player => @own_draws(player) > 0)
  players.sort_by(player => -@own_draws(player))
  players
}

// No method saves anything on a hand that needs just one card, so that's only last if all do.
fn Situation.candidates(self) -> List<Int> {
  var players = @short_hands()
  players.truncate(max(1, players.count(player => @own_draws(player) > 1)))
  players
}

fn Situation.sample(self, last: Int) -> Sample {
  var piles = endings.in_fastest_order(@piles), rng = random.new(0)
  boards = Effort(piles, @board_draws).sets
  state = @machine.add_all(@states[last], draw(edit piles, @board_draws, edit rng))

  var deals = boards, hand_draws = 0
  for player in @short_hands() {
    if player == last { continue }
    deals *= Effort(piles, @own_draws(player)).sets
    hand_draws += draw(edit piles, @own_draws(player), edit rng).size
  }

  Sample { last, state, piles, boards, deals, hand_draws }
}

fn draw(edit piles: List<Pile>, count: Int, edit rng: Rng) -> List<Card> {
  var cards = List<Card>()
  for _ in 0..count {
    at = rng.below(piles.size)
    cards.push(piles[at].card)
    piles[at].left -= 1
    if piles[at].left == 0 { _ = piles.remove(at) }
  }

  cards
}

fn Sample.lookups(self) -> F64 { Effort(@piles, @state.missing).lookups }

fn Sample.without_states(self) -> Estimate {
  if @state.missing == 2 and @hand_draws > 0 and @piles.size + @hand_draws <= max_paired_piles {
    each_deal = deal_time + F64(@hand_draws * @piles.size) * paired_card_time
    return @estimate(:by_pairs, @boards * @lookups() * lookup_time + @deals * each_deal)
  }

  @estimate(:one_by_one, @deals * (deal_time + @lookups() * lookup_time))
}

// `part` is how much of the lookups is left once the sets that have one state are counted together.
fn Sample.time_by_state(self, part: F64) -> F64 {
  @deals * (deal_time + part * @lookups() * state_lookup_time)
}

fn Sample.estimate(self, method: Method, time: F64) -> Estimate {
  Estimate { tactic: Tactic { last: @last, method }, time }
}

// Counts by state from as many of the piles as there's time for, and supposes that all of them
// would save the same part of the lookups.
fn Situation.by_state(self, sample: Sample, trial_time: F64) -> Estimate {
  (state, piles) = (sample.state, sample.piles[..])
  most_lookups = (trial_time - F64(@strength_count) * strength_time) / state_lookup_time
  end = List
    .filled_by(piles.size, at => at)
    .partition_point(at => Effort(piles[..=at], state.missing).lookups <= most_lookups)
  plainly = Effort(piles[..end], state.missing)
  if plainly.sets == 0.0 { return sample.estimate(:by_state, sample.time_by_state(1.0)) }

  var trial = Endings(@machine, @strength_count)
  trial.count(@machine, state, piles[..end], _ => {})
  sample.estimate(:by_state, sample.time_by_state(F64(trial.lookup_count) / plainly.lookups))
}

// This follows `Endings.count`, as if no two sets led to the same state.
fn Effort.new(piles: [Pile], size: Int) -> Effort {
  // By how many cards they're missing.
  var sets = List.filled(size + 1, 0.0), lookups = 0.0, later = piles.sum(pile => pile.left)
  sets[size] = 1.0
  for pile in piles {
    later -= pile.left
    for missing in 1..=min(size, pile.left + later) {
      for nth in 1..=min(missing, pile.left) {
        lookups += sets[missing]
        if missing - nth <= later { sets[missing - nth] += sets[missing] }
      }
    }
  }

  Effort { sets: sets[0], lookups }
}
