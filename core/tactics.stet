// Chooses how to count the last short hand's cards. Every choice gives the same answer, but one may
// take thousands of times as long as another.
//
// Counting by state pays where many sets of cards lead to the same state. That depends on the game
// and on the cards that the hand has, so it's tried on a small part of one made-up deal.
import random { Rng }
import ./cards { Card, Pile }
import ./endings { Endings }
import ./machine { Machine, State }

// Deal each set of cards, use last_hand.stet's `Pairs`, or use endings.stet's `Endings`.
pub type Method = one_by_one | by_pairs | by_state

// A deal that's under way. The board's cards to come are among those that each state is missing.
pub data Situation {
  machine: read Machine,
  strength_count: Size,
  states: [State],
  board_draws: Int,
  piles: [Pile],
  deal_count: Int,
}

// `Pairs` takes four bytes for each two piles, which should fit in the cache.
const max_paired_piles = 512

// With fewer deals, choosing would take longer than it could save.
const least_deals_to_choose = 2000

// These are rough times in nanoseconds. Counts are floats too, since only their rough size matters.
const deal_time = 50.0
const lookup_time = 5.0
const state_lookup_time = 20.0
const paired_card_time = 1.5
const strength_time = 1.0

// A trial takes at most about this part of the time that the deal would without it.
const trial_part = 1.0 / 16.0

// Dealing a set of cards one by one, in every way. Copies of a card count as the same.
data Effort { sets: F64, lookups: F64 }

// The last hand's position in one way to deal the other cards, of which there are about `deals`.
data Sample { state: State, piles: List<Pile>, boards: F64, deals: F64, hand_draws: Int }

pub fn Situation.quickest_method(self, last: Int) -> Method {
  if @deal_count < least_deals_to_choose { return :one_by_one }

  sample = @sample(last)
  (method, time) = sample.quickest_without_states()
  by_state = @time_by_state(sample, time * trial_part) else return method
  if by_state < time { :by_state } else { method }
}

fn Situation.sample(self, last: Int) -> Sample {
  var piles = endings.in_fastest_order(@piles), rng = random.new(0)
  boards = Effort(piles, @board_draws).sets
  state = @machine.add_all(@states[last], draw(edit piles, @board_draws, edit rng))

  var deals = boards, hand_draws = 0
  for player, other in @states {
    size = other.missing - @board_draws
    if player == last or size == 0 { continue }
    deals *= Effort(piles, size).sets
    hand_draws += draw(edit piles, size, edit rng).size
  }

  Sample { state, piles, boards, deals, hand_draws }
}

fn draw(edit piles: List<Pile>, count: Int, edit rng: Rng) -> List<Card> {
  var cards = List<Card>()
  for _ in 0..count {
    at = rng.below(piles.size)
    cards.push(piles[at].card)
    piles[at].left -= 1
    if piles[at].left == 0 { _ = piles.remove(at) }
  }

  cards
}

fn Sample.quickest_without_states(self) -> (Method, F64) {
  lookups = Effort(@piles, @state.missing).lookups
  if @state.missing == 2 and @hand_draws > 0 and @piles.size + @hand_draws <= max_paired_piles {
    each_deal = deal_time + F64(@hand_draws * @piles.size) * paired_card_time
    return (:by_pairs, @boards * lookups * lookup_time + @deals * each_deal)
  }

  (:one_by_one, @deals * (deal_time + lookups * lookup_time))
}

// Counts by state from as many of the piles as there's time for, and supposes that all of them
// would save the same part of the lookups. Returns none if there's no time for any.
fn Situation.time_by_state(self, sample: Sample, trial_time: F64) -> F64? {
  (state, piles) = (sample.state, sample.piles[..])
  most_lookups = (trial_time - F64(@strength_count) * strength_time) / state_lookup_time
  end = List
    .filled_by(piles.size, last => last)
    .partition_point(last => Effort(piles[..=last], state.missing).lookups <= most_lookups)
  part = Effort(piles[..end], state.missing)
  if part.sets == 0.0 { return none }

  var trial = Endings(@machine, @strength_count)
  trial.count(@machine, state, piles[..end], _ => {})
  lookups = Effort(piles, state.missing).lookups * F64(trial.lookup_count) / part.lookups
  sample.deals * (deal_time + lookups * state_lookup_time)
}

// This follows `Endings.count`, as if no two sets led to the same state.
fn Effort.new(piles: [Pile], size: Int) -> Effort {
  // By how many cards they're missing.
  var sets = List.filled(size + 1, 0.0), lookups = 0.0, later = piles.sum(pile => pile.left)
  sets[size] = 1.0
  for pile in piles {
    later -= pile.left
    for missing in 1..=min(size, pile.left + later) {
      for nth in 1..=min(missing, pile.left) {
        lookups += sets[missing]
        if missing - nth <= later { sets[missing - nth] += sets[missing] }
      }
    }
  }

  Effort { sets: sets[0], lookups }
}
