// The finished table: a state machine that takes one lookup for each card.
//
// Nearly all of a lookup's time is spent waiting for memory, so the table is packed tightly, as
// rows.stet describes. Two small tables say how to rename a card's suit and unpack an entry.
part proofs/machine

import ./cards {
  Card, Catalog, Copies, DeckId, Pile, are_from, bit_of, can_supply, lane_count, marks_fewer,
}
import ./renamings { Renaming, max_renamings }
import ./rows { Encoding, Entry, Shape }
import ./rules { HandSize }
import ./suitless { SuitCounter, SuitCounts, any_suit_matters, suits_that_matter }

// The higher strength wins, and equal ones tie. A hand that makes no combination has 0.
pub type Strength = u32

// A hand that has been partly dealt.
pub type State {
  // Its high bits may hold the start of the next entry in the table.
  entry: Entry,
  // Numbers the entry's pose among those of all levels. Once no cards are missing, it's the hand's
  // strength.
  pose: Int where 0 <= it < 1 << 33,
  // Takes the deck's suits to those of the row that the entry was in.
  renaming: Renaming,
  pub readonly missing: Size,
}

// How to look up a card of one lane, from a state in one pose. The ranges keep overflow checks out
// of a lookup.
pub data Step {
  // The state's entry has a record's number, under this shift and mask. The card's entry is at
  // `start + number * stride + place * width`.
  start: Int where -(1 << 32) < it < 1 << 56 = 0,
  stride: u32 where it < 1 << 30 = 0,
  mask: u32 = 0,
  shift: u8 where it < 64 = 0,
  width: u8,
  renaming: Renaming,
  // The next state's pose is `next_pose + (entry & next_mask)`.
  next_pose: u32,
  next_mask: u32,
}

// For one renaming: where each lane's steps start, and what each further renaming makes of it.
data Frame { steps: [u32; lane_count], next: [Renaming; max_renamings] }

// How the entries for one level's states are written, and where their poses' numbers start.
pub data Format { encoding: Encoding, wide_pose: u32, narrow_pose: u32 }

pub type Machine {
  entries: List<u8>,
  steps: List<Step>,
  frames: [Frame; max_renamings],
  // For the states that are missing one card, then two, and so on.
  formats: List<Format>,
  pub readonly place_count: Int where 1 <= it <= 1 << 16,
  first: State,
  pub readonly suitless: Suitless? = none,
  pub readonly hand_size: HandSize,
  pub readonly row_count: Size,
}
  claim @first.missing == @hand_size
  claim if @suitless is some(suitless) { suitless.hand_size == @hand_size }

// The start for hands whose suits don't matter. Every state after it has one pose for its level, so
// `hops` can have the step ready for each card at each position in a hand.
pub type Suitless {
  pub readonly first: State,
  pub readonly counter: SuitCounter,
  hops: List<Hop>,
  deck: DeckId,
  left_out: u64,
  strength_mask: u32,
  copies: ProofOnly<List<Copies>>,
  hand_size: ProofOnly<HandSize>,
}
  claim marks_fewer(@left_out, @copies, 1)
  claim @hops.size == @copies.size * @hand_size and has_card_bits(@hops, @hand_size)

spec fn has_card_bits(hops: [Hop], hand_size: HandSize) -> Bool {
  every at, hop in hops { hop.card_bit == u64(1) << (at / hand_size % 64) }
}

// Whether the table's quick check of a hand is for this deck.
pub spec fn Machine.is_for(self, catalog: Catalog) -> Bool {
  if @suitless is some(suitless) {
    suitless.deck == catalog.id and suitless.copies == catalog.copies
  } else {
    true
  }
}

// It also has what the card adds to a Glance, so that a hand takes just one pass.
pub data Hop {
  card_bit: u64,
  suit_counts: SuitCounts,
  start: Size,
  mask: u32,
  // These share a field to keep a Hop to 32 bytes. A suitless record is at most a block.
  stride_and_shift: u32,
}

// What a hand would be worth without its suits.
pub data Glance { strength: Strength, suit_counts: SuitCounts, needs_check: Bool }

const batch_size = 64

// Sorting a hand only pays if it fits in one vector, and the table doesn't fit in the cache.
const max_sorted_cards = 8
const cached_bytes = 4 << 20

internal fn state_of(entry: Entry, pose: u32, missing: Size) -> State {
  State { entry, pose, renaming: 0, missing }
}

// `steps` has a list for each lane.
pub fn Machine.new(
  shape: Shape,
  take entries: List<u8>,
  steps: [List<Step>],
  take formats: List<Format>,
  first: State,
  row_count: Size,
) -> Machine {
  renamings = shape.renamings

  // A suit that this deck doesn't have is left pointing past the steps, so that its cards panic.
  var frames =
    [Frame { steps: [u32.max_value(); lane_count], next: [0; max_renamings] }; max_renamings]
  for renaming in 0..u8(renamings.count) {
    edit frame = frames[renaming]
    frame.steps[0] = 0
    for suit in 0..renamings.suit_count {
      frame.steps[suit + 1] = u32((renamings.image(renaming, suit) + 1) * steps[0].size)
    }

    for next in 0..u8(renamings.count) { frame.next[next] = renamings.then(renaming, next) }
  }

  Machine {
    entries,
    steps: steps.flatten(),
    frames,
    formats,
    place_count: shape.row_size(1),
    first,
    hand_size: first.missing,
    row_count,
  }
}

internal fn Machine.set_suitless_start(
  edit self,
  catalog: Catalog,
  first: State,
  take counter: SuitCounter,
) {
  require counter.by_card.size == catalog.kind_count()

  claim @is_for(catalog) and @hand_size == old @hand_size

  var poses: List<Int> = [first.pose]
  for dealt in 1..@hand_size { poses.push(@steps[poses[dealt - 1]].next_pose) }

  var hops = List<Hop>()
  for index, suit_counts in counter.by_card {
    invariant hops.size == index * @hand_size and has_card_bits(hops, @hand_size)

    card = catalog.card_at(index)
    for dealt, pose in poses {
      invariant hops.size == index * @hand_size + dealt and has_card_bits(hops, @hand_size)

      step = @steps[pose + @frames[0].steps[card.lane]]
      start = step.start + Int(card.place) * step.width
      stride_and_shift = (step.stride << 8) | step.shift
      hops.push(Hop {
        card_bit: bit_of(card),
        suit_counts,
        start,
        mask: step.mask,
        stride_and_shift,
      })
    }
  }

  @suitless = Suitless {
    first,
    counter,
    hops,
    deck: catalog.id,
    left_out: catalog.bits_of_fewer(1),
    strength_mask: @steps[0].next_mask,  // The first step is for the last card.
    copies: proof_only(catalog.copies),
    hand_size: proof_only(@hand_size),
  }
}

pub fn Machine.byte_count(self) -> Int { @entries.size }

pub inline fn Machine.start(self) -> State { @first }

pub inline fn Machine.add(self, state: State, card: Card) -> State {
  require state.missing > 0

  claim result == @after(state, card) and result.missing == state.missing - 1

  step = @step_for(state, card)
  entry = @entries.load_le64(@locate(step, state.entry, card))
  State {
    entry,
    pose: Int(step.next_pose) + (u32.wrap(entry) & step.next_mask),
    renaming: @frames[state.renaming].next[step.renaming],
    missing: state.missing - 1,
  }
}

// What `add` returns, which depends on just one entry. Unlike `add` it can't panic, so proofs can
// use it to name a state that the code never reaches.
pub spec fn Machine.after(self, state: State, card: Card) -> State {
  opaque

  frame = @frames[state.renaming]
  step = @steps.get(state.pose + frame.steps[card.lane]) else return state
  number = u32.wrap(state.entry >> step.shift) & step.mask
  at = step.start + card.place * step.width + number * step.stride
  if state.missing == 0 or at < 0 or at + 8 > @entries.size { return state }

  entry = @entries.load_le64(at)
  State {
    entry,
    pose: step.next_pose + (u32.wrap(entry) & step.next_mask),
    renaming: frame.next[step.renaming],
    missing: state.missing - 1,
  }
}

// Two unfinished hands of one size get the same entry exactly when they have the same future. Their
// states may still differ, since a state also remembers some of the way to it.
pub inline fn Machine.entry_of(self, state: State) -> Entry {
  require state.missing > 0

  claim result == @entry_at(state)

  Format { encoding, narrow_pose, .. } = @formats[state.missing - 1]
  is_narrow = state.pose == narrow_pose
  entry = state.entry & (u64.max_value() >> (64 - 8 * encoding.width(is_narrow)))
  if is_narrow { entry << encoding.pose_bits } else { encoding.renamed(entry, state.renaming) }
}

// Returns a state that has the future which `entry_of` gave this entry for.
pub inline fn Machine.state_for(self, entry: Entry, missing: Size) -> State {
  claim result == @state_at(entry, missing) and result.missing == missing

  Format { encoding, wide_pose, .. } = @formats[missing - 1]
  state_of(entry, wide_pose + (u32.wrap(entry) & ((u32(1) << encoding.pose_bits) - 1)), missing)
}

// What `entry_of` and `state_for` return. Like `after`, these can't panic.
pub spec fn Machine.entry_at(self, state: State) -> Int {
  opaque

  Format { encoding, narrow_pose, .. } = @formats.get(state.missing - 1) else return 0
  width = encoding.width(state.pose == narrow_pose)
  if width < 1 or width > 8 { return 0 }

  entry = state.entry & (u64.max_value() >> (64 - 8 * width))
  if state.pose == narrow_pose { return entry << encoding.pose_bits }

  pose = entry & ((u64(1) << encoding.pose_bits) - 1)
  renamed = encoding.renamed_poses.get((state.renaming << encoding.pose_bits) + pose) else return 0
  entry ^ pose ^ renamed
}

pub spec fn Machine.state_at(self, entry: Int, missing: Int) -> State {
  opaque

  Format { encoding, wide_pose, .. } = @formats.get(missing - 1) else return @first
  pose = wide_pose + (u32.wrap(entry) & ((u32(1) << encoding.pose_bits) - 1))
  State { entry: u64.wrap(entry), pose, renaming: 0, missing }
}

// Whether any `missing` cards from these piles, even repeats, give the two states one strength.
pub spec fn Machine.have_one_future(self, a: State, b: State, missing: Int, piles: [Pile]) -> Bool {
  decreases missing

  if missing <= 0 { return a.final_strength() == b.final_strength() }
  every pile in piles {
    @have_one_future(@after(a, pile.card), @after(b, pile.card), missing - 1, piles)
  }
}

// Whether a state has the future of the one for its entry, and the same goes for each state that
// either leads to. That isn't proved of a compiled table, but tests/size.tests tests it.
pub spec fn Machine.entries_keep_futures(self, state: State, missing: Int, piles: [Pile]) -> Bool {
  decreases missing

  if missing <= 0 { return true }
  twin = @state_at(@entry_at(state), missing)
  @have_one_future(state, twin, missing, piles) and every pile in piles {
    @entries_keep_futures(@after(state, pile.card), missing - 1, piles)
      and @entries_keep_futures(@after(twin, pile.card), missing - 1, piles)
  }
}

internal spec fn State.final_strength(self) -> Int { @pose }

pub spec fn Machine.strength_with(self, state: State, card: Card) -> Int {
  @after(state, card).final_strength()
}

inline fn Machine.step_for(self, state: State, card: Card) -> read Step {
  @steps[state.pose + @frames[state.renaming].steps[card.lane]]
}

// Returns where a card's entry starts.
inline fn Machine.locate(self, step: Step, entry: Entry, card: Card) -> Int {
  require card.place < @place_count

  number = u32.wrap(entry >> step.shift) & step.mask
  step.start + Int(card.place) * step.width + Int(number) * step.stride
}

pub inline fn Machine.add_all(self, state: State, cards: [Card]) -> State {
  claim result == @after_all(state, cards)

  var next = state
  for card in cards { next = @add(next, card) }

  next
}

pub spec fn Machine.after_all(self, state: State, cards: [Card]) -> State {
  card = cards.last() else return state
  @after(@after_all(state, cards[..cards.size - 1]), card)
}

// The positions in a hand of the cards that have been dealt, in the order that they were.
spec data Order { positions: List<Int> }

spec fn Order.has_no_repeats(self, hand_size: Int) -> Bool {
  every at, position in @positions {
    0 <= position < hand_size and every earlier in 0..at { @positions[earlier] != position }
  }
}

spec fn Machine.after_order(self, hand: [Card], positions: [Int]) -> State {
  position = positions.last() else return @first
  card = hand.get(position) else return @first
  @after(@after_order(hand, positions[..positions.size - 1]), card)
}

// Whether dealing each of the hand's cards just once gives this strength, in some order.
spec fn Machine.gives(self, hand: [Card], strength: Strength) -> Bool {
  any order: Order {
    order.positions.size == hand.size
      and order.has_no_repeats(hand.size)
      and @after_order(hand, order.positions).final_strength() == strength
  }
}

// The hand has to be full. `check` is called on it, unless the deck plainly has all of its cards.
pub inline fn Machine.strength<E>(self, hand: [Card], check: fn([Card]) fails E) -> Strength
    fails E {
  suitless = @suitless else {
    check(hand)
    return if hand.size <= max_sorted_cards and @entries.size > cached_bytes {
      @sorted_strength(hand)
    } else {
      @add_all(@first, hand).strength()
    }
  }

  glance = @glance(suitless, hand)
  if glance.needs_check { check(hand) }
  if any_suit_matters(glance.suit_counts) {
    @suited_strength(suitless.counter, hand, glance.suit_counts)
  } else {
    glance.strength
  }
}

inline fn Machine.glance(self, suitless: Suitless, hand: [Card]) -> Glance {
  claim if hand.size == suitless.hand_size and not result.needs_check {
    are_from(suitless.deck, hand) and can_supply(suitless.copies, hand)
  }

  var entry = suitless.first.entry, suit_counts = suitless.counter.empty
  var seen = suitless.left_out, repeats = u64(0)
  size = u8(hand.size)
  for dealt, card in hand {
    invariant marks_fewer(seen, suitless.copies, 1)
    invariant if hand.size == suitless.hand_size {
      every earlier in hand[..dealt] { has_bit(seen, earlier.index % 64) }
    }

    invariant if hand.size == suitless.hand_size and repeats == 0 {
      can_supply(suitless.copies, hand[..dealt])
    }

    if card.deck != suitless.deck {
      return Glance { strength: 0, suit_counts, needs_check: true }
    }

    hop = suitless.hops[Int(card.index) * size + dealt]
    prove (card.index * size + dealt) / size == card.index
    prove if hand.size == suitless.hand_size {
      hop.card_bit == bit_of(card) and card.index < suitless.copies.size
    }

    number = u32.wrap(entry >> (hop.stride_and_shift % 64)) & hop.mask
    entry = @entries.load_le64(hop.start + Int(number) * (hop.stride_and_shift >> 8))
    suit_counts += hop.suit_counts
    repeats |= seen & hop.card_bit
    seen |= hop.card_bit
  }

  Glance {
    strength: u32.wrap(entry) & suitless.strength_mask,
    suit_counts,
    needs_check: repeats != 0,
  }
}

// Deals the cards from the highest place down. Hands in one order reach far fewer entries than
// hands in any, so those are likelier to be in the cache.
simd fn Machine.sorted_strength(self, hand: [Card]) -> Strength {
  require hand.size <= max_sorted_cards

  claim @gives(hand, result)

  var keys = [i32(0); max_sorted_cards]
  for at, card in hand {
    invariant are_sorted(keys, at)

    key = (i32(card.place) << 10) | (i32(card.lane) << 3) | i32(at)
    var above = [i32.max_value(); max_sorted_cards]
    prove key >= 0 and key & 7 == at
    for k in 1..max_sorted_cards { above[k] = keys[k - 1] }
    for k in 0..max_sorted_cards { keys[k] = max(keys[k], min(above[k], key)) }
  }

  var state = @first
  spec var order = Order { positions: [] }
  for at, key in keys[..hand.size] {
    invariant order.positions.size == at and every k in 0..at { order.positions[k] == keys[k] & 7 }
    invariant state == @after_order(hand, order.positions)

    state = @add(state, hand[key & 7])
    spec order = Order { positions: order.positions + [Int(key & 7)] }
  }

  state.strength()
}

// Deals the cards of the suits that matter first. Far fewer rows have those alone than have them
// mixed with others, so they're likelier to be in the cache.
simd fn Machine.suited_strength(
  self,
  counter: SuitCounter,
  hand: [Card],
  counts: SuitCounts,
) -> Strength {
  claim @gives(hand, result)

  var early = u64(0), late = u64(0), state = @first
  for at, card in hand {
    matters = counter.by_card[card.index] & suits_that_matter(counts) != 0
    early |= u64(matters) << at
    late |= u64(not matters) << at
  }

  spec var order = Order { positions: [] }
  for count in 0..hand.size {
    invariant order.positions.size == count and order.has_no_repeats(hand.size)
    invariant every position in order.positions { not has_bit(early | late, position) }
    invariant state == @after_order(hand, order.positions)

    at = (early | (late * u64(early == 0))).trailing_zeros()
    prove at == 64 or has_bit(early | late, at)
    (early, late) = (early & ~(u64(1) << at), late & ~(u64(1) << at))
    state = @add(state, hand[at])
    spec order = Order { positions: order.positions + [at] }
  }

  // The order that was used is the one that the claim asks for.
  proof in_this_order(self, hand, order)
  state.strength()
}

// Does what `strength` does for each hand. `cards` has the hands one after another.
pub simd fn Machine.write_strengths<E>(
  self,
  cards: [Card],
  edit strengths: [Strength],
  check: fn([Card]) fails E,
) fails E {
  var waiting = [0; batch_size], count = 0
  for hand in 0..strengths.size {
    held = cards.chunk(hand, @hand_size)
    if @suitless is some(suitless) {
      glance = @glance(suitless, held)
      if glance.needs_check { check(held) }
      strengths[hand] = glance.strength
      if not any_suit_matters(glance.suit_counts) { continue }
    } else {
      check(held)
    }

    waiting[count] = hand
    count += 1
    if count == batch_size {
      @look_up_together(cards, waiting, edit strengths)
      count = 0
    }
  }

  if count > 0 { @look_up_together(cards, waiting[..count], edit strengths) }
}

// A large table isn't in the cache, and each of a hand's lookups has to wait for the last. So these
// hands take turns, and their waits overlap.
simd fn Machine.look_up_together(self, cards: [Card], hands: [Int], edit strengths: [Strength]) {
  claim every hand, strength in strengths {
    strength
      == if hands.has(hand) {
        @after_first(cards, hand, @hand_size).final_strength()
      } else {
        (old strengths)[hand]
      }
  }

  var states = [@first; batch_size]
  for dealt in 0..@hand_size {
    for at, hand in hands {
      invariant every other, each in hands {
        other >= batch_size
          or states[other] == @after_first(cards, each, if other < at { dealt + 1 } else { dealt })
      }

      states[at] = @add(states[at], cards[hand * @hand_size + dealt])
    }
  }

  for at, hand in hands { strengths[hand] = states[at].strength() }
}

// The state after the first `count` cards of the hand that has this number.
spec fn Machine.after_first(self, cards: [Card], hand: Int, count: Int) -> State {
  if count <= 0 { return @first }
  card = cards.get(hand * @hand_size + count - 1) else return @first
  @after(@after_first(cards, hand, count - 1), card)
}

pub inline fn State.strength(self) -> Strength {
  require @missing == 0

  u32(@pose)
}
