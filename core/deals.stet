// Goes through every way to deal the rest of the cards.
part proofs/deals

import parallel
import ./boards
import ./cards {
  Card, Catalog, Pile, Ways, are_from, can_supply, choose, one_more_card, one_more_copy, with_copy,
}
import ./known_hands
import ./endings { Endings }
import ./errors { DealError }
import ./last_hand {
  Pairs, Results, Standing, from_endings, stands, ways_that_stand, with_one_card,
}
import ./machine { Machine, State, Strength }
import ./pot { Pot, Share, credit_for, is_unbeaten }
import ./tactics { Method, Situation, Tactic }

// A game in progress. Each player ends with a full hand, made of the board and their own cards.
pub data Deal {
  // Each player's own cards so far. A player who still needs some is dealt them.
  hands: List<List<Card>>,
  // The cards that everyone shares, so far.
  board: List<Card> = [],
  // How many cards the finished board has, which is 0 in a game that has none.
  board_size: Size,
  // Cards that nobody can be dealt, such as discards.
  dead: List<Card> = [],
}

pub data Outcome {
  // How many ways there are to finish the deal, counting each copy of a card as a card of its own.
  deal_count: Int,
  // In the order of the hands.
  shares: List<Share>,
}

// One card that's still to come, for the players in from..to. Draws come in groups, one for the
// board and one for each hand, and order doesn't matter within a group.
pub type Draw {
  from: Int,
  to: Int,
  // How many cards its group still needs, and how many the deck still has, both counting this one.
  needed: Int,
  undealt: Int,
} where 1 <= needed <= undealt

// A group takes its cards in the order of the piles, so that each set of cards comes up once. This
// has the pile that it last took from, how many it has taken from that, and how many cards are left
// from that pile on.
data Cursor { pile: Int, taken: Int, available: Int }

// Deals the board, and each short hand but the one that a tactic leaves until last.
pub type Dealer {
  draws: List<Draw>,
  pub readonly piles: List<Pile>,
  // Each player's state now.
  pub readonly states: List<State>,
  // The states to go back to after each draw, and the pile that each draw took from.
  saved: List<State> = [],
  taken: List<Int>,
  // The first draws after the board's, and for that last hand.
  hands_start: Int,
  last_start: Int,
}

// What to do with the dealer's deals.
pub trait Judge {
  // The board is finished, and the dealer is about to deal to the hands.
  see_board(edit self, machine: Machine, dealer: Dealer)

  // At most one hand is still short. There were this many ways to deal the other cards.
  finish_deal(edit self, machine: Machine, dealer: Dealer, ways: Int)
}

// Credits each deal to its winners.
type Sharer {
  // Each player's strength in the deal that's being counted.
  strengths: List<Strength>,
  pot: Pot,
  // How many ways there are to finish the last hand.
  last_ways: Size,
  // With neither of these, the last hand's cards are dealt one by one.
  pairs: Pairs?,
  endings: Endings?,
}

// Fewer deals than this aren't worth sharing among threads.
const parallel_deals = 20_000
const parallel_parts = 64

// Each group of draws takes any set of the cards that the groups before it left.
pub spec fn ways_to_finish(deal: Deal, catalog: Catalog, hand_size: Int) -> Int {
  undealt =
    catalog.copies.sum() - deal.hands.sum(hand => hand.size) - deal.board.size - deal.dead.size
  ways_to_draw(deal.group_sizes(hand_size), undealt)
}

spec fn Deal.group_sizes(self, hand_size: Int) -> [Int] {
  [@board_size - @board.size] + @hands.map(hand => hand_size - @board_size - hand.size)
}

spec fn ways_to_draw(sizes: [Int], undealt: Int) -> Int {
  claim result >= 0
  claim if result > 0 {
    every size in sizes { size >= 0 }
  }

  size = sizes.first() else return 1
  choose(undealt, size) * ways_to_draw(sizes[1..], undealt - size)
}

pub spec fn can_be_counted(deal: Deal, catalog: Catalog, hand_size: Int) -> Bool {
  deal.hands.size > 0
    and are_from(catalog.id, deal.known_cards())
    and can_supply(catalog.copies, deal.known_cards())
    and 0 < ways_to_finish(deal, catalog, hand_size) <= 1 << 56
}

pub fn count(deal: Deal, catalog: Catalog, machine: Machine) -> Int {
  claim succeeds == can_be_counted(deal, catalog, machine.hand_size)
  claim if succeeds { result == ways_to_finish(deal, catalog, machine.hand_size) }

  count_ways(plan_draws(deal, machine.hand_size, undealt_piles(deal, catalog)))
}

pub fn play_out(deal: Deal, catalog: Catalog, machine: Machine, strength_count: Size) -> Outcome {
  claim succeeds == can_be_counted(deal, catalog, machine.hand_size)
  claim if succeeds {
    result.deal_count == ways_to_finish(deal, catalog, machine.hand_size)
  }

  piles = undealt_piles(deal, catalog)
  draws = plan_draws(deal, machine.hand_size, piles)
  deal_count = count_ways(draws)

  board_draws = deal.board_size - deal.board.size
  held = deal.hands.map(hand => hand + deal.board)
  is_only_board = 0 < draws.size and draws.size == board_draws
  pot = if is_only_board and held.size <= boards.max_players and draws.size <= boards.max_draws {
    known_hands.deal_boards(machine, held, piles, deal_count)
  } else {
    share_out(Dealer(deal, machine, draws, piles), machine, strength_count, deal_count)
  }

  // The dealers' loops aren't proved, and a share of the wrong deals would look as good as any.
  if pot.deal_count() != deal_count { panic("each deal is counted once") }
  Outcome { deal_count, shares: pot.shares() }
}

spec fn Deal.known_cards(self) -> [Card] { @hands.flat_map(hand => hand) + @board + @dead }

spec fn Deal.unseen(self, catalog: Catalog, index: Int) -> Int {
  (catalog.copies.get(index) else 0) - @known_cards().count(card => card.index == index)
}

pub fn undealt_piles(deal: Deal, catalog: Catalog) -> List<Pile> {
  claim succeeds
    == (are_from(catalog.id, deal.known_cards()) and can_supply(catalog.copies, deal.known_cards()))

  // Each card that's undealt has a pile, with just the copies that nobody has seen.
  claim if succeeds {
    every pile in result {
      catalog.has(pile.card) and pile.left == deal.unseen(catalog, pile.card.index)
    }
  }

  claim if succeeds {
    every index in 0..catalog.copies.size {
      result.count(pile => pile.card.index == index)
        == if deal.unseen(catalog, index) > 0 { 1 } else { 0 }
    }
  }

  claim if succeeds {
    result.sum(pile => pile.left)
      == catalog.copies.sum() - deal.hands.sum(hand => hand.size) - deal.board.size - deal.dead.size
  }

  known = deal.hands.flatten() + deal.board + deal.dead
  catalog.check_supply(known)

  var piles = List.filled_by(catalog.kind_count(), index => {
    Pile { card: catalog.card_at(index), left: catalog.copies[index] }
  })

  for at, card in known {
    invariant piles.sum(pile => pile.left) == catalog.copies.sum() - at
    invariant piles.size == catalog.copies.size and every index, pile in piles {
      pile.card.index == index
        and catalog.has(pile.card)
        and pile.left == catalog.copies[index] - known[..at].count(seen => seen.index == index)
    }

    piles[card.index].left -= 1
  }

  prove known.size == deal.hands.sum(hand => hand.size) + deal.board.size + deal.dead.size
  without_empty(piles)
}

fn without_empty(take piles: List<Pile>) -> List<Pile> {
  spec all = old piles
  proved require every index, pile in piles { pile.card.index == index }

  claim every pile in result { pile.card.index < all.size and pile == all[pile.card.index] }
  claim every index, each in all {
    result.count(pile => pile.card.index == index) == if each.left > 0 { 1 } else { 0 }
  }

  claim result.sum(pile => pile.left) == all.sum(pile => pile.left)

  // Before the empty piles go, there's one for each index.
  prove every index in 0..all.size {
    all.count(pile => pile.left > 0 and pile.card.index == index)
      == if all[index].left > 0 { 1 } else { 0 }
  }

  piles.retain(pile => pile.left > 0)
  piles
}

pub fn plan_draws(deal: Deal, hand_size: Int, piles: [Pile]) -> List<Draw> {
  spec sizes = deal.group_sizes(hand_size)
  spec ways = ways_to_draw(sizes, piles.sum(pile => pile.left))
  claim succeeds == (deal.hands.size > 0 and ways > 0)
  claim if succeeds { counted(result, 1) == ways }

  if deal.hands.is_empty() { fail DealError.no_players }
  if deal.board.size > deal.board_size { fail DealError.board_too_large }

  var groups: List<(Int, Int, Int)> = [(0, deal.hands.size, deal.board_size - deal.board.size)]
  for player, hand in deal.hands {
    held = hand.size + deal.board_size
    if held > hand_size { fail DealError.wrong_hand_size(held) }
    groups.push((player, player + 1, hand_size - held))
  }

  var draws = List<Draw>(), undealt = piles.sum(pile => pile.left)
  prove sizes.size == groups.size
    and every at, group in groups { group.2 == sizes[at] and group.2 >= 0 }
  for at, (from, to, size) in groups {
    invariant undealt >= 0 and counted(draws, ways_to_draw(sizes[at..], undealt)) == ways
    invariant (ways > 0) == (ways_to_draw(sizes[at..], undealt) > 0)

    if size > undealt { fail DealError.too_few_cards }
    spec available = undealt
    spec later = ways_to_draw(sizes[at + 1..], undealt - size)
    for drawn in 0..size {
      invariant undealt == available - drawn
      invariant counted(draws, later * choose(undealt, size - drawn)) == ways

      proof one_more_card(later, undealt, size - drawn)
      draws.push(Draw { from, to, needed: size - drawn, undealt })
      undealt -= 1
    }
  }

  draws
}

// This starts from the last draw, since the count then only grows, and so can't pass the limit
// unless the whole does.
fn count_ways(draws: [Draw]) -> Size {
  claim succeeds == (counted(draws, 1) <= 1 << 56)
  claim if succeeds { result == counted(draws, 1) }

  var ways: Size = 1
  for at, draw in reverse draws {
    // The earlier draws take what's been counted so far to the whole.
    invariant counted(draws[..at], ways) == counted(draws, 1)

    ways = Size.of(i128(ways) * draw.undealt / draw.needed) else fail DealError.too_many_deals
  }

  ways
}

fn Draw.fresh_cursor(self) -> Cursor { Cursor { pile: 0, taken: 0, available: @undealt } }

pub fn Dealer.new(
  deal: Deal,
  machine: Machine,
  take draws: List<Draw>,
  take piles: List<Pile>,
) -> Dealer {
  board_draws = deal.board_size - deal.board.size
  on_board = machine.add_all(machine.start(), deal.board)
  Dealer {
    taken: List.filled(draws.size, 0),
    hands_start: board_draws,
    last_start: draws.size,
    draws,
    piles,
    states: deal.hands.map(hand => machine.add_all(on_board, hand)),
  }
}

pub fn Dealer.situation(
  self,
  machine: Machine,
  strength_count: Size,
  deal_count: Int,
) -> Situation {
  Situation {
    machine,
    strength_count,
    states: @states,
    board_draws: @hands_start,
    piles: @piles,
    deal_count,
  }
}

// Leaves the tactic's hand for the judge, and deals the others from the one that needs the fewest
// cards. The players keep their seats.
pub fn Dealer.follow(edit self, tactic: Tactic) {
  undealt = @draws[0].undealt
  var order = copy @draws[@hands_start..]
  order.sort_by(draw => (draw.from == tactic.last, @states[draw.from].missing))
  for at, draw in order {
    @draws[@hands_start + at] = Draw { ..draw, undealt: undealt - @hands_start - at }
  }

  @last_start = @draws.size - order.count(draw => draw.from == tactic.last)
  if tactic.method == :by_state { @piles = endings.in_fastest_order(@piles) }
}

// The player whose hand is left for the judge to finish, if any hand is short.
pub inline fn Dealer.last_player(self) -> Int? { @draws.get(@last_start)?.from }

inline fn Dealer.last_state(self) -> State { @states[@draws[@last_start].from] }

// Threads divide the piles for the first draw among them. Each part has its own copy of the judge,
// from which `finish` takes a result.
pub fn Dealer.deal_all<J: Judge + Copy, R: Owned>(
  self,
  machine: Machine,
  deal_count: Int,
  take judge: J,
  finish: pure fn(take J) -> R,
) -> List<R> {
  if @last_start == 0 {
    judge.finish_deal(machine, self, 1)
    return [finish(judge)]
  }

  if @hands_start == 0 { judge.see_board(machine, self) }
  parts = if deal_count < parallel_deals { 1 } else { min(parallel_parts, @piles.size) }
  parallel.filled_by(parts, part => {
    var dealer = copy self, own = copy judge
    (from, to) = (@piles.size * part / parts, @piles.size * (part + 1) / parts)
    available = @piles[from..].sum(pile => pile.left)
    dealer.deal_from(machine, 0, Cursor { pile: from, taken: 0, available }, to, 1, edit own)
    finish(own)
  })
}

// Makes this draw from each pile before `end`, and all later ones in every way. `ways` is how many
// ways there were to make the earlier draws with the same cards, which is more than 1 only if cards
// have copies.
// allow(deep-input): a group has at most 64 draws, and each group but the last at least doubles the
// count of deals, which fits in a Size.
simd fn Dealer.deal_from<J: Judge + Copy>(
  edit self,
  machine: Machine,
  step: Int,
  cursor: Cursor,
  end: Int,
  ways: Ways,
  edit judge: J,
) {
  decreases @draws.size - step

  draw = @draws[step]
  base = @saved.size
  @saved.extend(@states[draw.from..draw.to])
  var available = cursor.available
  for at in cursor.pile..end {
    if available < draw.needed { break }
    pile = @piles[at]
    if pile.left == 0 { continue }

    for offset, edit state in @states[draw.from..draw.to] {
      state = machine.add(@saved[base + offset], pile.card)
    }

    taken = cursor.taken_from(at) + 1
    next_ways = with_copy(ways, pile.left, taken)
    @taken[step] = at
    @piles[at].left -= 1
    if step + 1 == @last_start {
      judge.finish_deal(machine, self, Int(next_ways))
    } else {
      next = if draw.needed == 1 {
        @draws[step + 1].fresh_cursor()
      } else {
        Cursor { pile: at, taken, available: available - 1 }
      }

      if step + 1 == @hands_start { judge.see_board(machine, self) }
      @deal_from(machine, step + 1, next, @piles.size, next_ways, edit judge)
    }

    @piles[at].left += 1
    available -= pile.left
  }

  @states[draw.from..draw.to].copy_from(@saved[base..])
  @saved.truncate(base)
}

fn share_out(take dealer: Dealer, machine: Machine, strength_count: Size, deal_count: Int) -> Pot {
  tactic = dealer.situation(machine, strength_count, deal_count).quickest()
  if tactic is some(chosen) { dealer.follow(chosen) }

  (last_draws, method) = (dealer.draws[dealer.last_start..], tactic?.method)
  sharer = Sharer {
    strengths: List.filled(dealer.states.size, 0),
    pot: Pot(dealer.states.size),
    last_ways: count_ways(last_draws) catch _ {
      panic("the last hand has no more ways than the whole deal")
    },
    pairs: if method == Method.by_pairs { Pairs() } else { none },
    endings: if method == Method.by_state { Endings(machine, strength_count) } else { none },
  }

  var pot = Pot(dealer.states.size)
  for part in dealer.deal_all(machine, deal_count, sharer, (take done) => take done.pot) {
    pot.add(part)
  }

  pot
}

Sharer is Judge {
  inline fn see_board(edit self, machine: Machine, dealer: Dealer) {
    if edit @pairs is some(pairs) { pairs.look_up(machine, dealer.last_state(), dealer.piles) }
  }

  inline fn finish_deal(edit self, machine: Machine, dealer: Dealer, ways: Int) {
    if edit @endings is some(endings) {
      endings.count(machine, dealer.last_state(), dealer.piles, _ => {})

      // The ways that don't lose or tie are taken to win, so a way that's lost would go unnoticed.
      counted = endings.strengths().sum(strength => endings.ways_to(strength))
      if counted != @last_ways { panic("each way is counted once") }
    }

    @record(machine, dealer, ways)
  }
}

// The last hand's deals can only end in three ways, so they're added up before they go in the pot.
simd fn Sharer.record(edit self, machine: Machine, dealer: Dealer, ways: Int) {
  require @strengths.size == dealer.states.size

  spec before = old self
  claim before.is_recorded_in(@pot, machine, dealer, ways)

  for player, state in dealer.states {
    @strengths[player] = if state.missing == 0 { state.strength() } else { 0 }
  }

  prove @strengths == dealer.known_strengths()
  draw = dealer.draws.get(dealer.last_start) else return @pot.record(@strengths, ways)

  state = dealer.states[draw.from]
  if state.missing == 0 { panic("the last draws are for a hand that's short") }
  best = @strengths.max() else 0
  results = if edit @pairs is some(pairs) {
    pairs.results(dealer.taken[dealer.hands_start..dealer.last_start], best)
  } else if @endings is some(endings) {
    from_endings(endings, best)
  } else {
    finish_hand(machine, state, dealer.piles, draw.fresh_cursor(), best)
  }

  ahead = @last_ways - results.behind - results.level
  @pot.record_last_hand(
    edit @strengths,
    draw.from,
    best,
    ways * results.behind,
    ways * results.level,
    ways * ahead,
  )
}

spec fn Dealer.known_strengths(self) -> [Strength] {
  @states.map(state => if state.missing == 0 { u32.wrap(state.final_strength()) } else { u32(0) })
}

// Whether a pot is this one, with every way to finish the dealer's deal credited to the real
// winners.
spec fn Sharer.is_recorded_in(self, pot: Pot, machine: Machine, dealer: Dealer, ways: Int) -> Bool {
  strengths = dealer.known_strengths()
  draw = dealer.draws.get(dealer.last_start) else return every winners in 1..=strengths.size {
    every player in 0..strengths.size {
      pot.won(winners, player)
        == @pot.won(winners, player) + ways * credit_for(strengths, winners, player)
    }
  }

  state = dealer.states.get(draw.from) else return false
  if @pairs is none and draw.undealt != dealer.piles.sum(pile => pile.left) { return true }
  every best in strengths {
    if is_unbeaten(strengths, best) {
      behind = @last_hands(machine, dealer, state, :behind, best)
      level = @last_hands(machine, dealer, state, :level, best)
      pot.adds_last_hand(
        @pot,
        strengths,
        draw.from,
        best,
        ways * behind,
        ways * level,
        ways * (@last_ways - behind - level),
      )
    } else {
      true
    }
  }
}

spec fn Sharer.last_hands(
  self,
  machine: Machine,
  dealer: Dealer,
  state: State,
  standing: Standing,
  best: Strength,
) -> Int {
  if @pairs is none and @endings is some(endings) {
    return ways_that_stand(endings, standing, best)
  }

  pairs = @pairs else return Finish { machine, piles: dealer.piles, standing, best }.sets(
    state,
    state.missing,
    0,
    0,
  )
  if 0 <= dealer.hands_start <= dealer.last_start <= dealer.taken.size {
    pairs.count(dealer.taken[dealer.hands_start..dealer.last_start], standing, best)
  } else {
    0
  }
}

// Asks how many sets of undealt cards give a hand one standing.
spec data Finish { machine: Machine, piles: List<Pile>, standing: Standing, best: Strength }

// Counts the sets that have at least `taken` copies from this pile, and otherwise only later cards.
// The state has those copies already, and needs `missing` cards more.
spec fn Finish.sets(self, state: State, missing: Int, pile: Int, taken: Int) -> Int {
  decreases (missing, @piles.size - pile)

  Pile { card, left } = @piles.get(pile) else return 0
  if missing <= 0 {
    return choose(left, taken) * stands(state.final_strength(), @standing, @best)
  }

  @sets(@machine.after(state, card), missing - 1, pile, taken + 1)
    + choose(left, taken) * @sets(state, missing, pile + 1, 0)
}

// allow(deep-input): it recurses once for each card, and a hand has at most 64.
simd fn finish_hand(
  machine: Machine,
  state: State,
  piles: [Pile],
  cursor: Cursor,
  best: Strength,
  ways: Ways = 1,
) -> Results {
  require state.missing > 0,
    0 <= cursor.pile < piles.size,
    0 <= cursor.taken <= piles[cursor.pile].left

  // `ways` includes the choice of the copies that the cursor has taken.
  spec copies = choose(piles[cursor.pile].left, cursor.taken)
  spec earlier = ways / copies
  spec is_valid = ways == earlier * copies
    and cursor.available == piles[cursor.pile..].sum(pile => pile.left) - cursor.taken
  claim every standing: Standing {
    if is_valid {
      result.of(standing)
        == earlier * Finish { machine, piles, standing, best }.sets(
          state, state.missing, cursor.pile, cursor.taken,
        )
    }
  }

  decreases state.missing

  spec behind = Finish { machine, piles, standing: :behind, best }
  spec level = Finish { machine, piles, standing: :level, best }
  proof one_more_copy(earlier, piles[cursor.pile].left, cursor.taken)
  var results = Results {}, available = cursor.available
  if state.missing == 1 {
    same = piles[cursor.pile]
    if same.left > cursor.taken {
      results.add(
        machine.add(state, same.card).strength(),
        best,
        Int(with_copy(ways, same.left - cursor.taken, cursor.taken + 1)),
      )
    }

    results.add_times(with_one_card(machine, state, piles[cursor.pile + 1..], best), Int(ways))
    proof last_card(behind, state, cursor.pile, cursor.taken)
    proof last_card(level, state, cursor.pile, cursor.taken)
    return results
  }

  for at in cursor.pile..piles.size {
    invariant if is_valid {
      available == piles[at..].sum(pile => pile.left) - cursor.taken_from(at)
        and behind.has_reached(at, results, state, cursor, earlier, ways)
        and level.has_reached(at, results, state, cursor, earlier, ways)
    }

    proof no_sets(behind, state, at, cursor.taken_from(at))
    proof no_sets(level, state, at, cursor.taken_from(at))
    if available < state.missing { break }
    left = piles[at].left - cursor.taken_from(at)
    if left == 0 { continue }

    next = Cursor { pile: at, taken: cursor.taken_from(at) + 1, available: available - 1 }
    after = machine.add(state, piles[at].card)
    spec before = if at == cursor.pile { earlier } else { ways }
    proof one_more_copy(before, piles[at].left, cursor.taken_from(at))
    prove before * choose(piles[at].left, next.taken) / choose(piles[at].left, next.taken) == before
    results.add_times(
      finish_hand(machine, after, piles, next, best, with_copy(ways, left, next.taken)),
      1,
    )
    available -= left
  }

  results
}

inline fn Cursor.taken_from(self, pile: Int) -> Int {
  if pile == @pile { @taken } else { 0 }
}
