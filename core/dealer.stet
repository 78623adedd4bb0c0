// Goes through every way to deal the rest of the cards, and hands each deal to a judge.
import parallel
import ./cards { Cursor, Pile, Ways, with_copy }
import ./deals { Deal, Draw, Plan }
import ./endings
import ./last_hand { Method }
import ./machine { Machine, State }
import ./tactics { Situation, Tactic }

// Deals the board, and each short hand but the one that a tactic leaves until last.
pub type Dealer {
  pub readonly draws: List<Draw>,
  pub readonly piles: List<Pile>,
  // Each player's state now.
  pub readonly states: List<State>,
  // The states to go back to after each draw, and the pile that each draw took from.
  saved: List<State> = [],
  pub readonly taken: List<Int>,
  // The first draws after the board's, and for that last hand.
  pub readonly hands_start: Int,
  pub readonly last_start: Int,
  // How the judge should finish that hand.
  pub readonly method: Method = :one_by_one,
  pub readonly deal_count: Size,
}

// What to do with the dealer's deals.
pub trait Judge {
  // The board is finished, and the dealer is about to deal to the hands.
  see_board(edit self, machine: Machine, dealer: Dealer)

  // At most one hand is still short. There were this many ways to deal the other cards.
  finish_deal(edit self, machine: Machine, dealer: Dealer, ways: Int)
}

// Fewer deals than this aren't worth sharing among threads.
const parallel_deals = 20_000
const parallel_parts = 64

// `choose` says which short hand to leave for the judge, or returns none if no hand is short.
pub fn Dealer.new(
  deal: Deal,
  take plan: Plan,
  machine: Machine,
  strength_count: Size,
  choose: fn(Situation) -> Tactic?,
) -> Dealer {
  Plan { piles, draws, deal_count } = take plan
  board_draws = deal.board_size - deal.board.size
  on_board = machine.add_all(machine.start(), deal.board)
  states = deal.hands.map(hand => machine.add_all(on_board, hand))
  tactic = choose(Situation { machine, strength_count, states, board_draws, piles, deal_count })

  var dealer = Dealer {
    taken: List.filled(draws.size, 0),
    hands_start: board_draws,
    last_start: draws.size,
    draws,
    piles,
    states,
    deal_count,
  }

  if tactic is some(chosen) { dealer.follow(chosen) }
  dealer
}

// Leaves the tactic's hand for the judge, and deals the others from the one that needs the fewest
// cards. The players keep their seats.
fn Dealer.follow(edit self, tactic: Tactic) {
  undealt = @draws[0].undealt
  var order = copy @draws[@hands_start..]
  order.sort_by(draw => (draw.from == tactic.last, @states[draw.from].missing))
  for at, draw in order {
    @draws[@hands_start + at] = Draw { ..draw, undealt: undealt - @hands_start - at }
  }

  @last_start = @draws.size - order.count(draw => draw.from == tactic.last)
  @method = tactic.method
  if tactic.method == :by_state { @piles = endings.in_fastest_order(@piles) }
}

// The player whose hand is left for the judge to finish, if any hand is short.
pub inline fn Dealer.last_player(self) -> Int? { @draws.get(@last_start)?.from }

// Threads divide the piles for the first draw among them. Each part has its own copy of the judge,
// from which `finish` takes a result.
pub fn Dealer.deal_all<J: Judge + Copy, R: Owned>(
  self,
  machine: Machine,
  take judge: J,
  finish: pure fn(take J) -> R,
) -> List<R> {
  if @last_start == 0 {
    judge.finish_deal(machine, self, 1)
    return [finish(judge)]
  }

  if @hands_start == 0 { judge.see_board(machine, self) }
  parts = if @deal_count < parallel_deals { 1 } else { min(parallel_parts, @piles.size) }
  parallel.filled_by(parts, part => {
    var dealer = copy self, own = copy judge
    (from, to) = (@piles.size * part / parts, @piles.size * (part + 1) / parts)
    available = @piles[from..].sum(pile => pile.left)
    dealer.deal_from(machine, 0, Cursor { pile: from, taken: 0, available }, to, 1, edit own)
    finish(own)
  })
}

// Makes this draw from each pile before `end`, and all later ones in every way. `ways` is how many
// ways there were to make the earlier draws with the same cards, which is more than 1 only if cards
// have copies.
// allow(deep-input): a group has at most 64 draws, and each group but the last at least doubles the
// count of deals, which fits in a Size.
simd fn Dealer.deal_from<J: Judge + Copy>(
  edit self,
  machine: Machine,
  step: Int,
  cursor: Cursor,
  end: Int,
  ways: Ways,
  edit judge: J,
) {
  decreases @draws.size - step

  draw = @draws[step]
  base = @saved.size
  @saved.extend(@states[draw.from..draw.to])
  var available = cursor.available
  for at in cursor.pile..end {
    if available < draw.needed { break }
    pile = @piles[at]
    if pile.left == 0 { continue }

    for offset, edit state in @states[draw.from..draw.to] {
      state = machine.add(@saved[base + offset], pile.card)
    }

    taken = cursor.taken_from(at) + 1
    next_ways = with_copy(ways, pile.left, taken)
    @taken[step] = at
    @piles[at].left -= 1
    if step + 1 == @last_start {
      judge.finish_deal(machine, self, Int(next_ways))
    } else {
      next = if draw.needed == 1 {
        Cursor.fresh(@draws[step + 1].undealt)
      } else {
        Cursor { pile: at, taken, available: available - 1 }
      }

      if step + 1 == @hands_start { judge.see_board(machine, self) }
      @deal_from(machine, step + 1, next, @piles.size, next_ways, edit judge)
    }

    @piles[at].left += 1
    available -= pile.left
  }

  @states[draw.from..draw.to].copy_from(@saved[base..])
  @saved.truncate(base)
}
