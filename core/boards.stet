// Goes through the boards for a deal in which every hand is known, and finds who wins each.
//
// Boards are dealt a card at a time, many side by side. That leaves loops with no branches, whose
// lookups don't wait for each other.
part proofs/boards

import parallel
import ./cards { Card, Pile, with_copy }
import ./machine { Machine, State, Strength }

// The counts below have an item for each set of players.
pub const max_players = 12

// Part of a board only has more ways than the whole if that takes over half of the cards. With this
// many to deal, there are then fewer than 56 cards, so the ways still fit in a Size.
pub const max_draws = 28

// The best strength so far, and below it a bit for each player who has that.
pub type Lead = u64

// Has a bit for each of some players.
pub type Seats = u16 where it < 1 << max_players

pub inline fn winners(lead: Lead) -> Int {
  claim 0 <= result < 1 << max_players
  claim every seat in 0..max_players { has_bit(u64(result), seat) == has_bit(lead, seat) }

  Int(lead & ((1 << max_players) - 1))
}

spec fn best_of(lead: Lead) -> Int { lead >> max_players }

// Whether a lead is what the first one becomes once these players have shown these strengths: its
// winners are just those whom nobody beats.
spec fn is_lead_after(lead: Lead, first: Lead, players: [Player], strengths: [Int]) -> Bool {
  strengths.size == players.size
    and best_of(lead) >= best_of(first)
    and (every strength in strengths { strength <= best_of(lead) })
    and (best_of(lead) == best_of(first) or strengths.has(best_of(lead)))
    and every seat in 0..max_players {
      has_bit(lead, seat)
        == ((has_bit(first, seat) and best_of(first) == best_of(lead))
          or any at, player in players {
            has_bit(player.bit, seat) and strengths[at] == best_of(lead)
          })
    }
}

spec fn is_challenged(next: Lead, lead: Lead, strength: Strength, player_bit: Seats) -> Bool {
  best_of(next) == max(best_of(lead), strength) and every seat in 0..max_players {
    has_bit(next, seat)
      == ((has_bit(lead, seat) and strength <= best_of(lead))
        or (has_bit(player_bit, seat) and strength >= best_of(lead)))
  }
}

inline fn challenged(lead: Lead, strength: Strength, player_bit: Seats) -> Lead {
  claim is_challenged(result, lead, strength, player_bit)

  own = u64(strength) << max_players
  max(lead, own) | (u64(player_bit) * u64(lead >> max_players <= strength))
}

// Some boards: those that take `count` cards from each group's piles.
pub data Family { groups: List<Group>, players: List<Player> }
pub data Group { piles: List<Pile>, count: Size }
pub data Player { bit: Seats, state: State }

// A board so far, which stands for `ways` deals. It took its last `taken` cards from `pile`.
// `number` is for the set of its cards' places.
pub data Board { ways: Size, card: Card, taken: u8, pile: u16, parent: u32, number: u32 }

// For each size of board, has the next `number` for each number and place. It may be left empty.
pub data Numbering { place_count: u32 = 0, next: List<List<u32>> = [] }

// The piles before `end` leave enough cards for the rest of the group. A group takes its cards in
// the order of its piles, and each group after the first restarts that.
data Draw { piles: [Pile], end: Int, restarts: Bool }

// Some boards of one size, and then each player's states on them, one player after another.
data Layer { boards: List<Board> = [], states: List<State> = [] }

const layer_size = 256

// Fewer boards than this aren't worth sharing among threads.
const parallel_boards = 1000

// What to do with each finished board.
pub trait Scorer {
  // The lead that the board's players have to beat.
  first_lead(self, board: Board) -> Lead
  score(edit self, board: Board, lead: Lead)
}

data Walk { machine: read Machine, numbering: read Numbering, draws: List<Draw>, players: [Player] }

// Deals all of the families' boards, in parts. Each part has its own copy of the scorer, from which
// `finish` takes a result.
pub fn play<S: Scorer + Copy, R: Owned>(
  machine: Machine,
  families: [Family],
  numbering: Numbering,
  board_count: Int,
  scorer: S,
  finish: pure fn(take S) -> R,
) -> List<R> {
  var parts = List<(Int, Int, Int)>()
  for number, family in families {
    pile_count = family.groups[0].piles.size
    step = if board_count < parallel_boards { pile_count } else { pile_count.ceil_div(64) }
    for from in 0..pile_count by step { parts.push((number, from, from + step)) }
  }

  parallel.map(parts, ((number, from, to)) => {
    family = families[number]
    var walk = Walk {
      machine,
      numbering,
      draws: list_draws(family.groups),
      players: family.players,
    }

    walk.draws[0].end = min(walk.draws[0].end, to)

    // The empty board's card is never dealt.
    card = family.groups[0].piles[from].card
    var layers = List.filled(walk.draws.size + 1, Layer {}), own = copy scorer
    layers[0].boards = [Board { ways: 1, card, taken: 0, pile: u16(from), parent: 0, number: 0 }]
    layers[0].states = family.players.map(player => player.state)
    walk.deal(0, edit layers, edit own)
    finish(own)
  })
}

fn list_draws(groups: [Group]) -> List<Draw> {
  var draws = List<Draw>()
  for group in groups {
    for needed in reverse 1..=group.count {
      var end = group.piles.size, available = 0
      while available + group.piles[end - 1].left < needed {
        available += group.piles[end - 1].left
        end -= 1
      }

      restarts = needed == group.count and not draws.is_empty()
      draws.push(Draw { piles: group.piles, end, restarts })
    }
  }

  draws
}

// Deals one more card to the boards of the first layer, which have `size` cards, and goes on.
// allow(may-not-terminate): each deeper call has one layer fewer, and a board has at most 64 cards.
simd fn Walk.deal<S: Scorer + Copy>(self, size: Int, edit layers: [Layer], edit scorer: S) {
  draw = @draws[size]
  var parent = 0
  while parent < layers[0].boards.size {
    layers[1].boards.clear()
    while parent < layers[0].boards.size and layers[1].boards.size < layer_size {
      board = layers[0].boards[parent]
      numbers = if @numbering.next.get(size) is some(next) {
        next.chunk(board.number, @numbering.place_count)
      } else {
        []
      }

      push_larger(board, u32(parent), draw, numbers, edit layers[1].boards)
      parent += 1
    }

    if size + 1 == @draws.size {
      @score(layers[0], layers[1].boards, edit scorer)
    } else {
      @add_cards(layers[0], edit layers[1])
      @deal(size + 1, edit layers[1..], edit scorer)
    }
  }
}

inline fn push_larger(
  board: Board,
  parent: u32,
  draw: Draw,
  numbers: [u32],
  edit boards: List<Board>,
) {
  (from, had) = if draw.restarts { (0, u8(0)) } else { (Int(board.pile), board.taken) }
  var taken = had + 1
  for at in from..draw.end {
    pile = draw.piles[at]
    if pile.left >= taken {
      ways = Int(with_copy(board.ways, pile.left - taken + 1, taken))
      number = if numbers.is_empty() { 0 } else { numbers[pile.card.place] }
      boards.push(Board { ways, card: pile.card, taken, pile: u16(at), parent, number })
    }

    taken = 1
  }
}

simd fn Walk.add_cards(self, smaller: Layer, edit layer: Layer) {
  count = layer.boards.size
  layer.states.grow_to(@players.size * count, smaller.states[0])
  for player in 0..@players.size {
    before = smaller.states.chunk(player, smaller.boards.size)
    edit after = layer.states.chunk(player, count)
    for at, board in layer.boards { after[at] = @machine.add(before[board.parent], board.card) }
  }
}

simd fn Walk.score<S: Scorer + Copy>(self, smaller: Layer, finished: [Board], edit scorer: S) {
  var leads = [Lead(0); layer_size + 64]
  for boards in finished.chunks(leads.size) {
    for at, board in boards { leads[at] = scorer.first_lead(board) }
    @show_hands(smaller, boards, edit leads)
    for at, board in boards { scorer.score(board, leads[at]) }
  }
}

// Has each player challenge each board's lead.
inline fn Walk.show_hands(self, smaller: Layer, boards: [Board], edit leads: [Lead]) {
  require boards.size <= leads.size

  claim every at, board in boards {
    is_lead_after(
      leads[at],
      (old leads)[at],
      @players,
      @strengths_on(smaller, board, @players.size),
    )
  }

  for number, player in @players {
    before = smaller.states.chunk(number, smaller.boards.size)
    for at, board in boards {
      invariant every other, each in boards {
        is_lead_after(
          leads[other],
          (old leads)[other],
          @players[..if other < at { number + 1 } else { number }],
          @strengths_on(smaller, each, if other < at { number + 1 } else { number }),
        )
      }

      strength = @machine.add(before[board.parent], board.card).strength()
      spec lead = leads[at]
      leads[at] = challenged(leads[at], strength, player.bit)
      proof one_more_player(
        leads[at],
        lead,
        (old leads)[at],
        @players[..number],
        @strengths_on(smaller, board, number),
        player,
        strength,
      )
    }
  }
}

// The strengths of the first `count` players on a finished board.
spec fn Walk.strengths_on(self, smaller: Layer, board: Board, count: Int) -> [Int] {
  if count <= 0 { return [] }
  state = smaller.states.get((count - 1) * smaller.boards.size + board.parent) else return []
  @strengths_on(smaller, board, count - 1) + [@machine.strength_with(state, board.card)]
}
