// Works out the strength of every hand of some symbols.
import parallel
import ./budget { Budget }
import ./multisets { Multisets }
import ./views { Alphabet, View }

// `strengths` has an item for each full hand, by its number.
pub data Hands { numbers: Multisets, strengths: List<u32>, highest: u32 }

// A symbol that can fill a slot, and the symbol that the slot's view sees it as.
data Filler { symbol: u16, seen_as: u16 }

data GoalId { view: u32, goal: u32 }

// The alphabet has to tell cards apart wherever one of the views does.
pub fn Hands.new(views: [View], alphabet: Alphabet, hand_size: Size, edit budget: Budget) -> Hands {
  numbers = Multisets(alphabet.examples.size, hand_size, 4, edit budget)
  var fillers = List<List<List<Filler>>>()
  for view in views { fillers.push(fillers_of(view, alphabet, edit budget)) }

  var strengths: List<u32> = [0], highest = u32(0)
  for size in 1..=hand_size {
    goals = goals_by_last_symbol(views, fillers, size, numbers.symbol_count, edit budget)
    var larger = List.filled(numbers.count(size), u32(0))
    tops = parallel.map_parts(edit larger, numbers.terms(size), (last, edit part) => {
      var top = u32(0), used = List.filled(numbers.symbol_count, u8(0))
      for id in goals[last] {
        view = views[id.view]
        goal = view.goals[id.goal]
        search = Search {
          numbers,
          slots: view.slots[goal.from..goal.to],
          fillers: fillers[id.view],
          supply: view.supply,
          strength: goal.strength,
        }

        if search.mark_ending_in(last, edit used, edit part) { top = max(top, goal.strength) }
      }

      inherit(edit part, strengths, numbers, size, last)
      top
    })

    highest = max(highest, tops.max() else 0)
    strengths = larger
  }

  Hands { numbers, strengths, highest }
}

// Each list is in order of its symbols.
fn fillers_of(view: View, alphabet: Alphabet, edit budget: Budget) -> List<List<Filler>> {
  var alike = List.filled(view.supply.size, List<Filler>())
  for symbol, card in alphabet.examples {
    seen_as = view.alphabet.symbol_of[card]
    alike[seen_as].push(Filler { symbol: u16(symbol), seen_as })
  }

  budget.spend(4 * view.fillers.sum(seen => seen.sum(symbol => alike[symbol].size)))
  view.fillers.map(
    seen => seen.flat_map(symbol => copy alike[symbol]).sorted_by(filler => filler.symbol)
  )
}

// Lists for each symbol the goals of this size that a hand which ends in it might fill.
fn goals_by_last_symbol(
  views: [View],
  fillers: [List<List<Filler>>],
  size: Int,
  symbol_count: Int,
  edit budget: Budget,
) -> List<List<GoalId>> {
  var lists = List.filled(symbol_count, List<GoalId>())
  for view_number, view in views {
    for number, goal in view.goals {
      if goal.to - goal.from != size { continue }
      id = GoalId { view: u32(view_number), goal: u32(number) }
      slots = view.slots[goal.from..goal.to]
      if slots.any(slot => fillers[view_number][slot].is_empty()) { continue }

      floor = lowest_last_symbol(slots, fillers[view_number], all_of(size))
      for slot in slots {
        for filler in fillers[view_number][slot] {
          if filler.symbol >= floor and lists[filler.symbol].last() != id {
            budget.spend(8)
            lists[filler.symbol].push(id)
          }
        }
      }
    }
  }

  lists
}

// A set of slots has a bit for each.
inline fn all_of(count: Int) -> u64 { u64.max_value() >> (64 - count) }

// No hand whose symbols are all below this one can fill the open slots.
inline fn lowest_last_symbol(slots: [u32], fillers: [List<Filler>], open: u64) -> Int {
  var floor = 0, left = open
  while left != 0 {
    floor = max(floor, fillers[slots[left.trailing_zeros()]][0].symbol)
    left &= left - 1
  }

  floor
}

// Finds the hands that fill one goal exactly, and that the deck can supply.
data Search {
  numbers: read Multisets,
  slots: [u32],
  fillers: [List<Filler>],
  supply: [Int],
  strength: u32,
}

// `part` has the hands that end in this symbol. Returns whether any of them fills the goal.
fn Search.mark_ending_in(self, last: Int, edit used: [u8], edit part: [u32]) -> Bool {
  number = -@numbers.term(@slots.size, last)
  @mark(all_of(@slots.size), last, (last, 0), number, edit used, edit part)
}

// Chooses a hand's symbols from its last down, each with a slot. The next is at least `floor`, and
// comes after the `previous` symbol and slot. `number` sums the terms so far, and `used` counts the
// symbols as the view sees them.
// allow(may-not-terminate): each deeper call has one open slot fewer, and there are at most 64.
fn Search.mark(
  self,
  open: u64,
  floor: Int,
  previous: (Int, Int),
  number: Int,
  edit used: [u8],
  edit part: [u32],
) -> Bool {
  terms = @numbers.terms(open.count_ones())
  var left = open, is_found = false
  while left != 0 {
    slot = left.trailing_zeros()
    left &= left - 1

    // Equal slots are only tried in one order.
    if slot > 0 and (open >> (slot - 1)) & 1 == 1 and @slots[slot - 1] == @slots[slot] { continue }
    fillers = @fillers[@slots[slot]]
    if fillers[fillers.size - 1].symbol < floor { continue }

    // So are two symbols that could take each other's slots, as wild cards can.
    may_swap = slot < previous.1 and fillers.any(filler => filler.symbol == previous.0)
    others = open ^ (u64(1) << slot)
    next_floor = lowest_last_symbol(@slots, @fillers, others)
    for filler in fillers {
      if filler.symbol > previous.0 { break }
      if filler.symbol < floor or used[filler.seen_as] >= @supply[filler.seen_as] { continue }
      if may_swap and @fillers[@slots[previous.1]].has(filler) { continue }

      sum = number + terms[filler.symbol]
      if others == 0 {
        part[sum] = max(part[sum], @strength)
        is_found = true
      } else {
        used[filler.seen_as] += 1
        is_found |= @mark(others, next_floor, (filler.symbol, slot), sum, edit used, edit part)
        used[filler.seen_as] -= 1
      }
    }
  }

  is_found
}

// A hand is at least as strong as it is without any one of its cards. `part` has the hands of this
// size that end in `last`, and `smaller` has all those that have one card fewer.
// allow(deep-input): it recurses once for each card, and a hand has at most 64.
simd fn inherit(edit part: [u32], smaller: [u32], numbers: Multisets, size: Int, last: Int) {
  decreases size

  if size <= 2 {
    without_first = if size == 2 { smaller[last] } else { 0 }
    return raise_to(edit part, smaller[..part.size], without_first)
  }

  raise_to(edit part, smaller[..part.size], 0)

  // Without any other card, it still ends in `last`, so the same goes for the cards before that.
  same_ending = smaller[numbers.term(size - 1, last)..]
  terms = numbers.terms(size - 1)
  for before in 0..=last {
    edit inner = part[terms[before]..terms[before + 1]]
    if size == 3 {
      raise_to(edit inner, same_ending[..inner.size], same_ending[before])
    } else {
      inherit(edit inner, same_ending, numbers, size - 1, before)
    }
  }
}

inline fn raise_to(edit strengths: [u32], others: [u32], least: u32) {
  require others.size == strengths.size

  for at in 0..strengths.size { strengths[at] = max(strengths[at], max(others[at], least)) }
}
