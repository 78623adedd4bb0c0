// Spells out every way to make each combination, and numbers their strengths.
//
// After this stage, nothing needs to know about runs, flushes, kickers or tie-breakers. A hand's
// strength is just that of the best pattern whose slots its cards can fill.
import ./budget { Budget }
import ./cards { Card, Catalog }
import ./errors { RulesError }
import ./names { Names }
import ./rules { Allowed, Combination, Part, Rules, Suits }

// Bit i stands for the deck's suit i.
pub type SuitSet = u64

// A place for one card, of this rank and any of these suits.
pub data Slot { rank: Int, suits: SuitSet }

pub fn Slot.takes(self, suit: Int) -> Bool { (@suits >> suit) & 1 == 1 }

pub fn Slot.takes_as_itself(self, card: Card) -> Bool { card.place == @rank and @takes(card.suit) }

// Strengths start at 1, which leaves 0 for a hand that makes no combination.
pub data Pattern { combination: Int, slots: List<Slot>, strength: u32 }

// The ranks that one part uses, from its top down, and the numbers that tie-breakers compare.
data Choice { ranks: List<Int>, score: List<Int> }

// How many ranks each of a combination's parts has, once any kickers have been left out.
type Counts = List<Int>

// In a key, this loses to any rank or suit.
const missing = Int.min_value()

// Roughly what a small list takes besides its items.
pub const list_bytes = 48

// Returns the patterns in order, from the weakest. Of those that tie, the longest come first.
pub fn list_patterns(rules: Rules, catalog: Catalog, edit budget: Budget) -> List<Pattern> {
  run_order = (rules.run_order else rules.deck.ranks).map(name => catalog.ranks.position(name))
  var patterns = List<Pattern>(), strength = u32(0)
  for index, combination in reverse rules.combinations {
    check(combination, rules.hand_size)
    var ways = List<(List<Int>, List<Slot>)>()
    for counts in rank_counts(combination, edit budget) {
      ways.append(keyed_slots(combination, counts, catalog, run_order, edit budget))
    }

    ways.sort_with((a, b) => a.0 < b.0)
    for at, (key, slots) in ways {
      if at == 0 or key != ways[at - 1].0 { strength += 1 }
      patterns.push(Pattern { combination: index, slots, strength })
    }
  }

  patterns
}

fn check(combination: Combination, hand_size: Int) {
  name = combination.name
  if combination.parts.is_empty() { fail RulesError.bad_combination(name, "has no parts") }
  if combination.parts.sum(part => part.card_count()) > hand_size {
    fail RulesError.bad_combination(name, "has more cards than a hand")
  }

  for tie_breaker in combination.tie_breakers {
    part = match tie_breaker {
      :high(position) | :low(position) | :suit(position) => position
    }

    if part >= combination.parts.size {
      fail RulesError.bad_combination(name, "has no part {part} to break ties by")
    }
  }
}

// Returns each way to leave out kickers that keeps a card, from the most cards to the fewest.
fn rank_counts(combination: Combination, edit budget: Budget) -> List<Counts> {
  var all: List<Counts> = [[]]
  for part in combination.parts {
    fewest = if part.is_kickers { 0 } else { part.rank_count }
    var longer = List<Counts>()
    for counts in all {
      for count in reverse fewest..=part.rank_count {
        budget.spend(list_bytes + 16 * counts.size)
        longer.push(counts + [count])
      }
    }

    all = longer
  }

  all.retain(counts => counts.sum() > 0)
  all.sort_by(counts => -first_slot(combination, counts, counts.size))
  all
}

// The slots follow the order of the parts, and each part's begin with its top card.
fn first_slot(combination: Combination, counts: Counts, part: Int) -> Int {
  var slot = 0
  for at, earlier in combination.parts[..part] { slot += counts[at] * earlier.cards_per_rank }
  slot
}

// Returns each way to make the combination, with a key that's larger for the way that wins.
fn keyed_slots(
  combination: Combination,
  counts: Counts,
  catalog: Catalog,
  run_order: [Int],
  edit budget: Budget,
) -> List<(List<Int>, List<Slot>)> {
  plans = suit_plans(combination, counts, catalog.suits, edit budget)
  var ways = List<(List<Int>, List<Slot>)>()
  for layout in rank_layouts(combination, counts, catalog.ranks, run_order, edit budget) {
    var ranks = List<Int>()
    for at, part in combination.parts {
      for rank in layout[at].ranks { ranks.grow_by(part.cards_per_rank, rank) }
    }

    for plan in plans {
      key = tie_key(combination, counts, layout, plan)
      budget.spend(3 * list_bytes + 8 * key.size + 32 * ranks.size)
      ways.push((key, List.filled_by(ranks.size, at => Slot { rank: ranks[at], suits: plan[at] })))
    }
  }

  ways
}

fn tie_key(
  combination: Combination,
  counts: Counts,
  layout: [Choice],
  plan: [SuitSet],
) -> List<Int> {
  var key = List<Int>()
  for tie_breaker in combination.tie_breakers {
    // Ranks are compared from the top down, so missing kickers come last where they're below every
    // rank, and first where they're above.
    match tie_breaker {
      :high(part) => {
        key.extend(layout[part].score)
        key.grow_by(combination.parts[part].rank_count - counts[part], missing)
      }
      :low(part) => {
        key.grow_by(combination.parts[part].rank_count - counts[part], missing)
        key.append(layout[part].score.map(number => -number))
      }
      :suit(part) if counts[part] == 0 => key.push(missing)
      :suit(part) => key.push(plan[first_slot(combination, counts, part)].trailing_zeros())
    }
  }

  key
}

// Returns each way to choose ranks for all of the parts.
fn rank_layouts(
  combination: Combination,
  counts: Counts,
  ranks: Names,
  run_order: [Int],
  edit budget: Budget,
) -> List<List<Choice>> {
  var layouts: List<List<Choice>> = [[]], layout_bytes = 0
  for at, part in combination.parts {
    is_allowed = part.ranks.flags(ranks)
    choices = match part.arrangement {
      :consecutive if counts[at] > 0 => runs(counts[at], is_allowed, run_order)
      else => rank_sets(counts[at], part.arrangement == :unrestricted, is_allowed, edit budget)
    }

    layout_bytes += 3 * list_bytes + 16 * counts[at]
    var longer = List<List<Choice>>()
    for layout in layouts {
      for choice in choices {
        if clashes(combination.parts, layout, choice) { continue }
        budget.spend(layout_bytes)
        longer.push(layout + [choice])
      }
    }

    layouts = longer
  }

  layouts
}

// Whether a choice for the next part takes a rank that an earlier part keeps for itself.
fn clashes(parts: [Part], layout: [Choice], choice: Choice) -> Bool {
  if parts[layout.size].arrangement == :unrestricted { return false }
  for at, earlier in layout {
    if parts[at].arrangement == :unrestricted { continue }
    if earlier.ranks.any(rank => choice.ranks.has(rank)) { return true }
  }

  false
}

fn runs(count: Int, is_allowed: [Bool], run_order: [Int]) -> List<Choice> {
  var choices = List<Choice>()
  for end in count..=run_order.size {
    ranks = run_order[end - count..end].reversed()
    if ranks.all(rank => is_allowed[rank]) and Set.of(ranks).size == ranks.size {
      choices.push(Choice { ranks, score: List.filled_by(count, step => end - step) })
    }
  }

  choices
}

fn rank_sets(
  count: Int,
  may_repeat: Bool,
  is_allowed: [Bool],
  edit budget: Budget,
) -> List<Choice> {
  allowed = List.filled_by(is_allowed.size, rank => rank).filter(rank => is_allowed[rank])
  gap = if may_repeat { 0 } else { 1 }

  // Each set is a falling list of positions in `allowed`, which leaves room below for the rest.
  var sets: List<List<Int>> = [[]]
  for still_to_come in reverse 0..count {
    var longer = List<List<Int>>()
    for set in sets {
      highest = if set.last() is some(last) { last - gap } else { allowed.size - 1 }
      for next in still_to_come * gap..=highest {
        budget.spend(list_bytes + 16 * count)
        longer.push(set + [next])
      }
    }

    sets = longer
  }

  sets.map(set => {
    ranks = set.map(at => allowed[at])
    Choice { ranks, score: ranks }
  })
}

// Returns lists that have a set of suits for each slot. Cards obey the combination's rules about
// suits exactly when they fit one of those lists.
fn suit_plans(
  combination: Combination,
  counts: Counts,
  suits: Names,
  edit budget: Budget,
) -> List<List<SuitSet>> {
  starts = List.filled_by(counts.size + 1, part => first_slot(combination, counts, part))
  size = starts[counts.size]
  var demands: List<(Suits, Int, Int)> = [(combination.suits, 0, size)]
  for at, part in combination.parts {
    if counts[at] > 0 { demands.push((part.suits, starts[at], starts[at + 1])) }
  }

  // A card whose suit breaks ties needs a plan for each suit, so that each has its own strength.
  for tie_breaker in combination.tie_breakers {
    :suit(part) = tie_breaker else continue
    if counts[part] > 0 { demands.push((:same, starts[part], starts[part] + 1)) }
  }

  every_suit = suit_set(List.filled(suits.count(), true))
  single_suits = List.filled_by(suits.count(), suit => u64(1) << suit)
  var plans: List<List<SuitSet>> = [List.filled(size, every_suit)]
  for (rule, from, to) in demands {
    match rule {
      :unrestricted => {}
      :same => plans = narrowed(plans, from, to, single_suits, edit budget)
      :one_of(groups) => {
        sets = groups.map(group => suit_set(Allowed.only(group).flags(suits)))
        plans = narrowed(plans, from, to, sets, edit budget)
      }
      :different => for at in from..to {
        plans = narrowed(plans, at, at + 1, single_suits, edit budget)
        plans.retain(plan => not plan[from..at].has(plan[at]))
      }
    }
  }

  plans
}

// Splits each plan into one for each group, in which the slots in from..to only take that group.
fn narrowed(
  plans: [List<SuitSet>],
  from: Int,
  to: Int,
  groups: [SuitSet],
  edit budget: Budget,
) -> List<List<SuitSet>> {
  var results = List<List<SuitSet>>()
  for plan in plans {
    for group in groups {
      if plan[from..to].any(suits => suits & group == 0) { continue }
      budget.spend(list_bytes + 8 * plan.size)
      var narrower = copy plan
      for edit suits in narrower[from..to] { suits &= group }
      results.push(narrower)
    }
  }

  results
}

pub spec fn is_set_of(suits: SuitSet, has_suit: [Bool]) -> Bool {
  every suit in 0..64 { has_bit(suits, suit) == (has_suit.get(suit) == true) }
}

pub fn suit_set(has_suit: [Bool]) -> SuitSet {
  claim is_set_of(result, has_suit)

  var suits: SuitSet = 0
  for suit, is_in in has_suit {
    if is_in { suits |= u64(1) << suit }
  }

  suits
}
