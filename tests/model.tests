// A slow and obvious reading of the rules, which tries every selection from a hand. It works on
// names, and calls none of the package's code.
import showdown { Allowed, Combination, Deck, Part, Rules, Suits, TieBreaker }

// The rank and suit that a card is played as.
pub data Face { rank: Text, suit: Text }

// The greater value wins. It's empty for a hand that makes nothing.
pub type Value = List<Int>

// How many ranks a selection has in each part.
type Counts = List<Int>

pub fn best_value(rules: Rules, hand: [Text]) -> Value {
  var best = Value()
  for combination in rules.combinations {
    options = hand.map(card => faces_of(rules, combination, card))
    for counts in allowed_counts(combination.parts) {
      best = max(best, best_completion(rules, combination, counts, [], options))
    }
  }

  best
}

// Only kickers may be left out.
fn allowed_counts(parts: [Part]) -> List<Counts> {
  part = parts.first() else return [[]]
  List
    .filled_by(part.rank_count + 1, count => count)
    .filter(count => part.is_kickers or count == part.rank_count)
    .flat_map(count => allowed_counts(parts[1..]).map(rest => [count] + rest))
}

fn card_count(combination: Combination, counts: Counts) -> Int {
  List.filled_by(counts.size, at => counts[at] * combination.parts[at].cards_per_rank).sum()
}

// `unused` has the faces that each card that's left may be played as.
fn best_completion(
  rules: Rules,
  combination: Combination,
  counts: Counts,
  chosen: [Face],
  unused: [List<Face>],
) -> Value {
  if chosen.size == card_count(combination, counts) {
    return value_with(rules, combination, counts, chosen) else []
  }

  var best = Value()
  for at, faces in unused {
    if unused[..at].has(faces) { continue }
    others = unused[..at] + unused[at + 1..]
    for face in faces {
      if not may_follow(rules, combination, counts, chosen, face) { continue }
      best = max(best, best_completion(rules, combination, counts, chosen + [face], others))
    }
  }

  best
}

// `value_with` refuses a part whose ranks split a set or rise, so it saves time not to go on with
// one.
fn may_follow(
  rules: Rules,
  combination: Combination,
  counts: Counts,
  chosen: [Face],
  face: Face,
) -> Bool {
  var at = chosen.size
  for position, part in combination.parts {
    if at == 0 { break }
    if at < counts[position] * part.cards_per_rank {
      last = chosen[chosen.size - 1]
      if at % part.cards_per_rank != 0 { return face.rank == last.rank }
      return heights_of(rules, part, [last.rank, face.rank], false) is not none
    }

    at -= counts[position] * part.cards_per_rank
  }

  true
}

// A card of the hand, and what it's played as.
pub data Play { card: Text, face: Face }

// Counts the times that a wild card is shown as the same card as an earlier one, or stands in for a
// card that the hand holds.
pub fn repeat_count(rules: Rules, hand: [Text], plays: [Play]) -> Int {
  wilds = plays.filter(play => is_wild(rules, play.card))
  twins = wilds.size - Set.of(wilds.map(play => copy play.face)).size
  twins + wilds.count(play => {
    shown = play.face.rank + play.face.suit
    shown != play.card and hand.has(shown)
  })
}

// Counts the plays that are shown as a card which the deck has no copy of.
pub fn absent_count(rules: Rules, plays: [Play]) -> Int {
  plays.count(play => not is_in_deck(rules.deck, play.face))
}

// A selection's repeats, then its cards that aren't in the deck, and then its wild cards. The least
// is the one to show.
pub fn clutter(rules: Rules, hand: [Text], plays: [Play]) -> (Int, Int, Int) {
  wild_count = plays.count(play => is_wild(rules, play.card))
  (repeat_count(rules, hand, plays), absent_count(rules, plays), wild_count)
}

// What a search for a tidier selection has to match, and has to beat.
data Goal { hand: List<Text>, value: Value, clutter: (Int, Int, Int) }

// Whether the hand has a selection that's just as good as this one, and has less clutter.
pub fn has_tidier(rules: Rules, combination: Combination, hand: [Text], plays: [Play]) -> Bool {
  value = value_of(rules, combination, plays.map(play => copy play.face)) else panic("it's legal")
  goal = Goal { hand, value, clutter: clutter(rules, hand, plays) }
  options = hand.map(card => faces_of(rules, combination, card).map(face => Play { card, face }))
  allowed_counts(combination.parts)
    .any(counts => can_reach(rules, combination, counts, goal, [], options))
}

// `unused` has the ways to play each card that's left. Another card never takes clutter away.
fn can_reach(
  rules: Rules,
  combination: Combination,
  counts: Counts,
  goal: Goal,
  chosen: [Play],
  unused: [List<Play>],
) -> Bool {
  if clutter(rules, goal.hand, chosen) >= goal.clutter { return false }
  faces = chosen.map(play => copy play.face)
  if chosen.size == card_count(combination, counts) {
    return value_with(rules, combination, counts, faces) == goal.value
  }

  for at, plays in unused {
    if unused[..at].has(plays) { continue }
    others = unused[..at] + unused[at + 1..]
    for play in plays {
      if may_follow(rules, combination, counts, faces, play.face)
          and can_reach(rules, combination, counts, goal, chosen + [play], others) {
        return true
      }
    }
  }

  false
}

pub fn is_wild(rules: Rules, card: Text) -> Bool { rules.wilds.any(wild => wild.cards.has(card)) }

// Everything that a card may be played as.
pub fn faces_of(rules: Rules, combination: Combination, card: Text) -> List<Face> {
  all_faces(rules.deck).filter(face => {
    card == face.rank + face.suit or rules.wilds.any(wild => {
      wild.cards.has(card)
        and allows(wild.ranks, face.rank)
        and allows(wild.suits, face.suit)
        and allows(wild.combinations, combination.name)
    })
  })
}

fn all_faces(deck: Deck) -> List<Face> {
  deck.ranks.flat_map(rank => deck.suits.map(suit => Face { rank, suit }))
}

// Returns none unless the faces make the combination, part by part and each from its top card down.
pub fn value_of(rules: Rules, combination: Combination, faces: [Face]) -> Value? {
  allowed_counts(combination.parts)
    .filter_map(counts => value_with(rules, combination, counts, faces))
    .max_by(value => copy value)
}

fn value_with(rules: Rules, combination: Combination, counts: Counts, faces: [Face]) -> Value? {
  if faces.is_empty() or faces.size != card_count(combination, counts) { return none }
  if not obeys(combination.suits, faces) { return none }

  var rest = copy faces
  var reserved = List<Text>()
  var heights = List<List<Int>>()
  var top_suits = List<Int>()
  for position, part in combination.parts {
    own = copy rest[..counts[position] * part.cards_per_rank]
    rest = rest.split_off(own.size)
    ranks = List.filled_by(counts[position], at => copy own[at * part.cards_per_rank].rank)
    for at, face in own {
      if face.rank != ranks[at / part.cards_per_rank] or not allows(part.ranks, face.rank) {
        return none
      }
    }

    if not own.is_empty() and not obeys(part.suits, own) { return none }
    if part.arrangement != :unrestricted { reserved.extend(ranks) }
    heights.push(try heights_of(rules, part, ranks, prefers_low(combination, position)))
    top_suits.push(
      if own.first() is some(top) { try rules.deck.suits.find(top.suit) } else { -far }
    )
  }

  if Set.of(reserved).size != reserved.size { return none }

  var value: Value = [-(try rules.combinations.find_where(other => other.name == combination.name))]
  for tie_breaker in combination.tie_breakers {
    match tie_breaker {
      :high(part) => value.append(from_the_top(combination.parts[part], heights[part], -far))
      :low(part) => value.append(
        from_the_top(combination.parts[part], heights[part], far).map(height => -height)
      )
      :suit(part) => value.push(top_suits[part])
    }
  }

  value
}

// No rank or suit is this far from 0.
const far = 1_000_000

// Lists the heights of all of a part's ranks, with each missing kicker at this height.
fn from_the_top(part: Part, heights: [Int], missing: Int) -> List<Int> {
  (heights + List.filled(part.rank_count - heights.size, missing)).sorted().reversed()
}

fn heights_of(rules: Rules, part: Part, ranks: [Text], is_low: Bool) -> List<Int>? {
  if part.arrangement != :consecutive {
    heights = ranks.filter_map(rank => rules.deck.ranks.find(rank))
    return if heights.reversed().is_sorted() { heights } else { none }
  }

  // A run may fit in two places of the run order, and its holder takes the better one.
  order = rules.run_order else rules.deck.ranks
  places = List
    .filled_by(order.size, at => at)
    .filter(at => order[at..].first_items(ranks.size) == ranks.reversed())
  bottom = try if is_low { places.first() } else { places.last() }
  List.filled_by(ranks.size, step => bottom + step).reversed()
}

// From the lowest, the ranks that the deck has a card of and some run allows, but that the run
// order leaves out.
pub fn forgotten_ranks(rules: Rules) -> List<Text> {
  parts = rules.combinations.flat_map(combination => copy combination.parts)
  rules.deck.ranks.filter(rank => {
    rules.deck.suits.any(suit => is_in_deck(rules.deck, Face { rank, suit }))
      and parts.any(part => part.arrangement == :consecutive and allows(part.ranks, rank))
      and not (rules.run_order else rules.deck.ranks).has(rank)
  })
}

fn is_in_deck(deck: Deck, face: Face) -> Bool {
  name = face.rank + face.suit
  (deck.exceptions.first_where(((other, _)) => other == name)?.1 else deck.copies) > 0
}

fn prefers_low(combination: Combination, part: Size) -> Bool {
  first = combination.tie_breakers.first_where(by => by == :high(part) or by == :low(part))
  first == TieBreaker.low(part)
}

fn obeys(rule: Suits, faces: [Face]) -> Bool {
  suit_count = Set.of(faces.map(face => copy face.suit)).size
  match rule {
    :unrestricted => true
    :same => suit_count == 1
    :different => suit_count == faces.size
    :one_of(groups) => groups.any(group => faces.all(face => group.has(face.suit)))
  }
}

fn allows(allowed: Allowed, name: Text) -> Bool {
  match allowed {
    :all => true
    :only(names) => names.has(name)
  }
}
