// A slow and obvious reading of the rules, which tries every selection from a hand. It works on
// names, and calls none of the package's code.
import showdown { Allowed, Combination, Deck, Part, Rules, Suits, TieBreaker }

// The rank and suit that a card is played as.
pub data Face { rank: Text, suit: Text }

// The greater value wins. It's empty for a hand that makes nothing.
pub type Value = List<Int>

pub fn best_value(rules: Rules, hand: [Text]) -> Value {
  var best = Value()
  for combination in rules.combinations {
    options = hand.map(card => faces_of(rules, combination, card))
    best = max(best, best_completion(rules, combination, [], options))
  }

  best
}

// `unused` has the faces that each card that's left may be played as.
fn best_completion(
  rules: Rules,
  combination: Combination,
  chosen: [Face],
  unused: [List<Face>],
) -> Value {
  if chosen.size == combination.parts.sum(part => part.rank_count * part.cards_per_rank) {
    return value_of(rules, combination, chosen) else []
  }

  var best = Value()
  for at, faces in unused {
    if unused[..at].has(faces) { continue }
    others = unused[..at] + unused[at + 1..]
    for face in faces {
      if not may_follow(rules, combination, chosen, face) { continue }
      best = max(best, best_completion(rules, combination, chosen + [face], others))
    }
  }

  best
}

// `value_of` refuses a part whose ranks split a set or rise, so it saves time not to go on with
// one.
fn may_follow(rules: Rules, combination: Combination, chosen: [Face], face: Face) -> Bool {
  var at = chosen.size
  for part in combination.parts {
    if at == 0 { break }
    if at < part.rank_count * part.cards_per_rank {
      last = chosen[chosen.size - 1]
      if at % part.cards_per_rank != 0 { return face.rank == last.rank }
      return heights_of(rules, part, [last.rank, face.rank], false) is not none
    }

    at -= part.rank_count * part.cards_per_rank
  }

  true
}

// Everything that a card may be played as.
pub fn faces_of(rules: Rules, combination: Combination, card: Text) -> List<Face> {
  all_faces(rules.deck).filter(face => {
    card == face.rank + face.suit or rules.wilds.any(wild => {
      wild.cards.has(card)
        and allows(wild.ranks, face.rank)
        and allows(wild.suits, face.suit)
        and allows(wild.combinations, combination.name)
    })
  })
}

fn all_faces(deck: Deck) -> List<Face> {
  deck.ranks.flat_map(rank => deck.suits.map(suit => Face { rank, suit }))
}

// Returns none unless the faces make the combination, part by part and each from its top card down.
pub fn value_of(rules: Rules, combination: Combination, faces: [Face]) -> Value? {
  if not obeys(combination.suits, faces) { return none }

  var rest = copy faces, reserved = List<Text>(), heights = List<List<Int>>(), tops = List<Face>()
  for position, part in combination.parts {
    own = copy rest[..part.rank_count * part.cards_per_rank]
    rest = rest.split_off(own.size)
    ranks = List.filled_by(part.rank_count, at => copy own[at * part.cards_per_rank].rank)
    for at, face in own {
      if face.rank != ranks[at / part.cards_per_rank] or not allows(part.ranks, face.rank) {
        return none
      }
    }

    if not obeys(part.suits, own) { return none }
    if part.arrangement != :unrestricted { reserved.extend(ranks) }
    heights.push(try heights_of(rules, part, ranks, prefers_low(combination, position)))
    tops.push(own[0])
  }

  if not rest.is_empty() or Set.of(reserved).size != reserved.size { return none }

  var value: Value = [-(try rules.combinations.find_where(other => other.name == combination.name))]
  for tie_breaker in combination.tie_breakers {
    match tie_breaker {
      :high(part) => value.extend(heights[part])
      :low(part) => value.append(heights[part].map(height => -height))
      :suit(part) => value.push(try rules.deck.suits.find(tops[part].suit))
    }
  }

  value
}

fn heights_of(rules: Rules, part: Part, ranks: [Text], is_low: Bool) -> List<Int>? {
  if part.arrangement != :consecutive {
    heights = ranks.filter_map(rank => rules.deck.ranks.find(rank))
    return if heights.reversed().is_sorted() { heights } else { none }
  }

  // A run may fit in two places of the run order, and its holder takes the better one.
  order = rules.run_order else rules.deck.ranks
  places = List
    .filled_by(order.size, at => at)
    .filter(at => order[at..].first_items(ranks.size) == ranks.reversed())
  [try if is_low { places.first() } else { places.last() }]
}

fn prefers_low(combination: Combination, part: Size) -> Bool {
  first = combination.tie_breakers.first_where(by => by == :high(part) or by == :low(part))
  first == TieBreaker.low(part)
}

fn obeys(rule: Suits, faces: [Face]) -> Bool {
  suit_count = Set.of(faces.map(face => copy face.suit)).size
  match rule {
    :unrestricted => true
    :same => suit_count == 1
    :different => suit_count == faces.size
    :one_of(groups) => groups.any(group => faces.all(face => group.has(face.suit)))
  }
}

fn allows(allowed: Allowed, name: Text) -> Bool {
  match allowed {
    :all => true
    :only(names) => names.has(name)
  }
}
