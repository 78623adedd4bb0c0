// Makes up games that use every feature of the rules.
import random { Rng }
import showdown {
  Allowed, Arrangement, Combination, Deck, Part, Rules, Suits, Table, TieBreaker, Wild,
}
import ../test/common/tools { between }

// The least and the most of each thing that a game may have. A game that's like poker may have one
// more card in a hand.
pub data Limits {
  ranks: (Int, Int) = (1, 4),
  suits: (Int, Int) = (1, 4),
  copies: (Int, Int) = (1, 2),
  hand_size: (Int, Int) = (1, 4),
  cards_per_rank: Int = 2,
  combination_size: Int = 4,
}

// A game that's large in every way would take too long, so each of these is large in one.
const long_hands = Limits {
  ranks: (2, 3),
  suits: (2, 3),
  copies: (2, 3),
  hand_size: (5, 9),
  cards_per_rank: 5,
  combination_size: 5,
}

const many_ranks = Limits { ranks: (5, 17), suits: (2, 3), hand_size: (2, 3) }
const many_suits = Limits { ranks: (1, 3), suits: (5, 10), hand_size: (2, 3), cards_per_rank: 3 }

// A test tries each of these, so that a failure says what kind of game it was.
pub type Scale = small | long_hands | many_ranks | many_suits

pub const larger_scales = [Scale.long_hands, :many_ranks, :many_suits]

// A test of any game takes one of these as its parameter.
pub data Pick { seed: u32, is_like_poker: Bool }

// Starts such a test, which then runs once for each scale. Returns a game, and the generator for
// whatever else the test makes up.
pub fn Pick.game(self, scales: [Scale] = Scale.all) -> (Rng, Rules) {
  var rng = random.new(@seed)
  rules = random_game(edit rng, each(scales), @is_like_poker)
  (rng, rules)
}

// Does the same, and compiles the game. Returns none if its deck has too few cards for a hand.
pub fn Pick.playable_game(self) -> (Rng, Rules, Table)? {
  (rng, rules) = @game()
  table = showdown.compile(rules)
  if table.deck().size < rules.hand_size { none } else { (rng, rules, table) }
}

pub fn random_game(edit rng: Rng, scale: Scale, is_like_poker: Bool) -> Rules {
  limits = match scale {
    :small => Limits {}
    :long_hands => long_hands
    :many_ranks => many_ranks
    :many_suits => many_suits
  }

  var rules = if is_like_poker {
    random_flush_rules(edit rng, limits)
  } else {
    random_rules(edit rng, limits)
  }

  if rng.chance(0.5) {
    for edit combination in rules.combinations {
      for edit part in combination.parts { part.is_kickers = rng.chance(0.5) }
    }
  }

  rules
}

pub fn random_rules(edit rng: Rng, limits: Limits = Limits {}) -> Rules {
  deck = random_deck(edit rng, limits)
  hand_size = between(edit rng, limits.hand_size)
  var combinations = List<Combination>()
  for at in 0..1 + rng.below(4) {
    combinations.push(random_combination(edit rng, "combination {at}", deck, hand_size, limits))
  }

  var rules = Rules { deck, hand_size, combinations }
  if rng.chance(0.5) {
    rules.run_order = [deck.ranks[rng.below(deck.ranks.size)]] + deck.ranks
  }

  for _ in 0..rng.below(3) {
    rules.wilds.push(Wild {
      cards: rng.sample(card_names(deck), 1) + some_of(edit rng, deck.jokers),
      ranks: random_allowed(edit rng, deck.ranks, 0.5),
      suits: random_allowed(edit rng, deck.suits, 0.5),
      combinations: random_allowed(edit rng, combinations.map(each => copy each.name), 0.4),
    })
  }

  rules
}

// A small game in which most hands have several wild cards, which compete for the same few suits.
pub fn random_wild_game(edit rng: Rng) -> Rules {
  limits = Limits { ranks: (1, 3), suits: (2, 4), hand_size: (2, 4), cards_per_rank: 4 }
  var rules = random_rules(edit rng, limits)
  rules.deck.jokers.push("wild")
  rules.deck.exceptions.push(("wild", 1 + rng.below(3)))
  for card in rules.deck.jokers + rng.sample(card_names(rules.deck), 2) {
    rules.wilds.push(Wild {
      cards: [card],
      ranks: random_allowed(edit rng, rules.deck.ranks, 0.2),
      suits: random_allowed(edit rng, rules.deck.suits, 0.5),
    })
  }

  rules.hand_size += rng.below(2)
  rules
}

// Leaves about a third of the cards that aren't jokers out of the deck.
pub fn with_gaps(edit rng: Rng, take rules: Rules) -> Rules {
  for name in card_names(Deck { ..rules.deck, jokers: [] }) {
    if rng.chance(0.35) and not rules.deck.exceptions.any(((other, _)) => other == name) {
      rules.deck.exceptions.push((name, 0))
    }
  }

  rules
}

// Each combination either ignores suits or needs one, and whole ranks are wild, as in poker.
pub fn random_flush_rules(edit rng: Rng, limits: Limits = Limits {}) -> Rules {
  var rules = random_rules(edit rng, limits)
  for name in ["one more", "and another"] {
    rules.combinations.push(random_combination(edit rng, name, rules.deck, rules.hand_size, limits))
  }

  parity = rng.below(2)
  for at, edit combination in rules.combinations {
    combination.suits = if at % 2 == parity { :same } else { :unrestricted }
    if at % 2 == parity and rng.chance(0.2) {
      combination.suits = :one_of([rng.sample(rules.deck.suits, 1)])
    }

    combination.tie_breakers.retain(by => at % 2 == parity or by is not :suit(_))
    for edit part in combination.parts { part.suits = :unrestricted }
  }

  for edit wild in rules.wilds {
    wild.cards = some_of(edit rng, rules.deck.jokers)
    if rng.chance(0.5) {
      wild.cards.append(rules.deck.suits.map(suit => rules.deck.ranks[0] + suit))
    }
  }

  rules.hand_size += rng.below(2)
  rules
}

// Every combination needs all of its cards in one suit.
pub fn random_game_of_flushes(edit rng: Rng, scale: Scale) -> Rules {
  var rules = random_game(edit rng, scale, true)
  for edit combination in rules.combinations {
    if combination.suits == :unrestricted { combination.suits = :same }
  }

  rules
}

fn random_deck(edit rng: Rng, limits: Limits) -> Deck {
  var deck = Deck {
    ranks: List.filled_by(between(edit rng, limits.ranks), rank => "{rank}"),
    suits: List.filled_by(between(edit rng, limits.suits), suit => "{Char(u8('a' + suit))}"),
    jokers: List.filled_by(rng.below(3), joker => "*{joker}"),
    copies: between(edit rng, limits.copies),
  }

  if rng.chance(0.3) {
    for name in rng.sample(card_names(deck), 1) { deck.exceptions.push((name, rng.below(4))) }
  }

  deck
}

fn card_names(deck: Deck) -> List<Text> {
  deck.ranks.flat_map(rank => deck.suits.map(suit => rank + suit)) + deck.jokers
}

fn random_combination(
  edit rng: Rng,
  name: Str,
  deck: Deck,
  hand_size: Int,
  limits: Limits,
) -> Combination {
  var parts = List<Part>(), room = min(hand_size, limits.combination_size)
  while room > 0 and (parts.is_empty() or rng.chance(0.6)) {
    cards_per_rank = 1 + rng.below(min(room, limits.cards_per_rank))
    rank_count = 1 + rng.below(room / cards_per_rank)
    room -= rank_count * cards_per_rank
    parts.push(Part {
      rank_count,
      cards_per_rank,
      arrangement: Arrangement.all[rng.below(3)],
      ranks: random_allowed(edit rng, deck.ranks, 0.2),
      suits: random_suits(edit rng, deck, 0.2),
    })
  }

  var tie_breakers = List<TieBreaker>()
  for _ in 0..rng.below(4) {
    part = rng.below(parts.size)
    tie_breakers.push([TieBreaker.high(part), :high(part), :low(part), :suit(part)][rng.below(4)])
  }

  Combination { name, parts, tie_breakers, suits: random_suits(edit rng, deck, 0.4) }
}

fn random_suits(edit rng: Rng, deck: Deck, chance: F64) -> Suits {
  if not rng.chance(chance) { return :unrestricted }
  match rng.below(4) {
    0 | 1 => :same
    2 => :different
    else => :one_of([some_of(edit rng, deck.suits), some_of(edit rng, deck.suits)])
  }
}

fn random_allowed(edit rng: Rng, names: [Text], chance: F64) -> Allowed {
  if rng.chance(chance) { :only(some_of(edit rng, names)) } else { :all }
}

fn some_of(edit rng: Rng, names: [Text]) -> List<Text> {
  count = rng.below(names.size + 1)
  rng.sample(names, count)
}
