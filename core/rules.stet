// What a designer writes to say which hands beat which.
import ./cards { Card, Catalog, Deck }
import ./errors { RulesError }
import ./names { Names }

// Compiling and dealing both recurse once for each card, so this bounds their stack.
pub type HandSize = Int where 1 <= it <= 64

pub data Rules {
  deck: Deck,
  // How many cards a finished hand has. It counts as the best combination among them.
  hand_size: HandSize,
  // From the best to the worst.
  combinations: List<Combination>,
  // The order of the ranks in a run, from low to high, if it isn't the deck's. A rank may be listed
  // twice, as an ace that's both low and high is, but no run uses it twice. One may only be left
  // out if the deck has no card of it, or no run's part allows it.
  run_order: List<Text>? = none,
  wilds: List<Wild> = [],
}

// Whether the run order has the rank of each card in the deck that some run allows.
pub spec fn forgets_no_rank(rules: Rules, catalog: Catalog) -> Bool {
  order = rules.run_order else return true
  every card: Card {
    if catalog.has(card)
        and catalog.copies[card.index] > 0
        and catalog.ranks.list.get(card.place) is some(rank) {
      order.has(rank) or not any combination in rules.combinations { combination.has_run_of(rank) }
    }
  }
}

internal spec fn Combination.has_run_of(self, rank: Text) -> Bool {
  any part in @parts { part.arrangement == :consecutive and part.ranks.allows(rank) }
}

pub fn check_run_order(rules: Rules, catalog: Catalog) {
  claim if succeeds { forgets_no_rank(rules, catalog) }

  order = rules.run_order else return
  is_listed = Allowed.only(order).flags(catalog.ranks)
  var is_in_run = List.filled(is_listed.size, false)
  for at, combination in rules.combinations {
    invariant is_in_run.size == is_listed.size and every rank, name in catalog.ranks.list {
      is_in_run[rank] or not any done in rules.combinations[..at] { done.has_run_of(name) }
    }

    combination.mark_run_ranks(catalog.ranks, edit is_in_run)
  }

  for rank, name in catalog.ranks.list {
    if is_in_run[rank] and not is_listed[rank] and catalog.most_copies(rank) > 0 {
      fail RulesError.not_in_run_order(name)
    }
  }
}

fn Combination.mark_run_ranks(self, ranks: Names, edit marks: [Bool]) {
  require marks.size == ranks.list.size

  claim if succeeds {
    every rank, name in ranks.list { marks[rank] == ((old marks)[rank] or @has_run_of(name)) }
  }

  for part in @parts {
    if part.arrangement != :consecutive { continue }
    for rank, is_allowed in part.ranks.flags(ranks) { marks[rank] |= is_allowed }
  }
}

// Lets some cards stand in for any card of these ranks and suits, within these combinations. A card
// may be in several Wilds, and can still be played as itself. A joker that's in none is a blank.
pub data Wild {
  cards: List<Text>,
  ranks: Allowed = :all,
  suits: Allowed = :all,
  combinations: Allowed = :all,
}

// Whether the designer lets the card of this name be played as this rank and suit.
pub spec fn may_play_as(
  wilds: [Wild],
  card: Text,
  rank: Text,
  suit: Text,
  combination: Text,
) -> Bool {
  card == rank + suit or any wild in wilds {
    wild.cards.has(card)
      and wild.ranks.allows(rank)
      and wild.suits.allows(suit)
      and wild.combinations.allows(combination)
  }
}

// A kind of hand, such as a full house. A card can be in only one of its parts.
pub data Combination {
  name: Text,
  parts: List<Part>,
  // These are tried in order, and two hands tie if none of them tells the two apart.
  tie_breakers: List<TieBreaker>,
  // A rule for all of the combination's cards together.
  suits: Suits = :unrestricted,
}

// Some ranks, with the same number of cards of each.
pub data Part {
  rank_count: HandSize,
  cards_per_rank: HandSize = 1,
  arrangement: Arrangement = :different,
  ranks: Allowed = :all,
  suits: Suits = :unrestricted,
  // Whether the combination can do without any or all of these ranks, so long as it has a card.
  // Those that are there obey the part's rules, and each has all of its cards.
  is_kickers: Bool = false,
}

// How a part's ranks relate. Unless they're unrestricted, they differ from each other, and from
// those of every other part that isn't unrestricted.
pub type Arrangement = different | consecutive | unrestricted

// With `one_of`, the cards' suits all have to be in the same one of the groups, such as the colors.
pub type Suits = unrestricted | same | different | one_of(List<List<Text>>)

// Which names of ranks, suits or combinations are allowed.
pub type Allowed = all | only(List<Text>)

// Each holds the position of a part, counting from 0. `high` and `low` compare its ranks from the
// top down, and say which wins. A run's top is its last rank in the run order. With `suit`, the
// higher suit of the part's top card wins.
//
// A missing kicker counts as below every rank for `high`, and above every rank for `low`. For
// `suit`, a part that has no cards loses to any that has.
pub type TieBreaker = high(Size) | low(Size) | suit(Size)

// Cards of one rank, such as a pair.
pub fn Part.of_a_kind(cards: HandSize) -> Part { Part { rank_count: 1, cards_per_rank: cards } }

// Sets of different ranks that are compared together. Two pair is `sets(2, 2)`.
pub fn Part.sets(count: HandSize, cards_per_set: HandSize) -> Part {
  Part { rank_count: count, cards_per_rank: cards_per_set }
}

// Cards of different ranks.
pub fn Part.singles(cards: HandSize) -> Part { Part { rank_count: cards } }

// Cards of different ranks, which a hand may be short of.
pub fn Part.kickers(cards: HandSize) -> Part { Part { rank_count: cards, is_kickers: true } }

// Cards of consecutive ranks.
pub fn Part.run(cards: HandSize) -> Part { Part { rank_count: cards, arrangement: :consecutive } }

// Cards that may repeat any rank in the combination.
pub fn Part.any_cards(cards: HandSize) -> Part {
  Part { rank_count: cards, arrangement: :unrestricted }
}

pub fn Part.card_count(self) -> Int { @rank_count * @cards_per_rank }

// Says for each of the names whether it's allowed.
internal fn Allowed.flags(self, names: Names) -> List<Bool> {
  claim if succeeds { @is_flagged_by(result, names.list) }

  :only(listed) = self else return List.filled(names.count(), true)
  var flags = List.filled(names.count(), false)
  for name in listed { flags[names.position(name)] = true }
  flags
}

internal spec fn Allowed.is_flagged_by(self, flags: [Bool], names: [Text]) -> Bool {
  flags.size == names.size and every position, name in names { flags[position] == @allows(name) }
}

internal spec fn Allowed.allows(self, name: Text) -> Bool {
  match self {
    :all => true
    :only(listed) => listed.has(name)
  }
}
