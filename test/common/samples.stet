// Decks and games that several tests or scripts start from.
import showdown { Combination, Copies, Deck, HandSize, Part, Rules, Suits, Wild }
import ../../poker

// Its cards have names such as "0/1", which is rank 0 of suit 1.
pub fn numbered_deck(rank_count: Int, suit_count: Int, copies: Copies = 1) -> Deck {
  Deck {
    ranks: List.filled_by(rank_count, rank => "{rank}"),
    suits: List.filled_by(suit_count, suit => "/{suit}"),
    copies,
  }
}

// Poker with only the ranks from nine up, which is quick to compile.
pub fn short_poker(hand_size: HandSize) -> Rules {
  deck = Deck { ranks: ["9", "T", "J", "Q", "K", "A"], suits: ["c", "d", "h", "s"] }
  Rules { deck, hand_size, combinations: poker.combinations() }
}

// The higher pair wins, and the joker isn't wild.
pub fn pairs_only() -> Rules {
  Rules {
    deck: Deck { ranks: ["1", "2", "3"], suits: ["r", "g"], jokers: ["x"] },
    hand_size: 2,
    combinations: [poker.high("pair", [Part.of_a_kind(2)])],
  }
}

pub fn deuces_wild(copies: Copies = 1) -> Rules {
  var rules = Rules { ..poker.rules(5), wilds: [Wild { cards: ["2c", "2d", "2h", "2s"] }] }
  rules.deck.copies = copies
  rules
}

pub fn poker_with_red_joker() -> Rules {
  var rules = Rules { ..poker.rules(5), wilds: [Wild { cards: ["Red Joker"] }] }
  rules.deck.jokers = ["Red Joker"]
  rules
}

// Adds a joker named "*". Unless other wilds are given, it can stand for anything.
pub fn with_joker(take rules: Rules, wilds: [Wild] = [Wild { cards: ["*"] }]) -> Rules {
  rules.deck.jokers.push("*")
  rules.wilds.extend(wilds)
  rules
}

// Puts five cards of one color just below a straight, in a game that has poker's suits and
// combinations. Its table then has no suitless start.
pub fn with_colors(take rules: Rules) -> Rules {
  colors = Suits.one_of([["d", "h"], ["c", "s"]])
  rules.combinations.insert(6, poker.high("one color", [Part.any_cards(5)], colors))
  rules
}

// Adds any one card as the last combination, which makes a game of only flushes one like poker.
pub fn padded(take rules: Rules) -> Rules {
  rules.combinations.push(Combination { name: "any", parts: [Part.any_cards(1)], tie_breakers: [] })
  rules
}
