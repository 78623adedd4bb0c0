// The usual rules of poker, to use as they are or to start a new game from.

pub module

import ./showdown { Combination, Deck, HandSize, Part, Rules, Suits }

// The best five of `hand_size` cards count. Cards have names such as "As", "Td" and "2c".
pub fn rules(hand_size: HandSize) -> Rules {
  ranks: List<Text> = ["2", "3", "4", "5", "6", "7", "8", "9", "T", "J", "Q", "K", "A"]
  Rules {
    deck: Deck { ranks, suits: ["c", "d", "h", "s"] },
    hand_size,
    combinations: combinations(),
    run_order: ["A"] + ranks,
  }
}

// These suit any deck. Five of a kind takes a fifth suit, a second deck or a wild card. A flush has
// five different ranks, even where a hand could hold the same card twice.
pub fn combinations() -> List<Combination> {
  [
    high("five of a kind", [Part.of_a_kind(5)]),
    high("straight flush", [Part.run(5)], :same),
    high("four of a kind", [Part.of_a_kind(4), Part.kickers(1)]),
    high("full house", [Part.of_a_kind(3), Part.of_a_kind(2)]),
    high("flush", [Part.singles(5)], :same),
    high("straight", [Part.run(5)]),
    high("three of a kind", [Part.of_a_kind(3), Part.kickers(2)]),
    high("two pair", [Part.sets(2, 2), Part.kickers(1)]),
    high("pair", [Part.of_a_kind(2), Part.kickers(3)]),
    high("high card", [Part.kickers(5)]),
  ]
}

// A combination whose ties go to the higher ranks, one part after another.
pub fn high(name: Str, parts: [Part], suits: Suits = :unrestricted) -> Combination {
  Combination { name, parts, tie_breakers: List.filled_by(parts.size, part => :high(part)), suits }
}
