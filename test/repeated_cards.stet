// Checks how wild cards are shown in every hand of a real game, and in the largest hand.
import showdown { Card, Deck, Part, Rules, Table, Wild }
import ../poker
import ./common/samples { deuces_wild }
import ./common/tools { check }

fn main() {
  // Only five of a kind needs a card twice, and 672 hands make it.
  check("repeats in deuces wild", repeats_in_every_hand(deuces_wild()), "672 of five of a kind")
  check("64 wild cards in 64 suits", "{faces_of_64_jokers(64)}", "64")
  check("64 wild cards in 63 suits", "{faces_of_64_jokers(63)}", "63")
}

// Counts the cards that are shown twice, or as another that's held, over all hands of five from one
// deck.
fn repeats_in_every_hand(rules: Rules) -> Text {
  table = showdown.compile(rules)
  var counts = Map<Text, Int>(), hand = List<Card>()
  count_repeats(table, table.deck(), edit hand, edit counts)
  counts.map((name, count) => "{count} of {name}").join(", ")
}

// allow(may-not-terminate): each call deals one more card of a hand.
fn count_repeats(
  table: Table,
  undealt: [Card],
  edit hand: List<Card>,
  edit counts: Map<Text, Int>,
) {
  if hand.size < table.hand_size() {
    for at, card in undealt {
      hand.push(card)
      count_repeats(table, undealt[at + 1..], edit hand, edit counts)
      _ = hand.pop()
    }

    return
  }

  best = table.best_selection(hand) else panic("every hand has a high card")
  faces = best.plays.map(play => table.card(play.rank + play.suit))
  for at, face in faces {
    is_stand_in = face != best.plays[at].card
    if is_stand_in and (hand.has(face) or faces[..at].has(face)) {
      counts.increment(best.combination)
    }
  }
}

// Returns how many different cards the largest hand is shown as, if it's all wild.
fn faces_of_64_jokers(suit_count: Int) -> Int {
  table = showdown.compile(Rules {
    deck: Deck {
      ranks: ["L", "H"],
      suits: List.filled_by(suit_count, suit => "/{suit}"),
      jokers: ["*"],
      exceptions: [("*", 64)],
    },
    hand_size: 64,
    combinations: [poker.high("all alike", [Part.of_a_kind(64)])],
    wilds: [Wild { cards: ["*"] }],
  })

  best = table.best_selection(List.filled(64, table.card("*"))) else panic("they're all alike")
  Set.of(best.plays.map(play => play.rank + play.suit)).size
}
