// Defines a game of three suits and a comet, shows a hand, and works out a bet's worth.
import showdown { Combination, Deal, Deck, Part, Rules, Wild }

fn night_sky() -> Rules {
  Rules {
    deck: Deck {
      ranks: ["1", "2", "3", "4", "5", "6", "7", "8"],
      suits: ["sun", "moon", "star"],
      jokers: ["comet"],
    },
    hand_size: 5,
    combinations: [
      Combination { name: "orbit", parts: [Part.run(4)], suits: :same, tie_breakers: [:high(0)] },
      Combination { name: "eclipse", parts: [Part.of_a_kind(3)], tie_breakers: [:high(0)] },
      Combination {
        name: "trail",
        parts: [Part.run(3)],
        suits: :different,
        tie_breakers: [:high(0)],
      },
      Combination {
        name: "twins",
        parts: [Part.of_a_kind(2), Part.singles(1)],
        tie_breakers: [:high(0), :low(1)],
      },
      Combination { name: "spark", parts: [Part.singles(1)], tie_breakers: [:high(0), :suit(0)] },
    ],
    // The comet can be any moon or star, but never helps to make an eclipse.
    wilds: [
      Wild {
        cards: ["comet"],
        suits: :only(["moon", "star"]),
        combinations: :only(["orbit", "trail", "twins"]),
      },
    ],
  }
}

fn main() {
  table = showdown.compile(night_sky())
  Console.print("The table has {table.row_count()} rows, in {table.byte_count()} bytes.")

  if table.best_selection(table.cards("3moon 8sun comet 6moon 4moon")) is some(best) {
    Console.print("The best selection is: {best.combination}")
    for play in best.plays {
      Console.print("  {table.name(play.card)} as {play.rank}{play.suit}")
    }
  }

  // Each player has two cards, and shares a board of three, one of which has been dealt.
  hands = ["7sun 7star", "comet 2moon", "4star 5sun"]
  deal = Deal {
    hands: hands.map(hand => table.cards(hand)),
    board: table.cards("3moon"),
    board_size: 3,
  }

  outcome = table.shares(deal)
  Console.print("Over {outcome.deal_count} deals:")
  for player, share in outcome.shares {
    percent = (100.0 * share.fraction.to_float()).to_fixed(1)
    Console.print("  {hands[player]} gets {share.fraction} of the prize ({percent}%)")
  }
}
