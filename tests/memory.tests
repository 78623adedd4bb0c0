// Compiles games under a real cap on memory, which fails the test if it's passed.
import showdown { Combination, Deck, Part, Rules }
import tasks
import ../poker

const memory_limit = 1 << 20

// Lists double their room as they grow, and threads have some batches whose size is fixed.
const cap = 3 * memory_limit + (2 << 20)

// It doesn't matter whether the game is refused.
fn compile_under_cap(rules: Rules) {
  tasks.isolated(limits: tasks.Limits { memory: cap }, () => {
    _ = showdown.compile(rules, memory_limit) catch :too_large(_) { return }
  })
}

fn deck_of(rank_count: Int, suit_count: Int) -> Deck {
  Deck {
    ranks: List.filled_by(rank_count, rank => "{rank}"),
    suits: List.filled_by(suit_count, suit => "/{suit}"),
    copies: 64,
  }
}

fn of_one_suit(cards: Int) -> Combination {
  Combination { name: "one suit", parts: [Part.any_cards(cards)], suits: :same, tie_breakers: [] }
}

fn high_card() -> Combination { poker.high("high card", [Part.singles(1)]) }

test "a flush game of many suits keeps to the memory limit" {
  combinations = [of_one_suit(2), high_card()]
  compile_under_cap(Rules { deck: deck_of(13, 8), hand_size: 6, combinations })
}
