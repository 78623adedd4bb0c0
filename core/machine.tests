import random
import ../tests/games
import ./budget { Budget }
import ./building { Game }
import ./merging

test "sorting a hand doesn't change its strength" (seed: u32) {
  var rng = random.new(seed), budget = Budget(1 << 30)
  game = Game(games.random_rules(edit rng), edit budget)
  table = merging.build(game.views, game.catalog, game.hand_size, edit budget)
  for _ in 0..20 {
    hand = List.filled_by(
      game.hand_size,
      _ => game.catalog.card_at(rng.below(game.catalog.kind_count())),
    )
    expect table.sorted_strength(hand) == table.add_all(table.start(), hand).strength()
  }
}
