import random
import ../tests/games { Scale }
import ./budget { Budget }
import ./building { Game }
import ./merging

test "sorting a hand doesn't change its strength" (seed: u32, is_like_poker: Bool) {
  set_time_limit(120s)
  var rng = random.new(seed), budget = Budget(1 << 30)
  var rules = games.random_game(edit rng, each(Scale.all), is_like_poker)
  rules.hand_size = min(rules.hand_size, max_sorted_cards)
  game = Game(rules, edit budget)
  table = merging.build(game.views, game.catalog, game.hand_size, edit budget)
  for _ in 0..20 {
    hand = List.filled_by(
      game.hand_size,
      _ => game.catalog.card_at(rng.below(game.catalog.kind_count())),
    )
    expect table.sorted_strength(hand) == table.add_all(table.start(), hand).strength()
  }
}
