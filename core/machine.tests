import ../tests/games { Pick }
import ./budget { Budget }
import ./building { Game }
import ./merging

test "sorting a hand doesn't change its strength" (pick: Pick) {
  set_time_limit(120s)
  var (rng, rules) = pick.game()
  var budget = Budget(1 << 30)
  rules.hand_size = min(rules.hand_size, max_sorted_cards)
  game = Game(rules, edit budget)
  table = merging.build(game.views, game.catalog, game.hand_size, edit budget)
  for _ in 0..20 {
    hand = List.filled_by(
      game.hand_size,
      _ => game.catalog.card_at(rng.below(game.catalog.kind_count())),
    )
    expect table.sorted_strength(hand) == table.add_all(table.start(), hand).strength()
  }
}
