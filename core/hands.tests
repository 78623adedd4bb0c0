import random
import ../tests/games { Scale }
import ./building { Game }

// The table's strengths get just enough bytes for the highest, so a miss would cut the best short.
test "the highest strength is that of the best hand" (seed: u32, is_like_poker: Bool) {
  set_time_limit(120s)
  var rng = random.new(seed), budget = Budget(1 << 30)
  game = Game(games.random_game(edit rng, each(Scale.all), is_like_poker), edit budget)
  for view in game.views {
    hands = Hands([view], view.alphabet, game.hand_size, edit budget)
    expect hands.highest == hands.strengths.max()
  }
}
