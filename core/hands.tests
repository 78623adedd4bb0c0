import ../tests/games { Pick }
import ./building { Game }

// The table's strengths get just enough bytes for the highest, so a miss would cut the best short.
test "the highest strength is that of the best hand" (pick: Pick) {
  set_time_limit(120s)
  (_, rules) = pick.game()
  var budget = Budget(1 << 30)
  game = Game(rules, edit budget)
  for view in game.views {
    hands = Hands([view], view.alphabet, game.hand_size, edit budget)
    expect hands.highest == hands.strengths.max()
  }
}
