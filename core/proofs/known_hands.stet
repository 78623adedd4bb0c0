part of known_hands

proof fn some_player(set: Int, player_count: Int) {
  require 0 <= player_count <= boards.max_players, 0 < set < 1 << player_count

  claim any player in 0..player_count { is_in(set, player) }

  if not is_in(set, player_count - 1) { some_player(set, player_count - 1) }
}
