part of boards

proof fn one_more_player(
  next: Lead,
  lead: Lead,
  first: Lead,
  players: [Player],
  strengths: [Int],
  player: Player,
  strength: Strength,
) {
  require is_lead_after(lead, first, players, strengths),
    is_challenged(next, lead, strength, player.bit)

  claim is_lead_after(next, first, players + [player], strengths + [Int(strength)])
}
