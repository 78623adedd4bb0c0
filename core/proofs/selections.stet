part of selections

proof fn used_once(plays: [Play], chosen: Chosen, hand: [Card], card: Card) {
  require are_different(chosen, plays.size, hand.size)
  require every at, play in plays { play.card == hand[chosen[at]] }

  claim plays.count(play => play.card == card) <= hand.count(held => held == card)

  taken_cards(plays, chosen, hand, card, hand.size)
}

// Counts just the plays that come from the hand's first `end` cards.
proof fn taken_cards(plays: [Play], chosen: Chosen, hand: [Card], card: Card, end: Int) {
  require are_different(chosen, plays.size, hand.size), 0 <= end <= hand.size
  require every at, play in plays { play.card == hand[chosen[at]] }

  claim range_list(0, plays.size).count(at => chosen[at] < end and plays[at].card == card)
    <= hand[..end].count(held => held == card)

  if end > 0 {
    taken_cards(plays, chosen, hand, card, end - 1)
    one_slot(plays, chosen, hand, card, end - 1, plays.size)
  }
}

proof fn one_slot(plays: [Play], chosen: Chosen, hand: [Card], card: Card, end: Int, count: Int) {
  require are_different(chosen, plays.size, hand.size),
    0 <= end < hand.size,
    0 <= count <= plays.size
  require every at, play in plays { play.card == hand[chosen[at]] }

  claim range_list(0, count).count(at => chosen[at] < end + 1 and plays[at].card == card)
    == range_list(0, count).count(at => chosen[at] < end and plays[at].card == card)
      + if hand[end] == card and any at in 0..count { chosen[at] == end } { 1 } else { 0 }

  if count > 0 { one_slot(plays, chosen, hand, card, end, count - 1) }
}
