// Makes up deals that are under way. It deals everything, and then takes some cards back.
import random { Rng }
import showdown { Card, Deal, Table }
import ./tools { between }

// Each pair is the least and the most of something.
pub data DealLimits {
  // There are fewer players if the deck is too small.
  players: (Int, Int),
  board_size: (Int, Int),
  // How many more players come after those, with no cards yet.
  unknown_hands: Int = 0,
  // How many of the cards that are left over can still be dealt, if not all. The others are dead.
  spare_cards: (Int, Int)? = none,
  // How often to try taking a card back, and how likely each place is to be tried.
  take_backs: (Int, Int),
  board_weight: Int = 1,
  hand_weight: Int = 1,
  dead_weight: Int = 0,
  // A card isn't taken back if the deal would then have more ways to finish than this.
  most_ways: Int? = none,
}

// Also returns the cards that can still be dealt. Returns none if the deck can't deal one player.
pub fn random_deal(edit rng: Rng, table: Table, limits: DealLimits) -> (Deal, List<Card>)? {
  var undealt = table.deck()
  rng.shuffle(edit undealt)
  board_size = between(edit rng, limits.board_size)
  own_size = table.hand_size() - board_size
  needed = (1 + limits.unknown_hands) * own_size
  if undealt.size < board_size + needed { return none }

  var deal = Deal { hands: [], board: undealt.split_off(undealt.size - board_size), board_size }
  for _ in 0..between(edit rng, limits.players) {
    if undealt.size >= needed { deal.hands.push(undealt.split_off(undealt.size - own_size)) }
  }

  if limits.spare_cards is some(spare) {
    deal.dead = undealt.split_off(min(undealt.size, between(edit rng, spare)))
  }

  places = limits.places(deal.hands.size)
  deal.hands.grow_by(limits.unknown_hands, [])
  for _ in 0..between(edit rng, limits.take_backs) {
    var wider = copy deal
    popped = match places[rng.below(places.size)] {
      :board => wider.board.pop()
      :hand(player) => wider.hands[player].pop()
      :dead => wider.dead.pop()
    }

    card = popped else continue
    if limits.most_ways is some(most) and table.deal_count(wider) > most { continue }
    deal = wider
    undealt.push(card)
  }

  (deal, undealt)
}

type Place = board | hand(Int) | dead

// Lists each place as many times as its weight.
fn DealLimits.places(self, players: Int) -> List<Place> {
  var places = List.filled(@board_weight, Place.board)
  for player in 0..players { places.grow_by(@hand_weight, :hand(player)) }
  places.grow_by(@dead_weight, :dead)
  places
}
