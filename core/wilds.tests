import random
import ../tests/games

fn StandIns.has_permit(self, card: Card, rank: Int, suit: Int, combination: Int) -> Bool {
  (card.place == rank and card.suit == suit) or @permits.any(permit => {
    permit.ranks[rank]
      and permit.suits[suit]
      and permit.combinations[combination]
      and permit.cards.has(card)
  })
}

test "a card's suits in a slot are those that its permits allow" (seed: u32, suits: u8) {
  var rng = random.new(seed)
  game = games.random_rules(edit rng)
  catalog = Catalog(game.deck)
  stand_ins = StandIns(game, catalog, Names(game.combinations.map(each => copy each.name)))
  slot = Slot { rank: rng.below(catalog.ranks.count()), suits }
  combination = rng.below(game.combinations.size)
  for index in 0..catalog.kind_count() {
    card = catalog.card_at(index)
    allowed = List.filled_by(catalog.suits.count(), suit => {
      slot.takes(suit) and stand_ins.has_permit(card, slot.rank, suit, combination)
    })

    expect stand_ins.suits_for(card, slot, combination) == suit_set(allowed)
  }
}
