part of wilds

// What's allowed by numbers is allowed by the names that the designer wrote.
pub proof fn allowed_by_name(
  stand_ins: StandIns,
  wilds: [Wild],
  catalog: Catalog,
  combinations: [Text],
  card: Card,
  rank: Int,
  suit: Int,
  combination: Int,
) {
  require 0 <= rank < catalog.ranks.list.size,
    0 <= suit < catalog.suits.list.size,
    0 <= combination < combinations.size

  claim if stand_ins.follows(wilds, catalog, combinations)
      and catalog.has(card)
      and stand_ins.allows(card, rank, suit, combination) {
    may_play_as(
      wilds,
      catalog.names.list[card.index],
      catalog.ranks.list[rank],
      catalog.suits.list[suit],
      combinations[combination],
    )
  }
}
