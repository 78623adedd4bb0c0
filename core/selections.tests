// Compares the selector with a plain one, which has to show the very same cards unless it would
// repeat one, or show one that isn't in the deck. tests/strength.tests checks those hands against
// the model.
import ../tests/games { Pick }
import ../tests/model { Face }
import ./budget { Budget }
import ./names { Names }
import ./patterns { list_patterns }

// The patterns are in order of strength.
data PlainSelector { patterns: List<Pattern>, combinations: List<Text>, stand_ins: StandIns }

// Gives each slot a different card of the hand. Both are held by position.
type PlainMatching {
  // The slots that each card can fill, with any that it fills as itself first.
  options: List<List<Int>>,
  card_in: List<Int?>,
}

// The strength has to be the hand's own, and not 0.
fn PlainSelector.select(self, catalog: Catalog, hand: [Card], strength: Strength) -> Selection {
  // Sorting makes the answer the same for any order, and uses a wild card only where it's needed.
  cards = hand.sorted_by(card => (@stand_ins.is_wild(card), card.index))
  var found = List<Selection>()
  for pattern in @patterns[@patterns.partition_point(each => each.strength < strength)..] {
    if pattern.strength != strength { break }
    chosen = @fill(pattern, cards) else continue
    var plays = List<Play>()
    for at, card in chosen {
      slot = pattern.slots[at]
      rank = catalog.ranks.list[slot.rank]
      shown = plays.filter(play => play.rank == rank).map(play => catalog.suits.position(play.suit))
      suit = @suit_to_play(card, slot, pattern.combination, cards, shown)
      plays.push(Play { card, rank, suit: catalog.suits.list[suit] })
    }

    found.push(Selection { combination: @combinations[pattern.combination], strength, plays })
  }

  found.min_by(selection => selection.plays.count(play => @stand_ins.is_wild(play.card)))
    else panic("a hand's strength comes from a pattern that it can fill")
}

// Returns a card for each of the pattern's slots, and prefers the earlier cards.
fn PlainSelector.fill(self, pattern: Pattern, cards: [Card]) -> List<Card>? {
  slots = List.filled_by(pattern.slots.size, at => at)
  options = cards.map(card => {
    slots
      .filter(at => @stand_ins.can_fill(card, pattern.slots[at], pattern.combination))
      .sorted_by(at => not pattern.slots[at].takes_as_itself(card))
  })

  var matching = PlainMatching { options, card_in: List<Int?>.filled(slots.size, none) }
  for card in 0..cards.size {
    var is_tried = List.filled(slots.size, false)
    _ = matching.place(card, edit is_tried)
  }

  chosen = matching.card_in.filter_map(card => cards[try card])
  if chosen.size == slots.size { chosen } else { none }
}

// Finds a slot for one more card, by moving others along if it has to.
// allow(may-not-terminate): each deeper call marks another slot as tried, and there are at most 64.
fn PlainMatching.place(edit self, card: Int, edit is_tried: [Bool]) -> Bool {
  options = copy @options[card]
  if options.first_where(slot => @card_in[slot] is none) is some(free) {
    @card_in[free] = card
    return true
  }

  for slot in options {
    if replace(edit is_tried[slot], true) { continue }
    if @card_in[slot] is some(holder) and @place(holder, edit is_tried) {
      @card_in[slot] = card
      return true
    }
  }

  false
}

// Where a wild card has a choice, it's shown as a card that isn't held or already shown.
fn PlainSelector.suit_to_play(
  self,
  card: Card,
  slot: Slot,
  combination: Int,
  hand: [Card],
  shown: [Int],
) -> Int {
  if slot.takes_as_itself(card) { return card.suit }

  List
      .filled_by(64, suit => suit)
      .filter(
        suit => @stand_ins.can_fill(
          card,
          Slot { ..slot, suits: slot.suits & (u64(1) << suit) },
          combination,
        )
      )
      .min_by(
        suit => shown.has(suit) or hand.any(held => held.place == slot.rank and held.suit == suit)
      )
    else panic("a card is only matched with a slot that it can fill")
}

test "in any game, the cards that are shown are the plain selector's, unless those are untidy" (
  pick: Pick,
) {
  set_time_limit(120s)
  var (rng, rules) = pick.game()
  var budget = Budget(1 << 30)
  rules.hand_size += rng.below(3)
  catalog = Catalog(rules.deck)
  if catalog.all_cards().size < rules.hand_size { return }

  combinations = rules.combinations.map(each => copy each.name)
  stand_ins = StandIns(rules, catalog, Names(combinations))
  plain = PlainSelector {
    patterns: list_patterns(rules, catalog, edit budget),
    combinations,
    stand_ins,
  }

  selector = Selector(plain.patterns, combinations, catalog, stand_ins)
  for _ in 0..20 {
    hand = rng.sample(catalog.all_cards(), rules.hand_size)
    best = plain.patterns.last_where(pattern => plain.fill(pattern, hand) is not none) else continue
    found = selector.select(catalog, hand, best.strength)
    expected = plain.select(catalog, hand, best.strength)
    expect found.combination == expected.combination and found.strength == expected.strength

    plays = expected.plays.map(play => model.Play {
      card: catalog.name(play.card),
      face: Face { rank: play.rank, suit: play.suit },
    })

    repeat_count = model.repeat_count(rules, hand.map(card => copy catalog.name(card)), plays)
    if repeat_count == 0 and model.absent_count(rules, plays) == 0 { expect found == expected }
  }
}
