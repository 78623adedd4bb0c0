// A designer's deck, and the numbers that its cards go by.
part proofs/cards

import siphash
import ./errors { DealError, RulesError }
import ./names { Names }

// A set of suits is one u64, and a card is one u16.
const max_suits = 64
const max_kinds = 1 << 16

pub const lane_count = max_suits + 1

// With this many at most, a whole deck's cards can be counted without overflow.
pub type Copies = Int where 0 <= it < 1 << 32

// Has a card for each rank in each suit. Its name is the rank's and then the suit's, as in "Qh".
pub data Deck {
  // From the lowest to the highest.
  ranks: List<Text>,
  // From the lowest to the highest, which only matters if a suit breaks ties.
  suits: List<Text>,
  // The names of further cards, which have no rank or suit.
  jokers: List<Text> = [],
  // How many there are of each card.
  copies: Copies = 1,
  // The cards that have some other number of copies. With 0, a card is left out of the deck.
  exceptions: List<(Text, Copies)> = [],
}

// A hash of a deck's ranks, suits and jokers, which are all that its cards' numbers depend on.
pub type DeckId = u64

fn Deck.id(self) -> DeckId {
  // The sizes keep two decks from having the same bytes.
  var bytes = List<u8>()
  for names in [@ranks[..], @suits[..], @jokers[..]] {
    bytes.put_le64(u64(names.size))
    for name in names {
      bytes.put_le64(u64(name.size))
      bytes.extend(name)
    }
  }

  siphash.siphash([0; 16], bytes)
}

// One kind of card. It only has a meaning for the table that it came from, or one of the same deck.
pub type Card {
  internal readonly deck: DeckId,
  // Numbers the deck's kinds of card from 0.
  pub readonly index: u16,
  // The position of its rank, or for a joker, a position after the ranks.
  pub readonly place: u16,
  // The position of its suit, or for a joker, 0.
  pub readonly suit: u8 where it < max_suits,
  // One more than the position of its suit, or for a joker, 0.
  internal readonly lane: u8 where it < lane_count,
}

Card is Equal

// The undealt copies of a card.
pub data Pile { card: Card, left: Size }

// A group takes its cards in the order of the piles, so that each set of cards comes up once. This
// has the pile that it last took from, how many it has taken from that, and how many cards are left
// from that pile on.
pub data Cursor { pile: Int, taken: Int, available: Int }

pub inline fn Cursor.fresh(undealt: Int) -> Cursor {
  Cursor { pile: 0, taken: 0, available: undealt }
}

pub inline fn Cursor.taken_from(self, pile: Int) -> Int {
  if pile == @pile { @taken } else { 0 }
}

// How many sets of `size` cards there are among `count`. Each either has the last card or hasn't.
pub spec fn choose(count: Int, size: Int) -> Int {
  claim result >= 0 and (result > 0) == (size == 0 or 0 < size <= count)

  if size == 0 { return 1 }
  if size < 0 or count <= 0 { return 0 }
  choose(count - 1, size - 1) + choose(count - 1, size)
}

// How many ways there are to make some of a deal's draws. That can be more than the whole deal has,
// as with half of a pile that's all going to be taken. A group has at most 64 cards, so it's less
// than 2^61 times as many.
pub type Ways = i128

// Counts the ways after a group takes its nth copy of a card, from the `left` that there were. The
// division undoes the order of those copies, and is exact.
pub inline fn with_copy(ways: Ways, left: Int, nth: Int) -> Ways {
  if nth == 1 { ways * left } else { ways * left / nth }
}

// A deck that has been checked. Its cards are numbered a suit at a time, and the jokers come last.
pub type Catalog {
  pub readonly id: DeckId,
  pub readonly ranks: Names,
  pub readonly suits: Names,
  pub readonly names: Names,
  pub readonly copies: List<Copies>,
}
  claim 0 < @ranks.list.size and 0 < @suits.list.size <= max_suits
  claim @ranks.list.size * @suits.list.size <= @copies.size <= max_kinds
  claim @names.list.size == @copies.size
    and are_suited_names(@names.list, @ranks.list.size * @suits.list.size, @ranks.list, @suits.list)

// Whether each of the first `count` names is a rank's and then a suit's, a suit at a time.
spec fn are_suited_names(names: [Text], count: Int, ranks: [Text], suits: [Text]) -> Bool {
  ranks.size > 0 and count <= names.size and every index in 0..count {
    index / ranks.size < suits.size
      and names[index] == ranks[index % ranks.size] + suits[index / ranks.size]
  }
}

// Whether this is one of the deck's kinds of card.
pub spec fn Catalog.has(self, card: Card) -> Bool {
  suited = @ranks.list.size * @suits.list.size
  card.deck == @id
    and card.index < @copies.size
    and if card.index < suited {
      card.suit == card.index / @ranks.list.size
        and card.place == card.index % @ranks.list.size
        and card.lane == card.suit + 1
    } else {
      card.place == @ranks.list.size + card.index - suited and card.suit == 0 and card.lane == 0
    }
}

// Whether it has the deck's ranks, suits and jokers, and as many copies of each card as the deck
// does.
pub spec fn Catalog.lists(self, deck: Deck) -> Bool {
  @ranks.list == deck.ranks
    and @suits.list == deck.suits
    and @names.list[deck.ranks.size * deck.suits.size..] == deck.jokers
    and every index, name in @names.list {
      deck.exceptions.has((name, @copies[index]))
        or (@copies[index] == deck.copies
          and every exception in deck.exceptions { exception.0 != name })
    }
}

pub fn Catalog.new(deck: Deck) -> Catalog {
  claim if succeeds { result.lists(deck) }

  if deck.ranks.is_empty() or deck.suits.is_empty() {
    fail RulesError.bad_deck("needs a rank and a suit")
  }

  if deck.suits.size > max_suits { fail RulesError.bad_deck("has more than {max_suits} suits") }
  if deck.ranks.size * deck.suits.size + deck.jokers.size > max_kinds {
    fail RulesError.bad_deck("has more than {max_kinds} different cards")
  }

  ranks = Names(deck.ranks)
  suits = Names(deck.suits)
  names = Names(suited_names(deck.ranks, deck.suits) + deck.jokers)

  _ = Names(deck.exceptions.map(((name, _)) => copy name))  // Two counts for a card would conflict.
  var copies = List.filled(names.count(), deck.copies)
  for (name, count) in deck.exceptions { copies[names.position(name)] = count }

  Catalog { id: deck.id(), ranks, suits, names, copies }
}

fn suited_names(ranks: [Text], suits: [Text]) -> List<Text> {
  require ranks.size > 0

  claim result.size == ranks.size * suits.size
    and are_suited_names(result, result.size, ranks, suits)

  List.filled_by(
    ranks.size * suits.size,
    index => ranks[index % ranks.size] + suits[index / ranks.size],
  )
}

// The number of different cards, including any that have no copies.
pub fn Catalog.kind_count(self) -> Size { @copies.size }

pub fn Catalog.card_at(self, index: Int) -> Card {
  require 0 <= index < @copies.size

  claim never panics
  claim result.index == index and @has(result)

  suit = index / @ranks.count()
  if suit < @suits.count() {
    return Card {
      deck: @id,
      index: u16(index),
      place: u16(index % @ranks.count()),
      suit: u8(suit),
      lane: u8(suit + 1),
    }
  }

  joker = index - @ranks.count() * @suits.count()
  Card { deck: @id, index: u16(index), place: u16(@ranks.count() + joker), suit: 0, lane: 0 }
}

// The number of ranks and jokers.
pub fn Catalog.place_count(self) -> Int { @kind_count() - @ranks.count() * (@suits.count() - 1) }

// The most copies that any suit has of a rank, or the copies of a joker.
pub fn Catalog.most_copies(self, place: Int) -> Copies {
  claim every card: Card {
    if @has(card) and card.place == place { result >= @copies[card.index] }
  }

  if place >= @ranks.count() { return @copies[@kind_count() - @place_count() + place] }

  var most: Copies = 0
  for suit in 0..@suits.count() { most = max(most, @copies[suit * @ranks.count() + place]) }

  most
}

pub fn Catalog.card(self, name: Str) -> Card {
  if @names.find(name) is some(index) and @copies[index] > 0 { return @card_at(index) }
  fail DealError.unknown_card(name)
}

pub fn Catalog.name(self, card: Card) -> Str { @names.list[card.index] }

// Lists the whole deck, with each card as many times as it has copies.
pub fn Catalog.all_cards(self) -> List<Card> {
  var cards = List<Card>()
  for index, count in @copies { cards.grow_by(count, @card_at(index)) }
  cards
}

pub spec fn can_supply(copies: [Copies], cards: [Card]) -> Bool {
  every card in cards {
    card.index < copies.size and cards.count(other => other == card) <= copies[card.index]
  }
}

pub spec fn are_from(deck: DeckId, cards: [Card]) -> Bool {
  every card in cards { card.deck == deck }
}

// Fails unless these are the deck's own cards, and it has enough copies to supply them all at once.
pub fn Catalog.check_supply(self, cards: [Card]) {
  claim succeeds == (are_from(@id, cards) and can_supply(@copies, cards))
  claim if not are_from(@id, cards) { fails DealError.from_another_deck }
  claim if fails and are_from(@id, cards) { fails DealError.too_many_copies(_) }

  if cards.any(card => card.deck != @id) { fail DealError.from_another_deck }

  // Most hands repeat no card, so a card is only counted if its bit says that it may be a repeat.
  var seen = u64(0)
  for at, card in cards {
    invariant every earlier in cards[..at] { seen & bit_of(earlier) != 0 }

    // The deck can supply the cards so far.
    invariant every earlier in cards[..at] {
      cards[..at].count(other => other == earlier) <= @copies[earlier.index]
    }

    may_repeat = seen & bit_of(card) != 0
    used = if may_repeat { cards[..at].count(other => other == card) } else { 0 }
    if used >= @copies[card.index] { fail DealError.too_many_copies(@name(card)) }
    seen |= bit_of(card)
  }
}

pub inline fn bit_of(card: Card) -> u64 { u64(1) << (card.index % 64) }

// Passes most hands that the deck can supply, without a branch for each card. It counts each card's
// bit up to three, and starts higher for the cards that have fewer than two copies.
pub type Screen {
  pub readonly deck: DeckId,
  kind_count: Size,
  once: u64,
  twice: u64,
  pub readonly copies: ProofOnly<List<Copies>>,
}
  claim @kind_count == @copies.size
    and marks_fewer(@once, @copies, 2)
    and marks_fewer(@twice, @copies, 1)

// Whether each card that has fewer than `count` copies has its bit set.
pub spec fn marks_fewer(bits: u64, copies: [Copies], count: Int) -> Bool {
  every index, each in copies { each >= count or has_bit(bits, index % 64) }
}

pub fn Screen.new(catalog: Catalog) -> Screen {
  claim result.deck == catalog.id and result.copies == catalog.copies

  Screen {
    deck: catalog.id,
    kind_count: catalog.kind_count(),
    once: catalog.bits_of_fewer(2),
    twice: catalog.bits_of_fewer(1),
    copies: proof_only(catalog.copies),
  }
}

pub fn Catalog.bits_of_fewer(self, count: Int) -> u64 {
  claim marks_fewer(result, @copies, count)

  var bits = u64(0)
  for index, copies in @copies {
    if copies < count { bits |= bit_of(@card_at(index)) }
  }

  bits
}

// If this is false, `check_supply` has to decide.
pub inline fn Screen.passes(self, cards: [Card]) -> Bool {
  claim if result { are_from(@deck, cards) and can_supply(@copies, cards) }

  var once = @once, twice = @twice, thrice = u64(0)
  for at, card in cards {
    invariant every kind: Card {
      if kind.index < @kind_count {
        spec left = min(@copies[kind.index], 2) - cards[..at].count(other => other == kind)
        (left >= 2 or has_bit(once, kind.index % 64))
          and (left >= 1 or has_bit(twice, kind.index % 64))
          and (left >= 0 or has_bit(thrice, kind.index % 64))
      }
    }

    if card.deck != @deck or card.index >= @kind_count { return false }
    thrice |= twice & bit_of(card)
    twice |= once & bit_of(card)
    once |= bit_of(card)
  }

  thrice == 0
}
