# Notes

## Open questions
- May a wild card stand for a card that the hand already holds? SPEC.md doesn't say. It may, and the
  designer's combinations decide whether that helps, as five of a kind does.
- Does "best legal selection" cover Omaha's "two from the hand and three from the board"? It's taken
  not to, since a strength would then depend on where a card came in the order.

## What must always hold
1. My hand is as strong in whatever order I get its cards.
2. My hand is exactly as strong as the best selection that the rules let me make from it, and the
   cards that I'm shown are such a selection.
3. A wild card never stands in for anything that the designer didn't allow.
4. Only the best hands take any of the prize, and those that tie take equal parts.
5. The players' shares count each way to deal the undealt cards once, and add up to exactly one.
6. The table takes one lookup for each card, and never keeps two states with the same future.

## Other rules
- Hands that make no combination tie with each other, so they split the prize if nobody makes one.
- Strengths have gaps, and mean nothing outside their rules. Tables whose rules differ only in
  `hand_size` give a selection the same strength.
- A combination that the deck can never make is accepted, such as five of a kind without wild cards.
  One with more cards than a hand is refused, and so is a misspelled or repeated name.
- A wild card may stand for a card that was left out of the deck, but that card can't itself be named
  in a hand.
- A joker that isn't wild is a blank. It can't even be a kicker.
- `best_selection` gives the same cards for any order of the hand. No best selection has fewer wild
  cards than those. Where a wild card has a choice of suits, it prefers one that the hand doesn't hold.
- Rule 6 compares futures over all further cards, even repeats that the deck couldn't deal, and the
  table has rows for those.
- A poker-like game of up to eight suits also has rows for whole hands whose suits can't matter, and
  `row_count` includes them. There's at most one for each unfinished hand of ranks and jokers. That
  can double a table, or more: a two-card flush game of 300 ranks and two suits has 602 rows where 301
  would do.
