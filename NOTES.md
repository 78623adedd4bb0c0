# Notes

## Open questions
- May a wild card stand for a card that the hand already holds? SPEC.md doesn't say. It may, and the
  designer's combinations decide whether that helps, as five of a kind does.
- Does "best legal selection" cover Omaha's "two from the hand and three from the board"? It's taken
  not to, since a strength would then depend on where a card came in the order.
- Should two parts be able to share a rank? Only `any_cards` can, so three sevens and a run of 6-7-8
  aren't "a set and a run", as they would be in rummy. A part would need a new option for that.
- Is a hand like Ah Ah 9h 7h 3h a flush? `poker` counts it as a pair. A designer who wants the flush
  can write it with `any_cards(5)`.
- Should a game be refused if only compiling it is large? It is, since every hand of its ranks is
  visited. The highest of ten cards numbered 1 to 104 is `too_large`, though under 1,000 rows would do.
- Should `compile` have a limit on time? It has none. Seven-card poker of 32 or 64 suits takes a minute
  or more to be refused, and some combinations of 40 cards or more with wild cards take as long to
  compile.

## What must always hold
1. My hand is as strong in whatever order I get its cards.
2. My hand is exactly as strong as the best selection that the rules let me make from it, with or
   without its kickers, and the cards that I'm shown are such a selection.
3. A wild card never stands in for anything that the designer didn't allow.
4. Only the best hands take any of the prize, and those that tie take equal parts.
5. The players' shares count each way to deal the undealt cards once, and add up to exactly one.
6. The table takes one lookup for each card, and never keeps two states with the same future.
7. A call that checks my cards never reads one as a different card.
8. My table has no more rows than it would if each card in the deck had a hand's worth of copies, so
   long as that version compiles within the same memory limit.

## Other rules
- Hands that make no combination tie with each other, so they split the prize if nobody makes one.
- Strengths have gaps, and mean nothing outside their rules. Tables whose rules differ only in
  `hand_size` give a selection the same strength.
- A combination that the deck can never make is accepted, such as five of a kind without wild cards.
  One with more cards than a hand is refused, even if some are kickers, and so is a misspelled or
  repeated name.
- A wild card may stand for a card that was left out of the deck, but that card can't itself be named
  in a hand.
- A joker that isn't wild is a blank. It can't even be a kicker.
- Any part can be marked as kickers. It may then have fewer ranks, but those that are there obey its
  rules: a set is whole or missing, and a run is a shorter run, which is compared from its top down.
- A kicker that the hand holds is left out if that makes it stronger, as it can where a suit breaks
  ties. One that breaks no tie is still shown, unless it's a wild card.
- `best_selection` gives the same cards for any order of the hand, and no best selection has fewer wild
  cards. It prefers to show a wild card in a suit that the hand doesn't hold, but may miss one under a
  rule about suits, and may show two wild cards as the same card.
- A hand or a deal that has both a card from another deck and too many copies of a card is refused for
  the first reason. A hand of the wrong size is refused for its size.
- `cards` splits at spaces, so a name such as "Red Joker" can only be found by `card`.
- Rule 6 compares futures over all further cards, even repeats that the deck couldn't deal, and the
  table may have rows for those.
- For rule 8, a card that has no copies isn't in the deck, and stays out. A game that's `too_large`
  with its own copies is accepted if that version compiles.
- A poker-like game of up to eight suits also has rows for whole hands whose suits can't matter, and
  `row_count` includes them. There's at most one for each unfinished hand of ranks and jokers. That
  can double a table, or more: a two-card flush game of 300 ranks and two suits has 602 rows where 301
  would do.
