# Notes

## Open questions
None.

The owner has settled these, and README.md gives each as a limit:
- A wild card may stand for a card that the hand holds.
- "Best legal selection" doesn't cover Omaha's rule.
- A set and a run don't share a rank.
- The supplied flush needs five ranks.
- A game may be refused because compiling it is large, and compiling has no time limit.
- A table's size is its rows, even where fewer rows take more bytes.
- Rule 8 outranks the time to compile.

## What must always hold
1. My hand is as strong in whatever order I get its cards.
2. My hand is exactly as strong as the best selection that the rules let me make from it, with or
   without its kickers, and the cards that I'm shown are such a selection.
3. A wild card never stands in for anything that the designer didn't allow.
4. Only the best hands take any of the prize, and those that tie take equal parts.
5. The players' shares count each way to deal the undealt cards once, and add up to exactly one.
6. The table takes one lookup for each card, and never keeps two states with the same future.
7. A call that checks my cards never reads one as a different card.
8. My table has no more rows than it would if each card in the deck had a hand's worth of copies, so
   long as that version compiles within the same memory limit.
9. In the odds of a hand and at a showdown, each way to finish is counted once, under the combination
   that I'd be shown for it.
10. My parts by combination add up to exactly my share, my wins and my ties.
11. The ways in which I can make a combination are those that it would get if it were listed first.
12. The odds of a hand, and what wins at a showdown, refuse just what the same deal's shares would,
    with the same errors. The ways to make each combination may also be `too_large`.
13. No answer depends on the number of cores.
14. I'm shown the same cards in whatever order I get them.
15. A rank is never kept out of a run just because I forgot to list it.
16. Moving the players to other seats changes nobody's share, wins or ties.
17. A wild card is shown as a card that isn't in my deck only where every best selection with as few
    repeats has one.

## Other rules
- Hands that make no combination tie with each other, so they split the prize if nobody makes one.
- Strengths have gaps, and mean nothing outside their rules. Tables whose rules differ only in
  `hand_size` give a selection the same strength.
- A number that's in one of those gaps may be named as a combination. One above them all has no name.
- When the ways to make each combination are counted, bad cards are refused before `too_large` is. The
  memory limit is for one combination at a time, and isn't the one that the table was compiled with.
- At a showdown, a lone player wins every deal, even with a hand that makes nothing.
- A combination that the deck can never make is accepted, such as five of a kind without wild cards.
  One with more cards than a hand is refused, even if some are kickers, and so is a misspelled or
  repeated name.
- Any part whose ranks are consecutive is a run that needs them in the run order, even one of kickers
  or of a single rank.
- A card that was left out of the deck can't be named in a hand.
- A joker that isn't wild is a blank. It can't even be a kicker.
- Any part can be marked as kickers. It may then have fewer ranks, but those that are there obey its
  rules: a set is whole or missing, and a run is a shorter run, which is compared from its top down.
- A kicker that the hand holds is left out if that makes it stronger, as it can where a suit breaks
  ties. One that breaks no tie is still shown, unless it's a wild card.
- No two wild cards are shown as the same rank and suit, and one that stands in for another card isn't
  shown as one that the hand holds, played or not. Each breach of either is a repeat.
- A hand that can't avoid a repeat keeps its strength, and shows as few as it can. Kh and four deuces
  show the deuces as four different kings, one being Kh.
- Another wild card is played if that avoids a repeat, or a card that isn't in the deck. With two red
  jokers and no tie-breakers, Kh Kd Qc shows three queens, and not three kings.
- Two copies of a wild card aren't both shown as themselves if one can be something else, even a card
  that isn't in the deck. If Ah is wild in two decks, Ac Ah Ah shows one Ah as Ad or As.
- Two wild cards that are shown as the same card that isn't in the deck count as two such cards.
- A card that's in any `Wild` counts as a wild card there, even where it's played as itself.
- A hand or a deal that has both a card from another deck and too many copies of a card is refused for
  the first reason. A hand of the wrong size is refused for its size.
- `cards` splits at spaces, so a name such as "Red Joker" can only be found by `card`.
- Rule 6 compares futures over all further cards, even repeats that the deck couldn't deal, and the
  table may have rows for those.
- For rule 8, a card that has no copies isn't in the deck, and stays out. A game that's `too_large`
  with its own copies is accepted if that version compiles.
- A poker-like game of up to eight suits also has rows for whole hands whose suits can't matter, and
  `row_count` includes them. There's at most one for each unfinished hand of ranks and jokers. That
  can double a table, or more: a two-card flush game of 300 ranks and two suits has 602 rows where 301
  would do.
