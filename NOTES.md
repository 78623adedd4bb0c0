# Notes

## Open questions
None.

## What must always hold
1. My hand is as strong, and I'm shown the same cards, in whatever order I get them.
2. My hand is exactly as strong as the best selection that the rules let me make from it, with or
   without its kickers, and the cards that I'm shown are such a selection.
3. A wild card never stands in for anything that the designer didn't allow. It's shown as a card that
   isn't in my deck only where every best selection with as few repeats has one.
4. Only the best hands take any of the prize, and those that tie take equal parts. The players' shares
   add up to exactly one, and my parts by combination to exactly my share, my wins and my ties.
5. Shares and odds count each way to deal the undealt cards once. Where they're split by combination,
   it counts under the one that I'd be shown for it.
6. The table takes one lookup for each card, and never keeps two states with the same future.
7. A call that checks my cards never reads one as a different card.
8. My table has no more rows than it would if each card in the deck had a hand's worth of copies, so
   long as that version compiles within the same memory limit.
9. The ways in which I can make a combination are those that it would get if it were listed first.
10. The odds of a hand, and what wins at a showdown, refuse just what the same deal's shares would,
    with the same errors. The ways to make each combination may also be `too_large`.
11. No answer depends on the number of cores, and nobody's share, wins or ties on where the players sit.
12. A rank is never kept out of a run just because I forgot to list it.

## Other rules
**Writing rules**
- A combination that the deck can never make is accepted, such as five of a kind without wild cards.
  One with more cards than a hand is refused, even if some are kickers, and so is a misspelled or
  repeated name.
- Any part whose ranks are consecutive is a run that needs them in the run order, even one of kickers
  or of a single rank.
- A part that's short of kickers still obeys its rules: a set is whole or missing, and a run is a
  shorter run, which is compared from its top down.

**Strengths and shares**
- Strengths have gaps, and mean nothing outside their rules. A number in a gap may be named as a
  combination, and one above them all has no name.
- Tables whose rules differ only in `hand_size` give a selection the same strength.
- A hand that makes nothing can still take the prize. It ties with others like it, and a lone player
  wins every deal.

**The cards that are shown**
- A kicker that the hand holds is left out if that makes it stronger, as it can where a suit breaks
  ties. One that breaks no tie is still shown, unless it's a wild card.
- A card that's in any `Wild` counts as a wild card, even where it's played as itself. So if Ah is wild
  in two decks, Ac Ah Ah shows one Ah as another ace, even one that isn't in the deck.
- Each breach of either rule about repeats counts as one, and so does each wild card that's shown as a
  card that isn't in the deck, even if two are shown as the same.

**Refusals**
- `cards` splits at spaces, so a name such as "Red Joker" can only be found by `card`.
- A hand of the wrong size is refused for its size, whatever its cards are. Otherwise a hand or a deal is
  refused for a card from another deck before it is for too many copies of a card, and `odds_of_making`
  refuses bad cards before it's `too_large`.

**The table's size**
- Rule 6 compares futures over all further cards, even repeats that the deck couldn't deal, and the
  table may have rows for those.
- For rule 8, a card that has no copies isn't in the deck, and stays out. A game that's `too_large`
  with its own copies is accepted if that version compiles.
- A poker-like game of up to eight suits also has rows for whole hands whose suits can't matter, and
  `row_count` includes them. There's at most one for each unfinished hand of ranks and jokers. That
  can double a table, or more: a two-card flush game of 300 ranks and two suits has 602 rows where 301
  would do.
