# Reviews

## 2027-01-09, at f2b4c86
I found one bug, which is of speed, and no wrong answer or panic. Times are for four idle cores.

### Bug: `shares` takes minutes against an unknown long hand
```stet
table = showdown.compile(Rules {
  ..poker.rules(13),
  combinations: [
    poker.high("four", [Part.of_a_kind(4)]),
    poker.high("three", [Part.of_a_kind(3)]),
    poker.high("pair", [Part.of_a_kind(2)]),
    poker.high("high", [Part.singles(1)]),
  ],
})

deal = Deal { hands: [table.cards("Ac Ad Ah Kc Kd Qc Jd 9h 8s 7c 5d 4h 2s"), []], board_size: 0 }
outcome = table.shares(deal)
```
**Right:** 7,911,112,770 and 211,312,674 wins, in a second or so at most. `shares_by_combination` gives
those same wins, and more, in 0.045 s. README.md presents it as the slower of the two, so a designer has
no reason to try it. Hands of 10 and 13 cards are usual in rummy and bridge.

**Seen:** `shares` gives that answer after 97 s. With `hand_size: 10`, `copies: 2` and the hand
Ac Ad Ah Kc Kd Qc Jd 9h 8s 7c, I stopped it after 5 minutes, and `shares_by_combination` took 0.04 s.
The gap is smaller in seven-card stud: Ac Ad 3s against Kh Qh 9d takes 35 s, and 11 s by combination.

### For the owner to decide
The notes allow each of these, but a user could mind. The games are five-card poker unless I say otherwise.
1. **A wild card is shown as a card that was left out of the deck, though a real one is free.** With
   `exceptions: [("Kc", 0)]` and a joker, Kh * 9s 4c 2d shows the joker as Kc, where Kd or Ks would do.
   `card("Kc")` refuses that name, so a screen that looks the card up can't draw it. With all the tens
   left out, Kh Qd Jc * 9s is a straight. NOTES.md allows both, and README.md doesn't mention it.
2. **Twins aren't only in five of a kind** (open question 1). With the flush that README.md suggests for
   two decks, and a joker, Ah Kh 9h 4h * shows two Ah. A red joker with Kh Kd shows two Kd.
3. **A wild card stands in for another when it could have been itself.** With threes and nines wild,
   3c 9h 5s 6d 7c is shown as 3c for 9c and 9h for 8c. A player would expect 9h as itself, and 3c for an
   eight. It's legal, and repeats nothing.
4. **`best_selection` can take 0.2 s a hand,** where README.md says milliseconds. That's for five cards
   of unlike suits with no tie-breakers, from nine ranks and six suits. One joker makes it 0.12 s, and
   none 3 ms. It was as slow before the last ticket.
5. **Some simple games are `too_large`,** after about 10 s: ten cards with just a suited run of three and
   a set of three, and the best badugi among seven cards.
6. **`add` and `name` give wrong answers with no warning,** as README.md says they may. A short deck's Ah
   is read as 2h, so with Tc Td 2h 3s it makes three of a kind. Ah twice from one deck makes a pair.

### What I tried
- About 4,400 made-up games, larger than the tests', with up to 140 ranks, 64 suits or 64 cards in a
  hand, uneven decks and odd run orders. I compared each kind of lookup with a plain matching of the
  package's patterns, and the small games' selections with the tests' model. Shuffled hands were shown
  alike. Both kinds of shares agreed with a plain dealer, for up to 14 players.
- 6,000 more games before and after the last ticket. Hands with no wild card are shown just as they were.
- 24 games such as one-eyed jacks, pai gow, baseball, rummy and nine-card poker, for time and memory.
  None took more than 1.4 GB.
- Decks of 65,536 different cards in several shapes, 2^32 - 1 copies, no combinations, names that aren't
  ASCII, and a batch with many bad hands, which gets the same error on one core and on four.

## 2027-01-09, a second look, at 150b456
I found one more bug of speed, and no wrong answer or panic. The code is the same as above, so that bug
is still open. Times are for four idle cores.

### Bug: `shares_by_combination` takes minutes if the unknown hand is listed first
The game is the one above, with `poker.rules(10)`. A player has a card to come, against an unknown hand.
```stet
mine = table.cards("Ac Ad Ah Kc Kd Qc Jd 9h 8s")
quick = table.shares_by_combination(Deal { hands: [mine, []], board_size: 0 })
slow = table.shares_by_combination(Deal { hands: [[], mine], board_size: 0 })
```
**Right:** 62,538,107,247 wins for `mine` and 733,940,592 for the other, in under a second either way.
It's the same deal with the seats swapped, and a caller will list the players as they sit. README.md says
that every short hand but the last is dealt, but not that the caller's order can cost this much.

**Seen:** both give those wins, but `quick` takes 0.09 s and `slow` takes 227 s. With 13 cards, and
7c 5d 4h added to `mine`, `quick` takes 0.4 s, and I stopped `slow` after 4 minutes. In seven-card stud,
Ac Ad 3s 9h Jd 5c against an unknown hand takes 0.9 s one way round, and 8 s the other.

### For the owner to decide
1. **A game of just flushes is `too_large`, but compiles once it has a combination that never comes up.**
   The casino game High Card Flush is `poker.rules(7)` with the combinations
   `poker.high("{n}", [Part.singles(n)], :same)`, for n from 7 down to 1. It's refused after 8 s, and with
   a limit of 2 GiB it takes 18 s. Add a last combination of `Part.any_cards(1)` with no tie-breakers, and
   it compiles in 0.7 s and 330 MB. The notes allow the refusal, but nothing tells a designer the way out.
2. **A rank that's added to the supplied poker is in no straight, with no warning.** README.md invites
   changing those rules, but their `run_order` keeps the old ranks. With a knight `C` put between J and Q in
   `deck.ranks`, 9c Td Jh Cs Qc is a high card, and 9c Td Jh Qs Kc is still a straight.
3. **`shares` can take over 256 MB for 12 known hands,** and has no memory limit. README.md's few kilobytes
   for each player are for one combination. This took an odd game: 13 ranks in eight suits, a joker for
   each two suits, a flush of any three cards and a pair, with one card each and a board of five. Twelve
   hold'em hands take under 16 MB, even with two jokers and a four-card flush.

### What I tried
- About 2,150 made-up games with up to 15 cards in a hand, combinations of up to 12 and eight jokers of a
  kind. Strengths were the same under smaller memory limits, and were the best of the hand less one card in
  a table for smaller hands. Both kinds of odds, with held and dead cards, agreed with looking up every hand.
  For up to 12 known hands, the wins and ties by combination added up to those of `shares`.
- 2,300 large games under a limit of 64 MB, of which none took more than 113 MB, and 5,500 against rule 8
  under a limit of 8 MB. Half of the first and two thirds of the second were refused.
- Both kinds of odds and the time of `best_selection` in over 30 games, most of them real ones such as
  Phase 10, Chinese poker, contract rummy, big two, soko and teen patti.
- README.md's examples, from another project by `stet add`. They print what it says.
- Eight poker games built as WebAssembly and as JavaScript, and run on one core. All gave the same answers.
- One table from many threads, calls in a canceled task, and calls that a CPU limit stops part way.
