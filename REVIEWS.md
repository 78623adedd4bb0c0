# Reviews

## 2027-01-09, at f2b4c86
I found one bug, which is of speed, and no wrong answer or panic. Times are for four idle cores.

### Bug: `shares` takes minutes against an unknown long hand
```stet
table = showdown.compile(Rules {
  ..poker.rules(13),
  combinations: [
    poker.high("four", [Part.of_a_kind(4)]),
    poker.high("three", [Part.of_a_kind(3)]),
    poker.high("pair", [Part.of_a_kind(2)]),
    poker.high("high", [Part.singles(1)]),
  ],
})

deal = Deal { hands: [table.cards("Ac Ad Ah Kc Kd Qc Jd 9h 8s 7c 5d 4h 2s"), []], board_size: 0 }
outcome = table.shares(deal)
```
**Right:** 7,911,112,770 and 211,312,674 wins, in a second or so at most. `shares_by_combination` gives
those same wins, and more, in 0.045 s. README.md presents it as the slower of the two, so a designer has
no reason to try it. Hands of 10 and 13 cards are usual in rummy and bridge.

**Seen:** `shares` gives that answer after 97 s. With `hand_size: 10`, `copies: 2` and the hand
Ac Ad Ah Kc Kd Qc Jd 9h 8s 7c, I stopped it after 5 minutes, and `shares_by_combination` took 0.04 s.
The gap is smaller in seven-card stud: Ac Ad 3s against Kh Qh 9d takes 35 s, and 11 s by combination.

### For the owner to decide
The notes allow each of these, but a user could mind. The games are five-card poker unless I say otherwise.
1. **A wild card is shown as a card that was left out of the deck, though a real one is free.** With
   `exceptions: [("Kc", 0)]` and a joker, Kh * 9s 4c 2d shows the joker as Kc, where Kd or Ks would do.
   `card("Kc")` refuses that name, so a screen that looks the card up can't draw it. With all the tens
   left out, Kh Qd Jc * 9s is a straight. NOTES.md allows both, and README.md doesn't mention it.
2. **Twins aren't only in five of a kind** (open question 1). With the flush that README.md suggests for
   two decks, and a joker, Ah Kh 9h 4h * shows two Ah. A red joker with Kh Kd shows two Kd.
3. **A wild card stands in for another when it could have been itself.** With threes and nines wild,
   3c 9h 5s 6d 7c is shown as 3c for 9c and 9h for 8c. A player would expect 9h as itself, and 3c for an
   eight. It's legal, and repeats nothing.
4. **`best_selection` can take 0.2 s a hand,** where README.md says milliseconds. That's for five cards
   of unlike suits with no tie-breakers, from nine ranks and six suits. One joker makes it 0.12 s, and
   none 3 ms. It was as slow before the last ticket.
5. **Some simple games are `too_large`,** after about 10 s: ten cards with just a suited run of three and
   a set of three, and the best badugi among seven cards.
6. **`add` and `name` give wrong answers with no warning,** as README.md says they may. A short deck's Ah
   is read as 2h, so with Tc Td 2h 3s it makes three of a kind. Ah twice from one deck makes a pair.

### What I tried
- About 4,400 made-up games, larger than the tests', with up to 140 ranks, 64 suits or 64 cards in a
  hand, uneven decks and odd run orders. I compared each kind of lookup with a plain matching of the
  package's patterns, and the small games' selections with the tests' model. Shuffled hands were shown
  alike. Both kinds of shares agreed with a plain dealer, for up to 14 players.
- 6,000 more games before and after the last ticket. Hands with no wild card are shown just as they were.
- 24 games such as one-eyed jacks, pai gow, baseball, rummy and nine-card poker, for time and memory.
  None took more than 1.4 GB.
- Decks of 65,536 different cards in several shapes, 2^32 - 1 copies, no combinations, names that aren't
  ASCII, and a batch with many bad hands, which gets the same error on one core and on four.
