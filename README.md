# Fingers on the Buzzer

A quiz duel about invented creatures, played a line at a time in the terminal. You and two computer
contestants, Juno and Otto, have each studied a different half of a freshly generated field guide.
You take turns picking which trait of a mystery creature the host reveals, and anyone may buzz.

    stet build
    tmp/main             # a new show
    tmp/main --seed 7    # the same show every time

## How to play
The guide has 15 creatures with six traits each. A page gives one trait for one chapter of five
creatures. You know which pages your rivals hold, so pick a clue that you've studied and they haven't.
After each clue you see the creatures that you can't yet cross off. A dot is a page you didn't get.

    Clue 1, for 10 points. You pick Voice: "It sounds like a goose."
    Buzzer order: Juno, then Otto, then you.

                             Coat  Diet   Voice  Tail  Lair    Gait     Odds
                 MYSTERY     ?     ?      GOOSE  ?     ?       ?
      Marsh   1  Blunlewisp  .     moths  goose  .     clocks  .         25%
      Woods   6  Jiblewort   .     moths  goose  .     clocks  .         25%
              7  Kipkin      .     fog    goose  .     clocks  .         25%
      Peaks  11  Snoropod    .     .      goose  .     wells   rolling   25%

| To | Type |
|-|-|
| pick a clue | a trait or its first letter, such as `voice` or `v` |
| buzz | a creature's number or at least three letters of its name, such as `7` or `kip` |
| wait | nothing, and press Enter |
| look something up, or leave | `notes`, `pages`, `help` or `quit` |

A right answer wins 10 points on the first clue, and one less on each later clue. A wrong one costs
5 and puts you out of the round. If several buzz at once, only the first in the announced order
answers. The order rotates with the pick, and whoever picked the clue comes last.

After each round, a recap shows when each contestant could have known, or which clues they still
needed, and what a rival was thinking when they gambled. The best score after six rounds wins.

## What's proved
- Every clue is true of the mystery creature, and an answer is called right exactly when it is.
- All six clues together fit just one creature in the guide.
- Nobody's pages ever cross off the mystery creature.
- The view that a rival decides from is the same in any two shows that agree on the public events
  and on that rival's pages. The rivals' code can use no input, clock or randomness.
- A rival who isn't sure waits exactly when they rate a buzz no higher than a wait. That the recap
  prints those same two figures is only tested.
- Of those who buzz and aren't out, the first in the order answers. The order has everyone in it,
  and rotates by one when the pick moves on by one.
- Settling a buzz moves only the answerer's score, by exactly the prize or the penalty. Giving a
  clue or starting a round moves none.
- The moment that the recap finds for "could have known" is the first at which just one creature
  fitted that contestant's pages and the public events. If it finds none, there was none.

## What's only tested
- All of the wording and tables, reading your commands, and the loop that hands each rival their own
  view. test/play.py plays whole shows and checks them against the guide.
- That a seed keeps giving the same show. test/play.py pins the clues, buzzes and scores of 42.
- Passing the pick around the table, and dealing everyone an equal share of the pages.
- The odds, which are close estimates, and the clues that the recap says someone still needed.
- The rivals' judgment: they buzz when sure, gamble more when others might get in first, and beat
  careless play over many shows.

It's checked at run time that no trait is revealed twice, that buzzes only follow a clue, and that
the answer isn't read out before its round is over.
