# Notes

## Open questions
To see the first two, always pick the first trait on offer, and never buzz.

- **Should a suspect be crossed off if it would be the double of an earlier answer?** No two
  creatures are alike, and the host reads out each answer's whole entry. In show 480, round 3, clue
  5, you're given 50% each on Nibsnout and Skitopod, and the recap says that you needed another
  clue. But Nibsnout would match the Blunox in all six traits, so it had to be Skitopod. Here it
  stays a suspect. That leaves you a needless doubt between two in about one show in 400. Crossing
  it off could change a few of the rivals' buzzes, against rule 9.
- **Should the rivals play for the trophy?** Here they play for points, and ignore the scores. In
  show 155 Juno starts the last round 12 ahead and need only keep quiet, but gambles and loses the
  show. That happens in about one show in 250. Having them guard a lead would go against rule 9.
- **May the recap give away something of the rivals' pages?** Here it does, by their numbers of
  suspects. In show 7, pick Voice and wait. Otto's suspects fall from 8 to 3 on "scales", which
  tells you for the rest of the show that nothing in the Peaks has scales. The rivals don't use
  this, and "could have known" doesn't count it. The alternative is to keep those numbers until the
  show ends.
- **Should a wrong answer in the last round be worded differently?** Here the host says "can't play
  again until the next round" even then. It could say "in this show".

## Rules that must always hold
1. The host never lies: every clue is true of the mystery creature.
2. The full set of clues fits exactly one creature in the guide.
3. My pages never mislead me: the mystery creature is never crossed off.
4. The rivals don't cheat: they go by their own pages and by what everyone has seen.
5. When several of us buzz at once, the first in the announced order answers, and that order rotates.
6. A right answer wins the prize, a wrong one costs the penalty, and nothing else moves a score.
7. The recap names the first moment at which each of us could have known, no sooner and no later.
8. The recap gives the very figures that a rival went by, so it never shows a gamble with the wait
   rated above the buzz.
9. The same seed and the same typing give the same clues, buzzes and scores as they did before.

## Other rules that a player would notice
- A page gives one trait for the creatures of one chapter.
- Everyone knows who holds which pages, though not what's on them.
- A contestant "could have known" once only one creature was left that they hadn't crossed off, by
  their pages, the clues, the wrong answers and the earlier rounds' answers. Hunches from what the
  others picked, or from their silence, don't count.
- Everyone has nine of the 18 pages: all three on two traits, two on a third and one on a fourth.
- Half a guide isn't always enough, so a contestant may be left guessing even after all six clues.
- The guide and the pages last the whole show. No creature is the answer twice, so earlier answers
  are crossed off for everyone.
- The seed chooses who opens the first round, and then the opening pick rotates.
- The pick skips anyone who is out. If it's yours and only one trait is left, it's made for you.
- A buzz that loses to the order costs nothing. After a wrong answer the buzzers open again on the
  same clue, for the same prize, and everyone who is still in decides afresh.
- The host says who else buzzed, but not what they would have named. The rivals ignore that.
- `wait` or `pass` does what Enter does, `?` is `help`, and `pick` or `buzz` may come before a move.
- A buzz on a creature that's already crossed off is judged like any other. A line that names no
  creature costs nothing, and the question is asked again.
- The worth of a wait in the recap counts Juno's love of a gamble and Otto's caution. Both figures
  have one decimal place, so a gamble's buzz and wait may look equal.
- Nobody wins a round if everyone is out, or if nobody buzzes after the sixth clue.
- Scores can go below zero, and contestants who tie for the best one share the trophy.
- `quit`, or the end of the input, prints the scores so far and exits with 0. Nothing is saved, so
  `quit` has to be typed in full.
