# Notes

## Open questions
None.

## Rules that must always hold
1. The host never lies: every clue is true of the mystery creature.
2. The full set of clues fits exactly one creature in the guide.
3. Pages never mislead anyone. Whichever ones they hold or gain, the mystery creature stays the
   same, and is never crossed off.
4. The rivals don't cheat. They pick and buzz by their own pages and by what everyone has seen, and
   they choose new pages by public facts alone.
5. When several buzz at once, the first in the announced order answers, and that order rotates.
6. A right answer wins the prize, a wrong one costs the penalty, and nothing else moves a score.
7. The recap names the first moment at which each contestant could have known, no sooner and no
   later. Nobody who holds all six of the answer's traits is told that they could never have been
   sure.
8. The recap gives the very figures that a rival went by, so it never shows a gamble with the wait
   rated above the buzz.
9. A seed gives the same guide, first pages, openers and numbers of the mystery creatures, with or
   without `--study` and `--guest`. The one exception is a guest: creature 15 then has exactly the
   name and the traits that you gave.
10. Pages change only in a study break, and only by being gained: none for the round's winner, at
    most one for anyone else (two if alone in last place), and never the same page twice in a break.
11. A break never shows what's on a page that you don't hold.

## Other rules that a player would notice
These are the ones that neither SPEC.md nor README.md gives.

Pages and rounds:
- Everyone starts with nine of the 18 pages: all three on two traits, two on a third and one on a
  fourth. That may leave a contestant guessing even after all six clues.
- The guide lasts the whole show, and no creature is the answer twice.
- The seed chooses who opens the first round.
- If the pick is yours and only one trait is left, it's made for you.
- A buzz that loses to the order costs nothing. After a wrong answer the buzzers open again on the
  same clue, for the same prize, and everyone who is still in decides afresh.
- The host says who else buzzed, but not what they would have named. The rivals ignore that.
- A buzz on a creature that's already crossed off, even an earlier answer, costs 5 like any other
  wrong one.
- A wrong answer is worded the same in the last round as in the others.
- Nobody wins a round if everyone is out, or if nobody buzzes after the sixth clue.
- Scores can go below zero, and contestants who tie for the best one share the trophy.

What you type:
- `wait` or `pass` does what Enter does, `?` is `help`, and `pick` or `buzz` may come before a
  trait or a creature. Nothing may come before a page.
- A line that names no creature costs nothing, and the question is asked again.
- `quit`, or the end of the input, prints the scores so far and exits with 0. Nothing is saved, so
  `quit` has to be typed in full.

The rivals:
- They play for points, and ignore the scores, even when a gamble could cost them the trophy.
- Otto may wait even when no clue can help him.
- A rival who looks ahead crosses off their own doubles, but none for an opponent. A dot still has
  one chance in three of each word, and a clue that would leave no suspect is worth nothing.

The recap:
- Hunches from what the others picked, or from their silence, don't count toward "could have known".
- It gives everyone's number of suspects, even though that can hint at the rivals' pages.
- The worth of a wait counts Juno's love of a gamble and Otto's caution. Both figures have one
  decimal place, so a gamble's buzz and wait may look equal.

With `--study`:
- A break follows the round's scores, and begins by announcing its turns.
- The round's winner counts in deciding last place, so nobody has a second turn if the winner is
  last, or level for last.
- You aren't asked for a page if none is open, but you are if just one is.
- Where the rivals' rule ties, they take the chapter with most creatures left, then the earlier
  trait, then the earlier chapter. A creature is left until it has been an answer, so the answer
  just given isn't.
- Each of your turns shows the table of pages and the creatures left, and afterward your notes on
  the chapter that you chose.
- A page's trait and chapter may each be cut to any start of the word, in either case.
- A page that you hold, a page taken in this break, and any other line each get their own message,
  in that order, and cost nothing. Only the prompt is repeated.
- A new page counts at once, even for the rivals' choices in the same break.
- Where someone could have known, the recap adds how many suspects their first nine pages would have
  left at that moment, if that's more than one.

With `--guest`:
- The welcome names the guest in a paragraph before the rules. `help` doesn't repeat it.
- A guest's name clashes with another creature's in either case. The guest may have the name or the
  traits of the creature that it replaces.
- The commands that a guest can't be named after are `wait`, `pass`, `notes`, `pages`, `help` and
  `quit`.
- A refusal names only the first thing that's wrong. It doesn't say which creature has the guest's
  traits, since that would give away part of the guide.
- A space in a guest is reported before anything else that's wrong with it. A tab isn't a space.
- Stray words on the command line are blamed on spaces only if the guest has a space, ends in a
  comma or has too few words. An unknown option is still reported first.
- A word that could mean the guest or a trait, such as `tai` with a Tailspin or `tail` with a Tail,
  is the creature when you're asked to buzz, and the trait when you're asked to pick.
