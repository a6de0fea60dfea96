# Notes

## Open questions
None.

## Rules that must always hold
1. The host never lies: every clue is true of the mystery creature.
2. The full set of clues fits exactly one creature in the guide.
3. My pages never mislead me: the mystery creature is never crossed off, for anyone.
4. The rivals don't cheat: they go by their own pages and by what everyone has seen.
5. When several of us buzz at once, the first in the announced order answers, and that order rotates.
6. A right answer wins the prize, a wrong one costs the penalty, and nothing else moves a score.
7. The recap names the first moment at which each of us could have known, no sooner and no later.
8. The recap gives the very figures that a rival went by, so it never shows a gamble with the wait
   rated above the buzz.
9. Without `--study`, the same seed and the same typing give the same clues, buzzes and scores as
   they did before.
10. A seed gives the same guide, first pages, openers and mystery creatures with `--study` as
    without.
11. Pages change only in a study break, and only by being gained: none for the round's winner, at
    most one for anyone else (two if alone in last place), and never the same page twice in a break.
12. A break never shows what's on a page that I don't hold, and the rivals choose pages by public
    facts alone.
13. Studying never crosses off the mystery creature, and never changes which creature it is.
14. In a show with a guest, creature 15 has exactly the name and the traits that I gave.
15. A seed gives the same creatures 1 to 14, first pages, openers and numbers of the mystery
    creatures with `--guest` as without.
16. Without `--study` or `--guest`, every show is word for word as it was before there were guests.
17. Nobody who holds all six of the answer's traits is told that they could never have been sure.

## Other rules that a player would notice
- A page gives one trait for the creatures of one chapter.
- Everyone knows who holds which pages, though not what's on them.
- A contestant "could have known" once only one creature was left that they hadn't crossed off, by
  their pages, the clues, the wrong answers, the earlier rounds' answers and doubles. Hunches from
  what the others picked, or from their silence, don't count.
- A rival who looks ahead crosses off their own doubles, but none for an opponent. A dot still has
  one chance in three of each word, and a clue that would leave no suspect is worth nothing.
- Everyone starts with nine of the 18 pages: all three on two traits, two on a third and one on a
  fourth.
- Half a guide isn't always enough, so a contestant may be left guessing even after all six clues.
- The guide lasts the whole show, and nobody loses a page. No creature is the answer twice, so
  earlier answers are crossed off for everyone.
- The seed chooses who opens the first round, and then the opening pick rotates.
- The pick skips anyone who is out. If it's yours and only one trait is left, it's made for you.
- A buzz that loses to the order costs nothing. After a wrong answer the buzzers open again on the
  same clue, for the same prize, and everyone who is still in decides afresh.
- The host says who else buzzed, but not what they would have named. The rivals ignore that.
- `wait` or `pass` does what Enter does, `?` is `help`, and `pick` or `buzz` may come before a
  trait or a creature. Nothing may come before a page.
- A buzz on a creature that's already crossed off, even an earlier answer, costs 5 like any other
  wrong one. A line that names no creature costs nothing, and the question is asked again.
- Otto may wait even when no clue can help him.
- The rivals play for points, and ignore the scores, even when a gamble could cost them the trophy.
- A wrong answer is worded the same in the last round as in the others.
- The recap gives everyone's number of suspects, even though that can hint at the rivals' pages.
- The worth of a wait in the recap counts Juno's love of a gamble and Otto's caution. Both figures
  have one decimal place, so a gamble's buzz and wait may look equal.
- Nobody wins a round if everyone is out, or if nobody buzzes after the sixth clue.
- Scores can go below zero, and contestants who tie for the best one share the trophy.
- `quit`, or the end of the input, prints the scores so far and exits with 0. Nothing is saved, so
  `quit` has to be typed in full.

With `--study`:
- A break follows the scores of every round but the last, and begins by announcing its turns.
- Everyone but the round's winner has a turn, lowest score first. Equal scores go around the table,
  from the next round's opener.
- Someone who is studying, and has a lower score than both others, has a second turn at the end. So
  nobody has one if the round's winner is last, or level for last.
- A turn takes any page that you don't hold, unless it has been taken in this break. Everyone is
  told which. With no such page, the turn is lost, and nothing is asked.
- A rival takes a page on the trait of which the contestant before them now holds most pages. Ties
  go to the chapter with most creatures left, then the earlier trait, then the earlier chapter.
- A creature is left until it has been an answer, so the answer just given isn't.
- Each of your turns shows the table of pages and the creatures left, and afterward your notes on
  the chapter that you chose. You're asked even if only one page is open.
- You type a trait and then a chapter, each whole or any start of it, in either case. Enter takes
  the page that the rivals' rule gives for your seat.
- A page that you hold, a page taken in this break, and any other line each get their own message,
  in that order, and cost nothing. Only the prompt is repeated.
- A new page counts at once and everywhere, for the rivals' picks and buzzes too.
- Where someone could have known, the recap adds how many suspects their first nine pages would have
  left at that moment, if that's more than one.

With `--guest`:
- The welcome names the guest in a paragraph before the rules. `help` doesn't repeat it.
- A guest is refused if it has the name, in either case, or all six traits of one of creatures 1 to
  14. It may have those of the creature that it replaces.
- A guest is refused if it's named `wait`, `pass`, `notes`, `pages`, `help` or `quit`.
- A refusal names only the first thing that's wrong. It doesn't say which creature has the guest's
  traits, since that would give away part of the guide.
- A space in a guest is reported before anything else that's wrong with it. A tab isn't a space.
- Stray words on the command line are blamed on spaces only if the guest has a space, ends in a
  comma or has too few words. An unknown option is still reported first.
- A word that could mean the guest or a trait, such as `tai` with a Tailspin or `tail` with a Tail,
  is the creature when you're asked to buzz, and the trait when you're asked to pick.
