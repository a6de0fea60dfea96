# Fingers on the Buzzer

A quiz duel about invented creatures, played a line at a time in the terminal. You and two computer
contestants, Juno and Otto, have each studied a different half of a freshly generated field guide.
You take turns picking which trait of a mystery creature the host reveals, and anyone may buzz.

    stet build
    tmp/main             # a new show
    tmp/main --seed 7    # the same show every time
    tmp/main --study     # a show with study breaks between the rounds

## How to play
The guide has 15 creatures with six traits each. A page gives one trait for one chapter of five
creatures. You know which pages your rivals hold, so pick a clue that you've studied and they haven't.
After each clue you see the creatures that you can't yet cross off. A dot is a page you didn't get.

    Clue 1, for 10 points. You pick Voice: "It sounds like a goose."
    Buzzer order: Juno, then Otto, then you.

                             Coat  Diet   Voice  Tail  Lair    Gait     Odds
                 MYSTERY     ?     ?      GOOSE  ?     ?       ?
      Marsh   1  Blunlewisp  .     moths  goose  .     clocks  .         25%
      Woods   6  Jiblewort   .     moths  goose  .     clocks  .         25%
              7  Kipkin      .     fog    goose  .     clocks  .         25%
      Peaks  11  Snoropod    .     .      goose  .     wells   rolling   25%

| To | Type |
|-|-|
| pick a clue | a trait or its first letter, such as `voice` or `v` |
| buzz | a creature's number or at least three letters of its name, such as `7` or `kip` |
| wait | nothing, and press Enter |
| look something up, or leave | `notes`, `pages`, `help` or `quit` |

A right answer wins 10 points on the first clue, and one less on each later clue. A wrong one costs
5 and puts you out of the round. If several buzz at once, only the first in the announced order
answers. The order rotates with the pick, and whoever picked the clue comes last.

After each round, a recap shows when each contestant could have known, or which clues they still
needed, and what a rival was thinking when they gambled. The best score after six rounds wins.

## Study breaks
With `--study`, there's a break after every round but the last, in which everyone but the round's
winner takes one more page. The lowest score goes first, and equal scores go around the table from
the next round's opener. If one of those studying is alone in last place, they take a second page
after the others.

You may take any page that you don't hold, unless it has been taken in this break. Type a trait and
then a chapter, such as `coat marsh` or `c m`, or press Enter for the page that the prompt names.
Everyone is told who took which page, but not what's on it, and it counts for the rest of the show.

The rivals study the trait on which the contestant before them holds most pages, since they buzz
first on that contestant's clues. The prompt suggests your page by the same rule. The recap says if
someone who could have known would still have been in doubt with their first nine pages.

No two creatures are alike, which helps once you hold a whole chapter. A creature is crossed off as
a *double* when the clues fill all its dots and make it just like another whose six traits are all
on your pages, even one that's crossed off or was an earlier answer. The other suspects keep their
relative odds. The rivals do the same from their own pages, and the recap counts it for everyone.

The game reasons no further than that. A creature with a dot still unfilled is never a double, and
an entry that the host read out isn't a page. So now and then you may work out more than it shows.

A seed gives the same guide, first pages, openers and mystery creatures with `--study` as without.

## A guest creature
With `--guest`, a creature of your own joins the show, with or without `--study`.

    tmp/main --guest Wuzzle,moss,fog,gong,fan,boots,rolling

That's a name and six words, with commas between them and no spaces. The name is 3 to 10 letters
from A to Z, and is printed as you typed it. The words give the traits in this order. Type each one
whole, in either case.

| Trait | Words |
|-|-|
| Coat | fur, scales, moss |
| Diet | moths, embers, fog |
| Voice | kettle, gong, goose |
| Tail | fork, fan, spring |
| Lair | boots, wells, clocks |
| Gait | hopping, gliding, rolling |

The guest replaces creature 15, in the Peaks, and the rest of the show comes from the seed as usual.
So it's the answer just when creature 15 would have been. It's a creature like any other: your
notes, suspects and odds go by your pages alone, and you buzz on it by number or by name. If its
name starts like another's, type the whole name or enough to tell them apart. Less costs nothing,
unless it's a whole name itself: `kip` buzzes on a Kip, even beside a Kipkin.

A line that's just `buzz`, `pick` or a trait's whole name does what it does without a guest, unless
it's the guest's whole name. So `tail` costs nothing with a Tailspin, though `tai` and `buzz tail`
buzz on it. A command stays a command, so `quit` leaves even with a Quito.

A guest that can't be used is refused before the show starts, with exit code 2 and the reason.
That includes one that's named after a command, such as `Quit`, and one with the name or all six
traits of one of the seed's creatures 1 to 14. Without `--seed`, you get a show with no such clash.
A guest that's typed with spaces is refused for that, whether or not it's in quotes.

## What's proved
These rules are proved of the game's state and decisions, in every round of every show, with or
without a guest. The proofs don't cover what's printed, or a crash or a hang. They assume that the
show starts from the seed and options that you gave, and is never restarted or rewound.

- Every clue is true of the mystery creature, and an answer is called right exactly when it is.
  The mystery creature stays the same all round, up to when the host names it.
- All six clues together fit just one creature in the guide.
- Nobody's pages ever cross off the mystery creature, however many they've gained, and the odds list
  exactly the suspects.
- The rivals don't cheat:
  - A rival works out every pick and buzz from their own pages and the public events so far, and
    nothing else. Their code can use no input, clock or randomness.
  - A round's only public events are the clues, the answers that were heard, and the turns and
    scores that follow from them.
- A rival who isn't sure waits exactly when they rate a buzz no higher than a wait.
- Of those who buzz and aren't out, the first in the order answers. The order has everyone who is
  still in, and rotates with the pick. The pick passes to the next contestant who is still in, and
  the opening pick moves on by one each round.
- Only an answer moves a score, and only the answerer's. A right one wins exactly the prize, which
  is from 5 to 10, and a wrong one costs 5. That scores start at zero is only tested.
- The recap, where "sure" means having crossed off all creatures but one:
  - "Could have known" is the first moment at which that contestant was sure. If the recap finds no
    such moment, there was none.
  - The clues that someone still needed are unplayed ones that would have made them sure, and no
    fewer would. If the recap finds none, even all six would have left another suspect.
  - A creature is crossed off just when it was an earlier round's answer, was named wrongly, differs
    from a clue on that contestant's pages, or is a double, as under "Study breaks".
  - For anyone who holds all six of the answer's traits, there are always clues that would have made
    them sure, so the recap never finds that they "could never have been sure".
- Study breaks:
  - Pages change only by a turn in a break, which comes between two rounds of a show that has
    breaks. A turn adds at most one page, for the contestant whose turn it is, and takes none away.
  - The round's winner has no turn. Anyone else has one, or two if alone in last place, in the order
    given under "Study breaks".
  - The page is never one that the contestant holds, or that has been taken in this break. A turn is
    lost only if there's no other.
  - Studying doesn't change the guide, the scores or the mystery creature.
  - A rival takes the page that the rivals' rule puts first, and goes by public facts alone.
  - A break looks up nothing in the guide's pages but what's on your own.
- A guest:
  - Creature 15 has exactly the name and the six traits that you gave, for the whole show.
  - Creatures 1 to 14, the first pages, the openers and the first mystery creature's number are the
    same as without the guest.
  - A guest never joins if one of creatures 1 to 14 has its name or all of its traits. That every
    other valid guest gets a show is only tested.

## What's only tested
- That what's printed is what was proved. test/play.py plays over 300 whole shows, some with breaks
  or a guest, and works out every round afresh from the guide and the table of pages: the clues,
  order, prizes and scores, your notes and suspects, each row and sentence of the recap, and every
  word of each break. That includes the recap's count of suspects without the breaks.
- That the recap prints the two figures that a gambling rival went by. src/main.tests compares whole
  shows with a rehearsal that records each rival's thinking at the time.
- Reading your commands, playing the pick, the buzz or the page that you typed, and carrying one
  show through its six rounds, from the seed that you gave and with breaks if you asked for them.
- That the recap puts each finding beside the right contestant.
- Five short lookups that the proofs take on trust: who is out, how many clues have been given, who
  holds a page, how many pages they hold on a trait, and how many creatures a chapter has left.
- That a seed keeps giving the same show without `--study`. test/play.py pins the clues, buzzes and
  scores of 42. No other rule depends on that pin.
- That `--study` leaves a seed's guide, first pages, openers and mystery creatures as they are.
- That `--guest` leaves the numbers of the later mystery creatures as they are.
- Which names and words make a valid guest, how a refusal is reported, and that a show without
  `--seed` never clashes with its guest.
- Dealing everyone an equal share of the first pages.
- The odds. They're estimates that are right on average, but once in a while they give a chance to a
  suspect that you could have reasoned away, such as the twin of an entry that the host read out.
- The rivals' judgment: they buzz when sure, name their likeliest suspect, gamble more when others
  might get in first, and beat careless play over many shows.

It's checked at run time that no trait is revealed twice, that buzzes only follow a clue, and that
the answer isn't read out before its round is over.
