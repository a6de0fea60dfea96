# Fingers on the Buzzer

This is a quiz duel about invented creatures, which you play a line at a time in the terminal. You
and two computer contestants, Juno and Otto, have each studied a different half of a freshly
generated field guide. You take turns picking which trait of a mystery creature the host reveals,
and anyone may buzz to name it. The skill is in picking clues that help only you, and in judging
when to gamble before a rival does.

    stet build
    tmp/main             # a new show
    tmp/main --seed 7    # the same show every time
    tmp/main --study     # a show with study breaks between the rounds

## A first round
After `stet build`, start show 7:

    tmp/main --seed 7

It prints a welcome and the rules. **Press Enter**, and you see what you studied and who holds which
pages:

    === Round 1 of 6 ===

    Your notes. A dot stands for a page that you didn't get.

                             Coat  Diet   Voice   Tail  Lair    Gait
      Marsh   1  Blunlewisp  .     moths  goose   .     clocks  .
              2  Bramadon    .     moths  gong    .     wells   .
              3  Fizzbeak    .     fog    gong    .     boots   .
              4  Flumsnout   .     moths  kettle  .     clocks  .
              5  Glimigan    .     moths  kettle  .     boots   .
      Woods   6  Jiblewort   .     moths  goose   .     clocks  .
              7  Kipkin      .     fog    goose   .     clocks  .
              8  Nibalope    .     moths  gong    .     clocks  .
              9  Oomerel     .     fog    gong    .     boots   .
             10  Quagster    .     fog    kettle  .     clocks  .
      Peaks  11  Snoropod    .     .      goose   .     wells   rolling
             12  Umbwump     .     .      gong    .     boots   rolling
             13  Vexaloo     .     .      gong    .     clocks  gliding
             14  Wobling     .     .      kettle  .     wells   gliding
             15  Yarnibou    .     .      gong    .     boots   hopping

      Pages on  You           Juno          Otto
      Coat      .             all           Peaks
      Diet      Marsh, Woods  all           .
      Voice     all           .             Marsh, Woods
      Tail      .             Marsh, Woods  all
      Lair      all           Peaks         .
      Gait      Peaks         .             all

    Your pick: Coat, Diet, Voice, Tail, Lair or Gait?

You hold every page on Voice, and Juno holds none. **Type `voice`**, and you get the clue and your
*suspects*, which are the creatures that you can't yet cross off:

    Clue 1, for 10 points. You pick Voice: "It sounds like a goose."
    Buzzer order: Juno, then Otto, then you.

                             Coat  Diet   Voice  Tail  Lair    Gait     Odds
                 MYSTERY     ?     ?      GOOSE  ?     ?       ?
      Marsh   1  Blunlewisp  .     moths  goose  .     clocks  .         25%
      Woods   6  Jiblewort   .     moths  goose  .     clocks  .         25%
              7  Kipkin      .     fog    goose  .     clocks  .         25%
      Peaks  11  Snoropod    .     .      goose  .     wells   rolling   25%

    Buzz? Type a creature's number or name, or press Enter to wait.

You could wait for another clue, but try your luck. **Type `kip`** to buzz on the Kipkin, and the
round ends with its recap:

    BZZT! You say "Kipkin!"
    Right! You win 10 points.

    It was the Kipkin.
    It is covered in scales, feeds on fog and sounds like a goose.
    It has a tail like a spring, sleeps in clocks and gets about by hopping.

    Recap: everyone's number of suspects, and their odds on the right one.

                                           You       Juno       Otto
      Start                          15   (7%)  15   (7%)  15   (7%)
      Clue 1  You pick Voice: goose   4  (25%)  15   (7%)   8  (21%)

    You needed 2 more clues to be sure: Diet and Lair.
    Juno needed 2 more clues to be sure: Coat and Tail.
    Otto needed 2 more clues to be sure: Coat and Gait.

    Scores: You 10, Juno 0, Otto 0.

    Press Enter for round 2.

Press Enter to play on, or type `quit` to leave.

## How to play
The guide has 15 creatures with six traits each. A page gives one trait for one chapter of five
creatures. Everyone knows who holds which pages, though not what's on them, so pick a clue that
you've studied and your rivals haven't.

| To | Type |
|-|-|
| pick a clue | a trait or its first letter, such as `voice` or `v` |
| buzz | a creature's number or at least three letters of its name, such as `7` or `kip` |
| wait | nothing, and press Enter |
| look something up, or leave | `notes`, `pages`, `help` or `quit` |

A right answer wins 10 points on the first clue, and one less on each later clue. A wrong one costs
5 and puts you out of the round. If several buzz at once, only the first in the announced order
answers. The order rotates with the pick, and whoever picked the clue comes last.

After each round, a recap shows when each contestant could have known, or which clues they still
needed, and what a rival was thinking when they gambled. The best score after six rounds wins.

## Study breaks
With `--study`, there's a break after every round but the last, in which everyone but the round's
winner takes one more page. The lowest score goes first, and equal scores go around the table from
the next round's opener. If one of those studying is alone in last place, they take a second page
after the others.

You may take any page that you don't hold, unless it has been taken in this break. Type a trait and
then a chapter, such as `coat marsh` or `c m`, or press Enter for the page that the prompt names.
Everyone is told who took which page, but not what's on it, and it counts for the rest of the show.

The rivals study the trait on which the contestant before them holds most pages, since they buzz
first on that contestant's clues. The prompt suggests your page by the same rule. The recap says if
someone who could have known would still have been in doubt with their first nine pages.

No two creatures are alike, which helps once you hold a whole chapter. A creature is crossed off as
a *double* when the clues fill all its dots and make it just like another whose six traits are all
on your pages, even one that's crossed off or was an earlier answer. The other suspects keep their
relative odds. The rivals do the same from their own pages, and the recap counts it for everyone.

The game reasons no further than that. A creature with a dot still unfilled is never a double, and
an entry that the host read out isn't a page. So now and then you may work out more than it shows.

A seed gives the same guide, first pages, openers and mystery creatures with `--study` as without.

## A guest creature
With `--guest`, a creature of your own joins the show, with or without `--study`.

    tmp/main --guest Wuzzle,moss,fog,gong,fan,boots,rolling

That's a name and six words, with commas between them and no spaces. The name is 3 to 10 letters
from A to Z, and is printed as you typed it. The words give the traits in this order. Type each one
whole, in either case.

| Trait | Words |
|-|-|
| Coat | fur, scales, moss |
| Diet | moths, embers, fog |
| Voice | kettle, gong, goose |
| Tail | fork, fan, spring |
| Lair | boots, wells, clocks |
| Gait | hopping, gliding, rolling |

The guest replaces creature 15, in the Peaks, and the rest of the show comes from the seed as usual.
So it's the answer just when creature 15 would have been. It's a creature like any other: your
notes, suspects and odds go by your pages alone, and you buzz on it by number or by name. If its
name starts like another's, type the whole name or enough to tell them apart. Less costs nothing,
unless it's a whole name itself: `kip` buzzes on a Kip, even beside a Kipkin.

A line that's just `buzz`, `pick` or a trait's whole name does what it does without a guest, unless
it's the guest's whole name. So `tail` costs nothing with a Tailspin, though `tai` and `buzz tail`
buzz on it. A command stays a command, so `quit` leaves even with a Quito.

A guest that can't be used is refused before the show starts, with exit code 2 and the reason.
That includes one that's named after a command, such as `Quit`, and one with the name or all six
traits of one of the seed's creatures 1 to 14. Without `--seed`, you get a show with no such clash.
A guest that's typed with spaces is refused for that, whether or not it's in quotes.

## What's proved
The compiler proves these promises for every round of every show, with or without breaks or a guest.
They're about the game's state and decisions, so they don't cover what's printed, or a crash or a
hang. They assume that the show starts from the seed and options that you gave, and is never
restarted or rewound.

**The host never lies.** Every clue is true of the mystery creature, which stays the same until the
host names it. An answer is called right exactly when it is, and all six clues together fit just one
creature in the guide.

**Your pages never mislead you.** Nobody's pages ever cross off the mystery creature, however many
they've gained, and the odds list exactly the suspects.

**The rivals don't cheat.** They work out every pick and buzz from their own pages and the public
events so far, and can use no input, clock or randomness. A round's only public events are the
clues, the answers that were heard, and the turns and scores that follow from them. A rival who
isn't sure waits exactly when they rate a buzz no higher than a wait.

**The buzzer is fair.** Of those who buzz and aren't out, the first in the order answers. The order
has everyone who is still in, and rotates with the pick. The pick passes to the next contestant who
is still in, and the opening pick moves on by one each round.

**Only your own answer moves your score.** A right one wins exactly the prize, which is from 5 to
10, and a wrong one costs 5. The same goes for the rivals.

**The recap finds when you could have known.** That's the first moment at which a contestant was
sure, having crossed off all creatures but one. If it finds no such moment, there was none. A
creature is crossed off just when it was an earlier round's answer, was named wrongly, differs from
a clue on that contestant's pages, or is a double.

**The clues that you still needed would have been enough.** They're unplayed ones, and no fewer
would have done. If the recap finds none, even all six would have left another suspect. That never
happens to someone who holds all six of the answer's traits.

**Study breaks are fair.** Pages change only by a turn in a break, which comes between two rounds of
a show that has breaks. The turns are just those given under "Study breaks", in that order. A turn
gives its contestant one page that they don't hold and that hasn't been taken in this break, and is
lost only if there's no such page. It takes no page away, and doesn't change the guide, the scores
or the mystery creature. A rival takes the page that the rivals' rule puts first, by public facts
alone, and a break looks up nothing in the guide's pages but what's on your own.

**Your guest is the creature that you gave.** Creature 15 has exactly its name and six traits for
the whole show. Creatures 1 to 14, the first pages, the openers and the first mystery creature's
number are the same as without it. A guest never joins if one of creatures 1 to 14 has its name or
all of its traits.

## What's only tested
**What's printed is only tested.** test/play.py plays over 300 whole shows, some with breaks or a
guest, and works out every round afresh from the guide and the table of pages. It checks the clues,
order, prizes and scores, your notes and suspects, and every word of each break. It also checks each
row and sentence of the recap, including the count of suspects without the breaks, and that each
finding is beside the right contestant. The two figures behind a rival's gamble are compared, in
src/main.tests, with a rehearsal that records the rival's thinking at the time.

**So is what you type.** Tests check that your commands are read, and that the pick, the buzz or the
page that you typed is the one that's played. They also check which names and words make a valid
guest, how a refusal is reported, that every valid guest gets a show unless it clashes, and that a
show without `--seed` never clashes with its guest.

**So are the odds and the rivals' judgment.** The odds are estimates that are right on average. Once
in a while they give a chance to a suspect that you could have reasoned away, such as the twin of an
entry that the host read out. Tests check that the rivals buzz when sure, name their likeliest
suspect, gamble more when others might get in first, and beat careless play over many shows.

**So is the course of a show.** Tests check that scores start at zero, that everyone is dealt an
equal share of the first pages, and that one show is carried through its six rounds, from the seed
that you gave and with breaks if you asked for them. They check that `--study` leaves a seed's
guide, first pages, openers and mystery creatures as they are, and that `--guest` doesn't change the
numbers of the later mystery creatures. So that a seed keeps giving the same show without `--study`,
test/play.py pins the clues, buzzes and scores of 42 shows. No other rule depends on that pin.

The proofs take some short lookups on trust, which are only tested. Those include who is out, how
many clues have been given, who holds a page, how many pages they hold on a trait, and how many
creatures a chapter has left.

The program checks as it runs that no trait is revealed twice, that buzzes only follow a clue, and
that the answer isn't read out before its round is over.
