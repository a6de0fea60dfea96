# Reviews

## 2027-01-07, at ad454f9
No bug found. Three things are for the owner to decide, below.

### What I tried
- 5,956 whole shows on new seeds, with four kinds of player, half with `--study` and a third with a
  guest. All agree with the model in test/play.py, and the odds are right on average.
- The 21 given cases, and 1,500 shows of random typing, with control characters and stray commands.
- `quit` and the end of the input at every prompt of a show with breaks, a closed or unreadable
  input, a full output, and the program piped into itself.
- Odd seeds, repeated options, guests at each limit of length and spelling, and guests named like a
  command, a trait, a contestant or another creature.
- The gaps that NOTES.md names. The double of an earlier answer (show 480) and Juno gambling away a
  lead (show 155) are as the owner settled them. A guest with another creature's traits (the
  README's Wuzzle in show 5) was refused in 44 of 2,000 tries, which is open question 1.

### For the owner to decide
1. **With `--study`, should the recap say "could never have been sure" when you could?** Run
   `--seed 1223 --study`, always pick the first trait on offer, and press Enter at every other
   prompt. At clue 3 of round 5 you see:

                     MYSTERY   MOSS  ?      ?       ?       CLOCKS  GLIDING
           Marsh  1  Blunkin   moss  moths  kettle  spring  clocks  gliding   75%
           Woods  9  Skitling  moss  moths  kettle  spring  clocks  .         25%

   No two creatures are alike, so the Skitling can't glide, and it has to be the Blunkin. The recap
   says "You could never have been sure, even with all six clues." Yet you hold all six of the
   Blunkin's traits, and SPEC.md says that the full set of clues identifies exactly one creature.
   You were told this of a creature that you had studied in full in 64 of 2,977 shows with breaks,
   and a rival about as often. It follows the settled meaning of "could have known", so I don't
   count it as a bug. But "a double stays a suspect" was settled for the double of an earlier
   answer, before anyone could hold a whole chapter.
2. **Should a guest typed with spaces get a refusal that names `--guest`?** With
   `--guest Wuzzle, moss, fog, gong, fan, boots, rolling`, unquoted, it exits 2 with "buzzer: it
   doesn't take any operands (see --help)". That's true of the words that the shell passes, but it's
   a likely slip, and the ticket asks for a line that names `--guest` and says what's wrong.
3. **Should a word with two meanings be asked about, since it can cost points or the show?** With
   `--seed 7` and the README's six traits, press Enter, type `v`, and then the word below. The
   answer is the Kipkin. NOTES.md gives the rules for `tail` and `quit`, but not for the other two.

   | Guest | Typed | What happens |
   |-|-|-|
   | Buzzard | `buzz` | You buzz on the guest and lose 5. Otherwise a bare `buzz` costs nothing. |
   | Tailspin | `tail` | The same. Otherwise a trait typed at the buzzer costs nothing. |
   | Kip | `kip` | The same, though README.md says that too short a start costs nothing. |
   | Quito | `quit` | The show ends, unsaved, though `help` says that three or more letters buzz. |

## 2027-01-07, at 8aa8bde
No bug found. This review looked where the one above didn't, and adds two small things to decide.

### What I tried
- The rivals' reasoning, which test/play.py's model doesn't work out. I redid it outside the program
  by the same formulas, from only each rival's own pages and the public events, with and without
  `--study`. It agrees on 5,348 picks, 14,873 choices to gamble or wait, and the recap's worth of a
  wait in 13,192 gambles. In 3,000 shows, no rival gambled at a loss or passed up a good last chance.
- Rules 9 and 16, against builds of older commits, on 1,000 new seeds with random typing. Shows are
  word for word as before `--guest` and before `--study`, and have the first release's clues, buzzes
  and scores. The 13 cases of the two earlier tickets still pass.
- Pairs of shows on some 3,000 seeds. A guest that copies creature 15 changes only the welcome.
  Changing a guest's trait on a page that you lack shows nothing until a clue, a rival's move, a
  round's end or the whole guide differs. 300 shows with no seed replay from the number printed.
- The last line of 6,000 shows, 137 of them ties. Over 18,000 rounds, each creature is the answer
  about equally often, and each seat opens about a third of the shows.
- A real terminal: Ctrl-C, Ctrl-D in the middle of a line, erasing, arrow keys, pasting, stopping
  and resuming, hanging up, a non-blocking input and two idle minutes. Also a file of moves with
  CR LF and a byte-order mark, and 200,000 lines at one prompt.

### For the owner to decide
1. **Should a buzz on an earlier round's answer cost points?** With `--seed 7`, press Enter, type
   `v` and `kip`, and press Enter for round 2. `notes` still lists the Kipkin like any other, and
   `7` loses 5 and puts you out, though no creature is the answer twice. NOTES.md says that such a
   buzz is judged like any other, and the table of suspects does leave it out. But a player who goes
   by `notes`, or mistypes a number, gets no warning.
2. **Should Otto wait when no clue can help him?** Run `--seed 178`, always pick the first trait on
   offer, and press Enter at every other prompt. In round 5 he's at 50% after clue 1, and his pages
   can't tell his two suspects apart. He waits, and then gambles at the same 50% for a point less.
   He waited like that in 22 of 3,000 shows. With `--study`, I once saw him alone at 96% let the
   prize fall from 7 to 5. It may pass for his caution, and changing it would go against rule 9.
