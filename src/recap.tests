import ./guide { Trait }
import ./helpers { after_clues }
import ./playouts { Player, play_with_rivals }

// In show 7 the mystery creature is Kipkin (6). Voice and Diet leave you with it and Snoropod (10).
test "the recap follows the round, and says when each could have known" {
  var show = after_clues(7, [:voice, :diet])
  _ = show.settle([none, 10, none])  // Juno is made to buzz. In a real show she'd wait here.
  _ = show.settle([6, none, none])
  expect describe(show).lines() == [
    "Recap: everyone's number of suspects, and their odds on the right one.",
    "",
    "                                       You       Juno       Otto",
    "  Start                          15   (7%)  15   (7%)  15   (7%)",
    "  Clue 1  You pick Voice: goose   4  (25%)  15   (7%)   8  (21%)",
    "  Clue 2  Juno picks Diet: fog    2  (75%)   4  (25%)   8  (21%)",
    "  Wrong   Juno says Snoropod      1 (100%)   4  (25%)   7  (23%)",
    "",
    "You could have known once Snoropod was ruled out, and won the round.",
    "Juno needed 2 more clues to be sure: Coat and Tail.",
    "Otto needed 2 more clues to be sure: Coat and Gait.",
    "Juno gambled at 25%, rating a buzz at -1.5 points and a wait at 0.5.",
  ]
}

test "the recap says so if someone knew too late, or let it pass" {
  var show = after_clues(7, [:voice, :diet])
  _ = show.settle([10, none, none])
  _ = show.settle([none, none, 6])
  expect describe(show)
    .contains("You could have known once Snoropod was ruled out, but were already out.")

  show = after_clues(7, [:voice, :diet, :lair])
  _ = show.settle([none, 6, none])
  expect describe(show).contains("You could have known at clue 3, but missed out.")
}

test "the recap says so if someone's pages could never have settled it" (seed: Int, seat: Seat) {
  var show = after_clues(seed, Trait.all)
  _ = show.settle([none, none, none])
  expect describe(show).contains("{seat.title} could never have been sure")
    == (show.view(seat).suspects().size > 1)
}

// Picks as a rival would, makes these guesses in turn, and then waits.
data Guesser { guesses: List<Creature?> }

Guesser is Player {
  fn pick(edit self, view: View) -> Trait { rivals.pick(view) }

  fn guess(edit self, _view: View) -> Creature? {
    if @guesses.is_empty() { none } else { @guesses.remove(0) }
  }
}

test "the recap gives the figures behind each gamble, and they never favor waiting" (
  seed: Int,
  your_guesses: [List<Creature?>; 2],
) {
  set_time_limit(120s)
  var show = Show.new(seed)
  for guesses in your_guesses {
    var you = Guesser { guesses }
    gambled = play_with_rivals(edit show, edit you).gambles
    recap = describe(show)
    expect recap.count("gambled") == gambled.size
    for gamble in gambled {
      expect gamble.dilemma.if_buzzing > gamble.dilemma.if_waiting
      expect recap.contains(gamble.recap_line())
    }

    show.start_next_round()
  }
}
