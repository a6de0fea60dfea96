import ./board { Guesses }
import ./guide { Trait }
import ./helpers { after_clues }
import ./rivals { Dilemma }

// In show 7 the mystery creature is Kipkin (6). Voice and Diet leave you with it and Snoropod (10).
test "the recap follows the round, and says when each could have known" {
  var show = after_clues(7, [:voice, :diet])
  _ = show.settle([none, 10, none])  // Juno is made to buzz. In a real show she'd wait here.
  _ = show.settle([6, none, none])
  expect describe(show).lines() == [
    "Recap: everyone's number of suspects, and their odds on the right one.",
    "",
    "                                       You       Juno       Otto",
    "  Start                          15   (7%)  15   (7%)  15   (7%)",
    "  Clue 1  You pick Voice: goose   4  (25%)  15   (7%)   8  (21%)",
    "  Clue 2  Juno picks Diet: fog    2  (75%)   4  (25%)   8  (21%)",
    "  Wrong   Juno says Snoropod      1 (100%)   4  (25%)   7  (23%)",
    "",
    "You could have known once Snoropod was ruled out, and won the round.",
    "Juno needed 2 more clues to be sure: Coat and Tail.",
    "Otto needed 2 more clues to be sure: Coat and Gait.",
    "Juno gambled at 25%, rating a buzz at -1.5 points and a wait at 0.5.",
  ]
}

test "the recap says so if someone knew too late, or let it pass" {
  var show = after_clues(7, [:voice, :diet])
  _ = show.settle([10, none, none])
  _ = show.settle([none, none, 6])
  expect describe(show)
    .contains("You could have known once Snoropod was ruled out, but were already out.")

  show = after_clues(7, [:voice, :diet, :lair])
  _ = show.settle([none, 6, none])
  expect describe(show).contains("You could have known at clue 3, but missed out.")
}

test "the recap says so if someone's pages could never have settled it" (seed: Int, seat: Seat) {
  var show = after_clues(seed, Trait.all)
  _ = show.settle([none, none, none])
  expect describe(show).contains("{seat.title} could never have been sure")
    == (show.view(seat).suspects().size > 1)
}

// Plays out a round, and returns what the rivals were thinking at the time of each gamble. They
// decide for themselves, and you make these guesses in turn and then wait.
fn play_round(edit show: Show, take your_guesses: List<Creature?>) -> List<(Seat, Dilemma)> {
  var thoughts = List<(Seat, Dilemma)>()
  while not show.board.is_over() {
    if show.board.phase is :picking { _ = show.reveal(rivals.pick(show.view(show.board.picker))) }

    views = Seat.all.map(seat => show.view(seat))
    var guesses: Guesses = [none; 3]
    for seat in show.board.order() {
      guesses[Int(seat)] = match seat {
        :you => if your_guesses.is_empty() { none } else { your_guesses.remove(0) }
        :juno | :otto => rivals.guess(views[Int(seat)])
      }
    }

    if show.settle(guesses) is :right(buzz) | :wrong(buzz) and buzz.seat is not :you {
      view = views[Int(buzz.seat)]
      if view.suspects().size > 1 { thoughts.push((buzz.seat, rivals.weigh(view))) }
    }
  }

  thoughts
}

test "the recap gives the figures behind each gamble, and they never favor waiting" (
  seed: Int,
  your_guesses: [List<Creature?>; 2],
) {
  set_time_limit(120s)
  var show = Show.new(seed)
  for guesses in your_guesses {
    thoughts = play_round(edit show, guesses)
    expect thoughts.all(((_, dilemma)) => dilemma.if_buzzing > dilemma.if_waiting)

    recap = describe(show)
    expect recap.count("gambled") == thoughts.size
    for (seat, dilemma) in thoughts {
      expect recap.contains(
        "{seat.title} gambled at {screens.percent(dilemma.lead.chance)}, rating a buzz at "
          + "{dilemma.if_buzzing.to_fixed(1)} points and a wait at {dilemma.if_waiting.to_fixed(1)}."
      )
    }

    show.start_next_round()
  }
}
