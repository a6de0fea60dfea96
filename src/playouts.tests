// Ways for a test to play out a round. They use neither game.stet nor recap.stet, so that those can
// be checked against them.
import ./board { Guesses }
import ./guide { Creature }
import ./show { Show }

// Plays out a round in which nobody thinks. The clues come in the guide's order, and each time that
// the buzzers open, the next of these buzzes is made, or none once they run out. Returns the show
// as it was at the start, and after each clue and each wrong answer.
pub fn play_by_plan(edit show: Show, buzzes: [Guesses]) -> List<Show> {
  var moments: List<Show> = [show], turn = 0
  while not show.board.is_over() {
    if show.board.phase is :picking {
      _ = show.reveal(show.board.hidden_traits()[0])
      moments.push(show)
    }

    if show.settle(buzzes.get(turn) else [none; 3]) is :wrong(_) { moments.push(show) }
    turn += 1
  }

  moments
}

pub fn play_in_silence(edit show: Show) { _ = play_by_plan(edit show, []) }

// Returns the mystery creature, by letting a copy of the round run out.
pub fn mystery_of(take show: Show) -> Creature {
  play_in_silence(edit show)
  show.answer()
}
