// Ways for a test to play out a round. They use neither game.stet nor recap.stet, so that those can
// be checked against them.
import ./board { Guesses }
import ./guide { Creature, Trait }
import ./narration
import ./rivals { Dilemma }
import ./screens
import ./seats { Seat }
import ./show { Show }
import ./view { View }

// Plays out a round in which nobody thinks. The clues come in the guide's order, and each time that
// the buzzers open, the next of these buzzes is made, or none once they run out. Returns the show
// as it was at the start, and after each clue and each wrong answer.
pub fn play_by_plan(edit show: Show, buzzes: [Guesses]) -> List<Show> {
  var moments: List<Show> = [show], turn = 0
  while not show.board.is_over() {
    if show.board.phase is :picking {
      _ = show.reveal(show.board.hidden_traits()[0])
      moments.push(show)
    }

    if show.settle(buzzes.get(turn) else [none; 3]) is :wrong(_) { moments.push(show) }
    turn += 1
  }

  moments
}

pub fn play_in_silence(edit show: Show) { _ = play_by_plan(edit show, []) }

// Returns the mystery creature, by letting a copy of the round run out.
pub fn mystery_of(take show: Show) -> Creature {
  play_in_silence(edit show)
  show.answer()
}

// A way to play your seat.
pub trait Player {
  pick(edit self, view: View) -> Trait
  guess(edit self, view: View) -> Creature?
}

// What a rival was thinking, at the time, when they answered without being sure.
pub data Gamble { seat: Seat, dilemma: Dilemma }

// Returns what the recap should say of this gamble.
pub fn Gamble.recap_line(self) -> Text {
  "{@seat.title} gambled at {screens.percent(@dilemma.lead.chance)}, rating a buzz at "
    + "{@dilemma.if_buzzing.to_fixed(1)} points and a wait at {@dilemma.if_waiting.to_fixed(1)}."
}

pub data PlayedRound {
  announcements: List<Text> = [],  // of each clue and each answer
  gambles: List<Gamble> = [],
}

// Plays out a round in which everyone decides for themselves, with nothing but their own view.
pub fn play_with_rivals(edit show: Show, edit you: any Player) -> PlayedRound {
  var round = PlayedRound {}
  while not show.board.is_over() {
    if show.board.phase is :picking { round.give_clue(edit show, edit you) }
    round.open_buzzers(edit show, edit you)
  }

  round
}

fn PlayedRound.give_clue(edit self, edit show: Show, edit you: any Player) {
  view = show.view(show.board.picker)
  clue = show.reveal(if view.seat is :you { you.pick(view) } else { rivals.pick(view) })
  @announcements.push(narration.clue(clue, show.board))
}

fn PlayedRound.open_buzzers(edit self, edit show: Show, edit you: any Player) {
  before = show
  var guesses: Guesses = [none; 3]
  for seat in before.board.order() {
    view = before.view(seat)
    guesses[Int(seat)] = if seat is :you { you.guess(view) } else { rivals.guess(view) }
  }

  :right(buzz) | :wrong(buzz) = show.settle(guesses) else return
  @announcements.push(narration.buzzes(before.board, guesses, buzz, show.guide.names))

  view = before.view(buzz.seat)
  if buzz.seat is not :you and view.suspects().size > 1 {
    @gambles.push(Gamble { seat: buzz.seat, dilemma: rivals.weigh(view) })
  }
}
