import cli
import io
import ./game
import ./rivals
import ./seats { Seat }
import ./show { Show }

// The rivals don't cheat. Wherever the host is given a rival's pick or buzz, it's the one that they
// work out from their own view of the show, as it stands at that moment.
claim before Show.reveal(show, trait) {
  show.board.picker is :you or trait == rivals.pick(show.view(show.board.picker))
}

claim before Show.settle(show, guesses) {
  every seat: Seat {
    if seat is not :you and not show.board.is_out(seat) {
      guesses[Int(seat)] == rivals.guess(show.view(seat))
    }
  }
}

// Likewise, a rival's page is the one that they choose from the public board.
claim before Show.study(show, page) {
  show.board.phase is :studying(study_break)
    and (study_break.student() is :you or page == rivals.choose_page(show.board, study_break))
}

// Fingers on the Buzzer: a quiz duel about invented creatures.
data Options {
  seed: Int?,   // replay the show with this number
  study: Bool,  // between rounds, all but the round's winner study more pages
}

Options is cli.Cli { seed as "--seed NUMBER" }

fn main() -> u8 {
  options = cli.read<Options>("buzzer") catch e { return cli.report(e) }
  game.play(options.seed else Random.below(1_000_000), has_breaks: options.study) catch e {
    return io.report(1, "buzzer: {e}")
  }

  0
}
