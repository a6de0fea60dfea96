import cli
import io
import ./game
import ./rivals
import ./seats { Seat }
import ./show { Show }

// The rivals don't cheat. Wherever the host is given a rival's pick or buzz, it's the one that they
// work out from their own view of the show, as it stands at that moment.
claim before Show.reveal(show, trait) {
  show.board.picker is :you or trait == rivals.pick(show.view(show.board.picker))
}

claim before Show.settle(show, guesses) {
  every seat: Seat {
    if seat is not :you and not show.board.is_out(seat) {
      guesses[Int(seat)] == rivals.guess(show.view(seat))
    }
  }
}

// Fingers on the Buzzer: a quiz duel about invented creatures.
data Options {
  seed: Int?,  // replay the show with this number
}

Options is cli.Cli { seed as "--seed NUMBER" }

fn main() -> u8 {
  options = cli.read<Options>("buzzer") catch e { return cli.report(e) }
  game.play(options.seed else Random.below(1_000_000)) catch e {
    return io.report(1, "buzzer: {e}")
  }

  0
}
