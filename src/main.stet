import cli
import io
import ./game

// Fingers on the Buzzer: a quiz duel about invented creatures.
data Options {
  seed: Int?,  // replay the show with this number
}

Options is cli.Cli { seed as "--seed NUMBER" }

fn main() -> u8 {
  options = cli.read<Options>("buzzer") catch e { return cli.report(e) }
  game.play(options.seed else Random.below(1_000_000)) catch e {
    return io.report(1, "buzzer: {e}")
  }

  0
}
