import cli
import random
import ./guide { Guide }

// Fingers on the Buzzer: a quiz duel about invented creatures.
data Options {
  seed: Int?,  // replay the show with this number
}

Options is cli.Cli { seed as "--seed NUMBER" }

fn main() -> u8 {
  options = cli.read<Options>("buzzer") catch e { return cli.report(e) }
  var rng = random.new(options.seed else Random.below(1_000_000))
  for name in Guide.generate(edit rng).names { Console.print(name) }
  0
}
