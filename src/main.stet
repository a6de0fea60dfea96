import cli
import io
import ./game
import ./guide { Clash, Guest }
import ./guests
import ./rivals
import ./seats { Seat }
import ./show { Show }

// The rivals don't cheat. Wherever the host is given a rival's pick or buzz, it's the one that they
// work out from their own view of the show, as it stands at that moment.
claim before Show.reveal(show, trait) {
  show.board.picker is :you or trait == rivals.pick(show.view(show.board.picker))
}

claim before Show.settle(show, guesses) {
  every seat: Seat {
    if seat is not :you and not show.board.is_out(seat) {
      guesses[Int(seat)] == rivals.guess(show.view(seat))
    }
  }
}

// Likewise, a rival's page is the one that they choose from the public board.
claim before Show.study(show, page) {
  show.board.phase is :studying(study_break)
    and (study_break.student() is :you or page == rivals.choose_page(show.board, study_break))
}

// Fingers on the Buzzer: a quiz duel about invented creatures.
data Options {
  seed: Int?,   // replay the show with this number
  study: Bool,  // between rounds, all but the round's winner study more pages
  // make creature 15 your own: a name of 3 to 10 letters, then its Coat, Diet, Voice, Tail, Lair
  // and Gait, with commas and no spaces, as in Wuzzle,moss,fog,gong,fan,boots,rolling
  guest: Text?,
}

Options is cli.Cli { seed as "--seed NUMBER", guest as "--guest GUEST" }

// The same options with room for stray words, to find the guest in a command line that has some.
data LooseOptions { seed: Text?, study: Bool, guest: Text?, strays: List<Text> }

LooseOptions is cli.Cli { strays as "WORD" }

fn main() -> u8 {
  options = cli.read<Options>("buzzer") catch e { return refuse_options(e) }
  run(options) catch e {
    return match e {
      guests.Mistake(mistake) => refuse_guest("{mistake}")
      Clash(clash) => refuse_guest("{clash}")
      io.Error(reason) => io.report(1, "buzzer: {reason}")
    }
  }

  0
}

fn run(options: Options) {
  // The show that's played has the guest that was given.
  claim before game.play_show(show, _) {
    if options.guest is some(text) { show.guide.has_guest(guests.parse(text)) }
  }

  guest = options.guest.map(text => guests.parse(text))
  game.play(options.seed else fresh_seed(guest), has_breaks: options.study, guest: guest)
}

// A guest is never refused over a seed that the player didn't choose. About 49 seeds in 50 will do.
fn fresh_seed(guest: Guest?) -> Int {
  loop {
    seed = Random.below(1_000_000)
    _ = Show.new(seed, guest: guest) catch Clash(_) { continue }
    return seed
  }
}

fn refuse_options(error: cli.Error) -> u8 {
  if error.reason is :no_operands
      and loose_guest() is some(text)
      and guests.was_typed_with_spaces(text) {
    return refuse_guest("{guests.Mistake.has_spaces}")
  }

  cli.report(error)
}

fn loose_guest() -> Text? {
  loose = cli.read<LooseOptions>("buzzer") catch cli.Error(_) { return none }
  loose.guest
}

fn refuse_guest(reason: LogLine) -> u8 { cli.report(cli.invalid("buzzer", "--guest: {reason}")) }
