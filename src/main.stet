import cli
import io
import ./game
import ./guide { Clash, Guest }
import ./guests
import ./rivals
import ./seats { Seat }
import ./show { Show }

// The rivals don't cheat. Wherever the host is given a rival's pick or buzz, it's the one that they
// work out from their own view of the show, as it stands at that moment.
claim before Show.reveal(show, trait) {
  show.board.picker is :you or trait == rivals.pick(show.view(show.board.picker))
}

claim before Show.settle(show, guesses) {
  every seat: Seat {
    if seat is not :you and not show.board.is_out(seat) {
      guesses[Int(seat)] == rivals.guess(show.view(seat))
    }
  }
}

// Likewise, a rival's page is the one that they choose from the public board.
claim before Show.study(show, page) {
  show.board.phase is :studying(study_break)
    and (study_break.student() is :you or page == rivals.choose_page(show.board, study_break))
}

// Fingers on the Buzzer: a quiz duel about invented creatures.
data Options<Seed> {
  seed: Seed?,  // replay the show with this number
  study: Bool,  // between rounds, all but the round's winner study more pages
  // make creature 15 your own: a name of 3 to 10 letters, then its Coat, Diet, Voice, Tail, Lair
  // and Gait, with commas and no spaces, as in Wuzzle,moss,fog,gong,fan,boots,rolling
  guest: Text?,
}

Options<Seed: cli.Cli> is cli.Cli { seed as "--seed NUMBER", guest as "--guest GUEST" }

// Finds the guest in a command line that's refused for its stray words. The seed is left as text,
// so that a bad one can't get in the way.
data WithStrays { options: Options<Text>, strays: List<Text> }

WithStrays is cli.Cli { strays as "WORD" }

fn main() -> u8 {
  run(read_options()) catch e {
    return match e {
      cli.Error(error) => cli.report(error)
      guests.Mistake(mistake) => refuse_guest("{mistake}")
      Clash(clash) => refuse_guest("{clash}")
      io.Error(reason) => io.report(1, "buzzer: {reason}")
    }
  }

  0
}

fn read_options() -> Options<Int> {
  cli.read<Options<Int>>("buzzer") catch error {
    // A shell cuts a guest short at a space, and passes the rest as stray words.
    if error.reason is :no_operands
        and cli.given<WithStrays>().options.guest is some(text)
        and guests.explains_stray_words(text) {
      fail guests.Mistake.has_spaces
    }

    fail error
  }
}

fn run(options: Options<Int>) {
  // The show that's played has the guest that was given.
  claim before game.play_show(show, _) {
    if options.guest is some(text) { show.guide.has_guest(guests.parse(text)) }
  }

  guest = options.guest.map(text => guests.parse(text))
  game.play(options.seed else fresh_seed(guest), has_breaks: options.study, guest: guest)
}

// A guest is never refused over a seed that the player didn't choose. About 49 seeds in 50 will do.
fn fresh_seed(guest: Guest?) -> Int {
  loop {
    seed = Random.below(1_000_000)
    _ = Show.new(seed, guest: guest) catch Clash(_) { continue }
    return seed
  }
}

fn refuse_guest(reason: LogLine) -> u8 { cli.report(cli.invalid("buzzer", "--guest: {reason}")) }
