// Tests of the whole program, by subject. In show 7 you pick first, and the first mystery creature
// is number 7, the Kipkin.
import codec
import random
import sha256
import server/scenarios { CommandResult, becomes_true, run_command, start_command }
import ./guide { Creature, Trait, creature_count }
import ./helpers { six_words }
import ./playouts { Player, play_with_rivals }
import ./view { View }

// Runs the real main on a simulated machine. In what's typed, each slash is a press of Enter.
fn run_with(options: Str, typed: Str = "") -> CommandResult {
  var result = CommandResult {}
  scenarios.run(main, autostart: false, () => {
    result = run_command(options, input: typed.replace("/", "\n"))
  })

  result
}

// Returns what's printed by a run that has to succeed.
fn transcript(options: Str, typed: Str) -> Text {
  result = run_with(options, typed)
  expect result.exit_code == 0 and result.stderr == ""
  result.stdout
}

// Returns how a run ends if its command line is refused for this reason.
fn refusal(reason: Str) -> CommandResult {
  CommandResult { exit_code: 2, stderr: "buzzer: {reason} (see --help)\n" }
}

fn options_for(seed: Int, has_breaks: Bool) -> Text {
  if has_breaks { "--seed={seed} --study" } else { "--seed={seed}" }
}

// ---- Picking and buzzing ----

test "a right answer wins the prize" with scenarios {
  output = transcript("--seed 7", "/voice/kipkin/")
  expect output.contains("Clue 1, for 10 points. You pick Voice: \"It sounds like a goose.\"\n")
  expect output.contains("Buzzer order: Juno, then Otto, then you.\n")
  expect output.contains("BZZT! You say \"Kipkin!\"\nRight! You win 10 points.\n")
  expect output.ends_with("You leave the studio. Scores: You 10, Juno 0, Otto 0.\n")
}

test "a wrong answer costs the penalty, and the rivals finish the round" with scenarios {
  output = transcript("--seed 7", "/voice/1/")
  expect output.contains("BZZT! You say \"Blunlewisp!\"\nWrong! You lose 5 points")
  expect output.count("Buzz? ") == 1 and output.contains("It was the Kipkin.")
  expect output.contains("Scores: You -5, ")
}

test "when you and a rival buzz at once, the announced order decides" with scenarios {
  output = transcript("--seed 7", "/voice///7/")
  expect output.contains("Buzzer order: you, then Juno, then Otto.\n")
  expect output.contains("It's you and Otto at once, so the order decides.\nYou say \"Kipkin!\"")
  expect output.ends_with("Scores: You 8, Juno 0, Otto 0.\n")
}

test "a line that doesn't fit the question costs nothing" with scenarios {
  output = transcript("--seed 7", "/7/wings/help/pages/notes/voice/lair/16/quit/7/")
  expect output.contains("The buzzers are off") and output.contains("Type a trait, or help.")
  expect output.contains("It isn't time to pick") and output.contains("That isn't a creature")
  expect output.count("To pick ") == 2 and output.count("Your notes.") == 2
  expect output.ends_with("You leave the studio. Scores: You 0, Juno 0, Otto 0.\n")
}

test "the first letter of the Quagster's name doesn't end the show" with scenarios {
  output = transcript("--seed 7", "/voice/q/kipkin/")
  expect output.contains("10  Quagster") and output.contains("That isn't a creature")
  expect output.ends_with("You leave the studio. Scores: You 10, Juno 0, Otto 0.\n")
}

test "each question is printed before its answer is read" with scenarios {
  scenarios.run(main, autostart: false, () => {
    process = start_command("--seed 7")
    expect becomes_true(1s, () => process.stdout().ends_with("Press Enter for round 1.\n"))
    process.type_text("\n")
    expect becomes_true(1s, () => process.stdout().ends_with("Lair or Gait?\n"))
    process.type_text("quit\n")
    expect process.wait_for_exit(1s) == 0
  })
}

// ---- The recap ----

test "the recap counts a rival's patience in the worth of a wait" with scenarios {
  var output = transcript("--seed 181", "////lair/pudibou/")
  expect output.contains("Juno gambled at 60%, rating a buzz at 3.4 points and a wait at 3.3.\n")
  expect output.contains("Otto gambled at 75%, rating a buzz at 3.3 points and a wait at 3.1.\n")
  expect output.ends_with("Scores: You -5, Juno -5, Otto 6.\n")

  output = transcript("--seed 42", "/voice/pudlewort/")
  expect output.contains("Juno gambled at 60%, rating a buzz at 2.2 points and a wait at 1.7.\n")
  expect output.ends_with("Scores: You -5, Juno 7, Otto 0.\n")

  output = transcript("--seed 61", "///lair//")
  expect output.contains("Juno gambled at 60%, rating a buzz at 2.8 points and a wait at 2.1.\n")
  expect output.ends_with("Scores: You 0, Juno 8, Otto 0.\n")
}

test "the recap shows no gamble if only you buzzed without being sure" with scenarios {
  output = transcript("--seed 7", "/voice/kipkin/")
  expect output.contains("You needed 2 more clues to be sure: Diet and Lair.\n")
  expect not output.contains("gambled")
}

test "the recap says that you were already out, and that a rival was" with scenarios {
  expect transcript("--seed 8", "//gait//4/")
    .contains("You could have known at clue 4, but were already out.\n")
  expect transcript("--seed 42", "/voice/pudlewort/")
    .contains("You could have known once Pudlewort was ruled out, but were already out.\n")

  output = transcript("--seed 181", "////lair/pudibou/")
  expect output.contains("You could have known at clue 4, but were already out.\n")
  expect output.contains("Juno could have known at clue 3, but was already out.\n")
}

test "the recap says who wouldn't have known without the breaks" with scenarios {
  output = transcript("--seed 61 --study", "///lair//gait woods///lair///10/quit/")
  expect output.contains("""
    You could have known at clue 5, but were already out.
    Juno could have known once Blunadon was ruled out, but was already out.
    Otto could have known at clue 6, and won the round.
    Without the study breaks, Otto would still have had 2 suspects.
    Juno gambled at 50%, rating a buzz at 0.5 points and a wait at 0.0.
    """)
}

// In round 5 you hold all of the Blunkin's pages, and a Skitling that glided would be just like it.
test "you could have known if the only other suspect would be a double" with scenarios {
  typed = "/coat////diet//////diet////////coat//////coat/////diet///////coat//quit/"
  output = transcript("--seed 1223 --study", typed)
  round = output.split_text("=== Round ").list()[5]
  expect round.contains("You could have known at clue 3, but missed out.\n")
  expect round.contains("  Marsh  1  Blunkin  moss  moths  kettle  spring  clocks  gliding  100%\n")
}

// ---- Study breaks ----

test "a break shows your choices, and then your notes on the chapter you chose" with scenarios {
  output = transcript("--seed 2 --study", "//gait///lair peaks/notes/pages/")
  expect output.contains("""
    Scores: You 0, Juno 8, Otto 0.

    Study break: you, then Otto.

      Pages on  You           Juno          Otto
      Coat      all           .             Marsh, Peaks
      Diet      .             all           Woods
      Voice     Marsh, Peaks  all           .
      Tail      .             Marsh, Peaks  all
      Lair      Woods         .             all
      Gait      all           Woods         .

    Creatures left: Marsh 5, Woods 4, Peaks 5.

    Study which page? Type a trait and a chapter, or press Enter for Tail Marsh.

    You study Lair in the Peaks.

                             Coat    Diet  Voice  Tail  Lair    Gait
      Peaks  11  Umbock      fur     .     gong   .     clocks  gliding
             12  Vexster     moss    .     goose  .     wells   hopping
             13  Whiflewisp  scales  .     gong   .     wells   gliding
             14  Yarnaloo    moss    .     goose  .     wells   rolling
             15  Zigox       scales  .     goose  .     boots   rolling

    Otto studies Diet in the Marsh.

    Press Enter for round 2.
    """)
  expect output.contains("  Peaks  11  Umbock      fur     .     gong    .     clocks  gliding\n")
  expect output.contains("  Diet      .             all           Marsh, Woods\n")
}

test "if you won the round, only the rivals study" with scenarios {
  expect transcript("--seed 17 --study", "///voice/12/").contains("""
    Study break: Otto, then Juno.

    Otto studies Coat in the Woods.

    Juno studies Voice in the Woods.

    Press Enter for round 2.
    """)
}

test "if nobody won, all three study, and your second turn shows the new pages" with scenarios {
  output = transcript("--seed 73 --study", "///voice//2/G P//")
  expect output.contains("Study break: you, then Otto, then Juno, then you.\n")
  expect output.contains("You study Gait in the Peaks.\n")
  expect output.contains("  Gait      Peaks         all           Woods\n")
  expect output.contains("You study Coat in the Marsh.\n")
}

test "a page that you can't take costs nothing, and only the prompt is repeated" with scenarios {
  tries = "coat woods/voice peaks/marsh coat/coat/7/pass/"
  output = transcript("--seed 78 --study", "///diet////" + tries)
  prompt = "Study which page? Type a trait and a chapter, or press Enter for Coat Peaks."
  replies = output.split_text("\n\n{prompt}\n\n").list()
  expect replies[1..6] == [
    "You have that page already.",
    "Otto has taken that page for this break.",
    "Type a trait and a chapter, or help.",
    "Type a trait and a chapter, or help.",
    "Type a trait and a chapter, or help.",
  ]

  expect replies[6].starts_with("You study Coat in the Peaks.\n")
}

test "you can look things up in a break, or leave" with scenarios {
  output = transcript("--seed 2 --study", "//gait///notes/pages/help/quit/c m/")
  expect output.count("Study which page?") == 4 and output.count("Your notes.") == 2
  expect output.count("  To study  type a trait and a chapter, such as coat marsh or c m\n") == 2
  expect output.ends_with("Tail Marsh.\n\nYou leave the studio. Scores: You 0, Juno 8, Otto 0.\n")
}

test "a page can't be studied outside a break" with scenarios {
  has_breaks = each(false, true)
  output = transcript(options_for(7, has_breaks), "/coat marsh/voice/coat marsh/kipkin/coat marsh/")
  expect output.contains("Type a trait, or help.") and output.contains("That isn't a creature")
  expect output.count("Press Enter for round 2.") == 2 and not output.contains("You study")
  expect output.contains("Study break") == has_breaks and output.contains("To study") == has_breaks
}

test "once you hold every page, you lose your turn without being asked" with scenarios {
  output = transcript("--seed 105 --study", "/1////coat/1////1////7////coat/4///4/")
  expect output.contains("Otto studies Diet in the Peaks.\n\nYou have no page left to take.\n")
  expect output.contains("Without the study breaks, you would still have had 4 suspects.\n")
  expect output.count("Study break: ") == 5 and output.contains("Final scores: ")
}

// ---- Playing with a guest ----

test "a guest is introduced once, and is then a creature like any other" with scenarios {
  output = transcript("--seed 19 --guest Wuzzle,{six_words}", "help///diet/wuz/")
  expect output.contains(
    "guide.\n\nTonight's guest is the Wuzzle, number 15 in the guide.\n\nEach "
  )
  expect output.count("guest") == 1
  expect output.contains("  15  Wuzzle      .       fog     .      fan     .     rolling\n")
  expect output.contains("You say \"Wuzzle!\"\nRight! You win 9 points.\n")
}

test "the start of two names costs nothing" with scenarios {
  output = transcript("--seed 7 --guest Kipper,{six_words}", "/kip/voice/kip/kipk/")
  expect output.contains("The buzzers are off")
  expect output.count("Two names start that way. Type more letters, or a number.\n") == 1
  expect output.ends_with("Scores: You 10, Juno 0, Otto 0.\n")
}

test "you can pick a trait, and then buzz on a guest of the same name" with scenarios {
  output = transcript("--seed 7 --guest Voice,{six_words}", "/voice/voice/")
  expect output.contains("You pick Voice: ") and output.contains("You say \"Voice!\"")
}

test "a word of the game costs nothing, though it starts the guest's name" with scenarios {
  (name, word, reply) = each(
    ("Buzzard", "buzz", "That isn't a creature"),
    ("Pickle", "pick", "That isn't a creature"),
    ("Tailspin", "tail", "It isn't time to pick"),
  )

  output = transcript("--seed 7 --guest {name},{six_words}", "/v/{word}/")
  expect output.ends_with("Scores: You 0, Juno 0, Otto 0.\n") and output.contains(reply)
}

test "a fresh seed is drawn again if the guest would clash with its guide" {
  for seed in [7, 7, 19, 7] { Random.below.answer_next(seed) }
  expect fresh_seed(guests.parse("Kipkin,{six_words}")) == 19
  expect fresh_seed(none) == 7
}

// ---- Refusing a command line ----

test "a guest that can't be used is refused in one line, before the show starts" with scenarios {
  (guest, reason) = each(
    (
      "Wuzzle,moss,fog,gong,fan,boots",
      "expected a name and six words, as in NAME,COAT,DIET,VOICE,TAIL,LAIR,GAIT",
    ),
    ("Wuzzle,fog,moss,gong,fan,boots,rolling", "the Coat has to be fur, scales or moss"),
    ("R2D2,{six_words}", "the name has to be 3 to 10 letters from A to Z"),
    ("Quit,{six_words}", "the name is one of the game's commands, so you couldn't buzz with it"),
    ("Notes,{six_words}", "the name is one of the game's commands, so you couldn't buzz with it"),
    ("kipkin,{six_words}", "this seed has another creature with the same name"),
    (
      "Wuzzle,scales,fog,goose,spring,clocks,hopping",
      "this seed has another creature with the same six traits",
    ),
  )

  expect run_with("--seed 7 --guest {guest}") == refusal("--guest: {reason}")
}

test "the README's Wuzzle is refused in a show that has a creature just like it" with scenarios {
  expect run_with("--seed 5 --guest Wuzzle,{six_words}")
    == refusal("--guest: this seed has another creature with the same six traits")
}

const no_spaces = "--guest: it has to be typed with commas and no spaces"

test "a guest typed with spaces is refused for that, in quotes or not" with scenarios {
  quote = each("", "'")
  expect run_with("--seed 7 --guest {quote}Wuzzle, moss, fog, gong, fan, boots, rolling{quote}")
    == refusal(no_spaces)
}

test "wherever a space parts a guest's words, the refusal says so" with scenarios {
  words = "Wuzzle,{six_words}".split(',').list()
  at = each(1..7)
  guest = words[..at].join(",") + each(", ", " ,", " , ", " ") + words[at..].join(",")
  options = each(
    "--guest {guest}",
    "--guest '{guest}'",
    "--study --guest={guest} --seed 7",
    "--guest {words.join(",")} --guest {guest}",
  )

  expect run_with(options) == refusal(no_spaces)
}

test "stray words are put down to a guest with a space, a last comma or few words" with scenarios {
  guest = each("'Wuz zle,{six_words}'", "Wuzzle,{six_words},", "''")

  expect run_with(each("--guest {guest} stray", "stray --guest {guest} --seed many"))
    == refusal(no_spaces)
}

test "spaces aren't blamed for anything else" with scenarios {
  (options, reason) = each(
    ("stray", "it doesn't take any operands"),
    ("-- --guest Wuzzle, moss", "it doesn't take any operands"),
    ("--guest Wuzzle,{six_words} stray", "it doesn't take any operands"),
    ("--seed 7 --guest Wuzzle,{six_words} 7", "it doesn't take any operands"),
    ("--guest R2D2,{six_words},fur stray", "it doesn't take any operands"),
    ("--guest Wuzzle, moss --quick", "unknown option --quick"),
    ("--guest Wuzzle,", "--guest: {guests.Mistake.wrong_count}"),
    ("--guest Wuzzle,moss", "--guest: {guests.Mistake.wrong_count}"),
  )

  expect run_with(options) == refusal(reason)
}

// ---- The owner's cases ----

// Each row has the options, what's typed, and the start of the SHA-256 of all that's printed.
test "the owner's cases are printed word for word" with scenarios {
  (options, typed, digest) = each(
    // The first round in README.md
    ("--seed 7", "/voice/kip/quit/", "492660cfbab0"),
    // A buzz on an earlier answer
    ("--seed 1", "/2//coat/2/quit/", "ead49f365b0f"),
    // A repeated pick, and a last pick that's made for you
    ("--seed 2", "//tail/coat/////diet//lair///quit/", "1709e2a2d1ce"),
    // A shared trophy
    (
      "--seed 87",
      "///diet/2///diet/4//diet////voice/7////diet//////diet/5//diet////voice/10/",
      "4b8a60c4281e",
    ),
    // A rival with no page left
    ("--seed 5 --study", "/coat////voice//////7//1//coat/5//2//4/", "50b2ad8bff3a"),
    // The other rules of study breaks
    ("--seed 2 --study", "//gait///lair peaks/notes/pages//", "b39330b4803c"),
    ("--seed 17 --study", "///voice/12/pages/", "81d93ece5f27"),
    (
      "--seed 78 --study",
      "///diet////coat woods/voice peaks/marsh coat/coat/7/help/pass/",
      "dc2710b18588",
    ),
    ("--seed 73 --study", "///voice//2/G P//", "a835c6e5613b"),
    ("--seed 61 --study", "///lair//gait woods///lair///10/quit/", "323eba22c3af"),
    (
      "--seed 54 --study",
      "/diet////gait/1/L P/////diet/14//lair woods///diet//3//diet//6///10///gait/5/",
      "75e3811f5291",
    ),
    ("--seed 105 --study", "/1////coat/1////1////7////coat/4///4/", "ad3dde112327"),
    ("--seed 71", "/coat//////coat/1/1/coat marsh/help/", "5534274e5f46"),
    // Doubles
    (
      "--seed 1223 --study",
      "/coat////diet//////diet////////coat//////coat/////diet///////coat//quit/",
      "4224ee393cb6",
    ),
    (
      "--seed 322 --study",
      "/coat////voice///////voice//////coat///////coat/////////quit/",
      "8a49d2a2707f",
    ),
    (
      "--seed 309 --study",
      "//coat//////coat////////coat///////coat///////coat/////diet//quit/",
      "c4a50d38bc29",
    ),
    ("--seed 444 --study", "/coat/////////diet/////diet////coat////voice///quit/", "dccde8345129"),
    // The start of two names
    ("--seed 7 --guest Kipper,{six_words}", "/kip/voice/kip/kipk/quit/", "de0f2df4ab1b"),
    // The other rules of a guest
    ("--seed 19 --guest Wuzzle,{six_words}", "//diet/wuz/quit/", "a04e330aadaf"),
    (
      "--seed 38 --guest Ace,fur,embers,kettle,fork,wells,hopping",
      "//tail///quit/",
      "5424485b7bee",
    ),
    ("--seed 1 --guest Wuzzle,{six_words}", "/WUZZLE/quit/", "94406d7e3d1f"),
    (
      "--seed 50 --study --guest Toffle,scales,moths,goose,spring,clocks,gliding",
      "//tail////gait//6/coat peaks/voice peaks//tail///15/quit/",
      "b09d8f5ecff0",
    ),
    (
      "--seed 10 --guest McSquiggle,FUR,Fog,goose,Spring,WELLS,gliding",
      "//tail////gait/4//tail//////tail/1///tail///2//tail////gait/mcs////tail/8/",
      "a2b560f98942",
    ),
    ("--seed 7 --guest Buzzard,{six_words}", "/buzz/v/buzz/BUZZ/buzz kip/quit/", "6ee91c0bb304"),
    ("--seed 7 --guest Tailspin,{six_words}", "/v/tail/buzz tail/quit/", "961f3accb576"),
  )

  expect codec.hex(sha256.sha256(transcript(options, typed))).starts_with(digest)
}

// ---- Whole shows ----

// Adds up what the host said that this contestant won and lost.
fn announced_points(output: Str, name: Str) -> Int {
  output.lines().sum(line => match line.words().list() {
    ["Right!", who, _, points, ..] if who == name => points.to_int() else panic("not a number")
    ["Wrong!", who, _, points, ..] if who == name => -(points.to_int() else panic("not a number"))
    else => 0
  })
}

test "whatever you play, the show ends with the scores that were announced" with scenarios {
  seed = each(0..12)
  var typed = "/"
  for turn in 0..60 {
    typed.add("c/d/v/t/l/g/")
    typed.add(if (turn + seed) % 4 == 0 { "{turn % 15 + 1}/" } else { "/" })
  }

  output = transcript("--seed {seed}", typed)
  scores = ["You", "Juno", "Otto"].map(name => "{name} {announced_points(output, name)}")
  expect output.contains("Final scores: {scores.join(", ")}.\n")
  expect output.count("It was the ") == 6 and output.count("Recap: ") == 6
  expect output.lines().all(line => line.size <= 80)
}

// Moves at random, and keeps what you'd type to make those moves.
data RandomPlayer { rng: random.Rng, typed: Text = "" }

RandomPlayer is Player {
  fn pick(edit self, view: View) -> Trait {
    hidden = view.board.hidden_traits()
    trait = hidden[@rng.below(hidden.size)]
    if hidden.size > 1 { @typed.add("{trait.name}/") }
    trait
  }

  fn guess(edit self, _view: View) -> Creature? {
    if @rng.below(5) != 0 {
      @typed.add("/")
      return none
    }

    creature = @rng.below(creature_count)
    @typed.add("{creature + 1}/")
    creature
  }
}

// You take any open page, and a rival is asked with nothing but the board.
fn RandomPlayer.take_turn(edit self, edit show: Show) {
  study_break = show.study_break()
  open = study_break.open_pages(show.board.deal)
  if study_break.student() is :you and @rng.choice(open) is some(page) {
    @typed.add("{page.trait.name} {page.chapter.name}/")
    show.study(page)
  } else {
    show.study(rivals.choose_page(show.board, study_break))
  }
}

// What you type in a show, and what it should print about everyone's moves.
data Script { typed: Text, printed: List<Text> }

// Plays a whole show without game.stet or recap.stet.
fn rehearse(seed: Int, your_seed: Int, has_breaks: Bool) -> Script {
  var show = Show.new(seed, has_breaks), you = RandomPlayer { rng: random.new(your_seed) }
  var printed = List<Text>()
  loop {
    you.typed.add("/")
    round = play_with_rivals(edit show, edit you)
    printed += round.announcements + round.gambles.map(gamble => gamble.recap_line())
    if not show.has_rounds_left() { return Script { typed: you.typed, printed } }
    show.start_next_round()
    while show.board.phase is :studying(_) { you.take_turn(edit show) }
  }
}

// Unlike the fingerprint in test/play.py, this needs no change when the rivals are retuned.
test "in every round, the rivals move on their own views and the recap gives their figures" (
  seed: Int,
  your_seed: Int,
) with scenarios {
  set_time_limit(120s)
  has_breaks = each(false, true)
  script = rehearse(seed, your_seed, has_breaks)
  output = transcript(options_for(seed, has_breaks), script.typed)
  moves = output.lines().filter(line => {
    line.words().list() is ["Clue", _, "for", ..]
      | ["BZZT!", ..]
      | [_, "say" | "says", _]
      | [_, "gambled", ..]
  })

  expect moves.join("\n") == script.printed.join("\n")
  expect output.contains("Final scores: ")
}
