// Plays a show at the terminal, a line at a time.
import io
import ./board { Guesses }
import ./breaks
import ./commands { Command }
import ./guide { Creature, Guest, Guide, Trait }
import ./narration
import ./pages { Page }
import ./recap
import ./rivals
import ./screens
import ./show { Show }

// The player typed quit, or their input ended.
type PlayerLeft {}

pub fn play(seed: Int, has_breaks: Bool, guest: Guest?) {
  var show = Show.new(seed, has_breaks, guest), input = io.stdin()
  Console.print(narration.welcome(seed))
  if guest is some(given) { say(narration.introduction(given)) }
  play_show(edit show, edit input) catch PlayerLeft(_) {
    say("You leave the studio. Scores: {screens.scores(show.board)}.")
  }
}

// Prints a paragraph, with a blank line above it.
fn say(text: Str) { Console.print("\n{text}") }

fn play_show(edit show: Show, edit input: io.Reader) {
  say(narration.help(show.has_breaks))
  loop {
    pause(show, edit input, "Press Enter for round {show.board.round_number()}.")
    play_round(edit show, edit input)
    if not show.has_rounds_left() { break }
    say("Scores: {screens.scores(show.board)}.")
    show.start_next_round()
    if show.has_breaks { play_break(edit show, edit input) }
  }

  say("The host opens the whole guide at last.")
  say(screens.whole_guide(show.guide))
  say(narration.final_result(show.board))
}

fn play_round(edit show: Show, edit input: io.Reader) {
  say(narration.round_heading(show.board))
  if show.board.round_number() == 1 {
    show_notes(show)
  } else if show.board.picker is :you {
    show_suspects(show)
  }

  loop {
    match show.board.phase {
      :studying(_) => panic("the break is over before its round is played")
      :picking => give_clue(edit show, edit input)
      :buzzing => open_buzzers(edit show, edit input)
      :won(_) | :unclaimed => break
    }
  }

  say(narration.answer(show.guide, show.answer()))
  say(recap.describe(show))
}

fn give_clue(edit show: Show, edit input: io.Reader) {
  picker = show.board.picker
  trait = if picker is :you { ask_pick(show, edit input) } else { rivals.pick(show.view(picker)) }

  // allow(slow-guard): a round has at most nine events to look through.
  clue = show.reveal(trait)
  say(narration.clue(clue, show.board))
}

// Everyone decides before anything is settled, so nobody learns of another's buzz in time to use
// it.
fn open_buzzers(edit show: Show, edit input: io.Reader) {
  before = show.board
  Console.print(narration.order(before))
  var guesses: Guesses = [none; 3]
  order = before.order()
  for at, seat in order {
    invariant every asked in order[..at] {
      asked is :you or guesses[Int(asked)] == rivals.guess(show.view(asked))
    }

    guesses[Int(seat)] = match seat {
      :you => ask_guess(show, edit input)
      :juno | :otto => rivals.guess(show.view(seat))
    }
  }

  match show.settle(guesses) {
    :silence => Console.print("Nobody buzzes.")
    :right(buzz) => {
      say(narration.buzzes(before, guesses, buzz, show.guide.names))
      Console.print(narration.right(buzz, before))
    }
    :wrong(buzz) => {
      say(narration.buzzes(before, guesses, buzz, show.guide.names))
      Console.print(narration.wrong(buzz))
    }
  }
}

fn play_break(edit show: Show, edit input: io.Reader) {
  // A break reads what's on the guide's pages only through your own view.
  claim never uses Guide.value except [Show.view]
  claim before Show.view(_, seat) { seat is :you }

  say(narration.study_order(show.study_break().turns))
  while show.board.phase is :studying(_) { take_turn(edit show, edit input) }
}

fn take_turn(edit show: Show, edit input: io.Reader) {
  study_break = show.study_break()
  student = study_break.student()
  var page = rivals.choose_page(show.board, study_break) else {
    show.study(none)
    say(narration.no_page_left(student))
    return
  }

  if student is :you { page = ask_page(show, edit input, suggestion: page) }
  show.study(page)
  say(narration.studies(student, page))
  if student is :you {
    say(screens.chapter_notes(show.view(:you), show.guide.names, page.chapter))
  }
}

fn ask_page(show: Show, edit input: io.Reader, suggestion: Page) -> Page {
  claim if succeeds {
    result == suggestion or breaks.is_open(show.study_break(), show.board.deal, result)
  }

  say(screens.pages(show.board.deal, Trait.all))
  say(narration.creatures_left(show.board))
  prompt = "Study which page? Type a trait and a chapter, or press Enter for "
    + "{suggestion.trait.title} {suggestion.chapter.title}."
  loop {
    match ask(show, edit input, prompt) {
      :wait => return suggestion
      :study(page) => match show.study_break().refusal(show.board.deal, page) {
        none => return page
        some(:held_already) => say("You have that page already.")
        some(:taken_by(seat)) => say("{seat.title} has taken that page for this break.")
      }
      else => say("Type a trait and a chapter, or help.")
    }
  }
}

fn ask_pick(show: Show, edit input: io.Reader) -> Trait {
  hidden = show.board.hidden_traits()
  if hidden is [only] { return only }

  say(screens.pages(show.board.deal, hidden))
  choices = narration.listed(hidden.map(trait => copy trait.title), "or")
  loop {
    match ask(show, edit input, "Your pick: {choices}?") {
      :pick(trait) if hidden.has(trait) => return trait
      :pick(trait) => say("{trait.title} has been revealed already.")
      :buzz(_) | :ambiguous_buzz => say("The buzzers are off until the next clue.")
      else => say("Type a trait, or help.")
    }
  }
}

fn ask_guess(show: Show, edit input: io.Reader) -> Creature? {
  show_suspects(show)
  loop {
    match ask(show, edit input, "Buzz? Type a creature's number or name, or press Enter to wait.") {
      :wait => return none
      :buzz(creature) => return creature
      :ambiguous_buzz => say("Two names start that way. Type more letters, or a number.")
      :pick(_) => say("It isn't time to pick a clue.")
      else => say("That isn't a creature in the guide. Type help for the commands.")
    }
  }
}

fn pause(show: Show, edit input: io.Reader, prompt: Str) {
  while ask(show, edit input, prompt) is not :wait {}
}

// Deals with the commands that work at any prompt, and returns the first other one.
fn ask(show: Show, edit input: io.Reader, prompt: Str) -> Command {
  is_buzzing = show.board.phase is :buzzing
  loop {
    say(prompt)
    line = input.read_line() else fail PlayerLeft {}
    match commands.parse(line.utf8_lossy(), show.guide.names, is_buzzing) {
      :notes => show_notes(show)
      :pages => say(screens.pages(show.board.deal, Trait.all))
      :help => say(narration.help(show.has_breaks))
      :quit => fail PlayerLeft {}
      other => return other
    }
  }
}

fn show_notes(show: Show) {
  say("Your notes. A dot stands for a page that you didn't get.")
  say(screens.notes(show.view(:you), show.guide.names))
}

fn show_suspects(show: Show) { say(screens.suspects(show.view(:you), show.guide.names)) }
