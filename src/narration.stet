// The sentences that the player reads.
import ./board { Board, Buzz, Clue, Guesses, first_prize, penalty }
import ./guide { Chapter, Creature, Guest, Guide, Trait, guest_creature }
import ./pages { Page }
import ./screens
import ./seats { Seat }
import ./show { round_count }

pub fn welcome(seed: Int) -> Text {
  """
    FINGERS ON THE BUZZER (show {seed})

    You face Juno, who likes a gamble, and Otto, who likes to be sure. Each of you
    has studied a different half of the field guide.
    """
}

pub fn introduction(guest: Guest) -> Text {
  "Tonight's guest is the {guest.name}, number {guest_creature + 1} in the guide."
}

pub fn help(has_breaks: Bool) -> Text {
  if has_breaks { "{round_help()}\n\n{break_help}" } else { round_help() }
}

fn round_help() -> Text {
  """
    Each round has a mystery creature. Take turns picking which of its traits the
    host reveals, and try to pick one that helps only you. After any clue, anyone
    may buzz. A right answer wins {first_prize} points, less one for each clue after the first.
    A wrong one costs {penalty}, and puts you out of the round. If several buzz at once,
    the announced order decides, and whoever picked the clue comes last.
    There are {round_count} rounds, and no creature is the answer twice.

      To pick   type a trait, or its first letter
      To buzz   type a creature's number, or three or more letters of its name
      To wait   press Enter
      Any time  notes (all that you studied), pages (who studied what), help, quit
    """
}

const break_help = """
  Between rounds, all but the round's winner study one more page, lowest score
  first. If one of them is alone in last place, they then study a second. No two
  may take the same page in one break.

    To study  type a trait and a chapter, such as coat marsh or c m
  """

// Joins words as in "a, b and c".
pub fn listed(words: [Text], conjunction: Str) -> Text {
  last = words.last() else return ""
  if words.size == 1 { return last }
  "{words[..words.size - 1].join(", ")} {conjunction} {last}"
}

// Returns a name for the middle of a sentence, where "you" has no capital.
pub fn mention(seat: Seat) -> Text {
  if seat is :you { "you" } else { copy seat.title }
}

fn mentions(seats: [Seat]) -> List<Text> { seats.map(seat => mention(seat)) }

// Returns a subject with its verb, as in "You pick" or "Juno picks".
pub fn does(seat: Seat, verb: Str) -> Text {
  if seat is :you { "You {verb}" } else { "{seat.title} {verb}s" }
}

pub fn round_heading(board: Board) -> Text {
  "=== Round {board.round_number()} of {round_count} ==="
}

pub fn clue(given: Clue, board: Board) -> Text {
  "Clue {board.clue_count()}, for {board.prize()} points. {does(given.picker, "pick")} "
    + "{given.trait.title}: \"It {given.trait.phrase(given.value)}.\""
}

pub fn order(board: Board) -> Text { "Buzzer order: {mentions(board.order()).join(", then ")}." }

// Says who buzzed, and what the first of them answered.
pub fn buzzes(before: Board, guesses: Guesses, first: Buzz, names: [Text]) -> Text {
  buzzers = before.order().filter(seat => guesses[Int(seat)] is not none)
  answer = "{does(first.seat, "say")} \"{names[first.guess]}!\""
  if buzzers.size == 1 { return "BZZT! {answer}" }

  "BZZT! It's {listed(mentions(buzzers), "and")} at once, so the order decides.\n{answer}"
}

pub fn right(buzz: Buzz, board: Board) -> Text {
  "Right! {does(buzz.seat, "win")} {board.prize()} points."
}

pub fn wrong(buzz: Buzz) -> Text {
  "Wrong! {does(buzz.seat, "lose")} {penalty} points, and can't play again until the next round."
}

// The host reads out the creature's whole entry.
pub fn answer(guide: Guide, creature: Creature) -> Text {
  phrases = Trait.all.map(trait => trait.phrase(guide.value(creature, trait)))
  """
    It was the {guide.names[creature]}.
    It {listed(phrases[..3], "and")}.
    It {listed(phrases[3..], "and")}.
    """
}

pub fn study_order(turns: [Seat]) -> Text { "Study break: {mentions(turns).join(", then ")}." }

pub fn creatures_left(board: Board) -> Text {
  counts = Chapter.all.map(chapter => "{chapter.title} {board.creatures_left(chapter)}")
  "Creatures left: {counts.join(", ")}."
}

pub fn studies(seat: Seat, page: Page) -> Text {
  verb = if seat is :you { "study" } else { "studies" }
  "{seat.title} {verb} {page.trait.title} in the {page.chapter.title}."
}

pub fn no_page_left(seat: Seat) -> Text {
  "{seat.title} {if seat is :you { "have" } else { "has" }} no page left to take."
}

pub fn final_result(board: Board) -> Text {
  leaders = Seat.all.filter(seat => Seat.all.all(other => board.score(other) <= board.score(seat)))
  verdict = if leaders is [winner] {
    "{does(winner, "win")} the show!"
  } else {
    "{listed(leaders.map(seat => copy seat.title), "and")} share the trophy!"
  }

  "Final scores: {screens.scores(board)}.\n{verdict}"
}
