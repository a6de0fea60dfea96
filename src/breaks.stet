// The study break between two rounds: who gets a turn, and which pages they may take. All of it is
// public.
import ./board { Board }
import ./pages { Deal, Page, all_pages }
import ./seats { Seat }

pub data TakenPage { seat: Seat, page: Page }

// A break that's under way.
pub data StudyBreak {
  turns: List<Seat>,  // those still to be taken, starting with the present one
  taken: List<TakenPage> = [],
} where not turns.is_empty()

// Returns the contestant whose turn it is.
pub fn StudyBreak.student(self) -> Seat { @turns[0] }

pub type Refusal = held_already | taken_by(Seat)

// Returns why this page can't be taken in the present turn, or none if it can.
pub fn StudyBreak.refusal(self, deal: Deal, page: Page) -> Refusal? {
  if deal.holds(@student(), page) { return :held_already }
  earlier = try @taken.first_where(taken => taken.page == page)
  :taken_by(earlier.seat)
}

// The student doesn't hold the page, and nobody has taken it in this break.
pub spec fn is_open(study_break: StudyBreak, deal: Deal, page: Page) -> Bool {
  not deal.holds(study_break.turns[0], page)
    and every taken in study_break.taken { taken.page != page }
}

pub fn StudyBreak.open_pages(self, deal: Deal) -> List<Page> {
  claim every page: Page { result.has(page) == is_open(self, deal, page) }

  all_pages().filter(page => @refusal(deal, page) is none)
}

spec fn turns_due(board: Board, seat: Seat) -> Int {
  if board.phase is :won(buzz) and buzz.seat == seat { return 0 }
  score = board.score(seat)
  if score < board.score(seat.next()) and score < board.score(seat.next().next()) { 2 } else { 1 }
}

spec fn studies_before(board: Board, a: Seat, b: Seat) -> Bool {
  if board.score(a) != board.score(b) { return board.score(a) < board.score(b) }

  // This round's opener is the last one around the table from the next round's.
  a != b and (a == board.opener.next() or b == board.opener)
}

// Returns the turns of the break that follows this finished round, in order.
pub fn turns_after(board: Board) -> List<Seat> {
  claim every seat: Seat { result.count(each => each == seat) == turns_due(board, seat) }

  // Everyone's first turn is in order of score, and a second turn comes after all of those.
  spec student_count = if board.phase is :won(_) { 2 } else { 3 }
  claim result.size >= student_count
  claim every at in 1..student_count { studies_before(board, result[at - 1], result[at]) }

  next_opener = board.opener.next()
  var turns = [next_opener, next_opener.next(), board.opener]
    .filter(seat => not (board.phase is :won(buzz) and buzz.seat == seat))
    .sorted_by(seat => board.score(seat))
  first = turns[0]
  if is_alone_in_last_place(board, first) { turns.push(first) }
  turns
}

fn is_alone_in_last_place(board: Board, seat: Seat) -> Bool {
  Seat.all.all(other => other == seat or board.score(seat) < board.score(other))
}
