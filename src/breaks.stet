// The study break between two rounds: who gets a turn, and which pages they may take. All of it is
// public.
import ./board { Board }
import ./seats { Seat }

spec fn turns_due(board: Board, seat: Seat) -> Int {
  if board.phase is :won(buzz) and buzz.seat == seat { return 0 }
  score = board.score(seat)
  if score < board.score(seat.next()) and score < board.score(seat.next().next()) { 2 } else { 1 }
}

spec fn studies_before(board: Board, a: Seat, b: Seat) -> Bool {
  if board.score(a) != board.score(b) { return board.score(a) < board.score(b) }

  // This round's opener is the last one around the table from the next round's.
  a != b and (a == board.opener.next() or b == board.opener)
}

// Returns the turns of the break that follows this finished round, in order.
pub fn turns_after(board: Board) -> List<Seat> {
  claim every seat: Seat { result.count(each => each == seat) == turns_due(board, seat) }

  // Everyone's first turn is in order of score, and a second turn comes after all of those.
  spec student_count = if board.phase is :won(_) { 2 } else { 3 }
  claim result.size >= student_count
  claim every at in 1..student_count { studies_before(board, result[at - 1], result[at]) }

  next_opener = board.opener.next()
  var turns = [next_opener, next_opener.next(), board.opener]
    .filter(seat => not (board.phase is :won(buzz) and buzz.seat == seat))
    .sorted_by(seat => board.score(seat))
  first = turns[0]
  if is_alone_in_last_place(board, first) { turns.push(first) }
  turns
}

fn is_alone_in_last_place(board: Board, seat: Seat) -> Bool {
  Seat.all.all(other => other == seat or board.score(seat) < board.score(other))
}
