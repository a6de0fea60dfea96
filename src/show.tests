const silence: Guesses = [none, none, none]

// Returns a show in which you have just picked the first clue, so the order is Juno, Otto, you.
fn after_first_clue() -> Show {
  var show = Show.new(1)
  show.board.opener = :you
  show.board.picker = :you
  _ = show.reveal(:coat)
  show
}

fn Show.decoy(self) -> Creature { (@mystery + 1) % creature_count }

test "a right answer wins the prize and ends the round" {
  var show = after_first_clue()
  expect show.settle([show.mystery, none, none]) is :right(_)
  expect show.board.scores == [10, 0, 0] and show.board.is_over()
}

test "when all three buzz at once, only the first in the order answers" {
  var show = after_first_clue()
  expect show.board.order() == [:juno, :otto, :you]
  expect show.settle([show.decoy(), show.mystery, show.mystery]) is :right(_)
  expect show.board.scores == [0, 10, 0]
}

test "the order rotates with each clue, and the prize shrinks" {
  var show = after_first_clue()
  expect show.settle(silence) is :silence
  expect show.reveal(:diet).picker == :juno
  expect show.board.order() == [:otto, :you, :juno]
  _ = show.settle([show.mystery, show.mystery, none])
  expect show.board.scores == [9, 0, 0]
}

test "a wrong answer costs the penalty, and the others may buzz on the same clue" {
  var show = after_first_clue()
  expect show.settle([show.mystery, show.decoy(), none]) is :wrong(_)
  expect show.board.scores == [0, -5, 0] and show.board.order() == [:otto, :you]
  _ = show.settle([show.mystery, show.mystery, none])
  expect show.board.scores == [10, -5, 0]
}

test "the pick skips a contestant who is out" {
  var show = after_first_clue()
  _ = show.settle([none, show.decoy(), none])
  _ = show.settle(silence)
  expect show.board.picker == :otto
  _ = show.reveal(:diet)
  expect show.board.order() == [:you, :otto]
}

test "the round ends when everyone is out" {
  var show = after_first_clue()
  for _ in 0..3 { _ = show.settle([show.decoy(); 3]) }
  expect show.board.phase is :unclaimed and show.board.scores == [-5, -5, -5]
}

test "rounds with no buzz use every clue, and pass on the opening pick" (seed: Int) {
  var show = Show.new(seed), answers = Set<Creature>(), openers = List<Seat>()
  loop {
    openers.push(show.board.picker)
    for trait in Trait.all {
      expect show.reveal(trait).value == show.guide.value(show.mystery, trait)
      _ = show.settle(silence)
    }

    expect show.board.phase is :unclaimed
    answers.add(show.answer())
    if not show.has_rounds_left() { break }
    show.start_next_round()
  }

  expect answers.size == 6 and show.board.scores == [0, 0, 0]
  expect Seat.all.all(seat => openers.count(opener => opener == seat) == 2)
}
