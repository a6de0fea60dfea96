import ./board { Buzz }
import ./show { Show }

fn turns(scores: [Int; 3], winner: Seat?, opener: Seat) -> List<Seat> {
  var board = Board { ..Show.new(1).board, scores, opener, phase: :unclaimed }
  if winner is some(seat) { board.phase = :won(Buzz { seat, guess: 0 }) }
  turns_after(board)
}

test "everyone but the winner studies, lowest score first, and twice if alone in last place" {
  opener = each(Seat.all)
  expect turns([0, 7, -5], :juno, opener) == [:otto, :you, :otto]
  expect turns([9, 2, 5], none, opener) == [:juno, :otto, :you, :juno]
}

test "equal scores go around the table from the next round's opener" {
  expect turns([0, 0, 0], none, opener: :you) == [:juno, :otto, :you]
  expect turns([0, 0, 0], none, opener: :juno) == [:otto, :you, :juno]
  expect turns([0, 0, 0], none, opener: :otto) == [:you, :juno, :otto]
  expect turns([-5, 0, 0], none, opener: :juno) == [:you, :otto, :juno, :you]

  // Juno opens the next round, and has just won.
  expect turns([0, 8, 0], :juno, opener: :you) == [:otto, :you]
}

test "nobody has a second turn if the winner is last, or level for last" {
  opener = each(Seat.all)
  expect turns([-2, 9, 4], :you, opener) == [:otto, :juno]
  expect turns([4, 9, 4], :you, opener) == [:otto, :juno]
}
