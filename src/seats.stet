// The three contestants, and the order in which they buzz.

pub table Seat | title: Str {
  you          | "You"
  juno         | "Juno"
  otto         | "Otto"
}

// Returns the next contestant around the table.
pub table Seat.next(self) -> Seat {
  :you  => :juno
  :juno => :otto
  :otto => :you
}

// Returns the contestant on whose clues this one buzzes first.
pub fn Seat.previous(self) -> Seat {
  claim buzz_order(result)[0] == self

  @next().next()
}

// Returns the order that settles simultaneous buzzes on a clue. Whoever picked the clue comes last,
// so a clue that helps everyone is a gift to the others.
pub fn buzz_order(picker: Seat) -> [Seat; 3] {
  claim every seat: Seat { result.has(seat) }
  claim result[2] == picker

  [picker.next(), picker.next().next(), picker]
}

// When the pick passes on, whoever was first in the order goes to the back, and the others move up.
pub proof fn the_order_rotates(picker: Seat) {
  spec before = buzz_order(picker)
  claim buzz_order(picker.next()) == [before[1], before[2], before[0]]
}

expect buzz_order(:you) == [:juno, :otto, :you]
expect buzz_order(:juno) == [:otto, :you, :juno]
expect buzz_order(:otto) == [:you, :juno, :otto]
