import ./board { Guesses }
import ./guide { chapter_of }
import ./helpers { after_clues, after_studying }
import ./playouts { mystery_of, play_by_plan }
import ./seats { Seat }
import ./show { Show }

test "the first certain moment is the one at which the live view first had one suspect" (
  seed: Int,
  seat: Seat,
) {
  first_live = List
    .filled_by(7, count => after_clues(seed, Trait.all[..count]))
    .find_where(show => show.view(seat).suspects().size == 1)
  expect first_certain_moment(after_clues(seed, Trait.all).view(seat)) == first_live
}

test "a wrong answer can be what settles it" {
  // After these two clues, you suspect only Kipkin (6) and Snoropod (10).
  var show = after_clues(7, [:voice, :diet])
  expect show.view(:you).suspects() == [6, 10] and first_certain_moment(show.view(:you)) is none
  _ = show.settle([none, 10, none])
  expect first_certain_moment(show.view(:you)) == 3
}

test "rewinding gives the position as it was" (seed: Int, seat: Seat) {
  then = after_clues(seed, [:tail, :coat]).view(seat)
  expect rewind(after_clues(seed, [:tail, :coat, :gait]).view(seat), 2) == then
}

test "rewinding takes back the win, the penalty and the pick" {
  var show = after_clues(7, [:voice, :diet])
  _ = show.settle([none, 10, none])
  _ = show.settle([6, none, none])
  expect rewind(show.view(:juno), 2).board == after_clues(7, [:voice, :diet]).board
  expect rewind(show.view(:juno), 0).board == Show.new(7).board
}

test "a finished round rewinds to just what was seen at each moment" (
  seed: Int,
  seat: Seat,
  rounds: [List<Guesses>; 3],
) {
  var show = Show.new(seed)
  for buzzes in rounds {
    for moment, then in play_by_plan(edit show, buzzes) {
      expect rewind(show.view(seat), moment) == then.view(seat)
    }

    show.start_next_round()
  }
}

test "the missing clues would have been enough, and no fewer would" (
  seed: Int,
  seat: Seat,
  played: List<Trait>,
  others: List<Trait>,
) {
  show = after_clues(seed, played)
  missing = missing_clues(show.view(seat), show.guide, mystery_of(show))
  expect (missing is none) == (after_clues(seed, Trait.all).view(seat).suspects().size > 1)
  traits = missing else return
  expect after_clues(seed, played + traits).view(seat).suspects().size == 1
  fewer = others.first_items(max(traits.size - 1, 0))
  if not traits.is_empty() {
    expect after_clues(seed, played + fewer).view(seat).suspects().size > 1
  }
}

test "whoever holds the answer's whole entry is sure of it by the sixth clue" {
  for seed in 0..200 {
    show = after_clues(seed, Trait.all[..seed % 7])
    answer = mystery_of(show)
    view = after_studying(show, Seat.all[seed % 3], chapter_of(answer), [])
    expect missing_clues(view, show.guide, answer) is not none
  }
}
