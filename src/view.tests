import ./board { Buzz, Clue }
import ./guide { Chapter, guest_creature }
import ./helpers { after_clues, after_studying, beside_a_near_double, kipkin }
import ./pages { Page }
import ./playouts { mystery_of }

test "the suspects are those that match the mystery on every clue that was studied" (
  seed: Int,
  seat: Seat,
  traits: List<Trait>,
) {
  show = after_clues(seed, traits)
  mystery = mystery_of(show)
  suspects = show.view(seat).suspects()
  for creature in 0..creature_count {
    expect suspects.has(creature) == traits.all(trait => {
      not show.board.deal.has_studied(seat, creature, trait)
        or show.guide.value(creature, trait) == show.guide.value(mystery, trait)
    })
  }
}

test "wrong answers and earlier rounds' answers are crossed off for everyone" (
  seed: Int,
  seat: Seat,
) {
  var show = after_clues(seed, [:coat])
  mystery = mystery_of(show)
  decoy = (mystery + 1) % creature_count
  _ = show.settle([decoy; 3])
  expect not show.view(seat).is_suspect(decoy)

  _ = show.settle([mystery; 3])
  show.start_next_round()
  expect show.view(seat).suspects().size == 14 and not show.view(seat).is_suspect(mystery)
}

test "the best lead is right about as often as its chance says" {
  for clue_count in 1..=4 {
    var promised = 0.0, right = 0
    for seed in 0..2000 {
      show = after_clues(seed, Trait.all[..clue_count])
      lead = show.view(:you).best_lead()
      promised += lead.chance
      if lead.creature == mystery_of(show) { right += 1 }
    }

    // This is three standard deviations for 2,000 even bets.
    expect (promised - F64(right)).abs() < 67.0
  }
}

test "whatever pages are gained, the mystery creature stays a suspect" (
  seed: Int,
  seat: Seat,
  traits: List<Trait>,
  chapter: Chapter,
  others: List<Page>,
) {
  show = after_clues(seed, traits)
  expect after_studying(show, seat, chapter, others).is_suspect(mystery_of(show))
}

test "a double is crossed off when its last blank is filled, whatever became of the other" {
  var view = beside_a_near_double(blanks: [:coat, :tail])
  match each(0..3) {
    0 => view.board.earlier_answers.push(kipkin)
    1 => view.board.events.push(:miss(Buzz { seat: :juno, guess: kipkin }))
    else => {}
  }

  view.hear(:coat, "scales")
  expect view.is_suspect(guest_creature)
  had_kipkin = view.is_suspect(kipkin)

  tail = each("fork", "fan", "spring")
  view.hear(:tail, tail)
  expect view.is_suspect(guest_creature) == (tail != "spring")
  expect view.is_suspect(kipkin) == (had_kipkin and tail == "spring")
}

test "an earlier answer's entry doesn't count, if part of it was only read out" {
  var view = beside_a_near_double(blanks: [:tail], chapter: :marsh)
  view.board.earlier_answers.push(kipkin)
  for at, word in ["scales", "fog", "goose", "spring", "clocks", "hopping"] {
    view.hear(Trait.all[at], word)
  }

  expect view.is_suspect(guest_creature)
}

fn View.hear(edit self, trait: Trait, word: Str) {
  value = trait.words.find(word) else panic("not one of the trait's words")
  @board.events.push(:clue(Clue { picker: :you, trait, value }))
}
