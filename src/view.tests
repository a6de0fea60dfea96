import ./guide { Trait }
import ./helpers { after_clues, mystery_of }

test "the suspects are those that match the mystery on every clue that was studied" (
  seed: Int,
  seat: Seat,
  traits: List<Trait>,
) {
  show = after_clues(seed, traits)
  mystery = mystery_of(show)
  suspects = show.view(seat).suspects()
  for creature in 0..creature_count {
    expect suspects.has(creature) == traits.all(trait => {
      not show.board.deal.has_studied(seat, creature, trait)
        or show.guide.value(creature, trait) == show.guide.value(mystery, trait)
    })
  }
}

test "wrong answers and earlier rounds' answers are crossed off for everyone" (
  seed: Int,
  seat: Seat,
) {
  var show = after_clues(seed, [:coat])
  mystery = mystery_of(show)
  decoy = (mystery + 1) % creature_count
  _ = show.settle([decoy; 3])
  expect not show.view(seat).is_suspect(decoy)

  _ = show.settle([mystery; 3])
  show.start_next_round()
  expect show.view(seat).suspects().size == 14 and not show.view(seat).is_suspect(mystery)
}

test "the best lead is right about as often as its chance says" {
  for clue_count in 1..=4 {
    var promised = 0.0, right = 0
    for seed in 0..2000 {
      show = after_clues(seed, Trait.all[..clue_count])
      lead = show.view(:you).best_lead()
      promised += lead.chance
      if lead.creature == mystery_of(show) { right += 1 }
    }

    // This is three standard deviations for 2,000 even bets.
    expect (promised - F64(right)).abs() < 67.0
  }
}
