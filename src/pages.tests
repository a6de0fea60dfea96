fn deal_for(seed: Int) -> Deal {
  var rng = random.new(seed)
  Deal.shuffle(edit rng)
}

test "everyone gets an equally good share of the pages" (seed: Int, seat: Seat) {
  deal = deal_for(seed)
  per_trait =
    Trait.all.map(trait => Chapter.all.count(chapter => deal.holds(seat, Page { trait, chapter })))
  expect per_trait.sorted() == [0, 0, 1, 2, 3, 3]
  for chapter in Chapter.all {
    expect Trait.all.count(trait => deal.holds(seat, Page { trait, chapter })) == 3
  }
}

test "each trait has one expert, so no two contestants have the same pages" (
  seed: Int,
  trait: Trait,
) {
  deal = deal_for(seed)
  per_seat =
    Seat.all.map(seat => Chapter.all.count(chapter => deal.holds(seat, Page { trait, chapter })))
  expect per_seat.sorted() is [0, 1 | 2, 3]
}

test "notes copy the pages held, and leave the rest blank" (seed: Int, seat: Seat, trait: Trait) {
  var rng = random.new(seed)
  guide = Guide.generate(edit rng)
  deal = Deal.shuffle(edit rng)
  notes = Notes.from_pages(guide, deal, seat)
  for creature in 0..creature_count {
    if deal.holds(seat, Page { trait, chapter: Chapter.all[creature / 5] }) {
      expect notes.value(creature, trait) == guide.value(creature, trait)
    } else {
      expect notes.value(creature, trait) is none
    }
  }
}
