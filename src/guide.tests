fn guide_for(seed: Int) -> Guide {
  var rng = random.new(seed)
  Guide.generate(edit rng)
}

test "a creature's full set of traits fits only that creature" (seed: Int, mystery: Creature) {
  guide = guide_for(seed)
  for other in 0..creature_count {
    fits = Trait.all.all(trait => guide.value(other, trait) == guide.value(mystery, trait))
    expect fits == (other == mystery)
  }
}

test "three letters tell any two names apart" (seed: Int) {
  expect Set.of(guide_for(seed).names.map(name => copy name.first_bytes(3))).size == creature_count
}

test "the seed decides the guide" {
  expect guide_for(1) == guide_for(1)
  expect guide_for(1).profiles != guide_for(2).profiles
  expect guide_for(1).names != guide_for(2).names
}

expect Trait.diet.phrase(2) == "feeds on fog"

expect [0, 4, 5, 14].map(creature => chapter_of(creature).title)
  == ["Marsh", "Marsh", "Woods", "Peaks"]
