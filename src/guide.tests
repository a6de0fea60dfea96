fn guide_for(seed: Int) -> Guide {
  var rng = random.new(seed)
  Guide.generate(edit rng)
}

test "a creature's full set of traits fits only that creature" (seed: Int, mystery: Creature) {
  guide = guide_for(seed)
  for other in 0..creature_count {
    fits = Trait.all.all(trait => guide.value(other, trait) == guide.value(mystery, trait))
    expect fits == (other == mystery)
  }
}

test "three letters tell any two names apart" (seed: Int) {
  expect Set.of(guide_for(seed).names.map(name => copy name.first_bytes(3))).size == creature_count
}

test "the seed decides the guide" {
  expect guide_for(1) == guide_for(1)
  expect guide_for(1).profiles != guide_for(2).profiles
  expect guide_for(1).names != guide_for(2).names
}

test "a guest replaces creature 15, unless it clashes with another" (seed: Int, profile: Profile) {
  before = guide_for(seed)
  var guide = guide_for(seed)
  guest = Guest { name: "Ace", profile }
  if before.profiles.find(profile) is some(0..=13) {
    expect guide.admit(guest) fails :same_traits
  } else {
    guide.admit(guest)
    expect guide.names == before.names[..14] + ["Ace"]
    expect guide.profiles == before.profiles[..14] + [profile]
  }
}

test "a guest can have the traits or the name of no creature but the one it replaces" (seed: Int) {
  before = guide_for(seed)
  var guide = guide_for(seed)
  last = Guest { name: before.names[14], profile: before.profiles[14] }
  for other in 0..14 {
    expect guide.admit(Guest { ..last, profile: before.profiles[other] }) fails :same_traits
    expect guide.admit(Guest { ..last, name: before.names[other].upper_ascii() }) fails :same_name
  }

  guide.admit(last)
  expect guide == before
}

expect Trait.diet.phrase(2) == "feeds on fog"

expect [0, 4, 5, 14].map(creature => chapter_of(creature).title)
  == ["Marsh", "Marsh", "Woods", "Peaks"]
