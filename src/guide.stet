// The field guide: the invented creatures, and the truth about each of them.
import random

pub const chapter_size = 5
pub const creature_count = 15
pub const trait_count = 6
pub const value_count = 3

// A creature's position in the guide.
pub type Creature = Int where 0 <= it < creature_count

// Which of its possible forms a trait takes.
pub type Value = Int where 0 <= it < value_count

// A chapter only groups creatures into pages. It's never a clue.
pub table Chapter | title: Str {
  marsh           | "Marsh"
  woods           | "Woods"
  peaks           | "Peaks"
}

pub table Trait | title: Str | verb: Str           | words: [Str; 3] {
  coat          | "Coat"     | "is covered in"     | ["fur", "scales", "moss"]
  diet          | "Diet"     | "feeds on"          | ["moths", "embers", "fog"]
  voice         | "Voice"    | "sounds like a"     | ["kettle", "gong", "goose"]
  tail          | "Tail"     | "has a tail like a" | ["fork", "fan", "spring"]
  lair          | "Lair"     | "sleeps in"         | ["boots", "wells", "clocks"]
  gait          | "Gait"     | "gets about by"     | ["hopping", "gliding", "rolling"]
}

pub fn Trait.word(self, value: Value) -> Str { @words[value] }

// Returns the end of a sentence about a creature, such as "feeds on fog".
pub fn Trait.phrase(self, value: Value) -> Text { "{@verb} {@word(value)}" }

pub fn chapter_of(creature: Creature) -> Chapter { Chapter.all[creature / chapter_size] }

pub fn Chapter.creatures(self) -> List<Creature> {
  claim every creature: Creature { result.has(creature) == (chapter_of(creature) == self) }

  List.filled_by(chapter_size, at => Int(self) * chapter_size + at)
}

// A creature's value for each trait.
pub type Profile = [Value; trait_count]

// A creature that the player invented.
pub data Guest { name: Text, profile: Profile }

// A guest is the last creature in the guide.
pub const guest_creature = creature_count - 1

// Why a guest couldn't be told from another creature in the guide.
pub type Clash = same_traits | same_name

pub Clash is Shown {
  fn text(self) -> LogLine {
    match self {
      :same_traits => "this seed has another creature with the same six traits"
      :same_name => "this seed has another creature with the same name"
    }
  }
}

pub type Guide { pub readonly names: List<Text>, profiles: List<Profile> }
  claim @names.size == creature_count and @profiles.size == creature_count
  // No two creatures are alike in every trait.
  claim every a in 0..@profiles.size {
    every b in 0..a { @profiles[a] != @profiles[b] }
  }

pub fn Guide.generate(edit rng: random.Rng) -> Guide {
  var profiles = List<Profile>()
  while profiles.size < creature_count {
    var profile: Profile = [0; trait_count]
    for edit value in profile { value = rng.below(value_count) }
    profiles.push_unique(profile)
  }

  Guide { names: invent_names(edit rng), profiles }
}

// Puts the guest in place of the last creature, which is the only one that it may be like.
pub fn Guide.admit(edit self, guest: Guest) {
  claim if succeeds { @has_guest(guest) }
  claim agree_but_for_guest(self, old self)
  claim fails == any other in 0..14 {
    (old @profiles)[other] == guest.profile or (old @names)[other].equals_no_case_ascii(guest.name)
  }

  if @profiles[..guest_creature].has(guest.profile) { fail Clash.same_traits }
  if @names[..guest_creature].any(name => name.equals_no_case_ascii(guest.name)) {
    fail Clash.same_name
  }

  @names[guest_creature] = guest.name
  @profiles[guest_creature] = guest.profile
}

// Creature 15 has exactly this name and these traits.
pub spec fn Guide.has_guest(self, guest: Guest) -> Bool {
  @names[14] == guest.name and every trait: Trait { @value(14, trait) == guest.profile[Int(trait)] }
}

// Creatures 1 to 14 are the same in both.
pub spec fn agree_but_for_guest(a: Guide, b: Guide) -> Bool {
  every other in 0..14 {
    a.names[other] == b.names[other] and a.profiles[other] == b.profiles[other]
  }
}

pub fn Guide.value(self, creature: Creature, trait: Trait) -> Value {
  @profiles[creature][Int(trait)]
}

// A creature that fits every clue about the mystery creature is the mystery creature.
pub proof fn all_clues_identify_one(guide: Guide, mystery: Creature, other: Creature) {
  require Trait.all.all(trait => guide.value(other, trait) == guide.value(mystery, trait))

  claim other == mystery
}

// No two stems start with the same three letters, so three are always enough to type.
const stems: List<Text> = [
  "Bram", "Blun", "Crum", "Dand", "Drib", "Fizz", "Flum", "Glim", "Grob", "Hob", "Jib", "Kip",
  "Lump", "Mur", "Nib", "Oom", "Pud", "Plink", "Quag", "Rum", "Snor", "Skit", "Thrum", "Umb",
  "Vex", "Wob", "Whif", "Yarn", "Zig",
]

const endings: List<Text> = [
  "aloo", "alope", "erel", "let", "ling", "kin", "lewort", "snout", "ock", "opod", "wump", "adon",
  "ibou", "ster", "lewisp", "ox", "igan", "beak",
]

fn invent_names(edit rng: random.Rng) -> List<Text> {
  chosen_stems = rng.sample(stems, creature_count).sorted()
  chosen_endings = rng.sample(endings, creature_count)
  List.filled_by(creature_count, at => chosen_stems[at] + chosen_endings[at])
}
