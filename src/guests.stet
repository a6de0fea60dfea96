// Makes sense of the creature that the player gave with --guest.
import ./commands
import ./guide { Guest, Profile, Trait, Value, trait_count }

pub type Mistake = has_spaces | wrong_count | bad_name | name_is_command | bad_word(Trait)

pub Mistake is Shown {
  fn text(self) -> LogLine {
    match self {
      :has_spaces => "it has to be typed with commas and no spaces"
      :wrong_count => "expected a name and six words, as in NAME,COAT,DIET,VOICE,TAIL,LAIR,GAIT"
      :bad_name => "the name has to be 3 to 10 letters from A to Z"
      :name_is_command => "the name is one of the game's commands, so you couldn't buzz with it"
      :bad_word(trait) =>
        "the {trait.title} has to be {trait.word(0)}, {trait.word(1)} or {trait.word(2)}"
    }
  }
}

// Reads a guest such as "Wuzzle,moss,fog,gong,fan,boots,rolling".
pub fn parse(text: Str) -> Guest {
  claim if succeeds { result.name == text.split(',').list()[0] }
  claim if succeeds {
    every at, trait in Trait.all {
      trait.word(result.profile[at]) == text.split(',').list()[1 + at].lower_ascii()
    }
  }

  if text.has(' ') { fail Mistake.has_spaces }

  parts = text.split(',').list()
  if parts.size != 1 + trait_count { fail Mistake.wrong_count }

  name = parts[0]
  if not (3 <= name.size <= 10 and name.bytes.all(byte => byte.is_letter())) {
    fail Mistake.bad_name
  }

  // Typing such a name would run the command, and never buzz on the guest.
  if commands.named(name.lower_ascii()) is not none { fail Mistake.name_is_command }

  var profile: Profile = [0; trait_count]
  for at, trait in Trait.all { profile[at] = parse_value(trait, parts[1 + at]) }
  Guest { name, profile }
}

// Returns whether a command line's stray words are likely to be the rest of this guest.
pub fn explains_stray_words(text: Str) -> Bool {
  text.has(' ') or text.ends_with(",") or text.split(',').count() < 1 + trait_count
}

fn parse_value(trait: Trait, word: Str) -> Value {
  trait.words.find(word.lower_ascii()) else fail Mistake.bad_word(trait)
}
