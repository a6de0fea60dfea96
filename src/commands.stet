// Makes sense of a line that the player typed.
import ./guide { Chapter, Creature, Trait }
import ./pages { Page }

pub type Command =
  | wait
  | pick(Trait)
  | buzz(Creature)
  | ambiguous_buzz  // the start of two names, which takes a guest
  | study(Page)
  | notes
  | pages
  | help
  | quit
  | unknown

// A shorter start of a name could be a slip, such as "n" for no, and a buzz can't be taken back.
const shortest_name = 3

// A guest's name may start as a trait does. Such a word is a buzz only if the buzzers are open.
pub fn parse(line: Str, names: [Text], is_buzzing: Bool = false) -> Command {
  lower = line.lower_ascii()
  match lower.words().list() {
    [] => :wait
    [word] if named(word) is some(command) => command
    ["pick", word] => parse_pick(word) else :unknown
    ["buzz", word] => parse_buzz(word, names) else :unknown
    [word] if is_reserved(word, names) => parse_pick(word) else :unknown
    [word] if is_buzzing => parse_buzz(word, names) else parse_pick(word) else :unknown
    [word] => parse_pick(word) else parse_buzz(word, names) else :unknown
    [trait, chapter] => parse_study(trait, chapter) else :unknown
    else => :unknown
  }
}

// Returns the command that this lowercase word always means, whatever the creatures are called.
pub table named(word: Str) -> Command? {
  "wait" or "pass" => :wait
  "notes"          => :notes
  "pages"          => :pages
  "help" or "?"    => :help
  "quit"           => :quit
  else             => none
}

// Whoever types one of the game's own words in full doesn't mean the start of a guest's name.
fn is_reserved(word: Str, names: [Text]) -> Bool {
  (word is "buzz" | "pick" or Trait.from_name(word) is not none)
    and not names.any(name => name.equals_no_case_ascii(word))
}

fn parse_trait(word: Str) -> Trait? { Trait.all.first_where(trait => trait.name.starts_with(word)) }

fn parse_pick(word: Str) -> Command? { :pick(try parse_trait(word)) }

fn parse_study(trait_word: Str, chapter_word: Str) -> Command? {
  trait = try parse_trait(trait_word)
  chapter = try Chapter.all.first_where(each => each.name.starts_with(chapter_word))
  :study(Page { trait, chapter })
}

fn parse_buzz(word: Str, names: [Text]) -> Command? {
  if word.to_int() is some(number) {
    if not 1 <= number <= names.size { return none }
    return :buzz(number - 1)
  }

  if word.size < shortest_name { return none }

  // A whole name comes first, or a guest called Kip couldn't be named beside a Kipkin.
  lower_names = names.map(name => name.lower_ascii())
  if lower_names.find(word) is some(creature) { return :buzz(creature) }
  if lower_names.count(name => name.starts_with(word)) > 1 { return :ambiguous_buzz }
  :buzz(try lower_names.find_where(name => name.starts_with(word)))
}
