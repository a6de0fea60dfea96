// Makes sense of a line that the player typed.
import ./guide { Creature, Trait }

pub type Command = wait | pick(Trait) | buzz(Creature) | notes | pages | help | quit | unknown

// A shorter start of a name could be a slip, such as "n" for no, and a buzz can't be taken back.
const shortest_name = 3

pub fn parse(line: Str, names: [Text]) -> Command {
  lower = line.lower_ascii()
  match lower.words().list() {
    [] | ["wait"] | ["pass"] => :wait
    ["notes"] => :notes
    ["pages"] => :pages
    ["help"] | ["?"] => :help
    ["quit"] => :quit
    ["pick", word] => parse_pick(word) else :unknown
    ["buzz", word] => parse_buzz(word, names) else :unknown
    [word] => parse_pick(word) else parse_buzz(word, names) else :unknown
    else => :unknown
  }
}

fn parse_pick(word: Str) -> Command? {
  :pick(try Trait.all.first_where(trait => trait.name.starts_with(word)))
}

fn parse_buzz(word: Str, names: [Text]) -> Command? {
  if word.to_int() is some(number) {
    if not 1 <= number <= names.size { return none }
    return :buzz(number - 1)
  }

  if word.size < shortest_name { return none }
  :buzz(try names.find_where(name => name.lower_ascii().starts_with(word)))
}
