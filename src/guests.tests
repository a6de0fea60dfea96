import ./helpers { six_words }

expect parse("Wuzzle,{six_words}") == Guest { name: "Wuzzle", profile: [2, 2, 1, 1, 0, 2] }

test "any six traits can be given, in either case" (profile: Profile) {
  typed = Trait.all.map(trait => trait.word(profile[Int(trait)])).join(",")
  expect parse("Ace,{typed}").profile == profile
  expect parse("Ace,{typed.upper_ascii()}").profile == profile
}

test "a name is kept as it was typed" {
  name = each("Ace", "McSquiggle", "zzz", "AZAZAZAZAZ", "Juno", "Buzz", "Pick", "Tail", "Quitter")
  expect parse("{name},{six_words}").name == name
}

test "a name is 3 to 10 letters from A to Z" {
  name = each("", "Al", "McSquiggles", "R2D2", "Zoë", "Ace\n", "A_e", "A@e")
  expect parse("{name},{six_words}") fails :bad_name
}

test "a name can't be a command that works at the buzzer" {
  name = each("Wait", "pass", "Notes", "Pages", "HELP", "Quit")
  expect parse("{name},{six_words}") fails :name_is_command
}

test "there have to be just six words after the name" {
  text = each("", "Wuzzle", "{six_words}", "Wuzzle,{six_words},", "Wuzzle,{six_words},fur")
  expect parse(text) fails :wrong_count
}

test "a word has to be whole, and one of its own trait's" {
  word = each("", "gon", "gongs", "gong\t", "fan", "1")
  expect parse("Wuzzle,moss,fog,{word},fan,boots,rolling") fails :bad_word(:voice)
}

expect parse("Wuzzle,fog,moss,gong,fan,boots,rolling") fails :bad_word(:coat)

test "a space is refused as such, wherever it is" {
  text = each(
    "Wuz zle,{six_words}",
    " Ace,{six_words}",
    "Wuzzle {six_words}",
    "Wuzzle,moss,fog, gong,fan,boots,rolling",
    "Wuzzle,moss,fog,gong ,fan,boots,rolling",
  )

  expect parse(text) fails :has_spaces
}

test "a space in a guest is the reason given, whatever else is wrong" (before: Text, after: Text) {
  reason = (parse("{before} {after}").name) catch e { "{e}" }
  expect reason == "it has to be typed with commas and no spaces"
}
