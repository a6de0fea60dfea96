import ./show { Show }

const names: List<Text> = ["Bramkin", "Dribox", "Niblet"]

expect parse("", names) == :wait and parse(" \t", names) == :wait
expect parse("QUIT", names) == :quit
expect parse("d", names) == :pick(:diet) and parse("pick Tail", names) == :pick(:tail)
expect parse("dri", names) == :buzz(1) and parse(" Buzz  NIBLET ", names) == :buzz(2)
expect parse("1", names) == :buzz(0) and parse("buzz 3", names) == :buzz(2)

test "a slip is never taken for a buzz" {
  line = each("0", "4", "-9223372036854775808", "n", "ni", "niblets", "buzz", "1 2", "pick 1", "é")
  expect parse(line, names) == :unknown
}

test "every creature can be named by its number, its name or three letters" (
  seed: Int,
  creature: Creature,
) {
  show = Show.new(seed)
  name = show.guide.names[creature]
  expect parse("{creature + 1}", show.guide.names) == :buzz(creature)
  expect parse(name, show.guide.names) == :buzz(creature)
  expect parse(name.first_bytes(3), show.guide.names) == :buzz(creature)
}

// A trait's first letters are read as a pick, which the buzzer turns away too.
test "the start of a name either buzzes on that creature or costs nothing" (seed: Int) {
  show = Show.new(seed)
  for creature, name in show.guide.names {
    for size in 1..=name.size {
      command = parse(name.first_bytes(size), show.guide.names)
      if size < 3 {
        expect command is :unknown | :pick(_)
      } else {
        expect command == :buzz(creature)
      }
    }
  }
}

test "a whole name buzzes on its creature, and the start of two names on neither" {
  expect parse("DRI", names + ["Dri"]) == :buzz(3) and parse("drib", names + ["Dri"]) == :buzz(1)

  with_guest = names + ["Driboxen"]
  expect parse("dribox", with_guest) == :buzz(1) and parse("driboxe", with_guest) == :buzz(3)
  expect parse(each("dri", "dribo", "buzz dri"), with_guest) == :ambiguous_buzz
}

test "the start of both a name and a trait is a buzz just when the buzzers are open" {
  (guest, word) = each(("Tail", "tai"), ("Tail", "Tail"), ("Tailspin", "tai"))
  with_guest = names + [guest]
  expect parse(word, with_guest, is_buzzing: true) == :buzz(3)
  expect parse(word, with_guest, is_buzzing: false) == :pick(:tail)
  expect parse(each("ta", "pick tail"), with_guest, is_buzzing: true) == :pick(:tail)
}

test "a guest that starts with one of the game's words can still be named" {
  (guest, line) = each(
    ("Buzzard", "buz"),
    ("Buzzard", "buzza"),
    ("Buzzard", "buzz buzz"),
    ("Pickle", "buzz pick"),
    ("Tailspin", "buzz tail"),
    ("Buzz", "BUZZ"),
    ("PICK", "pick"),
  )

  expect parse(line, names + [guest], is_buzzing: each(false, true)) == :buzz(3)
}

test "a command is still a command if it starts a name" {
  expect parse("pass", ["Passerine"], is_buzzing: true) == :wait
  expect parse(each("pas", "passe", "buzz pass"), ["Passerine"], is_buzzing: true) == :buzz(0)
}

test "a guest changes the meaning of none of the game's own words, but for its whole name" (
  seed: Int,
  letters: [u8; 5],
  is_upper: [Bool; 5],
) {
  plain = Show.new(seed).guide.names
  ending = letters.map(letter => "{Char('a' + letter % 26)}").join("")
  for word in "buzz pick coat diet voice tail lair gait wait pass notes pages help quit".words() {
    line = List
      .filled_by(word.size, at => {
        if is_upper[at] { word[at..at + 1].upper_ascii() } else { copy word[at..at + 1] }
      })
      .join("")

    for size in 3..=word.size + ending.size {
      if size == word.size { continue }
      hosted = plain[..14] + [(word + ending)[..size].upper_ascii()]
      for is_buzzing in [false, true] {
        expect parse(" {line} ", hosted, is_buzzing) == parse(word, plain, is_buzzing)
      }
    }
  }
}

test "without a guest, a word means the same whether or not the buzzers are open" (seed: Int) {
  invented = Show.new(seed).guide.names
  for whole in invented + Trait.all.map(trait => copy trait.title) {
    for size in 1..=whole.size {
      word = whole.first_bytes(size)
      expect parse(word, invented, is_buzzing: true) == parse(word, invented)
    }
  }
}

test "a page is any start of a trait and then of a chapter, in either case" {
  trait = each(Trait.all)
  chapter = each(Chapter.all)
  for trait_size in 1..=trait.title.size {
    for chapter_size in 1..=chapter.title.size {
      line = " {trait.title.first_bytes(trait_size)}  {chapter.title.first_bytes(chapter_size)}"
      expect parse(line, names) == :study(Page { trait, chapter })
      expect parse(line.upper_ascii(), names) == :study(Page { trait, chapter })
    }
  }
}

test "nothing else is taken for a page" {
  line =
    each("marsh coat", "marsh", "cm", "coats marsh", "coat marshes", "c m w", "pick c m", "c 1")
  expect parse(line, names) == :unknown
}

test "any line at all can be read" (line: Text) { expect parse(line, names) succeeds }
