// The tables that the player reads. None is wider than 80 columns.
import unicode
import ./board { Board }
import ./guide { Chapter, Creature, Guide, Trait, chapter_of, creature_count }
import ./pages { Deal, Page }
import ./seats { Seat }
import ./view { View }

// Returns an indented table, with no newline at its end.
pub fn format_table(rows: [List<Text>], alignments: [unicode.Align] = []) -> Text {
  unicode.format_table(rows, alignments).lines().map(line => "  {line}").join("\n")
}

// Returns a table with a row for each of these creatures. `cells` gives what follows its name.
fn creature_table(
  names: [Text],
  headings: [List<Text>],
  creatures: [Creature],
  cells: fn(Int) -> List<Text>,
) -> Text {
  var rows = headings.map(heading => ["", ""] + heading)
  for at, creature in creatures {
    starts_chapter = at == 0 or chapter_of(creatures[at - 1]) != chapter_of(creature)
    chapter = if starts_chapter { chapter_of(creature).title } else { "" }
    label: List<Text> = [chapter, "{creature + 1}", names[creature]]
    rows.push(label + cells(at))
  }

  format_table(rows, [:left, :right])
}

fn trait_heading() -> List<Text> { [""] + Trait.all.map(trait => copy trait.title) }

fn studied_cells(view: View, creature: Creature) -> List<Text> {
  Trait.all.map(trait => {
    if view.notes.value(creature, trait) is some(value) { copy trait.word(value) } else { "." }
  })
}

// Everything on this contestant's pages.
pub fn notes(view: View, names: [Text]) -> Text {
  full_table(names, creature => studied_cells(view, creature))
}

pub fn chapter_notes(view: View, names: [Text], chapter: Chapter) -> Text {
  creatures = chapter.creatures()
  creature_table(names, [trait_heading()], creatures, at => studied_cells(view, creatures[at]))
}

pub fn whole_guide(guide: Guide) -> Text {
  full_table(guide.names, creature => {
    Trait.all.map(trait => copy trait.word(guide.value(creature, trait)))
  })
}

fn full_table(names: [Text], cells: fn(Int) -> List<Text>) -> Text {
  everyone: List<Creature> = List.filled_by(creature_count, creature => creature)
  creature_table(names, [trait_heading()], everyone, cells)
}

// The creatures that this contestant can't cross off, under the clues so far.
pub fn suspects(view: View, names: [Text]) -> Text {
  clues = Trait.all.map(trait => {
    if view.board.revealed(trait) is some(value) { trait.word(value).upper_ascii() } else { "?" }
  })

  leads = view.leads()
  headings = [trait_heading() + ["Odds"], ["MYSTERY"] + clues]
  creature_table(names, headings, leads.map(lead => lead.creature), at => {
    studied_cells(view, leads[at].creature) + [percent(leads[at].chance).pad_start(4)]
  })
}

// Only a certainty is shown as 100%, and a suspect is never shown as 0%.
pub fn percent(chance: F64) -> Text {
  if chance == 1.0 { "100%" } else { "{(chance * 100.0).round().to_int_clamped(1, 99)}%" }
}

// Which pages everyone holds for these traits.
pub fn pages(deal: Deal, traits: [Trait]) -> Text {
  var rows: List<List<Text>> = [["Pages on"] + Seat.all.map(seat => copy seat.title)]
  for trait in traits {
    rows.push([copy trait.title] + Seat.all.map(seat => chapters_held(deal, seat, trait)))
  }

  format_table(rows)
}

fn chapters_held(deal: Deal, seat: Seat, trait: Trait) -> Text {
  held = Chapter.all.filter(chapter => deal.holds(seat, Page { trait, chapter }))
  if held.is_empty() { return "." }
  if held.size == Chapter.all.size { return "all" }
  held.map(chapter => chapter.title).join(", ")
}

pub fn scores(board: Board) -> Text {
  Seat.all.map(seat => "{seat.title} {board.score(seat)}").join(", ")
}
