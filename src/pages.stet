// Who has studied which pages of the guide, and what they learned there. A page gives one trait for
// the creatures of one chapter.
import random
import ./guide { Chapter, Creature, Guide, Trait, Value, chapter_of, creature_count, trait_count }
import ./seats { Seat }

pub data Page { trait: Trait, chapter: Chapter }

pub fn all_pages() -> List<Page> {
  claim every page: Page { result.has(page) }

  Trait.all.flat_map(trait => Chapter.all.map(chapter => Page { trait, chapter }))
}

// Which pages each contestant holds. This is public, and says nothing of what's on them.
pub type Deal {
  held: [[[Bool; 3]; trait_count]; 3],  // by seat, trait and chapter
}

// Everyone is the expert on two traits, with all three of their pages. Of the other two
// contestants, one has some of those pages and one has none. That leaves everyone with three of
// each creature's six traits.
pub fn Deal.shuffle(edit rng: random.Rng) -> Deal {
  var traits = copy Trait.all, held = [[[false; 3]; trait_count]; 3]
  rng.shuffle(edit traits)
  odd_chapter = rng.below(Chapter.all.size)
  for at, expert in Seat.all {
    first = Int(traits[2 * at])
    second = Int(traits[2 * at + 1])
    for chapter in 0..Chapter.all.size {
      held[Int(expert)][first][chapter] = true
      held[Int(expert)][second][chapter] = true
      if chapter == odd_chapter {
        held[Int(expert.next())][first][chapter] = true
      } else {
        held[Int(expert.next().next())][second][chapter] = true
      }
    }
  }

  Deal { held }
}

pub fn Deal.holds(self, seat: Seat, page: Page) -> Bool {
  @held[Int(seat)][Int(page.trait)][Int(page.chapter)]
}

pub fn Deal.page_count(self, seat: Seat, trait: Trait) -> Int {
  Chapter.all.count(chapter => @holds(seat, Page { trait, chapter }))
}

pub fn Deal.add(edit self, seat: Seat, page: Page) {
  claim every holder: Seat, other: Page {
    @holds(holder, other) == ((old self).holds(holder, other) or (holder == seat and other == page))
  }

  @held[Int(seat)][Int(page.trait)][Int(page.chapter)] = true
}

pub fn Deal.has_studied(self, seat: Seat, creature: Creature, trait: Trait) -> Bool {
  @holds(seat, Page { trait, chapter: chapter_of(creature) })
}

// The part of the guide that one contestant has read.
pub type Notes {
  cells: List<List<Value?>>,
  // The creatures with no blanks. It's kept because a rival asks for it at each step ahead.
  pub readonly whole_entries: List<Creature>,
}
  claim @cells.size == creature_count and every row in @cells { row.size == trait_count }
  claim every creature: Creature {
    @whole_entries.has(creature) == every trait: Trait { @cells[creature][Int(trait)] is not none }
  }

// Copies out the pages that this contestant holds.
pub fn Notes.from_pages(guide: Guide, deal: Deal, seat: Seat) -> Notes {
  // The notes hold what's on this contestant's pages, and nothing else.
  claim every creature: Creature, trait: Trait {
    result.value(creature, trait)
      == if deal.has_studied(seat, creature, trait) {
        some(guide.value(creature, trait))
      } else {
        none
      }
  }

  cells = List.filled_by(creature_count, creature => Trait.all.map(trait => {
    if deal.has_studied(seat, creature, trait) { some(guide.value(creature, trait)) } else { none }
  }))

  creatures: List<Creature> = List.filled_by(creature_count, creature => creature)
  Notes { cells, whole_entries: creatures.filter(creature => not cells[creature].has(none)) }
}

// Returns none if it's on a page that the contestant didn't get.
pub fn Notes.value(self, creature: Creature, trait: Trait) -> Value? {
  @cells[creature][Int(trait)]
}
