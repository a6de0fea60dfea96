// Who has studied which pages of the guide, and what they learned there. A page gives one trait for
// the creatures of one chapter.
import random
import ./guide { Chapter, Creature, Guide, Trait, Value, chapter_of, creature_count, trait_count }
import ./seats { Seat }

// Which pages each contestant holds. This is public, and says nothing of what's on them.
pub type Deal {
  // For each trait and chapter, the one contestant who didn't get that page.
  left_out: [[Seat; 3]; trait_count],
}

// Everyone is the expert on two traits, with all three of their pages. The expert's rivals split
// those pages two to one, which leaves everyone with four of each creature's six traits.
pub fn Deal.shuffle(edit rng: random.Rng) -> Deal {
  var traits = copy Trait.all, left_out = [[Seat.you; 3]; trait_count]
  rng.shuffle(edit traits)
  for half, three_traits in traits.chunks(3).list() {
    odd_chapter = rng.below(3)
    for at, trait in three_traits {
      expert = Seat.all[at]
      for chapter, edit seat in left_out[Int(trait)] {
        // The two halves favor opposite neighbors.
        seat = if (chapter == odd_chapter) == (half == 0) {
          expert.next()
        } else {
          expert.next().next()
        }
      }
    }
  }

  Deal { left_out }
}

pub fn Deal.holds(self, seat: Seat, chapter: Chapter, trait: Trait) -> Bool {
  @left_out[Int(trait)][Int(chapter)] != seat
}

pub fn Deal.has_studied(self, seat: Seat, creature: Creature, trait: Trait) -> Bool {
  @holds(seat, chapter_of(creature), trait)
}

// The part of the guide that one contestant has read.
pub type Notes { cells: List<List<Value?>> }
  claim @cells.size == creature_count and every row in @cells { row.size == trait_count }

pub fn Notes.study(guide: Guide, deal: Deal, seat: Seat) -> Notes {
  // The notes hold what's on this contestant's pages, and nothing else.
  claim every creature: Creature, trait: Trait {
    result.value(creature, trait)
      == if deal.has_studied(seat, creature, trait) {
        some(guide.value(creature, trait))
      } else {
        none
      }
  }

  cells = List.filled_by(creature_count, creature => Trait.all.map(trait => {
    if deal.has_studied(seat, creature, trait) { some(guide.value(creature, trait)) } else { none }
  }))

  Notes { cells }
}

// Returns none if it's on a page that the contestant didn't get.
pub fn Notes.value(self, creature: Creature, trait: Trait) -> Value? {
  @cells[creature][Int(trait)]
}
