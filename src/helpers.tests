// Ways to set up a position for a test.
import ./guide { Chapter, Guest, Trait }
import ./pages { Notes, Page }
import ./seats { Seat }
import ./show { Show }
import ./view { View }

// Returns a show's first round, with the buzzers open on the last of these clues.
pub fn after_clues(seed: Int, traits: [Trait]) -> Show {
  var show = Show.new(seed)
  for trait in traits {
    if show.board.revealed(trait) is not none { continue }
    if show.board.phase is :buzzing { _ = show.settle([none, none, none]) }
    _ = show.reveal(trait)
  }

  show
}

// Returns the view that this contestant would have if they had gained a whole chapter, and these
// other pages.
pub fn after_studying(show: Show, seat: Seat, chapter: Chapter, others: [Page]) -> View {
  var board = show.board
  for trait in Trait.all { board.deal.add(seat, Page { trait, chapter }) }
  for page in others { board.deal.add(seat, page) }
  View { seat, notes: Notes.from_pages(show.guide, board.deal, seat), board }
}

// In show 7, the Kipkin is in the Woods, and has scales, fog, goose, spring, clocks and hopping.
pub const kipkin = 6

// Returns your view of show 7, with a guest that's just like the Kipkin but for its fan of a tail.
// You hold all of this chapter, and all of the guest's traits but the blanks.
pub fn beside_a_near_double(blanks: [Trait], chapter: Chapter = :woods) -> View {
  show = Show.new(7, guest: Guest { name: "Twin", profile: [1, 2, 2, 1, 2, 0] })
  known = Trait.all.filter(trait => not blanks.has(trait))
  after_studying(show, :you, chapter, known.map(trait => Page { trait, chapter: :peaks }))
}

// The traits of the README's Wuzzle, as they're typed after a guest's name.
pub const six_words = "moss,fog,gong,fan,boots,rolling"
