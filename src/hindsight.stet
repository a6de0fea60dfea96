// Looks back on a round, to find when a contestant could have known the answer.
import ./board { Clue }
import ./guide { Creature, Guide, Trait, creature_count }
import ./view { View }

// A moment in a round is the number of events that had happened by then.
pub fn rewind(take view: View, moment: Size) -> View {
  view.board.events.truncate(moment)
  for event in copy view.board.events {
    if event is :clue(clue) { view.board.picker = clue.picker }
  }

  view
}

spec fn was_possible(view: View, moment: Int, creature: Creature) -> Bool {
  not view.board.earlier_answers.has(creature) and every event in view.board.events[..moment] {
    match event {
      :clue(clue) => (view.notes.value(creature, clue.trait) else clue.value) == clue.value
      :miss(buzz) => buzz.guess != creature
    }
  }
}

// Just one creature fitted this contestant's pages and all that had happened.
spec fn could_know(view: View, moment: Int) -> Bool {
  any creature: Creature {
    was_possible(view, moment, creature)
      and every other: Creature { other == creature or not was_possible(view, moment, other) }
  }
}

fn was_certain(view: View, moment: Size) -> Bool {
  require moment <= view.board.events.size
  claim result == could_know(view, moment)

  suspects = rewind(view, moment).suspects()
  prove every creature: Creature {
    suspects.has(creature) == was_possible(view, moment, creature)
  }

  prove if suspects.size > 0 { was_possible(view, moment, suspects[0]) }
  prove if suspects.size > 1 { was_possible(view, moment, suspects[1]) }
  suspects.size == 1
}

// Returns none if the round ended before this contestant could be sure.
pub fn first_certain_moment(view: View) -> Size? {
  claim match result {
    some(moment) => moment <= view.board.events.size
      and could_know(view, moment)
      and every earlier in 0..moment { not could_know(view, earlier) }
    none => every moment in 0..=view.board.events.size { not could_know(view, moment) }
  }

  for moment in 0..=view.board.events.size {
    if was_certain(view, moment) { return moment }
  }

  none
}

// Returns a smallest set of the unplayed clues that would have made this contestant sure, or none
// if even all of them wouldn't have.
pub fn missing_clues(view: View, guide: Guide, answer: Creature) -> List<Trait>? {
  enough = subsets(view.board.hidden_traits()).filter(traits => {
    var imagined = view
    for trait in traits {
      clue = Clue { picker: view.seat, trait, value: guide.value(answer, trait) }
      imagined.board.events.push(:clue(clue))
    }

    imagined.suspects().size == 1
  })

  enough.min_by(traits => traits.size)
}

fn subsets(traits: [Trait]) -> List<List<Trait>> {
  var all: List<List<Trait>> = [[]]
  for trait in traits { all.append(all.map(subset => subset + [trait])) }
  all
}
