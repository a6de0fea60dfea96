// A lemma for a claim in recap.stet. None of this runs.
part of hindsight

import ./hindsight_spec { clues_about, fits, told }

// After all six clues, any other creature that fits them would be the answer's double.
pub proof fn all_clues_settle_a_whole_entry(view: View, guide: Guide, answer: Creature) {
  require every creature: Creature, trait: Trait {
    if view.notes.value(creature, trait) is some(value) { value == guide.value(creature, trait) }
  }

  require every trait: Trait { view.notes.value(answer, trait) is not none }
  require view.is_suspect(answer)

  claim missing_clues(view, guide, answer) is not none

  spec all = chosen(view.board.hidden_traits(), [true; trait_count])
  spec clues = clues_about(guide, answer, all, view.seat)
  spec events = view.board.events + clues
  prove fits(view, view.board.events, answer)
  prove fits(view, events, answer)
  prove every trait: Trait {
    all.has(trait) or view.board.events.any(event => event is :clue(clue) and clue.trait == trait)
  }

  prove every trait in all {
    clues.any(event => event is :clue(clue) and clue.trait == trait)
  }

  prove every trait: Trait {
    events.any(event => event is :clue(clue) and clue.trait == trait)
  }

  prove every trait: Trait { told(events, trait) == guide.value(answer, trait) }
  prove is_possible(view, events, answer)
  prove every other: Creature, trait: Trait {
    if fits(view, events, other) {
      (view.notes.value(other, trait) else guide.value(answer, trait)) == guide.value(answer, trait)
    }
  }

  prove every other: Creature { other == answer or not is_possible(view, events, other) }
  prove could_know_after(view, guide, answer, all)
}
