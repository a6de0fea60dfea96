// What the claims in hindsight.stet mean. None of this runs, and it owes nothing to the code that
// finds suspects, so that one slip can't change both.
import ./board { Clue, Event }
import ./guide { Creature, Guide, Trait, Value, trait_count }
import ./seats { Seat }
import ./view { View }

// This contestant was sure at that moment of the round.
pub spec fn could_know_at(view: View, moment: Int) -> Bool {
  is_sure(view, view.board.events[..moment])
}

// This contestant would have been sure, if the host had gone on to reveal these traits.
pub spec fn could_know_after(view: View, guide: Guide, answer: Creature, traits: [Trait]) -> Bool {
  is_sure(view, view.board.events + clues_about(guide, answer, traits, view.seat))
}

pub spec fn clues_about(guide: Guide, answer: Creature, traits: [Trait], picker: Seat) -> [Event] {
  traits.map(trait => Event.clue(Clue { picker, trait, value: guide.value(answer, trait) }))
}

// Just one creature is possible, for this contestant, in a round that has had these events.
pub spec fn is_sure(view: View, events: [Event]) -> Bool {
  any creature: Creature {
    is_possible(view, events, creature)
      and every other: Creature { other == creature or not is_possible(view, events, other) }
  }
}

pub spec fn is_possible(view: View, events: [Event], creature: Creature) -> Bool {
  fits(view, events, creature) and not is_double(view, events, creature)
}

// No clue, wrong answer or earlier round rules the creature out.
pub spec fn fits(view: View, events: [Event], creature: Creature) -> Bool {
  not view.board.earlier_answers.has(creature) and every event in events {
    match event {
      :clue(clue) => (view.notes.value(creature, clue.trait) else clue.value) == clue.value
      :miss(buzz) => buzz.guess != creature
    }
  }
}

// With its blanks filled from the clues, the creature has the six traits of another in the notes.
spec fn is_double(view: View, events: [Event], creature: Creature) -> Bool {
  any other: Creature {
    other != creature and every trait: Trait {
      view.notes.value(other, trait) is not none
        and view.notes.value(other, trait)
          == (view.notes.value(creature, trait) else told(events, trait))
    }
  }
}

// What the host has said of this trait.
pub spec fn told(events: [Event], trait: Trait) -> Value? {
  about = events.first_where(event => event is :clue(clue) and clue.trait == trait)
  if about is some(:clue(clue)) { some(clue.value) } else { none }
}

// Any set of traits, as a yes or a no for each.
pub type Choice = [Bool; trait_count]

pub spec fn chosen(traits: [Trait], choice: Choice) -> [Trait] {
  traits.filter(trait => choice[Int(trait)])
}
