// Looks back on a round, to find when a contestant could have known the answer.
import ./board { Board, Clue, Event, penalty }
import ./guide { Creature, Guide, Trait, Value, creature_count, trait_count }
import ./seats { Seat }
import ./view { View }

// Returns the view as it was at a moment in this round. Moment 0 is the round's start, and moment n
// is just after its nth event.
pub fn rewind(view: View, moment: Size) -> View {
  require moment <= view.board.events.size
  claim result.board.events == view.board.events[..moment]
  claim result.seat == view.seat and result.notes == view.notes
  claim result.board.deal == view.board.deal and result.board.opener == view.board.opener
  claim result.board.earlier_answers == view.board.earlier_answers

  // Hindsight never gives the winning answer away.
  claim result.board.phase is not :won(_)

  now = view.board
  var then = Board { ..now, picker: now.opener, phase: :picking, events: now.events[..moment] }
  for event in now.events[..moment] {
    if event is :clue(clue) { then.picker = clue.picker }
  }

  if moment > 0 {
    then.phase = if then.order().is_empty() { :unclaimed } else { :buzzing }
  }

  // Take back what has been won and lost since.
  if now.phase is :won(buzz) { then.scores[Int(buzz.seat)] -= now.prize() }
  for event in now.events[moment..] {
    if event is :miss(buzz) { then.scores[Int(buzz.seat)] += penalty }
  }

  View { ..view, board: then }
}

// This contestant was sure at that moment of the round.
spec fn could_know(view: View, moment: Int) -> Bool { is_sure(view, view.board.events[..moment]) }

// This contestant would have been sure, if the host had gone on to reveal these traits.
spec fn would_know(view: View, guide: Guide, answer: Creature, traits: [Trait]) -> Bool {
  is_sure(view, view.board.events + clues_about(guide, answer, traits, view.seat))
}

spec fn clues_about(guide: Guide, answer: Creature, traits: [Trait], picker: Seat) -> [Event] {
  traits.map(trait => Event.clue(Clue { picker, trait, value: guide.value(answer, trait) }))
}

// Just one creature is possible, for this contestant, in a round that has had these events.
spec fn is_sure(view: View, events: [Event]) -> Bool {
  any creature: Creature {
    is_possible(view, events, creature)
      and every other: Creature { other == creature or not is_possible(view, events, other) }
  }
}

spec fn is_possible(view: View, events: [Event], creature: Creature) -> Bool {
  fits(view, events, creature) and not is_double(view, events, creature)
}

// No clue, wrong answer or earlier round rules the creature out.
spec fn fits(view: View, events: [Event], creature: Creature) -> Bool {
  not view.board.earlier_answers.has(creature) and every event in events {
    match event {
      :clue(clue) => (view.notes.value(creature, clue.trait) else clue.value) == clue.value
      :miss(buzz) => buzz.guess != creature
    }
  }
}

// With its blanks filled from the clues, the creature has the six traits of another in the notes.
spec fn is_double(view: View, events: [Event], creature: Creature) -> Bool {
  any other: Creature {
    other != creature and every trait: Trait {
      view.notes.value(other, trait) is not none
        and view.notes.value(other, trait)
          == (view.notes.value(creature, trait) else told(events, trait))
    }
  }
}

// What the host has said of this trait.
spec fn told(events: [Event], trait: Trait) -> Value? {
  about = events.first_where(event => event is :clue(clue) and clue.trait == trait)
  if about is some(:clue(clue)) { some(clue.value) } else { none }
}

fn has_one_suspect(view: View) -> Bool {
  claim result == is_sure(view, view.board.events)

  suspects = view.suspects()
  prove every creature: Creature {
    suspects.has(creature) == is_possible(view, view.board.events, creature)
  }

  // The first suspect is the one that fits, and a second shows that it isn't the only one.
  prove if suspects.size > 0 { is_possible(view, view.board.events, suspects[0]) }
  prove if suspects.size > 1 { is_possible(view, view.board.events, suspects[1]) }
  suspects.size == 1
}

// Returns none if the round ended before this contestant could be sure.
pub fn first_certain_moment(view: View) -> Size? {
  claim match result {
    some(moment) => moment <= view.board.events.size
      and could_know(view, moment)
      and every earlier in 0..moment { not could_know(view, earlier) }
    none => every moment in 0..=view.board.events.size { not could_know(view, moment) }
  }

  for moment in 0..=view.board.events.size {
    if has_one_suspect(rewind(view, moment)) { return moment }
  }

  none
}

fn has_one_suspect_after(view: View, guide: Guide, answer: Creature, traits: [Trait]) -> Bool {
  claim result == would_know(view, guide, answer, traits)

  var imagined = view
  for trait in traits {
    clue = Clue { picker: view.seat, trait, value: guide.value(answer, trait) }
    imagined.board.events.push(:clue(clue))
  }

  has_one_suspect(imagined)
}

// Any set of traits, as a yes or a no for each.
type Choice = [Bool; trait_count]

spec fn chosen(traits: [Trait], choice: Choice) -> [Trait] {
  traits.filter(trait => choice[Int(trait)])
}

// Returns a smallest set of the unplayed clues that would have made this contestant sure, or none
// if even all of them wouldn't have.
pub fn missing_clues(view: View, guide: Guide, answer: Creature) -> List<Trait>? {
  claim if result is some(traits) { would_know(view, guide, answer, traits) }
  claim if result is some(traits) {
    every trait in traits { view.board.revealed(trait) is none }
  }

  claim every choice: Choice {
    spec others = chosen(view.board.hidden_traits(), choice)
    if would_know(view, guide, answer, others) {
      result is some(traits) and traits.size <= others.size
    }
  }

  enough = subsets(view.board.hidden_traits())
    .filter(traits => has_one_suspect_after(view, guide, answer, traits))
  enough.min_by(traits => traits.size)
}

// After all six clues, any other creature that fits them would be the answer's double.
pub proof fn all_clues_settle_a_whole_entry(view: View, guide: Guide, answer: Creature) {
  require every creature: Creature, trait: Trait {
    if view.notes.value(creature, trait) is some(value) { value == guide.value(creature, trait) }
  }

  require every trait: Trait { view.notes.value(answer, trait) is not none }
  require view.is_suspect(answer)

  claim missing_clues(view, guide, answer) is not none

  spec all = chosen(view.board.hidden_traits(), [true; trait_count])
  spec clues = clues_about(guide, answer, all, view.seat)
  spec events = view.board.events + clues
  prove fits(view, view.board.events, answer)
  prove fits(view, events, answer)
  prove every trait: Trait {
    all.has(trait) or view.board.events.any(event => event is :clue(clue) and clue.trait == trait)
  }

  prove every trait in all {
    clues.any(event => event is :clue(clue) and clue.trait == trait)
  }

  prove every trait: Trait {
    events.any(event => event is :clue(clue) and clue.trait == trait)
  }

  prove every trait: Trait { told(events, trait) == guide.value(answer, trait) }
  prove is_possible(view, events, answer)
  prove every other: Creature, trait: Trait {
    if fits(view, events, other) {
      (view.notes.value(other, trait) else guide.value(answer, trait)) == guide.value(answer, trait)
    }
  }

  prove every other: Creature { other == answer or not is_possible(view, events, other) }
  prove would_know(view, guide, answer, all)
}

fn subsets(traits: [Trait]) -> List<List<Trait>> {
  claim every subset in result {
    every trait in subset { traits.has(trait) }
  }

  claim every choice: Choice {
    any subset in result { subset == chosen(traits, choice) }
  }

  var all: List<List<Trait>> = [[]]
  for trait in traits { all.append(all.map(subset => subset + [trait])) }
  all
}
