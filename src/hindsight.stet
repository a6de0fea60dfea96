// Looks back on a round, to find when a contestant could have known the answer.
import ./board { Board, Clue, penalty }
import ./guide { Creature, Guide, Trait, Value, creature_count, trait_count }
import ./view { View }

// Returns the view as it was at a moment in this round. Moment 0 is the round's start, and moment n
// is just after its nth event.
pub fn rewind(view: View, moment: Size) -> View {
  require moment <= view.board.events.size
  claim result.board.events == view.board.events[..moment]
  claim result.seat == view.seat and result.notes == view.notes
  claim result.board.deal == view.board.deal and result.board.opener == view.board.opener
  claim result.board.earlier_answers == view.board.earlier_answers

  // Hindsight never gives the winning answer away.
  claim result.board.phase is not :won(_)

  now = view.board
  var then = Board { ..now, picker: now.opener, phase: :picking, events: now.events[..moment] }
  for event in now.events[..moment] {
    if event is :clue(clue) { then.picker = clue.picker }
  }

  if moment > 0 {
    then.phase = if then.order().is_empty() { :unclaimed } else { :buzzing }
  }

  // Take back what has been won and lost since.
  if now.phase is :won(buzz) { then.scores[Int(buzz.seat)] -= now.prize() }
  for event in now.events[moment..] {
    if event is :miss(buzz) { then.scores[Int(buzz.seat)] += penalty }
  }

  View { ..view, board: then }
}

// No clue, wrong answer or earlier round had ruled the creature out, though it may be a double.
spec fn matched(view: View, moment: Int, creature: Creature) -> Bool {
  not view.board.earlier_answers.has(creature) and every event in view.board.events[..moment] {
    match event {
      :clue(clue) => (view.notes.value(creature, clue.trait) else clue.value) == clue.value
      :miss(buzz) => buzz.guess != creature
    }
  }
}

// What the host had said of this trait by then.
spec fn told(view: View, moment: Int, trait: Trait) -> Value? {
  about =
    view.board.events[..moment].first_where(event => event is :clue(clue) and clue.trait == trait)
  if about is some(:clue(clue)) { some(clue.value) } else { none }
}

// With its blanks filled from these clues, the creature has the six traits of another in the notes.
spec fn is_double(view: View, creature: Creature, clues: fn(Trait) -> Value?) -> Bool {
  any other: Creature {
    other != creature and every trait: Trait {
      view.notes.value(other, trait) is not none
        and view.notes.value(other, trait) == (view.notes.value(creature, trait) else clues(trait))
    }
  }
}

spec fn was_possible(view: View, moment: Int, creature: Creature) -> Bool {
  matched(view, moment, creature)
    and not is_double(view, creature, trait => told(view, moment, trait))
}

// Just one creature fitted this contestant's pages and all that had happened.
spec fn could_know(view: View, moment: Int) -> Bool {
  any creature: Creature {
    was_possible(view, moment, creature)
      and every other: Creature { other == creature or not was_possible(view, moment, other) }
  }
}

fn was_certain(view: View, moment: Size) -> Bool {
  require moment <= view.board.events.size
  claim result == could_know(view, moment)

  suspects = rewind(view, moment).suspects()
  prove every creature: Creature {
    suspects.has(creature) == was_possible(view, moment, creature)
  }

  // The first suspect is the one that fits, and a second shows that it isn't the only one.
  prove if suspects.size > 0 { was_possible(view, moment, suspects[0]) }
  prove if suspects.size > 1 { was_possible(view, moment, suspects[1]) }
  suspects.size == 1
}

// Returns none if the round ended before this contestant could be sure.
pub fn first_certain_moment(view: View) -> Size? {
  claim match result {
    some(moment) => moment <= view.board.events.size
      and could_know(view, moment)
      and every earlier in 0..moment { not could_know(view, earlier) }
    none => every moment in 0..=view.board.events.size { not could_know(view, moment) }
  }

  for moment in 0..=view.board.events.size {
    if was_certain(view, moment) { return moment }
  }

  none
}

// The creature would still be a suspect after the host had given these clues as well.
spec fn would_fit(
  view: View,
  guide: Guide,
  answer: Creature,
  traits: [Trait],
  creature: Creature,
) -> Bool {
  would_match(view, guide, answer, traits, creature)
    and not is_double(view, creature, trait => would_be_told(view, guide, answer, traits, trait))
}

spec fn would_match(
  view: View,
  guide: Guide,
  answer: Creature,
  traits: [Trait],
  creature: Creature,
) -> Bool {
  matched(view, view.board.events.size, creature) and every trait in traits {
    (view.notes.value(creature, trait) else guide.value(answer, trait))
      == guide.value(answer, trait)
  }
}

spec fn would_be_told(
  view: View,
  guide: Guide,
  answer: Creature,
  traits: [Trait],
  trait: Trait,
) -> Value? {
  told(view, view.board.events.size, trait)
    else if traits.has(trait) { some(guide.value(answer, trait)) } else { none }
}

spec fn would_know(view: View, guide: Guide, answer: Creature, traits: [Trait]) -> Bool {
  any creature: Creature {
    would_fit(view, guide, answer, traits, creature) and every other: Creature {
      other == creature or not would_fit(view, guide, answer, traits, other)
    }
  }
}

fn would_be_certain(view: View, guide: Guide, answer: Creature, traits: [Trait]) -> Bool {
  claim result == would_know(view, guide, answer, traits)

  var imagined = view
  for at, trait in traits {
    invariant every creature: Creature {
      matched(imagined, imagined.board.events.size, creature)
        == would_match(view, guide, answer, traits[..at], creature)
    }

    invariant every asked: Trait {
      imagined.board.revealed(asked) == would_be_told(view, guide, answer, traits[..at], asked)
    }

    clue = Clue { picker: view.seat, trait, value: guide.value(answer, trait) }
    imagined.board.events.push(:clue(clue))
  }

  suspects = imagined.suspects()
  prove every creature: Creature {
    suspects.has(creature) == would_fit(view, guide, answer, traits, creature)
  }

  prove if suspects.size > 0 { would_fit(view, guide, answer, traits, suspects[0]) }
  prove if suspects.size > 1 { would_fit(view, guide, answer, traits, suspects[1]) }
  suspects.size == 1
}

// Any set of traits, as a yes or a no for each.
type Choice = [Bool; trait_count]

spec fn chosen(traits: [Trait], choice: Choice) -> [Trait] {
  traits.filter(trait => choice[Int(trait)])
}

// Returns a smallest set of the unplayed clues that would have made this contestant sure, or none
// if even all of them wouldn't have.
pub fn missing_clues(view: View, guide: Guide, answer: Creature) -> List<Trait>? {
  claim if result is some(traits) { would_know(view, guide, answer, traits) }
  claim if result is some(traits) {
    every trait in traits { view.board.revealed(trait) is none }
  }

  claim every choice: Choice {
    spec others = chosen(view.board.hidden_traits(), choice)
    if would_know(view, guide, answer, others) {
      result is some(traits) and traits.size <= others.size
    }
  }

  enough = subsets(view.board.hidden_traits())
    .filter(traits => would_be_certain(view, guide, answer, traits))
  enough.min_by(traits => traits.size)
}

// After all six clues, any other creature that fits them would be the answer's double.
pub proof fn all_clues_settle_a_whole_entry(view: View, guide: Guide, answer: Creature) {
  require every creature: Creature, trait: Trait {
    if view.notes.value(creature, trait) is some(value) { value == guide.value(creature, trait) }
  }

  require every trait: Trait { view.notes.value(answer, trait) is not none }
  require view.is_suspect(answer)

  claim missing_clues(view, guide, answer) is not none

  spec all = chosen(view.board.hidden_traits(), [true; trait_count])
  prove matched(view, view.board.events.size, answer)
  prove every trait: Trait {
    would_be_told(view, guide, answer, all, trait) == guide.value(answer, trait)
  }

  prove would_match(view, guide, answer, all, answer)
  prove would_fit(view, guide, answer, all, answer)
  prove every other: Creature, trait: Trait {
    if would_match(view, guide, answer, all, other) {
      (view.notes.value(other, trait) else guide.value(answer, trait)) == guide.value(answer, trait)
    }
  }

  prove every other: Creature {
    other == answer or not would_fit(view, guide, answer, all, other)
  }

  prove would_know(view, guide, answer, all)
}

fn subsets(traits: [Trait]) -> List<List<Trait>> {
  claim every subset in result {
    every trait in subset { traits.has(trait) }
  }

  claim every choice: Choice {
    any subset in result { subset == chosen(traits, choice) }
  }

  var all: List<List<Trait>> = [[]]
  for trait in traits { all.append(all.map(subset => subset + [trait])) }
  all
}
