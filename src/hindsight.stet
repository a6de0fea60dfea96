// Looks back on a round, to find when a contestant could have known the answer. The claims of the
// public functions are what the recap promises, in the terms that hindsight_spec.stet defines.
part hindsight_proofs

import ./board { Board, Clue, penalty }
import ./guide { Creature, Guide, Trait, trait_count }
import ./hindsight_spec { Choice, chosen, could_know_after, could_know_at, is_possible, is_sure }
import ./view { View }

// Returns none if the round ended before this contestant could be sure.
pub fn first_certain_moment(view: View) -> Size? {
  claim match result {
    some(moment) => moment <= view.board.events.size
      and could_know_at(view, moment)
      and every earlier in 0..moment { not could_know_at(view, earlier) }
    none => every moment in 0..=view.board.events.size { not could_know_at(view, moment) }
  }

  for moment in 0..=view.board.events.size {
    if has_one_suspect(rewind(view, moment)) { return moment }
  }

  none
}

// Returns a smallest set of the unplayed clues that would have made this contestant sure, or none
// if even all of them wouldn't have.
pub fn missing_clues(view: View, guide: Guide, answer: Creature) -> List<Trait>? {
  // The clues would have been enough, and hadn't been played.
  claim if result is some(traits) { could_know_after(view, guide, answer, traits) }
  claim if result is some(traits) {
    every trait in traits { view.board.revealed(trait) is none }
  }

  // If any unplayed clues would have been enough, then some are found, and no more of them.
  claim every choice: Choice {
    spec others = chosen(view.board.hidden_traits(), choice)
    if could_know_after(view, guide, answer, others) {
      result is some(traits) and traits.size <= others.size
    }
  }

  enough = subsets(view.board.hidden_traits())
    .filter(traits => has_one_suspect_after(view, guide, answer, traits))
  enough.min_by(traits => traits.size)
}

// Returns the view as it was at a moment in this round. Moment 0 is the round's start, and moment n
// is just after its nth event.
pub fn rewind(view: View, moment: Size) -> View {
  require moment <= view.board.events.size
  claim result.board.events == view.board.events[..moment]
  claim result.seat == view.seat and result.notes == view.notes
  claim result.board.deal == view.board.deal and result.board.opener == view.board.opener
  claim result.board.earlier_answers == view.board.earlier_answers

  // Hindsight never gives the winning answer away.
  claim result.board.phase is not :won(_)

  now = view.board
  var then = Board { ..now, picker: now.opener, phase: :picking, events: now.events[..moment] }
  for event in now.events[..moment] {
    if event is :clue(clue) { then.picker = clue.picker }
  }

  if moment > 0 {
    then.phase = if then.order().is_empty() { :unclaimed } else { :buzzing }
  }

  // Take back what has been won and lost since.
  if now.phase is :won(buzz) { then.scores[Int(buzz.seat)] -= now.prize() }
  for event in now.events[moment..] {
    if event is :miss(buzz) { then.scores[Int(buzz.seat)] += penalty }
  }

  View { ..view, board: then }
}

fn has_one_suspect(view: View) -> Bool {
  claim result == is_sure(view, view.board.events)

  suspects = view.suspects()
  prove every creature: Creature {
    suspects.has(creature) == is_possible(view, view.board.events, creature)
  }

  // The first suspect is the one that is possible.
  prove if suspects.size > 0 { is_possible(view, view.board.events, suspects[0]) }

  // A second suspect shows that it isn't the only one.
  prove if suspects.size > 1 { is_possible(view, view.board.events, suspects[1]) }
  suspects.size == 1
}

fn has_one_suspect_after(view: View, guide: Guide, answer: Creature, traits: [Trait]) -> Bool {
  claim result == could_know_after(view, guide, answer, traits)

  var imagined = view
  for trait in traits {
    clue = Clue { picker: view.seat, trait, value: guide.value(answer, trait) }
    imagined.board.events.push(:clue(clue))
  }

  has_one_suspect(imagined)
}

fn subsets(traits: [Trait]) -> List<List<Trait>> {
  claim every subset in result {
    every trait in subset { traits.has(trait) }
  }

  claim every choice: Choice {
    any subset in result { subset == chosen(traits, choice) }
  }

  var all: List<List<Trait>> = [[]]
  for trait in traits { all.append(all.map(subset => subset + [trait])) }
  all
}
