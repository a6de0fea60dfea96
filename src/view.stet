// What one contestant has to go on, and what follows from it.
import ./board { Board, Event }
import ./guide { Creature, creature_count, value_count }
import ./pages { Notes }
import ./seats { Seat }

pub data View { seat: Seat, notes: Notes, board: Board }

// A blank in the notes rules nothing out.
pub fn rules_out(event: Event, notes: Notes, creature: Creature) -> Bool {
  match event {
    :clue(clue) => notes.value(creature, clue.trait) is some(value) and value != clue.value
    :miss(buzz) => buzz.guess == creature
  }
}

// A suspect is a creature that this contestant can't yet cross off.
pub fn View.is_suspect(self, creature: Creature) -> Bool {
  not @board.earlier_answers.has(creature)
    and not @board.events.any(event => rules_out(event, @notes, creature))
}

pub fn View.suspects(self) -> List<Creature> {
  claim every creature: Creature { result.has(creature) == @is_suspect(creature) }
  claim every at in 1..result.size { result[at - 1] < result[at] }

  var suspects = List<Creature>()
  for creature in 0..creature_count {
    if @is_suspect(creature) { suspects.push(creature) }
  }

  suspects
}

pub data Lead { creature: Creature, chance: F64 }

// Returns each suspect with its chance of being the mystery creature, in the guide's order. A blank
// has one chance in three of fitting a clue, so each clue that the notes confirm triples a
// suspect's weight. This leaves out that no two creatures are alike, which now and then would rule
// a suspect out altogether, as the double of an earlier answer.
pub fn View.leads(self) -> List<Lead> {
  claim result.map(lead => lead.creature) == @suspects()

  weights = @suspects().map(creature => (creature, value_count.pow(@confirmed_clues(creature))))
  total = weights.sum(((_, weight)) => weight)
  weights.map(((creature, weight)) => Lead { creature, chance: F64(weight) / F64(total) })
}

pub fn View.best_lead(self) -> Lead {
  @leads().max_by(lead => lead.chance) else panic("the mystery creature is always a suspect")
}

fn View.confirmed_clues(self, creature: Creature) -> Int {
  @board.events.count(event => {
    event is :clue(clue) and @notes.value(creature, clue.trait) == clue.value
  })
}
