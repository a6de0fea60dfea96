// What one contestant has to go on, and what follows from it.
import ./board { Board, Event }
import ./guide { Creature, Trait, Value, creature_count, value_count }
import ./pages { Notes }
import ./seats { Seat }

pub data View { seat: Seat, notes: Notes, board: Board }

// A blank in the notes rules nothing out.
pub fn rules_out(event: Event, notes: Notes, creature: Creature) -> Bool {
  match event {
    :clue(clue) => notes.value(creature, clue.trait) is some(value) and value != clue.value
    :miss(buzz) => buzz.guess == creature
  }
}

// A suspect is a creature that this contestant can't yet cross off.
pub fn View.is_suspect(self, creature: Creature) -> Bool {
  not @board.earlier_answers.has(creature)
    and not @board.events.any(event => rules_out(event, @notes, creature))
    and not @would_be_double(creature)
}

// No two creatures are alike, so the mystery creature isn't one that the clues would make just like
// another whose whole entry is in the notes. That other needn't be a suspect.
fn View.would_be_double(self, creature: Creature) -> Bool {
  claim result == any other: Creature {
    other != creature and every trait: Trait {
      @notes.value(other, trait) is not none
        and @filled_in(creature, trait) == @notes.value(other, trait)
    }
  }

  @notes.whole_entries.any(other => {
    other != creature
      and Trait.all.all(trait => @filled_in(creature, trait) == @notes.value(other, trait))
  })
}

// Returns what the notes say of this creature, or for a blank, what a clue has said of the mystery.
fn View.filled_in(self, creature: Creature, trait: Trait) -> Value? {
  @notes.value(creature, trait) else @board.revealed(trait)
}

pub fn View.suspects(self) -> List<Creature> {
  claim every creature: Creature { result.has(creature) == @is_suspect(creature) }
  claim every at in 1..result.size { result[at - 1] < result[at] }

  var suspects = List<Creature>()
  for creature in 0..creature_count {
    if @is_suspect(creature) { suspects.push(creature) }
  }

  suspects
}

pub data Lead { creature: Creature, chance: F64 }

// Returns each suspect with its chance of being the mystery creature, in the guide's order. A blank
// has one chance in three of fitting a clue, so each clue that the notes confirm triples a
// suspect's weight. That no two creatures are alike can cross one off, but changes no weight.
pub fn View.leads(self) -> List<Lead> {
  claim result.map(lead => lead.creature) == @suspects()

  weights = @suspects().map(creature => (creature, value_count.pow(@confirmed_clues(creature))))
  total = weights.sum(((_, weight)) => weight)
  weights.map(((creature, weight)) => Lead { creature, chance: F64(weight) / F64(total) })
}

pub fn View.best_lead(self) -> Lead {
  @leads().max_by(lead => lead.chance) else panic("the mystery creature is always a suspect")
}

fn View.confirmed_clues(self, creature: Creature) -> Int {
  @board.events.count(event => {
    event is :clue(clue) and @notes.value(creature, clue.trait) == clue.value
  })
}
