// Everything that has happened in front of all three contestants. Nothing here is secret.
import ./breaks { StudyBreak }
import ./guide { Chapter, Creature, Trait, Value, trait_count }
import ./pages { Deal }
import ./seats { Seat, buzz_order }

pub const first_prize = 10
pub const penalty = 5

pub data Clue { picker: Seat, trait: Trait, value: Value }
pub data Buzz { seat: Seat, guess: Creature }

// The two things that tell everyone more about the mystery creature.
pub type Event = clue(Clue) | miss(Buzz)

// A study break counts as the start of the round that follows it.
pub type Phase = studying(StudyBreak) | picking | buzzing | won(Buzz) | unclaimed

pub data Board {
  deal: Deal,
  opener: Seat,  // who picks this round's first clue
  picker: Seat,  // who is to pick a clue, or picked the one that's being buzzed on
  phase: Phase = :picking,
  events: List<Event> = [],  // this round's, oldest first
  earlier_answers: List<Creature> = [],
  scores: [Int; 3] = [0; 3],
}

pub fn Board.round_number(self) -> Int { @earlier_answers.size + 1 }

// Counts the creatures in this chapter that haven't yet been an answer.
pub fn Board.creatures_left(self, chapter: Chapter) -> Int {
  chapter.creatures().count(creature => not @earlier_answers.has(creature))
}

pub fn Board.score(self, seat: Seat) -> Int { @scores[Int(seat)] }

pub fn Board.is_over(self) -> Bool { @phase is :won(_) | :unclaimed }

pub fn Board.clue_count(self) -> Int { @events.count(event => event is :clue(_)) }

// Returns what the host said about this trait, or none if nobody has picked it.
pub fn Board.revealed(self, trait: Trait) -> Value? {
  for event in @events {
    if event is :clue(clue) and clue.trait == trait { return clue.value }
  }

  none
}

pub fn Board.hidden_traits(self) -> List<Trait> {
  claim result == Trait.all.filter(trait => {
    not @events.any(event => event is :clue(clue) and clue.trait == trait)
  })

  Trait.all.filter(trait => @revealed(trait) is none)
}

// A wrong answer puts a contestant out for the rest of the round.
pub fn Board.is_out(self, seat: Seat) -> Bool {
  @events.any(event => event is :miss(buzz) and buzz.seat == seat)
}

// Returns those who may still buzz, in the order that settles simultaneous buzzes.
pub fn Board.order(self) -> List<Seat> {
  claim every seat: Seat { result.has(seat) == not @is_out(seat) }

  buzz_order(@picker).filter(seat => not @is_out(seat))
}

// The pick passes around the table, and skips those who are out. Returns none if everyone is.
pub fn Board.next_picker(self) -> Seat? { @order().first() }

// Every clue after the first takes a point off the prize.
pub fn prize_after(clue_count: Int) -> Int { first_prize + 1 - clue_count }

pub fn Board.prize(self) -> Int { prize_after(@clue_count()) }

pub fn Board.has_clues_left(self) -> Bool { @clue_count() < trait_count }

// What each contestant would name, by seat, or none for one who doesn't buzz.
pub type Guesses = [Creature?; 3]

// Returns the buzz that gets to answer, out of those made at once.
pub fn Board.first_buzz(self, guesses: Guesses) -> Buzz? {
  claim (result is none) == every seat: Seat { @is_out(seat) or guesses[Int(seat)] is none }
  claim if result is some(buzz) {
    not @is_out(buzz.seat) and guesses[Int(buzz.seat)] == buzz.guess
  }

  // The order that decides is the one that's announced.
  claim result?.seat == @order().first_where(seat => guesses[Int(seat)] is not none)

  // Nobody who buzzed is passed over for someone later in the order.
  claim if result is some(buzz) {
    every later in 0..3 {
      every earlier in 0..later {
        spec ahead = buzz_order(@picker)[earlier]
        if buzz_order(@picker)[later] == buzz.seat { @is_out(ahead) or guesses[Int(ahead)] is none }
      }
    }
  }

  for seat in buzz_order(@picker) {
    if not @is_out(seat) and guesses[Int(seat)] is some(guess) { return Buzz { seat, guess } }
  }

  none
}
