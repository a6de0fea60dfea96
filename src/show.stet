// The host: the only code that knows the mystery creature, and the only code that moves play on.
import random
import ./board { Board, Buzz, Clue, Event, Guesses, Phase, penalty }
import ./breaks { StudyBreak, TakenPage }
import ./guide { Creature, Guest, Guide, Trait, agree_but_for_guest, creature_count }
import ./pages { Deal, Notes, Page }
import ./seats { Seat }
import ./view { View }

// Everyone opens two rounds.
pub const round_count = 6

pub type Show {
  pub readonly guide: Guide,
  pub readonly board: Board,
  pub readonly has_breaks: Bool,
  first_deal: Deal,
  mystery: Creature,
  rng: random.Rng,
}
  // The host never lies, in a clue or in calling an answer wrong.
  claim every event in @board.events { is_true(event, @guide, @mystery) }
  claim if @board.phase is :won(buzz) { buzz.guess == @mystery }
  claim not @board.earlier_answers.has(@mystery)
  // Only a buzz can move a score.
  claim every method except [settle] { @board.scores == old @board.scores }
  // The buzzers only open on clues one to six, which keeps the prize between 5 and 10.
  claim if @board.phase is :picking { @board.clue_count() < 6 }
  claim if @board.phase is :buzzing { 1 <= @board.clue_count() <= 6 }
  // The guide lasts the whole show, and the mystery creature a whole round, with its break.
  claim every method { @guide == old @guide and @has_breaks == old @has_breaks }
  claim every method except [start_next_round] { @mystery == old @mystery and @rng == old @rng }
  // Pages change only by a turn in a break, which only comes before a round's first clue.
  claim every method except [study] { @board.deal == old @board.deal }
  claim if @board.phase is :studying(_) { @has_breaks and @board.events.is_empty() }
  claim every method except [start_next_round, study] {
    if @board.phase is :studying(_) { @board.phase == old @board.phase }
  }
  // The first pages are remembered, and without breaks they last the whole show.
  claim every method { @first_deal == old @first_deal }
  claim @has_breaks or @board.deal == @first_deal

spec fn is_true(event: Event, guide: Guide, mystery: Creature) -> Bool {
  match event {
    :clue(clue) => clue.value == guide.value(mystery, clue.trait)
    :miss(buzz) => buzz.guess != mystery
  }
}

spec fn is_anyone_in(board: Board) -> Bool {
  not (board.is_out(:you) and board.is_out(:juno) and board.is_out(:otto))
}

spec fn next_still_in(board: Board) -> Seat {
  next = board.picker.next()
  if not board.is_out(next) { return next }
  if not board.is_out(next.next()) { next.next() } else { board.picker }
}

pub fn Show.new(seed: Int, has_breaks: Bool = false, guest: Guest? = none) -> Show {
  claim if guest is none { succeeds }
  claim if succeeds and guest is some(given) { result.guide.has_guest(given) }
  claim if succeeds {
    result.has_breaks == has_breaks and result.first_deal == result.board.deal
  }

  claim if succeeds {
    result.board
      == Board { deal: result.board.deal, opener: result.board.opener, picker: result.board.opener }
  }

  // The creature that a guest replaces is still drawn, so that all the later draws are the same.
  var rng = random.new(seed)
  var guide = Guide.generate(edit rng)
  if guest is some(given) { guide.admit(given) }
  deal = Deal.shuffle(edit rng)
  opener = Seat.all[rng.below(Seat.all.size)]
  mystery = choose_mystery([], edit rng)
  Show {
    guide,
    board: Board { deal, opener, picker: opener },
    has_breaks,
    first_deal: deal,
    mystery,
    rng,
  }
}

// A show starts the same with a guest as without, down to the generator of its later mysteries.
pub proof fn a_guest_changes_nothing_else(seed: Int, has_breaks: Bool, guest: Guest) {
  claim if Show.new(seed, has_breaks, guest) succeeds {
    plain = Show.new(seed, has_breaks)
    hosted = Show.new(seed, has_breaks, guest)
    agree_but_for_guest(hosted.guide, plain.guide)
      and hosted.board == plain.board
      and hosted.mystery == plain.mystery
      and identical(hosted.rng, plain.rng)
  }
}

fn choose_mystery(earlier_answers: [Creature], edit rng: random.Rng) -> Creature {
  claim not earlier_answers.has(result)

  loop {
    creature = rng.below(creature_count)
    if not earlier_answers.has(creature) { return creature }
  }
}

pub fn Show.view(self, seat: Seat) -> View {
  claim result.seat == seat and result.board == @board

  // Nobody's pages ever cross off the mystery creature.
  claim result.is_suspect(@mystery)

  View { seat, notes: Notes.from_pages(@guide, @board.deal, seat), board: @board }
}

// Returns the view that this contestant would have now, if there had been no study breaks.
pub fn Show.view_from_first_pages(self, seat: Seat) -> View {
  claim result.notes == Notes.from_pages(@guide, @first_deal, seat)
  claim result.seat == seat and result.board == Board { ..@board, deal: @first_deal }
  claim result.is_suspect(@mystery)

  board = Board { ..@board, deal: @first_deal }
  View { seat, notes: Notes.from_pages(@guide, board.deal, seat), board }
}

// Two shows look the same to a contestant if they agree on the public events and on that
// contestant's pages, whatever their mystery creatures and their other pages are. What's public is
// spelled out, so that a secret can't be added to the board unnoticed.
pub proof fn a_view_has_no_secrets(a: Show, b: Show, seat: Seat) {
  require a.board.deal == b.board.deal and a.board.scores == b.board.scores
  require a.board.opener == b.board.opener and a.board.picker == b.board.picker
  require a.board.phase == b.board.phase and a.board.events == b.board.events
  require a.board.earlier_answers == b.board.earlier_answers
  require every creature: Creature, trait: Trait {
    if a.board.deal.has_studied(seat, creature, trait) {
      a.guide.value(creature, trait) == b.guide.value(creature, trait)
    }
  }

  claim a.view(seat) == b.view(seat)
}

// Gives the clue that the picker asked for, and opens the buzzers.
pub fn Show.reveal(edit self, trait: Trait) -> Clue {
  require @board.phase is :picking and @board.revealed(trait) is none
  claim result.trait == trait and result.value == @guide.value(@mystery, trait)
  claim result.picker == old @board.picker
  claim @board.events == old @board.events + [:clue(result)]
  claim @board == Board { ..old @board, phase: :buzzing, events: @board.events }

  clue = Clue { picker: @board.picker, trait, value: @guide.value(@mystery, trait) }
  @board.events.push(:clue(clue))
  @board.phase = :buzzing
  clue
}

pub type Verdict = silence | right(Buzz) | wrong(Buzz)

// Judges the first of the buzzes that were made at once. After a wrong answer the buzzers open
// again on the same clue, so that the others can think again.
pub fn Show.settle(edit self, guesses: Guesses) -> Verdict {
  require @board.phase is :buzzing
  claim match (old @board).first_buzz(guesses) {
    none => result is :silence
    some(buzz) => result == if buzz.guess == @mystery { :right(buzz) } else { :wrong(buzz) }
  }

  claim every seat: Seat {
    @board.score(seat) - (old @board).score(seat) == match result {
      :right(buzz) if buzz.seat == seat => 11 - (old @board).clue_count()
      :wrong(buzz) if buzz.seat == seat => -5
      else => 0
    }
  }

  // Nobody is robbed: it takes naming a wrong creature to lose points, and the right one pays.
  claim every seat: Seat {
    if @board.score(seat) < (old @board).score(seat) {
      guesses[Int(seat)] is some(guess) and guess != @mystery
    }
  }

  claim if result is :right(buzz) {
    5 <= @board.score(buzz.seat) - (old @board).score(buzz.seat) <= 10
  }

  // Only the answer that was heard goes on the board, so a buzz that loses to the order tells the
  // rivals nothing.
  claim @board.events
    == if result is :wrong(buzz) { old @board.events + [:miss(buzz)] } else { old @board.events }
  claim @board.opener == old @board.opener and @board.earlier_answers == old @board.earlier_answers
  claim match result {
    :right(buzz) => @board.phase == :won(buzz)
    :wrong(_) => @board.phase == if is_anyone_in(@board) { :buzzing } else { :unclaimed }
    :silence => @board.phase
      == if is_anyone_in(@board) and @board.clue_count() < 6 { :picking } else { :unclaimed }
  }

  // The order rotates, since each new clue is picked by the next contestant who is still in.
  claim @board.picker
    == if @board.phase is :picking { next_still_in(old @board) } else { old @board.picker }

  buzz = @board.first_buzz(guesses) else {
    if @board.has_clues_left() and @board.next_picker() is some(picker) {
      @board.picker = picker
      @board.phase = :picking
    } else {
      @board.phase = :unclaimed
    }

    return :silence
  }

  if buzz.guess == @mystery {
    @board.scores[Int(buzz.seat)] += @board.prize()
    @board.phase = :won(buzz)
    return :right(buzz)
  }

  @board.scores[Int(buzz.seat)] -= penalty
  @board.events.push(:miss(buzz))
  if @board.order().is_empty() { @board.phase = :unclaimed }
  :wrong(buzz)
}

// The mystery creature can't be read until the round is over.
pub fn Show.answer(self) -> Creature {
  require @board.is_over()
  claim result == @mystery

  @mystery
}

pub fn Show.has_rounds_left(self) -> Bool { @board.round_number() < round_count }

pub fn Show.start_next_round(edit self) {
  require @board.is_over() and @has_rounds_left()
  claim @board.earlier_answers == old @board.earlier_answers + [old @mystery]
  claim @board.events.is_empty()
  claim if @has_breaks {
    @board.phase is :studying(study_break)
      and study_break.turns == breaks.turns_after(old @board)
      and study_break.taken.is_empty()
  } else {
    @board.phase is :picking
  }

  claim @board.opener == (old @board.opener).next() and @board.picker == @board.opener

  phase: Phase = if @has_breaks {
    :studying(StudyBreak { turns: breaks.turns_after(@board) })
  } else {
    :picking
  }

  opener = @board.opener.next()
  earlier_answers = @board.earlier_answers + [@mystery]
  @mystery = choose_mystery(earlier_answers, edit @rng)
  @board = Board { ..@board, opener, picker: opener, phase, events: [], earlier_answers }
}

// Returns the break that's under way.
pub fn Show.study_break(self) -> StudyBreak {
  :studying(study_break) = @board.phase else panic("no break is under way")
  study_break
}

// Takes the present turn of a break. The page is none just when there's none left to take.
pub fn Show.study(edit self, page: Page?) {
  proved require @board.phase is :studying(study_break) and match page {
    some(chosen) => breaks.is_open(study_break, @board.deal, chosen)
    none => every other: Page { not breaks.is_open(study_break, @board.deal, other) }
  }

  spec before = (old self).study_break()

  // The student gains that page, and nobody gains or loses any other.
  claim every seat: Seat, other: Page {
    @board.deal.holds(seat, other)
      == ((old @board.deal).holds(seat, other) or (seat == before.turns[0] and page == other))
  }

  // The turn is used up, and its page is remembered until the break is over.
  claim match @board.phase {
    :studying(after) => after.turns == before.turns[1..]
      and after.taken == match page {
        some(chosen) => before.taken + [TakenPage { seat: before.turns[0], page: chosen }]
        none => before.taken
      }
    :picking => before.turns.size == 1
    :buzzing | :won(_) | :unclaimed => false
  }

  claim @board == Board { ..old @board, deal: @board.deal, phase: @board.phase }

  var study_break = @study_break()
  if page is some(chosen) {
    @board.deal.add(study_break.student(), chosen)
    study_break.taken.push(TakenPage { seat: study_break.student(), page: chosen })
  }

  @board.phase = if study_break.turns.size == 1 {
    :picking
  } else {
    :studying(StudyBreak { ..study_break, turns: study_break.turns[1..] })
  }
}
