import ./playouts { play_by_plan, play_in_silence }

const silence: Guesses = [none, none, none]

// Returns a show in which you have just picked the first clue, so the order is Juno, Otto, you.
fn after_first_clue() -> Show {
  var show = Show.new(1)
  show.board.opener = :you
  show.board.picker = :you
  _ = show.reveal(:coat)
  show
}

fn Show.decoy(self) -> Creature { (@mystery + 1) % creature_count }

test "a right answer wins the prize and ends the round" {
  var show = after_first_clue()
  expect show.settle([show.mystery, none, none]) is :right(_)
  expect show.board.scores == [10, 0, 0] and show.board.is_over()
}

test "when all three buzz at once, only the first in the order answers" {
  var show = after_first_clue()
  expect show.board.order() == [:juno, :otto, :you]
  expect show.settle([show.decoy(), show.mystery, show.mystery]) is :right(_)
  expect show.board.scores == [0, 10, 0]
}

test "the order rotates with each clue, and the prize shrinks" {
  var show = after_first_clue()
  expect show.settle(silence) is :silence
  expect show.reveal(:diet).picker == :juno
  expect show.board.order() == [:otto, :you, :juno]
  _ = show.settle([show.mystery, show.mystery, none])
  expect show.board.scores == [9, 0, 0]
}

test "a wrong answer costs the penalty, and the others may buzz on the same clue" {
  var show = after_first_clue()
  expect show.settle([show.mystery, show.decoy(), none]) is :wrong(_)
  expect show.board.scores == [0, -5, 0] and show.board.order() == [:otto, :you]
  _ = show.settle([show.mystery, show.mystery, none])
  expect show.board.scores == [10, -5, 0]
}

test "the pick skips a contestant who is out" {
  var show = after_first_clue()
  _ = show.settle([none, show.decoy(), none])
  _ = show.settle(silence)
  expect show.board.picker == :otto
  _ = show.reveal(:diet)
  expect show.board.order() == [:you, :otto]
}

test "the round ends when everyone is out" {
  var show = after_first_clue()
  for _ in 0..3 { _ = show.settle([show.decoy(); 3]) }
  expect show.board.phase is :unclaimed and show.board.scores == [-5, -5, -5]
}

test "rounds with no buzz use every clue, and pass on the opening pick" (seed: Int) {
  var show = Show.new(seed), answers = Set<Creature>(), openers = List<Seat>()
  loop {
    openers.push(show.board.picker)
    for trait in Trait.all {
      expect show.reveal(trait).value == show.guide.value(show.mystery, trait)
      _ = show.settle(silence)
    }

    expect show.board.phase is :unclaimed
    answers.add(show.answer())
    if not show.has_rounds_left() { break }
    show.start_next_round()
  }

  expect answers.size == 6 and show.board.scores == [0, 0, 0]
  expect Seat.all.all(seat => openers.count(opener => opener == seat) == 2)
}

fn pages_of(deal: Deal, seat: Seat) -> List<Page> {
  pages.all_pages().filter(page => deal.holds(seat, page))
}

// What everyone does in a round, and which of the open pages they take in the break after it.
data RoundPlan { buzzes: List<Guesses>, winner: Seat?, choices: [u8; 4] }

fn Show.play_until_break(edit self, plan: RoundPlan) {
  var winning: Guesses = silence
  if plan.winner is some(seat) { winning[Int(seat)] = @mystery }
  _ = play_by_plan(edit self, plan.buzzes + [winning])
}

fn Show.finish_break(edit self, plan: RoundPlan) {
  var turn = 0
  while @board.phase is :studying(study_break) {
    open = study_break.open_pages(@board.deal)
    @study(if open.is_empty() { none } else { open[plan.choices[turn] % open.size] })
    turn += 1
  }
}

test "a break only adds pages, to those who are due them, and never one page twice" (
  seed: Int,
  plans: [RoundPlan; 5],
) {
  var show = Show.new(seed, has_breaks: true)
  for plan in plans {
    deal = show.board.deal
    show.play_until_break(plan)
    ended = show.board
    show.start_next_round()
    expect show.board.deal == deal
    show.finish_break(plan)

    var gained = List<Page>()
    for seat in Seat.all {
      before = pages_of(deal, seat)
      after = pages_of(show.board.deal, seat)
      expect before.all(page => after.has(page))
      gained.append(after.filter(page => not before.has(page)))

      has_won = ended.phase is :won(buzz) and buzz.seat == seat
      is_last = ended.scores.count(score => score <= ended.score(seat)) == 1
      due = if has_won { 0 } else if is_last { 2 } else { 1 }
      expect after.size - before.size <= due

      // With four or more pages to go, there's always one open.
      if before.size <= 14 { expect after.size - before.size == due }
    }

    expect Set.of(gained).size == gained.size
  }
}

test "studying changes neither the guide, the first pages, the openers nor the mysteries" (
  seed: Int,
  plans: [RoundPlan; 5],
) {
  var plain = Show.new(seed), studied = Show.new(seed, has_breaks: true)
  expect studied.guide == plain.guide and studied.board == plain.board
  for plan in plans {
    play_in_silence(edit plain)
    plain.start_next_round()
    studied.play_until_break(plan)
    studied.start_next_round()
    studied.finish_break(plan)
    expect Seat.all.all(seat => studied.view_from_first_pages(seat).notes == plain.view(seat).notes)
    expect studied.mystery == plain.mystery and studied.board.picker == plain.board.picker
  }

  play_in_silence(edit studied)
  expect Seat.all.all(seat => studied.view(seat).is_suspect(plain.mystery))
}

test "a turn is lost if the only page that someone lacks has been taken in this break" {
  var show = Show.new(7, has_breaks: true)
  play_in_silence(edit show)
  show.start_next_round()
  expect show.study_break().turns == [:juno, :otto, :you]

  // Juno and Otto both lack this page, and Otto is given all the others.
  last = Page { trait: :voice, chapter: :peaks }
  for page in pages.all_pages() {
    if page != last { show.board.deal.add(:otto, page) }
  }

  expect show.study_break().refusal(show.board.deal, last) is none
  show.study(last)
  expect show.study_break().refusal(show.board.deal, last) == :taken_by(:juno)
  expect show.study_break().open_pages(show.board.deal).is_empty()
  show.study(none)

  // You hold it, which matters more than that Juno took it.
  expect show.study_break().student() == :you
  expect show.study_break().refusal(show.board.deal, last) == :held_already
}

test "a guest changes neither the first pages, the openers nor the mysteries" (
  seed: Int,
  has_breaks: Bool,
  guest: Guest,
) {
  var plain = Show.new(seed)
  var hosted = Show.new(seed, has_breaks, guest) catch guide.Clash(_) { return }
  expect hosted.board == plain.board
  loop {
    expect hosted.mystery == plain.mystery and hosted.board.picker == plain.board.picker
    if not plain.has_rounds_left() { break }
    play_in_silence(edit plain)
    plain.start_next_round()
    play_in_silence(edit hosted)
    hosted.start_next_round()
    hosted.finish_break(RoundPlan { buzzes: [], winner: none, choices: [0; 4] })
  }
}
