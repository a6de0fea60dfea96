import ./board { Buzz }
import ./breaks { TakenPage }
import ./guide { Chapter, guest_creature }
import ./helpers { after_clues, beside_a_near_double }
import ./playouts { Player, mystery_of, play_with_rivals }
import ./show { Show }

test "a rival buzzes when sure, and never on a creature that's crossed off" (
  seed: Int,
  seat: Seat,
  first: Trait,
  rest: List<Trait>,
) {
  show = after_clues(seed, [first] + rest)
  view = show.view(seat)
  if view.suspects().size == 1 { expect guess(view) == mystery_of(show) }
  if guess(view) is some(creature) { expect view.is_suspect(creature) }
}

// Returns the same position with both opponents out, on a guess that tells this contestant nothing.
fn left_alone(take view: View) -> View {
  crossed_off = List.filled_by(creature_count, at => at).find_where(at => not view.is_suspect(at))
    else panic("nothing is crossed off")
  for seat in [view.seat.next(), view.seat.next().next()] {
    view.board.events.push(:miss(Buzz { seat, guess: crossed_off }))
  }

  view
}

test "at the same odds, a rival gambles more when others could get in first" {
  var in_company = 0, alone = 0
  for seed in 0..200 {
    show = after_clues(seed, Trait.all[..4])
    view = show.view(show.board.order()[0])
    if view.suspects().size == 1 { continue }

    expect weigh(view).if_buzzing == weigh(left_alone(view)).if_buzzing
    expect weigh(view).if_waiting <= weigh(left_alone(view)).if_waiting
    if guess(view) is not none { in_company += 1 }
    if guess(left_alone(view)) is not none { alone += 1 }
  }

  expect in_company > 2 * alone
}

test "a rival opens with a trait on which they're the expert" {
  var expert_picks = 0
  for seed in 0..50 {
    show = Show.new(seed)
    view = show.view(show.board.picker)
    if view.board.deal.page_count(view.seat, pick(view)) == 3 { expert_picks += 1 }
  }

  expect expert_picks >= 45
}

test "a rival sees more danger in an opponent who has studied the clues" {
  var view = after_clues(7, [:voice, :diet]).view(:juno)
  before = danger_from(view, :otto)
  for chapter in Chapter.all { view.board.deal.add(:otto, Page { trait: :diet, chapter }) }
  expect danger_from(view, :otto) > before
}

test "looking ahead, a clue that would cross off every suspect is worth nothing" {
  var view = beside_a_near_double(blanks: [:tail])
  view.board.earlier_answers = List.filled_by(guest_creature, creature => creature)
  view = left_alone(view)
  expect view.suspects() == [guest_creature]

  // A fork or a fan would win 10 points, and a spring would make the guest the Kipkin's double.
  expect worth_of_clue(view, :you, :tail, 1).to_fixed(2) == "6.67"
}

// In show 7 you're the expert on Voice and Lair, Juno on Coat and Diet, and Otto on Tail and Gait.
// Returns the pages that this contestant would take if they had every turn of a break.
fn pages_wanted(seat: Seat, take board: Board) -> List<Text> {
  var wanted = List<Text>()
  while choose_page(board, StudyBreak { turns: [seat] }) is some(page) {
    wanted.push("{page.trait.title} {page.chapter.title}")
    board.deal.add(seat, page)
  }

  wanted
}

test "a rival studies the best traits of the contestant before them, and then goes in order" {
  board = Show.new(7).board
  expect pages_wanted(:juno, board) == [
    "Voice Marsh", "Voice Woods", "Voice Peaks", "Lair Marsh", "Lair Woods", "Gait Marsh",
    "Gait Woods", "Gait Peaks", "Tail Peaks",
  ]

  expect pages_wanted(:otto, board)[..3] == ["Coat Marsh", "Coat Woods", "Diet Marsh"]
  expect pages_wanted(:you, board)[..4] == ["Tail Marsh", "Tail Woods", "Tail Peaks", "Gait Marsh"]
}

test "between equally good traits, the chapter with most creatures left comes first" {
  board = Board { ..Show.new(7).board, earlier_answers: [4, 0, 9] }
  expect Chapter.all.map(chapter => board.creatures_left(chapter)) == [3, 4, 5]
  expect pages_wanted(:juno, board)[..6]
    == ["Voice Peaks", "Voice Woods", "Lair Woods", "Voice Marsh", "Lair Marsh", "Gait Peaks"]
}

test "a rival counts a page that was just gained, and passes over one that was just taken" {
  var board = Show.new(7).board
  page = Page { trait: :coat, chapter: :marsh }
  board.deal.add(:you, page)
  study_break = StudyBreak { turns: [:otto], taken: [TakenPage { seat: :you, page }] }
  expect choose_page(board, study_break) == Page { trait: :coat, chapter: :woods }

  // With every page on Diet, Otto is as good at it as at Tail and Gait, and it comes earlier.
  for chapter in Chapter.all { board.deal.add(:otto, Page { trait: :diet, chapter }) }
  expect pages_wanted(:you, board)[0] == "Diet Peaks"
}

// Careless ways to play your seat. Each is like a rival but for one fault.
type Style = picks_blindly | waits_until_sure | buzzes_at_once

Style is Player {
  fn pick(edit self, view: View) -> Trait {
    if self is :picks_blindly { view.board.hidden_traits()[0] } else { pick(view) }
  }

  fn guess(edit self, view: View) -> Creature? {
    match self {
      :picks_blindly => guess(view)
      :waits_until_sure => if view.suspects() is [only] { only } else { none }
      :buzzes_at_once => view.best_lead().creature
    }
  }
}

fn play_show(seed: Int, take style: Style) -> Show {
  var show = Show.new(seed)
  loop {
    _ = play_with_rivals(edit show, edit style)
    if not show.has_rounds_left() { return show }
    show.start_next_round()
  }
}

test "over many shows, both rivals beat careless play" {
  set_time_limit(120s)
  style = each(Style.picks_blindly, Style.waits_until_sure, Style.buzzes_at_once)
  shows = List.filled_by(60, seed => play_show(seed, style))
  totals = Seat.all.map(seat => shows.sum(show => show.board.score(seat)))
  expect totals[0] < totals[1] and totals[0] < totals[2]
}
