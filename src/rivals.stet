// How the computer contestants pick clues, decide to buzz and choose pages. They're given at most a
// View, so they have to estimate what the others know from who holds which pages.
import ./board { Board, Clue, penalty }
import ./breaks { StudyBreak }
import ./guide { Creature, Trait, Value, creature_count, value_count }
import ./pages { Page }
import ./seats { Seat }
import ./view { Lead, View }

// How many clues ahead a rival thinks.
const foresight = 3

// What a point that may come later is worth, beside one now. Juno is jumpy, and Otto is careful.
table patience(seat: Seat) -> F64 {
  :juno => 0.7
  :otto => 1.25
  :you  => 1.0
}

// The points that a contestant expects from each choice, if nobody earlier in the order buzzes.
pub data Dilemma { lead: Lead, if_buzzing: F64, if_waiting: F64 }

// Returns the figures that a rival decides by, with their patience counted in the worth of a wait.
pub fn weigh(view: View) -> Dilemma uses nothing {
  expected = weigh_ahead(view, foresight)
  Dilemma { ..expected, if_waiting: expected.if_waiting * patience(view.seat) }
}

// Returns the creature to name, or none to wait.
pub fn guess(view: View) -> Creature? uses nothing {
  // Short of being sure, a rival goes by the two figures that `weigh` reports, and nothing else.
  claim if view.suspects().size != 1 {
    (result is none) == (weigh(view).if_buzzing <= weigh(view).if_waiting)
  }

  // However patient they are, there's nothing to wait for once they're sure.
  if view.suspects() is [only] { return only }

  dilemma = weigh(view)
  if dilemma.if_buzzing <= dilemma.if_waiting { return none }
  dilemma.lead.creature
}

// Returns the clue that's expected to win this contestant the most, which is one that tells them
// much and the others little.
pub fn pick(view: View) -> Trait uses nothing {
  deal = view.board.deal

  // Late in a round several clues can look worthless, and then the best-studied one is picked.
  view.board.hidden_traits().max_by(trait => {
    (worth_of_clue(view, view.seat, trait, foresight), deal.page_count(view.seat, trait))
  }) else panic("nobody is asked to pick when no clues are left")
}

// Returns the page to take in the present turn, or none if there's none to take. A contestant
// buzzes first on the clues of the one before them, so they study what that one is likely to pick.
pub fn choose_page(board: Board, study_break: StudyBreak) -> Page? uses nothing {
  claim match result {
    some(chosen) => breaks.is_open(study_break, board.deal, chosen) and every other: Page {
      if other != chosen and breaks.is_open(study_break, board.deal, other) {
        is_preferred(board, study_break.turns[0], chosen, other)
      }
    }
    none => every page: Page { not breaks.is_open(study_break, board.deal, page) }
  }

  previous = study_break.student().previous()
  study_break.open_pages(board.deal).min_by(page => {
    held = board.deal.page_count(previous, page.trait)
    (-held, -board.creatures_left(page.chapter), Int(page.trait), Int(page.chapter))
  })
}

spec fn is_preferred(board: Board, seat: Seat, a: Page, b: Page) -> Bool {
  previous: Seat = match seat {
    :you => :otto
    :juno => :you
    :otto => :juno
  }

  held_a = board.deal.page_count(previous, a.trait)
  held_b = board.deal.page_count(previous, b.trait)
  if held_a != held_b { return held_a > held_b }
  left_a = board.creatures_left(a.chapter)
  left_b = board.creatures_left(b.chapter)
  if left_a != left_b { return left_a > left_b }
  if a.trait != b.trait { Int(a.trait) < Int(b.trait) } else { Int(a.chapter) < Int(b.chapter) }
}

fn weigh_ahead(view: View, depth: Int) -> Dilemma {
  lead = view.best_lead()
  if_buzzing = lead.chance * F64(view.board.prize()) - (1.0 - lead.chance) * F64(penalty)
  order = view.board.order()
  safety = chance_none_wins(view, order[place_in(order, view.seat) + 1..])
  Dilemma { lead, if_buzzing, if_waiting: safety * worth_of_next_clue(view, depth) }
}

fn place_in(order: [Seat], seat: Seat) -> Int {
  order.find(seat) else panic("a contestant who is out has nothing to decide")
}

fn worth_of_next_clue(view: View, depth: Int) -> F64 {
  if depth == 0 or not view.board.has_clues_left() { return 0.0 }

  picker = view.board.next_picker() else panic("this contestant is still in")
  hidden = view.board.hidden_traits()
  if picker == view.seat {
    var best = 0.0
    for trait in hidden { best = max(best, worth_of_clue(view, picker, trait, depth)) }
    return best
  }

  // An opponent is expected to pick one of the traits that they've studied best.
  deal = view.board.deal
  likely = hidden.filter(trait => {
    hidden.all(other => deal.page_count(picker, other) <= deal.page_count(picker, trait))
  })

  likely.sum(trait => worth_of_clue(view, picker, trait, depth)) / F64(likely.size)
}

// Returns the points to expect from the round if this trait comes next, over all that the host
// might say about it.
fn worth_of_clue(view: View, picker: Seat, trait: Trait, depth: Int) -> F64 {
  leads = view.leads()
  var worth = 0.0
  for value in 0..value_count {
    chance = leads.sum(lead => lead.chance * chance_of_value(view, lead.creature, trait, value))
    if chance == 0.0 { continue }

    var imagined = view
    imagined.board.picker = picker
    imagined.board.events.push(:clue(Clue { picker, trait, value }))

    // The host can't say this if every suspect that it fits would then be another's double.
    if not leads.any(lead => imagined.is_suspect(lead.creature)) { continue }

    order = imagined.board.order()
    safety = chance_none_wins(imagined, order[..place_in(order, view.seat)])
    dilemma = weigh_ahead(imagined, depth - 1)
    worth += chance * safety * max(dilemma.if_buzzing, dilemma.if_waiting)
  }

  worth
}

fn chance_none_wins(view: View, opponents: [Seat]) -> F64 {
  var chance = 1.0
  for opponent in opponents { chance *= 1.0 - danger_from(view, opponent) }
  chance
}

// How often an opponent who is down to two suspects gambles, and gambles right.
const lucky_gamble = 0.4

// Returns the chance that this opponent is ready to name the mystery creature.
fn danger_from(view: View, opponent: Seat) -> F64 {
  doubts = List.filled_by(creature_count, creature => chance_suspected(view, opponent, creature))
  view.leads().sum(lead => {
    // These are the chances that no other creature, and just one other, is still their suspect.
    var no_other = 1.0, one_other = 0.0
    for creature, doubt in doubts {
      if creature == lead.creature { continue }
      one_other = one_other * (1.0 - doubt) + no_other * doubt
      no_other *= 1.0 - doubt
    }

    lead.chance * (no_other + lucky_gamble * one_other)
  })
}

// Returns the chance that this opponent hasn't crossed the creature off.
fn chance_suspected(view: View, opponent: Seat, creature: Creature) -> F64 {
  if view.board.earlier_answers.has(creature) { return 0.0 }

  var chance = 1.0
  for event in view.board.events {
    match event {
      :miss(buzz) => if buzz.guess == creature { return 0.0 }
      :clue(clue) => if view.board.deal.has_studied(opponent, creature, clue.trait) {
        chance *= chance_of_value(view, creature, clue.trait, clue.value)
      }
    }
  }

  chance
}

fn chance_of_value(view: View, creature: Creature, trait: Trait, value: Value) -> F64 {
  match view.notes.value(creature, trait) {
    some(known) => if known == value { 1.0 } else { 0.0 }
    none => 1.0 / F64(value_count)
  }
}
