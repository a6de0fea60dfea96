// The look back at the end of each round.
import ./guide { Creature, Trait }
import ./hindsight
import ./narration
import ./rivals
import ./screens
import ./seats { Seat }
import ./show { Show }
import ./view { View }

pub fn describe(show: Show) -> Text {
  views = Seat.all.map(seat => show.view(seat))
  lines = views.flat_map(view => when_known(show, view)) + gambles(show)
  heading = "Recap: everyone's number of suspects, and their odds on the right one."
  [heading, timeline(show, views), lines.join("\n")].join("\n\n")
}

fn timeline(show: Show, views: [View]) -> Text {
  var rows: List<List<Text>> = [["", ""] + Seat.all.map(seat => copy seat.title)]
  for moment in 0..=show.board.events.size {
    then = views.map(view => hindsight.rewind(view, moment))
    label: List<Text> = match then[0].board.events.last() {
      none => ["Start", ""]
      some(:clue(clue)) => [
        "Clue {then[0].board.clue_count()}",
        "{narration.does(clue.picker, "pick")} {clue.trait.title}: {clue.trait.word(clue.value)}",
      ]
      some(:miss(buzz)) => [
        "Wrong",
        "{narration.does(buzz.seat, "say")} {show.guide.names[buzz.guess]}",
      ]
    }

    rows.push(label + then.map(view => standing(view, show.answer())))
  }

  screens.format_table(rows, [:left, :left, :right, :right, :right])
}

fn standing(view: View, answer: Creature) -> Text {
  leads = view.leads()
  lead = leads.first_where(each => each.creature == answer)
    else panic("the mystery creature is always a suspect")
  "{leads.size} {"({screens.percent(lead.chance)})".pad_start(6)}"
}

fn when_known(show: Show, view: View) -> List<Text> {
  who = view.seat.title
  moment =
    hindsight.first_certain_moment(view) else return ["{who} {what_was_missing(show, view)}."]
  then = hindsight.rewind(view, moment).board
  when = match then.events.last() {
    some(:clue(_)) => "at clue {then.clue_count()}"
    some(:miss(buzz)) => "once {show.guide.names[buzz.guess]} was ruled out"
    none => panic("every round starts with at least ten suspects")
  }

  outcome = if show.board.phase is :won(buzz) and buzz.seat == view.seat {
    "and won the round"
  } else if then.is_out(view.seat) {
    if view.seat is :you { "but were already out" } else { "but was already out" }
  } else {
    "but missed out"
  }

  var lines: List<Text> = ["{who} could have known {when}, {outcome}."]
  if without_breaks(show, view.seat, moment) is some(line) { lines.push(line) }
  lines
}

// Returns none if this contestant's first pages would have made them sure at that moment too.
fn without_breaks(show: Show, seat: Seat, moment: Size) -> Text? {
  suspects = hindsight.rewind(show.view_from_first_pages(seat), moment).suspects()
  if suspects.size == 1 { return none }
  who = narration.mention(seat)
  "Without the study breaks, {who} would still have had {suspects.size} suspects."
}

fn what_was_missing(show: Show, view: View) -> Text {
  traits = hindsight.missing_clues(view, show.guide, show.answer())
    else return "could never have been sure, even with all six clues"
  titles = narration.listed(traits.map(trait => copy trait.title), "and")
  "needed {traits.size.with_noun("more clue", "more clues")} to be sure: {titles}"
}

// Nobody who holds all six of the answer's traits is told that they could never have been sure.
pub proof fn a_whole_entry_is_enough(show: Show, seat: Seat) {
  require show.board.is_over()
  require every trait: Trait { show.board.deal.has_studied(seat, show.answer(), trait) }

  claim hindsight.missing_clues(show.view(seat), show.guide, show.answer()) is not none

  hindsight.all_clues_settle_a_whole_entry(show.view(seat), show.guide, show.answer())
}

// Shows the thinking behind each answer that a rival gave without being sure.
fn gambles(show: Show) -> List<Text> {
  var answered = List<(Seat, Size)>()
  for moment, event in show.board.events {
    if event is :miss(buzz) { answered.push((buzz.seat, moment)) }
  }

  if show.board.phase is :won(buzz) { answered.push((buzz.seat, show.board.events.size)) }

  answered.filter_map(((seat, moment)) => {
    then = hindsight.rewind(show.view(seat), moment)
    if seat is :you or then.suspects().size == 1 { return none }
    dilemma = rivals.weigh(then)
    "{seat.title} gambled at {screens.percent(dilemma.lead.chance)}, rating a buzz at "
      + "{dilemma.if_buzzing.to_fixed(1)} points and a wait at {dilemma.if_waiting.to_fixed(1)}."
  })
}
