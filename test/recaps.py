"""Works out what each recap should say, from the model in rounds.py, and holds it to that."""
import itertools
import re

from rounds import SEATS, TRAITS, Clue, Miss, clue_count, does, mention, percent


def timeline_row(round_, events):
    if not events:
        row = "Start"
    elif isinstance(last := events[-1], Clue):
        row = f"Clue {clue_count(events)} {does(last.picker, 'pick')} {last.trait}: {last.word}"
    else:
        row = f"Wrong {does(last.seat, 'say')} {last.name}"
    for seat in SEATS:
        odds = round_.odds(seat, events)
        row += f" {len(odds)} ({percent(odds[round_.answer])})"
    return row


def true_verdicts(round_, seat):
    """Returns each sentence that the recap may say of this contestant. Sets of clues can tie."""
    for events in round_.moments():
        if round_.is_sure(seat, events):
            return [f"{seat} could have known {when(events)}, {outcome(round_, seat, events)}."]

    played = [event.trait for event in round_.events if isinstance(event, Clue)]
    unplayed = [Clue(seat, trait, word) for trait, word in zip(TRAITS, round_.guide[round_.answer])
                if trait not in played]
    for size in range(1, len(unplayed) + 1):
        enough = [[clue.trait for clue in clues] for clues in itertools.combinations(unplayed, size)
                  if round_.is_sure(seat, round_.events + list(clues))]
        if enough:
            needed = "1 more clue" if size == 1 else f"{size} more clues"
            return [f"{seat} needed {needed} to be sure: {listed(traits)}." for traits in enough]
    return [f"{seat} could never have been sure, even with all six clues."]


def without_breaks(round_, unstudied, seat):
    """Returns the lines that follow this contestant's verdict, of which there's one or none."""
    known = next((events for events in round_.moments() if round_.is_sure(seat, events)), None)
    if known is None or (count := len(unstudied.odds(seat, known))) == 1:
        return []
    return [f"Without the study breaks, {mention(seat)} would still have had {count} suspects."]


def listed(words):
    return " and ".join(", ".join(words).rsplit(", ", 1))


def when(events):
    if isinstance(events[-1], Miss):
        return f"once {events[-1].name} was ruled out"
    return f"at clue {clue_count(events)}"


def outcome(round_, seat, events):
    if round_.winner == seat:
        return "and won the round"
    if any(isinstance(event, Miss) and event.seat == seat for event in events):
        return "but were already out" if seat == "You" else "but was already out"
    return "but missed out"


def gambles(round_):
    """Returns who, on what and after which events, for each rival who answered while unsure."""
    answers = [(event.seat, event.name, round_.events[:at])
               for at, event in enumerate(round_.events) if isinstance(event, Miss)]
    if round_.winner:
        answers.append((round_.winner, round_.answer, round_.events))
    return [(seat, name, events) for seat, name, events in answers
            if seat != "You" and not round_.is_sure(seat, events)]


def check_gamble(line, round_, seat, name, events):
    chance = round_.odds(seat, events)[name]
    figures = re.fullmatch(rf"{seat} gambled at {percent(chance)}, "
                           r"rating a buzz at (\S+) points and a wait at (\S+)\.", line)
    assert figures, line
    buzz, wait = map(float, figures.groups())
    worth = chance * (11 - clue_count(events)) - (1 - chance) * 5
    assert abs(buzz - worth) < 0.0501, line  # The figure is rounded to one decimal place.
    assert 0 <= wait <= buzz, line


def check_recap(round_, unstudied):
    """`unstudied` is the same round, seen through everyone's first pages."""
    _, table, sentences = round_.recap.split("\n\n")[:3]
    rows = [" ".join(row.split()) for row in table.splitlines()]
    timeline = [timeline_row(round_, events) for events in round_.moments()]
    assert rows == [" ".join(SEATS)] + timeline, (table, timeline)

    lines, gambled = sentences.splitlines(), gambles(round_)
    for seat in SEATS:
        line = lines.pop(0)
        assert line in true_verdicts(round_, seat), (line, true_verdicts(round_, seat))
        for expected in without_breaks(round_, unstudied, seat):
            assert lines.pop(0) == expected, (sentences, expected)
    assert len(lines) == len(gambled), sentences
    for line, gamble in zip(lines, gambled):
        check_gamble(line, round_, *gamble)
