"""Works out from a transcript what everyone could have known, and holds each recap to that.

This is a slow, plain model of the rules in NOTES.md. It goes only by what the player is shown.
"""
import itertools
import math
import re
from collections import namedtuple

TRAITS = ["Coat", "Diet", "Voice", "Tail", "Lair", "Gait"]
SEATS = ["You", "Juno", "Otto"]
CHAPTERS = ["Marsh", "Woods", "Peaks"]

Clue = namedtuple("Clue", "picker trait word")
Miss = namedtuple("Miss", "seat name")


def cells(row):
    return re.split("  +", row.strip())


def does(seat, verb):
    return f"{seat} {verb}" if seat == "You" else f"{seat} {verb}s"


def mention(seat):
    return "you" if seat == "You" else seat


def percent(chance):
    return f"{max(math.floor(chance * 100 + 0.5), 1)}%"


def clue_count(events):
    return sum(isinstance(event, Clue) for event in events)


def read_pages(transcript):
    """Returns each contestant's first pages, as a set of (trait, chapter)."""
    held = {seat: set() for seat in SEATS}
    for row in transcript.split("Pages on")[1].splitlines()[1:7]:
        trait, *holdings = cells(row)
        for seat, cell in zip(SEATS, holdings):
            held[seat] |= {(trait, chapter) for chapter in CHAPTERS
                           if cell == "all" or chapter in cell}
    return held


def notes_from(held, guide):
    """Returns what each contestant studied, as notes[seat][creature][trait]."""
    return {seat: {name: {trait: word for trait, word in zip(TRAITS, guide[name])
                          if (trait, CHAPTERS[at // 5]) in held[seat]}
                   for at, name in enumerate(guide)}
            for seat in SEATS}


class Round:
    def __init__(self, text, guide, notes, earlier_answers):
        self.guide, self.notes, self.earlier_answers = guide, notes, earlier_answers
        self.play, self.recap = text.split("Recap:")
        self.answer = re.search(r"It was the (\w+)\.", self.play)[1]
        self.events = self.events_before(len(self.play))
        winning = re.search(rf'(\w+) says? "{self.answer}!"', self.play)
        self.winner = winning and winning[1]

    def events_before(self, position):
        """Returns the clues and wrong answers that were printed above this place in the round."""
        events = []
        for line in self.play[:position].splitlines():
            if clue := re.match(r'Clue \d, .* (\w+) picks? (\w+): ".* (\w+)\."', line):
                events.append(Clue(*clue.groups()))
            elif (buzz := re.search(r'(\w+) says? "(\w+)!"', line)) and buzz[2] != self.answer:
                events.append(Miss(*buzz.groups()))
        return events

    def odds(self, seat, events):
        """Returns each suspect's chance. Every clue that a page confirms triples its weight."""
        clues = [event for event in events if isinstance(event, Clue)]
        crossed_off = self.earlier_answers + [e.name for e in events if isinstance(e, Miss)]
        weights = {}
        for name, studied in self.notes[seat].items():
            matches = [studied[clue.trait] == clue.word for clue in clues if clue.trait in studied]
            if name not in crossed_off and all(matches) and not self.is_double(seat, name, clues):
                weights[name] = 3 ** len(matches)
        return {name: weight / sum(weights.values()) for name, weight in weights.items()}

    def is_double(self, seat, name, clues):
        """The clues fill all its dots, and make it just like another that was studied in full."""
        notes = self.notes[seat]
        filled = {clue.trait: clue.word for clue in clues} | notes[name]
        return len(filled) == 6 and any(notes[other] == filled for other in notes if other != name)

    def is_sure(self, seat, events):
        return list(self.odds(seat, events)) == [self.answer]

    def moments(self):
        """Returns the events so far, at the start and after each one."""
        return [self.events[:count] for count in range(len(self.events) + 1)]


def timeline_row(round_, events):
    if not events:
        row = "Start"
    elif isinstance(last := events[-1], Clue):
        row = f"Clue {clue_count(events)} {does(last.picker, 'pick')} {last.trait}: {last.word}"
    else:
        row = f"Wrong {does(last.seat, 'say')} {last.name}"
    for seat in SEATS:
        odds = round_.odds(seat, events)
        row += f" {len(odds)} ({percent(odds[round_.answer])})"
    return row


def true_verdicts(round_, seat):
    """Returns each sentence that the recap may say of this contestant. Sets of clues can tie."""
    for events in round_.moments():
        if round_.is_sure(seat, events):
            return [f"{seat} could have known {when(events)}, {outcome(round_, seat, events)}."]

    played = [event.trait for event in round_.events if isinstance(event, Clue)]
    unplayed = [Clue(seat, trait, word) for trait, word in zip(TRAITS, round_.guide[round_.answer])
                if trait not in played]
    for size in range(1, len(unplayed) + 1):
        enough = [[clue.trait for clue in clues] for clues in itertools.combinations(unplayed, size)
                  if round_.is_sure(seat, round_.events + list(clues))]
        if enough:
            needed = "1 more clue" if size == 1 else f"{size} more clues"
            return [f"{seat} needed {needed} to be sure: {listed(traits)}." for traits in enough]
    return [f"{seat} could never have been sure, even with all six clues."]


def without_breaks(round_, unstudied, seat):
    """Returns the lines that follow this contestant's verdict, of which there's one or none."""
    known = next((events for events in round_.moments() if round_.is_sure(seat, events)), None)
    if known is None or (count := len(unstudied.odds(seat, known))) == 1:
        return []
    return [f"Without the study breaks, {mention(seat)} would still have had {count} suspects."]


def listed(words):
    return " and ".join(", ".join(words).rsplit(", ", 1))


def when(events):
    if isinstance(events[-1], Miss):
        return f"once {events[-1].name} was ruled out"
    return f"at clue {clue_count(events)}"


def outcome(round_, seat, events):
    if round_.winner == seat:
        return "and won the round"
    if any(isinstance(event, Miss) and event.seat == seat for event in events):
        return "but were already out" if seat == "You" else "but was already out"
    return "but missed out"


def gambles(round_):
    """Returns who, on what and after which events, for each rival who answered while unsure."""
    answers = [(event.seat, event.name, round_.events[:at])
               for at, event in enumerate(round_.events) if isinstance(event, Miss)]
    if round_.winner:
        answers.append((round_.winner, round_.answer, round_.events))
    return [(seat, name, events) for seat, name, events in answers
            if seat != "You" and not round_.is_sure(seat, events)]


def check_gamble(line, round_, seat, name, events):
    chance = round_.odds(seat, events)[name]
    figures = re.fullmatch(rf"{seat} gambled at {percent(chance)}, "
                           r"rating a buzz at (\S+) points and a wait at (\S+)\.", line)
    assert figures, line
    buzz, wait = map(float, figures.groups())
    worth = chance * (11 - clue_count(events)) - (1 - chance) * 5
    assert abs(buzz - worth) < 0.0501, line  # The figure is rounded to one decimal place.
    assert 0 <= wait <= buzz, line


def check_recap(round_, unstudied):
    """`unstudied` is the same round, seen through everyone's first pages."""
    _, table, sentences = round_.recap.split("\n\n")[:3]
    rows = [" ".join(row.split()) for row in table.splitlines()]
    timeline = [timeline_row(round_, events) for events in round_.moments()]
    assert rows == [" ".join(SEATS)] + timeline, (table, timeline)

    lines, gambled = sentences.splitlines(), gambles(round_)
    for seat in SEATS:
        line = lines.pop(0)
        assert line in true_verdicts(round_, seat), (line, true_verdicts(round_, seat))
        for expected in without_breaks(round_, unstudied, seat):
            assert lines.pop(0) == expected, (sentences, expected)
    assert len(lines) == len(gambled), sentences
    for line, gamble in zip(lines, gambled):
        check_gamble(line, round_, *gamble)
