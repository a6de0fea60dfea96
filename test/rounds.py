"""Reads a round from a transcript, and works out what everyone could have known in it.

This is a slow, plain model of the game's rules. It goes only by what the player is shown.
"""
import math
import re
from collections import namedtuple

TRAITS = ["Coat", "Diet", "Voice", "Tail", "Lair", "Gait"]
SEATS = ["You", "Juno", "Otto"]
CHAPTERS = ["Marsh", "Woods", "Peaks"]
ROW = re.compile(r"^  (?:Marsh|Woods|Peaks)? +\d+  (\w+) +(.*)$", re.M)
ANSWER = re.compile(r'(\w+) says? "(\w+)!"')

Clue = namedtuple("Clue", "picker trait word")
Miss = namedtuple("Miss", "seat name")


def cells(row):
    return re.split("  +", row.strip())


def does(seat, verb):
    return f"{seat} {verb}" if seat == "You" else f"{seat} {verb}s"


def mention(seat):
    return "you" if seat == "You" else seat


def percent(chance):
    return f"{max(math.floor(chance * 100 + 0.5), 1)}%"


def clue_count(events):
    return sum(isinstance(event, Clue) for event in events)


def read_pages(transcript):
    """Returns each contestant's first pages, as a set of (trait, chapter)."""
    held = {seat: set() for seat in SEATS}
    for row in transcript.split("Pages on")[1].splitlines()[1:7]:
        trait, *holdings = cells(row)
        for seat, cell in zip(SEATS, holdings):
            held[seat] |= {(trait, chapter) for chapter in CHAPTERS
                           if cell == "all" or chapter in cell}
    return held


def notes_from(held, guide):
    """Returns what each contestant studied, as notes[seat][creature][trait]."""
    return {seat: {name: {trait: word for trait, word in zip(TRAITS, guide[name])
                          if (trait, CHAPTERS[at // 5]) in held[seat]}
                   for at, name in enumerate(guide)}
            for seat in SEATS}


def seats_in(text):
    return re.findall("|".join(SEATS), text.title())


class BuzzerTurn:
    """One opening of the buzzers, from the announced order to the host's verdict."""

    def __init__(self, text, events):
        self.text, self.events = text, events
        self.picker = [event.picker for event in events if isinstance(event, Clue)][-1]
        self.order = seats_in(text.splitlines()[0])
        self.typed = re.findall(r"^>(.*)", text, re.M)
        self.buzzers = seats_in("".join(re.findall("BZZT!.*", text)))
        answer = ANSWER.search(text)
        self.answerer, self.guess = answer.groups() if answer else (None, None)


class Round:
    def __init__(self, text, guide, notes, earlier_answers):
        self.guide, self.notes, self.earlier_answers = guide, notes, earlier_answers
        self.play, self.recap = text.split("Recap:")
        self.answer = re.search(r"It was the (\w+)\.", self.play)[1]
        self.events = self.events_before(len(self.play))
        turns = re.finditer(r"Buzzer order: .*?(Nobody buzzes|Right!|Wrong!)[^\n]*",
                            self.play, re.S)
        self.turns = [BuzzerTurn(turn[0], self.events_before(turn.start())) for turn in turns]
        winning = re.search(rf'(\w+) says? "{self.answer}!"', self.play)
        self.winner = winning and winning[1]

    def events_before(self, position):
        """Returns the clues and wrong answers that were printed above this place in the round."""
        events = []
        for line in self.play[:position].splitlines():
            if clue := re.match(r'Clue \d, .* (\w+) picks? (\w+): ".* (\w+)\."', line):
                events.append(Clue(*clue.groups()))
            elif (buzz := ANSWER.search(line)) and buzz[2] != self.answer:
                events.append(Miss(*buzz.groups()))
        return events

    def odds(self, seat, events):
        """Returns each suspect's chance. Every clue that a page confirms triples its weight."""
        clues = [event for event in events if isinstance(event, Clue)]
        crossed_off = self.earlier_answers + [e.name for e in events if isinstance(e, Miss)]
        weights = {}
        for name, studied in self.notes[seat].items():
            matches = [studied[clue.trait] == clue.word for clue in clues if clue.trait in studied]
            if name not in crossed_off and all(matches) and not self.is_double(seat, name, clues):
                weights[name] = 3 ** len(matches)
        return {name: weight / sum(weights.values()) for name, weight in weights.items()}

    def is_double(self, seat, name, clues):
        """The clues fill all its dots, and make it just like another that was studied in full."""
        notes = self.notes[seat]
        filled = {clue.trait: clue.word for clue in clues} | notes[name]
        return len(filled) == 6 and any(notes[other] == filled for other in notes if other != name)

    def is_sure(self, seat, events):
        return list(self.odds(seat, events)) == [self.answer]

    def moments(self):
        """Returns the events so far, at the start and after each one."""
        return [self.events[:count] for count in range(len(self.events) + 1)]
