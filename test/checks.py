"""Checks a show's transcript against the whole guide, which is printed at its end."""
import re

from breaks import check_break, check_pages_tables
from recaps import check_recap
from rounds import (ROW, SEATS, TRAITS, Miss, Round, clue_count, does, notes_from, percent,
                    read_pages)

# The verbs that a contestant may have: the form for you or for several, and the form for one rival.
VERBS = {verb: verb + "s" for verb in "face leave lose pick say share win".split()}
VERBS |= {verb: verb for verb in "can't could gambled missed needed won would".split()}
VERBS |= {"were": "was", "have": "has", "study": "studies"}


def check_round(text, guide):
    answer = re.search(r"It was the (\w+)\.", text)[1]
    out, order, picker = set(), [], None
    for line in text.split("Recap:")[0].splitlines():
        if clue := re.match(r'Clue \d, .* (\w+) picks? (\w+): ".* (\w+)\."', line):
            assert guide[answer][TRAITS.index(clue[2])] == clue[3], line
            assert picker is None or clue[1] == order[0], line
            picker = clue[1]
        elif line.startswith("Buzzer order:"):
            order = re.findall("You|Juno|Otto", line.title())
            around = (SEATS * 2)[SEATS.index(picker) + 1:][:3]
            assert order == [seat for seat in around if seat not in out], line
        elif "at once" in line:
            buzzers = re.findall("You|Juno|Otto", line.title())
            first = min(buzzers, key=order.index)
            assert f"{line}\n{first} say" in text, line
        elif buzz := re.search(r'(\w+) says? "(\w+)!"', line):
            assert buzz[1] not in out, line
            verdict = "Right" if buzz[2] == answer else "Wrong"
            assert f"{line}\n{verdict}! {buzz[1]} " in text, line
            out.add(buzz[1])

    for suspects in re.findall(r"MYSTERY.*?\n\n", text, re.S):
        assert f" {answer} " in suspects, suspects


def check_your_screens(round_):
    """Your suspects and odds follow from your pages, and the host reads out the true entry."""
    for table in re.finditer(r"MYSTERY(.*)\n((?:.+\n)+)", round_.play):
        events = round_.events_before(table.start())
        said = {event.trait: event.word for event in events if not isinstance(event, Miss)}
        assert table[1].split() == [said.get(trait, "?").upper() for trait in TRAITS], table[0]
        shown = [(name, row.split()[-1]) for name, row in ROW.findall(table[2])]
        odds = round_.odds("You", events)
        assert shown == [(name, percent(odds[name])) for name in odds], table[0]

    entry = re.search(r"It was the .*\n(.*\n.*)", round_.play)[1]
    assert tuple(re.findall(r"(\w+)(?:,|\.| and)", entry)) == round_.guide[round_.answer], entry


def check_moves(round_):
    """What you typed is what's played. A rival buzzes when sure, and names their best suspect."""
    for typed, picked in re.findall(r">(\w+)\n\nClue .* You pick (\w+):", round_.play):
        assert typed == picked, (typed, picked)

    for turn in re.finditer(r"Buzzer order: (.*?)\n(.*?)(Nobody buzzes|Right!|Wrong!)",
                            round_.play, re.S):
        events = round_.events_before(turn.start())
        order = re.findall("You|Juno|Otto", turn[1].title())
        typed = re.findall(r"^>(.*)", turn[2], re.M)
        assert len(typed) == order.count("You"), turn[0]
        buzzers = re.findall("You|Juno|Otto", turn[2].partition("BZZT!")[2].title())
        assert ("You" in buzzers) == any(typed), turn[0]
        for seat in set(order) - {"You"}:
            assert seat in buzzers or not round_.is_sure(seat, events), turn[0]
        if buzz := re.search(r'(\w+) says? "(\w+)!"', turn[2]):
            odds = round_.odds(buzz[1], events)
            best = [name for name in odds if odds[name] == max(odds.values())]
            assert buzz[2] in (typed if buzz[1] == "You" else best), turn[0]


def check_scores(round_, scores):
    """Adds this round to the running scores, and compares what the host announced."""
    prizes = re.findall(r"^Clue (\d), for (\d+) points", round_.play, re.M)
    assert prizes == [(f"{at + 1}", f"{10 - at}") for at in range(clue_count(round_.events))]
    misses = [event.seat for event in round_.events if isinstance(event, Miss)]
    changes = [(seat, "lose", -5) for seat in misses]
    if round_.winner:
        changes.append((round_.winner, "win", 11 - len(prizes)))
    else:
        assert len(misses) == 3 or len(prizes) == 6, round_.play

    announced = re.findall(r"^(?:Right|Wrong)! (.*) points", round_.play, re.M)
    assert announced == [f"{does(seat, verb)} {abs(gain)}" for seat, verb, gain in changes]
    for seat, _, gain in changes:
        scores[seat] += gain
    line = ", ".join(f"{seat} {scores[seat]}" for seat in SEATS)
    assert re.findall(r"[Ss]cores: (.*)\.", round_.recap) == [line], (round_.recap, line)


def check_verbs(transcript):
    """Every verb agrees with its contestant, in the later clauses of a sentence too."""
    seat = "(?:You|Juno|Otto)"
    sentence = rf"({seat}(?:(?:,| and) {seat})*) ([a-z][^.!:\n]*)"
    for subject, rest in re.findall(sentence, transcript):
        if rest.startswith(("at once", "and you at once")):  # "It's Juno and Otto at once"
            continue
        forms = VERBS.values() if subject in ("Juno", "Otto") else VERBS.keys()
        for verb in re.findall(r"(?:^|, and |, but )([a-z']+)", rest):
            assert verb in forms, f"{subject} {rest}"


def check_your_pages(text, held, guide):
    """You're shown all of your own pages and no others, and just who holds which."""
    notes = notes_from(held, guide)["You"]
    for name, cells in ROW.findall(text):
        assert cells.split()[:6] == [notes[name].get(trait, ".") for trait in TRAITS], name
    check_pages_tables(text, held)


def check_show(transcript, has_breaks=False):
    """Returns what the seed alone decides: the guide, first pages, openers and answers."""
    check_verbs(transcript)
    played, ending = transcript.split("The host opens the whole guide")
    guide = {name: tuple(cells.split()) for name, cells in ROW.findall(ending)}
    assert len(guide) == len(set(guide.values())) == 15
    held = read_pages(played)
    first_notes = notes_from(held, guide)
    welcome, *texts = transcript.split("=== Round")
    check_your_pages(welcome, held, guide)

    rounds, scores = [], dict.fromkeys(SEATS, 0)
    for text in texts:
        text, *study_break = re.split("(?=Study break:)", text)
        check_your_pages(text.split("The host opens")[0], held, guide)
        check_round(text, guide)
        answers = [earlier.answer for earlier in rounds]
        round_ = Round(text, guide, notes_from(held, guide), answers)
        check_your_screens(round_)
        check_moves(round_)
        check_scores(round_, scores)
        check_recap(round_, unstudied=Round(text, guide, first_notes, answers))
        rounds.append(round_)
        assert len(study_break) == (has_breaks and len(rounds) < 6), study_break
        if study_break:
            check_break(study_break[0], round_, scores, held)

    assert len(rounds) == len({round_.answer for round_ in rounds}) == 6
    openers = [round_.events[0].picker for round_ in rounds]
    assert openers == (SEATS * 3)[SEATS.index(openers[0]):][:6], openers
    return guide, first_notes, openers, [round_.answer for round_ in rounds]
