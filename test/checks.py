"""Checks a show's transcript against the whole guide, which is printed at its end."""
import re

from breaks import check_break, check_pages_tables
from recaps import check_recap
from rounds import (ANSWER, ROW, SEATS, TRAITS, Clue, Miss, Round, clue_count, does, notes_from,
                    percent, read_pages)

# The verbs that a contestant may have: the form for you or for several, and the form for one rival.
VERBS = {verb: verb + "s" for verb in "face leave lose pick say share win".split()}
VERBS |= {verb: verb for verb in "can't could gambled missed needed won would".split()}
VERBS |= {"were": "was", "have": "has", "study": "studies"}


def check_host_is_truthful(round_):
    """Every clue is true, and an answer is called right just when it is."""
    for event in round_.events:
        if isinstance(event, Clue):
            assert event.word == round_.guide[round_.answer][TRAITS.index(event.trait)], event

    answered = [turn for turn in round_.turns if turn.answerer]
    assert len(answered) == len(ANSWER.findall(round_.play)), round_.play
    assert len(answered) == round_.play.count("BZZT!"), round_.play
    for turn in answered:
        verdict = "Right" if turn.guess == round_.answer else "Wrong"
        assert f'"{turn.guess}!"\n{verdict}! {turn.answerer} ' in turn.text, turn.text


def check_buzzer_order(round_):
    """The order rotates with the pick, leaves out whoever is out, and decides who answers."""
    assert len(round_.turns) == round_.play.count("Buzzer order:"), round_.play
    out = set()
    for turn in round_.turns:
        around = (SEATS * 2)[SEATS.index(turn.picker) + 1:][:3]
        assert turn.order == [seat for seat in around if seat not in out], turn.text
        assert turn.answerer == min(turn.buzzers, key=turn.order.index, default=None), turn.text
        if len(turn.buzzers) > 1:
            assert f"so the order decides.\n{turn.answerer} say" in turn.text, turn.text
        out.add(turn.answerer)

    # Every clue opens the buzzers, and whoever was then first in the order picks the next one.
    counts = {clue_count(turn.events) for turn in round_.turns}
    assert len(counts) == clue_count(round_.events), round_.play
    for earlier, turn in zip(round_.turns, round_.turns[1:]):
        if clue_count(turn.events) > clue_count(earlier.events):
            assert turn.picker == earlier.order[0], turn.text


def check_your_screens(round_):
    """Your suspects and odds follow from your pages, and the host reads out the true entry."""
    for table in re.finditer(r"MYSTERY(.*)\n((?:.+\n)*)", round_.play):
        events = round_.events_before(table.start())
        said = {event.trait: event.word for event in events if not isinstance(event, Miss)}
        assert table[1].split() == [said.get(trait, "?").upper() for trait in TRAITS], table[0]
        shown = [(name, row.split()[-1]) for name, row in ROW.findall(table[2])]
        odds = round_.odds("You", events)
        assert shown == [(name, percent(odds[name])) for name in odds], table[0]
        assert round_.answer in dict(shown), table[0]

    entry = re.search(r"It was the .*\n(.*\n.*)", round_.play)[1]
    assert tuple(re.findall(r"(\w+)(?:,|\.| and)", entry)) == round_.guide[round_.answer], entry


def check_moves(round_):
    """What you typed is what's played. A rival buzzes when sure, and names their best suspect."""
    for typed, picked in re.findall(r">(\w+)\n\nClue .* You pick (\w+):", round_.play):
        assert typed == picked, (typed, picked)

    for turn in round_.turns:
        assert len(turn.typed) == turn.order.count("You"), turn.text
        assert ("You" in turn.buzzers) == any(turn.typed), turn.text
        for seat in set(turn.order) - {"You"}:
            assert seat in turn.buzzers or not round_.is_sure(seat, turn.events), turn.text
        if turn.answerer:
            odds = round_.odds(turn.answerer, turn.events)
            best = [name for name in odds if odds[name] == max(odds.values())]
            assert turn.guess in (turn.typed if turn.answerer == "You" else best), turn.text


def check_scores(round_, scores):
    """Adds this round to the running scores, and compares what the host announced."""
    prizes = re.findall(r"^Clue (\d), for (\d+) points", round_.play, re.M)
    assert prizes == [(f"{at + 1}", f"{10 - at}") for at in range(clue_count(round_.events))]
    misses = [event.seat for event in round_.events if isinstance(event, Miss)]
    changes = [(seat, "lose", -5) for seat in misses]
    if round_.winner:
        changes.append((round_.winner, "win", 11 - len(prizes)))
    else:
        assert len(misses) == 3 or len(prizes) == 6, round_.play

    announced = re.findall(r"^(?:Right|Wrong)! (.*) points", round_.play, re.M)
    assert announced == [f"{does(seat, verb)} {abs(gain)}" for seat, verb, gain in changes]
    for seat, _, gain in changes:
        scores[seat] += gain
    line = ", ".join(f"{seat} {scores[seat]}" for seat in SEATS)
    assert re.findall(r"[Ss]cores: (.*)\.", round_.recap) == [line], (round_.recap, line)


def check_verbs(transcript):
    """Every verb agrees with its contestant, in the later clauses of a sentence too."""
    seat = "(?:You|Juno|Otto)"
    sentence = rf"({seat}(?:(?:,| and) {seat})*) ([a-z][^.!:\n]*)"
    for subject, rest in re.findall(sentence, transcript):
        if rest.startswith(("at once", "and you at once")):  # "It's Juno and Otto at once"
            continue
        forms = VERBS.values() if subject in ("Juno", "Otto") else VERBS.keys()
        for verb in re.findall(r"(?:^|, and |, but )([a-z']+)", rest):
            assert verb in forms, f"{subject} {rest}"


def check_your_pages(text, held, guide):
    """You're shown all of your own pages and no others, and just who holds which."""
    notes = notes_from(held, guide)["You"]
    for name, cells in ROW.findall(text):
        assert cells.split()[:6] == [notes[name].get(trait, ".") for trait in TRAITS], name
    check_pages_tables(text, held)


def check_show(transcript, has_breaks=False):
    """Returns what the seed alone decides: the guide, first pages, openers and answers."""
    check_verbs(transcript)
    played, ending = transcript.split("The host opens the whole guide")
    guide = {name: tuple(cells.split()) for name, cells in ROW.findall(ending)}
    assert len(guide) == len(set(guide.values())) == 15
    held = read_pages(played)
    first_notes = notes_from(held, guide)
    welcome, *texts = transcript.split("=== Round")
    check_your_pages(welcome, held, guide)

    rounds, scores = [], dict.fromkeys(SEATS, 0)
    for text in texts:
        text, *study_break = re.split("(?=Study break:)", text)
        check_your_pages(text.split("The host opens")[0], held, guide)
        answers = [earlier.answer for earlier in rounds]
        round_ = Round(text, guide, notes_from(held, guide), answers)
        check_host_is_truthful(round_)
        check_buzzer_order(round_)
        check_your_screens(round_)
        check_moves(round_)
        check_scores(round_, scores)
        check_recap(round_, unstudied=Round(text, guide, first_notes, answers))
        rounds.append(round_)
        assert len(study_break) == (has_breaks and len(rounds) < 6), study_break
        if study_break:
            check_break(study_break[0], round_, scores, held)

    assert len(rounds) == len({round_.answer for round_ in rounds}) == 6
    openers = [round_.events[0].picker for round_ in rounds]
    assert openers == (SEATS * 3)[SEATS.index(openers[0]):][:6], openers
    return guide, first_notes, openers, [round_.answer for round_ in rounds]
