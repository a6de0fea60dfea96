#!/usr/bin/env python3
"""Plays whole shows against the built program, $PROGRAM, through pipes and a line at a time.

Each transcript is then checked against the whole guide, which is printed at the end.
"""
import hashlib
import os
import random
import re
import signal
import subprocess

from breaks import PAGES, check_break, check_pages_tables
from recaps import (SEATS, TRAITS, Miss, Round, check_recap, clue_count, does, notes_from, percent,
                    read_pages)

LOOKUPS = ["notes", "pages"]
WORDS = ["fur scales moss", "moths embers fog", "kettle gong goose", "fork fan spring",
         "boots wells clocks", "hopping gliding rolling"]
ROW = re.compile(r"^  (?:Marsh|Woods|Peaks)? +\d+  (\w+) +(.*)$", re.M)

# The verbs that a contestant may have: the form for you or for several, and the form for one rival.
VERBS = {verb: verb + "s" for verb in "face leave lose pick say share win".split()}
VERBS |= {verb: verb for verb in "can't could gambled missed needed won would".split()}
VERBS |= {"were": "was", "have": "has", "study": "studies"}


def steady(traits=None, leads=None):
    """Picks the first trait on offer, and buzzes at even odds or better."""
    if traits:
        return traits[0]
    odds, name = max(leads)
    return name if odds >= 50 else ""


def erratic(seed):
    """Returns a player who looks things up, picks any trait, and mostly waits, even when sure."""
    rng = random.Random(seed)

    def player(traits=None, leads=None):
        if rng.random() < 0.1:
            return rng.choice(LOOKUPS)
        if traits:
            return rng.choice(traits)
        return rng.choice(leads)[1] if rng.random() < 0.2 else ""
    return player


def reckless(traits=None, leads=None):
    """Buzzes at once on the worst suspect, so as to come last and run out of pages."""
    return traits[0] if traits else min(leads)[1]


def any_page(seed):
    """Returns a student who names any page, whole or cut short, or presses Enter, or slips."""
    rng = random.Random(seed)

    def student():
        if rng.random() < 0.2:
            return rng.choice(["", "wait", "pass", "coat", "7", "marsh coat"])
        line = " ".join(word[:rng.randint(1, 5)] for word in rng.choice(PAGES))
        return rng.choice([line, line.lower(), line.upper()])
    return student


def play(seed, player=steady, student=None, guest=None):
    """Returns the transcript, with each of the player's moves after a ">" below its question."""
    options = [f"--seed={seed}"] + (["--study"] if student else [])
    options += [f"--guest={guest}"] if guest else []
    game = subprocess.Popen([os.environ["PROGRAM"], *options], text=True,
                            stdin=subprocess.PIPE, stdout=subprocess.PIPE)
    transcript, leads = "", []
    print("pages", file=game.stdin, flush=True)  # The checks need to know who studied what.
    for line in game.stdout:
        transcript += line
        assert line.endswith("\n") and len(line) <= 81, line
        if "MYSTERY" in line:
            leads = []
        elif line.endswith("%\n"):
            leads.append((int(line.split()[-1][:-1]), ROW.match(line)[1]))
        elif line.startswith("Press Enter") and "Pages on" in transcript:
            print(file=game.stdin, flush=True)
        elif line.startswith("Your pick:"):
            transcript += answer(game, player(traits=re.findall("|".join(TRAITS), line)))
        elif line.startswith("Buzz?"):
            transcript += answer(game, player(leads=leads))
        elif line.startswith("Study which page?"):
            transcript += answer(game, student())
    assert game.wait() == 0
    return transcript


def answer(game, move):
    print(move, file=game.stdin, flush=True)
    return "" if move in LOOKUPS else f">{move}\n"


def check_round(text, guide):
    answer = re.search(r"It was the (\w+)\.", text)[1]
    out, order, picker = set(), [], None
    for line in text.split("Recap:")[0].splitlines():
        if clue := re.match(r'Clue \d, .* (\w+) picks? (\w+): ".* (\w+)\."', line):
            assert guide[answer][TRAITS.index(clue[2])] == clue[3], line
            assert picker is None or clue[1] == order[0], line
            picker = clue[1]
        elif line.startswith("Buzzer order:"):
            order = re.findall("You|Juno|Otto", line.title())
            around = (SEATS * 2)[SEATS.index(picker) + 1:][:3]
            assert order == [seat for seat in around if seat not in out], line
        elif "at once" in line:
            buzzers = re.findall("You|Juno|Otto", line.title())
            first = min(buzzers, key=order.index)
            assert f"{line}\n{first} say" in text, line
        elif buzz := re.search(r'(\w+) says? "(\w+)!"', line):
            assert buzz[1] not in out, line
            verdict = "Right" if buzz[2] == answer else "Wrong"
            assert f"{line}\n{verdict}! {buzz[1]} " in text, line
            out.add(buzz[1])

    for suspects in re.findall(r"MYSTERY.*?\n\n", text, re.S):
        assert f" {answer} " in suspects, suspects


def check_your_screens(round_):
    """Your suspects and odds follow from your pages, and the host reads out the true entry."""
    for table in re.finditer(r"MYSTERY(.*)\n((?:.+\n)+)", round_.play):
        events = round_.events_before(table.start())
        said = {event.trait: event.word for event in events if not isinstance(event, Miss)}
        assert table[1].split() == [said.get(trait, "?").upper() for trait in TRAITS], table[0]
        shown = [(name, row.split()[-1]) for name, row in ROW.findall(table[2])]
        odds = round_.odds("You", events)
        assert shown == [(name, percent(odds[name])) for name in odds], table[0]

    entry = re.search(r"It was the .*\n(.*\n.*)", round_.play)[1]
    assert tuple(re.findall(r"(\w+)(?:,|\.| and)", entry)) == round_.guide[round_.answer], entry


def check_moves(round_):
    """What you typed is what's played. A rival buzzes when sure, and names their best suspect."""
    for typed, picked in re.findall(r">(\w+)\n\nClue .* You pick (\w+):", round_.play):
        assert typed == picked, (typed, picked)

    for turn in re.finditer(r"Buzzer order: (.*?)\n(.*?)(Nobody buzzes|Right!|Wrong!)",
                            round_.play, re.S):
        events = round_.events_before(turn.start())
        order = re.findall("You|Juno|Otto", turn[1].title())
        typed = re.findall(r"^>(.*)", turn[2], re.M)
        assert len(typed) == order.count("You"), turn[0]
        buzzers = re.findall("You|Juno|Otto", turn[2].partition("BZZT!")[2].title())
        assert ("You" in buzzers) == any(typed), turn[0]
        for seat in set(order) - {"You"}:
            assert seat in buzzers or not round_.is_sure(seat, events), turn[0]
        if buzz := re.search(r'(\w+) says? "(\w+)!"', turn[2]):
            odds = round_.odds(buzz[1], events)
            best = [name for name in odds if odds[name] == max(odds.values())]
            assert buzz[2] in (typed if buzz[1] == "You" else best), turn[0]


def check_scores(round_, scores):
    """Adds this round to the running scores, and compares what the host announced."""
    prizes = re.findall(r"^Clue (\d), for (\d+) points", round_.play, re.M)
    assert prizes == [(f"{at + 1}", f"{10 - at}") for at in range(clue_count(round_.events))]
    misses = [event.seat for event in round_.events if isinstance(event, Miss)]
    changes = [(seat, "lose", -5) for seat in misses]
    if round_.winner:
        changes.append((round_.winner, "win", 11 - len(prizes)))
    else:
        assert len(misses) == 3 or len(prizes) == 6, round_.play

    announced = re.findall(r"^(?:Right|Wrong)! (.*) points", round_.play, re.M)
    assert announced == [f"{does(seat, verb)} {abs(gain)}" for seat, verb, gain in changes]
    for seat, _, gain in changes:
        scores[seat] += gain
    line = ", ".join(f"{seat} {scores[seat]}" for seat in SEATS)
    assert re.findall(r"[Ss]cores: (.*)\.", round_.recap) == [line], (round_.recap, line)


def check_verbs(transcript):
    """Every verb agrees with its contestant, in the later clauses of a sentence too."""
    seat = "(?:You|Juno|Otto)"
    sentence = rf"({seat}(?:(?:,| and) {seat})*) ([a-z][^.!:\n]*)"
    for subject, rest in re.findall(sentence, transcript):
        if rest.startswith(("at once", "and you at once")):  # "It's Juno and Otto at once"
            continue
        forms = VERBS.values() if subject in ("Juno", "Otto") else VERBS.keys()
        for verb in re.findall(r"(?:^|, and |, but )([a-z']+)", rest):
            assert verb in forms, f"{subject} {rest}"


def check_your_pages(text, held, guide):
    """You're shown all of your own pages and no others, and just who holds which."""
    notes = notes_from(held, guide)["You"]
    for name, cells in ROW.findall(text):
        assert cells.split()[:6] == [notes[name].get(trait, ".") for trait in TRAITS], name
    check_pages_tables(text, held)


def check_show(transcript, has_breaks=False):
    """Returns what the seed alone decides: the guide, first pages, openers and answers."""
    check_verbs(transcript)
    played, ending = transcript.split("The host opens the whole guide")
    guide = {name: tuple(cells.split()) for name, cells in ROW.findall(ending)}
    assert len(guide) == len(set(guide.values())) == 15
    held = read_pages(played)
    first_notes = notes_from(held, guide)
    welcome, *texts = transcript.split("=== Round")
    check_your_pages(welcome, held, guide)

    rounds, scores = [], dict.fromkeys(SEATS, 0)
    for text in texts:
        text, *study_break = re.split("(?=Study break:)", text)
        check_your_pages(text.split("The host opens")[0], held, guide)
        check_round(text, guide)
        answers = [earlier.answer for earlier in rounds]
        round_ = Round(text, guide, notes_from(held, guide), answers)
        check_your_screens(round_)
        check_moves(round_)
        check_scores(round_, scores)
        check_recap(round_, unstudied=Round(text, guide, first_notes, answers))
        rounds.append(round_)
        assert len(study_break) == (has_breaks and len(rounds) < 6), study_break
        if study_break:
            check_break(study_break[0], round_, scores, held)

    assert len(rounds) == len({round_.answer for round_ in rounds}) == 6
    openers = [round_.events[0].picker for round_ in rounds]
    assert openers == (SEATS * 3)[SEATS.index(openers[0]):][:6], openers
    return guide, first_notes, openers, [round_.answer for round_ in rounds]


def check_guest(seed):
    """A guest replaces creature 15, and changes nothing else that the seed decides.

    Returns who won a round by naming the guest, or "refused" if it was another's double."""
    rng = random.Random(seed)
    plain = play(seed)
    guide, _, openers, answers = check_show(plain)
    *others, replaced = guide
    other = rng.choice(others)
    name = rng.choice(["McSquiggle", "ace", "Coati", other[:3], other[:4] + "qq", replaced])
    invented = tuple(rng.choice(words.split()) for words in WORDS)
    traits = rng.choice([invented] * 4 + [guide[replaced], guide[other]])
    guest = ",".join([name, *traits])
    del guide[replaced]
    if traits in guide.values():
        game = subprocess.run([os.environ["PROGRAM"], f"--seed={seed}", f"--guest={guest}"],
                              text=True, input="", capture_output=True)
        assert (game.returncode, game.stdout) == (2, "") and "same six traits" in game.stderr, game
        return "refused"

    student = any_page(seed) if seed % 2 else None
    transcript = play(seed, [steady, erratic(seed), reckless][seed % 3], student, guest)
    guide[name] = traits
    answers = [name if answer == replaced else answer for answer in answers]
    found = check_show(transcript, has_breaks=bool(student))
    assert found == (guide, notes_from(read_pages(plain), guide), openers, answers), (seed, guest)
    assert list(found[0]) == [*others, name], (seed, guest)
    winning = re.search(rf'(\w+) says? "{name}!"\nRight!', transcript)
    return winning and winning[1]


def fingerprint(transcripts):
    """Sums up the clues, buzzes and scores, so that a show's number keeps meaning the same show."""
    lines = re.findall(r"^(?:Clue|BZZT|\w+ says? |Nobody|Right|Wrong|Scores|Final).*",
                       "".join(transcripts), re.M)
    return hashlib.sha256("\n".join(lines).encode()).hexdigest()[:16]


signal.alarm(120)  # A prompt that's never flushed would otherwise hang the test.
transcripts = [play(seed) for seed in [*range(40), -2**63, 2**63 - 1]]
for transcript in transcripts + [play(seed, erratic(seed)) for seed in range(100, 160)]:
    check_show(transcript)
for seat in SEATS:  # These shows reach the recap's rarest sentence for everyone.
    assert re.search(rf"^{seat} could have known .* already out", "".join(transcripts), re.M), seat
later_rounds = "".join(transcript.split("=== Round 2")[1] for transcript in transcripts)
for words in ["known at clue", "was ruled out", "and won the round", "but missed out",
              "already out", "1 more clue", "3 more clues", "could never", "gambled"]:
    assert words in later_rounds, words  # Each kind of sentence was checked after round 1 too.
assert play(3) == play(3)
assert fingerprint(transcripts) == "fce002e741853f59", fingerprint(transcripts)

studied = ""
for seed in [*range(60), 156, 219]:  # In the last two, a rival runs out of pages.
    transcript = play(seed, [steady, erratic(seed), reckless][seed % 3], any_page(seed))
    assert check_show(transcript, has_breaks=True) == check_show(play(seed)), seed
    studied += transcript
for words in ["You have no page left", "Juno has no page left", "Otto has no page left",
              "that page already", "has taken that page", "a chapter, or help",
              "you would still", "Juno would still", "Otto would still"]:
    assert words in studied, words

outcomes = {check_guest(seed) for seed in range(60)}
assert outcomes == {*SEATS, None, "refused"}, outcomes
