#!/usr/bin/env python3
"""Plays whole shows against the built program, $PROGRAM, through pipes and a line at a time.

Each transcript is then checked against the whole guide, which is printed at the end.
"""
import hashlib
import os
import re
import signal
import subprocess

from recaps import SEATS, TRAITS, Round, check_recap, read_notes

ROW = re.compile(r"^  (?:Marsh|Woods|Peaks)? +\d+  (\w+) +(.*)$", re.M)

# The verbs that a contestant may have: the form for you or for several, and the form for one rival.
VERBS = {verb: verb + "s" for verb in "face leave lose pick say share win".split()}
VERBS |= {verb: verb for verb in "can't could gambled missed needed won".split()}
VERBS |= {"were": "was"}


def play(seed):
    """Picks the first trait on offer, and buzzes at even odds or better."""
    game = subprocess.Popen([os.environ["PROGRAM"], f"--seed={seed}"], text=True,
                            stdin=subprocess.PIPE, stdout=subprocess.PIPE)
    transcript, leads = "", []
    print("pages", file=game.stdin, flush=True)  # The checks need to know who studied what.
    for line in game.stdout:
        transcript += line
        assert line.endswith("\n") and len(line) <= 81, line
        if "MYSTERY" in line:
            leads = []
        elif line.endswith("%\n"):
            leads.append((int(line.split()[-1][:-1]), ROW.match(line)[1]))
        elif line.startswith("Press Enter") and "Pages on" in transcript:
            print(file=game.stdin, flush=True)
        elif line.startswith("Your pick:"):
            print(line.split()[2].strip(","), file=game.stdin, flush=True)
        elif line.startswith("Buzz?"):
            odds, name = max(leads)
            print(name if odds >= 50 else "", file=game.stdin, flush=True)
    assert game.wait() == 0
    return transcript


def check_round(text, guide):
    answer = re.search(r"It was the (\w+)\.", text)[1]
    out, order, picker = set(), [], None
    for line in text.split("Recap:")[0].splitlines():
        if clue := re.match(r'Clue \d, .* (\w+) picks? (\w+): ".* (\w+)\."', line):
            assert guide[answer][TRAITS.index(clue[2])] == clue[3], line
            assert picker is None or clue[1] == order[0], line
            picker = clue[1]
        elif line.startswith("Buzzer order:"):
            order = re.findall("You|Juno|Otto", line.title())
            around = (SEATS * 2)[SEATS.index(picker) + 1:][:3]
            assert order == [seat for seat in around if seat not in out], line
        elif "at once" in line:
            buzzers = re.findall("You|Juno|Otto", line.title())
            first = min(buzzers, key=order.index)
            assert f"{line}\n{first} say" in text, line
        elif buzz := re.search(r'(\w+) says? "(\w+)!"', line):
            assert buzz[1] not in out, line
            verdict = "Right" if buzz[2] == answer else "Wrong"
            assert f"{line}\n{verdict}! {buzz[1]} " in text, line
            out.add(buzz[1])

    for suspects in re.findall(r"MYSTERY.*?\n\n", text, re.S):
        assert f" {answer} " in suspects, suspects


def check_verbs(transcript):
    """Every verb agrees with its contestant, in the later clauses of a sentence too."""
    seat = "(?:You|Juno|Otto)"
    sentence = rf"({seat}(?:(?:,| and) {seat})*) ([a-z][^.!:\n]*)"
    for subject, rest in re.findall(sentence, transcript):
        if rest.startswith(("at once", "and you at once")):  # "It's Juno and Otto at once"
            continue
        forms = VERBS.values() if subject in ("Juno", "Otto") else VERBS.keys()
        for verb in re.findall(r"(?:^|, and |, but )([a-z']+)", rest):
            assert verb in forms, f"{subject} {rest}"


def check_show(transcript):
    check_verbs(transcript)
    played, ending = transcript.split("The host opens the whole guide")
    guide = {name: tuple(cells.split()) for name, cells in ROW.findall(ending)}
    assert len(guide) == len(set(guide.values())) == 15
    for name, cells in ROW.findall(played):
        assert all(cell in (".", truth) for cell, truth in zip(cells.split(), guide[name])), name

    rounds = played.split("=== Round")[1:]
    assert len(rounds) == 6
    notes, answers = read_notes(played, guide), []
    for text in rounds:
        check_round(text, guide)
        round_ = Round(text, guide, notes, answers[:])
        check_recap(round_)
        answers.append(round_.answer)


def fingerprint(transcripts):
    """Sums up the clues, buzzes and scores, so that a show's number keeps meaning the same show."""
    lines = re.findall(r"^(?:Clue|BZZT|\w+ says? |Nobody|Right|Wrong|Scores|Final).*",
                       "".join(transcripts), re.M)
    return hashlib.sha256("\n".join(lines).encode()).hexdigest()[:16]


signal.alarm(120)  # A prompt that's never flushed would otherwise hang the test.
transcripts = [play(seed) for seed in [*range(40), -2**63, 2**63 - 1]]
for transcript in transcripts:
    check_show(transcript)
for seat in SEATS:  # These shows reach the recap's rarest sentence for everyone.
    assert re.search(rf"^{seat} could have known .* already out", "".join(transcripts), re.M), seat
later_rounds = "".join(transcript.split("=== Round 2")[1] for transcript in transcripts)
for words in ["known at clue", "was ruled out", "and won the round", "but missed out",
              "already out", "1 more clue", "3 more clues", "could never", "gambled"]:
    assert words in later_rounds, words  # Each kind of sentence was checked after round 1 too.
assert play(3) == play(3)
assert fingerprint(transcripts) == "fce002e741853f59", fingerprint(transcripts)
