#!/usr/bin/env python3
"""Plays whole shows against the built program, and checks each transcript."""
import hashlib
import random
import re
import signal

from checks import check_show
from driver import play, run_without_input
from players import any_page, erratic, reckless, steady
from rounds import SEATS, notes_from, read_pages

WORDS = ["fur scales moss", "moths embers fog", "kettle gong goose", "fork fan spring",
         "boots wells clocks", "hopping gliding rolling"]


def check_guest(seed):
    """A guest replaces creature 15, and changes nothing else that the seed decides.

    Returns who won a round by naming the guest, or "refused" if it was another's double."""
    rng = random.Random(seed)
    plain = play(f"--seed={seed}", steady)
    guide, _, openers, answers = check_show(plain)
    *others, replaced = guide
    other = rng.choice(others)
    name = rng.choice(["McSquiggle", "ace", "Coati", other[:3], other[:4] + "qq", replaced])
    invented = tuple(rng.choice(words.split()) for words in WORDS)
    traits = rng.choice([invented] * 4 + [guide[replaced], guide[other]])
    guest = ",".join([name, *traits])
    del guide[replaced]
    if traits in guide.values():
        game = run_without_input(f"--seed={seed} --guest={guest}")
        assert (game.returncode, game.stdout) == (2, "") and "same six traits" in game.stderr, game
        return "refused"

    has_breaks = seed % 2 == 1
    options = f"--seed={seed} --guest={guest}" + (" --study" if has_breaks else "")
    transcript = play(options, [steady, erratic(seed), reckless][seed % 3], any_page(seed))
    guide[name] = traits
    answers = [name if answer == replaced else answer for answer in answers]
    found = check_show(transcript, has_breaks)
    assert found == (guide, notes_from(read_pages(plain), guide), openers, answers), (seed, guest)
    assert list(found[0]) == [*others, name], (seed, guest)
    winning = re.search(rf'(\w+) says? "{name}!"\nRight!', transcript)
    return winning and winning[1]


def fingerprint(transcripts):
    """Sums up the clues, buzzes and scores, so that a show's number keeps meaning the same show."""
    lines = re.findall(r"^(?:Clue|BZZT|\w+ says? |Nobody|Right|Wrong|Scores|Final).*",
                       "".join(transcripts), re.M)
    return hashlib.sha256("\n".join(lines).encode()).hexdigest()[:16]


signal.alarm(120)  # A prompt that's never flushed would otherwise hang the test.
transcripts = [play(f"--seed={seed}", steady) for seed in [*range(40), -2**63, 2**63 - 1]]
for transcript in transcripts + [play(f"--seed={seed}", erratic(seed))
                                 for seed in range(100, 160)]:
    check_show(transcript)
for seat in SEATS:  # These shows reach the recap's rarest sentence for everyone.
    assert re.search(rf"^{seat} could have known .* already out", "".join(transcripts), re.M), seat
later_rounds = "".join(transcript.split("=== Round 2")[1] for transcript in transcripts)
for words in ["known at clue", "was ruled out", "and won the round", "but missed out",
              "already out", "1 more clue", "3 more clues", "could never", "gambled"]:
    assert words in later_rounds, words  # Each kind of sentence was checked after round 1 too.
assert play("--seed=3", steady) == play("--seed=3", steady)
assert fingerprint(transcripts) == "fce002e741853f59", fingerprint(transcripts)

studied = ""
for seed in [*range(60), 156, 219]:  # In the last two, a rival runs out of pages.
    transcript = play(f"--seed={seed} --study", [steady, erratic(seed), reckless][seed % 3],
                      any_page(seed))
    assert check_show(transcript, has_breaks=True) == check_show(play(f"--seed={seed}", steady)), seed
    studied += transcript
for words in ["You have no page left", "Juno has no page left", "Otto has no page left",
              "that page already", "has taken that page", "a chapter, or help",
              "you would still", "Juno would still", "Otto would still"]:
    assert words in studied, words

outcomes = {check_guest(seed) for seed in range(60)}
assert outcomes == {*SEATS, None, "refused"}, outcomes
