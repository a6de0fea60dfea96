#!/usr/bin/env python3
"""Plays whole shows against the built program, and checks each transcript."""
import hashlib
import random
import re
import signal
import unittest

from checks import check_show
from driver import play, run_without_input
from players import any_page, erratic, reckless, steady
from rounds import SEATS, notes_from, read_pages

WORDS = ["fur scales moss", "moths embers fog", "kettle gong goose", "fork fan spring",
         "boots wells clocks", "hopping gliding rolling"]


def player_for(seed):
    return [steady, erratic(seed), reckless][seed % 3]


class PlainShows(unittest.TestCase):
    @classmethod
    def setUpClass(cls):
        seeds = [*range(40), -2**63, 2**63 - 1]
        cls.steady_shows = [play(f"--seed={seed}", steady) for seed in seeds]

    def test_steady_play_follows_the_rules(self):
        for transcript in self.steady_shows:
            check_show(transcript)

    def test_erratic_play_follows_the_rules(self):
        for seed in range(100, 160):
            check_show(play(f"--seed={seed}", erratic(seed)))

    def test_the_rarest_sentence_of_the_recap_is_reached_for_everyone(self):
        printed = "".join(self.steady_shows)
        for seat in SEATS:
            assert re.search(rf"^{seat} could have known .* already out", printed, re.M), seat

    def test_each_sentence_of_the_recap_is_reached_after_round_1(self):
        later_rounds = "".join(show.split("=== Round 2")[1] for show in self.steady_shows)
        for words in ["known at clue", "was ruled out", "and won the round", "but missed out",
                      "already out", "1 more clue", "3 more clues", "could never", "gambled"]:
            assert words in later_rounds, words

    def test_a_seed_gives_the_same_show_twice(self):
        assert play("--seed=3", steady) == play("--seed=3", steady)

    def test_a_seed_keeps_its_clues_buzzes_and_scores_between_releases(self):
        lines = re.findall(r"^(?:Clue|BZZT|\w+ says? |Nobody|Right|Wrong|Scores|Final).*",
                           "".join(self.steady_shows), re.M)
        fingerprint = hashlib.sha256("\n".join(lines).encode()).hexdigest()[:16]
        assert fingerprint == "fce002e741853f59", fingerprint


class ShowsWithBreaks(unittest.TestCase):
    @classmethod
    def setUpClass(cls):
        seeds = [*range(60), 156, 219]  # In the last two, a rival runs out of pages.
        cls.shows = {seed: play(f"--seed={seed} --study", player_for(seed), any_page(seed))
                     for seed in seeds}

    def test_breaks_follow_the_rules_and_change_nothing_that_the_seed_decides(self):
        for seed, transcript in self.shows.items():
            plain = play(f"--seed={seed}", steady)
            assert check_show(transcript, has_breaks=True) == check_show(plain), seed

    def test_each_sentence_about_breaks_is_reached(self):
        printed = "".join(self.shows.values())
        for words in ["You have no page left", "Juno has no page left", "Otto has no page left",
                      "that page already", "has taken that page", "a chapter, or help",
                      "you would still", "Juno would still", "Otto would still"]:
            assert words in printed, words


class Visit:
    """A guest that's invented for a seed, often with a name or traits like another creature's."""

    def __init__(self, seed):
        self.seed = seed
        self.plain = play(f"--seed={seed}", steady)
        self.guide, _, self.openers, self.answers = check_show(self.plain)
        *self.others, self.replaced = self.guide

        rng = random.Random(seed)
        other = rng.choice(self.others)
        self.name = rng.choice(["McSquiggle", "ace", "Coati", other[:3], other[:4] + "qq",
                                self.replaced])
        invented = tuple(rng.choice(words.split()) for words in WORDS)
        self.traits = rng.choice([invented] * 4 + [self.guide[self.replaced], self.guide[other]])
        self.clashes = any(self.guide[name] == self.traits for name in self.others)
        self.options = f"--seed={seed} --guest={','.join([self.name, *self.traits])}"


class ShowsWithAGuest(unittest.TestCase):
    @classmethod
    def setUpClass(cls):
        visits = [Visit(seed) for seed in range(60)]
        cls.clashing = [visit for visit in visits if visit.clashes]
        cls.shows = []
        for visit in visits:
            if not visit.clashes:
                has_breaks = visit.seed % 2 == 1
                options = visit.options + (" --study" if has_breaks else "")
                transcript = play(options, player_for(visit.seed), any_page(visit.seed))
                cls.shows.append((visit, has_breaks, transcript))

    def test_a_guest_that_clashes_is_refused(self):
        assert self.clashing
        for visit in self.clashing:
            game = run_without_input(visit.options)
            assert (game.returncode, game.stdout) == (2, ""), game
            assert "same six traits" in game.stderr, game

    def test_a_guest_replaces_creature_15_and_changes_nothing_else_that_the_seed_decides(self):
        for visit, has_breaks, transcript in self.shows:
            guide = {name: visit.guide[name] for name in visit.others} | {visit.name: visit.traits}
            first_notes = notes_from(read_pages(visit.plain), guide)
            answers = [visit.name if name == visit.replaced else name for name in visit.answers]
            found = check_show(transcript, has_breaks)
            assert found == (guide, first_notes, visit.openers, answers), visit.options
            assert list(found[0]) == [*visit.others, visit.name], visit.options

    def test_everyone_wins_a_round_on_some_guest_and_in_some_show_nobody_does(self):
        wins = [re.search(rf'(\w+) says? "{visit.name}!"\nRight!', transcript)
                for visit, _, transcript in self.shows]
        assert {win[1] for win in wins if win} == set(SEATS)
        assert None in wins


signal.alarm(120)  # A prompt that's never flushed would otherwise hang the tests.
unittest.main()
