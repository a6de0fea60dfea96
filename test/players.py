"""Ways to answer the program's questions.

A player is given the traits on offer, or else each suspect's odds and name, and returns a line to
type. A student returns a line to type in a study break.
"""
import random

from breaks import PAGES
from driver import LOOKUPS


def steady(traits=None, leads=None):
    """Picks the first trait on offer, and buzzes at even odds or better."""
    if traits:
        return traits[0]
    odds, name = max(leads)
    return name if odds >= 50 else ""


def erratic(seed):
    """Returns a player who looks things up, picks any trait, and mostly waits, even when sure."""
    rng = random.Random(seed)

    def player(traits=None, leads=None):
        if rng.random() < 0.1:
            return rng.choice(LOOKUPS)
        if traits:
            return rng.choice(traits)
        return rng.choice(leads)[1] if rng.random() < 0.2 else ""
    return player


def reckless(traits=None, leads=None):
    """Buzzes at once on the worst suspect, so as to come last and run out of pages."""
    return traits[0] if traits else min(leads)[1]


def any_page(seed):
    """Returns a student who names any page, whole or cut short, or presses Enter, or slips."""
    rng = random.Random(seed)

    def student():
        if rng.random() < 0.2:
            return rng.choice(["", "wait", "pass", "coat", "7", "marsh coat"])
        line = " ".join(word[:rng.randint(1, 5)] for word in rng.choice(PAGES))
        return rng.choice([line, line.lower(), line.upper()])
    return student
