"""Runs the built program, $PROGRAM, through pipes and a line at a time."""
import os
import re
import subprocess

from rounds import ROW, TRAITS

LOOKUPS = ["notes", "pages"]


def run_without_input(options):
    return subprocess.run([os.environ["PROGRAM"], *options.split()],
                          text=True, input="", capture_output=True)


def play(options, player, student=None):
    """Returns the transcript, with each of the player's moves after a ">" below its question."""
    game = subprocess.Popen([os.environ["PROGRAM"], *options.split()], text=True,
                            stdin=subprocess.PIPE, stdout=subprocess.PIPE)
    transcript, leads = "", []
    print("pages", file=game.stdin, flush=True)  # The checks need to know who studied what.
    for line in game.stdout:
        transcript += line
        assert line.endswith("\n") and len(line) <= 81, line
        if "MYSTERY" in line:
            leads = []
        elif line.endswith("%\n"):
            leads.append((int(line.split()[-1][:-1]), ROW.match(line)[1]))
        elif line.startswith("Press Enter") and "Pages on" in transcript:
            print(file=game.stdin, flush=True)
        elif line.startswith("Your pick:"):
            transcript += answer(game, player(traits=re.findall("|".join(TRAITS), line)))
        elif line.startswith("Buzz?"):
            transcript += answer(game, player(leads=leads))
        elif line.startswith("Study which page?"):
            transcript += answer(game, student())
    game.communicate()
    assert game.returncode == 0
    return transcript


def answer(game, move):
    print(move, file=game.stdin, flush=True)
    return "" if move in LOOKUPS else f">{move}\n"
