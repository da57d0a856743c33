#!/usr/bin/env python3
"""Times a hint in the slowest endgame that a search for one turned up.

There are 11 pegs, most of them inner, and Red has two shifts to Blue's none. The scores are so
finely balanced that few lines can be ruled out early.
"""
import os
import resource
import subprocess

PEGS = (
    "A 1 9, B 3 1, C 12 9, D 2 5, E 1 7, F 6 1, "
    "n 1 1, o 12 1, p 4 9, q 7 8, r 3 2, s 11 3, t 9 7"
)
MOVES = ["pull A", "shift s 6 5", "pull B", "shift s 11 3"]

pegs = [f"peg {peg}" for peg in PEGS.split(", ")]
with open("endgame", "w") as file:
    file.write("\n".join(["red human", "blue human", "shifts 2", "hold 1", *pegs, *MOVES, ""]))

command = [os.environ["PROGRAM"], "--load", "endgame"]
assert "The computer would " in subprocess.check_output(command, input="hint\n", text=True)

# Processor time, since other tests run alongside this one.
usage = resource.getrusage(resource.RUSAGE_CHILDREN)
assert usage.ru_utime + usage.ru_stime < 5, usage
