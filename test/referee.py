#!/usr/bin/env python3
"""Plays whole games against the built program through a pipe, a line at a time.

It reads the pegs off each diagram, and checks every move, prompt and printed number with rules and
geometry of its own. Each game is saved as it goes, and the file is checked and loaded again.
"""
import os
import random
import re
import subprocess
from fractions import Fraction

PANEL_COLUMN = 49


def turn(a, b, c):
    return (b[0] - a[0]) * (c[1] - a[1]) - (b[1] - a[1]) * (c[0] - a[0])


def sides(pegs):
    """The hull's sides, by Andrew's monotone chain."""

    def chain(points):
        corners = []
        for point in points:
            while len(corners) > 1 and turn(corners[-2], corners[-1], point) <= 0:
                corners.pop()
            corners.append(point)
        return corners[:-1]

    points = sorted(pegs.values())
    corners = chain(points) + chain(points[::-1])
    return list(zip(corners, corners[1:] + corners[:1]))


def area(pegs):
    return Fraction(sum(turn((0, 0), a, b) for a, b in sides(pegs)), 2)


def touching(pegs):
    return {peg for peg in pegs if any(turn(a, b, pegs[peg]) == 0 for a, b in sides(pegs))}


def without(pegs, pulled):
    return {peg: hole for peg, hole in pegs.items() if peg != pulled}


def exposed_by(pegs, pulled):
    return sorted(touching(without(pegs, pulled)) - touching(pegs))


def pulls(pegs, color):
    return sorted(peg for peg in touching(pegs) if peg.isupper() == (color == "Red"))


def open_holes(pegs):
    holes = {(x, y) for x in range(1, 13) for y in range(1, 10)} - set(pegs.values())
    band = sides(pegs)
    return {hole for hole in holes if all(turn(a, b, hole) > 0 for a, b in band)}


def shiftable(pegs, holds):
    return sorted(set(pegs) - touching(pegs) - set(holds))


def can_shift(pegs, holds, shifts_left):
    return shifts_left > 0 and bool(shiftable(pegs, holds)) and bool(open_holes(pegs))


def prompt_for(pegs, holds, color, shifts_left):
    letters, may_shift = " ".join(pulls(pegs, color)), can_shift(pegs, holds, shifts_left)
    if not letters:
        assert may_shift
        return f"{color} to move: shift, or pass."
    return f"{color} to move: pull {letters}{', or shift' if may_shift else ''}."


def read_marks(diagram, pattern):
    """The holes whose characters match, as (character, hole) pairs."""
    rows = {int(line[0]): line.ljust(PANEL_COLUMN) for line in diagram if re.match(r"\d", line)}
    marks = [(row[4 * x - 1], (x, y)) for y, row in rows.items() for x in range(1, 13)]
    return [(mark, hole) for mark, hole in marks if re.match(pattern, mark)]


def check_diagram(diagram, pegs, holds, scores, shifts):
    assert all(len(line) <= 79 for line in diagram)
    assert dict(read_marks(diagram, "[A-Za-z]")) == pegs
    assert {hole for _, hole in read_marks(diagram, r"\.")} == open_holes(pegs)
    panel = "\n".join(line[PANEL_COLUMN:] for line in diagram)
    enclosed, start = map(Fraction, re.search(r"band: (\S+) of (\S+)", panel).groups())
    assert enclosed == area(pegs) and enclosed + sum(scores.values()) == start
    assert {color: Fraction(n) for color, n in re.findall(r"(Red|Blue): (\S+)", panel)} == scores
    assert {color: int(n) for color, n in re.findall(r"(Red|Blue): .*\((\d+)", panel)} == shifts

    prizes = re.findall(r"^ +(\w) +([\d.]+)(?:  exposes (.*(?:\n {21}\w.*)*))?$", panel, re.M)
    assert {peg for peg, _, _ in prizes} == (touching(pegs) if enclosed else set())
    for peg, prize, exposed in prizes:
        assert Fraction(prize) == enclosed - area(without(pegs, peg))
        assert exposed.split() == exposed_by(pegs, peg)

    listed = [
        f"   {peg} is held for {turns} turn{'s' if turns > 1 else ''}"
        for peg, turns in sorted(holds.items(), key=lambda hold: hold[0].lower())
        if enclosed
    ]
    assert panel.count("held") == len(listed)
    assert not listed or panel.rstrip().endswith("\n\n" + "\n".join(listed))


def choose(prompt, diagram, pegs, holds, rng):
    if "shift" in prompt and rng.random() < 0.3:
        _, (x, y) = rng.choice(read_marks(diagram, r"\."))
        return f"shift {rng.choice(shiftable(pegs, holds))} {x} {y}"
    offered = re.search(r"pull ([\w ]+)", prompt)
    return rng.choice(offered[1].split()) if offered else "pass"


def peg_lines(pegs):
    return [f"peg {peg} {x} {y}" for peg, (x, y) in sorted(pegs.items())]


def check_save(saved, listing, pegs, holds, scores, shifts, last_line):
    """The file has just these lines after its seats, and loads as the position that was reached."""
    with open("save") as file:
        assert file.read().split("\n")[2:] == saved + [""]
    command = [os.environ["PROGRAM"], "--load", "save", "--red", "human", "--blue", "human"]
    lines = subprocess.check_output(command, input="", text=True).splitlines()[1:]
    listing = listing or ["No moves yet."]
    end = lines.index(last_line)
    assert lines[: len(listing)] == listing
    check_diagram(lines[len(listing) : end], pegs, holds, scores, shifts)


def play(board, options, shifts_each=2, hold=0):
    source = [] if "--load" in options else ["--board", str(board)]
    command = [os.environ["PROGRAM"], *source, *options.split(), "--save", "save"]
    program = subprocess.Popen(command, stdin=subprocess.PIPE, stdout=subprocess.PIPE, text=True)
    rng = random.Random(board)
    pegs, scores, lines = None, {"Red": 0, "Blue": 0}, []
    mover, rival, shifts = "Red", "Blue", {"Red": shifts_each, "Blue": shifts_each}
    saved, listing = None, []
    settings = [f"shifts {shifts_each}"] + ([f"hold {hold}"] if hold else [])
    holds, last_held_turn = {}, {}

    for line in program.stdout:
        line = line.rstrip("\n")
        is_prompt, is_end = " to move: " in line, re.match("Red wins|Blue wins|It's a draw", line)
        move = re.match(r"(Red|Blue) (pulls|shifts|has) (\w)", line)
        if not (is_prompt or is_end or move):
            lines.append(line)
            continue

        if any(lines):
            diagram = lines
            pegs = pegs or dict(read_marks(diagram, "[A-Za-z]"))
            saved = saved or settings + peg_lines(pegs)
            check_diagram(diagram, pegs, holds, scores, shifts)
        lines = []
        if is_prompt or is_end:
            check_save(saved, listing, pegs, holds, scores, shifts, line)

        assert bool(is_end) == (area(pegs) == 0)
        if is_prompt:
            assert line == prompt_for(pegs, holds, mover, shifts[mover])
            print(choose(line, diagram, pegs, holds, rng), file=program.stdin, flush=True)
        elif move:
            color, verb, peg = move.groups()
            assert color == mover
            if verb == "pulls":
                assert peg in pulls(pegs, mover)
                prize = area(pegs) - area(without(pegs, peg))
                assert Fraction(re.search(r"for (\d+(\.5)?)", line)[1]) == prize
                exposed = line[:-1].partition(", and the band snaps onto ")[2]
                assert exposed.split() == exposed_by(pegs, peg)
                scores[mover] += prize
                del pegs[peg]
                saved.append(f"pull {peg}")
            elif verb == "shifts":
                hole = tuple(map(int, re.findall(r"\d+", line)))
                assert peg in shiftable(pegs, holds) and hole in open_holes(pegs)
                assert shifts[mover] > 0
                shifts[mover] -= 1
                pegs[peg] = hole
                last_held_turn[peg] = len(listing) + 1 + hold
                saved.append(f"shift {peg} {hole[0]} {hole[1]}")
            else:
                assert not pulls(pegs, mover)
                saved.append("pass")
            red, blue = float(scores["Red"]), float(scores["Blue"])
            listing.append(f"{len(listing) + 1}. {line} Red {red:g}, Blue {blue:g}.")
            mover, rival = rival, mover
            left = {peg: last_held_turn.get(peg, 0) - len(listing) for peg in pegs}
            holds = {peg: turns for peg, turns in left.items() if turns > 0}

    lead = scores["Red"] - scores["Blue"]
    assert line.startswith("Red wins" if lead > 0 else "Blue wins" if lead < 0 else "It's a draw")
    final = [Fraction(n) for n in re.findall(r"\d+(?:\.5)?", line)]
    assert final == sorted(set(scores.values()), reverse=True)
    assert area(pegs) == 0 and program.wait() == 0
    os.remove("save")


def play_own_board(seed, red_count, blue_count, holes, options, hold=0):
    rng = random.Random(seed)
    letters = "ABCDEFGHIJKLM"[:red_count] + "nopqrstuvwxyz"[:blue_count]
    lines = peg_lines(dict(zip(letters, rng.sample(holes, len(letters)))))
    rng.shuffle(lines)
    if hold:
        lines.insert(0, f"hold {hold}")
    with open("own", "w") as file:
        file.write("\n".join(["red hard", "blue hard", "shifts 5", *lines, ""]))
    play(seed, f"--load own {options}", shifts_each=5, hold=hold)


for board in range(4):
    play(board, "")
    play(board, "--pegs 2 --blue human")
    play(board, "--red easy --blue human --shifts 5", shifts_each=5)
    play(board, "--pegs 13 --red hard --blue hard")

# This board starts with a pull that exposes six pegs.
play(335, "--pegs 13 --shifts 5 --blue human", shifts_each=5)

# No deal is as uneven as these, or puts every peg on the band. They're the slowest to search.
all_holes = [(x, y) for x in range(1, 13) for y in range(1, 10)]
for seed, counts in enumerate([(13, 0), (0, 11), (10, 1), (3, 13)]):
    play_own_board(seed, *counts, all_holes, "")
    play_own_board(seed, *counts, all_holes, "--red human --blue human")
play_own_board(0, 13, 13, [(x, y) for x, y in all_holes if x in (1, 12) or y in (1, 9)], "")

for hold in range(1, 5):
    play(hold, f"--hold {hold} --shifts 5 --blue human", shifts_each=5, hold=hold)
    play(hold, f"--hold {hold} --shifts 5 --pegs 4 --blue human", shifts_each=5, hold=hold)
    play(hold, f"--hold {hold} --shifts 5 --pegs 13 --red hard", shifts_each=5, hold=hold)
    play_own_board(hold, 7, 2, all_holes, "--red human", hold)
