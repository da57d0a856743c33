#!/usr/bin/env python3
"""A named pipe that takes a save's place is left alone, and the game doesn't wait to read it."""
import os
import stat
import subprocess

command = [os.environ["PROGRAM"], "--board", "11", "--blue", "human", "--save", "g"]
program = subprocess.Popen(command, stdin=subprocess.PIPE, stdout=subprocess.PIPE, text=True)
try:
    assert any(" to move: " in line for line in program.stdout)
    os.remove("g")
    os.mkfifo("g")
    printed, _ = program.communicate("h\n", timeout=30)
finally:
    program.kill()

assert "\ng has changed, and wasn't saved over.\nBlue to move" in printed
assert program.returncode == 1 and stat.S_ISFIFO(os.stat("g").st_mode)
