#!/usr/bin/env python3
"""Plans ten minutes of a melody that's far too thick for its rail, which has to take seconds."""
import os
import random
import resource
import subprocess
from pathlib import Path

NAMES = "C C# D D# E F F# G G# A A# B".split()
BARS = [f"{NAMES[pitch % 12]}{pitch // 12 - 1}" for pitch in range(45, 94)]

# The time on all cores together, which other scripts can't stretch as they can the clock's.
BUSY_SECONDS = 90

machine = ["rail row length 2500"]
machine += [f"arm a{arm} width 60 speed 200 delay 40" for arm in range(16)]
machine += [f"bar {bar} at {50 * (index + 1)}" for index, bar in enumerate(BARS)]
Path("machine").write_text("\n".join(machine))

rng = random.Random(1)
chords = ["+".join(rng.sample(BARS, 6)) for _ in range(6400)]
Path("score").write_text(f"tempo 160\nmelody 0 1/4 {' '.join(chords)}\n")

resource.setrlimit(resource.RLIMIT_CPU, (BUSY_SECONDS, BUSY_SECONDS))
summary = subprocess.check_output([os.environ["PROGRAM"], "machine", "score", "out"], text=True)

# That's as many as are struck when the search spends its whole effort on every note.
assert summary.startswith("melody: 22981 struck, 15419 omitted\n"), summary
