#!/usr/bin/env python3
"""Plans ten minutes that are far too much for their rail, which has to take seconds."""
import os
import random
import re
import resource
import subprocess
import sys
from pathlib import Path

NAMES = "C C# D D# E F F# G G# A A# B".split()
BARS = [f"{NAMES[pitch % 12]}{pitch // 12 - 1}" for pitch in range(45, 94)]
CONCERT = Path(__file__).resolve().parent.parent / "bench" / "concert.py"

# The time on all cores together, which other scripts can't stretch as they can the clock's.
BUSY_SECONDS = 90


def melody_struck(arm_count, arm, score, *options):
    machine = ["rail row length 2500"] + [f"arm a{index} {arm}" for index in range(arm_count)]
    machine += [f"bar {bar} at {50 * (index + 1)}" for index, bar in enumerate(BARS)]
    Path("machine").write_text("\n".join(machine))
    Path("score").write_text(score)
    summary = subprocess.check_output([os.environ["PROGRAM"], "machine", "score", "out", *options])
    return int(summary.split()[1])


resource.setrlimit(resource.RLIMIT_CPU, (BUSY_SECONDS, BUSY_SECONDS))

# Each count is what's struck when the search may spend its whole effort on every note.
rng = random.Random(1)
chords = " ".join("+".join(rng.sample(BARS, 6)) for _ in range(6400))
thick = f"tempo 160\nmelody 0 1/4 {chords}"
assert melody_struck(16, "width 60 speed 200 delay 40", thick) == 22981

# Here a few notes take much more than an even share of the effort to fit in.
concert = subprocess.check_output([sys.executable, CONCERT, "10"], text=True)
assert melody_struck(20, "width 43 speed 200 delay 600", concert) == 2941

# It still takes seconds when each note that doesn't fit has eight more octaves to try.
options = ["--move-melody", "4", "--move-accompaniment", "4"]
assert melody_struck(20, "width 43 speed 200 delay 600", concert, *options) == 2941
assert Path("out/moved.txt").read_text()

# And when the top note of each chord is marked.
marked = re.sub(r"\+(\S+?\d)(?=\s)", r"+\1!", concert)
assert melody_struck(20, "width 43 speed 200 delay 600", marked, *options) == 2941
assert "!" in Path("out/omitted.txt").read_text()

# slow/thickest_piece.sh adds this, where the search gives up all along the piece on every octave.
if sys.argv[1:] == ["thickest"]:
    assert melody_struck(24, "width 40 speed 100 delay 100", thick, "--move-melody", "4") == 23048
