"""What the scripts need to play long pieces on one rail with many like arms."""
import functools
import os
import random
import re
import resource
import subprocess
import sys
from pathlib import Path

TOP = Path(__file__).resolve().parent.parent
NAMES = "C C# D D# E F F# G G# A A# B".split()
BARS = [f"{NAMES[pitch % 12]}{pitch // 12 - 1}" for pitch in range(45, 94)]

# The time on all cores together, which other scripts can't stretch as they can the clock's.
BUSY_SECONDS = 90


def row(count, arm):
    """Returns a machine with a bar for each pitch from A2 to A6."""
    lines = ["rail row length 2500"] + [f"arm a{index} {arm}" for index in range(count)]
    lines += [f"bar {bar} at {50 * (index + 1)}" for index, bar in enumerate(BARS)]
    return "\n".join(lines)


TWELVE = row(12, "width 50 speed 500 delay 50")
SIXTEEN = row(16, "width 60 speed 200 delay 40")
TWENTY = row(20, "width 43 speed 200 delay 600")
TWENTY_FOUR = row(24, "width 40 speed 100 delay 100")


def concert(minutes, seed):
    command = [sys.executable, TOP / "bench" / "concert.py", str(minutes), str(seed)]
    return subprocess.check_output(command, text=True)


def thick_chords():
    """Returns ten minutes of melody, with six random notes on every sixteenth."""
    rng = random.Random(1)
    chords = " ".join("+".join(rng.sample(BARS, 6)) for _ in range(6400))
    return f"tempo 160\nmelody 0 1/4 {chords}"


@functools.cache
def optimized_program():
    """Returns $PROGRAM if that's optimized, as it is for the gate, or else builds one that is.

    Without --thorough, `stet test` gives scripts a development build, which has no .needs file.
    It's some 25 times slower, so these pieces would take many minutes.
    """
    if Path(os.environ["PROGRAM"] + ".needs").exists():
        return os.environ["PROGRAM"]
    program = Path("optimized").resolve()
    subprocess.run(["stet", "build", "-o", program], cwd=TOP, check=True)
    return program


def limit_time():
    resource.setrlimit(resource.RLIMIT_CPU, (BUSY_SECONDS, BUSY_SECONDS))


def play(machine, score, *options):
    """Returns the summary's counts, for each of its lines. A run that takes too long is killed."""
    Path("machine").write_text(machine)
    Path("score").write_text(score)
    command = [optimized_program(), "machine", "score", "out", *options]
    summary = subprocess.check_output(command, text=True, preexec_fn=limit_time)
    print(summary)
    return [[int(number) for number in re.findall(r"\d+", line)] for line in summary.splitlines()]


def melody_struck(machine, score, *options):
    return play(machine, score, *options)[0][0]


def read(name):
    """Returns one of the latest run's files."""
    return Path("out", name).read_text()
