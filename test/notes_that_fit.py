#!/usr/bin/env python3
"""Plays the concert on rails of many arms, in ways where it's known which notes fit."""
import os
import re
import subprocess
import sys
from pathlib import Path

NAMES = "C C# D D# E F F# G G# A A# B".split()
BARS = [f"{NAMES[pitch % 12]}{pitch // 12 - 1}" for pitch in range(45, 94)]
CONCERT = Path(__file__).resolve().parent.parent / "bench" / "concert.py"

TWELVE = (12, "width 50 speed 500 delay 50")
SIXTEEN = (16, "width 60 speed 200 delay 40")
TWENTY = (20, "width 43 speed 200 delay 600")

GAVE_UP = " (other choices of arms weren't all tried)"


def concert(minutes, seed):
    return subprocess.check_output([sys.executable, CONCERT, str(minutes), str(seed)], text=True)


def play(arms, score, *options):
    """Returns the summary's counts, for each of its lines."""
    count, arm = arms
    machine = ["rail row length 2500"] + [f"arm a{index} {arm}" for index in range(count)]
    machine += [f"bar {bar} at {50 * (index + 1)}" for index, bar in enumerate(BARS)]
    Path("machine").write_text("\n".join(machine))
    Path("score").write_text(score)
    command = [os.environ["PROGRAM"], "machine", "score", "out", *options]
    summary = subprocess.check_output(command, text=True)
    print(summary)
    return [[int(number) for number in re.findall(r"\d+", line)] for line in summary.splitlines()]


def read(name):
    return Path("out", name).read_text()


def play_too_high(arms, score):
    """Writes C6 to A6 an octave higher, where there are no bars, and has them moved back."""
    return play(arms, re.sub(r"([A-G]#?)6", r"\g<1>7", score), "--move-melody", "1")


# These melodies are struck whole as they're composed.
assert play_too_high(SIXTEEN, re.sub("accompaniment.*", "", concert(2, 6)))[0] == [723, 237, 0]
assert play_too_high(SIXTEEN, concert(10, 4))[0] == [3309, 1491, 0]

# As it's composed, this one has 761 accompanying notes struck.
melody, accompaniment = play_too_high(TWELVE, concert(1, 1))
assert melody == [338, 142, 0] and accompaniment[0] >= 720

# These marked notes are all struck when none is marked, so none can be said not to fit.
play(SIXTEEN, concert(1, 6))
dots = re.findall(r"accompaniment (\S+) [^<]*beat ([\d.]+)\)</title></circle>", read("motion.svg"))
marks = [f"accompaniment {beat} 1 {pitch}!\n" for pitch, beat in dots]
assert len(marks) == 468
for options in [], ["--move-accompaniment", "1"]:
    marked = play(SIXTEEN, concert(1, 6) + "".join(marks), *options)[2]
    lines = (read("omitted.txt") + read("moved.txt")).splitlines()
    assert sum(line.endswith(GAVE_UP) for line in lines) == sum(marked[1:]) <= 11
    assert all(line.endswith(GAVE_UP) == ("!" in line) for line in lines)
    assert read("motion.svg").count("all tried)</title>") == sum(marked[1:])

# This many are struck if there's a marked note after the end.
assert play(TWENTY, concert(10, 1))[1][0] >= 3352
