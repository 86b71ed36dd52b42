#!/usr/bin/env python3
"""Plays the concert on rails of many arms, in ways where it's known which notes fit."""
import re

from rows import SIXTEEN, TWELVE, TWENTY, concert, play, read

UNDECIDED = " (other choices of arms weren't all tried)"


def play_too_high(machine, score):
    """Writes C6 to A6 an octave higher, where there are no bars, and has them moved back."""
    return play(machine, re.sub(r"([A-G]#?)6", r"\g<1>7", score), "--move-melody", "1")


# These melodies are struck whole as they're composed.
assert play_too_high(SIXTEEN, re.sub("accompaniment.*", "", concert(2, 6)))[0] == [723, 237, 0]
assert play_too_high(SIXTEEN, concert(10, 4))[0] == [3309, 1491, 0]

# As it's composed, this one has 761 accompanying notes struck.
melody, accompaniment = play_too_high(TWELVE, concert(1, 1))
assert melody == [338, 142, 0] and accompaniment[0] >= 720

# These marked notes are all struck when none is marked, so none can be said not to fit.
play(SIXTEEN, concert(1, 6))
dots = re.findall(r"accompaniment (\S+) [^<]*beat ([\d.]+)\)</title></circle>", read("motion.svg"))
marks = [f"accompaniment {beat} 1 {pitch}!\n" for pitch, beat in dots]
assert len(marks) == 468
for options in [], ["--move-accompaniment", "1"]:
    marked = play(SIXTEEN, concert(1, 6) + "".join(marks), *options)[2]
    lines = (read("omitted.txt") + read("moved.txt")).splitlines()
    assert sum(line.endswith(UNDECIDED) for line in lines) == sum(marked[1:]) <= 11
    assert all(line.endswith(UNDECIDED) == ("!" in line) for line in lines)
    assert read("motion.svg").count("all tried)</title>") == sum(marked[1:])

# This many are struck if there's a marked note after the end.
assert play(TWENTY, concert(10, 1))[1][0] >= 3352
