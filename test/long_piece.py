#!/usr/bin/env python3
"""Runs the built program on a long, busy piece, and checks the rules from its files alone.

The piece lasts ten minutes, or as many as the first argument says.
"""
import bisect
import os
import random
import re
import subprocess
import sys
import time
import wave
from pathlib import Path
from xml.etree import ElementTree

MINUTES = int(sys.argv[1]) if len(sys.argv) > 1 else 10
MACHINE = Path(__file__).resolve().parent.parent / "examples" / "marimba.txt"
NAMES = "C C# D D# E F F# G G# A A# B".split()
SVG = "{http://www.w3.org/2000/svg}"


def name(pitch):
    return f"{NAMES[pitch % 12]}{pitch // 12 - 1}"


def compose():
    """Returns (tick, part, pitch name) for eight melody notes and four chords a second."""
    rng = random.Random(1)
    notes, pitch = [], 76
    for tick in range(0, MINUTES * 60_000 + 1, 125):
        pitch = min(93, max(67, pitch + rng.choice([-12, -7, -2, -1, 1, 2, 7, 12])))
        notes.append((tick, "melody", name(pitch)))
        if tick % 250 == 0:
            notes += [(tick, "accompaniment", name(low)) for low in rng.sample(range(45, 67), 3)]
    return notes


def play(notes, folder, *options):
    lines = ["tempo 60000"] + [f"{part} {tick} 1 {pitch}" for tick, part, pitch in notes]
    Path("score").write_text("\n".join(lines))
    start = time.monotonic()
    subprocess.run([os.environ["PROGRAM"], MACHINE, "score", folder, *options], check=True)
    seconds = time.monotonic() - start
    print(f"{len(notes)} notes took {seconds:.1f} s")
    assert seconds < 3 * MINUTES
    return [note_of(line) for line in Path(folder, "omitted.txt").read_text().splitlines()]


def note_of(description):
    clock, part, pitch = description.split()[:3]
    minutes, seconds = clock.split(":")
    return (int(minutes) * 60_000 + int(seconds.replace(".", "")), part, pitch)


def melody(notes):
    return [note for note in notes if note[1] == "melody"]


def with_pitch(notes, pitches):
    return [note for note in notes if note[2].rstrip("!") in pitches]


def points(shape):
    pairs = [point.split(",") for point in shape.get("points").split()]
    return [float(x) for x, _ in pairs], [float(y) for _, y in pairs]


def x_at(xs, ys, y):
    """Returns where a path is, some way down the page."""
    at = min(bisect.bisect_right(ys, y), len(ys) - 1)
    return xs[at - 1] + (xs[at] - xs[at - 1]) * (y - ys[at - 1]) / (ys[at] - ys[at - 1])


def symbols(chart):
    """Yields the place, the color and the label of each dot and each diamond."""
    for dot in chart.iter(SVG + "circle"):
        yield float(dot.get("cx")), float(dot.get("cy")), dot.get("fill"), dot[0].text
    for diamond in chart.iterfind(SVG + "rect[@transform]"):
        x, y = re.match(r"translate\((\S+) (\S+)\)", diamond.get("transform")).groups()
        yield float(x), float(y), diamond.get("fill"), diamond[0].text


def check(notes, *options):
    """Returns the notes that are struck as written, the moved ones' lines and the omitted ones."""
    omitted = play(notes, "out", *options)
    moved = Path("out/moved.txt").read_text().splitlines()

    # Every note is struck or is in one list, and none is in two places.
    chart = ElementTree.parse("out/motion.svg").getroot()
    struck = [note_of(dot[0].text) for dot in chart.iter(SVG + "circle")]
    assert sorted(struck + [note_of(line) for line in moved] + omitted) == sorted(notes)
    assert len(struck) > len(notes) / 2
    assert [label for *_, label in symbols(chart)][len(struck):] == moved

    # Each symbol lies on the path of its own arm, and no two ribbons on a rail overlap. The chart is
    # drawn to a tenth of a pixel. Both rails use the same colors.
    paths = []
    for ribbon, line in zip(chart.iter(SVG + "polygon"), chart.iter(SVG + "polyline")):
        xs, ys = points(line)
        paths.append((line.get("stroke"), xs, ys, xs[0] - points(ribbon)[0][0]))
    for x, y, fill, label in symbols(chart):
        assert abs(y - (130 + 0.18 * note_of(label)[0])) < 0.06
        assert any(color == fill and abs(x_at(xs, ys, y) - x) < 0.01 for color, xs, ys, _ in paths)
    for (_, xs, ys, half), (_, next_xs, next_ys, next_half) in zip(paths, paths[1:]):
        for y in ys + next_ys:
            assert x_at(next_xs, next_ys, y) - x_at(xs, ys, y) > half + next_half - 0.5

    with wave.open("out/sound.wav") as sound:
        assert (sound.getnchannels(), sound.getsampwidth(), sound.getframerate()) == (1, 2, 48_000)
        assert sound.getnframes() == (MINUTES * 60 + 4) * 48_000
        assert os.path.getsize("out/sound.wav") == 44 + 2 * sound.getnframes()
        sound.setpos(MINUTES * 60 * 48_000)
        assert any(sound.readframes(4800))
    return struck, moved, omitted


def melody_moves(lines):
    """Returns each moved melody note with its new pitch."""
    return [(note_of(line), line.split()[-3]) for line in lines if " melody " in line]


notes = compose()
struck, moved, omitted = check(notes)
assert not moved

# The accompaniment costs no melody note, in a piece that's hard enough to lose some.
assert melody(omitted) and melody(omitted) == play(melody(notes), "out")

# That's still so when notes may move, and moving costs no melody note either.
options = ["--move-melody", "4", "--move-accompaniment", "4"]
still_struck, moved, omitted = check(notes, *options)
assert melody(still_struck) == melody(struck) and 0 < len(melody_moves(moved)) < len(moved)
assert melody(omitted) == play(melody(notes), "out", *options)
assert melody_moves(moved) == melody_moves(Path("out/moved.txt").read_text().splitlines())

# Marking the low notes saves many of them. It costs no melody note, and the unmarked notes cost no
# marked one.
LOW = [name(pitch) for pitch in range(45, 53)]
marked = [(tick, part, pitch + "!" * (pitch in LOW)) for tick, part, pitch in notes]
struck_with_marks, _, omitted = check(marked)
assert melody(struck_with_marks) == melody(struck)
assert len(with_pitch(struck_with_marks, LOW)) > 1.1 * len(with_pitch(struck, LOW))
assert sorted(melody(omitted) + with_pitch(omitted, LOW)) == sorted(
    play(melody(marked) + with_pitch(marked, LOW), "out")
)
