#!/usr/bin/env python3
"""Plans ten minutes that are far too much for their rail, which has to take seconds."""
import re

from rows import SIXTEEN, TWENTY, concert, melody_struck, read, thick_chords

# Each count is what's struck when the search may spend its whole effort on every note.
assert melody_struck(SIXTEEN, thick_chords()) == 22981

# Here a few notes take much more than an even share of the effort to fit in.
score = concert(10, 1)
assert melody_struck(TWENTY, score) == 2941

# It still takes seconds when each note that doesn't fit has eight more octaves to try.
options = ["--move-melody", "4", "--move-accompaniment", "4"]
assert melody_struck(TWENTY, score, *options) == 2941
assert read("moved.txt")

# And when the top note of each chord is marked.
marked = re.sub(r"\+(\S+?\d)(?=\s)", r"+\1!", score)
assert melody_struck(TWENTY, marked, *options) == 2941
assert "!" in read("omitted.txt")
