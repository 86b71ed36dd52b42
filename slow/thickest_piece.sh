#!/bin/sh
# Moves thick chords on two dozen slow arms, where the search gives up all along the piece on every
# octave. That has to take seconds and not minutes. Set PROGRAM to the built program's full path.
set -eu
tests=$(cd "$(dirname "$0")/../test" && pwd)
folder=$(mktemp -d)
trap 'rm -r "$folder"' EXIT
cd "$folder"
PYTHONPATH=$tests python3 - <<'PYTHON'
from rows import TWENTY_FOUR, melody_struck, thick_chords

assert melody_struck(TWENTY_FOUR, thick_chords(), "--move-melody", "4") == 23048
PYTHON
