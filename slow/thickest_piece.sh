#!/bin/sh
# Moves thick chords on two dozen slow arms, which has to take seconds and not minutes.
# Set PROGRAM to the built program's full path.
set -eu
check=$(cd "$(dirname "$0")/../test" && pwd)/crowded.py
folder=$(mktemp -d)
trap 'rm -r "$folder"' EXIT
cd "$folder"
python3 "$check" thickest
