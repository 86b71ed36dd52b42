#!/bin/sh
# Plays the longest piece that a score can hold, twelve hours. It needs 9 GB of disk.
# Set PROGRAM to the built program's full path.
set -eu
check=$(cd "$(dirname "$0")/../test" && pwd)/long_piece.py
folder=$(mktemp -d)
trap 'rm -r "$folder"' EXIT
cd "$folder"
python3 "$check" 720
