#!/bin/sh
# Runs the built program, $PROGRAM, on the example that README.md shows. It starts in an empty folder.
set -eu
examples=$(dirname "$0")/../examples

"$PROGRAM" "$examples/marimba.txt" "$examples/rondo.txt" rondo > summary
printf 'melody: 116 struck, 0 omitted\naccompaniment: 145 struck, 4 omitted\n' | diff - summary
test "$(wc -l < rondo/omitted.txt)" -eq 4

# The same input gives the same files.
"$PROGRAM" "$examples/marimba.txt" "$examples/rondo.txt" again > summary
diff -r rondo again

"$PROGRAM" --help | grep -q usage

code=0
"$PROGRAM" missing missing out 2> err || code=$?
test "$code" = 2
grep -q 'no such file or folder' err
test ! -e out
