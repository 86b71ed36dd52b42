#!/bin/sh
# Runs the built program, $PROGRAM, on README.md's examples. It starts in an empty folder.
set -eu
examples=$(dirname "$0")/../examples

is_in_readme() { grep -qxF "    $1" "$examples/../README.md" && test -n "$1"; }

"$PROGRAM" "$examples/marimba.txt" "$examples/rondo.txt" rondo > summary
printf 'melody: 116 struck, 0 omitted\naccompaniment: 145 struck, 4 omitted\n' | diff - summary
test "$(wc -l < rondo/omitted.txt)" -eq 4
is_in_readme "$(head -n 1 rondo/omitted.txt)"

"$PROGRAM" "$examples/marimba.txt" "$examples/rondo.txt" moved --move-accompaniment 1 > summary
printf 'melody: 116 struck, 0 moved, 0 omitted\n' > expected
echo 'accompaniment: 145 struck, 4 moved, 0 omitted' >> expected
diff expected summary
is_in_readme "$(head -n 1 moved/moved.txt)"

# With a mark, the bass on beat 11 is struck, and just the B3 on either side gives way.
grep -q 'E3 (line 10, beat 11)' rondo/omitted.txt
sed '10s/E3/E3!/2' "$examples/rondo.txt" > marked.txt
"$PROGRAM" "$examples/marimba.txt" marked.txt marked > summary
printf 'melody: 116 struck, 0 omitted\naccompaniment: 144 struck, 5 omitted\n' > expected
echo 'marked: 1 struck, 0 omitted' >> expected
diff expected summary
test "$(grep -c -e 'B3 (line 10, beat 10.5)' -e 'B3 (line 10, beat 11.5)' marked/omitted.txt)" -eq 2

# The same input gives the same files.
"$PROGRAM" "$examples/marimba.txt" "$examples/rondo.txt" again > summary
diff -r rondo again

"$PROGRAM" --help | grep -q usage

code=0
"$PROGRAM" missing missing out 2> err || code=$?
test "$code" = 2
grep -q 'no such file or folder' err
test ! -e out
