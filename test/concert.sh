#!/bin/sh
# Plays ten minutes of the concert load, on one core and on several, since only the built program
# uses threads. The checksums are those of the files that it wrote before it was tuned.
set -eu
top=$(dirname "$0")/..
python3 "$top/bench/concert.py" 10 > score

check() {
  for cores in 1 4; do
    STET_CORES=$cores "$PROGRAM" "$top/$1" score out --beam 512 > summary
    test "$(cat out/sound.wav out/motion.svg out/omitted.txt | cksum)" = "$2"
  done
}

check examples/marimba.txt "3723951665 62331889"
check bench/twelve_arms.txt "2425882180 61841020"

# Moved notes don't depend on the cores either.
for cores in 1 4; do
  STET_CORES=$cores "$PROGRAM" "$top/examples/marimba.txt" score "moved$cores" \
    --move-melody 4 --move-accompaniment 4 > summary
done
test -s moved1/moved.txt
diff -r moved1 moved4

# Nor do marked ones. This marks the lowest note of each chord.
sed '/^accompaniment/s/ \([A-G][^+]*\)+/ \1!+/g' score > marked
for cores in 1 4; do
  STET_CORES=$cores "$PROGRAM" "$top/examples/marimba.txt" marked "marked$cores" > summary
done
grep -q '^marked: ' summary
diff -r marked1 marked4
