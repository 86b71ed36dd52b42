# Reviews

## 2027-01-07, after marked notes were added

I found one bug, and have four questions for the owner.

### Bug: a marked note is omitted, and an unmarked one is struck in its place

Take a minute of the concert on a rail of 16 arms, and mark just the accompanying notes that are
struck when nothing is marked. From the project's top, after `stet build`:

    python3 - > tmp/row.txt <<'END'
    print("rail row length 2500")
    for i in range(16): print(f"arm a{i} width 60 speed 200 delay 40")
    names = "C C# D D# E F F# G G# A A# B".split()
    for p in range(45, 94): print(f"bar {names[p % 12]}{p // 12 - 1} at {50 * (p - 44)}")
    END
    python3 bench/concert.py 1 6 > tmp/score.txt
    tmp/main tmp/row.txt tmp/score.txt tmp/plain
    grep -o 'accompaniment [^<]*)</title></circle>' tmp/plain/motion.svg |
      sed 's/accompaniment \([^ ]*\) .*beat \(.*\)).*/accompaniment \2 1 \1!/' >> tmp/score.txt
    tmp/main tmp/row.txt tmp/score.txt tmp/marked

**The right answer** is `marked: 468 struck, 0 omitted`. The first run strikes those 468 notes with
the whole melody, so none of them rules out another. A marked note is struck in preference to
unmarked ones, and is never omitted to leave room for one (README.md, and rule 8 in NOTES.md).

**The program** prints `marked: 457 struck, 11 omitted`, and strikes 16 unmarked notes. At 0:24.250
the first run strikes A3 and omits F3. Once A3 is marked, it strikes the unmarked F3 and writes:

    0:24.250 accompaniment A3! (line 295, beat 48.5): row/a3 needs 790 ms more between this and accompaniment F3 at 0:24.000

By a separate solver, that A3 fits beside the melody and the struck marked notes, and doesn't once
the F3 on its tick is added. No line says that the search gave up, so the arranger is told that the
marks conflict when they don't. NOTES.md allows the search to give up unsaid, but not a marked note
to give way to a later rank.

`--beam 512` still omits 8, and `--beam 4096` none. Ten minutes (seed 1) lose 133 marked notes on
this rail, or 43 with only three in ten of those notes marked. With everything marked that was
struck, they lose 16 on ten arms (width 50, speed 400, delay 100). I didn't see it on
examples/marimba.txt or bench/twelve_arms.txt at the default beam, or with just a few marks.

### For the owner to decide

1. **May a reachable melody note be lost where the search gives up?** SPEC.md says never for the
   accompaniment's sake. On the rail above, take the first 40 s of `concert.py 1`, write the 735
   notes that are struck as melody, and the rest as accompaniment. Five melody notes are omitted
   though all fit, and 34 accompanying ones are struck. The five lines do say that the search gave
   up, and the summary doesn't.
2. **Should a score with no marks and no options omit a note that fits?** On examples/marimba.txt,
   this omits the D3, as "needs 110 ms more between this and melody A2":

       tempo 120
       melody 0.25 1/4 D4 . A2 . . B3+G3 A5
       accompaniment 0.5 1/4 D3 . . . D6+E4+G5 F5+A4+D6

   It's struck as written with `--move-accompaniment 1`, or if `accompaniment 100 1 C4!` is added,
   50 s later. NOTES.md calls that "a few more notes". On test/crowded.py's 20 arms, 12 marks take
   ten minutes of the concert from 2,714 accompanying notes struck to 3,322.
3. **How crowded may a piece be and still take "seconds"?** I used ten minutes of sixteenths at
   tempo 160, each a random melody note over a random chord of six, on the bars above. Here no arm
   needs as much as a minute to cross its rail. The example's machine takes under a second.

   | Arms | Width, speed, delay | No marks | Three notes in ten marked |
   |-|-|-|-|
   | 16 | 60, 200, 40 | 5 s | 8 s |
   | 24 | 40, 100, 100 | 27 to 46 s | 35 to 40 s |
   | 64 | 10, 50, 2000 | 65 s | 130 s |

4. **Should an unmarked note outrank a marked one that has to move?** With one arm, bars for C4 and
   E4, and `--move-accompaniment 1`, `C3!+E4` strikes the E4 and omits the C3!. Its line only says
   that there's no such bar. That follows "a mark has no say in moving", but the arranger loses the
   note that was marked, and keeps the filler.

### What else I tried, and found right

- 8,000 small random machines and scores, with marks, unisons, both options and three beams, against
  a separate solver. I checked which of two notes at one pitch is kept, the summary, both lists
  against the chart, the rank of each note that's blamed, and that no note had room at a better
  octave. Only question 2 came up.
- 320 short pieces on eight machines, marking one struck note or half of them. None was lost.
- 24 runs with no marks, against the program from before there were marks. All files were the same.
- A marked or moved note's sound, against the same note written plainly.
- Misplaced marks, enharmonic unisons, odd beats, CRLF, an empty score, and control characters and
  markup in names.
- Inputs through pipes and links, a folder through a link, and an input that's also an output.

I didn't look at the chart as a picture, or run a piece longer than ten minutes.
