# Robot Mallet Band

Tells an arranger what a mechanical marimba can play. It gives a score's notes to arms that share
rails, plays the result, and says why each note that it left out wouldn't fit.

    stet build
    tmp/main examples/marimba.txt examples/rondo.txt out/rondo

That prints how many notes of each part were struck, and writes three files in the folder:

- **sound.wav** is what the hammers hit, at 48 kHz.
- **motion.svg** is the motion chart, for a browser. Time runs down the page, arms are ribbons,
  strikes are dots and omitted notes are red crosses.
- **omitted.txt** has a line for each omitted note. It names the arm that came nearest, and the
  played note that was most in that arm's way:

      0:04.750 accompaniment B3 (line 10, beat 9.5): naturals/bass needs 45 ms more between this and accompaniment E3 at 0:04.500

`--beam N` sets how many partial plans the search keeps (128 by default). More is slower, and may
save a few notes. The exit code is 0 even if notes were omitted, 2 for bad input, and 3 if a file
couldn't be written.

## The machine

    rail front length 600
    arm left width 70 speed 1000 delay 40    # Arms go from left to right.
    arm right width 70 speed 1500 delay 30
    bar C4 at 100
    bar E4 at 220
    bar F#4 at 310

Arms and bars belong to the rail above them. Distances are whole millimeters, and a mallet can go
from 0 to its rail's length. Speeds are in millimeters a second. The delay is the milliseconds from
firing a hammer to its landing, and the carriage stands still for them. A rail can be up to 8 m long
with up to 64 arms, a speed up to 1,000,000, and a delay up to 30,000.

## The score

    tempo 120
    melody 0 1/2 E4 F#4 . E4
    accompaniment 1.5 1 C4 C4+E4

After the tempo, each line gives a part, the beat that it starts on (from 0), the beats from one
note to the next, and the notes. `.` is a rest and `+` makes a chord. Lines may overlap and come in
any order. A tick is a millisecond, and each note goes on the one nearest its beat, so at
`tempo 60000` a beat is a tick. A decimal is rounded to nine places, and a fraction is exact. A piece
can last up to 12 hours.

## How it plans

Each rail is planned by itself. A beam search (src/beam.stet) runs from the last note to the first,
with each arm's range of positions packed in one word (src/reach.stet). A second search
(src/repair.stet) then tries to fit each omitted note in, by handing other notes to different arms.
Both run on the melody alone first, and that settles which melody notes are played
(src/arrange.stet). The beam doesn't promise the fewest omissions that are possible. The second
search has a limited effort for each note, and less where thousands of them are hard to decide.

## How fast it is

These are for a busy concert of 85,000 notes an hour, with all three files written, on four cores
with AVX-512. `python3 bench/run.py tmp/main` measures them, and needs GNU time.

| Piece | Beam | Six arms | Twelve arms |
|-|-|-|-|
| An hour | 128 | 0.4 s, 20 MB | 0.5 s, 22 MB |
| Ten minutes | 512 | 0.12 s, 11 MB | 0.21 s, 12 MB |

Ten minutes with thousands of melody notes that a rail of many arms can't fit take some 10 s. An arm
that needs minutes to cross its rail is worse, since any note can then be in any other's way. With
one of the six arms at 1 mm/s, ten minutes of the concert take 1 s, and an hour takes 16 s.

Stretches of a piece are planned and recorded on all cores, and the files are written a piece at a
time (src/output.stet). The beam compares its plans through an index of bit sets (src/covering.stet).

## What's proved

These hold for every machine, score and beam, on any run that finishes. They're claims on the tuned
code itself. src/rules.stet says when two strikes clash, src/plans.stet says what a plan is, and the
longer lemmas are in src/proofs/.

**The arms** (src/motion.stet)
- On every tick, a rail's arms are on the rail, in order, and no nearer than their widths.
- From any tick to the next, no arm moves further than its speed allows.

**The notes that are struck** (src/plan.stet, src/performance.stet)
- The plan has exactly one entry for each note that was read.
- The planner's strikes never clash, however its searches are divided among cores. So no hammer is
  fired again before it lands.
- A hammer is fired once for each struck note, its arm's delay before the note's tick, and at no
  other time. From then until that tick, the arm stands over the note's bar.

**The notes that are omitted** (src/plan.stet, src/arrange.stet)
- The same melody notes are struck with the accompaniment as without it.
- A note is omitted only if it has no bar, if no arm can get to its bar, or if each arm that can
  would clash with a note that's played. For a melody note, those are other melody notes.
- No other choice of arms has room for an omitted melody note beside the melody notes that are
  played, even with the accompaniment gone. That leaves out any note whose line says that the search
  gave up, as it can on a very crowded rail.
- The rule for clashes refuses no two strikes that arms of those widths and speeds could make.

**The files** (src/main.stet, src/output.stet)
- All three come from one plan. The sound is given just the notes that are struck, each with its
  tick, pitch and part. The chart is given paths that play those notes.
- The pieces of omitted.txt, joined in order, have one line for each note that isn't struck, and
  nothing else.
- A file is saved only after it's been found not to be one of the inputs.
- A score's notes come out in order of time, with no pitch twice on one tick. No pitch has bars under
  two rails.

The proofs stop where that data becomes samples, shapes and words, and they begin after the two
files have been read. They don't show that a run always finishes, or that it never panics.

## What's checked on every run

A failed check stops the program before it writes anything.

- The carriages and hammers are run on one clock, and have to hit just the notes that the plan calls
  struck, each on its exact tick (`Performance.check`). That's a second opinion on what's proved
  above. That its own bookkeeping accepts every plan is only tested, on rails of every size.

## What's only tested

- The program doesn't panic on valid input, or on damaged input.
- How many notes are played. A beam that never fills finds the best plan on tiny rails, and the two
  searches give the same plans as plain versions that are kept in src/plain_*.tests. So it's only
  tested that the beam keeps the right plans, and that the search gives up only when its effort is
  spent.
- The time that a crowded rail takes, and the memory that a slow arm does.
- Reading the two files, and putting a beat on its tick.
- The samples, the chart's shapes and a line's wording, including which arm and note it names. Each
  matches a plain version. A script also reads a ten-minute chart back, and checks that each dot
  is on its arm's path and that no ribbons overlap.
- A file's pieces are written once each and in order, and the file is replaced whole whatever fails.
- The files are the same however the work is divided, and on one core as on four.
