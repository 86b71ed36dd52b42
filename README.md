# Robot Mallet Band

Tells an arranger what a mechanical marimba can play. It gives a score's notes to arms that share
rails, plays the result, and says why each note that it left out wouldn't fit.

    stet build
    tmp/main examples/marimba.txt examples/rondo.txt out/rondo

That prints how many notes of each part were struck, and writes three files in the folder:

- **sound.wav** is what the hammers hit, at 48 kHz.
- **motion.svg** is the motion chart, for a browser. Time runs down the page, arms are ribbons,
  strikes are dots and omitted notes are red crosses.
- **omitted.txt** has a line for each omitted note. It names the arm that came nearest, and the
  played note that was most in that arm's way:

      0:04.750 accompaniment B3 (line 10, beat 9.5): naturals/bass needs 45 ms more between this and accompaniment E3 at 0:04.500

`--beam N` sets how many partial plans the search keeps (128 by default). More is slower, and may
save a few notes. The exit code is 0 even if notes were omitted, 2 for bad input, and 3 if a file
couldn't be written.

## The machine

    rail front length 600
    arm left width 70 speed 1000 delay 40    # Arms go from left to right.
    arm right width 70 speed 1500 delay 30
    bar C4 at 100
    bar E4 at 220
    bar F#4 at 310

Arms and bars belong to the rail above them. Distances are whole millimeters, and a mallet can go
from 0 to its rail's length. Speeds are in millimeters a second. The delay is the milliseconds from
firing a hammer to its landing, and the carriage stands still for them. A rail can be up to 8 m long
with up to 64 arms, a speed up to 1,000,000, and a delay up to 30,000.

## The score

    tempo 120
    melody 0 1/2 E4 F#4 . E4
    accompaniment 1.5 1 C4 C4+E4

After the tempo, each line gives a part, the beat that it starts on (from 0), the beats from one
note to the next, and the notes. `.` is a rest and `+` makes a chord. Lines may overlap and come in
any order. A tick is a millisecond, and each note goes on the one nearest its beat, so at
`tempo 60000` a beat is a tick. A piece can last up to 12 hours.

## How it plans

Each rail is planned by itself. A beam search (src/beam.stet) runs from the last note to the first,
with each arm's range of positions packed in one word (src/reach.stet). A second search
(src/repair.stet) then tries to fit each omitted note in, by handing other notes to different arms.
Both run on the melody alone first, and that settles which melody notes are played
(src/arrange.stet). The beam doesn't promise the fewest omissions that are possible.

## How fast it is

These are for a busy concert of 85,000 notes an hour, with all three files written, on four cores
with AVX-512. `python3 bench/run.py tmp/main` measures them, and needs GNU time.

| Piece | Beam | Six arms | Twelve arms |
|-|-|-|-|
| An hour | 128 | 0.4 s, 20 MB | 0.5 s, 22 MB |
| Ten minutes | 512 | 0.12 s, 11 MB | 0.21 s, 12 MB |

Stretches of a piece are planned and recorded on all cores, and the files are written a piece at a
time (src/output.stet). The beam compares its plans through an index of bit sets (src/covering.stet).

## What's proved

- On every tick, a rail's arms are on the rail, in order, and no nearer than their widths. The proof
  starts from their positions on the ticks when a hammer is fired or lands, which are checked on
  every run.
- From any tick to the next, no arm moves further than its speed allows. This starts from the same
  checked positions.
- The plan has exactly one entry for each note that was read, and an entry has a reason for being
  omitted just when it isn't struck.
- The pieces of omitted.txt, joined in order, have one line for each entry that isn't struck, and
  nothing else. A line's wording, and writing the pieces in that order, are only tested.
- The planner's tables say that two strikes clash just when the rule in src/rules.stet does, and
  just then is the time that's said to be missing more than 0. Strikes that are further apart than
  the planner looks never clash.
- Packing an arm's range into a word loses nothing, one subtraction compares two words rightly, and
  joining two keeps the tighter of each limit. As src/reach.stet goes back through a piece, the
  words allow a strike just when it's in range and clashes with none of the later ones.

## What's checked on every run

A failed check stops the program before it writes anything.

- No arm has to go faster than its speed, move while its hammer falls, or fire again before it lands.
- The hammers hit just the notes that the plan calls struck, each on its exact tick.
- For each omitted melody note, every arm that can get to its bar is blocked by another melody note.
  So dropping accompanying notes wouldn't free an arm for it.

## What's only tested

- The same melody notes are played with the accompaniment as without it.
- No other choice of arms has room for an omitted melody note beside those that are played. On a
  very crowded rail the search can give up before it knows, and the note's line then says so.
- The rule for which strikes clash agrees with a model that tries every position on every tick, and
  a beam that never fills finds the best plan. These use tiny rails.
- The two searches, which apply that rule in vectors, give the same plans as plain versions that
  are kept in src/plain_*.tests. The sound, the chart and the list match their plain versions too.
- The files are the same however the work is divided, and on one core as on four.
- Reading the two files, the sound, the chart and the wording of the list.
