# Robot Mallet Band

Tells an arranger what a mechanical marimba can play. It gives a score's notes to arms that share
rails, plays the result, and says why each note that it left out wouldn't fit.

    stet build
    tmp/main examples/marimba.txt examples/rondo.txt out/rondo

That prints how many notes of each part were struck, and writes four files in the folder:

- **sound.wav** is what the hammers hit, at 48 kHz.
- **motion.svg** is the motion chart, for a browser. Time runs down the page, arms are ribbons,
  strikes are dots, moved notes are diamonds and omitted notes are red crosses.
- **omitted.txt** has a line for each omitted note. It names the arm that came nearest, and the
  played note that was most in that arm's way:

      0:04.750 accompaniment B3 (line 10, beat 9.5): naturals/bass needs 45 ms more between this and accompaniment E3 at 0:04.500

- **moved.txt** has a line for each moved note, and is empty if there are none:

      0:00.250 accompaniment C3 (line 3, beat 0.5): moved to C4, on front/solo

`--move-melody N` and `--move-accompaniment N` let a note of that part that can't be struck as
written move up or down by as many as N octaves, to any rail. N is from 0 to 4, and 0 by default. A
note takes the nearest octave that fits. A moved melody note may push out an accompanying one, and
accompaniment that moves up stays below the tune. NOTES.md has the exact rules. With either option,
the summary reads like `melody: 7 struck, 2 moved, 1 omitted`.

`--beam N` sets how many partial plans the search keeps (128 by default). More is slower, and may
save a few notes. The exit code is 0 even if notes were omitted, 2 for bad input, and 3 if a file
couldn't be written.

## When the search gives up

A search that takes seconds can't try every choice of arms, so on a crowded rail it can miss the
room for a note. These lines and their chart labels then end "(other choices of arms weren't all
tried)":

- An omitted melody note's, if the search gave up on any octave that it's allowed. The reason before
  those words is still about the written pitch.
- A moved or omitted marked note's, if it gave up on the written pitch.

Such a note may fit, and a note of a later rank may have its room. Before you rewrite it, try a
wider beam, such as `--beam 1024` or `--beam 4096`. Those are much slower, so try them on the
passage by itself, where the search also has more time for each note. Without the words, those notes
are known not to fit.

No other line ever says it. So an unmarked accompanying note may be omitted though it would fit, and
a moved note may have missed a nearer octave. Mark an accompanying note to find out about it.

## The machine

    rail front length 600
    arm left width 70 speed 1000 delay 40    # Arms go from left to right.
    arm right width 70 speed 1500 delay 30
    bar C4 at 100
    bar E4 at 220
    bar F#4 at 310

Arms and bars belong to the rail above them. Distances are whole millimeters, and a mallet can go
from 0 to its rail's length. Speeds are in millimeters a second. The delay is the milliseconds from
firing a hammer to its landing, and the carriage stands still for them. A rail can be up to 8 m long
with up to 64 arms, a speed up to 1,000,000, and a delay up to 30,000.

In both input files, a line ends at a line feed, a carriage return, or a carriage return and then a
line feed.

## The score

    tempo 120
    melody 0 1/2 E4 F#4 . E4
    accompaniment 1.5 1 C4 C4+E4

After the tempo, each line gives a part, the beat that it starts on (from 0), the beats from one
note to the next, and the notes. `.` is a rest and `+` makes a chord. Lines may overlap and come in
any order. A tick is a millisecond, and each note goes on the one nearest its beat, so at `tempo
60000` a beat is a tick. A decimal is rounded to nine places, and a fraction is exact. A piece can
last up to 12 hours.

In an accompaniment line, `!` straight after a pitch marks a note that matters, as in `C3!` or
`E4+C3!`. It's struck as written in preference to any number of unmarked accompanying notes, though
never at the melody's cost. If it still doesn't fit, it's moved or omitted like any other. It sounds
the same, and its own line and chart label have the `!`. The summary gets a third line, such as
`marked: 2 struck, 1 omitted`, whose notes count in the accompaniment's line too.

## How it plans

A score is planned in passes, and in each one the rails work by themselves (src/passes.stet). A beam
search (src/beam.stet) runs from the last note to the first, with each arm's range of positions
packed in one word (src/reach.stet). A second search (src/repair.stet) then tries to fit each
omitted note in, by handing other notes to different arms. The beam doesn't promise the fewest
omissions that are possible. The second search has a limited effort for each note, and less where
thousands of them are hard to decide.

Both searches run on the melody alone first. The notes that are left then take turns at their other
octaves, nearest first, by both searches again (src/octaves.stet). That settles which melody notes
are played, and the accompaniment then goes through the same steps around them, though its other
octaves only get the second search (src/draft.stet). Where the search gives up on a note, the notes
around it keep their arms from then on, so that no later pass leaves an arm free for it. A melody or
marked note that then has no room is tried once more with every arm free to change, just to find out
what its line should say.

If any notes are marked, they're fitted around the melody first, by both searches, as if they were
the whole accompaniment. That settles which are struck as written, and the unmarked notes then go
around both. After each of those steps, whether or not there are marks, the second search tries
what's left again, with the melody free to change arms too.

## How fast it is

These are for a busy concert of 85,000 notes an hour, with all the files written, on four cores
with AVX-512. `python3 bench/run.py tmp/main` measures them, and needs GNU time.

| Piece | Beam | Six arms | Twelve arms |
|-|-|-|-|
| An hour | 128 | 0.5 s, 22 MB | 0.6 s, 24 MB |
| Ten minutes | 512 | 0.15 s, 12 MB | 0.23 s, 12 MB |

With both `--move` options at 4, the hour takes about 1 s, and ten minutes of thick piano music with
its bass off the instrument take 0.8 s. With a quarter of its accompaniment marked, the hour takes
about as long as with none.

Ten minutes with thousands of notes that a rail of many arms can't fit take some 10 s, or 20 s with
both options at 4. Thick chords on dozens of slow arms can take a minute or two. An arm
that needs minutes to cross its rail is slow to plan for too, since any note can then be in any
other's way. With one of the six arms at 1 mm/s, ten minutes of the concert take 2 s, and an hour
takes 30 s.

Stretches of a piece are planned and recorded on all cores, and the files are written a piece at a
time (src/output.stet). The beam compares its plans through an index of bit sets
(src/covering.stet).

## What's proved

These hold for every machine, score and choice of options, on any run that finishes. They're claims
on the tuned code itself. src/rules.stet says when two strikes clash, src/plans.stet and
src/slots.stet say what a plan is, and the longer lemmas are in src/proofs/.

Below, an arm is *free* for a note if it could strike it while every other note keeps the arm that
it has. So a note that has no free arm might still fit if other notes changed arms. Only the
rules under "Giving up" exclude that.

**The arms** (src/motion.stet)
- On every tick, a rail's arms are on the rail, in order, and no nearer than their widths.
- From any tick to the next, no arm moves further than its speed allows.

**The notes that are struck** (src/plan.stet, src/performance.stet)
- The plan has exactly one entry for each note that was read.
- The planner's strikes never clash, however its searches are divided among cores. So no hammer is
  fired again before it lands. No two notes are struck on one bar on one tick.
- A hammer is fired once for each struck note, its arm's delay before the note's tick, and at no
  other time. From then until that tick, the arm stands over the bar of the pitch that's struck.

**The notes that are moved** (src/plan.stet, src/draft.stet, src/octaves.stet)
- A note moves by whole octaves, and no further than its part's option allows. Accompaniment that
  moves up stays below the tune.
- No arm is free for a moved note at its written pitch, or at an allowed octave that comes before
  the one that it took.
- A melody note that's struck without the options is still struck as written with them.
- A note that's struck without `--move-accompaniment` is struck at the same pitch with it.

**The notes that are marked** (src/plan.stet, src/draft.stet)
- The same marked notes are struck as written with the unmarked accompaniment as without it.
- A marked note is moved or omitted only if no arm is free for it as written, even with the unmarked
  and the moved accompaniment taken away.

**The notes that are omitted** (src/plan.stet, src/draft.stet)
- The same melody notes are struck, at the same pitches, with the accompaniment as without it.
- A note is omitted only if, at each octave that it's allowed, there's no bar, or another note has
  the bar, or no arm is free. For a melody note, that's so even with the accompaniment gone.
- The kind of reason that an omitted note is given is true of its written pitch.
- The rule for clashes refuses no two strikes that arms of those widths and speeds could make.

**Giving up** (src/plan.stet, src/draft.stet)
- Unless the plan records that the search gave up on it, an omitted melody note fits at no allowed
  octave beside the melody that's played, whichever arms play it.
- With the same exception, a moved or omitted marked note doesn't fit as written beside the melody
  and the marked notes that are struck as written, whichever arms play them.
- The plan records that of no other kind of note. That a line and its label then say so, and that
  it isn't recorded of a note that's known not to fit, are only tested.

**The files** (src/main.stet, src/output.stet)
- All four come from one plan. The sound is given just the notes that are struck, each with its
  tick, its part and the pitch that's struck. They're in order of time and then of that pitch, even
  where notes are moved. The chart is given paths that play those notes.
- The text for omitted.txt has one line for each note that isn't struck, and nothing else. That for
  moved.txt has one for each note that's struck at another pitch.
- A file is saved only after it's been found not to be one of the inputs.
- A score's notes come out in order of time, with no pitch twice on one tick. No pitch has bars
  under two rails.

The proofs stop where that data becomes samples, shapes and words, and they don't show that the two
files are read rightly. Nor do they show that a run always finishes, or that it never panics.

## What's checked on every run

A failed check stops the program before it writes anything.

- The carriages and hammers are run on one clock, and have to hit just the notes that the plan calls
  struck, each on its exact tick (`Performance.check`). That's a second opinion on what's proved
  above. That its own bookkeeping accepts every plan is only tested, on rails of every size.

## What's only tested

- The program doesn't panic on valid input, or on damaged input.
- How many notes are played. A beam that never fills finds the best plan on tiny rails, and the two
  searches give the same plans as plain versions that are kept in src/plain_*.tests. So it's only
  tested that the beam keeps the right plans, and that the search gives up only when its effort is
  spent.
- That any other note moves or is omitted only when no choice of arms has room for it at a better
  octave, even with the later ranks gone. It's tried against every choice on tiny rails, and needn't
  hold where the search gives up.
- That a melody which is moved into range is played as if it were written there, with the same
  accompaniment, where the beam has room for all of it.
- That a marked note long after the end changes nothing before it.
- The time that a crowded rail takes, and the memory that a slow arm does.
- Reading the options, the two files and the marks, putting a beat on its tick, which of two notes
  at one tick and pitch is kept, and the summary's counts.
- The samples, the chart's shapes and a line's wording, including which arm and note it names. Each
  matches a plain version. A script also reads a ten-minute chart back, and checks that each dot
  and diamond is on its arm's path and that no ribbons overlap.
- Each file is saved under its own name, with all its text or sound in order, and is replaced whole
  whatever fails.
- The files are the same however the work is divided, and on one core as on four.
