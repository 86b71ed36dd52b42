# Robot Mallet Band

This program is for an arranger who writes for a mechanical marimba. The marimba's mallets are on
arms that slide along shared rails, so a note can only be played if some arm gets to its bar in time
without running into another.

You give the program a description of the machine and a score. It chooses an arm for each note,
always putting the melody before the accompaniment. Then it gives you the sound, a chart of how the
arms move, and the reason for each note that it had to omit.

## The machine

A machine is a text file that lists its rails, each followed by its arms and its bars. These lines
are from examples/marimba.txt, which has two rails, six arms and four octaves:

    rail naturals length 1800
    arm bass width 90 speed 1000 delay 55
    arm tenor width 80 speed 1300 delay 45
    bar A2 at 60
    bar B2 at 120

The arms are listed from left to right, and those on different rails never meet. Distances are whole
millimeters, and a mallet can go from 0 to its rail's length. Speeds are in millimeters a second.
The delay is the milliseconds from firing a hammer to its landing, and the arm stands still over its
bar for them. A pitch is written like C4, F#3 or Bb5, where C4 is middle C, and it can have only one
bar on the whole machine.

## The score

A score is a text file too. These lines are from examples/rondo.txt:

    tempo 120
    melody        0     1/4   B4 A4 G#4 A4  C5 . . . D5 C5 B4 C5  E5 . . . F5 E5 D#5 E5
    accompaniment 1     1/2   A3 C4+E4 C4+E4 C4+E4  A3 C4+E4 C4+E4 C4+E4

The tempo is in beats a minute. Each line after it gives a part, the beat that it starts on
(counting from 0), the beats from one note to the next, and the notes. A `.` is a rest, and `+`
makes a chord. Lines may overlap and come in any order. A pitch that the machine has no bar for
isn't an error, but just a note that can't be struck as written.

Time is counted in ticks of a millisecond, and each note goes on the tick that's nearest its beat.
So at `tempo 60000` a beat is a tick. A decimal beat is rounded to nine places, and a fraction is
exact.

In both files, a word that starts with `#` begins a comment. A line ends at a line feed, a carriage
return, or a carriage return and then a line feed.

## Running it

From the top of the project, build the program. Then give it a machine, a score and a folder to
write in:

    stet build
    tmp/main examples/marimba.txt examples/rondo.txt out/rondo

It prints how many notes of each part were struck:

    melody: 116 struck, 0 omitted
    accompaniment: 145 struck, 4 omitted

It also writes four files in out/rondo:

- **sound.wav** is what the hammers hit, at 48 kHz.
- **motion.svg** is the motion chart, which a browser can show. Time runs down the page, and each
  arm is a ribbon. Struck notes are dots, moved notes are diamonds and omitted notes are red
  crosses.
- **omitted.txt** has a line for each omitted note.
- **moved.txt** has a line for each note that was moved to another octave. It's empty here, since
  notes only move if you allow it.

This is the first of the four lines in omitted.txt:

    0:04.750 accompaniment B3 (line 10, beat 9.5): naturals/bass needs 45 ms more between this and accompaniment E3 at 0:04.500

It gives the note's time and its place in the score. Then it names the rail and the arm that came
nearest to playing it, and the played note that was most in that arm's way.

The exit code is 0 even if notes were omitted. It's 2 for bad input, and 3 if a file couldn't be
written.

## Saving omitted notes

### Let them move by octaves

`--move-melody N` and `--move-accompaniment N` let a note of that part move up or down by as many as
N octaves, to any rail, if it can't be struck as written. N is from 0 to 4, and is 0 by default.
That saves all four of the rondo's notes:

    tmp/main examples/marimba.txt examples/rondo.txt out/moved --move-accompaniment 1

The summary now counts the moved notes too:

    melody: 116 struck, 0 moved, 0 omitted
    accompaniment: 145 struck, 4 moved, 0 omitted

This is the first line of out/moved/moved.txt:

    0:04.750 accompaniment B3 (line 10, beat 9.5): moved to B4, on naturals/alto

A note takes the nearest octave that fits. A moved melody note may push out an accompanying one, and
accompaniment that moves up stays below the tune. NOTES.md has the finer rules.

### Mark the ones that matter

In an accompaniment line, a `!` straight after a pitch marks that note, as in `C3!` or `E4+C3!`. A
marked note is struck as written in preference to any number of unmarked accompanying notes, though
never at the melody's cost. If it still doesn't fit, it's moved or omitted like any other.

It sounds the same, and its own line and chart label have the `!`. The summary gets a third line,
such as `marked: 1 struck, 0 omitted`, whose notes count in the accompaniment's line too.

### When the search gives up

A search that takes seconds can't try every choice of arms, so on a crowded rail it can miss the
room for a note. Two kinds of line, and their chart labels, then end with "(other choices of arms
weren't all tried)":

- An omitted melody note's line does, if the search gave up on any octave that the note is allowed.
  The reason before those words is still about the written pitch.
- A moved or omitted marked note's line does, if the search gave up on the written pitch.

Such a note may fit, and a less important note may have its room. Before you rewrite it, try a wider
search, such as `--beam 1024` or `--beam 4096`. That option sets how many partial plans the search
keeps, and is 128 by default. Wider searches are much slower, so try them on the passage by itself,
where the search also has more time for each note. Without those words, an omitted melody note is
known not to fit, and a moved or omitted marked note is known not to fit as written.

No other line ever says that the search gave up. So an unmarked accompanying note may be omitted
though it would fit, and a moved note may have missed a nearer octave. Mark an accompanying note to
find out about it.

## Limits and speed

A rail can be up to 8 m long, with up to 64 arms. A speed can be up to 1,000,000 mm/s, and a delay
up to 30,000 ms. Pitches go from C0 to G9, a piece can last up to 12 hours, and `--beam` goes from 1
to 4096. The program doesn't promise the fewest omissions that are possible.

These times are for a busy concert of 85,000 notes an hour, with all the files written, on four
cores with AVX-512. `python3 bench/run.py tmp/main` measures them, and needs GNU time.

| Piece | Beam | Six arms | Twelve arms |
|-|-|-|-|
| An hour | 128 | 0.5 s, 22 MB | 0.6 s, 24 MB |
| Ten minutes | 512 | 0.15 s, 12 MB | 0.23 s, 12 MB |

With both `--move` options at 4, the hour takes about 1 s, and ten minutes of thick piano music with
its bass off the instrument take 0.8 s. With a quarter of its accompaniment marked, the hour takes
about as long as with none.

Ten minutes with thousands of notes that a rail of many arms can't fit take some 10 s, or 20 s with
both options at 4. Thick chords on dozens of slow arms can take a minute or two. An arm that needs
minutes to cross its rail is slow to plan for too, since any note can then be in any other's way.
With one of the six arms at 1 mm/s, ten minutes of the concert take 2 s, and an hour takes 30 s.

## What's proved

Stet's prover has shown that the following hold for every machine, score and choice of options, on
any run that finishes. They're about the plan, which says what becomes of each note, and about the
arms' movements. The proofs begin once the two files have been read, and they stop where the plan
becomes sound, shapes and words.

Here an arm is *free* for a note if it could strike it while every other note keeps the arm that it
has. A note with no free arm might still fit if other notes changed arms. Only the rules under "When
a note doesn't fit at all" exclude that.

**The arms**
- On every tick, a rail's arms are on the rail, in order, and no nearer than their widths.
- From one tick to the next, no arm moves further than its speed allows.
- A hammer is fired once for each struck note, its arm's delay before the note's tick, and at no
  other time. It's never fired again before it lands, and until then its arm stands over the bar.
- The rule for when two strikes are in each other's way is no stricter than it has to be. It allows
  any two that arms of those widths and speeds could make.

**Every note**
- Each note that was read is struck as written, moved or omitted, and just one of those.
- No two notes are struck on one bar on one tick.

**The melody**
- The same melody notes are struck, at the same pitches, with the accompaniment as without it.
- A melody note that's struck without the `--move` options is still struck as written with them.

**Moved notes**
- A note moves by whole octaves, and no further than its part's option allows. Accompaniment that
  moves up stays below the tune.
- A note only moves past its written pitch, or past an allowed octave that it would rather have, if
  there's no bar there, or another note has the bar, or no arm is free.
- A note that's struck without `--move-accompaniment` is struck at the same pitch with it.

**Marked notes**
- The same marked notes are struck as written with the unmarked accompaniment as without it.
- A marked note is moved or omitted only if it has no bar, or the melody has its bar, or no arm is
  free for it even with the unmarked and the moved accompaniment taken away.

**Omitted notes**
- A note is omitted only if, at each octave that it's allowed, there's no bar, or another note has
  the bar, or no arm is free. For a melody note, that's so even with the accompaniment gone.
- The kind of reason that it's given is true of its written pitch. Which arm and note its line
  names, and how many milliseconds it asks for, are only tested.

**When a note doesn't fit at all**
- An omitted melody note fits at no allowed octave beside the melody that's played, whichever arms
  play it, unless the plan records that the search gave up on it.
- With the same exception, a moved or omitted marked note doesn't fit as written beside the melody
  and the marked notes that are struck as written.
- The plan records that of no other kind of note. It's only tested that a line and its label then
  say so, and that it isn't recorded of a note that's known not to fit.

**The files**
- All four are made from one plan. The sound is made from just the notes that are struck, each with
  its tick, its part and the pitch that's struck. The chart is made from movements that play them.
- The text for omitted.txt has one line for each omitted note, and nothing else. The text for
  moved.txt has one for each moved note.
- A file is saved only after it's been found not to be one of the inputs.

## What's checked on every run

Before it writes anything, the program runs the arms and hammers on one clock. It stops unless they
hit just the notes that the plan calls struck, each on its exact tick. That's a second opinion on
what's proved above. It's only tested, on rails of every size, that this check accepts a good plan.

## What's only tested

These have been tried on many examples, but aren't proved.

- The program finishes without crashing, on valid input and on damaged input.
- The options, the two files and the marks are read rightly. Each beat goes on its nearest tick, and
  the right note is kept where a pitch is written twice for one tick.
- As many notes are played as the searches should find. A wide enough beam finds the best plan on
  tiny rails, and both searches agree with slow, plain versions of themselves. So the search gives
  up only when its effort is spent.
- A note of any kind is moved or omitted only when no choice of arms has room for it at a better
  octave, even with the less important notes gone. That's tried against every choice on tiny rails,
  and needn't hold where the search gives up.
- A melody that's moved into range is played as if it were written there, with the same
  accompaniment, where the beam has room for all of it.
- A marked note long after the end changes nothing before it.
- The summary's counts are right. The sound, the chart's shapes and each line's wording match plain
  versions. On a ten-minute chart, each dot and diamond is on its arm's path and no ribbons overlap.
- Each file is saved under its own name, with all its text or sound in order, and is replaced whole
  whatever fails.
- The files are the same however the work is divided, and on one core as on four.
- A crowded rail takes seconds, and a slow arm takes little memory.

## For programmers

NOTES.md has the rules that must always hold. `stet test` runs the tests, and .ci/run is the whole
gate, with the proofs and the scripts in test/. The scripts in slow/ are run by hand.

To see how a score is planned, read these in order:

| File in src/ | What it does |
|-|-|
| plan.stet | It makes the plan, which has an entry for each note (entry.stet), and states the main claims. |
| draft.stet | It settles the notes one rank at a time, from the melody as written to the moved accompaniment. |
| passes.stet | It takes each rail's notes through the searches that a rank gets. |
| arrange.stet | It joins the two searches, and keeps what earlier ranks have settled. |
| beam.stet | It searches from the last note to the first, with each arm's range of positions packed in one word (reach.stet). |
| repair.stet | It tries to fit in each note that the beam omitted, by handing other notes to different arms. |
| reasons.stet | It gives each omitted note its reason, and blame.stet finds the note that's in its way. |

The repair search has a limited effort for each note, and less where thousands of them are hard to
decide. A note that it gives up on is called *undecided*. The notes around that one are then
*pinned* to their arms, so that no later pass leaves an arm free for it.

The claims are on the tuned code itself. src/rules.stet says when two strikes clash. src/slots.stet
says what a plan of a whole score is, and src/assignment.stet says the same for one rail's searches.
The claims about the arms are in src/motion.stet and src/performance.stet, those about the files are
in src/main.stet and src/output.stet, and the longer lemmas are in src/proofs/. The plain versions
that the tests compare with are in src/plain_*.tests.
