# Notes

## Rules that must always hold
1. Arms on one rail never cross, and never come closer than their width. Where two neighbors' widths
   differ, the wider one counts, measured between their mallets.
2. No arm is asked to move faster than its speed, leave its rail, or strike sooner than its delay.
3. Every note is struck as written, listed as moved or listed as omitted, and just one of those. A
   note that's struck or moved is on its exact tick, and one strike plays one note.
4. No note is omitted while an arm is free for it at an octave that it's allowed.
5. Notes rank in this order: melody as written, moved melody, marked notes as written, other
   accompaniment as written, moved accompaniment. None gives way to a later rank, and so an
   accompanying note is never kept at the cost of a reachable melody note. The same notes of a rank
   are struck, at the same pitches, if the later ranks' notes or `--move` options are taken away.
6. Unless its line says that the search gave up, a refused melody or marked note doesn't fit,
   whichever arms play the notes. An omitted melody note fits at no allowed octave beside the melody
   that's played. A moved or omitted marked note doesn't fit as written beside the melody and the
   marked notes that are struck as written.
7. The sound and the chart show what the arms do, and nothing that was omitted is heard.
8. Ten busy minutes take seconds.

## Other rules that a user would notice

**Which notes are played**
- A melody note is reachable when the arms could play it, as written or at any octave that it's
  allowed, together with the other melody notes that are kept, if there were no accompaniment.
- Where melody notes rule each other out, or marked notes do, the planner tries to keep as many as
  it can as written.
- The melody may change arms to fit accompaniment in, whether or not the score has marks. A plain
  score's notes matter more than the time that this takes.
- A pitch that's written twice for one tick is one note. It's plain melody if either one is melody,
  and otherwise it's marked if either one is, and has that one's line. A mark that's lost to the
  melody doesn't bring the summary's third line.

**Moved notes**
- Of two octaves that are equally near, melody goes up and accompaniment goes down. Where moved
  notes of one part want the same room, the one that moves less has it.
- A note can't move to a pitch that's struck on its tick, except that melody may take an
  accompanying note's.
- The tune that rising accompaniment stays below is the highest melody pitch struck on its tick or,
  if there's none, on the latest earlier tick that has any. Before the first struck melody note
  there's no limit.
- A mark only counts at the written pitch. So a marked note that can't be struck there is omitted if
  unmarked notes have the room at its other octaves.
- Moving the melody leaves about as much room for the accompaniment as writing those moves by hand.

**What a line says**
- An omitted note's reason is about its written pitch. The note in its way is named by the pitch
  that's struck, with no `!`, and may be a moved one. For a marked note, it's melody or a marked
  note that's struck as written.
- For two notes on one tick, "needs 45 ms more" is how much earlier the omitted one would have to
  be.
- A line also says that the search gave up if its note would only fit by changing the arms around
  a melody note that the search gave up on. Those have to stay as they are, for rule 4.

**How the arms move**
- The arms are put in place before the piece starts, and a hammer may be fired before tick 0. So the
  first notes are never lost to a starting position.
- A carriage can start and stop at once. It has a top speed, and no limit on its acceleration.
- An idle arm moves only to get to its next bar or out of another's way. It sets off as some hammer
  on its rail is fired or lands, or at tick 0, so during a long rest it glides slowly all the way.

**The files**
- The melody is struck twice as hard as the accompaniment. The sound is scaled so that its loudest
  moment is just under full level, and it ends four seconds after the score's last note.
- The chart explains its diamonds only if it has any.
- The same input always gives the same files.
- Each output file is replaced whole, but the four aren't replaced together. After a failed write,
  or two runs into one folder at once, the folder can hold files from different runs.
- A run is refused if one of its outputs would overwrite one of its inputs.
