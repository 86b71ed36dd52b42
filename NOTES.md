# Notes

## Open questions about the spec
- **When is a melody note "reachable"?** Here, when the arms could play it together with the other
  melody notes that are kept, if there were no accompaniment. Where melody notes rule each other
  out, the planner tries to keep as many as it can.
- **Can two rails serve one bar?** Here they can't. Each bar lies under one rail, as a marimba's
  naturals and sharps lie in two rows, so arms on different rails never meet.
- **Whose width counts, when two neighbors differ?** The wider one's, measured between their
  mallets. That's the safer reading of "closer than their width".
- **May a carriage move during its striking delay?** Here it may not. It stands over the bar from
  the moment that its hammer is fired until the hammer lands.
- **Does "in seconds" cover an arm that takes minutes to cross its rail?** Here it doesn't. Such an
  arm is planned for correctly, but the time grows with the square of the notes.
- **Which way does "needs 45 ms more" count, for two notes on one tick?** Here it's how much earlier
  the omitted note would have to be. If the two arms' delays differ, moving it later takes another
  amount, which the line doesn't give.

## Rules that must always hold
1. Arms on one rail never cross, and never come closer than their width.
2. No arm is asked to move faster than its speed, leave its rail, or strike sooner than its delay.
3. Every note is struck on its exact tick or listed as omitted, and never both.
4. An accompanying note is never kept at the cost of a reachable melody note.
5. The sound and the chart show what the arms do, and nothing that was omitted is heard.

## Other rules that a user would notice
- The arms are put in place before the piece starts, and a hammer may be fired before tick 0. So the
  first notes are never lost to a starting position.
- A carriage can start and stop at once. It has a top speed, and no limit on its acceleration.
- An idle arm moves only to get to its next bar or out of another's way. It sets off as some hammer
  on its rail is fired or lands, or at tick 0, so during a long rest it glides slowly all the way.
- The search may give up on an accompanying note without its line saying so.
- A pitch that's written twice for one tick is one note, and it's melody if either one is.
- A pitch that the machine has no bar for is omitted, and isn't an error.
- The melody is struck twice as hard as the accompaniment. The sound is scaled so that its loudest
  moment is just under full level, and it ends four seconds after the score's last note.
- The same input always gives the same files.
- Each output file is replaced whole, but the three aren't replaced together. After a failed write,
  or two runs into one folder at once, the folder can hold files from different runs.
- A run is refused if one of its outputs would overwrite one of its inputs.
- In both input files, a word that starts with # begins a comment.
