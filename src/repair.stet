// Fits omitted notes into a plan by handing other notes to different arms.
//
// A beam can miss a plan, but this search tries every way, so it can also show that there's none.
// It keeps the set of arms that each played note could still have, and narrows those outward from
// the new note. Only a note that has lost its own arm needs a guess, so the work stays local.
//
// For that reason stretches of a piece can be tried at once, each as if nothing before it had
// changed. An attempt is only made again if it looked at a note for which that was wrong.
import parallel
import ./beam { Assignment }
import ./mechanics { ArmSet, each_arm, only }
import ./score { Part }
import ./timeline { Timeline }

type Verdict = added | impossible | undecided

// A note's options before they were narrowed.
data Change { note: Size, before: ArmSet }
data Guess { note: Size, arm: Size, changes_before: Size }

// A note's new arm.
data Move { note: Size, arm: u8 }

// What came of trying to add a note. It depended only on the notes from `lowest` to `highest`, and
// on their neighbors.
data Attempt { note: Size, verdict: Verdict, lowest: Size, highest: Size, move_count: Size }

// Attempts that were made as if there were only the notes from `first` up to `end`, and that count
// notes from `first`. The moves are those of the first attempt, then those of the second, and so
// on.
data Journal { first: Size, end: Size, attempts: List<Attempt> = [], moves: List<Move> = [] }

type Search {
  timeline: read Timeline,
  arms: List<ArmSet>,     // Each note's one arm.
  options: List<ArmSet>,  // Both are empty for a note that's omitted.
  changes: List<Change> = [],
  effort_left: Int = 0,
  lowest: Size = 0,
  highest: Size = 0,
  ruled_out: List<(Size, ArmSet)> = [],
}

const most_stretches = 12

// Adds each omitted note of one part that can be played along with all the notes that already are.
// Notes of the other part keep their arms. `effort` is about how many pairs of notes may be
// compared for one addition. Returns the notes for which that wasn't enough to decide. Even those
// are known not to fit unless another note changes arms.
//
// `stretch` is the fewest omitted notes that are worth a thread, and doesn't affect the result.
pub fn add_omitted(
  timeline: Timeline,
  edit arms: Assignment,
  part: Part,
  effort: Int,
  stretch: Size = 100,
) -> List<Size> {
  var omitted = List<Size>()
  for note, request in timeline.requests {
    if request.part == part and arms[note] is none { omitted.push(note) }
  }

  if omitted.is_empty() { return [] }
  count = (omitted.size / stretch).clamp(1, most_stretches)
  journals = parallel.filled_by(count, index => {
    notes = omitted[omitted.size * index / count..omitted.size * (index + 1) / count]
    try_apart(timeline, arms, notes, effort, margin: 2 * stretch)
  })

  var search = Search(timeline, arms, part), undecided = search.merge(journals, effort)

  // Later repairs may have cleared the way for some of these.
  undecided.retain(note => {
    arm = search.free_arm(note) else return true
    search.apply([Move { note, arm }])
    false
  })

  for note, edit arm in arms {
    if search.arms[note] != 0 { arm = u8(search.arms[note].trailing_zeros()) }
  }

  undecided
}

// Tries to add some notes of one part, in a copy of the plan that reaches a little way past them.
fn try_apart(timeline: Timeline, arms: [u8?], notes: [Size], effort: Int, margin: Size) -> Journal {
  (first, end) = (max(notes[0] - margin, 0), min(notes[notes.size - 1] + margin, arms.size))
  excerpt = Timeline(timeline.mechanics, timeline.requests[first..end])
  var search = Search(excerpt, arms[first..end], timeline.requests[notes[0]].part)
  var journal = Journal { first, end }
  for note in notes {
    attempt = search.attempt(note - first, effort, edit journal.moves)
    journal.attempts.push(attempt)
  }

  journal
}

fn Search.new(timeline: Timeline, assignment: [u8?], part: Part) -> Search {
  arms = timeline.arm_sets(note => assignment[note].map(arm => only(arm)) else 0)
  options = timeline.arm_sets(note => {
    may_move = arms[note] != 0 and timeline.requests[note].part == part
    if may_move { timeline.arms_over(note) } else { arms[note] }
  })

  Search { timeline, arms, options }
}

// Has the effect of making the journals' attempts one after another. Returns the undecided notes.
fn Search.merge(edit self, journals: [Journal], effort: Int) -> List<Size> {
  var undecided = List<Size>(), moves = List<Move>(), moved_end = 0
  for journal in journals {
    // From this note on, the plan is as the journal's next attempt saw it.
    var agreed_from = max(moved_end, journal.first), next_move = 0
    for attempt in journal.attempts {
      note = journal.first + attempt.note
      noted = journal.moves[next_move..next_move + attempt.move_count].map(move => {
        Move { ..move, note: journal.first + move.note }
      })

      next_move += attempt.move_count
      (first_seen, _) = @timeline.neighbors(journal.first + attempt.lowest)
      (_, end_seen) = @timeline.neighbors(journal.first + attempt.highest)

      var verdict = attempt.verdict
      moves.clear()
      if agreed_from <= first_seen and end_seen <= journal.end {
        moves.extend(noted)
        @apply(moves)
      } else {
        verdict = @attempt(note, effort, edit moves).verdict
        if moves != noted {
          agreed_from = max(agreed_from, max(end_of(moves), end_of(noted)))
        }
      }

      moved_end = max(moved_end, end_of(moves))
      if verdict is :undecided { undecided.push(note) }
    }
  }

  undecided
}

fn end_of(moves: [Move]) -> Int { moves.map(move => move.note + 1).max() else 0 }

// Tries to add a note. It makes the moves that this takes, and adds them to `moves`.
fn Search.attempt(edit self, note: Size, effort: Int, edit moves: List<Move>) -> Attempt {
  first_move = moves.size
  (@lowest, @highest) = (note, note)
  verdict: Verdict = if @free_arm(note) is some(arm) {
    moves.push(Move { note, arm })
    :added
  } else {
    @find_moves(note, effort, edit moves)
  }

  @apply(moves[first_move..])
  Attempt { note, verdict, lowest: @lowest, highest: @highest, move_count: moves.size - first_move }
}

fn Search.apply(edit self, moves: [Move]) {
  for move in moves {
    @arms[move.note] = only(move.arm)
    @options[move.note] = @timeline.arms_over(move.note)
  }
}

// Returns the first arm that can play a note while every other note keeps its arm.
fn Search.free_arm(edit self, note: Size) -> u8? {
  var untried = @timeline.arms_over(note)
  while untried != 0 {
    arm = untried.trailing_zeros()
    @timeline.find_ruled_out(note, only(arm), @arms, edit @ruled_out)
    if @ruled_out.is_empty() { return u8(arm) }
    untried &= untried - 1
  }

  none
}

fn Search.find_moves(edit self, note: Size, effort: Int, edit moves: List<Move>) -> Verdict {
  in_range = @timeline.arms_over(note)
  if in_range == 0 { return :impossible }

  @effort_left = effort
  verdict = @backtrack(note, in_range)
  if verdict is :added {
    for change in @changes {
      if not @is_displaced(change.note) { continue }
      moves.push(Move { note: change.note, arm: u8(@options[change.note].trailing_zeros()) })
    }
  }

  @undo(0)
  verdict
}

// Guesses until each displaced note has just one option. That clashes with no option of any other
// note, and the notes that keep their arms didn't clash before, so the whole is then a plan.
fn Search.backtrack(edit self, new_note: Size, in_range: ArmSet) -> Verdict {
  var guesses = List<Guess>(), is_possible = @narrow(new_note, in_range)
  loop {
    if is_possible {
      if @effort_left < 0 { return :undecided }
      note = @most_constrained() else return :added
      arm = nearest(@options[note], if @arms[note] == 0 { 0 } else { @arms[note].trailing_zeros() })
      guesses.push(Guess { note, arm, changes_before: @changes.size })
      is_possible = @narrow(note, only(arm))
    } else {
      wrong = guesses.pop() else return :impossible
      @undo(wrong.changes_before)
      is_possible = @narrow(wrong.note, @options[wrong.note] & ~only(wrong.arm))
    }
  }
}

// Sets a note's options, and takes from other notes the arms that this rules out, and so on.
// Returns false if that leaves some note with none. It stops early if the effort runs out.
fn Search.narrow(edit self, note: Size, options: ArmSet) -> Bool {
  var next = @changes.size
  @set_options(note, options)
  while next < @changes.size and @effort_left >= 0 {
    changed = @changes[next].note
    (first, end) = @timeline.neighbors(changed)
    @effort_left -= end - first
    (@lowest, @highest) = (min(@lowest, changed), max(@highest, changed))
    @timeline.find_ruled_out(changed, @options[changed], @options, edit @ruled_out)
    for at in 0..@ruled_out.size {
      (other, lost) = @ruled_out[at]
      if lost == @options[other] { return false }
      @set_options(other, @options[other] & ~lost)
    }

    next += 1
  }

  true
}

fn Search.set_options(edit self, note: Size, options: ArmSet) {
  @changes.push(Change { note, before: @options[note] })
  @options[note] = options
}

fn Search.undo(edit self, count_to_keep: Size) {
  for change in reverse @changes[count_to_keep..] { @options[change.note] = change.before }
  @changes.truncate(count_to_keep)
}

fn Search.is_displaced(self, note: Size) -> Bool { @options[note] & @arms[note] == 0 }

// Returns the displaced note with the fewest options, among those that have a choice.
fn Search.most_constrained(self) -> Size? {
  var best: Size? = none, fewest = Int.max_value()
  for change in @changes {
    count = @options[change.note].count_ones()
    if 1 < count < fewest and @is_displaced(change.note) { (best, fewest) = (change.note, count) }
  }

  best
}

fn nearest(arms: ArmSet, wanted: Size) -> Size {
  var best: Size = arms.trailing_zeros()
  each_arm(arms, arm => if (arm - wanted).abs() < (best - wanted).abs() { best = arm })
  best
}
