// Fits omitted notes into a plan by handing other notes to different arms.
//
// A beam can miss a plan, but this search tries every way, so it can also show that there's none.
// It keeps the set of arms that each played note could still have, and narrows those outward from
// the new note. Only a note that has lost its own arm needs a guess, so the work stays local.
//
// For that reason stretches of a piece can be tried at once, each as if nothing before it had
// changed. An attempt is only made again if it looked at a note for which that was wrong.
part proofs/repair, proofs/journals

import parallel
import ./assignment { Assignment, Request, arm_at }
import ./indexes { indexes_where }
import ./mechanics { ArmSet, each_arm, is_only, only }
import ./rail { Rail, max_arms }
import ./rules
import ./score { ticks_per_second }
import ./timeline { Timeline }

// A note is undecided if the search gives up on it, with its effort spent.
type Verdict = added | impossible | undecided

// A note's options before they were narrowed.
data Change { note: Size, before: ArmSet }
data Guess { note: Size, arm: Size, changes_before: Size }

// A note's new arm.
data Move { note: Size, arm: u8 }

// What came of trying to add a note. It depended only on the notes from `lowest` to `highest`, and
// on their neighbors.
data Attempt { note: Size, verdict: Verdict, lowest: Size, highest: Size, moves: List<Move> }

// Attempts that were made as if there were only the notes from `first` up to `end`, and that count
// notes from `first`. The steps are the plan before each attempt, and after the last.
data Journal { first: Size, end: Size, attempts: List<Attempt>, steps: ProofOnly<List<List<u8?>>> }

type Search {
  timeline: read Timeline,
  arms: List<ArmSet>,     // Each note's one arm.
  options: List<ArmSet>,  // Both are empty for a note that's omitted.
  changes: List<Change> = [],
  effort_left: Int = 0,
  lowest: Size = 0,
  highest: Size = 0,
  ruled_out: List<(Size, ArmSet)> = [],

  plan: ProofOnly<List<u8?>>,             // The same as `arms`.
  states: ProofOnly<List<List<ArmSet>>>,  // The options before each change, and then now.
}
  claim Piece.of(@timeline).is_plan(@plan) and @arms.size >= @plan.size
  claim every note in 0..@plan.size { is_only(@arms[note], arm_at(@plan, note)) }
  claim is_log(@changes, @states, @options)
  claim Piece.of(@timeline).is_start(@plan, -1, @states[0])

spec fn Search.piece(self) -> Piece { Piece.of(@timeline) }

// The changes so far have all been followed up.
spec fn Search.has_seen(self, count: Int) -> Bool {
  count <= @changes.size
    and @highest < @plan.size
    and every at in 0..count { @lowest <= @changes[at].note <= @highest }
}

// How a round of attempts is divided up, in notes. It only affects the time and memory they take.
pub data Split {
  stretch: Size = 8,    // The fewest omitted notes that are worth a thread.
  margin: Size = 2000,  // How far past them an attempt may look, without being made again.
} where margin > 0

const most_stretches = 12

// A round of attempts may compare about this many pairs of strikes, for each tick of the piece.
// That's some seconds of work for ten minutes, and a shorter piece gets as much.
const pairs_per_tick = 160_000
const ten_minutes = 600 * ticks_per_second

// Comparing two notes compares each arm of one with each arm of the other. Fewer arms than this
// save little time.
const fewest_arms = 8

// Spending this effort on each of so many notes would take seconds, and not minutes.
spec fn is_affordable(timeline: Timeline, notes: Int, effort: Int) -> Bool {
  opaque

  arms = max(timeline.mechanics.rail.arms.size, fewest_arms)
  ticks = max(Int(timeline.requests.last()?.target.tick else 0), ten_minutes)
  effort * (notes * arms * arms) <= pairs_per_tick * ticks
}

// Adds each omitted note that can be played along with all the notes that already are, but leaves
// the fixed notes as they are. `effort` is about how many pairs of notes may be compared for one
// addition, and each gets less if there are too many to afford that. Returns the notes for which it
// wasn't enough to decide. Even those are known not to fit unless another note changes arms.
//
// `calls` is how many calls like this one have to share what can be afforded.
pub fn add_omitted(
  timeline: Timeline,
  edit arms: Assignment,
  effort: Int,
  split: Split = Split {},
  calls: Size = 1,
) -> List<Size> {
  spec rail = timeline.mechanics.rail
  spec requests = timeline.requests
  proved require assignment.is_plan(rail, requests, arms), calls >= 1
  claim assignment.is_plan(rail, requests, arms) and assignment.grows(requests, old arms, arms)
  claim every note in result { note < requests.size }
  claim every note, request in requests {
    if not request.is_fixed and arms[note] is none {
      assignment.is_blocked(rail, requests, arms, note)
        and (result.has(note) or assignment.has_no_room(rail, requests, arms, note))
    }
  }

  omitted =
    indexes_where(arms.size, note => arms[note] is none and not timeline.requests[note].is_fixed)
  share = share_of_effort(timeline, omitted.size * calls, effort)
  undecided = add_each(timeline, edit arms, omitted, share, split)

  // Where most of them were quick to decide, much more can be afforded for the rest.
  larger_share = share_of_effort(timeline, undecided.size * calls, effort)
  if larger_share <= 2 * share { return undecided }

  still_undecided = add_each(timeline, edit arms, undecided, larger_share, split)

  // The second round drops no note, so one that had no room after the first still has none.
  prove every note in omitted {
    if arms[note] is none and not undecided.has(note) {
      assignment.is_blocked(rail, requests, arms, note)
        and assignment.has_no_room(rail, requests, arms, note)
    }
  } by {
    if arms[note] is none and not undecided.has(note) {
      assignment.no_room_is_blocked(rail, requests, arms, note)
    }
  }

  still_undecided
}

// Returns those of some omitted notes that the search can show to have no room, and adds none. The
// effort is shared out as it is for `add_omitted`.
pub fn find_impossible(
  timeline: Timeline,
  arms: [u8?],
  notes: [Size],
  effort: Int,
  calls: Size,
) -> List<Size> {
  spec piece = Piece.of(timeline)
  proved require piece.is_plan(arms), every note in notes { piece.may_move(note) }
  claim every note in result {
    assignment.has_no_room(timeline.mechanics.rail, timeline.requests, arms, note)
  }

  if notes.is_empty() { return [] }
  share = share_of_effort(timeline, notes.size * calls, effort)
  count = min(notes.size, most_stretches)
  stretches = parallel.filled_by(count, index => {
    stretch = notes[cut(notes.size, count, index)..cut(notes.size, count, index + 1)]
    find_impossible_in_turn(timeline, arms, stretch, share)
  })

  var impossible = List<Size>()
  for stretch in stretches { impossible.extend(stretch) }
  impossible
}

fn find_impossible_in_turn(
  timeline: Timeline,
  arms: [u8?],
  notes: [Size],
  effort: Int,
) -> List<Size> {
  spec piece = Piece.of(timeline)
  proved require piece.is_plan(arms), every note in notes { piece.may_move(note) }
  claim every note in result {
    assignment.has_no_room(piece.rail, piece.requests, arms, note)
  }

  var search = Search(timeline, arms), impossible = List<Size>()
  for note in notes {
    attempt = search.attempt(note, effort)
    if attempt.verdict is :impossible {
      proof attempt_answers(piece, arms, Attempt { ..attempt, moves: [] }, arms)
      impossible.push(note)
    }
  }

  impossible
}

// Returns the effort for each of so many notes, which is `most` if that can be afforded.
fn share_of_effort(timeline: Timeline, notes: Size, most: Int) -> Int {
  claim is_affordable(timeline, notes, result)
  claim if is_affordable(timeline, notes, most) { result == most }

  if notes == 0 { return most }
  arms = max(timeline.mechanics.arm_count(), fewest_arms)
  ticks = max(Int(timeline.requests.last()?.target.tick else 0), ten_minutes)
  min(most, pairs_per_tick * ticks / (notes * arms * arms))
}

// Does what `add_omitted` does, for just some of the omitted notes.
fn add_each(
  timeline: Timeline,
  edit arms: Assignment,
  omitted: [Size],
  effort: Int,
  split: Split,
) -> List<Size> {
  spec rail = timeline.mechanics.rail
  spec requests = timeline.requests
  spec piece = Piece.of(timeline)
  proved require assignment.is_plan(rail, requests, arms),
    every note in omitted { piece.may_move(note) }
  proved require is_affordable(timeline, omitted.size, effort)
  claim assignment.is_plan(rail, requests, arms) and assignment.grows(requests, old arms, arms)
  claim every note in result { piece.may_move(note) }
  claim every note in omitted {
    if arms[note] is none {
      assignment.is_blocked(rail, requests, arms, note)
        and (result.has(note) or assignment.has_no_room(rail, requests, arms, note))
    }
  }

  if omitted.is_empty() { return [] }
  count = (omitted.size / split.stretch).clamp(1, most_stretches)
  journals = parallel.filled_by(count, index => {
    notes = omitted[cut(omitted.size, count, index)..cut(omitted.size, count, index + 1)]
    try_apart(timeline, arms, notes, effort, split.margin)
  })

  var search = Search(timeline, arms), undecided = List<Size>(), moved_end = 0
  for index, journal in journals {
    invariant search.changes.is_empty()
      and identical(search.piece(), piece)
      and piece.grows(arms, search.plan)
    invariant agree(search.plan, arms, 0, moved_end)
      and every note in undecided { piece.may_move(note) }
    invariant every at in 0..cut(omitted.size, count, index) {
      at < omitted.size and piece.is_answered(search.plan, undecided, omitted[at])
    }

    spec first = cut(omitted.size, count, index)
    prove piece.is_journal(arms, journal)
      and is_about(journal, omitted[first..cut(omitted.size, count, index + 1)])
    spec (plan, listed) = (search.plan, undecided)
    search.merge(journal, effort, edit moved_end, edit undecided, proof_only(arms))
    proof answers_last(piece, plan, listed, search.plan, undecided)
    prove every at in first..cut(omitted.size, count, index + 1) {
      omitted[at] == journal.first + journal.attempts[at - first].note
    }
  }

  // Later repairs may have cleared the way for some of these.
  spec (plan, listed) = (search.plan, undecided)
  undecided = search.add_free(undecided)
  for note, edit arm in arms {
    if search.arms[note] != 0 { arm = u8(search.arms[note].trailing_zeros()) }
  }

  prove every note in 0..arms.size { arms[note] == search.plan[note] } by {
    mechanics.lowest_of_only(search.arms[note], arm_at(search.plan, note))
  }

  prove arms == search.plan
  prove every note in omitted {
    if arms[note] is none {
      assignment.is_blocked(rail, requests, arms, note)
        and (undecided.has(note) or assignment.has_no_room(rail, requests, arms, note))
    }
  } by {
    prove piece.is_answered(plan, listed, note)
    if not listed.has(note) {
      assignment.no_room_lasts(rail, requests, plan, arms, note)
      assignment.no_room_is_blocked(rail, requests, arms, note)
    }
  }

  undecided
}

// Returns where a stretch begins, among some omitted notes.
fn cut(notes: Size, count: Size, index: Int) -> Int { notes * index / count }

// Tries to add some notes, in a copy of the plan that reaches a little way past them.
fn try_apart(timeline: Timeline, arms: [u8?], notes: [Size], effort: Int, margin: Size) -> Journal {
  spec piece = Piece.of(timeline)
  proved require piece.is_plan(arms), margin > 0
  proved require every note in notes { piece.may_move(note) }
  claim piece.is_journal(arms, result) and is_about(result, notes)

  (some(lowest), some(highest)) = (notes.min(), notes.max()) else panic("a stretch has no notes")
  (first, end) = (max(lowest - margin, 0), min(highest + margin, arms.size))
  excerpt = Timeline(timeline.mechanics, timeline.requests[first..end])
  proof excerpt_of_plan(piece, arms, first, end)
  var search = Search(excerpt, arms[first..end]), attempts = List<Attempt>()
  spec var steps: List<List<u8?>> = [search.plan]
  for at, note in notes {
    invariant attempts.size == at and piece.excerpt(first, end).is_course(attempts, steps)
    invariant steps[0] == arms[first..end] and steps[at] == search.plan

    attempt = search.attempt(note - first, effort)
    search.apply(attempt.moves)
    attempts.push(attempt)
    spec steps = steps + [search.plan]
  }

  Journal { first, end, attempts, steps: proof_only(steps) }
}

spec fn is_about(journal: Journal, notes: [Size]) -> Bool {
  journal.attempts.size == notes.size
    and every at, note in notes { note == journal.first + journal.attempts[at].note }
}

fn Search.new(timeline: Timeline, plan: [u8?]) -> Search {
  proved require assignment.is_plan(timeline.mechanics.rail, timeline.requests, plan)
  claim identical(result.timeline, timeline) and result.plan == plan
  claim result.changes.is_empty()

  arms = timeline.arm_sets(note => plan[note].map(arm => only(arm)) else 0)
  options = timeline.arm_sets(note => {
    may_move = plan[note] is not none and not timeline.requests[note].is_fixed
    if may_move { timeline.arms_over(note) } else { arms[note] }
  })

  Search { timeline, arms, options, plan: proof_only(plan), states: proof_only([options]) }
}

// Has the effect of making a journal's attempts one after another. No note from `moved_end` on has
// been moved since the journals were made.
fn Search.merge(
  edit self,
  journal: Journal,
  effort: Int,
  edit moved_end: Int,
  edit undecided: List<Size>,
  start: ProofOnly<List<u8?>>,
) {
  spec piece = (old @piece())
  proved require @changes.is_empty(),
    piece.is_journal(start, journal),
    agree(@plan, start, 0, moved_end)
  proved require every note in undecided { piece.may_move(note) }
  claim @changes.is_empty() and piece.grows(old @plan, @plan) and agree(@plan, start, 0, moved_end)
  claim (old undecided).is_prefix_of(undecided) and every note in undecided { piece.may_move(note) }
  claim every attempt in journal.attempts {
    piece.is_answered(@plan, undecided, journal.first + attempt.note)
  }

  // From this note on, the plan is as the journal's next attempt saw it.
  var agreed_from = max(moved_end, journal.first)
  for at, noted in journal.attempts {
    invariant @changes.is_empty()
      and piece.grows(old @plan, @plan)
      and agree(@plan, start, 0, moved_end)
    invariant agree(@plan, journal.steps[at], journal.first, agreed_from)
    invariant every done in 0..at {
      piece.is_answered(@plan, undecided, journal.first + journal.attempts[done].note)
    }

    spec (plan, listed, from) = (@plan, undecided, agreed_from)
    var attempt = noted.shifted(journal.first)
    spec shifted = attempt.moves
    prove piece.excerpt(journal.first, journal.end).is_right(journal.steps[at], noted)
      and piece.may_move(attempt.note)
    (first_seen, lowest_end) = @timeline.neighbors(attempt.lowest)
    (highest_first, end_seen) = @timeline.neighbors(attempt.highest)
    if agreed_from <= first_seen and end_seen <= journal.end {
      proof view_is_between(piece, attempt, first_seen, lowest_end, highest_first, end_seen)
      proof attempt_holds_in_whole(
        piece,
        plan,
        journal.first,
        journal.end,
        from,
        journal.steps[at],
        noted,
        attempt,
      )
    } else {
      real = @attempt(attempt.note, effort)
      if real.moves != attempt.moves {
        agreed_from = max(agreed_from, max(end_of(real.moves), end_of(attempt.moves)))
      }

      attempt = real
    }

    @apply(attempt.moves)
    moved_end = max(moved_end, end_of(attempt.moves))
    if attempt.verdict is :undecided { undecided.push(attempt.note) }
    proof agreement_lasts(
      plan,
      attempt.moves,
      @plan,
      journal.steps[at],
      noted.moves,
      journal.steps[at + 1],
      shifted,
      journal.first,
      from,
      agreed_from,
    )
    proof attempt_answers(piece, plan, attempt, @plan)
    proof answers_last(piece, plan, listed, @plan, undecided)
  }
}

// Adds each of these notes that fits while the others keep their arms, and returns the rest.
fn Search.add_free(edit self, notes: [Size]) -> List<Size> {
  spec piece = (old @piece())
  proved require @changes.is_empty(), every note in notes { piece.may_move(note) }
  claim piece.grows(old @plan, @plan) and every note in result { piece.may_move(note) }
  claim every note in notes {
    arm_at(@plan, note) >= 0
      or (result.has(note) and assignment.is_blocked(piece.rail, piece.requests, @plan, note))
  }

  var blocked = List<Size>()
  for note in notes {
    invariant @changes.is_empty()
      and piece.grows(old @plan, @plan)
      and every listed in blocked { piece.may_move(listed) }

    if @arms[note] != 0 { continue }
    spec plan = @plan
    if @free_arm(note) is some(arm) {
      @apply([Move { note, arm }])
      proof assignment.blocks_last(piece.rail, piece.requests, plan, @plan)
    } else {
      blocked.push(note)
    }
  }

  blocked
}

fn Attempt.shifted(self, by: Size) -> Attempt {
  claim is_shifted(self, by, result)

  Attempt {
    note: @note + by,
    verdict: @verdict,
    lowest: @lowest + by,
    highest: @highest + by,
    moves: @moves.map(move => Move { ..move, note: move.note + by }),
  }
}

fn end_of(moves: [Move]) -> Int {
  claim are_before(moves, result)

  moves.map(move => move.note + 1).max() else 0
}

// Looks for the moves that would add a note, and leaves the plan as it is.
fn Search.attempt(edit self, note: Size, effort: Int) -> Attempt {
  proved require @changes.is_empty(), @piece().may_move(note)
  claim @changes.is_empty() and result.note == note and @piece().is_right(@plan, result)

  if @free_arm(note) is some(arm) {
    return Attempt {
      note,
      verdict: :added,
      lowest: note,
      highest: note,
      moves: [Move { note, arm }],
    }
  }

  in_range = @timeline.arms_over(note)
  if in_range == 0 {
    prove @piece().is_in_view(note, note, note)
    return Attempt { note, verdict: :impossible, lowest: note, highest: note, moves: [] }
  }

  (@lowest, @highest, @effort_left) = (note, note, effort)
  verdict = @backtrack(note, in_range)
  moves = if verdict is :added { @displaced_moves(proof_only(note)) } else { List<Move>() }
  @undo(0)
  Attempt { note, verdict, lowest: @lowest, highest: @highest, moves }
}

fn Search.apply(edit self, moves: [Move]) {
  proved require @changes.is_empty(), @piece().are_safe(@plan, moves)
  claim @changes.is_empty() and is_moved(old @plan, moves, @plan)

  spec piece = @piece()
  spec var plan = @plan
  for move in moves {
    @arms[move.note] = only(move.arm)
    @options[move.note] = @timeline.arms_over(move.note)
    spec plan = plan.with_item_at(move.note, some(move.arm))
  }

  proof safe_moves_make_a_plan(piece, @plan, moves, plan)
  (@plan, @states) = (proof_only(plan), proof_only([@options]))
}

// Returns the first arm that can play a note while every other note keeps its arm.
fn Search.free_arm(edit self, note: Size) -> u8? {
  spec piece = (old @piece())
  claim if result is some(arm) {
    piece.can_reach(note, arm) and piece.is_clear(@plan, [Move { note, arm }], Move { note, arm })
  }

  claim if result is none {
    assignment.is_blocked(piece.rail, piece.requests, @plan, note)
  }

  var untried = @timeline.arms_over(note)
  while untried != 0 {
    invariant every arm in 0..max_arms {
      if has_bit(untried, arm) {
        piece.can_reach(note, arm)
      } else {
        not piece.can_reach(note, arm)
          or assignment.has_clash(piece.rail, piece.requests, @plan, note, arm)
      }
    }

    arm = untried.trailing_zeros()
    @timeline.find_ruled_out(note, only(arm), @arms, edit @ruled_out)
    proof @timeline.losses_are_clashes(note, arm, @plan, @arms, @ruled_out)
    if @ruled_out.is_empty() { return u8(arm) }
    prove piece.clash(note, arm, @ruled_out[0].0, arm_at(@plan, @ruled_out[0].0))
    untried &= untried - 1
  }

  none
}

fn Search.displaced_moves(self, new_note: ProofOnly<Size>) -> List<Move> {
  proved require @piece().is_settled(@plan, new_note, @options), @piece().may_move(new_note)
  proved require @has_seen(@changes.size), @has_no_choice()
  claim @piece().are_safe(@plan, result)
  claim every move in result { @lowest <= move.note <= @highest }
  claim arm_at(@plan, new_note) >= 0 or moves_note(result, new_note)

  var moves = List<Move>()
  for at, change in @changes {
    invariant every move in moves {
      @lowest <= move.note <= @highest
        and move.arm < max_arms
        and is_only(@options[move.note], move.arm)
        and move.arm != arm_at(@plan, move.note)
    }

    invariant every done in 0..at {
      not @is_displaced(@changes[done].note)
        or moves_note(moves, @changes[done].note)
        or @options[@changes[done].note] == 0
    }

    if not @is_displaced(change.note) or @options[change.note] == 0 { continue }
    arm = @options[change.note].trailing_zeros()
    proof count_of_arms(@options[change.note], arm)
    moves.push(Move { note: change.note, arm: u8(arm) })
  }

  prove every note in 0..@plan.size {
    is_changed(@changes, 0, note) or @options[note] == @states[0][note]
  } by {
    if not is_changed(@changes, 0, note) {
      only_changed_notes_differ(@changes, @states, @options, note, @changes.size)
    }
  }

  prove lists_displaced(@plan, @options, @plan.size, moves)
  proof mechanics.lowest_bit_is_cleared(@options[new_note])
  proof settled_moves_are_safe(@piece(), @plan, new_note, @options, moves)
  moves
}

// Guesses until each displaced note has just one option. That clashes with no option of any other
// note, and the notes that keep their arms didn't clash before, so the whole is then a plan.
fn Search.backtrack(edit self, new_note: Size, in_range: ArmSet) -> Verdict {
  spec piece = (old @piece())
  proved require @changes.is_empty(),
    @lowest == new_note,
    @highest == new_note,
    new_note < piece.size(),
    in_range != 0
  proved require every arm in 0..max_arms {
    has_bit(in_range, arm) == piece.can_reach(new_note, arm)
  }

  claim @lowest <= new_note <= @highest < piece.size()
  claim if result is :added {
    piece.is_settled(@plan, new_note, @options) and @has_seen(@changes.size) and @has_no_choice()
  }

  claim if result is :impossible { piece.is_hopeless(@plan, new_note, @lowest, @highest) }

  proof new_note_starts(piece, @plan, new_note, @options, in_range)
  var guesses = List<Guess>(), is_possible = @narrow(new_note, in_range, proof_only(new_note))
  loop {
    invariant every guess in guesses {
      piece.is_guess(@plan, new_note, @states, guess) and @has_seen(guess.changes_before)
    }

    invariant every j in 0..guesses.size {
      every i in 0..j { guesses[i].changes_before <= guesses[j].changes_before }
    }

    invariant if is_possible and @effort_left >= 0 {
      piece.is_settled(@plan, new_note, @options) and @has_seen(@changes.size)
    }

    // Each way to add the note is either still open, or is among what a guess has left to try.
    invariant every way: List<u8?> {
      if piece.is_way(@plan, new_note, @lowest, @highest, way) {
        (is_possible and piece.is_open(@plan, new_note, @options, way))
          or piece.is_left_to_try(@plan, new_note, @states, guesses, way)
      }
    }

    spec (lowest, highest, states, earlier) = (@lowest, @highest, @states, guesses)
    if is_possible {
      if @effort_left < 0 { return :undecided }
      note = @most_constrained() else return :added
      arm = nearest(@options[note], if @arms[note] == 0 { 0 } else { @arms[note].trailing_zeros() })
      guess = Guess { note, arm, changes_before: @changes.size }
      guesses.push(guess)
      proof count_of_arms(@options[note], arm)
      proof narrowing_keeps_support(piece, @plan, new_note, @options, note, only(arm))
      spec options = @options
      prove every way: List<u8?> {
        if piece.is_open(@plan, new_note, options, way) {
          piece.is_open(@plan, new_note, options.with_item_at(note, only(arm)), way)
            or piece.is_open(@plan, new_note, otherwise(states, guess), way)
        }
      } by {
        guess_loses_no_way(piece, @plan, new_note, options, note, arm, way)
      }

      proof guess_is_pushed(piece, @plan, new_note, states, earlier, guess)
      is_possible = @narrow(note, only(arm), proof_only(new_note))
    } else {
      wrong = guesses.pop() else return :impossible
      @undo(wrong.changes_before)
      others = @options[wrong.note] & ~only(wrong.arm)
      prove @options == states[wrong.changes_before]
      prove earlier == guesses + [wrong]
      proof guess_is_pushed(piece, @plan, new_note, states, guesses, wrong)
      is_possible = @narrow(wrong.note, others, proof_only(new_note))
    }

    proof guesses_stand(piece, @plan, new_note, states, @states, guesses)
    proof ways_need_less_view(piece, @plan, new_note, lowest, highest, @lowest, @highest)
  }
}

// Sets a note's options, and takes from other notes the arms that this rules out, and so on.
// Returns false if that leaves some note with none. It stops early if the effort runs out.
fn Search.narrow(edit self, note: Size, options: ArmSet, new_note: ProofOnly<Size>) -> Bool {
  spec piece = (old @piece())
  proved require note < piece.size(), options != 0, @has_seen(@changes.size)
  proved require piece.is_settled_but(@plan, new_note, @options.with_item_at(note, options), note)
  claim (old @changes).is_prefix_of(@changes) and (old @states).is_prefix_of(@states)
  claim @lowest <= old @lowest and old @highest <= @highest < piece.size()
  claim if result and @effort_left >= 0 {
    piece.is_settled(@plan, new_note, @options) and @has_seen(@changes.size)
  }

  claim every way: List<u8?> {
    if piece.is_way(@plan, new_note, @lowest, @highest, way)
        and piece.is_open(@plan, new_note, (old @options).with_item_at(note, options), way) {
      result and piece.is_open(@plan, new_note, @options, way)
    }
  }

  var next = @changes.size
  @set_options(note, options)
  spec start = @options
  while next < @changes.size and @effort_left >= 0 {
    invariant @is_narrowing(new_note, next)
    invariant every way: List<u8?> {
      if piece.is_way(@plan, new_note, @lowest, @highest, way)
          and piece.is_open(@plan, new_note, start, way) {
        piece.is_open(@plan, new_note, @options, way)
      }
    }

    changed = @changes[next].note
    (first, end) = @timeline.neighbors(changed)
    @effort_left -= end - first
    (@lowest, @highest) = (min(@lowest, changed), max(@highest, changed))
    if not @follow_up(next, new_note) { return false }
    next += 1
  }

  true
}

// Each note is supported, or has a change from `next` on that's yet to be followed up.
spec fn Search.is_narrowing(self, new_note: Int, next: Int) -> Bool {
  @piece().is_narrowed(@plan, new_note, @options)
    and (every at in max(next, 0)..@changes.size {
      @changes[at].note < @plan.size and @options[@changes[at].note] != 0
    })
    and every note in 0..@plan.size {
      @piece().is_supported(@plan, @options, note) or is_changed(@changes, next, note)
    }
}

// Takes from other notes the arms that one change rules out. Returns false if that leaves one with
// none.
fn Search.follow_up(edit self, next: Size, new_note: ProofOnly<Size>) -> Bool {
  spec piece = (old @piece())
  proved require next < @changes.size,
    @is_narrowing(new_note, next),
    @lowest <= @changes[next].note <= @highest
  claim (old @changes).is_prefix_of(@changes) and (old @states).is_prefix_of(@states)
  claim if result { @is_narrowing(new_note, next + 1) }
  claim every way: List<u8?> {
    if piece.is_way(@plan, new_note, @lowest, @highest, way)
        and piece.is_open(@plan, new_note, old @options, way) {
      result and piece.is_open(@plan, new_note, @options, way)
    }
  }

  changed = @changes[next].note
  @timeline.find_ruled_out(changed, @options[changed], @options, edit @ruled_out)
  spec start = @options
  for at in 0..@ruled_out.size {
    invariant (old @changes).is_prefix_of(@changes) and (old @states).is_prefix_of(@states)
    invariant @is_narrowing(new_note, next) and @options.size == start.size
    invariant every done in 0..at {
      @options[@ruled_out[done].0] == start[@ruled_out[done].0] & ~@ruled_out[done].1
    }

    invariant every other in 0..start.size {
      @options[other] == start[other] or any done in 0..at { @ruled_out[done].0 == other }
    }

    (other, lost) = @ruled_out[at]
    prove @options[other] == start[other] and @options[changed] == start[changed]
    prove every way: List<u8?> {
      if piece.is_way(@plan, new_note, @lowest, @highest, way)
          and piece.is_open(@plan, new_note, @options, way) {
        lost != @options[other]
          and piece.is_open(
            @plan,
            new_note,
            @options.with_item_at(other, @options[other] & ~lost),
            way,
          )
      }
    } by {
      loss_spares_way(
        @timeline, @plan, new_note, @lowest, @highest, @options, changed, other, lost, way,
      )
    }

    if lost == @options[other] { return false }
    proof mechanics.part_leaves_rest(@options[other], lost)
    @set_options(other, @options[other] & ~lost)
  }

  prove @options[changed] == start[changed]
  prove every other in 0..@plan.size {
    every option in 0..max_arms {
      if piece.is_near(changed, other) and has_bit(@options[other], option) {
        not @timeline.rules_out(changed, start[changed], other, option)
      }
    }
  }

  prove piece.is_supported(@plan, @options, changed)
  true
}

fn Search.set_options(edit self, note: Size, options: ArmSet) {
  claim @options == (old @options).with_item_at(note, options)
    and @states == old @states + [@options]
  claim @changes == old @changes + [Change { note, before: (old @options)[note] }]

  @changes.push(Change { note, before: @options[note] })
  @options[note] = options
  @states = proof_only(@states + [@options])
}

fn Search.undo(edit self, count_to_keep: Size) {
  claim @changes == (old @changes)[..count_to_keep]
    and @states == (old @states)[..count_to_keep + 1]

  for at, change in reverse @changes[count_to_keep..] {
    invariant @options == @states[count_to_keep + at]

    @options[change.note] = change.before
  }

  @changes.truncate(count_to_keep)
  @states = proof_only(@states[..count_to_keep + 1])
}

fn Search.is_displaced(self, note: Size) -> Bool {
  claim if note < @plan.size {
    result == (arm_at(@plan, note) < 0 or not has_bit(@options[note], arm_at(@plan, note)))
  }

  @options[note] & @arms[note] == 0
}

// A note can keep its arm, or is down to one option.
spec fn Search.is_decided(self, note: Int) -> Bool {
  @options.get(note) is some(options)
    and (options.count_ones() <= 1
      or (arm_at(@plan, note) >= 0 and has_bit(options, arm_at(@plan, note))))
}

spec fn Search.has_no_choice(self) -> Bool {
  every change in @changes { @is_decided(change.note) }
}

// Returns the displaced note with the fewest options, among those that have a choice.
fn Search.most_constrained(self) -> Size? {
  proved require @has_seen(@changes.size)
  claim if result is some(note) {
    note < @plan.size and @options[note].count_ones() > 1
  } else {
    @has_no_choice()
  }

  var best: Size? = none, fewest = Int.max_value()
  for at, change in @changes {
    invariant if best is some(note) {
      note < @plan.size and @options[note].count_ones() > 1
    } else {
      fewest == Int.max_value()
    }

    invariant best is not none or every done in @changes[..at] { @is_decided(done.note) }

    count = @options[change.note].count_ones()
    if 1 < count < fewest and @is_displaced(change.note) { (best, fewest) = (change.note, count) }
  }

  best
}

fn nearest(arms: ArmSet, wanted: Size) -> Size {
  claim if arms != 0 { result < max_arms and has_bit(arms, result) }

  var best: Size = arms.trailing_zeros()
  each_arm(arms, arm => if (arm - wanted).abs() < (best - wanted).abs() { best = arm })
  best
}
