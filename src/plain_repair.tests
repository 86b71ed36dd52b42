// The repair search, written plainly. The real one has to give just the same answers.
import ./assignment { Assignment, Request }
import ./mechanics { ArmSet, Mechanics, Strike, Target, each_arm, only }

type Verdict = added | impossible | undecided

// A note's options before they were narrowed.
data Change { note: Size, before: ArmSet }
data Guess { note: Size, arm: Size, changes_before: Size }

type Search {
  mechanics: read Mechanics,
  requests: [Request],
  arms: Assignment,
  options: List<ArmSet>,  // This is empty for a note that's omitted.
  changes: List<Change> = [],
  effort_left: Int = 0,
}

// Adds each omitted note that can be played along with all the notes that already are, but leaves
// the fixed notes as they are. `effort` is about how many pairs of notes may be compared for one
// addition. Returns the notes for which that wasn't enough to decide. Even those are known not to
// fit unless another note changes arms.
pub fn add_omitted(
  mechanics: Mechanics,
  requests: [Request],
  edit arms: Assignment,
  effort: Int,
) -> List<Size> {
  options = List.filled_by(requests.size, note => match arms[note] {
    none => ArmSet(0)
    some(_) if not requests[note].is_fixed => mechanics.arms_over(requests[note].target.position)
    some(arm) => only(arm)
  })

  var search = Search { mechanics, requests, arms, options }, undecided = List<Size>()
  for note, request in requests {
    if request.is_fixed or arms[note] is not none { continue }
    if not search.add_as_is(note) and search.add_by_moving(note, effort) is :undecided {
      undecided.push(note)
    }
  }

  // Later repairs may have cleared the way for some of these.
  undecided.retain(note => not search.add_as_is(note))
  arms = search.arms
  undecided
}

// Returns the range of the notes that are near enough in time to clash with this one.
pub fn neighbors(mechanics: Mechanics, requests: [Request], note: Size) -> (Size, Size) {
  tick = requests[note].target.tick
  first = requests.partition_point(other => other.target.tick < tick - mechanics.horizon)
  (first, requests.partition_point(other => other.target.tick <= tick + mechanics.horizon))
}

fn Search.add_as_is(edit self, note: Size) -> Bool {
  target = @requests[note].target
  in_range = @mechanics.arms_over(target.position)
  var free = in_range
  (first, end) = neighbors(@mechanics, @requests, note)
  for other in first..end {
    if @arms[other] is some(arm) {
      free = compatible(@mechanics, target, free, @requests[other].target, only(arm))
    }
  }

  if free == 0 { return false }
  @arms[note] = u8(free.trailing_zeros())
  @options[note] = in_range
  true
}

fn Search.add_by_moving(edit self, note: Size, effort: Int) -> Verdict {
  in_range = @mechanics.arms_over(@requests[note].target.position)
  if in_range == 0 { return :impossible }

  @effort_left = effort
  verdict = @backtrack(note, in_range)
  if verdict is :added {
    for change in @changes {
      if @is_displaced(change.note) {
        @arms[change.note] = u8(@options[change.note].trailing_zeros())
      }
    }
  }

  @undo(0)
  if verdict is :added { @options[note] = in_range }
  verdict
}

// Guesses until each displaced note has just one option. That clashes with no option of any other
// note, and the notes that keep their arms didn't clash before, so the whole is then a plan.
fn Search.backtrack(edit self, new_note: Size, in_range: ArmSet) -> Verdict {
  var guesses = List<Guess>(), is_possible = @narrow(new_note, in_range)
  loop {
    if is_possible {
      if @effort_left < 0 { return :undecided }
      note = @most_constrained() else return :added
      arm = nearest(@options[note], @arms[note] else 0)
      guesses.push(Guess { note, arm, changes_before: @changes.size })
      is_possible = @narrow(note, only(arm))
    } else {
      wrong = guesses.pop() else return :impossible
      @undo(wrong.changes_before)
      is_possible = @narrow(wrong.note, @options[wrong.note] & ~only(wrong.arm))
    }
  }
}

// Sets a note's options, and takes from other notes the arms that this rules out, and so on.
// Returns false if that leaves some note with none. It stops early if the effort runs out.
fn Search.narrow(edit self, note: Size, options: ArmSet) -> Bool {
  var next = @changes.size
  @set_options(note, options)
  while next < @changes.size and @effort_left >= 0 {
    changed = @changes[next].note
    target = @requests[changed].target
    (first, end) = neighbors(@mechanics, @requests, changed)
    @effort_left -= end - first
    for other in first..end {
      if other == changed or @options[other] == 0 { continue }
      left =
        compatible(@mechanics, @requests[other].target, @options[other], target, @options[changed])
      if left == 0 { return false }
      if left != @options[other] { @set_options(other, left) }
    }

    next += 1
  }

  true
}

fn Search.set_options(edit self, note: Size, options: ArmSet) {
  @changes.push(Change { note, before: @options[note] })
  @options[note] = options
}

fn Search.undo(edit self, count_to_keep: Size) {
  for change in reverse @changes[count_to_keep..] { @options[change.note] = change.before }
  @changes.truncate(count_to_keep)
}

fn Search.is_displaced(self, note: Size) -> Bool {
  arm = @arms[note] else return true
  @options[note] & only(arm) == 0
}

// Returns the displaced note with the fewest options, among those that have a choice.
fn Search.most_constrained(self) -> Size? {
  var best: Size? = none, fewest = Int.max_value()
  for change in @changes {
    count = @options[change.note].count_ones()
    if 1 < count < fewest and @is_displaced(change.note) { (best, fewest) = (change.note, count) }
  }

  best
}

fn nearest(arms: ArmSet, wanted: Size) -> Size {
  var best: Size = arms.trailing_zeros()
  each_arm(arms, arm => if (arm - wanted).abs() < (best - wanted).abs() { best = arm })
  best
}

// Returns those of `arms` that can strike `target` while one of `other_arms` strikes `other`.
fn compatible(
  mechanics: Mechanics,
  target: Target,
  arms: ArmSet,
  other: Target,
  other_arms: ArmSet,
) -> ArmSet {
  var ruled_out = arms, untried = other_arms
  while ruled_out != 0 and untried != 0 {
    other_strike = Strike { target: other, arm: untried.trailing_zeros() }
    untried &= untried - 1
    each_arm(ruled_out, arm => {
      if not mechanics.clash(Strike { target, arm }, other_strike) { ruled_out &= ~only(arm) }
    })
  }

  arms & ~ruled_out
}
