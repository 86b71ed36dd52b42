// Why an attempt's moves make a plan, and why a note that it calls impossible is so.
part of repair

// The notes of one rail or of an excerpt.
spec data Piece { rail: Rail, horizon: Int, requests: List<Request> }

spec fn Piece.of(timeline: Timeline) -> Piece {
  Piece {
    rail: timeline.mechanics.rail,
    horizon: timeline.mechanics.horizon,
    requests: timeline.requests,
  }
}

spec fn Piece.size(self) -> Int { @requests.size }
spec fn Piece.may_move(self, note: Int) -> Bool { @requests.get(note)?.is_fixed == false }

spec fn Piece.can_reach(self, note: Int, arm: Int) -> Bool {
  assignment.can_reach(@rail, @requests, note, arm)
}

spec fn Piece.is_near(self, note: Int, other: Int) -> Bool {
  assignment.is_near(@requests, @horizon, note, other)
}

spec fn Piece.clash(self, note: Int, arm: Int, other: Int, other_arm: Int) -> Bool {
  assignment.clash(@rail, @requests, note, arm, other, other_arm)
}

spec fn Piece.is_plan(self, plan: [u8?]) -> Bool { assignment.is_plan(@rail, @requests, plan) }

// The arms that a note may have, while a place is sought for `new_note`.
spec fn Piece.may_have(self, plan: [u8?], new_note: Int, note: Int, arm: Int) -> Bool {
  if note == new_note or (arm_at(plan, note) >= 0 and @may_move(note)) {
    return @can_reach(note, arm)
  }

  arm >= 0 and arm == arm_at(plan, note)
}

// The notes that an attempt depended on.
spec fn Piece.is_in_view(self, lowest: Int, highest: Int, note: Int) -> Bool {
  any seen in lowest..highest + 1 { seen == note or @is_near(seen, note) }
}

// Another plan has room for the new note, along with all those in view that are played.
spec fn Piece.is_way(
  self,
  plan: [u8?],
  new_note: Int,
  lowest: Int,
  highest: Int,
  way: [u8?],
) -> Bool {
  opaque

  @is_plan(way) and every note in 0..@size() {
    if @is_in_view(lowest, highest, note) and (note == new_note or arm_at(plan, note) >= 0) {
      @may_have(plan, new_note, note, arm_at(way, note))
    }
  }
}

spec fn Piece.is_hopeless(self, plan: [u8?], note: Int, lowest: Int, highest: Int) -> Bool {
  every way: List<u8?> { not @is_way(plan, note, lowest, highest, way) }
}

spec fn moves_note(moves: [Move], note: Int) -> Bool {
  any move in moves { move.note == note }
}

spec fn is_moved(plan: [u8?], moves: [Move], next: [u8?]) -> Bool {
  next.size == plan.size
    and (every move in moves { arm_at(next, move.note) == move.arm })
    and every note in 0..plan.size {
      arm_at(next, note) == arm_at(plan, note) or moves_note(moves, note)
    }
}

// A move clashes with no other, and with no note that stays put.
spec fn Piece.is_clear(self, plan: [u8?], moves: [Move], move: Move) -> Bool {
  (every other in moves {
    if other.note == move.note {
      other.arm == move.arm
    } else {
      not (@is_near(move.note, other.note) and @clash(move.note, move.arm, other.note, other.arm))
    }
  })
    and every other in 0..@size() {
      if @is_near(move.note, other) and not moves_note(moves, other) {
        not @clash(move.note, move.arm, other, arm_at(plan, other))
      }
    }
}

spec fn Piece.are_safe(self, plan: [u8?], moves: [Move]) -> Bool {
  every move in moves {
    @may_move(move.note) and @can_reach(move.note, move.arm) and @is_clear(plan, moves, move)
  }
}

spec fn Piece.is_right(self, plan: [u8?], attempt: Attempt) -> Bool {
  attempt.lowest <= attempt.note <= attempt.highest < @size()
    and @are_safe(plan, attempt.moves)
    and (every move in attempt.moves { attempt.lowest <= move.note <= attempt.highest })
    and match attempt.verdict {
      :added => arm_at(plan, attempt.note) >= 0 or moves_note(attempt.moves, attempt.note)
      :impossible => @is_hopeless(plan, attempt.note, attempt.lowest, attempt.highest)
      :undecided => true
    }
}

proof fn safe_moves_make_a_plan(piece: Piece, plan: [u8?], moves: [Move], next: [u8?]) {
  require rules.is_horizon(piece.rail, piece.horizon),
    piece.is_plan(plan),
    piece.are_safe(plan, moves),
    is_moved(plan, moves, next)
  claim piece.is_plan(next)

  prove every i in 0..next.size {
    every j in 0..next.size {
      i == j or not piece.clash(i, arm_at(next, i), j, arm_at(next, j))
    }
  } by {
    assignment.clashes_are_near(
      piece.rail,
      piece.horizon,
      piece.requests,
      i,
      arm_at(next, i),
      j,
      arm_at(next, j),
    )
  }
}

// Each note has just the options that it may have. No note is new when `new_note` is -1.
spec fn Piece.is_start(self, plan: [u8?], new_note: Int, options: [ArmSet]) -> Bool {
  options.size >= @size() and every note in 0..@size() {
    every arm in 0..max_arms {
      has_bit(options[note], arm) == @may_have(plan, new_note, note, arm)
    }
  }
}

// Each note that's played or new has some of the options that it may have.
spec fn Piece.is_narrowed(self, plan: [u8?], new_note: Int, options: [ArmSet]) -> Bool {
  options.size >= @size() and every note in 0..@size() {
    (options[note] != 0 or (note != new_note and arm_at(plan, note) < 0))
      and every arm in 0..max_arms {
        if has_bit(options[note], arm) { @may_have(plan, new_note, note, arm) }
      }
  }
}

// If a note is down to one arm that isn't its own, that clashes with no option of its neighbors.
spec fn Piece.is_supported(self, plan: [u8?], options: [ArmSet], note: Int) -> Bool {
  options.size >= @size() and 0 <= note < @size() and every arm in 0..max_arms {
    if is_only(options[note], arm) and arm != arm_at(plan, note) {
      every other in 0..@size() {
        every option in 0..max_arms {
          if @is_near(note, other) and has_bit(options[other], option) {
            not @clash(note, arm, other, option)
          }
        }
      }
    }
  }
}

spec fn Piece.is_settled(self, plan: [u8?], new_note: Int, options: [ArmSet]) -> Bool {
  @is_narrowed(plan, new_note, options)
    and every note in 0..@size() { @is_supported(plan, options, note) }
}

// The same, but one note's options have just been set.
spec fn Piece.is_settled_but(
  self,
  plan: [u8?],
  new_note: Int,
  options: [ArmSet],
  changed: Int,
) -> Bool {
  @is_narrowed(plan, new_note, options)
    and every note in 0..@size() { note == changed or @is_supported(plan, options, note) }
}

// No note has lost the arm that a way gives it.
spec fn Piece.is_open(self, plan: [u8?], new_note: Int, options: [ArmSet], way: [u8?]) -> Bool {
  opaque

  options.size >= @size() and every note in 0..@size() {
    if @may_have(plan, new_note, note, arm_at(way, note)) {
      arm_at(way, note) < max_arms and has_bit(options[note], arm_at(way, note))
    }
  }
}

// `states` has the options before each change, and then the options now.
spec fn is_log(changes: [Change], states: [List<ArmSet>], options: [ArmSet]) -> Bool {
  states.size == changes.size + 1
    and states[changes.size] == options
    and every at, change in changes {
      change.note < states[at + 1].size
        and states[at] == states[at + 1].with_item_at(change.note, change.before)
    }
}

spec fn is_changed(changes: [Change], from: Int, note: Int) -> Bool {
  any at in max(from, 0)..changes.size { changes[at].note == note }
}

proof fn only_changed_notes_differ(
  changes: [Change],
  states: [List<ArmSet>],
  options: [ArmSet],
  note: Int,
  count: Int,
) {
  require is_log(changes, states, options),
    0 <= count <= changes.size,
    not is_changed(changes, 0, note)
  claim states[count].get(note) == states[0].get(note)

  if count > 0 {
    only_changed_notes_differ(changes, states, options, note, count - 1)
  }
}

// Taking options from one note takes no support from the others.
proof fn narrowing_keeps_support(
  piece: Piece,
  plan: [u8?],
  new_note: Int,
  options: [ArmSet],
  changed: Int,
  left: ArmSet,
) {
  require piece.is_narrowed(plan, new_note, options), 0 <= changed < piece.size(), left != 0
  require every arm in 0..max_arms {
    if has_bit(left, arm) { has_bit(options[changed], arm) }
  }

  claim piece.is_narrowed(plan, new_note, options.with_item_at(changed, left))
  claim every note in 0..piece.size() {
    if note != changed and piece.is_supported(plan, options, note) {
      piece.is_supported(plan, options.with_item_at(changed, left), note)
    }
  }
}

// What one note's options rule out for another is never the arm that a way gives it.
proof fn loss_spares_way(
  timeline: Timeline,
  plan: [u8?],
  new_note: Int,
  lowest: Int,
  highest: Int,
  options: [ArmSet],
  changed: Int,
  other: Int,
  lost: ArmSet,
  way: [u8?],
) {
  spec piece = Piece.of(timeline)

  require piece.is_narrowed(plan, new_note, options),
    piece.is_near(changed, other),
    lowest <= changed <= highest
  require options[changed] != 0,
    timeline.is_loss(changed, options[changed], other, options[other], lost),
    lost != 0
  require piece.is_way(plan, new_note, lowest, highest, way),
    piece.is_open(plan, new_note, options, way)

  claim lost != options[other]
  claim piece.is_open(plan, new_note, options.with_item_at(other, options[other] & ~lost), way)

  prove has_bit(options[other], lost.trailing_zeros())
  prove piece.may_have(plan, new_note, changed, arm_at(way, changed))
    and piece.may_have(plan, new_note, other, arm_at(way, other))
  prove has_bit(options[changed], arm_at(way, changed))
    and has_bit(options[other], arm_at(way, other))
  prove not piece.clash(changed, arm_at(way, changed), other, arm_at(way, other))
  prove not has_bit(lost, arm_at(way, other))
}

proof fn ways_need_less_view(
  piece: Piece,
  plan: [u8?],
  new_note: Int,
  lowest: Int,
  highest: Int,
  lower: Int,
  higher: Int,
) {
  require lower <= lowest, highest <= higher
  claim every way: List<u8?> {
    if piece.is_way(plan, new_note, lower, higher, way) {
      piece.is_way(plan, new_note, lowest, highest, way)
    }
  }
}

// A guess was made in a settled state, where its note had another option too.
spec fn Piece.is_guess(
  self,
  plan: [u8?],
  new_note: Int,
  states: [List<ArmSet>],
  guess: Guess,
) -> Bool {
  guess.changes_before < states.size
    and guess.note < @size()
    and guess.arm < max_arms
    and @is_settled(plan, new_note, states[guess.changes_before])
    and states[guess.changes_before][guess.note] & ~only(guess.arm) != 0
}

// The options that are left to try if a guess is wrong.
spec fn otherwise(states: [List<ArmSet>], guess: Guess) -> [ArmSet] {
  options = states.get(guess.changes_before) else return []
  if guess.note >= options.size or guess.arm >= max_arms { return [] }
  options.with_item_at(guess.note, options[guess.note] & ~only(guess.arm))
}

spec fn Piece.is_left_to_try(
  self,
  plan: [u8?],
  new_note: Int,
  states: [List<ArmSet>],
  guesses: [Guess],
  way: [u8?],
) -> Bool {
  opaque

  any guess in guesses { @is_open(plan, new_note, otherwise(states, guess), way) }
}

proof fn guess_is_pushed(
  piece: Piece,
  plan: [u8?],
  new_note: Int,
  states: [List<ArmSet>],
  guesses: [Guess],
  guess: Guess,
) {
  claim every way: List<u8?> {
    piece.is_left_to_try(plan, new_note, states, guesses + [guess], way)
      == (piece.is_left_to_try(plan, new_note, states, guesses, way)
        or piece.is_open(plan, new_note, otherwise(states, guess), way))
  }
}

// What guesses have left to try depends only on the states that they were made in.
proof fn guesses_stand(
  piece: Piece,
  plan: [u8?],
  new_note: Int,
  states: [List<ArmSet>],
  later: [List<ArmSet>],
  guesses: [Guess],
) {
  require every guess in guesses {
    guess.changes_before < min(states.size, later.size)
      and later[guess.changes_before] == states[guess.changes_before]
  }

  claim every way: List<u8?> {
    if piece.is_left_to_try(plan, new_note, states, guesses, way) {
      piece.is_left_to_try(plan, new_note, later, guesses, way)
    }
  }
}

proof fn guess_loses_no_way(
  piece: Piece,
  plan: [u8?],
  new_note: Int,
  options: [ArmSet],
  note: Int,
  arm: Int,
  way: [u8?],
) {
  require piece.is_open(plan, new_note, options, way), 0 <= note < piece.size(), 0 <= arm < max_arms
  claim piece.is_open(plan, new_note, options.with_item_at(note, only(arm)), way)
    or piece.is_open(plan, new_note, options.with_item_at(note, options[note] & ~only(arm)), way)
}

proof fn new_note_starts(
  piece: Piece,
  plan: [u8?],
  new_note: Int,
  options: [ArmSet],
  in_range: ArmSet,
) {
  require piece.is_plan(plan),
    piece.is_start(plan, -1, options),
    0 <= new_note < piece.size(),
    in_range != 0
  require every arm in 0..max_arms { has_bit(in_range, arm) == piece.can_reach(new_note, arm) }
  claim piece.is_settled_but(plan, new_note, options.with_item_at(new_note, in_range), new_note)
  claim every way: List<u8?> {
    piece.is_open(plan, new_note, options.with_item_at(new_note, in_range), way)
  }
}

// The moves give each displaced note its one option.
spec fn lists_displaced(plan: [u8?], options: [ArmSet], count: Int, moves: [Move]) -> Bool {
  count <= options.size
    and (every move in moves {
      move.note < count
        and move.arm < max_arms
        and is_only(options[move.note], move.arm)
        and move.arm != arm_at(plan, move.note)
    })
    and every note in 0..count {
      arm_at(plan, note) < 0
        or has_bit(options[note], arm_at(plan, note))
        or moves_note(moves, note)
    }
}

proof fn settled_moves_are_safe(
  piece: Piece,
  plan: [u8?],
  new_note: Int,
  options: [ArmSet],
  moves: [Move],
) {
  require piece.is_settled(plan, new_note, options), piece.may_move(new_note), piece.is_plan(plan)
  require lists_displaced(plan, options, piece.size(), moves)
  claim piece.are_safe(plan, moves)

  prove every move in moves {
    has_bit(options[move.note], move.arm) and piece.may_have(plan, new_note, move.note, move.arm)
  }
}

// Facts about a set with one arm, and about one with more.
proof fn count_of_arms(set: ArmSet, arm: Int) {
  require 0 <= arm < max_arms
  claim if set.count_ones() > 1 { set & ~only(arm) != 0 } by bits
  claim if set != 0 and set.count_ones() <= 1 { set == only(set.trailing_zeros()) } by bits
  claim is_only(only(arm), arm)
}
