// Why an attempt that was made in an excerpt holds in the whole piece.
part of repair

spec fn Piece.excerpt(self, first: Int, end: Int) -> Piece {
  require 0 <= first <= end <= @size()

  Piece { ..self, requests: @requests[first..end] }
}

spec fn Piece.grows(self, plan: [u8?], next: [u8?]) -> Bool {
  assignment.grows(@requests, plan, next)
}

// Each attempt is right for the plan that the ones before it made.
spec fn Piece.is_course(self, attempts: [Attempt], steps: [List<u8?>]) -> Bool {
  steps.size == attempts.size + 1
    and (every plan in steps { plan.size == @size() })
    and every at, attempt in attempts {
      @may_move(attempt.note)
        and @is_right(steps[at], attempt)
        and is_moved(steps[at], attempt.moves, steps[at + 1])
    }
}

spec fn Piece.is_journal(self, start: [u8?], journal: Journal) -> Bool {
  journal.first <= journal.end <= @size()
    and start.size == @size()
    and @excerpt(journal.first, journal.end).is_course(journal.attempts, journal.steps)
    and journal.steps[0] == start[journal.first..journal.end]
}

// A plan is the same as an excerpt's, from one note up to the excerpt's end.
spec fn agree(plan: [u8?], part: [u8?], first: Int, from: Int) -> Bool {
  first <= from
    and every note in from..first + part.size { arm_at(plan, note) == arm_at(part, note - first) }
}

spec fn are_shifted(noted: [Move], first: Int, moves: [Move]) -> Bool {
  moves.size == noted.size and every at, move in noted {
    moves[at].note == move.note + first and moves[at].arm == move.arm
  }
}

spec fn is_shifted(noted: Attempt, first: Int, attempt: Attempt) -> Bool {
  attempt.note == noted.note + first
    and attempt.verdict == noted.verdict
    and attempt.lowest == noted.lowest + first
    and attempt.highest == noted.highest + first
    and are_shifted(noted.moves, first, attempt.moves)
}

// The note is played, or listed as undecided, or has no room in any plan.
spec fn Piece.is_answered(self, plan: [u8?], undecided: [Size], note: Int) -> Bool {
  arm_at(plan, note) >= 0
    or (any listed in undecided { listed == note })
    or assignment.has_no_room(@rail, @requests, plan, note)
}

proof fn excerpt_of_plan(piece: Piece, plan: [u8?], first: Int, end: Int) {
  require 0 <= first <= end <= piece.size(), piece.is_plan(plan)
  claim piece.excerpt(first, end).is_plan(plan[first..end])
}

// All that an attempt saw is where the plans agree.
spec fn Piece.sees_within(self, attempt: Attempt, from: Int, end: Int) -> Bool {
  every note in 0..@size() {
    if @is_in_view(attempt.lowest, attempt.highest, note) { from <= note < end }
  }
}

proof fn view_is_between(
  piece: Piece,
  attempt: Attempt,
  first_seen: Int,
  a: Int,
  b: Int,
  end_seen: Int,
) {
  require assignment.is_in_order(piece.requests)
  require timeline.spans_horizon(piece.requests, piece.horizon, attempt.lowest, first_seen, a)
  require timeline.spans_horizon(piece.requests, piece.horizon, attempt.highest, b, end_seen)
  claim piece.sees_within(attempt, first_seen, end_seen)
}

proof fn attempt_holds_in_whole(
  piece: Piece,
  plan: [u8?],
  first: Int,
  end: Int,
  from: Int,
  part: [u8?],
  noted: Attempt,
  attempt: Attempt,
) {
  require 0 <= first <= end <= piece.size(),
    part.size == end - first,
    is_shifted(noted, first, attempt)
  require piece.excerpt(first, end).is_right(part, noted)
  require agree(plan, part, first, from), piece.sees_within(attempt, from, end)
  claim piece.is_right(plan, attempt)

  if attempt.verdict is :impossible {
    prove every way: List<u8?> {
      not piece.is_way(plan, attempt.note, attempt.lowest, attempt.highest, way)
    } by {
      if piece.is_way(plan, attempt.note, attempt.lowest, attempt.highest, way) {
        way_holds_in_excerpt(piece, plan, first, end, from, part, noted, attempt, way)
      }
    }
  }
}

proof fn way_holds_in_excerpt(
  piece: Piece,
  plan: [u8?],
  first: Int,
  end: Int,
  from: Int,
  part: [u8?],
  noted: Attempt,
  attempt: Attempt,
  way: [u8?],
) {
  require 0 <= first <= end <= piece.size(),
    part.size == end - first,
    is_shifted(noted, first, attempt),
    noted.highest < end - first
  require agree(plan, part, first, from), piece.sees_within(attempt, from, end)
  require piece.is_way(plan, attempt.note, attempt.lowest, attempt.highest, way)
  claim way.size == piece.size()
    and piece.excerpt(first, end)
      .is_way(part, noted.note, noted.lowest, noted.highest, way[first..end])
}

// Plans go on agreeing where they make the same moves, and where neither makes any.
proof fn agreement_lasts(
  plan: [u8?],
  moves: [Move],
  next: [u8?],
  part: [u8?],
  noted: [Move],
  next_part: [u8?],
  shifted: [Move],
  first: Int,
  from: Int,
  next_from: Int,
) {
  require is_moved(plan, moves, next),
    is_moved(part, noted, next_part),
    are_shifted(noted, first, shifted)
  require agree(plan, part, first, from),
    from <= next_from,
    0 <= first,
    first + part.size <= plan.size
  require moves == shifted or (are_before(moves, next_from) and are_before(shifted, next_from))
  claim agree(next, next_part, first, next_from)
}

spec fn are_before(moves: [Move], end: Int) -> Bool {
  every move in moves { move.note < end }
}

proof fn attempt_answers(piece: Piece, plan: [u8?], attempt: Attempt, next: [u8?]) {
  require piece.is_right(plan, attempt), is_moved(plan, attempt.moves, next), piece.is_plan(plan)
  claim piece.grows(plan, next)
  claim if attempt.verdict is :added { arm_at(next, attempt.note) >= 0 }
  claim if attempt.verdict is :impossible {
    assignment.has_no_room(piece.rail, piece.requests, next, attempt.note)
  }
}

proof fn answers_last(piece: Piece, plan: [u8?], undecided: [Size], next: [u8?], more: [Size]) {
  require piece.grows(plan, next), undecided.is_prefix_of(more)
  claim every note in 0..piece.size() {
    if piece.is_answered(plan, undecided, note) { piece.is_answered(next, more, note) }
  }
}
