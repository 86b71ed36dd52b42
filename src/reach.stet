// Where each arm of a rail may be at one tick, if they're to make all the strikes chosen after it.
//
// This works backward through the piece. Seen that way, a strike begins on its note's tick
// whichever arm makes it, and holds that arm still for its delay. So one word for each arm says all
// that the later strikes ask of the earlier ones.
part proofs/reach

import ./mechanics { Mechanics, Strike }
import ./rail { Rail }
import ./rules { Side, depth, needed_depth, pushes }

// Three fields, each with a spare bit above it. Smaller is freer in all three, so 0 is an arm that
// may be anywhere.
//   bits 0 to 22    left: the least slide that it may have
//   bits 24 to 46   right: the rail's slack, less the greatest slide that it may have
//   bits 48 to 62   hold: for how many ticks it has been standing still, with its hammer fired
pub type Reach = u64

pub const anywhere: Reach = 0
const left_bits: u64 = 0x7f_ffff
const right_bits: u64 = left_bits << 24
const hold_bits: u64 = 0x7fff << 48
const spare_bits: u64 = (1 << 23) | (1 << 47) | (1 << 63)

type Margin = Int where 0 <= it < 1 << 23
type Hold = Int where 0 <= it < 1 << 15

// The spare bits are clear, as they are in any word that's made here.
pub spec fn is_packed(reach: Reach) -> Bool { reach & spare_bits == 0 }

pub inline fn pack(left: Margin, right: Margin, hold: Hold) -> Reach {
  claim left_of(result) == left and right_of(result) == right and hold_of(result) == hold by bits
  claim is_packed(result) by bits

  u64(left) | (u64(right) << 24) | (u64(hold) << 48)
}

pub inline fn left_of(reach: Reach) -> Margin { Int(reach & 0x7f_ffff) }
pub inline fn right_of(reach: Reach) -> Margin { Int((reach >> 24) & 0x7f_ffff) }
pub inline fn hold_of(reach: Reach) -> Hold { Int((reach >> 48) & 0x7fff) }

// Compares all three fields in one subtraction. A field that's too large borrows its spare bit.
pub inline fn is_as_free(a: Reach, b: Reach) -> Bool {
  claim if (a | b) & spare_bits == 0 {
    result == (left_of(a) <= left_of(b) and right_of(a) <= right_of(b) and hold_of(a) <= hold_of(b))
  } by bits

  ((b | spare_bits) -% a) & spare_bits == spare_bits
}

// Returns the freest reach that meets the demands of both.
pub inline fn join(a: Reach, b: Reach) -> Reach {
  claim left_of(result) == max(left_of(a), left_of(b)) by bits
  claim right_of(result) == max(right_of(a), right_of(b)) by bits
  claim hold_of(result) == max(hold_of(a), hold_of(b)) by bits
  claim is_packed(result) by bits

  max(a & left_bits, b & left_bits)
    | max(a & right_bits, b & right_bits)
    | max(a & hold_bits, b & hold_bits)
}

// The same as `is_as_free(a, join(b, c))`, in fewer steps.
pub inline fn is_as_free_as_join(a: Reach, b: Reach, c: Reach) -> Bool {
  claim if (a | b | c) & spare_bits == 0 { result == is_as_free(a, join(b, c)) } by bits

  (((b | spare_bits) -% a) | ((c | spare_bits) -% a)) & spare_bits == spare_bits
}

// The strikes that have been chosen, none of which is before `now`.
pub spec data Future { now: Int, strikes: List<Strike> }

pub spec fn Future.earlier(self, ticks: Int) -> Future {
  Future { now: @now - ticks, strikes: @strikes }
}

pub spec fn Future.with_first(self, strike: Strike) -> Future {
  Future { now: @now, strikes: [strike] + @strikes }
}

pub spec fn Future.has_room_for(self, rail: Rail, strike: Strike) -> Bool {
  rules.is_in_range(rail, strike)
    and every later in @strikes { rules.can_make_both(rail, strike, later) }
}

// The words ask all that the strikes need of the arms, and nothing more.
pub spec fn describes(rail: Rail, arms: [Reach], future: Future) -> Bool {
  arms.size == rail.arms.size
    and is_in_order(:left, arms)
    and is_in_order(:right, arms)
    and (every strike in future.strikes { is_kept_in_mind(rail, arms, strike, future.now) })
    and (every arm in 0..arms.size { is_explained(rail, arms[arm], arm, future) })
}

pub spec fn margin(side: Side, reach: Reach) -> Int {
  if side is :left { left_of(reach) } else { right_of(reach) }
}

pub spec fn is_in_order(side: Side, arms: [Reach]) -> Bool {
  every pusher in 0..arms.size {
    every arm in 0..arms.size {
      if pushes(side, pusher, arm) { margin(side, arms[pusher]) <= margin(side, arms[arm]) }
    }
  }
}

pub spec fn is_kept_in_mind(rail: Rail, arms: [Reach], strike: Strike, now: Int) -> Bool {
  rail.arms.size <= arms.size
    and rules.is_in_range(rail, strike)
    and now <= strike.target.tick
    and hold_of(arms[strike.arm]) >= now - rules.fired_at(rail, strike)
    and (every arm in 0..rail.arms.size { has_room(rail, :left, arms[arm], arm, strike, now) })
    and (every arm in 0..rail.arms.size { has_room(rail, :right, arms[arm], arm, strike, now) })
}

pub spec fn has_room(
  rail: Rail,
  side: Side,
  reach: Reach,
  arm: Int,
  strike: Strike,
  now: Int,
) -> Bool {
  if pushes(side, strike.arm, arm) {
    margin(side, reach) >= needed_depth(rail, side, strike, arm, now)
  }
}

pub spec fn is_explained(rail: Rail, reach: Reach, arm: Int, future: Future) -> Bool {
  is_needed(rail, :left, left_of(reach), arm, future)
    and is_needed(rail, :right, right_of(reach), arm, future)
    and is_hold_needed(rail, reach, arm, future)
}

pub spec fn is_needed(rail: Rail, side: Side, value: Int, arm: Int, future: Future) -> Bool {
  value == 0 or any strike in future.strikes { needs(rail, side, strike, value, arm, future.now) }
}

pub spec fn needs(rail: Rail, side: Side, strike: Strike, value: Int, arm: Int, now: Int) -> Bool {
  pushes(side, strike.arm, arm) and value <= needed_depth(rail, side, strike, arm, now)
}

spec fn is_hold_needed(rail: Rail, reach: Reach, arm: Int, future: Future) -> Bool {
  hold_of(reach) == 0
    or any strike in future.strikes { is_held_for(rail, reach, arm, strike, future.now) }
}

spec fn is_held_for(rail: Rail, reach: Reach, arm: Int, strike: Strike, now: Int) -> Bool {
  strike.arm == arm
    and hold_of(reach) == now - rules.fired_at(rail, strike)
    and left_of(reach) <= depth(rail, :left, strike)
    and right_of(reach) <= depth(rail, :right, strike)
}

pub spec fn is_within(rail: Rail, reach: Reach, strike: Strike) -> Bool {
  hold_of(reach) == 0
    and left_of(reach) <= depth(rail, :left, strike)
    and right_of(reach) <= depth(rail, :right, strike)
}

// The strike has to be on the tick that `arms` describes, as it does for `commit`.
pub inline fn allows(arms: [Reach], mechanics: Mechanics, strike: Strike) -> Bool {
  claim every future: Future {
    if describes(mechanics.rail, arms, future) and future.now == strike.target.tick {
      result == future.has_room_for(mechanics.rail, strike)
    }
  }

  reach = arms[strike.arm]
  hold_of(reach) == 0
    and left_of(reach) <= mechanics.slide(strike) <= mechanics.slack - right_of(reach)
}

// Fixes an arm over its bar, which also fences in the arms on either side of it.
pub fn commit(edit arms: [Reach], mechanics: Mechanics, strike: Strike) {
  require allows(arms, mechanics, strike)
  proved require strike.arm < min(arms.size, mechanics.arm_count()), allows(arms, mechanics, strike)
  claim every future: Future {
    if describes(mechanics.rail, old arms, future) and future.now == strike.target.tick {
      describes(mechanics.rail, arms, future.with_first(strike))
    }
  }

  spec before = arms
  slide = mechanics.slide(strike)
  arms[strike.arm] = pack(slide, mechanics.slack - slide, mechanics.carriages[strike.arm].delay)
  spec fixed = arms
  fence_in(edit arms)
  prove every future: Future {
    if describes(mechanics.rail, before, future) and future.now == strike.target.tick {
      describes(mechanics.rail, arms, future.with_first(strike))
    }
  } by {
    commit_describes(mechanics.rail, before, fixed, arms, strike, future)
  }
}

// Goes back in time. An arm's range widens at its speed, once it's no longer held.
pub fn rewind(edit arms: [Reach], mechanics: Mechanics, ticks: Size) {
  claim every future: Future {
    if describes(mechanics.rail, old arms, future) {
      describes(mechanics.rail, arms, future.earlier(ticks))
    }
  }

  var remaining = ticks
  while remaining > 0 {
    invariant every future: Future {
      if describes(mechanics.rail, old arms, future) {
        describes(mechanics.rail, arms, future.earlier(ticks - remaining))
      }
    }

    // A held arm fences in its neighbors up to its last tick, so stop wherever a hold ends.
    var step = remaining
    for reach in arms {
      if hold_of(reach) > 0 { step = min(step, hold_of(reach)) }
    }

    spec before = arms
    wear(edit arms, mechanics, step)
    spec worn = arms
    fence_in(edit arms)
    prove every future: Future {
      if describes(mechanics.rail, old arms, future) {
        describes(mechanics.rail, arms, future.earlier(ticks - remaining + step))
      }
    } by {
      step_describes(mechanics.rail, before, worn, arms, step, future.earlier(ticks - remaining))
    }

    remaining -= step
  }
}

inline fn wear(edit arms: [Reach], mechanics: Mechanics, step: Size) {
  claim every arm in 0..arms.size {
    is_worn(mechanics.rail, arm, (old arms)[arm], arms[arm], step)
  }

  for arm, edit reach in arms {
    travel = mechanics.carriages[arm].speed * step
    reach = if hold_of(reach) > 0 {
      pack(left_of(reach), right_of(reach), hold_of(reach) - step)
    } else {
      pack(max(left_of(reach) - travel, 0), max(right_of(reach) - travel, 0), 0)
    }
  }
}

// No arm can be further left than its left neighbor may be, and likewise on the right.
inline fn fence_in(edit arms: [Reach]) {
  claim is_fence_of(:left, old arms, arms) and is_fence_of(:right, old arms, arms)

  var left: Margin = 0, right: Margin = 0
  for arm in 0..arms.size {
    invariant left == if arm == 0 { 0 } else { left_of(arms[arm - 1]) }
    invariant every done in 0..arm {
      is_fenced(:left, old arms, arms, done) and right_of(arms[done]) == right_of((old arms)[done])
    }

    left = max(left, left_of(arms[arm]))
    arms[arm] = pack(left, right_of(arms[arm]), hold_of(arms[arm]))
  }

  for arm in reverse 0..arms.size {
    invariant right == if arm == arms.size { 0 } else { right_of(arms[arm]) }
    invariant every done in arm..arms.size { is_fenced(:right, old arms, arms, done) }

    right = max(right, right_of(arms[arm]))
    arms[arm] = pack(left_of(arms[arm]), right, hold_of(arms[arm]))
  }

  proof fence_by_neighbors(old arms, arms)
}
