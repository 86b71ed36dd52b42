// A rail's notes, laid out so that one strike can be tried against sixteen notes at a time.
import cpu/simd512
import ./beam { Request }
import ./mechanics { ArmSet, Mechanics, only }
import ./score { SmallTick, max_tick }

const lanes = 16

type Interval = i32 where -max_tick <= it <= max_tick

// The lists have an item for each note, and the first two go on for another vector.
pub type Timeline {
  pub readonly mechanics: read Mechanics,
  pub readonly requests: [Request],
  ticks: List<SmallTick>,
  positions: List<F32>,
  nearby: List<Nearby>,
  pairs: List<Pair>,  // One for each arm of this note, and then of the other.
}

// How many notes before one are within its horizon, and how many from it on.
data Nearby { before: u32, after: u32 }

// What decides whether one arm's strike of this note clashes with an arm's strike of another.
// Floats are exact up to twice the longest rail, and any longer travel clears every distance.
data Pair {
  offset: F32,  // The other arm's offset, less this one's.
  side: F32,    // 1 if the other arm is to the left of this one, and -1 if it's to the right.
  speed: F32,
  delay: u16,
  other_delay: u16,
  other_arm: [u32; 2],  // The halves of the set that has just that arm.
}

// The requests have to be in order of time.
pub fn Timeline.new(mechanics: Mechanics, requests: [Request]) -> Timeline {
  var ticks = List.filled(requests.size + lanes, SmallTick(0))
  var positions = List.filled(requests.size + lanes, F32(0))
  for note, request in requests {
    (ticks[note], positions[note]) = (request.target.tick, F32(request.target.position))
  }

  var first = 0, end = 0
  nearby = List.filled_by(requests.size, note => {
    while ticks[first] < ticks[note] - mechanics.horizon { first += 1 }
    while end < requests.size and ticks[end] <= ticks[note] + mechanics.horizon { end += 1 }
    Nearby { before: u32(note - first), after: u32(end - note) }
  })

  var pairs = List<Pair>()
  for arm, carriage in mechanics.carriages {
    for other_arm, other in mechanics.carriages {
      pairs.push(Pair {
        offset: F32(other.offset - carriage.offset),
        side: F32((arm - other_arm).sign()),
        speed: F32(mechanics.slowest_between(arm, other_arm)),
        delay: u16(carriage.delay),
        other_delay: u16(other.delay),
        other_arm: [u32.wrap(only(other_arm)), u32(only(other_arm) >> 32)],
      })
    }
  }

  Timeline { mechanics, requests, ticks, positions, nearby, pairs }
}

// Returns the range of the notes that are near enough in time to clash with this one.
pub inline fn Timeline.neighbors(self, note: Size) -> (Size, Size) {
  (note - @nearby[note].before, note + @nearby[note].after)
}

pub fn Timeline.arms_over(self, note: Size) -> ArmSet {
  @mechanics.arms_over(@requests[note].target.position)
}

// Returns a set of arms for each note, in the form that `find_ruled_out` takes.
pub fn Timeline.arm_sets(self, arms_of: fn(Size) -> ArmSet) -> List<ArmSet> {
  List.filled_by(@ticks.size, note => if note < @requests.size { arms_of(note) } else { 0 })
}

// Finds the neighbors of a note that have an option which clashes with each of `arms` striking it.
// It sets `found` to those notes in order, with their options that are ruled out.
pub simd fn Timeline.find_ruled_out(
  self,
  note: Size,
  arms: ArmSet,
  options: [ArmSet],
  edit found: List<(Size, ArmSet)>,
) {
  simd512.enable()
  found.clear()
  count = @mechanics.arm_count()
  (first, end) = @neighbors(note)
  (tick, position) = (@ticks[note], @positions[note])
  for start in first..end by lanes {
    choices = options[start..start + lanes]
    var ruled_out = [ArmSet(0); lanes]
    for k in 0..lanes { ruled_out[k] = choices[k] }

    // Only these arms have to be tried, which on a rail of many is few of them.
    var in_question = union(ruled_out)
    if in_question == 0 { continue }

    ticks = @ticks[start..start + lanes]
    positions = @positions[start..start + lanes]
    var later_by = [Interval(0); lanes], right_by = [F32(0); lanes]
    for k in 0..lanes {
      (later_by[k], right_by[k]) = (ticks[k] - tick, positions[k] - position)
    }

    var untried = arms
    while untried != 0 and in_question != 0 {
      arm = untried.trailing_zeros()
      untried &= untried - 1
      pairs = @pairs[arm * count..(arm + 1) * count]

      // A set of arms is built in halves, which are as wide as the floats that they depend on.
      var low = [u32(0); lanes], high = [u32(0); lanes]
      while in_question != 0 {
        pair = pairs[in_question.trailing_zeros()]
        in_question &= in_question - 1
        clashes = pair.clashes(later_by, right_by)
        for k in 0..lanes {
          low[k] = if clashes[k] > 0.0 { low[k] | pair.other_arm[0] } else { low[k] }
          high[k] = if clashes[k] > 0.0 { high[k] | pair.other_arm[1] } else { high[k] }
        }
      }

      for k in 0..lanes { ruled_out[k] &= u64(low[k]) | (u64(high[k]) << 32) }
      in_question = union(ruled_out)
    }

    var affected: u32 = 0
    for k in 0..lanes {
      affected |= if ruled_out[k] != 0 { u32(1) << k } else { 0 }
    }

    while affected != 0 {
      k = affected.trailing_zeros()
      affected &= affected - 1
      if start + k != note and start + k < end { found.push((start + k, ruled_out[k])) }
    }
  }
}

inline fn union(sets: [ArmSet; lanes]) -> ArmSet {
  var all: ArmSet = 0
  for k in 0..lanes { all |= sets[k] }
  all
}

// Does what `Mechanics.clash` does. A lane of the result is above 0 if its note clashes.
inline fn Pair.clashes(self, later_by: [Interval; lanes], right_by: [F32; lanes]) -> [F32; lanes] {
  var travel = [F32(0); lanes], excess = [F32(0); lanes]
  for k in 0..lanes {
    time = if later_by[k] > 0 { later_by[k] - @other_delay } else { -later_by[k] - @delay }
    travel[k] = F32(time) * @speed
  }

  if @side == 0.0 {
    for k in 0..lanes { excess[k] = right_by[k].abs() - travel[k] }
  } else {
    for k in 0..lanes {
      overlap = (right_by[k] - @offset) * @side
      excess[k] = overlap - (if travel[k] > 0.0 { travel[k] } else { 0.0 })
    }
  }

  excess
}
