// A rail's notes, laid out so that one strike can be tried against sixteen notes at a time.
part proofs/timeline

import cpu/simd512
import ./assignment { Request, arm_at, is_near }
import ./mechanics {
  ArmSet, Mechanics, Strike, is_only, is_patience, lowest_bit_is_cleared, only, patience_at,
}
import ./rail { Rail, SmallPosition, max_arms, max_delay }
import ./rules
import ./score { SmallTick, max_tick }

const lanes = 16
const furthest = 1 << 23  // No rail is this long.

type Interval = i32 where -max_tick <= it <= max_tick
type Shift = i32 where -furthest <= it <= furthest
type SmallDelay = i32 where 0 <= it <= max_delay

// The lists have an item for each note, and the first two go on for another vector.
pub type Timeline {
  pub readonly mechanics: read Mechanics,
  pub readonly requests: [Request],
  ticks: List<SmallTick>,
  positions: List<SmallPosition>,
  nearby: List<Nearby>,
  pairs: List<List<Pair>>,  // One for each arm of this note, and then of the other.
}
  claim @ticks.size == @requests.size + lanes and @positions.size == @ticks.size
  claim every note, request in @requests {
    @ticks[note] == request.target.tick and @positions[note] == request.target.position
  }
  claim assignment.is_in_order(@requests) and @nearby.size == @requests.size
  claim every note, near in @nearby {
    spans_horizon(@requests, @mechanics.horizon, note, note - near.before, note + near.after)
  }
  claim @pairs.size == @mechanics.rail.arms.size
  claim every arm, pairs in @pairs { are_pairs(@mechanics.rail, arm, pairs) }

// How many notes before one are within its horizon, and how many from it on.
data Nearby { before: u32, after: u32 }

// The notes from `first` up to `end` are just those within the horizon of this one.
pub spec fn spans_horizon(
  requests: [Request],
  horizon: Int,
  note: Int,
  first: Int,
  end: Int,
) -> Bool {
  0 <= first <= note < end <= requests.size and every other, request in requests {
    (first <= other < end)
      == ((Int(request.target.tick) - requests[note].target.tick).abs() <= horizon)
  }
}

// What decides whether one arm's strike of this note clashes with an arm's strike of another.
data Pair {
  // No arm has to make way if the other bar's position, less this one's, is between these.
  leftmost: Shift,
  rightmost: Shift,

  speed: i32,
  patience: i32,
  // -1 for one arm, which is in its own way until its hammer has landed, or else 0.
  least_time: i32,
  delay: SmallDelay,
  other_delay: SmallDelay,
  other_arm: [u32; 2],  // The halves of the set that has just that arm.
}

fn Pair.new(mechanics: Mechanics, arm: Size, other: Size) -> Pair {
  claim is_pair(mechanics.rail, arm, other, result)

  speed = mechanics.slowest_between(arm, other)
  offset = mechanics.carriages[other].offset - mechanics.carriages[arm].offset
  Pair {
    leftmost: i32(if other < arm { -furthest } else { offset }),
    rightmost: i32(if other > arm { furthest } else { offset }),
    speed: i32(speed),
    patience: patience_at(speed),
    least_time: if other == arm { -1 } else { 0 },
    delay: i32(mechanics.carriages[arm].delay),
    other_delay: i32(mechanics.carriages[other].delay),
    other_arm: [u32.wrap(only(other)), u32(only(other) >> 32)],
  }
}

pub fn Timeline.new(mechanics: Mechanics, requests: [Request]) -> Timeline {
  require every note in 1..requests.size {
    requests[note - 1].target.tick <= requests[note].target.tick
  }

  claim identical(result.mechanics, mechanics) and result.requests == requests

  var ticks = List.filled(requests.size + lanes, SmallTick(0))
  var positions = List.filled(requests.size + lanes, SmallPosition(0))
  for note, request in requests {
    (ticks[note], positions[note]) = (request.target.tick, request.target.position)
  }

  prove every j in 0..requests.size {
    every i in 0..j { ticks[i] <= ticks[j] }
  }

  var nearby = List<Nearby>(), first = 0, end = 0
  nearby.reserve(requests.size)
  for note in 0..requests.size {
    invariant nearby.size == note and 0 <= first <= note and 0 <= end <= requests.size
    invariant first == 0 or ticks[first - 1] < ticks[note - 1] - mechanics.horizon
    invariant end == 0 or (note > 0 and ticks[end - 1] <= ticks[note - 1] + mechanics.horizon)

    while ticks[first] < ticks[note] - mechanics.horizon { first += 1 }
    while end < requests.size and ticks[end] <= ticks[note] + mechanics.horizon { end += 1 }
    nearby.push(Nearby { before: u32(note - first), after: u32(end - note) })
  }

  count = mechanics.arm_count()
  pairs = List.filled_by(count, arm => List.filled_by(count, other => Pair(mechanics, arm, other)))
  Timeline { mechanics, requests, ticks, positions, nearby, pairs }
}

// Returns the range of the notes that are near enough in time to clash with this one.
pub inline fn Timeline.neighbors(self, note: Size) -> (Size, Size) {
  claim spans_horizon(@requests, @mechanics.horizon, note, result.0, result.1)

  (note - @nearby[note].before, note + @nearby[note].after)
}

spec fn Timeline.is_near(self, note: Int, other: Int) -> Bool {
  is_near(@requests, @mechanics.horizon, note, other)
}

pub fn Timeline.arms_over(self, note: Size) -> ArmSet {
  claim note < @requests.size
  claim every arm in 0..max_arms {
    has_bit(result, arm) == assignment.can_reach(@mechanics.rail, @requests, note, arm)
  }

  @mechanics.arms_over(@requests[note].target.position)
}

// Another note's option clashes with each of `arms` striking this one.
pub spec fn Timeline.rules_out(self, note: Int, arms: ArmSet, other: Int, option: Int) -> Bool {
  every arm in 0..max_arms {
    if has_bit(arms, arm) {
      assignment.clash(@mechanics.rail, @requests, note, arm, other, option)
    }
  }
}

// `lost` has just those of another note's options that are ruled out.
pub spec fn Timeline.is_loss(
  self,
  note: Int,
  arms: ArmSet,
  other: Int,
  options: ArmSet,
  lost: ArmSet,
) -> Bool {
  every option in 0..max_arms {
    has_bit(lost, option) == (has_bit(options, option) and @rules_out(note, arms, other, option))
  }
}

// `found` has, in order, each neighbor before `end` that loses any options, and those that it
// loses.
pub spec fn Timeline.lists_losses(
  self,
  note: Int,
  arms: ArmSet,
  options: [ArmSet],
  end: Int,
  found: [(Size, ArmSet)],
) -> Bool {
  (every j in 0..found.size {
    every i in 0..j { found[i].0 < found[j].0 }
  })
    and (every loss in found {
      loss.0 < min(end, options.size)
        and @is_near(note, loss.0)
        and loss.1 != 0
        and @is_loss(note, arms, loss.0, options[loss.0], loss.1)
    })
    and every other in 0..min(end, options.size) {
      not @is_near(note, other)
        or @is_loss(note, arms, other, options[other], 0)
        or any loss in found { loss.0 == other }
    }
}

// Returns a set of arms for each note, in the form that `find_ruled_out` takes.
pub inline fn Timeline.arm_sets(self, arms_of: fn(Size) -> ArmSet) -> List<ArmSet> {
  List.filled_by(@ticks.size, note => if note < @requests.size { arms_of(note) } else { 0 })
}

// Finds the neighbors of a note that have an option which clashes with each of `arms` striking it.
// It sets `found` to those notes in order, with their options that are ruled out.
pub simd fn Timeline.find_ruled_out(
  self,
  note: Size,
  arms: ArmSet,
  options: [ArmSet],
  edit found: List<(Size, ArmSet)>,
) {
  claim @lists_losses(note, arms, options, @requests.size, found)

  simd512.enable()
  found.clear()
  (first, end) = @neighbors(note)
  var start = first
  while start < end {
    ruled_out = @rule_out(note, arms, start, options[start..start + lanes])
    var affected: u32 = 0
    for k in 0..lanes {
      invariant every lane in 0..32 {
        has_bit32(affected, lane) == (lane < k and ruled_out[lane] != 0)
      }

      affected |= if ruled_out[k] != 0 { u32(1) << k } else { 0 }
    }

    spec var done = 0
    while affected != 0 {
      invariant 0 <= done <= lanes and @lists_losses(note, arms, options, start + done, found)
      invariant every lane in 0..32 {
        has_bit32(affected, lane) == (done <= lane < lanes and ruled_out[lane] != 0)
      }

      k = affected.trailing_zeros()
      affected &= affected - 1
      if start + k != note and start + k < end { found.push((start + k, ruled_out[k])) }
      spec done = k + 1
    }

    start += lanes
  }
}

// Returns the options that are ruled out, for each of a vector of notes.
inline fn Timeline.rule_out(
  self,
  note: Size,
  arms: ArmSet,
  start: Size,
  choices: [ArmSet],
) -> [ArmSet; lanes] {
  require choices.size == lanes
  proved require note < @requests.size
  claim every k in 0..min(lanes, @requests.size - start) {
    @is_loss(note, arms, start + k, choices[k], result[k])
  }

  var ruled_out = [ArmSet(0); lanes]
  for k in 0..lanes { ruled_out[k] = choices[k] }

  // Only these arms have to be tried, which on a rail of many is few of them.
  var in_question = union(ruled_out)
  if in_question == 0 { return ruled_out }

  (tick, position) = (@ticks[note], @positions[note])
  ticks = @ticks[start..start + lanes]
  positions = @positions[start..start + lanes]
  var later_by = [Interval(0); lanes], right_by = [Shift(0); lanes]
  for k in 0..lanes {
    (later_by[k], right_by[k]) = (ticks[k] - tick, positions[k] - position)
  }

  var untried = arms
  while untried != 0 and in_question != 0 {
    invariant untried & ~arms == 0
    invariant every k in 0..lanes { ruled_out[k] & ~in_question == 0 }
    invariant every k in 0..min(lanes, @requests.size - start) {
      @is_loss(note, arms & ~untried, start + k, choices[k], ruled_out[k])
    }

    arm = untried.trailing_zeros()
    spec (tried, before) = (arms & ~untried, ruled_out)
    untried &= untried - 1
    clashing = clashing_arms(@pairs[arm], in_question, later_by, right_by)
    for k in 0..lanes { ruled_out[k] &= clashing[k] }
    prove every bit in 0..max_arms {
      has_bit(arms & ~untried, bit) == (has_bit(tried, bit) or bit == arm)
    }

    prove every k in 0..min(lanes, @requests.size - start) {
      @is_loss(note, arms & ~untried, start + k, choices[k], ruled_out[k])
    } by {
      prove every option in 0..max_arms {
        has_bit(ruled_out[k], option)
          == (has_bit(before[k], option)
            and assignment.clash(@mechanics.rail, @requests, note, arm, start + k, option))
      } by {
        if has_bit(before[k], option) {
          prove has_bit(in_question, option)
          excess_is_clash(
            @mechanics.rail,
            Strike { target: @requests[note].target, arm },
            Strike { target: @requests[start + k].target, arm: option },
            @pairs[arm][option],
            later_by[k],
            right_by[k],
          )
        }
      }
    }

    in_question = union(ruled_out)
  }

  ruled_out
}

// Returns, for each lane's note, those of some arms that would clash with one arm's strike.
inline fn clashing_arms(
  pairs: [Pair],
  arms: ArmSet,
  later_by: [Interval; lanes],
  right_by: [Shift; lanes],
) -> [ArmSet; lanes] {
  proved require every arm, pair in pairs {
    every bit in 0..max_arms {
      has_bit(joined(pair.other_arm[0], pair.other_arm[1]), bit) == (bit == arm)
    }
  }

  claim every arm in 0..max_arms {
    if has_bit(arms, arm) { arm < pairs.size }
  }

  claim every k in 0..lanes {
    every arm in 0..max_arms {
      has_bit(result[k], arm)
        == (has_bit(arms, arm) and pairs[arm].excess(later_by[k], right_by[k]) > 0)
    }
  }

  // A set of arms is built in halves, which are as wide as the numbers that they depend on.
  var low = [u32(0); lanes], high = [u32(0); lanes], untried = arms
  while untried != 0 {
    invariant untried & ~arms == 0
    invariant every arm in 0..max_arms {
      if has_bit(arms, arm) and not has_bit(untried, arm) { arm < pairs.size }
    }

    invariant every k in 0..lanes {
      every arm in 0..max_arms {
        has_bit(joined(low[k], high[k]), arm)
          == (has_bit(arms, arm)
            and not has_bit(untried, arm)
            and pairs[arm].excess(later_by[k], right_by[k]) > 0)
      }
    }

    pair = pairs[untried.trailing_zeros()]
    proof lowest_bit_is_cleared(untried)
    prove has_bit(arms, untried.trailing_zeros())
    untried &= untried - 1
    spec (old_low, old_high) = (low, high)
    var excess = [i32(0); lanes]
    for k in 0..lanes { excess[k] = pair.excess(later_by[k], right_by[k]) }
    for k in 0..lanes {
      low[k] = if excess[k] > 0 { low[k] | pair.other_arm[0] } else { low[k] }
      high[k] = if excess[k] > 0 { high[k] | pair.other_arm[1] } else { high[k] }
    }

    prove every k in 0..lanes {
      every arm in 0..max_arms {
        has_bit(joined(low[k], high[k]), arm)
          == (has_bit(joined(old_low[k], old_high[k]), arm)
            or (excess[k] > 0 and has_bit(joined(pair.other_arm[0], pair.other_arm[1]), arm)))
      }
    }
  }

  var sets = [ArmSet(0); lanes]
  for k in 0..lanes { sets[k] = joined(low[k], high[k]) }
  sets
}

inline fn joined(low: u32, high: u32) -> ArmSet { u64(low) | (u64(high) << 32) }

inline fn union(sets: [ArmSet; lanes]) -> ArmSet {
  claim every k in 0..lanes { sets[k] & ~result == 0 }

  var all: ArmSet = 0
  for k in 0..lanes { all |= sets[k] }
  all
}

// Does what `Mechanics.clash` does, with no branch. The result is above 0 if the strikes clash.
inline fn Pair.excess(self, later_by: Interval, right_by: Shift) -> i32 {
  time = max(max(later_by - @other_delay, -later_by - @delay), @least_time)
  overlap = max(@leftmost - right_by, right_by - @rightmost)
  overlap -% @speed *% min(time, @patience)
}
