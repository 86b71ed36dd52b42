// The reaches of all of a rail's arms, in an array of a fixed size so that it fills vectors. Where
// the rail has fewer arms than that, the spare places hold `reach.anywhere`.
import cpu/simd512
import ./mechanics { ArmSet, Mechanics, is_patience, only, patience_at }
import ./rail { Rail }
import ./reach { Reach, hold_of, left_of, right_of }
import ./rules
import ./score { Tick }

// Returns the arms that are at least as free in `a` as in `b`.
pub inline fn arms_as_free<n>(a: [Reach; n], b: [Reach; n]) -> ArmSet {
  claim every arm in 0..n { has_bit(result, arm) == reach.is_as_free(a[arm], b[arm]) }

  var arms: ArmSet = 0
  for arm in 0..n {
    invariant every other in 0..n {
      has_bit(arms, other) == (other < arm and reach.is_as_free(a[other], b[other]))
    }

    arms |= if reach.is_as_free(a[arm], b[arm]) { only(arm) } else { 0 }
  }

  arms
}

// The same as `arms_as_free(a, join(b, c))`, in fewer steps.
pub inline fn arms_as_free_as_join<n>(a: [Reach; n], b: [Reach; n], c: [Reach; n]) -> ArmSet {
  var arms: ArmSet = 0
  for arm in 0..n {
    arms |= if reach.is_as_free_as_join(a[arm], b[arm], c[arm]) { only(arm) } else { 0 }
  }

  arms
}

// Returns true if the arms in `a` can make any earlier strikes that those in `join(b, c)` can.
pub inline fn covers_join<n>(a: [Reach; n], b: [Reach; n], c: [Reach; n]) -> Bool {
  arms_as_free_as_join(a, b, c).count_ones() == n
}

pub inline fn join<n>(a: [Reach; n], b: [Reach; n]) -> [Reach; n] {
  claim every arm in 0..n { result[arm] == reach.join(a[arm], b[arm]) }

  var both = [reach.anywhere; n]
  for arm in 0..n { both[arm] = reach.join(a[arm], b[arm]) }
  both
}

// `after` asks at least what `before` did of each arm, as of some ticks earlier. An arm's margin
// fences in the arms beyond it, and wears off at the pace of the slowest of them, once its own hold
// has ended.
pub spec fn is_rewound(rail: Rail, before: [Reach], after: [Reach], ticks: Int) -> Bool {
  before.size >= rail.arms.size
    and after.size >= rail.arms.size
    and (every arm in 0..rail.arms.size { hold_of(after[arm]) >= hold_of(before[arm]) - ticks })
    and every from in 0..rail.arms.size {
      every to in 0..rail.arms.size { is_fenced_by(rail, before[from], from, after[to], to, ticks) }
    }
}

pub spec fn is_fenced_by(
  rail: Rail,
  fence: Reach,
  from: Int,
  reach: Reach,
  to: Int,
  ticks: Int,
) -> Bool {
  travel = rules.slowest(rail, from, to) * max(ticks - hold_of(fence), 0)
  (from > to or left_of(reach) >= left_of(fence) - travel)
    and (from < to or right_of(reach) >= right_of(fence) - travel)
}

const lanes = 16
const largest_margin = (1 << 23) - 1
type Lane = i32 where 0 <= it <= largest_margin

// Does what `reach.rewind` does, but with no loop over time and no branch.
//
// The first n lanes are for the arms' left margins, and the rest for their right ones.
pub type Rewinder<n> {
  pub readonly rail: ProofOnly<Rail>,
  speeds: [[i32; 2 * n]; n],    // How fast each arm's margins wear off, in each lane.
  patience: [[i32; 2 * n]; n],  // How long any margin lasts at that speed.
  ceilings: [Lane; 2 * n],      // The largest margin, which is 0 in a spare place.
}
  claim @rail.arms.size <= n
  claim every to in 0..@rail.arms.size {
    @ceilings[to] == largest_margin and @ceilings[n + to] == largest_margin
  }
  claim every from in 0..@rail.arms.size {
    every to in 0..@rail.arms.size {
      is_pace(rules.slowest(@rail, from, to), @speeds[from][to], @patience[from][to])
        and is_pace(rules.slowest(@rail, from, to), @speeds[from][n + to], @patience[from][n + to])
    }
  }

spec fn is_pace(slowest: Int, speed: Int, patience: Int) -> Bool {
  speed == slowest and is_patience(speed, patience)
}

pub fn Rewinder.new<n>(mechanics: Mechanics) -> Rewinder<n> {
  require mechanics.arm_count() <= n
  claim identical(result.rail, mechanics.rail)

  count = mechanics.arm_count()
  var speeds = [[i32(0); 2 * n]; n], patience = [[i32(0); 2 * n]; n], ceilings = [Lane(0); 2 * n]
  for lane in 0..2 * n {
    ceilings[lane] = if lane % n < count { largest_margin } else { 0 }
  }

  for from in 0..count { (speeds[from], patience[from]) = paces<n>(mechanics, from) }

  Rewinder { rail: mechanics.rail, speeds, patience, ceilings }
}

fn paces<n>(mechanics: Mechanics, from: Size) -> ([i32; 2 * n], [i32; 2 * n]) {
  require mechanics.arm_count() <= n
  claim every to in 0..mechanics.arm_count() {
    is_pace(rules.slowest(mechanics.rail, from, to), result.0[to], result.1[to])
      and is_pace(rules.slowest(mechanics.rail, from, to), result.0[n + to], result.1[n + to])
  }

  var speeds = [i32(0); 2 * n], patience = [i32(0); 2 * n]
  for to in 0..mechanics.arm_count() {
    speed = mechanics.slowest_between(from, to)
    (speeds[to], speeds[n + to]) = (i32(speed), i32(speed))
    (patience[to], patience[n + to]) = (patience_at(speed), patience_at(speed))
  }

  (speeds, patience)
}

pub simd fn Rewinder.rewind_all<n>(self, edit rows: [[Reach; n]], ticks: Tick) {
  claim every plan in 0..rows.size { is_rewound(@rail, (old rows)[plan], rows[plan], ticks) }

  simd512.enable()
  for edit row in rows { row = @rewound(row, ticks) }
}

pub inline fn Rewinder.rewound<n>(self, row: [Reach; n], ticks: Tick) -> [Reach; n] {
  claim is_rewound(@rail, row, result, ticks)

  var margins = [Lane(0); 2 * n], moving = [i32(0); n]
  for arm in 0..n { margins[arm] = i32(left_of(row[arm])) }
  for arm in 0..n { margins[n + arm] = i32(right_of(row[arm])) }
  for arm in 0..n { moving[arm] = i32(max(ticks - hold_of(row[arm]), 0)) }
  prove every arm in 0..n {
    margins[arm] == left_of(row[arm])
      and margins[n + arm] == right_of(row[arm])
      and moving[arm] == max(ticks - hold_of(row[arm]), 0)
  }

  remaining = @tightest_fences(margins, moving)
  var whole = [Lane(0); 2 * n], earlier = [reach.anywhere; n]
  for lane in 0..2 * n { whole[lane] = min(max(remaining[lane], 0), @ceilings[lane]) }
  for arm in 0..n {
    invariant every done in 0..arm {
      left_of(earlier[done]) == whole[done]
        and right_of(earlier[done]) == whole[n + done]
        and hold_of(earlier[done]) >= hold_of(row[done]) - ticks
    }

    earlier[arm] = reach.pack(whole[arm], whole[n + arm], max(hold_of(row[arm]) - ticks, 0))
  }

  prove every from in 0..@rail.arms.size {
    every to in 0..@rail.arms.size { is_fenced_by(@rail, row[from], from, earlier[to], to, ticks) }
  } by {
    travel_is_exact(margins[from], @speeds[from][to], @patience[from][to], moving[from])
    travel_is_exact(margins[n + from], @speeds[from][n + to], @patience[from][n + to], moving[from])
    prove from > to
      or remaining[to] >= worn(margins[from], @speeds[from][to], @patience[from][to], moving[from])
    prove from < to
      or remaining[n + to]
        >= worn(margins[n + from], @speeds[from][n + to], @patience[from][n + to], moving[from])
  }

  earlier
}

// Returns what's left in each lane of the margins that fence it in, once each arm has been moving
// for some ticks.
inline fn Rewinder.tightest_fences<n>(
  self,
  margins: [Lane; 2 * n],
  moving: [i32; n],
) -> [i32; 2 * n] {
  claim every from in 0..n {
    every lane in from..n + from + 1 {
      result[lane] >= worn(
        margins[if lane < n { from } else { n + from }],
        @speeds[from][lane],
        @patience[from][lane],
        moving[from],
      )
    }
  }

  var remaining = [i32(0); 2 * n]
  for from in 0..n {
    var margin = [i32(0); 2 * n]
    for lane in 0..2 * n { margin[lane] = margins[lane / n * n + from] }

    // In a wide row, nearly half of the vectors have no lane that this arm fences in.
    for vector in 0..(2 * n + lanes - 1) / lanes {
      if lanes * (vector + 1) <= from or lanes * vector > n + from { continue }
      for k in 0..min(lanes, 2 * n) {
        lane = lanes * vector + k
        fence = worn(margin[lane], @speeds[from][lane], @patience[from][lane], moving[from])
        tighter = if fence > remaining[lane] { fence } else { remaining[lane] }
        remaining[lane] = if (from <= lane) & (lane <= n + from) {
          tighter
        } else {
          remaining[lane]
        }
      }
    }
  }

  remaining
}

inline fn worn(margin: i32, speed: i32, patience: i32, ticks: i32) -> i32 {
  margin -% speed *% min(ticks, patience)
}

// Neither wrapping nor running out of patience changes what's left of a margin.
proof fn travel_is_exact(margin: Lane, speed: i32, patience: i32, ticks: i32) {
  require is_patience(speed, patience), ticks >= 0
  claim max(worn(margin, speed, patience, ticks), 0) == max(margin - speed * ticks, 0)
}
