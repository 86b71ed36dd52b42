// The reaches of all of a rail's arms, in an array of a fixed size so that it fills vectors. Where
// the rail has fewer arms than that, the spare places hold `reach.anywhere`.
import cpu/simd512
import ./mechanics { ArmSet, Mechanics, only }
import ./reach { Reach, hold_of, left_of, right_of }
import ./score { Tick }

// Returns the arms that are at least as free in `a` as in `b`.
pub inline fn arms_as_free<n>(a: [Reach; n], b: [Reach; n]) -> ArmSet {
  var arms: ArmSet = 0
  for arm in 0..n {
    arms |= if reach.is_as_free(a[arm], b[arm]) { only(arm) } else { 0 }
  }

  arms
}

// The same as `arms_as_free(a, join(b, c))`, in fewer steps.
pub inline fn arms_as_free_as_join<n>(a: [Reach; n], b: [Reach; n], c: [Reach; n]) -> ArmSet {
  var arms: ArmSet = 0
  for arm in 0..n {
    arms |= if reach.is_as_free_as_join(a[arm], b[arm], c[arm]) { only(arm) } else { 0 }
  }

  arms
}

// Returns true if the arms in `a` can make any earlier strikes that those in `join(b, c)` can.
pub inline fn covers_join<n>(a: [Reach; n], b: [Reach; n], c: [Reach; n]) -> Bool {
  arms_as_free_as_join(a, b, c).count_ones() == n
}

pub inline fn join<n>(a: [Reach; n], b: [Reach; n]) -> [Reach; n] {
  var both = [reach.anywhere; n]
  for arm in 0..n { both[arm] = reach.join(a[arm], b[arm]) }
  both
}

// Does what `reach.rewind` does, but with no loop over time and no branch. An arm's margin fences
// in the arms beyond it, and wears off at the pace of the slowest of them, once its own hold has
// ended.
//
// The first n lanes are for the arms' left margins, and the rest for their right ones. They're
// floats since those multiply faster and can't overflow. They're exact up to twice the largest
// margin, and any longer travel leaves no margin anyway.
pub type Rewinder<n> {
  speeds: [[F32; 2 * n]; n],  // How fast each arm's margins wear off, in each lane.
  in_use: [F32; 2 * n],       // 1 for an arm of the rail, and 0 for a spare place.
}

pub fn Rewinder.new<n>(mechanics: Mechanics) -> Rewinder<n> {
  var speeds = [[F32(0); 2 * n]; n], in_use = [F32(0); 2 * n]
  for to in 0..mechanics.arm_count() {
    for lane in [to, n + to] {
      in_use[lane] = 1.0
      for from in 0..mechanics.arm_count() {
        speeds[from][lane] = F32(mechanics.slowest_between(from, to))
      }
    }
  }

  Rewinder { speeds, in_use }
}

pub simd fn Rewinder.rewind_all<n>(self, edit rows: [[Reach; n]], ticks: Tick) {
  simd512.enable()
  for edit row in rows { row = @rewound(row, ticks) }
}

pub inline fn Rewinder.rewound<n>(self, row: [Reach; n], ticks: Tick) -> [Reach; n] {
  var margins = [F32(0); 2 * n], moving = [F32(0); n], remaining = [F32(0); 2 * n]
  for arm in 0..n { margins[arm] = F32(i32(left_of(row[arm]))) }
  for arm in 0..n { margins[n + arm] = F32(i32(right_of(row[arm]))) }
  for arm in 0..n { moving[arm] = F32(i32(max(ticks - hold_of(row[arm]), 0))) }

  for from in 0..n {
    var margin = [F32(0); 2 * n]
    for lane in 0..2 * n { margin[lane] = margins[lane / n * n + from] }
    for lane in 0..2 * n {
      fence = margin[lane] - @speeds[from][lane] * moving[from]
      tighter = if fence > remaining[lane] { fence } else { remaining[lane] }
      remaining[lane] = if (from <= lane) & (lane <= n + from) { tighter } else { remaining[lane] }
    }
  }

  var whole = [u32(0); 2 * n], earlier = [reach.anywhere; n]
  for lane in 0..2 * n {
    whole[lane] = (remaining[lane] * @in_use[lane] + two_to_the_23).bits()
  }

  for arm in 0..n {
    hold = max(hold_of(row[arm]) - ticks, 0)
    earlier[arm] = reach.pack(whole[arm] & fraction_bits, whole[n + arm] & fraction_bits, hold)
  }

  earlier
}

// Adding this to a smaller whole number leaves that number in the float's fraction.
const two_to_the_23: F32 = 8_388_608.0
const fraction_bits: u32 = 0x7f_ffff
