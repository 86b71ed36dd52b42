// Which strikes a rail's arms can make, in the terms that the claims use. It's written from the
// rail alone and is never run, so a slip in the planner's tables can't change it.
import ./mechanics { Strike }
import ./rail { Rail }

// An end of a rail.
pub type Side = left | right

pub spec fn width(rail: Rail, arm: Int) -> Int { rail.arms.get(arm)?.width else 0 }
pub spec fn speed(rail: Rail, arm: Int) -> Int { rail.arms.get(arm)?.speed else 1 }
pub spec fn delay(rail: Rail, arm: Int) -> Int { rail.arms.get(arm)?.delay else 0 }

// Where an arm stands when all the arms are pushed to the left end.
pub spec fn offset(rail: Rail, arm: Int) -> Int {
  claim result >= 0

  if arm <= 0 {
    0
  } else {
    offset(rail, arm - 1) + max(width(rail, arm - 1), width(rail, arm))
  }
}

// How far the arms can then go to the right together.
pub spec fn slack(rail: Rail) -> Int { rail.length - offset(rail, rail.arms.size - 1) }

// The lowest speed among two arms and those between them.
pub spec fn slowest(rail: Rail, a: Int, b: Int) -> Int {
  opaque

  decreases (a - b).abs()
  claim result >= 1
  claim every arm in min(a, b)..max(a, b) + 1 { result <= speed(rail, arm) }
  claim any arm in min(a, b)..max(a, b) + 1 { result == speed(rail, arm) }

  if a == b { return speed(rail, a) }
  min(slowest(rail, a, if a < b { b - 1 } else { b + 1 }), speed(rail, b))
}

pub spec fn slowest_arm(rail: Rail, a: Int, b: Int) -> Int {
  opaque

  decreases (a - b).abs()
  claim min(a, b) <= result <= max(a, b) and speed(rail, result) == slowest(rail, a, b)

  if a == b or speed(rail, b) == slowest(rail, a, b) { return b }
  slowest_arm(rail, a, if a < b { b - 1 } else { b + 1 })
}

// A run of arms is as slow as any run inside it.
pub proof fn slowest_of_part(rail: Rail, a: Int, b: Int, c: Int, d: Int) {
  require min(a, b) <= min(c, d), max(c, d) <= max(a, b)
  claim slowest(rail, a, b) <= slowest(rail, c, d)
}

pub spec fn fired_at(rail: Rail, strike: Strike) -> Int {
  strike.target.tick - delay(rail, strike.arm)
}

// How far a strike's arm is from where it would be if all the arms were pushed to one side.
pub spec fn depth(rail: Rail, side: Side, strike: Strike) -> Int {
  slide = strike.target.position - offset(rail, strike.arm)
  if side is :left { slide } else { slack(rail) - slide }
}

// The arm can get to the bar without pushing another off the rail.
pub spec fn is_in_range(rail: Rail, strike: Strike) -> Bool {
  strike.arm < rail.arms.size and 0 <= depth(rail, :left, strike) <= slack(rail)
}

// An arm that moves away from one side pushes itself and every arm ahead of it.
pub spec fn pushes(side: Side, pusher: Int, arm: Int) -> Bool {
  if side is :left { pusher <= arm } else { pusher >= arm }
}

// The depth that an arm which a strike pushes must have by some earlier tick, if the arms between
// them are to be out of the way when the hammer is fired.
pub spec fn needed_depth(rail: Rail, side: Side, strike: Strike, arm: Int, tick: Int) -> Int {
  depth(rail, side, strike) - slowest(rail, strike.arm, arm) * max(fired_at(rail, strike) - tick, 0)
}

// An arm that moves at its own speed keeps up with what's needed of it.
pub proof fn need_wears_off(
  rail: Rail,
  side: Side,
  strike: Strike,
  arm: Int,
  tick: Int,
  step: Int,
) {
  require step >= 0
  claim needed_depth(rail, side, strike, arm, tick - step)
    >= needed_depth(rail, side, strike, arm, tick) - speed(rail, arm) * step
}

pub spec fn makes_way(rail: Rail, side: Side, first: Strike, second: Strike) -> Bool {
  if pushes(side, second.arm, first.arm) {
    depth(rail, side, first) >= needed_depth(rail, side, second, first.arm, first.target.tick)
  }
}

// After one strike, there's time for another that's no earlier.
pub spec fn leaves_time(rail: Rail, first: Strike, second: Strike) -> Bool {
  (first.arm != second.arm or first.target.tick <= fired_at(rail, second))
    and makes_way(rail, :left, first, second)
    and makes_way(rail, :right, first, second)
}

pub spec fn can_make_both(rail: Rail, a: Strike, b: Strike) -> Bool {
  if a.target.tick <= b.target.tick { leaves_time(rail, a, b) } else { leaves_time(rail, b, a) }
}

// The strikes are in order of time and in range, and no two of them clash.
pub spec fn is_playable(rail: Rail, strikes: [Strike]) -> Bool {
  (every strike in strikes { is_in_range(rail, strike) }) and every j in 0..strikes.size {
    every i in 0..j {
      strikes[i].target.tick <= strikes[j].target.tick
        and can_make_both(rail, strikes[i], strikes[j])
    }
  }
}

// This many ticks are enough for an arm to push any others across the whole rail, and then strike.
pub spec fn has_time_to_clear(rail: Rail, arm: Int, ticks: Int) -> Bool {
  delay(rail, arm) <= ticks and every other in 0..rail.arms.size {
    slack(rail) <= slowest(rail, arm, other) * (ticks - delay(rail, arm))
  }
}

pub spec fn is_horizon(rail: Rail, ticks: Int) -> Bool {
  every arm in 0..rail.arms.size { has_time_to_clear(rail, arm, ticks) }
}

// Strikes that are further apart than a horizon never clash.
pub proof fn far_apart(rail: Rail, horizon: Int, a: Strike, b: Strike) {
  require is_horizon(rail, horizon), is_in_range(rail, a), is_in_range(rail, b)
  require (Int(a.target.tick) - b.target.tick).abs() > horizon
  claim can_make_both(rail, a, b)
}

// The arms are on the rail, in order, and no nearer to each other than either one's width.
spec fn is_pose(rail: Rail, pose: [Int]) -> Bool {
  pose.size == rail.arms.size
    and (every position in pose { 0 <= position <= rail.length })
    and every arm in 1..pose.size {
      pose[arm] - pose[arm - 1] >= max(rail.arms[arm - 1].width, rail.arms[arm].width)
    }
}

// The rule refuses nothing that real arms could do. Say that they're in one pose as a hammer lands,
// and can get to another by the time that the next is fired. Then it allows both strikes.
pub proof fn refuses_only_the_impossible(
  rail: Rail,
  first: Strike,
  second: Strike,
  landing: [Int],
  firing: [Int],
) {
  spec ticks = fired_at(rail, second) - first.target.tick

  require first.target.tick <= second.target.tick, first.arm != second.arm or ticks >= 0
  require is_pose(rail, landing), landing.get(first.arm) == Int(first.target.position)
  require is_pose(rail, firing), firing.get(second.arm) == Int(second.target.position)
  require every arm in 0..rail.arms.size {
    (firing[arm] - landing[arm]).abs() <= rail.arms[arm].speed * max(ticks, 0)
  }

  claim is_in_range(rail, first)
    and is_in_range(rail, second)
    and can_make_both(rail, first, second)

  slides_ascend(rail, landing)
  slides_ascend(rail, firing)
}

proof fn slides_ascend(rail: Rail, pose: [Int]) {
  require is_pose(rail, pose)
  claim every j in 0..pose.size {
    every i in 0..j { pose[i] - offset(rail, i) <= pose[j] - offset(rail, j) }
  }

  claim every arm, position in pose { 0 <= position - offset(rail, arm) <= slack(rail) }
}
