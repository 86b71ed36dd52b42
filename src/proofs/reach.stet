// Why the packed words go on describing the strikes, as time goes back and strikes are added.
part of reach

// `after` is `before` with each margin raised to the largest of those that push it.
spec fn is_fence_of(side: Side, before: [Reach], after: [Reach]) -> Bool {
  after.size == before.size
    and (every arm in 0..after.size { hold_of(after[arm]) == hold_of(before[arm]) })
    and is_in_order(side, after)
    and (every arm in 0..after.size { margin(side, after[arm]) >= margin(side, before[arm]) })
    and (every arm in 0..after.size { is_from_pusher(side, before, arm, margin(side, after[arm])) })
}

spec fn is_from_pusher(side: Side, arms: [Reach], arm: Int, value: Int) -> Bool {
  any pusher in 0..arms.size {
    pushes(side, pusher, arm) and value == margin(side, arms[pusher])
  }
}

// The same for one arm, given its neighbor on that side.
spec fn is_fenced(side: Side, before: [Reach], after: [Reach], arm: Int) -> Bool {
  require 0 <= arm < before.size, after.size == before.size

  neighbor = if side is :left { arm - 1 } else { arm + 1 }
  fence = if 0 <= neighbor < after.size { margin(side, after[neighbor]) } else { 0 }
  hold_of(after[arm]) == hold_of(before[arm])
    and margin(side, after[arm]) == max(margin(side, before[arm]), fence)
}

proof fn fence_by_neighbors(before: [Reach], after: [Reach]) {
  require after.size == before.size
  require every arm in 0..after.size { is_fenced(:left, before, after, arm) }
  require every arm in 0..after.size { is_fenced(:right, before, after, arm) }
  claim is_fence_of(:left, before, after) and is_fence_of(:right, before, after)

  prove every arm in 0..after.size {
    every pusher in 0..arm { left_of(after[pusher]) <= left_of(after[arm]) }
  }

  prove every arm in 0..after.size {
    every other in 0..arm { right_of(after[other]) >= right_of(after[arm]) }
  }

  prove every arm in 0..after.size { is_from_pusher(:left, before, arm, left_of(after[arm])) }
  prove every arm in 0..after.size {
    is_from_pusher(:right, before, arm, right_of(after[arm]))
  } by {
    right_fence_has_pusher(before, after, arm)
  }
}

proof fn right_fence_has_pusher(before: [Reach], after: [Reach], arm: Int) {
  require after.size == before.size, 0 <= arm < after.size
  require every other in 0..after.size { is_fenced(:right, before, after, other) }
  decreases after.size - arm
  claim is_from_pusher(:right, before, arm, right_of(after[arm]))

  if arm + 1 < after.size { right_fence_has_pusher(before, after, arm + 1) }
}

// `after` is where one arm could be `step` ticks earlier, if it were alone on the rail.
spec fn is_worn(rail: Rail, arm: Int, before: Reach, after: Reach, step: Int) -> Bool {
  travel = if hold_of(before) > 0 { 0 } else { rules.speed(rail, arm) * step }
  hold_of(after) == (if hold_of(before) > 0 { hold_of(before) - step } else { 0 })
    and left_of(after) == max(left_of(before) - travel, 0)
    and right_of(after) == max(right_of(before) - travel, 0)
}

spec fn is_step(rail: Rail, before: [Reach], worn: [Reach], after: [Reach], step: Int) -> Bool {
  step > 0
    and worn.size == before.size
    and (every arm in 0..worn.size { is_worn(rail, arm, before[arm], worn[arm], step) })
    and is_fence_of(:left, worn, after)
    and is_fence_of(:right, worn, after)
}

proof fn step_describes(
  rail: Rail,
  before: [Reach],
  worn: [Reach],
  after: [Reach],
  step: Int,
  future: Future,
) {
  require describes(rail, before, future), is_step(rail, before, worn, after, step)
  claim describes(rail, after, future.earlier(step))

  prove every strike in future.strikes {
    is_kept_in_mind(rail, after, strike, future.now - step)
  } by {
    step_keeps_in_mind(rail, before, worn, after, step, strike, future.now)
  }

  prove every arm in 0..after.size {
    is_explained(rail, after[arm], arm, future.earlier(step))
  } by {
    step_explains_margin(rail, before, worn, after, step, future, :left, arm)
    step_explains_margin(rail, before, worn, after, step, future, :right, arm)
    step_explains_hold(rail, before, worn, after, step, future, arm)
  }
}

proof fn step_keeps_in_mind(
  rail: Rail,
  before: [Reach],
  worn: [Reach],
  after: [Reach],
  step: Int,
  strike: Strike,
  now: Int,
) {
  require before.size == rail.arms.size,
    is_kept_in_mind(rail, before, strike, now),
    is_step(rail, before, worn, after, step)
  claim is_kept_in_mind(rail, after, strike, now - step)

  prove every arm in 0..after.size {
    has_room(rail, :left, after[arm], arm, strike, now - step)
  } by {
    step_keeps_room(rail, before, worn, after, step, strike, now, :left, arm)
  }

  prove every arm in 0..after.size {
    has_room(rail, :right, after[arm], arm, strike, now - step)
  } by {
    step_keeps_room(rail, before, worn, after, step, strike, now, :right, arm)
  }
}

proof fn step_keeps_room(
  rail: Rail,
  before: [Reach],
  worn: [Reach],
  after: [Reach],
  step: Int,
  strike: Strike,
  now: Int,
  side: Side,
  arm: Int,
) {
  require before.size == rail.arms.size,
    is_kept_in_mind(rail, before, strike, now),
    is_step(rail, before, worn, after, step)
  require 0 <= arm < after.size
  claim has_room(rail, side, after[arm], arm, strike, now - step)

  if pushes(side, strike.arm, arm) {
    // Until its hammer is fired, the striking arm is the fence. Before then, the slowest arm is.
    fence = if rules.fired_at(rail, strike) < now {
      Int(strike.arm)
    } else {
      rules.slowest_arm(rail, strike.arm, arm)
    }

    rules.slowest_of_part(rail, strike.arm, arm, strike.arm, fence)
    prove has_room(rail, side, before[fence], fence, strike, now)
    prove is_worn(rail, fence, before[fence], worn[fence], step)
    prove margin(side, worn[fence]) >= needed_depth(rail, side, strike, arm, now - step)
  }
}

proof fn step_explains_margin(
  rail: Rail,
  before: [Reach],
  worn: [Reach],
  after: [Reach],
  step: Int,
  future: Future,
  side: Side,
  arm: Int,
) {
  require describes(rail, before, future),
    is_step(rail, before, worn, after, step),
    0 <= arm < after.size
  claim is_needed(rail, side, margin(side, after[arm]), arm, future.earlier(step))

  prove every pusher in 0..worn.size {
    if pushes(side, pusher, arm) {
      is_needed(rail, side, margin(side, worn[pusher]), arm, future.earlier(step))
    }
  } by {
    wearing_explains(rail, before[pusher], worn[pusher], step, future, side, pusher)
  }
}

proof fn wearing_explains(
  rail: Rail,
  before: Reach,
  worn: Reach,
  step: Int,
  future: Future,
  side: Side,
  arm: Int,
) {
  require step > 0, is_explained(rail, before, arm, future), is_worn(rail, arm, before, worn, step)
  claim is_needed(rail, side, margin(side, worn), arm, future.earlier(step))

  if hold_of(before) > 0 {} else if margin(side, worn) > 0 {
    prove every strike in future.strikes {
      if needs(rail, side, strike, margin(side, before), arm, future.now) {
        needs(rail, side, strike, margin(side, worn), arm, future.now - step)
      }
    } by {
      rules.need_wears_off(rail, side, strike, arm, future.now, step)
    }
  }
}

proof fn step_explains_hold(
  rail: Rail,
  before: [Reach],
  worn: [Reach],
  after: [Reach],
  step: Int,
  future: Future,
  arm: Int,
) {
  require describes(rail, before, future),
    is_step(rail, before, worn, after, step),
    0 <= arm < after.size
  claim is_hold_needed(rail, after[arm], arm, future.earlier(step))

  prove is_worn(rail, arm, before[arm], worn[arm], step)
}

spec fn is_commit(
  rail: Rail,
  before: [Reach],
  fixed: [Reach],
  after: [Reach],
  strike: Strike,
) -> Bool {
  strike.arm < before.size
    and is_within(rail, before[strike.arm], strike)
    and fixed.size == before.size
    and (every arm in 0..fixed.size { arm == strike.arm or fixed[arm] == before[arm] })
    and left_of(fixed[strike.arm]) == depth(rail, :left, strike)
    and right_of(fixed[strike.arm]) == depth(rail, :right, strike)
    and hold_of(fixed[strike.arm]) == rules.delay(rail, strike.arm)
    and is_fence_of(:left, fixed, after)
    and is_fence_of(:right, fixed, after)
}

proof fn commit_describes(
  rail: Rail,
  before: [Reach],
  fixed: [Reach],
  after: [Reach],
  strike: Strike,
  future: Future,
) {
  require describes(rail, before, future),
    future.now == strike.target.tick,
    is_commit(rail, before, fixed, after, strike)
  claim describes(rail, after, future.with_first(strike))

  next = future.with_first(strike)

  prove every later in future.strikes { is_kept_in_mind(rail, after, later, future.now) }
  prove every arm in 0..after.size { is_explained(rail, after[arm], arm, next) } by {
    commit_explains_margin(rail, before, fixed, after, strike, future, :left, arm)
    commit_explains_margin(rail, before, fixed, after, strike, future, :right, arm)
    commit_explains_hold(rail, before, fixed, after, strike, future, arm)
  }
}

proof fn commit_explains_margin(
  rail: Rail,
  before: [Reach],
  fixed: [Reach],
  after: [Reach],
  strike: Strike,
  future: Future,
  side: Side,
  arm: Int,
) {
  require describes(rail, before, future),
    future.now == strike.target.tick,
    is_commit(rail, before, fixed, after, strike)
  require 0 <= arm < after.size
  claim is_needed(rail, side, margin(side, after[arm]), arm, future.with_first(strike))

  next = future.with_first(strike)
  prove every pusher in 0..fixed.size {
    if pushes(side, pusher, arm) {
      is_needed(rail, side, margin(side, fixed[pusher]), arm, next)
    }
  }
}

proof fn commit_explains_hold(
  rail: Rail,
  before: [Reach],
  fixed: [Reach],
  after: [Reach],
  strike: Strike,
  future: Future,
  arm: Int,
) {
  require describes(rail, before, future),
    future.now == strike.target.tick,
    is_commit(rail, before, fixed, after, strike)
  require 0 <= arm < after.size
  claim is_hold_needed(rail, after[arm], arm, future.with_first(strike))

  if arm == strike.arm {} else {
    // An arm that's held has no room to give, so a strike that's allowed doesn't push it.
    prove every later in future.strikes {
      if hold_of(before[arm]) > 0 and is_held_for(rail, before[arm], arm, later, future.now) {
        is_held_for(rail, after[arm], arm, later, future.now)
      }
    }
  }
}
