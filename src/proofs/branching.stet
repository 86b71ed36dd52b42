// Why each plan of the next beam follows from its parent. Which plans are kept makes no difference,
// so none of this is about costs or covering.
part of branching

spec fn is_able<n>(able: [[PlanSet; n]], plan: Int, arm: Int) -> Bool {
  0 <= plan / group_size < able.size
    and 0 <= arm < n
    and has_bit32(able[plan / group_size][arm], plan % group_size)
}

// The choice omits the note, or its parent can make the strike.
spec fn is_open<n>(in_range: ArmSet, able: [[PlanSet; n]], choice: Choice) -> Bool {
  choice.branch >= n
    or (has_bit(in_range, choice.branch) and is_able(able, choice.parent, choice.branch))
}

spec fn is_branch(
  rail: Rail,
  target: Target,
  ticks_back: Int,
  arm: Size,
  over_bar: Reach,
  demand: [Reach],
) -> Bool {
  strike = Strike { target, arm }
  reach.is_kept_in_mind(rail, demand, strike, target.tick - ticks_back)
    and reach.is_packed(over_bar)
    and reach.is_within(rail, over_bar, strike)
}

spec fn is_join<n>(
  parents: [[Reach; n]],
  demands: [[Reach; n]],
  choice: Choice,
  child: [Reach; n],
) -> Bool {
  choice.parent < parents.size and choice.branch < demands.size and every arm in 0..n {
    child[arm] == reach.join(parents[choice.parent][arm], demands[choice.branch][arm])
  }
}

proof fn join_remembers(rail: Rail, a: [Reach], b: [Reach], both: [Reach], now: Int) {
  require a.size == both.size, b.size == both.size
  require every arm in 0..both.size { both[arm] == reach.join(a[arm], b[arm]) }
  claim remembers(rail, a, now, both, now) and remembers(rail, b, now, both, now)
}

proof fn demand_is_kept_in_mind(
  rail: Rail,
  alone: [Reach],
  demand: [Reach],
  strike: Strike,
  ticks: Int,
) {
  require ticks >= 0, row.is_rewound(rail, alone, demand, ticks), rules.is_in_range(rail, strike)
  require reach.left_of(alone[strike.arm]) == rules.depth(rail, :left, strike)
  require reach.right_of(alone[strike.arm]) == rules.depth(rail, :right, strike)
  require reach.hold_of(alone[strike.arm]) == rules.delay(rail, strike.arm)
  claim reach.is_kept_in_mind(rail, demand, strike, strike.target.tick - ticks)
}

proof fn rewinding_remembers(rail: Rail, before: [Reach], after: [Reach], now: Int, ticks: Int) {
  require ticks >= 0, row.is_rewound(rail, before, after, ticks)
  claim remembers(rail, before, now, after, now - ticks)

  prove every strike: Strike {
    if reach.is_kept_in_mind(rail, before, strike, now) {
      reach.is_kept_in_mind(rail, after, strike, now - ticks)
    }
  } by {
    prove every arm in 0..rail.arms.size {
      reach.has_room(rail, :left, after[arm], arm, strike, now - ticks)
        and reach.has_room(rail, :right, after[arm], arm, strike, now - ticks)
    } by {
      rewinding_keeps_room(rail, before, after, now, ticks, strike, :left, arm)
      rewinding_keeps_room(rail, before, after, now, ticks, strike, :right, arm)
    }
  }
}

proof fn rewinding_keeps_room(
  rail: Rail,
  before: [Reach],
  after: [Reach],
  now: Int,
  ticks: Int,
  strike: Strike,
  side: rules.Side,
  arm: Int,
) {
  require ticks >= 0, row.is_rewound(rail, before, after, ticks), 0 <= arm < rail.arms.size
  require reach.is_kept_in_mind(rail, before, strike, now)
  claim reach.has_room(rail, side, after[arm], arm, strike, now - ticks)

  if rules.pushes(side, strike.arm, arm) {
    // Until its hammer is fired, the striking arm is the fence. Before then, the slowest arm is.
    fence = if rules.fired_at(rail, strike) < now {
      Int(strike.arm)
    } else {
      rules.slowest_arm(rail, strike.arm, arm)
    }

    moving = max(ticks - reach.hold_of(before[fence]), 0)
    prove reach.margin(side, after[arm])
      >= reach.margin(side, before[fence]) - rules.slowest(rail, strike.arm, arm) * moving
    prove reach.margin(side, before[fence]) >= rules.needed_depth(rail, side, strike, arm, now)
  }
}
