// Why the paths keep to the rules, and why each arm is over its bar when it strikes.
part of motion

// The depth that an arm must have on a tick, for the sake of the strikes from then on.
spec fn least_depth(rail: Rail, strikes: [Strike], side: Side, arm: Int, tick: Int) -> Int {
  opaque

  claim result >= 0
  claim every strike in strikes {
    if tick <= strike.target.tick and pushes(side, strike.arm, arm) {
      needed_depth(rail, side, strike, arm, tick) <= result
    }
  }

  claim result == 0 or any strike in strikes { is_need(rail, strike, side, arm, tick, result) }

  strike = strikes.last() else return 0
  before = least_depth(rail, strikes[..strikes.size - 1], side, arm, tick)
  if strike.target.tick < tick or not pushes(side, strike.arm, arm) { return before }
  max(before, needed_depth(rail, side, strike, arm, tick))
}

spec fn is_need(rail: Rail, strike: Strike, side: Side, arm: Int, tick: Int, value: Int) -> Bool {
  tick <= strike.target.tick
    and pushes(side, strike.arm, arm)
    and value == needed_depth(rail, side, strike, arm, tick)
}

spec fn is_range(rail: Rail, strikes: [Strike], arm: Int, tick: Int, range: Reach) -> Bool {
  reach.left_of(range) == least_depth(rail, strikes, :left, arm, tick)
    and reach.right_of(range) == least_depth(rail, strikes, :right, arm, tick)
}

// Words that describe the strikes as far as the horizon have the ranges that all of them leave.
proof fn horizon_is_enough(
  rail: Rail,
  horizon: Int,
  strikes: [Strike],
  first: Int,
  end: Int,
  arms: [Reach],
  tick: Int,
  side: Side,
  arm: Int,
) {
  require is_playable(rail, strikes),
    rules.is_horizon(rail, horizon),
    0 <= first <= end <= strikes.size
  require 0 <= arm < arms.size
  require every at in 0..first { strikes[at].target.tick < tick }
  require every at in end..strikes.size { strikes[at].target.tick >= tick + horizon }
  require reach.describes(rail, arms, Future { now: tick, strikes: strikes[first..end] })
  claim reach.margin(side, arms[arm]) == least_depth(rail, strikes, side, arm, tick)

  (margin, least) = (reach.margin(side, arms[arm]), least_depth(rail, strikes, side, arm, tick))
  prove every at in 0..strikes.size {
    if is_need(rail, strikes[at], side, arm, tick, least) { least <= margin }
  }
}

// The two sides never ask for more than the whole rail.
proof fn range_is_open(rail: Rail, strikes: [Strike], arm: Int, tick: Int) {
  require is_playable(rail, strikes), rules.slack(rail) >= 0
  claim least_depth(rail, strikes, :left, arm, tick) + least_depth(rail, strikes, :right, arm, tick)
    <= rules.slack(rail)

  (left, right) =
    (least_depth(rail, strikes, :left, arm, tick), least_depth(rail, strikes, :right, arm, tick))

  prove every i in 0..strikes.size {
    every j in 0..strikes.size {
      if is_need(rail, strikes[i], :left, arm, tick, left)
          and is_need(rail, strikes[j], :right, arm, tick, right) {
        left + right <= rules.slack(rail)
      }
    }
  } by {
    if i < j { needs_meet(rail, :right, strikes[i], strikes[j], arm, tick) }
    if j < i { needs_meet(rail, :left, strikes[j], strikes[i], arm, tick) }
  }
}

// A later strike pushes an arm toward an earlier one no further than that one leaves room for.
proof fn needs_meet(rail: Rail, side: Side, first: Strike, second: Strike, arm: Int, tick: Int) {
  require tick <= first.target.tick, rules.makes_way(rail, side, first, second)
  require pushes(side, second.arm, arm), pushes(side, arm, first.arm)
  claim needed_depth(rail, side, second, arm, tick) <= rules.depth(rail, side, first)
}

// What's needed of an arm grows no faster than it can move.
proof fn need_grows_slowly(
  rail: Rail,
  strikes: [Strike],
  side: Side,
  arm: Int,
  tick: Int,
  later: Int,
) {
  require tick <= later
  claim least_depth(rail, strikes, side, arm, later)
    <= least_depth(rail, strikes, side, arm, tick) + rules.speed(rail, arm) * (later - tick)

  (least, travel) =
    (least_depth(rail, strikes, side, arm, later), rules.speed(rail, arm) * (later - tick))
  prove every strike in strikes {
    if is_need(rail, strike, side, arm, later, least) {
      least <= least_depth(rail, strikes, side, arm, tick) + travel
    }
  } by {
    rules.need_wears_off(rail, side, strike, arm, later, later - tick)
  }
}

// An arm's slide once the first `count` keys have passed.
spec fn slide_after(rail: Rail, strikes: [Strike], keys: [i32], arm: Int, count: Int) -> Int {
  require 0 <= arm < rail.arms.size, 0 <= count <= keys.size

  if count == 0 {
    return rules.slack(rail) * (2 * arm + 1) / (2 * rail.arms.size)
  }

  lowest = least_depth(rail, strikes, :left, arm, keys[count - 1])
  highest = rules.slack(rail) - least_depth(rail, strikes, :right, arm, keys[count - 1])
  min(max(slide_after(rail, strikes, keys, arm, count - 1), lowest), highest)
}

// The first `count` positions of an arm's path are filled in.
spec fn is_laid(
  rail: Rail,
  strikes: [Strike],
  keys: [i32],
  arm: Int,
  path: [SmallPosition],
  count: Int,
) -> Bool {
  0 <= arm < rail.arms.size
    and 0 <= count <= keys.size
    and path.size == keys.size
    and every k in 0..count {
      path[k] == rules.offset(rail, arm) + slide_after(rail, strikes, keys, arm, k + 1)
    }
}

proof fn slides_are_in_order(rail: Rail, strikes: [Strike], keys: [i32], arm: Int, count: Int) {
  require 1 <= arm < rail.arms.size, 0 <= count <= keys.size, rules.slack(rail) >= 0
  claim slide_after(rail, strikes, keys, arm - 1, count)
    <= slide_after(rail, strikes, keys, arm, count)

  if count > 0 { slides_are_in_order(rail, strikes, keys, arm, count - 1) }
}

proof fn path_can_be_followed(
  rail: Rail,
  strikes: [Strike],
  keys: [i32],
  arm: Int,
  path: [SmallPosition],
) {
  require is_playable(rail, strikes), rules.slack(rail) >= 0, is_ascending(keys)
  require is_laid(rail, strikes, keys, arm, path, keys.size)
  claim every k in 0..path.size { path[k] <= rail.length }
  claim every k in 1..path.size {
    (Int(path[k]) - path[k - 1]).abs() <= rules.speed(rail, arm) * (Int(keys[k]) - keys[k - 1])
  }

  prove every k in 1..path.size {
    (Int(path[k]) - path[k - 1]).abs() <= rules.speed(rail, arm) * (Int(keys[k]) - keys[k - 1])
  } by {
    range_is_open(rail, strikes, arm, keys[k - 1])
    need_grows_slowly(rail, strikes, :left, arm, keys[k - 1], keys[k])
    need_grows_slowly(rail, strikes, :right, arm, keys[k - 1], keys[k])
  }
}

proof fn paths_stay_apart(
  rail: Rail,
  strikes: [Strike],
  keys: [i32],
  arm: Int,
  left: [SmallPosition],
  right: [SmallPosition],
) {
  require rules.slack(rail) >= 0
  require is_laid(rail, strikes, keys, arm - 1, left, keys.size),
    is_laid(rail, strikes, keys, arm, right, keys.size)
  claim every k in 0..keys.size {
    Int(right[k]) - left[k] >= max(rail.arms[arm].width, rail.arms[arm - 1].width)
  } by {
    slides_are_in_order(rail, strikes, keys, arm, k + 1)
  }
}

proof fn stands_for_strike(motion: Motion, strikes: [Strike], strike: Strike) {
  spec rail = motion.rail
  spec keys = motion.keys

  require is_playable(rail, strikes), strikes.has(strike), strike.arm < motion.paths.size
  require is_laid(rail, strikes, keys, strike.arm, motion.paths[strike.arm], keys.size)
  require has_keys_for(rail, keys, strike)

  claim motion.stands_for(strike)

  (path, fired) = (motion.paths[strike.arm], rules.fired_at(rail, strike))
  prove every k in 0..keys.size {
    if fired <= keys[k] <= strike.target.tick { path[k] == strike.target.position }
  } by {
    range_is_open(rail, strikes, strike.arm, keys[k])
  }

  prove every tick in fired..strike.target.tick + 1 {
    motion.position_at(strike.arm, tick) == strike.target.position
  } by {
    stands_between_keys(motion, strike.arm, fired, strike.target.tick, strike.target.position, tick)
  }
}

proof fn stands_between_keys(
  motion: Motion,
  arm: Int,
  from: Int,
  to: Int,
  position: Int,
  tick: Int,
) {
  spec keys = motion.keys

  require 0 <= arm < motion.paths.size, from <= tick <= to, is_key(keys, from), is_key(keys, to)
  require every k in 0..keys.size {
    if from <= keys[k] <= to { motion.paths[arm][k] == position }
  }

  claim motion.position_at(arm, tick) == position

  prove every j in 0..keys.size {
    every i in 0..j { keys[i] < keys[j] }
  }
}

spec fn is_key(keys: [i32], tick: Int) -> Bool {
  any key in keys { key == tick }
}

spec fn has_keys_for(rail: Rail, keys: [i32], strike: Strike) -> Bool {
  is_key(keys, rules.fired_at(rail, strike)) and is_key(keys, strike.target.tick)
}

spec fn is_set(bits: [u64], at: Int) -> Bool {
  0 <= at < 64 * bits.size and has_bit(bits[at / 64], at % 64)
}
