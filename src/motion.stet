// The paths that a rail's carriages take between their strikes.
part proofs/motion

import ./mechanics { Mechanics, Strike }
import ./rail { Position, Rail, SmallPosition, Speed, max_delay }
import ./reach { Future, Reach }
import ./rules { Side, is_playable, needed_depth, pushes }

// A *key* is a tick on which some hammer is fired or lands. A hammer is fired before tick 0 for a
// note at the very start. Each arm's path has its position at each key.
//
// The arms glide at a steady speed from each key to the next, and are still before the first key
// and after the last.
pub type Motion {
  pub readonly rail: Rail,
  pub readonly keys: List<i32>,
  pub readonly paths: List<List<SmallPosition>>,
}
  claim @keys.size > 0 and is_ascending(@keys) and @paths.size == @rail.arms.size
  claim every arm in 0..@paths.size { can_follow(@rail, @rail.arms[arm].speed, @keys, @paths[arm]) }
  claim every arm in 1..@paths.size { stay_apart(@paths[arm - 1], @paths[arm], gap(@rail, arm)) }

spec fn is_ascending(keys: [i32]) -> Bool {
  every k in 1..keys.size { keys[k - 1] < keys[k] }
}

// Returns how near an arm may come to the one on its left.
fn gap(rail: Rail, arm: Int) -> Int {
  require 1 <= arm < rail.arms.size

  max(rail.arms[arm].width, rail.arms[arm - 1].width)
}

spec fn can_follow(rail: Rail, speed: Speed, keys: [i32], path: [SmallPosition]) -> Bool {
  path.size == keys.size
    and (every k in 0..path.size { path[k] <= rail.length })
    and (every k in 1..path.size {
      (Int(path[k]) - Int(path[k - 1])).abs() <= speed * (Int(keys[k]) - Int(keys[k - 1]))
    })
}

spec fn stay_apart(left: [SmallPosition], right: [SmallPosition], distance: Int) -> Bool {
  left.size == right.size and (every k in 0..left.size { Int(right[k]) - Int(left[k]) >= distance })
}

// Every arm is on the rail, in order, and no nearer to its neighbor than either one's width.
fn is_safe(rail: Rail, pose: [Position]) -> Bool {
  pose.size == rail.arms.size
    and (pose.all(position => position <= rail.length))
    and (every arm in 1..pose.size {
      pose[arm] - pose[arm - 1] >= max(rail.arms[arm].width, rail.arms[arm - 1].width)
    })
}

// The arm is over the strike's bar on each tick from the firing of its hammer to the landing.
pub spec fn Motion.stands_for(self, strike: Strike) -> Bool {
  strike.arm < @paths.size and every tick in rules.fired_at(@rail, strike)..strike.target.tick + 1 {
    @position_at(strike.arm, tick) == strike.target.position
  }
}

pub fn Motion.new(rail: Rail, strikes: [Strike], batch: Size = 4096) -> Motion {
  require batch > 0
  proved require is_playable(rail, strikes)
  claim identical(result.rail, rail)
  claim every strike in strikes { result.stands_for(strike) }

  mechanics = Mechanics(rail)
  keys = key_ticks(mechanics, strikes)
  paths = lay_paths(mechanics, strikes, keys, batch)
  prove every arm in 0..paths.size { can_follow(rail, rail.arms[arm].speed, keys, paths[arm]) } by {
    path_can_be_followed(rail, strikes, keys, arm, paths[arm])
  }

  prove every arm in 1..paths.size { stay_apart(paths[arm - 1], paths[arm], gap(rail, arm)) } by {
    paths_stay_apart(rail, strikes, keys, arm, paths[arm - 1], paths[arm])
  }

  motion = Motion { rail, keys, paths }
  prove every strike in strikes { motion.stands_for(strike) } by {
    stands_for_strike(motion, strikes, strike)
  }

  motion
}

fn lay_paths(
  mechanics: Mechanics,
  strikes: [Strike],
  keys: [i32],
  batch: Size,
) -> List<List<SmallPosition>> {
  spec rail = mechanics.rail
  proved require is_playable(rail, strikes), is_ascending(keys)
  claim result.size == rail.arms.size
  claim every arm, path in result { is_laid(rail, strikes, keys, arm, path, keys.size) }

  count = mechanics.arm_count()
  var paths = List.filled_by(count, _ => List.filled(keys.size, SmallPosition(0)))

  // Reaches take much more room than paths, so they're worked out for a batch of keys at a time. A
  // batch has to look ahead as far as the horizon, so it lasts at least that long.
  var reaches = List<Reach>(), first = 0
  while first < keys.size {
    // Each arm's path is right for the keys before this batch.
    invariant every arm, path in paths { is_laid(rail, strikes, keys, arm, path, first) }

    beyond = keys.partition_point(tick => tick <= keys[first] + mechanics.horizon)
    end = min(max(first + batch, beyond), keys.size)
    reach_at_each(keys[first..end], mechanics, strikes, edit reaches)

    // An arm stays where it is for as long as that leaves it within reach of all that's to come.
    for arm, carriage in mechanics.carriages {
      invariant every other, path in paths {
        is_laid(rail, strikes, keys, other, path, if other < arm { end } else { first })
      }

      edit path = paths[arm]
      var position = if first == 0 { mechanics.home(arm) } else { Int(path[first - 1]) }
      for key in first..end {
        invariant is_laid(rail, strikes, keys, arm, path, key)
        invariant position == carriage.offset + slide_after(rail, strikes, keys, arm, key)

        range = reaches[(key - first) * count + arm]
        prove is_range(rail, strikes, arm, keys[first..end][key - first], range)

        // The strikes don't clash, so there's always somewhere for the arm to be.
        proof range_is_open(rail, strikes, arm, keys[key])
        lowest = carriage.offset + reach.left_of(range)
        highest = carriage.offset + mechanics.slack - reach.right_of(range)
        position = position.clamp(lowest, highest)
        path[key] = i32(position)
      }
    }

    first = end
  }

  paths
}

fn key_ticks(mechanics: Mechanics, strikes: [Strike]) -> List<i32> {
  claim result.size > 0 and is_ascending(result)
  claim every strike in strikes { has_keys_for(mechanics.rail, result, strike) }

  // This has a bit for each tick, from the earliest on which a hammer can be fired.
  var bits = List.filled(((strikes.last()?.target.tick else 0) + max_delay) / 64 + 1, u64(0))
  set_bit(edit bits, max_delay)
  for at, strike in strikes {
    invariant is_set(bits, max_delay)
    invariant every done in strikes[..at] {
      is_set(bits, max_delay + rules.fired_at(mechanics.rail, done))
        and is_set(bits, max_delay + done.target.tick)
    }

    set_bit(edit bits, max_delay + strike.target.tick - mechanics.carriages[strike.arm].delay)
    set_bit(edit bits, max_delay + strike.target.tick)
  }

  ticks_of_bits(bits)
}

fn set_bit(edit bits: [u64], at: Size) {
  claim is_set(bits, at)
  claim every other in 0..64 * bits.size {
    if is_set(old bits, other) { is_set(bits, other) }
  }

  bits[at / 64] |= u64(1) << (at % 64)
}

fn ticks_of_bits(bits: [u64]) -> List<i32> {
  claim is_ascending(result)
  claim every at in 0..64 * bits.size {
    if is_set(bits, at) { is_key(result, at - max_delay) }
  }

  var ticks = List<i32>()
  ticks.reserve(bits.sum(word => word.count_ones()))
  for index, word in bits {
    var left = word
    while left != 0 {
      invariant is_ascending(ticks)
        and every tick in ticks { tick + max_delay < 64 * index + left.trailing_zeros() }
      invariant every at in 0..64 * (index + 1) {
        if is_set(bits, at) {
          is_key(ticks, at - max_delay) or (at >= 64 * index and has_bit(left, at % 64))
        }
      }

      ticks.push(i32(64 * index + left.trailing_zeros() - max_delay))
      left &= left - 1
    }
  }

  ticks
}

// Sets `all` to a run of words for each tick, with one for each arm.
fn reach_at_each(ticks: [i32], mechanics: Mechanics, strikes: [Strike], edit all: List<Reach>) {
  spec rail = mechanics.rail
  spec arm_count = mechanics.carriages.size
  proved require is_playable(rail, strikes), is_ascending(ticks)
  claim all.size >= ticks.size * arm_count
  claim every index, tick in ticks {
    every arm in 0..arm_count {
      is_range(rail, strikes, arm, tick, all[index * arm_count + arm])
    }
  }

  count = mechanics.arm_count()
  all.grow_to(max(all.size, ticks.size * count), reach.anywhere)

  // Strikes beyond the horizon ask nothing of these ticks.
  var now = ticks[ticks.size - 1] + mechanics.horizon
  end = strikes.partition_point(strike => strike.target.tick <= now)
  var remaining = end, arms = List.filled(count, reach.anywhere)
  prove every index in 0..ticks.size {
    every earlier in 0..index { ticks[earlier] < ticks[index] }
  }

  for index, tick in reverse ticks {
    invariant reach.describes(rail, arms, Future { now, strikes: strikes[remaining..end] })
    invariant every done in index..ticks.size {
      every arm in 0..count {
        is_range(rail, strikes, arm, ticks[done], all[done * count + arm])
      }
    }

    while remaining > 0 and strikes[remaining - 1].target.tick >= tick {
      invariant reach.describes(rail, arms, Future { now, strikes: strikes[remaining..end] })

      spec future = Future { now, strikes: strikes[remaining..end] }
      remaining -= 1
      strike = strikes[remaining]
      reach.rewind(edit arms, mechanics, now - strike.target.tick)
      spec then = future.earlier(now - strike.target.tick)
      prove reach.describes(rail, arms, then)
      prove then.has_room_for(rail, strike)
      reach.commit(edit arms, mechanics, strike)
      now = strike.target.tick
    }

    reach.rewind(edit arms, mechanics, now - tick)
    now = tick
    prove every arm in 0..count { is_range(rail, strikes, arm, tick, arms[arm]) } by {
      horizon_is_enough(rail, mechanics.horizon, strikes, remaining, end, arms, tick, :left, arm)
      horizon_is_enough(rail, mechanics.horizon, strikes, remaining, end, arms, tick, :right, arm)
    }

    all[index * count..(index + 1) * count].copy_from(arms)
  }
}

// Where an arm is on any tick.
pub spec fn Motion.position_at(self, arm: Int, tick: Int) -> Int {
  require 0 <= arm < @paths.size

  path = @paths[arm]
  next = @keys.partition_point(key => key <= tick)
  if next == 0 or next == @keys.size { return path[max(next - 1, 0)] }
  glide(path[next - 1], path[next], tick - @keys[next - 1], Int(@keys[next]) - @keys[next - 1])
}

// No arm is ever further from where it was a tick before than its speed allows.
pub proof fn keeps_to_speed(motion: Motion, arm: Size, tick: i32) {
  require arm < motion.rail.arms.size
  claim (motion.position_at(arm, tick + 1) - motion.position_at(arm, tick)).abs()
    <= motion.rail.arms[arm].speed

  (keys, path) = (motion.keys, motion.paths[arm])
  next = keys.partition_point(key => key <= tick)
  after = keys.partition_point(key => key <= tick + 1)
  prove every j in 0..keys.size {
    every i in 0..j { keys[i] < keys[j] }
  }

  prove after == if next < keys.size and keys[next] == tick + 1 { next + 1 } else { next }
  if 0 < next < keys.size {
    (elapsed, span) = (tick - keys[next - 1], Int(keys[next]) - keys[next - 1])
    glide_keeps_to_speed(path[next - 1], path[next], elapsed, span, motion.rail.arms[arm].speed)
  }
}

// Sets `pose` to where the arms are on any tick.
pub fn Motion.place(self, tick: i32, edit pose: [Position]) {
  require pose.size == @rail.arms.size
  claim is_safe(@rail, pose)
  claim every arm in 0..pose.size { pose[arm] == @position_at(arm, tick) }

  next = @keys.partition_point(key => key <= tick)
  if next == 0 or next == @keys.size {
    for arm in 0..pose.size { pose[arm] = @paths[arm][max(next - 1, 0)] }
    return
  }

  elapsed = Int(tick) - Int(@keys[next - 1])
  span = Int(@keys[next]) - Int(@keys[next - 1])
  for arm in 0..pose.size {
    invariant every done in 0..arm { pose[done] <= @rail.length }
    invariant every done in 1..arm { pose[done] - pose[done - 1] >= gap(@rail, done) }
    invariant every done in 0..arm {
      pose[done] == glide(@paths[done][next - 1], @paths[done][next], elapsed, span)
    }

    pose[arm] = glide(@paths[arm][next - 1], @paths[arm][next], elapsed, span)
    prove if arm > 0 { pose[arm] - pose[arm - 1] >= gap(@rail, arm) } by {
      glides_stay_apart(
        @paths[arm - 1][next - 1],
        @paths[arm - 1][next],
        @paths[arm][next - 1],
        @paths[arm][next],
        elapsed,
        span,
        gap(@rail, arm),
      )
    }
  }
}

inline fn glide(from: Position, to: Position, elapsed: Int, span: Int) -> Position {
  require 0 <= elapsed <= span, span > 0

  (from * (span - elapsed) + to * elapsed) / span
}

// Two arms that are far enough apart at both ends of a glide are so all along it.
proof fn glides_stay_apart(
  left_from: Position,
  left_to: Position,
  right_from: Position,
  right_to: Position,
  elapsed: Int,
  span: Int,
  distance: Int,
) {
  require 0 <= elapsed <= span <= 1 << 32, span > 0
  require right_from - left_from >= distance, right_to - left_to >= distance
  claim glide(right_from, right_to, elapsed, span) - glide(left_from, left_to, elapsed, span)
    >= distance
}

// Rounding never makes a glide faster than its arm, on any tick.
proof fn glide_keeps_to_speed(from: Position, to: Position, elapsed: Int, span: Int, speed: Speed) {
  require 0 <= elapsed < span <= 1 << 32, (to - from).abs() <= speed * span
  claim (glide(from, to, elapsed + 1, span) - glide(from, to, elapsed, span)).abs() <= speed
}
