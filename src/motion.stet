// The paths that a rail's carriages take between their strikes.
import ./mechanics { Mechanics, Strike }
import ./rail { Arm, Position, Rail, Speed }
import ./reach { Reach }

// Where the arms are on a tick when some hammer is fired or lands. A hammer is fired before tick 0
// for a note at the very start.
pub data Key { tick: i32, pose: List<Position> }

// The arms glide at a steady speed from each key to the next, and are still before the first key
// and after the last.
pub type Motion { pub readonly rail: Rail, pub readonly keys: List<Key> }
  where keys.size > 0
    and (every key in keys { is_safe(rail, key.pose) })
    and (every k in 1..keys.size { can_follow(rail.arms, keys[k - 1], keys[k]) })

// Every arm is on the rail, in order, and no nearer to its neighbor than either one's width.
fn is_safe(rail: Rail, pose: [Position]) -> Bool {
  pose.size == rail.arms.size
    and (pose.all(position => position <= rail.length))
    and (every arm in 1..pose.size {
      pose[arm] - pose[arm - 1] >= max(rail.arms[arm].width, rail.arms[arm - 1].width)
    })
}

fn can_follow(arms: [Arm], from: Key, to: Key) -> Bool {
  span = Int(to.tick) - Int(from.tick)
  span > 0
    and from.pose.size == arms.size
    and to.pose.size == arms.size
    and (every arm in 0..arms.size {
      (to.pose[arm] - from.pose[arm]).abs() <= arms[arm].speed * span
    })
}

// The strikes have to be in order of time, and none of them may clash.
pub fn Motion.new(rail: Rail, strikes: [Strike]) -> Motion {
  mechanics = Mechanics(rail)
  count = mechanics.arm_count()
  ticks = key_ticks(mechanics, strikes)
  reaches = reach_at_each(ticks, mechanics, strikes)

  // An arm stays where it is for as long as that leaves it within reach of all that's to come.
  var keys = List<Key>(), pose = List.filled_by(count, arm => mechanics.home(arm))
  for index, tick in ticks {
    for arm, carriage in mechanics.carriages {
      range = reaches[index * count + arm]
      lowest = carriage.offset + reach.left_of(range)
      highest = carriage.offset + mechanics.slack - reach.right_of(range)
      pose[arm] = pose[arm].clamp(lowest, highest)
    }

    keys.push(Key { tick: i32(tick), pose })
  }

  Motion { rail, keys }
}

fn key_ticks(mechanics: Mechanics, strikes: [Strike]) -> List<Int> {
  var ticks: List<Int> = [0]
  for strike in strikes {
    ticks.push(strike.target.tick - mechanics.carriages[strike.arm].delay)
    ticks.push(strike.target.tick)
  }

  ticks.sort()
  ticks.dedup()
  ticks
}

// Returns a run of words for each tick, with one for each arm.
fn reach_at_each(ticks: [Int], mechanics: Mechanics, strikes: [Strike]) -> List<Reach> {
  count = mechanics.arm_count()
  var all = List.filled(ticks.size * count, reach.anywhere)
  var arms = List.filled(count, reach.anywhere), remaining = strikes.size
  for index, tick in reverse ticks {
    if ticks.get(index + 1) is some(later) { reach.rewind(edit arms, mechanics, later - tick) }
    while remaining > 0 and strikes[remaining - 1].target.tick == tick {
      remaining -= 1
      reach.commit(edit arms, mechanics, strikes[remaining])
    }

    all[index * count..(index + 1) * count].copy_from(arms)
  }

  all
}

// Sets `pose` to where the arms are on any tick.
pub fn Motion.place(self, tick: i32, edit pose: [Position]) {
  require pose.size == @rail.arms.size
  claim is_safe(@rail, pose)

  next = @keys.partition_point(key => key.tick <= tick)
  if next == 0 or next == @keys.size {
    pose.copy_from(@keys[max(next - 1, 0)].pose)
    return
  }

  from = @keys[next - 1]
  to = @keys[next]
  elapsed = Int(tick) - Int(from.tick)
  span = Int(to.tick) - Int(from.tick)
  for arm in 0..pose.size {
    pose[arm] = glide(from.pose[arm], to.pose[arm], elapsed, span)
  }
}

inline fn glide(from: Position, to: Position, elapsed: Int, span: Int) -> Position {
  require 0 <= elapsed <= span, span > 0

  (from * (span - elapsed) + to * elapsed) / span
}

// Rounding never makes a glide faster than its arm, on any tick.
pub proof fn glide_keeps_to_speed(
  from: Position,
  to: Position,
  elapsed: Int,
  span: Int,
  speed: Speed,
) {
  require 0 <= elapsed < span <= 1 << 32, (to - from).abs() <= speed * span
  claim (glide(from, to, elapsed + 1, span) - glide(from, to, elapsed, span)).abs() <= speed
}
