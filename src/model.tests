// A slow and obvious model of a rail, which calls none of the planner's code, and tiny rails to try
// it on. Everything on those is a whole number of millimeters, even a tick's travel.
import random
import ./assignment { Request }
import ./machine { Machine }
import ./mechanics { Strike, Target }
import ./rail { Arm, Bar, Rail }

const mm = 1000

pub fn tiny_rail(edit rng: random.Rng) -> Rail {
  arms = List.filled_by(1 + rng.below(3), index => Arm {
    name: "{index}",
    width: (1 + rng.below(2)) * mm,
    speed: (1 + rng.below(3)) * mm,
    delay: rng.below(4),
  })

  Rail { name: "tiny", length: (4 + rng.below(4)) * mm, arms }
}

// A tiny rail for each list of pitches. Their bars are a millimeter apart from its left end, and
// any that it has no room for are left out.
pub fn tiny_machine(edit rng: random.Rng, pitches_by_rail: [List<Int>]) -> Machine {
  rails = pitches_by_rail.map(pitches => {
    var rail = tiny_rail(edit rng)
    for at, pitch in pitches.first_items(rail.length / mm + 1) {
      rail.bars.push(Bar { pitch, position: at * mm })
    }

    rail
  })

  Machine { rails }
}

// Returns up to `count` different targets, in order of time.
pub fn targets(edit rng: random.Rng, rail: Rail, count: Size, ticks: Int) -> List<Target> {
  var all =
    List.filled_by(count, _ => Target(rng.below(ticks), rng.below(rail.length / mm + 1) * mm))

  all.sort_by(target => (target.tick, target.position))
  all.dedup()
  all
}

pub fn requests(edit rng: random.Rng, rail: Rail, count: Size, ticks: Int) -> List<Request> {
  targets(edit rng, rail, count, ticks).map(target => {
    Request { target, priority: if rng.chance(0.5) { :high } else { :low } }
  })
}

pub fn strikes(asked: [Request], arms: [u8?]) -> List<Strike> {
  var all = List<Strike>()
  for index, request in asked {
    if arms[index] is some(arm) { all.push(Strike { target: request.target, arm }) }
  }

  all
}

// The first rule: the arms are on the rail, in order, and no nearer than either one's width.
pub fn is_safe(rail: Rail, pose: [Int]) -> Bool {
  for arm, position in pose {
    if position < 0 or position > rail.length { return false }
    if arm == 0 { continue }
    room = position - pose[arm - 1]
    if room < rail.arms[arm].width or room < rail.arms[arm - 1].width { return false }
  }

  true
}

pub fn is_one_tick_apart(rail: Rail, before: [Int], after: [Int]) -> Bool {
  for arm, position in after {
    if (position - before[arm]).abs() > rail.arms[arm].speed { return false }
  }

  true
}

// An arm stands over its bar from the firing of its hammer to the landing.
pub fn is_in_place(rail: Rail, played: [Strike], tick: Int, pose: [Int]) -> Bool {
  played.all(strike => {
    is_striking = strike.target.tick - rail.arms[strike.arm].delay <= tick <= strike.target.tick
    not is_striking or pose[strike.arm] == strike.target.position
  })
}

pub fn fires_too_soon(rail: Rail, played: [Strike]) -> Bool {
  for i, a in played {
    for b in played[..i] {
      apart = (a.target.tick - b.target.tick).abs()
      if a.arm == b.arm and apart < rail.arms[a.arm].delay { return true }
    }
  }

  false
}

fn safe_poses(rail: Rail) -> List<List<Int>> {
  var poses: List<List<Int>> = [[]]
  for _ in rail.arms {
    poses = poses.flat_map(pose => List.filled_by(rail.length / mm + 1, at => pose + [at * mm]))
  }

  poses.filter(pose => is_safe(rail, pose))
}

// Follows every pose that the arms could be in, from each tick to the next.
pub fn can_play(rail: Rail, played: [Strike]) -> Bool {
  all = safe_poses(rail)
  last_tick = played.map(strike => strike.target.tick).max() else return true
  var possible = copy all
  for tick in -3..=last_tick {
    possible = all.filter(
      pose => is_in_place(rail, played, tick, pose)
        and possible.any(before => is_one_tick_apart(rail, before, pose))
    )
  }

  not possible.is_empty() and not fires_too_soon(rail, played)
}
