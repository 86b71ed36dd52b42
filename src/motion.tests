import random
import ./arrange
import ./beam
import ./machine
import ./mechanics { Target }
import ./model
import ./samples

fn pose_at(motion: Motion, tick: Int) -> List<Int> {
  var pose = List.filled(motion.rail.arms.size, Position(0))
  motion.place(i32(tick), edit pose)
  pose.map(position => Int(position))
}

test "on every tick the arms are apart, within their speeds, and over the bars they strike" (
  seed: u32,
) {
  var rng = random.new(seed)
  var rail = model.tiny_rail(edit rng)

  // Speeds that divide nothing evenly try the rounding.
  for edit arm in rail.arms { arm.speed -= rng.below(900) }
  requests = model.requests(edit rng, rail, 25, 60)
  strikes = model.strikes(requests, arrange.arrange(Mechanics(rail), requests, 4).arms)
  motion = Motion(rail, strikes)

  for tick in -5..65 {
    pose = pose_at(motion, tick)
    expect model.is_safe(rail, pose)
    expect model.is_one_tick_apart(rail, pose_at(motion, tick - 1), pose)
    expect model.is_in_place(rail, strikes, tick, pose)
  }
}

test "an idle arm gives way, and only as far as it must" {
  text =
    "rail r length 1100\narm a width 100 speed 1000 delay 10\narm b width 100 speed 1000 delay 10"
  rail = machine.parse(text).rails[0]
  motion = Motion(rail, [Strike { target: Target { tick: 2010, position: 900_000 }, arm: 0 }])
  expect pose_at(motion, 0) == [250_000, 850_000]
  expect pose_at(motion, 1000) == [575_000, 925_000]
  expect pose_at(motion, each(2000, 2010, 9000)) == [900_000, 1_000_000]
}

test "a pose is unsafe if its arms are too near, crossed or off the rail" {
  text = "rail r length 9\narm a width 1 speed 1 delay 0\narm b width 3 speed 1 delay 0"
  rail = machine.parse(text).rails[0]
  expect is_safe(rail, [6000, 9000])
  expect not is_safe(rail, [6001, 9000])
    and not is_safe(rail, [9000, 0])
    and not is_safe(rail, [0, 9001])
}

test "the paths are the same however few keys are worked out at a time" (seed: u32) {
  var rng = random.new(seed)
  rail = samples.any_rail(edit rng)
  requests = samples.requests(edit rng, rail, 40)
  strikes = model.strikes(requests, beam.search(Mechanics(rail), requests, 1))
  expect Motion(rail, strikes, 1 + rng.below(5)).paths == Motion(rail, strikes).paths
}
