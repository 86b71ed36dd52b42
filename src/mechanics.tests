import random
import ./machine
import ./model

fn strike(arm: Size, mm: Int, tick: Tick) -> Strike {
  Strike { arm, target: Target(tick, mm * 1000) }
}

fn three_arms() -> Mechanics {
  text = """
    rail r length 1000
    arm low width 50 speed 2000 delay 30
    arm slow width 100 speed 500 delay 10
    arm high width 50 speed 2000 delay 20
    """
  Mechanics(machine.parse(text).rails[0])
}

test "an arm needs its travel time and then its delay" {
  mechanics = three_arms()
  expect not mechanics.clash(strike(0, 0, 0), strike(0, 200, 130))
  expect mechanics.shortfall(strike(0, 0, 0), strike(0, 200, 129)) == 1
  expect mechanics.shortfall(strike(0, 0, 10), strike(0, 0, 0)) == 20
}

test "a slow arm holds up the fast ones on either side of it" {
  mechanics = three_arms()
  expect not mechanics.clash(strike(0, 300, 0), strike(2, 500, 0))
  expect mechanics.shortfall(strike(0, 300, 0), strike(2, 400, 0)) == 200 + 20
}

test "an arm can't go where it would push another off the rail" {
  mechanics = three_arms()
  expect [0, 100, 200, 800, 801, 901].map(mm => mechanics.arms_over(mm * 1000))
    == [0b001, 0b011, 0b111, 0b111, 0b110, 0b100]
}

test "strikes can be played just when no two of them clash" (seed: u32) {
  var rng = random.new(seed)
  rail = model.tiny_rail(edit rng)
  mechanics = Mechanics(rail)

  // Keeping each strike that fits makes for tight sets, where a third strike could matter.
  var kept = List<Strike>()
  var targets = model.targets(edit rng, rail, 8, 12)
  rng.shuffle(edit targets)
  for target in targets {
    next = Strike { target, arm: rng.below(rail.arms.size) }
    fits = mechanics.arms_over(target.position) & only(next.arm) != 0
      and not kept.any(other => mechanics.clash(next, other))
    expect fits == model.can_play(rail, kept + [next])
    if fits { kept.push(next) }
  }
}

test "nothing clashes beyond the horizon" (seed: u32) {
  var rng = random.new(seed)
  rail = model.tiny_rail(edit rng)
  mechanics = Mechanics(rail)
  for a, first in mechanics.carriages {
    for b, second in mechanics.carriages {
      for (from, to) in [(0, mechanics.slack), (mechanics.slack, 0)] {
        early = Target(0, first.offset + from)
        late = Target(mechanics.horizon, second.offset + to)
        expect not mechanics.clash(
          Strike { target: early, arm: a },
          Strike { target: late, arm: b },
        )
      }
    }
  }
}
