import random
import ./model
import ./plain_beam { covers }
import ./rail { max_delay, max_length_mm, microns_per_mm }

test "the packed words allow just the strikes that the model can play" (seed: u32) {
  var rng = random.new(seed)
  rail = model.tiny_rail(edit rng)
  mechanics = Mechanics(rail)
  var arms = List.filled(rail.arms.size, anywhere), kept = List<Strike>(), now = 12
  for target in reverse model.targets(edit rng, rail, 8, 12) {
    rewind(edit arms, mechanics, now - target.tick)
    now = target.tick
    next = Strike { target, arm: rng.below(rail.arms.size) }
    expect allows(arms, mechanics, next) == model.can_play(rail, kept + [next])
    if allows(arms, mechanics, next) {
      commit(edit arms, mechanics, next)
      kept.push(next)
    }
  }
}

test "one set of arms covers another only if each arm is as free in every way" {
  base = pack(5, 5, 5)
  expect covers([anywhere, base], [base, base])
  expect not covers([anywhere, each(pack(6, 0, 0), pack(0, 6, 0), pack(0, 0, 6))], [base, base])
}

test "the longest rail and the longest delay fit in a word" {
  longest = max_length_mm * microns_per_mm
  reach = pack(longest, longest, max_delay)
  expect left_of(reach) == longest and right_of(reach) == longest and hold_of(reach) == max_delay
}
