import random
import ./mechanics { Strike }
import ./samples

test "a row rewinds in one go just as it does a hold at a time" (seed: u32) {
  var rng = random.new(seed)
  var rail = samples.any_rail(edit rng)
  rail.arms.truncate(8)
  (mechanics, count) = (Mechanics(rail), rail.arms.size)
  rewinder = Rewinder<8>.new(mechanics)

  var arms = [reach.anywhere; 8]
  for request in samples.requests(edit rng, rail, 40) {
    strike = Strike { target: request.target, arm: rng.below(count) }
    if reach.allows(arms, mechanics, strike) { reach.commit(edit arms[..count], mechanics, strike) }

    ticks = rng.below(samples.pick(edit rng, [1, 30, 30, 500, 40_000_000]))
    in_one_go = rewinder.rewound(arms, ticks)
    reach.rewind(edit arms[..count], mechanics, ticks)
    expect in_one_go == arms
  }
}
