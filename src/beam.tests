import random
import ./machine
import ./mechanics { Strike, Target, only }
import ./model
import ./plain_beam
import ./samples

// Returns how many notes of high priority are omitted, and how many of low.
fn losses(requests: [Request], arms: [u8?]) -> (Int, Int) {
  var high = 0, low = 0
  for index, arm in arms {
    if arm is not none { continue }
    if requests[index].priority is :high { high += 1 } else { low += 1 }
  }

  (high, low)
}

// Tries every assignment that begins with `arms`. It uses the rule for pairs, and the search
// doesn't.
fn least_losses(mechanics: Mechanics, requests: [Request], arms: List<u8?>) -> (Int, Int) {
  request = requests.get(arms.size) else return losses(requests, arms)
  earlier = model.strikes(requests[..arms.size], arms)
  var best = least_losses(mechanics, requests, arms + [none])
  for arm in 0..mechanics.arm_count() {
    if mechanics.arms_over(request.target.position) & only(arm) == 0 { continue }
    if earlier.any(other => mechanics.clash(other, Strike { target: request.target, arm })) {
      continue
    }

    found = least_losses(mechanics, requests, arms + [some(u8(arm))])
    if found < best { best = found }
  }

  best
}

test "a beam that never fills finds the best plan" (seed: u32) {
  var rng = random.new(seed)
  rail = model.tiny_rail(edit rng)
  requests = model.requests(edit rng, rail, 7, 9)
  arms = search(Mechanics(rail), requests, 4096)
  expect losses(requests, arms) == least_losses(Mechanics(rail), requests, [])
}

test "a beam of any width finds a plan that can be played" (seed: u32) {
  var rng = random.new(seed)
  rail = model.tiny_rail(edit rng)
  requests = model.requests(edit rng, rail, 20, 20)
  arms = search(Mechanics(rail), requests, 1 + rng.below(8))
  expect model.can_play(rail, model.strikes(requests, arms))
}

test "with time to spare, each note goes to the arm whose home is nearest" {
  text = "rail r length 1000\narm a width 50 speed 900 delay 9\narm b width 50 speed 900 delay 9"
  mechanics = Mechanics(machine.parse(text).rails[0])
  requests = [(0, 400), (5000, 600), (10_000, 300)].map(((tick, mm)) => {
    Request { target: Target(tick, mm * 1000) }
  })

  expect search(mechanics, requests, 8) == [some(0), some(1), some(0)]
  expect search(mechanics, [], 8).is_empty()
}

test "the search agrees with the plain one, on any rail" (seed: u32) {
  var rng = random.new(seed)
  rail = samples.any_rail(edit rng)
  requests = samples.requests(edit rng, rail, 24)
  width = 1 + rng.below(samples.pick(edit rng, [3, 40, 100]))
  expect search(Mechanics(rail), requests, width)
    == plain_beam.search(Mechanics(rail), requests, width)
}

test "the search agrees with the plain one on tiny rails, where ties are common" (seed: u32) {
  var rng = random.new(seed)
  rail = model.tiny_rail(edit rng)
  requests = model.requests(edit rng, rail, 30, 30)
  width = 1 + rng.below(40)
  expect search(Mechanics(rail), requests, width)
    == plain_beam.search(Mechanics(rail), requests, width)
}

test "a wide beam over slow arms, whose margins take many values, agrees with the plain one" {
  var rng = random.new(1)
  var rail = copy samples.marimba().rails[0]
  for edit arm in rail.arms { arm.speed /= 7 }
  requests = List.filled_by(60, note => {
    position = samples.pick(edit rng, rail.bars).position
    Request { target: Target(61 * note, position), priority: :low }
  })

  expect search(Mechanics(rail), requests, 700) == plain_beam.search(Mechanics(rail), requests, 700)
}

test "dividing a search changes nothing, whether its guesses are right or wrong" (seed: u32) {
  var rng = random.new(seed)
  rail = model.tiny_rail(edit rng)
  requests = model.requests(edit rng, rail, 60, 20 + rng.below(100))
  width = 1 + rng.below(12)
  split = Split {
    stretch: 1 + rng.below(20),
    warm_up: rng.below(8),
    retry: rng.below(8),
    trail: 1 + rng.below(12),
  }

  expect search(Mechanics(rail), requests, width, split)
    == plain_beam.search(Mechanics(rail), requests, width)
}
