import random
import tasks
import ./machine
import ./mechanics { Target, each_arm }
import ./model
import ./samples

// Plans a rail's melody and then its accompaniment, as a score's first two passes do.
pub fn arrange(
  mechanics: Mechanics,
  requests: [Request],
  width: Width,
  effort: Effort = Effort {},
) -> Arrangement {
  notes = indexes_where(requests.size, note => requests[note].part is :melody)
  alone = arrange_alone(mechanics, notes.map(note => requests[note]), width, effort.melody)
  var is_pinned = List.filled(requests.size, false)
  for at, note in notes { is_pinned[note] = alone.is_pinned[at] }

  melody = spread(alone.arms, notes, requests.size)
  fixed = requests.map(request => Request { ..request, is_fixed: request.part is :melody })
  arms = accompany(mechanics, fixed, melody, is_pinned, width, effort.accompaniment)
  Arrangement { arms, undecided: alone.undecided.map(at => notes[at]), is_pinned }
}

fn played_melody(requests: [Request], arms: Assignment) -> List<Strike> {
  melody_arms: Assignment = List.filled_by(arms.size, note => {
    if requests[note].part is :melody { arms[note] } else { none }
  })

  model.strikes(requests, melody_arms)
}

// Narrow beams and small efforts are the hard case, since the searches then lose notes.
fn poor_effort(edit rng: random.Rng) -> Effort {
  Effort { melody: rng.below(100), accompaniment: rng.below(100) }
}

test "the same melody notes are played with the accompaniment as without it" (seed: u32) {
  var rng = random.new(seed)
  rail = model.tiny_rail(edit rng)
  requests = model.requests(edit rng, rail, 30, 30)
  alone = requests.filter(request => request.part is :melody)
  (width, effort) = (1 + rng.below(3), poor_effort(edit rng))

  together = arrange(Mechanics(rail), requests, width, effort).arms
  apart = arrange(Mechanics(rail), alone, width, effort).arms
  expect model.can_play(rail, model.strikes(requests, together))
  expect played_melody(requests, together).map(strike => strike.target)
    == model.strikes(alone, apart).map(strike => strike.target)
}

test "and on any rail, where each omitted melody note is blocked by others" (seed: u32) {
  var rng = random.new(seed)
  rail = samples.any_rail(edit rng)
  mechanics = Mechanics(rail)
  requests = samples.requests(edit rng, rail, 60)
  alone = requests.filter(request => request.part is :melody)
  (width, effort) = (1 + rng.below(3), poor_effort(edit rng))

  together = arrange(mechanics, requests, width, effort).arms
  melody = played_melody(requests, together)
  apart = model.strikes(alone, arrange(mechanics, alone, width, effort).arms)
  expect melody.map(strike => strike.target) == apart.map(strike => strike.target)

  for request in alone {
    if melody.any(strike => strike.target == request.target) { continue }
    each_arm(mechanics.arms_over(request.target.position), arm => {
      expect melody.any(strike => mechanics.clash(strike, Strike { target: request.target, arm }))
    })
  }
}

test "no omitted note would fit, even a melody note with the accompaniment gone" (seed: u32) {
  var rng = random.new(seed)
  rail = model.tiny_rail(edit rng)
  requests = model.requests(edit rng, rail, 12, 10)
  arms = arrange(Mechanics(rail), requests, 1 + rng.below(3), poor_effort(edit rng)).arms

  for note, request in requests {
    if arms[note] is not none { continue }
    others = match request.part {
      :melody => played_melody(requests, arms)
      :accompaniment => model.strikes(requests, arms)
    }

    for arm in 0..rail.arms.size {
      expect not model.can_play(rail, others + [Strike { target: request.target, arm }])
    }
  }
}

fn request(tick: Int, mm: Int, is_melody: Bool) -> Request {
  target = Target(tick, mm * 1000)
  Request { target, part: if is_melody { :melody } else { :accompaniment } }
}

test "one melody note outweighs any number of accompanying ones" {
  rail = machine.parse("rail r length 1000\narm a width 10 speed 1000 delay 5").rails[0]
  requests = [request(0, 1000, true)] + List.filled_by(99, i => request(10 * i + 10, 0, false))
  arms = arrange(Mechanics(rail), requests, each(1, 64)).arms
  expect arms[0] == 0 and arms[1..].all(arm => arm is none)
}

test "the melody gives up its nearest arm if the accompaniment needs it" {
  text = "rail r length 1000\narm a width 10 speed 1000 delay 5\narm b width 10 speed 1000 delay 5"
  mechanics = Mechanics(machine.parse(text).rails[0])
  expect arrange(mechanics, [request(0, 200, true)], 64).arms == [some(0)]
  expect arrange(mechanics, [request(0, 100, false), request(0, 200, true)], 64).arms
    == [some(0), some(1)]
}

test "the memory doesn't grow with the square of the notes, however slow an arm is" {
  // Every note is within the crawling arm's horizon of every other.
  text = "rail r length 8000\narm a width 10 speed 1 delay 50\narm b width 10 speed 1000 delay 50"
  rail = machine.parse(text).rails[0]
  requests = List.filled_by(3000, i => request(20 * i, 1000 + i % 7 * 100, i > 0))
  limits = tasks.Limits { memory: 8 << 20 }
  undecided = tasks.isolated(limits: limits, () => {
    arrange(Mechanics(rail), requests, 1, Effort { melody: 0, accompaniment: 0 }).undecided.size
  })

  expect undecided > 1000
}

test "and it's under a kilobyte a note, whatever the arms' speeds and delays" (seed: u32) {
  var rng = random.new(seed)
  var rail = samples.any_rail(edit rng)
  rail.arms.truncate(4)
  for edit arm in rail.arms {
    if rng.chance(0.3) { arm.speed = 1 }
  }

  var requests = samples.requests(edit rng, rail, 2000)
  for edit request in requests {
    if rng.chance(0.9) { request.part = :melody }
  }

  effort = poor_effort(edit rng)
  limits = tasks.Limits { memory: 1024 * requests.size }
  _ = tasks.isolated(limits: limits, () => arrange(Mechanics(rail), requests, 1, effort))
}
