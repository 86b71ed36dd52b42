import random
import tasks
import ./assignment { Priority }
import ./draft { Effort }
import ./machine
import ./mechanics { Target, each_arm }
import ./model
import ./samples

// Plans the notes of high priority by themselves, and then fits those of low around them.
pub fn arrange(
  mechanics: Mechanics,
  requests: [Request],
  width: Width,
  effort: Effort = Effort {},
) -> Arrangement {
  notes = indexes_where(requests.size, note => requests[note].priority is :high)
  alone = plan_afresh(mechanics, notes.map(note => requests[note]), width, effort.melody)
  var base: Assignment = List.filled(requests.size, none)
  var is_pinned = List.filled(requests.size, false)
  put_back(notes, alone.arms, edit base)
  put_back(notes, alone.is_pinned, edit is_pinned)

  fixed = requests.map(request => Request { ..request, is_fixed: request.priority is :high })
  arms = fit_around(mechanics, fixed, base, is_pinned, width, effort.accompaniment)
  Arrangement { arms, undecided: alone.undecided.map(at => notes[at]), is_pinned }
}

fn high_strikes(requests: [Request], arms: Assignment) -> List<Strike> {
  high_arms: Assignment = List.filled_by(arms.size, note => {
    if requests[note].priority is :high { arms[note] } else { none }
  })

  model.strikes(requests, high_arms)
}

test "the same notes of high priority are played with the rest as without them" (seed: u32) {
  var rng = random.new(seed)
  rail = model.tiny_rail(edit rng)
  requests = model.requests(edit rng, rail, 30, 30)
  alone = requests.filter(request => request.priority is :high)
  (width, effort) = (1 + rng.below(3), samples.poor_effort(edit rng))

  together = arrange(Mechanics(rail), requests, width, effort).arms
  apart = arrange(Mechanics(rail), alone, width, effort).arms
  expect model.can_play(rail, model.strikes(requests, together))
  expect high_strikes(requests, together).map(strike => strike.target)
    == model.strikes(alone, apart).map(strike => strike.target)
}

test "on any rail, a note of high priority is only lost to others of high priority" (seed: u32) {
  var rng = random.new(seed)
  rail = samples.any_rail(edit rng)
  mechanics = Mechanics(rail)
  requests = samples.requests(edit rng, rail, 60)
  alone = requests.filter(request => request.priority is :high)
  (width, effort) = (1 + rng.below(3), samples.poor_effort(edit rng))

  together = arrange(mechanics, requests, width, effort).arms
  high = high_strikes(requests, together)
  apart = model.strikes(alone, arrange(mechanics, alone, width, effort).arms)
  expect high.map(strike => strike.target) == apart.map(strike => strike.target)

  for request in alone {
    if high.any(strike => strike.target == request.target) { continue }
    each_arm(mechanics.arms_over(request.target.position), arm => {
      expect high.any(strike => mechanics.clash(strike, Strike { target: request.target, arm }))
    })
  }
}

test "no omitted note would fit, even one of high priority with the rest gone" (seed: u32) {
  var rng = random.new(seed)
  rail = model.tiny_rail(edit rng)
  requests = model.requests(edit rng, rail, 12, 10)
  arms = arrange(Mechanics(rail), requests, 1 + rng.below(3), samples.poor_effort(edit rng)).arms

  for note, request in requests {
    if arms[note] is not none { continue }
    others = match request.priority {
      :high => high_strikes(requests, arms)
      :low => model.strikes(requests, arms)
    }

    for arm in 0..rail.arms.size {
      expect not model.can_play(rail, others + [Strike { target: request.target, arm }])
    }
  }
}

fn request(tick: Int, mm: Int, priority: Priority) -> Request {
  Request { target: Target(tick, mm * 1000), priority }
}

test "one note of high priority outweighs any number of low" {
  rail = machine.parse("rail r length 1000\narm a width 10 speed 1000 delay 5").rails[0]
  requests = [request(0, 1000, :high)] + List.filled_by(99, i => request(10 * i + 10, 0, :low))
  arms = arrange(Mechanics(rail), requests, each(1, 64)).arms
  expect arms[0] == 0 and arms[1..].all(arm => arm is none)
}

test "a note gives up its nearest arm if one of low priority needs it" {
  text = "rail r length 1000\narm a width 10 speed 1000 delay 5\narm b width 10 speed 1000 delay 5"
  mechanics = Mechanics(machine.parse(text).rails[0])
  expect arrange(mechanics, [request(0, 200, :high)], 64).arms == [some(0)]
  expect arrange(mechanics, [request(0, 100, :low), request(0, 200, :high)], 64).arms
    == [some(0), some(1)]
}

test "the memory doesn't grow with the square of the notes, however slow an arm is" {
  // Every note is within the crawling arm's horizon of every other.
  text = "rail r length 8000\narm a width 10 speed 1 delay 50\narm b width 10 speed 1000 delay 50"
  rail = machine.parse(text).rails[0]
  requests =
    List.filled_by(3000, i => request(20 * i, 1000 + i % 7 * 100, if i > 0 { :high } else { :low }))
  limits = tasks.Limits { memory: 8 << 20 }
  undecided = tasks.isolated(limits: limits, () => {
    arrange(Mechanics(rail), requests, 1, Effort { melody: 0, accompaniment: 0 }).undecided.size
  })

  expect undecided > 1000
}

test "the memory is under a kilobyte a note, whatever the arms' speeds and delays" (seed: u32) {
  var rng = random.new(seed)
  var rail = samples.any_rail(edit rng)
  rail.arms.truncate(4)
  for edit arm in rail.arms {
    if rng.chance(0.3) { arm.speed = 1 }
  }

  var requests = samples.requests(edit rng, rail, 2000)
  for edit request in requests {
    if rng.chance(0.9) { request.priority = :high }
  }

  effort = samples.poor_effort(edit rng)
  limits = tasks.Limits { memory: 1024 * requests.size }
  _ = tasks.isolated(limits: limits, () => arrange(Mechanics(rail), requests, 1, effort))
}
