import random
import ./assignment { Priority, Request }
import ./machine
import ./mechanics { Mechanics, Strike, Target }
import ./model
import ./plain_repair
import ./samples
import ./beam

// Tries every way to give the rest of the targets to arms.
pub fn has_plan(mechanics: Mechanics, targets: [Target], chosen: List<Strike>) -> Bool {
  target = targets.get(chosen.size) else return true
  for arm in 0..mechanics.arm_count() {
    next = Strike { target, arm }
    if mechanics.arms_over(target.position) & only(arm) == 0 { continue }
    if chosen.any(other => mechanics.clash(other, next)) { continue }
    if has_plan(mechanics, targets, chosen + [next]) { return true }
  }

  false
}

fn requests_for(targets: [Target]) -> List<Request> { targets.map(target => Request { target }) }

fn with_fixed(requests: [Request], priority: Priority) -> List<Request> {
  requests.map(request => Request { ..request, is_fixed: request.priority == priority })
}

test "a note stays omitted only if no choice of arms has room for it" (seed: u32) {
  var rng = random.new(seed)
  rail = model.tiny_rail(edit rng)
  mechanics = Mechanics(rail)
  requests = requests_for(model.targets(edit rng, rail, 12, 16))
  before = beam.search(mechanics, requests, 1)
  var arms = copy before
  expect add_omitted(Timeline(mechanics, requests), edit arms, 1_000_000).is_empty()

  played = model.strikes(requests, arms)
  expect model.can_play(rail, played)
  for note, request in requests {
    if arms[note] is not none { continue }
    expect before[note] is none
    expect not has_plan(mechanics, [request.target] + played.map(strike => strike.target), [])
  }
}

test "however little effort is allowed, the plan holds and the fixed notes stay put" (seed: u32) {
  var rng = random.new(seed)
  rail = model.tiny_rail(edit rng)
  requests = with_fixed(model.requests(edit rng, rail, 20, 24), :high)
  before = beam.search(Mechanics(rail), requests, 1)
  var arms = copy before
  _ = add_omitted(Timeline(Mechanics(rail), requests), edit arms, rng.below(60))

  expect model.can_play(rail, model.strikes(requests, arms))
  for note, request in requests {
    if request.is_fixed { expect arms[note] == before[note] }
  }
}

test "a note changes hands to make room for one that only its arm can reach" {
  text =
    "rail r length 1000\narm a width 10 speed 1000 delay 50\narm b width 10 speed 1000 delay 50"
  mechanics = Mechanics(machine.parse(text).rails[0])
  requests = requests_for([Target { tick: 0, position: 500_000 }, Target { tick: 9, position: 0 }])

  var arms: Assignment = [some(0), none]
  expect add_omitted(Timeline(mechanics, requests), edit arms, 0) == [1] and arms == [some(0), none]
  expect add_omitted(Timeline(mechanics, requests), edit arms, 99) == []
    and arms == [some(1), some(0)]
}

fn expect_plain_repairs(edit rng: random.Rng, mechanics: Mechanics, requests: [Request]) {
  // Dropping some notes leaves room for many repairs, so that the stretches affect each other.
  var arms = beam.search(mechanics, requests, 1)
  for edit arm in arms {
    if rng.chance(0.3) { arm = none }
  }

  var plain_arms = copy arms
  for fixed in [Priority.low, Priority.high] {
    asked = with_fixed(requests, fixed)
    effort = rng.below(samples.pick(edit rng, [50, 3000]))
    split = Split { stretch: 1 + rng.below(4), margin: 2 + rng.below(7) }
    expect add_omitted(Timeline(mechanics, asked), edit arms, effort, split)
      == plain_repair.add_omitted(mechanics, asked, edit plain_arms, effort)
    expect arms == plain_arms
  }
}

test "the repairs are those of the plain search, on any rail" (seed: u32) {
  var rng = random.new(seed)
  rail = samples.any_rail(edit rng)
  requests = samples.requests(edit rng, rail, 50)
  expect_plain_repairs(edit rng, Mechanics(rail), requests)
}

test "the repairs are those of the plain search on tiny rails, where strikes only just fit" (
  seed: u32,
) {
  var rng = random.new(seed)
  rail = model.tiny_rail(edit rng)
  requests = model.requests(edit rng, rail, 90, 30 + rng.below(100))
  expect_plain_repairs(edit rng, Mechanics(rail), requests)
}
