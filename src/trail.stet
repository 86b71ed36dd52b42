// The choices that lead back from each plan of a beam to a plan of the beam some notes before.
part proofs/trail

import ./branching { Choice }

// A plan's branches in order of time, and the plan that it came from.
pub spec data Route { branches: List<u8>, origin: Int }

pub spec fn Route.with_first(self, branch: u8) -> Route {
  Route { branches: [branch] + @branches, origin: @origin }
}

pub spec fn nowhere() -> Route { Route { branches: [], origin: -1 } }

// The route from a plan, back through the first `count` runs of a history.
pub spec fn route_in(history: [Choice], starts: [Size], count: Int, plan: Int) -> Route {
  if count <= 0 { return Route { branches: [], origin: plan } }
  start = starts.get(count - 1) else return nowhere()
  choice = history.get(start + plan) else return nowhere()
  route_in(history, starts, count - 1, choice.parent).with_first(choice.branch)
}

// It has a run of `choices` for each note, in order of time, and `sizes` has their lengths. A
// choice's parent is its place in the next run. In the last run, it's a plan of the beam that came
// before.
pub type Trail { choices: List<Choice>, sizes: List<u16>, runs: ProofOnly<List<Run>> }
  claim @sizes.size > 0 and are_linked(@choices, @sizes, @runs, @sizes.size)

pub spec fn Trail.route(self, plan: Int) -> Route {
  claim if plan < 0 { result.origin < 0 }

  @runs[0].routes.get(plan) else nowhere()
}

// `history` has a run of choices for each note in the order that they were searched, which begins
// at that note's item of `starts`. Most of them lead to no plan of the last beam, and are left out.
pub fn Trail.new(history: [Choice], starts: [Size], width: Size) -> Trail {
  require starts.size > 0
  claim every plan in 0..history.size - starts[starts.size - 1] {
    result.route(plan) == route_in(history, starts, starts.size, plan)
  }

  var choices = List<Choice>(), sizes = List<u16>()
  var needed = List.filled_by(history.size - starts[starts.size - 1], plan => u16(plan))
  var parents = List<u16>(), places: List<u16?> = List.filled(width, none)
  spec first_run = Run { start: 0, routes: routes_of(history, starts, starts.size, needed) }
  spec var runs: List<Run> = [first_run]
  for step, start in reverse starts {
    invariant sizes.size == starts.size - step and are_linked(choices, sizes, runs, starts.size)
    invariant runs[sizes.size]
      == Run { start: choices.size, routes: routes_of(history, starts, step, needed) }

    spec before = choices
    for at, plan in needed {
      invariant choices.size == before.size + at and before.is_prefix_of(choices)
      invariant every parent, place in places {
        if place is some(index) { parents.get(index) is some(found) and found == parent }
      }

      invariant every done in 0..at {
        is_copy(history, start + needed[done], choices[before.size + done], parents, step == 0)
      }

      choice = history[start + plan]
      place = places[choice.parent] else {
        parents.push(choice.parent)
        u16(parents.size - 1)
      }

      places[choice.parent] = place
      choices.push(if step == 0 { choice } else { Choice { ..choice, parent: place } })
    }

    spec next = Run { start: choices.size, routes: routes_of(history, starts, step, parents) }
    size = u16(needed.size)
    spec runs = runs + [next]
    sizes.push(size)
    for at, parent in parents {
      invariant every other, place in places {
        if place is some(index) { at <= index < parents.size and parents[index] == other }
      }

      places[parent] = none
    }

    swap(edit needed, edit parents)
    parents.clear()
  }

  choices.shrink_to_fit()
  Trail { choices, sizes, runs: proof_only(runs) }
}

// Appends a plan's branches in order of time, and returns the plan that it came from.
pub fn Trail.follow(self, plan: Size, edit branches: List<u8>) -> Size {
  proved require @route(plan).origin >= 0
  claim branches == old branches + @route(plan).branches and result == @route(plan).origin

  var start = 0, place = plan
  for run, size in @sizes {
    invariant start == @runs[run].start and (run == @sizes.size or place < @runs[run].routes.size)
    invariant {
      rest = if run == @sizes.size {
        Route { branches: [], origin: place }
      } else {
        @runs[run].routes[place]
      }

      branches + rest.branches == old branches + @route(plan).branches
        and rest.origin == @route(plan).origin
    }

    choice = @choices[start + place]
    branches.push(choice.branch)
    (start, place) = (start + size, choice.parent)
  }

  place
}
