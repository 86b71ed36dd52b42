// Why dropping the choices that lead nowhere changes no route.
part of trail

// Where a run of choices begins, and the route from each of them.
spec data Run { start: Int, routes: List<Route> }

spec fn routes_of(history: [Choice], starts: [Size], count: Int, plans: [u16]) -> List<Route> {
  plans.map(plan => route_in(history, starts, count, plan))
}

// Each run is linked to the next, in a trail that will have `count` of them.
spec fn are_linked(choices: [Choice], sizes: [u16], runs: [Run], count: Int) -> Bool {
  runs.size == sizes.size + 1 and runs[0].start == 0 and every at in 0..sizes.size {
    sizes[at] == runs[at].routes.size
      and is_linked(choices, runs[at], runs[at + 1], at == count - 1)
  }
}

spec fn is_linked(choices: [Choice], run: Run, next: Run, is_last: Bool) -> Bool {
  0 <= run.start
    and run.start + run.routes.size == next.start
    and next.start <= choices.size
    and every place, route in run.routes {
      choice = choices[run.start + place]
      if is_last {
        route == Route { branches: [choice.branch], origin: choice.parent }
      } else {
        choice.parent < next.routes.size
          and route == next.routes[choice.parent].with_first(choice.branch)
      }
    }
}

// A choice of the trail stands for one of the history.
spec fn is_copy(history: [Choice], at: Int, choice: Choice, parents: [u16], is_last: Bool) -> Bool {
  history.get(at) is some(original)
    and choice.branch == original.branch
    and if is_last {
      choice.parent == original.parent
    } else {
      parents.get(choice.parent) == original.parent
    }
}

// A route that leads somewhere isn't changed by what's added to the history later.
pub proof fn route_is_settled(
  history: [Choice],
  starts: [Size],
  longer: [Choice],
  more: [Size],
  count: Int,
  plan: Int,
) {
  require history.is_prefix_of(longer),
    starts.is_prefix_of(more),
    route_in(history, starts, count, plan).origin >= 0
  claim route_in(longer, more, count, plan) == route_in(history, starts, count, plan)

  if count > 0 {
    route_is_settled(
      history,
      starts,
      longer,
      more,
      count - 1,
      history[starts[count - 1] + plan].parent,
    )
  }
}
