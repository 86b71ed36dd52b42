// Why the strikes on a plan's route never clash, however the search was divided up.
part of beam

// The tick that a beam describes, once the notes from `first` on have been searched.
spec fn tick_before(requests: [Request], first: Int) -> Int {
  requests.get(max(first - 1, 0))?.target.tick else 0
}

// The strike that a note gets from some branches that begin at `first`, if there is one.
spec fn strike_on<n>(requests: [Request], first: Int, branches: [u8], note: Int) -> Strike? {
  request = try requests.get(note)
  branch = try branches.get(note - first)
  if branch < n { Strike { target: request.target, arm: branch } } else { none }
}

spec fn fit_together(rail: Rail, a: Strike?, b: Strike?) -> Bool {
  if a is some(first) and b is some(second) { rules.can_make_both(rail, first, second) }
}

// Some branches take a row back past the notes from `first` up to `end`. Their strikes clash
// neither with each other nor with any that `from` has in mind, and `to` has them all in mind.
spec fn leads<n>(
  rail: Rail,
  requests: [Request],
  first: Int,
  end: Int,
  from: [Reach; n],
  branches: [u8],
  to: [Reach; n],
) -> Bool {
  branches.size == end - first
    and (every note in first..end {
      if strike_on<n>(requests, first, branches, note) is some(strike) {
        is_kept_in_mind(rail, to, strike, tick_before(requests, first))
      }
    })
    and (every j in first..end {
      every i in first..j {
        fit_together(
          rail,
          strike_on<n>(requests, first, branches, i),
          strike_on<n>(requests, first, branches, j),
        )
      }
    })
    and every later: Strike {
      if is_kept_in_mind(rail, from, later, tick_before(requests, end)) {
        is_kept_in_mind(rail, to, later, tick_before(requests, first))
          and every note in first..end {
            fit_together(rail, strike_on<n>(requests, first, branches, note), later)
          }
      }
    }
}

// A route goes back from a row to one of a beam's.
spec fn goes<n>(
  rail: Rail,
  requests: [Request],
  first: Int,
  end: Int,
  beam: [[Reach; n]],
  route: Route,
  to: [Reach; n],
) -> Bool {
  0 <= route.origin < beam.size
    and leads(rail, requests, first, end, beam[route.origin], route.branches, to)
}

spec fn route_through(trails: [Trail], plan: Int) -> Route {
  claim if plan < 0 { result.origin < 0 }

  last = trails.last() else return Route { branches: [], origin: plan }
  rest = route_through(trails[..trails.size - 1], last.route(plan).origin)
  Route { branches: last.route(plan).branches + rest.branches, origin: rest.origin }
}

spec fn connects<n>(
  rail: Rail,
  requests: [Request],
  first: Int,
  end: Int,
  from: [[Reach; n]],
  trails: [Trail],
  to: [[Reach; n]],
) -> Bool {
  every plan, row in to {
    goes(rail, requests, first, end, from, route_through(trails, plan), row)
  }
}

spec fn is_leg<n>(rail: Rail, requests: [Request], from: [[Reach; n]], leg: Leg<n>) -> Bool {
  leg.first <= leg.end <= requests.size
    and leg.beam.is_packed()
    and leg.beam.rows.size > 0
    and connects(rail, requests, leg.first, leg.end, from, leg.trails, leg.beam.rows)
}

// The legs follow each other from the guess, and cover the notes from `first` up to `end`.
spec fn is_stretch<n>(
  rail: Rail,
  requests: [Request],
  first: Int,
  end: Int,
  stretch: Stretch<n>,
) -> Bool {
  legs = stretch.legs
  legs.size == 2
    and legs[0].end == end
    and legs[1].end == legs[0].first
    and legs[1].first == first
    and is_leg(rail, requests, stretch.guess.rows, legs[0])
    and is_leg(rail, requests, legs[0].beam.rows, legs[1])
}

proof fn no_notes_lead<n>(rail: Rail, requests: [Request], at: Int, rows: [[Reach; n]]) {
  claim every plan, row in rows {
    goes(rail, requests, at, at, rows, Route { branches: [], origin: plan }, row)
  }
}

proof fn leads_on<n>(
  rail: Rail,
  requests: [Request],
  first: Int,
  middle: Int,
  end: Int,
  from: [Reach; n],
  later: [u8],
  via: [Reach; n],
  earlier: [u8],
  to: [Reach; n],
) {
  require leads(rail, requests, middle, end, from, later, via),
    leads(rail, requests, first, middle, via, earlier, to)
  claim leads(rail, requests, first, end, from, earlier + later, to)
}

proof fn routes_join(later: [Trail], earlier: [Trail], plan: Int) {
  spec start = route_through(earlier, plan)
  spec rest = route_through(later, start.origin)
  claim route_through(later + earlier, plan)
    == Route { branches: start.branches + rest.branches, origin: rest.origin }

  if earlier.last() is some(last) {
    routes_join(later, earlier[..earlier.size - 1], last.route(plan).origin)
  }
}

proof fn connects_on<n>(
  rail: Rail,
  requests: [Request],
  first: Int,
  middle: Int,
  end: Int,
  from: [[Reach; n]],
  later: [Trail],
  via: [[Reach; n]],
  earlier: [Trail],
  to: [[Reach; n]],
) {
  require connects(rail, requests, middle, end, from, later, via),
    connects(rail, requests, first, middle, via, earlier, to)
  claim connects(rail, requests, first, end, from, later + earlier, to)

  prove every plan, row in to {
    goes(rail, requests, first, end, from, route_through(later + earlier, plan), row)
  } by {
    start = route_through(earlier, plan)
    rest = route_through(later, start.origin)
    routes_join(later, earlier, plan)
    leads_on(
      rail,
      requests,
      first,
      middle,
      end,
      from[rest.origin],
      rest.branches,
      via[start.origin],
      start.branches,
      row,
    )
  }
}

// The plans of a beam go back through a history that isn't yet a trail.
spec fn is_history<n>(
  rail: Rail,
  requests: [Request],
  first: Int,
  end: Int,
  from: [[Reach; n]],
  history: [Choice],
  starts: [Size],
  to: [[Reach; n]],
) -> Bool {
  every plan, row in to {
    goes(rail, requests, first, end, from, route_in(history, starts, starts.size, plan), row)
  }
}

proof fn history_goes_on<n>(
  rail: Rail,
  requests: [Request],
  note: Int,
  end: Int,
  from: [[Reach; n]],
  history: [Choice],
  starts: [Size],
  parents: [[Reach; n]],
  longer: [Choice],
  more: [Size],
  rows: [[Reach; n]],
) {
  require 0 <= note < requests.size,
    is_history(rail, requests, note + 1, end, from, history, starts, parents)
  require history.is_prefix_of(longer), longer.size == history.size + rows.size
  require starts.is_prefix_of(more), more.size == starts.size + 1, more[starts.size] == history.size
  require every plan, child in rows {
    choice = longer[history.size + plan]
    choice.parent < parents.size
      and branching.follows(
        rail,
        requests[note].target,
        requests[note].target.tick - tick_before(requests, note),
        parents[choice.parent],
        choice.branch,
        child,
      )
  }

  claim is_history(rail, requests, note, end, from, longer, more, rows)

  prove every plan, row in rows {
    goes(rail, requests, note, end, from, route_in(longer, more, more.size, plan), row)
  } by {
    choice = longer[history.size + plan]
    rest = route_in(history, starts, starts.size, choice.parent)
    trail.route_is_settled(history, starts, longer, more, starts.size, choice.parent)
    leads_on(
      rail,
      requests,
      note,
      note + 1,
      end,
      from[rest.origin],
      rest.branches,
      parents[choice.parent],
      [choice.branch],
      row,
    )
  }
}

proof fn branches_make_a_plan<n>(
  rail: Rail,
  requests: [Request],
  from: [Reach; n],
  branches: [u8],
  to: [Reach; n],
  arms: [u8?],
) {
  require leads(rail, requests, 0, requests.size, from, branches, to), arms.size == branches.size
  require every note, branch in branches {
    arms[note] == if branch < n { some(branch) } else { none }
  }

  require n <= 64
  claim assignment.is_plan(rail, requests, arms)

  prove every i in 0..arms.size {
    every j in 0..arms.size {
      i == j
        or not assignment.clash(
          rail,
          requests,
          i,
          assignment.arm_at(arms, i),
          j,
          assignment.arm_at(arms, j),
        )
    }
  }
}
