// The beam search, written plainly. The real one has to give just the same answers.
import ./assignment { Assignment, Priority, Request }
import ./beam { Width }
import ./mechanics { Mechanics, Strike }
import ./rail { microns_per_mm }
import ./reach { Reach }

// A strike costs its distance from the arm's home in millimeters, so that among plans that omit as
// much, the one that leaves each arm its own part of the rail wins.
table omission_cost(priority: Priority) -> Int {
  :high => 1 << 40
  :low  => 1 << 24
}

// How a partial plan follows from one in the beam before.
data Choice { parent: u16, arm: u8? }
data Candidate { cost: Int, choice: Choice }

// The partial plans, cheapest first. Each has a run of `arms`, with a word for each arm.
type Beam { arms: List<Reach>, costs: List<Int> }

// The requests have to be in order of time. If the beam never fills, no plan omits fewer notes of
// high priority than the result, or as few of those and fewer of low.
pub fn search(mechanics: Mechanics, requests: [Request], width: Width) -> Assignment {
  count = mechanics.arm_count()
  var beam = Beam { arms: List.filled(count, reach.anywhere), costs: [0] }
  var next = Beam { arms: [], costs: [] }, candidates = List<Candidate>()
  var history = List<Choice>(), history_start = List.filled(requests.size, 0)

  for index, request in reverse requests {
    ticks_back = if index > 0 { request.target.tick - requests[index - 1].target.tick } else { 0 }
    beam.list_candidates(mechanics, request, edit candidates)
    history_start[index] = history.size
    next.arms.clear()
    next.costs.clear()

    for candidate in candidates {
      start = next.arms.size
      parent = Int(candidate.choice.parent) * count
      next.arms.extend(beam.arms[parent..parent + count])
      if candidate.choice.arm is some(arm) {
        reach.commit(edit next.arms[start..], mechanics, Strike { target: request.target, arm })
      }

      // Plans grow alike as their strikes recede, so they're compared after rewinding.
      reach.rewind(edit next.arms[start..], mechanics, ticks_back)
      if any_covers(next.arms[..start], next.arms[start..]) {
        next.arms.truncate(start)
        continue
      }

      next.costs.push(candidate.cost - candidates[0].cost)
      history.push(candidate.choice)
      if next.costs.size == width { break }
    }

    swap(edit beam, edit next)
  }

  var assignment = Assignment(), plan = 0
  for start in history_start {
    choice = history[start + plan]
    assignment.push(choice.arm)
    plan = choice.parent
  }

  assignment
}

// Lists each way to go on from each plan, cheapest first.
fn Beam.list_candidates(self, mechanics: Mechanics, request: Request, edit out: List<Candidate>) {
  count = mechanics.arm_count()
  out.clear()
  for arm in 0..count {
    strike = Strike { target: request.target, arm }
    stretch = (request.target.position - mechanics.home(arm)).abs() / microns_per_mm
    for plan, cost in @costs {
      if reach.allows(@arms[plan * count..(plan + 1) * count], mechanics, strike) {
        out.push(Candidate {
          cost: cost + stretch,
          choice: Choice { parent: u16(plan), arm: u8(arm) },
        })
      }
    }
  }

  for plan, cost in @costs {
    choice = Choice { parent: u16(plan), arm: none }
    out.push(Candidate { cost: cost + omission_cost(request.priority), choice })
  }

  out.sort_by(candidate => candidate.cost)
}

// A plan is of no use if one that costs no more leaves every arm as free.
fn any_covers(plans: [Reach], arms: [Reach]) -> Bool {
  var start = 0
  while start < plans.size {
    if covers(plans[start..start + arms.size], arms) { return true }
    start += arms.size
  }

  false
}

// Returns true if the arms in `a` can make any earlier strikes that those in `b` can.
pub fn covers(a: [Reach], b: [Reach]) -> Bool {
  require a.size == b.size

  for arm in 0..a.size {
    if not reach.is_as_free(a[arm], b[arm]) { return false }
  }

  true
}
