// Plans one rail's notes with both searches, from nothing or around a plan that has to be kept.
import ./assignment { Assignment, Request, arm_at }
import ./beam { Width }
import ./indexes { indexes_where, is_ascending, put_back }
import ./mechanics { Mechanics, Strike }
import ./repair
import ./timeline { Timeline }

// `undecided` has the omitted notes that the search couldn't show to be impossible. They're only
// known not to fit among these arms, so the notes around them are pinned, and have to keep theirs.
// Otherwise one could end up with an arm free, or with nothing but notes of a later rank in its
// way.
pub data Arrangement { arms: Assignment, undecided: List<Size>, is_pinned: List<Bool> }

// Each note that's omitted and isn't fixed is blocked. Either no choice of arms has room for it, or
// it's listed as undecided and the notes around it are pinned.
pub spec fn is_arranged(mechanics: Mechanics, requests: [Request], found: Arrangement) -> Bool {
  rail = mechanics.rail
  assignment.is_plan(rail, requests, found.arms)
    and found.is_pinned.size == requests.size
    and (every note in found.undecided {
      note < requests.size and every other in 0..requests.size {
        if assignment.is_near(requests, mechanics.horizon, note, other) { found.is_pinned[other] }
      }
    })
    and every note, request in requests {
      if not request.is_fixed and found.arms[note] is none {
        assignment.is_blocked(rail, requests, found.arms, note)
          and (found.undecided.has(note)
            or assignment.has_no_room(rail, requests, found.arms, note))
      }
    }
}

// Plans from nothing. The requests have to be in order of time.
pub fn plan_afresh(
  mechanics: Mechanics,
  requests: [Request],
  width: Width,
  effort: Int,
) -> Arrangement {
  claim is_arranged(mechanics, requests, result)

  add_and_pin(mechanics, requests, beam.search(mechanics, requests, width), effort, calls: 1)
}

// Adds the notes that fit in a plan, by handing those that aren't fixed to other arms. It's one of
// so many calls that share what can be afforded.
pub fn add_and_pin(
  mechanics: Mechanics,
  requests: [Request],
  take arms: Assignment,
  effort: Int,
  calls: Size,
) -> Arrangement {
  proved require assignment.is_plan(mechanics.rail, requests, arms), calls >= 1
  claim is_arranged(mechanics, requests, result)
  claim assignment.grows(requests, old arms, result.arms)

  notes = Timeline(mechanics, requests)
  undecided = repair.add_omitted(notes, edit arms, effort, calls: calls)
  Arrangement { arms, undecided, is_pinned: pin_around(notes, undecided) }
}

fn pin_around(notes: Timeline, undecided: [Size]) -> List<Bool> {
  claim result.size == notes.requests.size
  claim every note in undecided {
    every other in 0..result.size {
      if assignment.is_near(notes.requests, notes.mechanics.horizon, note, other) { result[other] }
    }
  }

  var is_pinned = List.filled(notes.requests.size, false)
  for note in undecided {
    (first, end) = notes.neighbors(note)
    is_pinned[first..end].fill(true)
  }

  is_pinned
}

// Fits the notes that aren't fixed around a plan of fixed ones, its base. The beam may still hand
// those to other arms, unless they're pinned.
pub fn fit_around(
  mechanics: Mechanics,
  requests: [Request],
  base: [u8?],
  is_pinned: [Bool],
  width: Width,
  effort: Int,
) -> Assignment {
  spec rail = mechanics.rail
  proved require assignment.is_plan(rail, requests, base), is_pinned.size == requests.size
  proved require every note, request in requests { request.is_fixed or base[note] is none }
  claim assignment.is_plan(rail, requests, result) and keeps_base(base, is_pinned, result)

  // No fixed note is added, and any other is only omitted if some note is in each arm's way.
  claim every note, request in requests {
    if request.is_fixed {
      result[note] is none or base[note] is not none
    } else {
      result[note] is not none or assignment.is_blocked(rail, requests, result, note)
    }
  }

  if requests.all(request => request.is_fixed) { return copy base }

  notes =
    indexes_where(requests.size, note => base[note] is not none or not requests[note].is_fixed)
  var arms = search_around(mechanics, requests, notes, base, is_pinned, width)
  _ = repair.add_omitted(Timeline(mechanics, requests), edit arms, effort)
  arms
}

// Has the beam search some of the notes, and keeps all of a base plan whether or not they're among
// those. It may leave an arm free for a note that it omits.
pub fn search_around(
  mechanics: Mechanics,
  requests: [Request],
  notes: [Size],
  base: [u8?],
  is_pinned: [Bool],
  width: Width,
) -> Assignment {
  spec rail = mechanics.rail
  proved require assignment.is_plan(rail, requests, base), is_pinned.size == requests.size
  proved require is_ascending(notes)
  claim assignment.is_plan(rail, requests, result) and keeps_base(base, is_pinned, result)
  claim every note, arm in result { arm is none or base[note] is not none or notes.has(note) }

  // Searching old and new notes together lets the old take the arms that the new can spare.
  var arms = search_among(mechanics, requests, notes, base, width)
  played = indexes_where(requests.size, note => base[note] is not none)
  is_kept = played.all(note => {
    if is_pinned[note] { arms[note] == base[note] } else { arms[note] is not none }
  })

  if is_kept { return arms }

  // Repairs leave the base's notes on arms that are far from home, and going back to those would
  // drop the new notes all around. So the beam first gives them the best arms that it can.
  timeline = Timeline(mechanics, requests)
  old_notes = notes.filter(note => base[note] is not none)
  var tidied = search_among(mechanics, requests, old_notes, base, width)
  restore_base(timeline, base, is_pinned, edit tidied)
  restore_base(timeline, tidied, is_pinned, edit arms)
  arms
}

// Each note that the base plays is still played, and by the same arm if it's pinned.
pub spec fn keeps_base(base: [u8?], is_pinned: [Bool], arms: [u8?]) -> Bool {
  every note in 0..base.size {
    if arm_at(base, note) >= 0 {
      arm_at(arms, note) >= 0
        and (is_pinned.get(note) != true or arm_at(arms, note) == arm_at(base, note))
    }
  }
}

// Has the beam search for just some of the notes, of which those that the base plays come first.
fn search_among(
  mechanics: Mechanics,
  requests: [Request],
  notes: [Size],
  base: [u8?],
  width: Width,
) -> Assignment {
  proved require is_ascending(notes)
  claim assignment.is_plan(mechanics.rail, requests, result)
  claim every note, arm in result { arm is none or notes.has(note) }

  wanted = notes.map(note => {
    Request { ..requests[note], priority: if base[note] is none { :low } else { :high } }
  })

  var arms: Assignment = List.filled(requests.size, none)
  put_back(notes, beam.search(mechanics, wanted, width), edit arms)
  arms
}

// The beam can lose one of the base's notes, when it's full of plans that have no room for it. That
// note gets back the arm that it had. So does any other of them that's pinned or is then in its
// way, and any new note in the way is dropped.
fn restore_base(notes: Timeline, base: [u8?], is_pinned: [Bool], edit arms: Assignment) {
  spec rail = notes.mechanics.rail
  proved require assignment.is_plan(rail, notes.requests, base),
    assignment.is_plan(rail, notes.requests, arms)
  proved require is_pinned.size == arms.size
  claim assignment.is_plan(rail, notes.requests, arms) and keeps_base(base, is_pinned, arms)
  claim every note, arm in arms {
    arm is none or (old arms)[note] is not none or base[note] is not none
  }

  var waiting = indexes_where(arms.size, note => arms[note] is none or is_pinned[note])
  loop {
    invariant assignment.is_plan(rail, notes.requests, arms)
    invariant every note, arm in arms {
      arm is none or (old arms)[note] is not none or base[note] is not none
    }

    invariant every note, arm in base {
      arm is none
        or waiting.has(note)
        or (arms[note] is not none and (arms[note] == arm or not is_pinned[note]))
    }

    note = waiting.pop() else break
    arm = base[note] else continue
    if arms[note] != arm { give_arm(notes, note, arm, edit arms, edit waiting) }
  }
}

// Gives a note an arm, and drops the notes that are then in its way, adding them to `dropped`.
fn give_arm(notes: Timeline, note: Size, arm: u8, edit arms: Assignment, edit dropped: List<Size>) {
  spec rail = notes.mechanics.rail
  proved require assignment.is_plan(rail, notes.requests, arms),
    assignment.can_reach(rail, notes.requests, note, arm)
  claim assignment.is_plan(rail, notes.requests, arms)
    and arms[note] == arm
    and (old dropped).is_prefix_of(dropped)
  claim every other in 0..arms.size {
    other == note
      or arms[other] == (old arms)[other]
      or (arms[other] is none and dropped.has(other))
  }

  requests = notes.requests
  arms[note] = arm
  strike = Strike { target: requests[note].target, arm }
  (first, end) = notes.neighbors(note)
  for other in first..end {
    other_arm = arms[other] else continue
    rival = Strike { target: requests[other].target, arm: other_arm }
    if other != note and notes.mechanics.clash(strike, rival) {
      arms[other] = none
      dropped.push(other)
    }
  }

  prove every other in 0..arms.size {
    other == note
      or not (assignment.clash(rail, requests, note, arm, other, arm_at(arms, other))
        or assignment.clash(rail, requests, other, arm_at(arms, other), note, arm))
  } by {
    assignment.clashes_are_near(
      rail,
      notes.mechanics.horizon,
      requests,
      note,
      arm,
      other,
      arm_at(arms, other),
    )
  }
}
