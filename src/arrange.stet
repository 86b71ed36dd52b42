// Plans one rail's melody, and then its accompaniment, which never costs a melody note.
import ./beam { Assignment, Request, Width }
import ./mechanics { Mechanics, Strike }
import ./plans { arm_at, clash, has_no_room, is_blocked, is_plan }
import ./rail { Rail, max_arms }
import ./repair
import ./rules
import ./timeline { Timeline }

// How hard the repair search tries for each omitted note of a part, and for a note on one of its
// turns at an octave. That's its last chance at that pitch, so it gets as much as the melody.
pub data Effort { melody: Int = 1_000_000, accompaniment: Int = 5000, turn: Int = 1_000_000 }

// `undecided` has the omitted notes that the search couldn't show to be impossible. They're only
// known not to fit among these arms, so the notes around them are pinned, and have to keep theirs.
// Otherwise one could end up with an arm free, or with nothing but the accompaniment in its way.
pub data Arrangement { arms: Assignment, undecided: List<Size>, is_pinned: List<Bool> }

// Each note that's omitted and isn't fixed is blocked. Either no choice of arms has room for it, or
// it's listed as undecided and the notes around it are pinned.
pub spec fn is_arranged(mechanics: Mechanics, requests: [Request], found: Arrangement) -> Bool {
  rail = mechanics.rail
  is_plan(rail, requests, found.arms)
    and found.is_pinned.size == requests.size
    and (every note in found.undecided {
      note < requests.size and every other in 0..requests.size {
        if plans.is_near(requests, mechanics.horizon, note, other) { found.is_pinned[other] }
      }
    })
    and every note, request in requests {
      if not request.is_fixed and found.arms[note] is none {
        is_blocked(rail, requests, found.arms, note)
          and (found.undecided.has(note) or has_no_room(rail, requests, found.arms, note))
      }
    }
}

// Plans notes that are all melody. The requests have to be in order of time.
pub fn arrange_alone(
  mechanics: Mechanics,
  requests: [Request],
  width: Width,
  effort: Int,
) -> Arrangement {
  claim is_arranged(mechanics, requests, result)

  add_and_pin(mechanics, requests, beam.search(mechanics, requests, width), effort, calls: 1)
}

// Adds the notes that fit in a plan, by handing those that aren't fixed to other arms. It's one of
// so many calls that share what can be afforded.
pub fn add_and_pin(
  mechanics: Mechanics,
  requests: [Request],
  take arms: Assignment,
  effort: Int,
  calls: Size,
) -> Arrangement {
  proved require is_plan(mechanics.rail, requests, arms), calls >= 1
  claim is_arranged(mechanics, requests, result)
  claim plans.grows(requests, old arms, result.arms)

  notes = Timeline(mechanics, requests)
  undecided = repair.add_omitted(notes, edit arms, effort, calls: calls)
  Arrangement { arms, undecided, is_pinned: pin_around(notes, undecided) }
}

fn pin_around(notes: Timeline, undecided: [Size]) -> List<Bool> {
  claim result.size == notes.requests.size
  claim every note in undecided {
    every other in 0..result.size {
      if plans.is_near(notes.requests, notes.mechanics.horizon, note, other) { result[other] }
    }
  }

  var is_pinned = List.filled(notes.requests.size, false)
  for at, note in undecided {
    invariant every done in 0..at {
      every other in 0..is_pinned.size {
        if plans.is_near(notes.requests, notes.mechanics.horizon, undecided[done], other) {
          is_pinned[other]
        }
      }
    }

    (first, end) = notes.neighbors(note)
    is_pinned[first..end].fill(true)
  }

  is_pinned
}

// Fits the accompaniment around the melody's plan.
pub fn accompany(
  mechanics: Mechanics,
  requests: [Request],
  melody: [u8?],
  is_pinned: [Bool],
  width: Width,
  effort: Int,
) -> Assignment {
  spec rail = mechanics.rail
  proved require is_melody_plan(rail, requests, melody), is_pinned.size == requests.size
  proved require every request in requests { request.is_fixed == (request.part is :melody) }
  claim is_plan(rail, requests, result) and keeps_melody(requests, melody, is_pinned, result)

  // An accompanying note is only omitted if some note is in each arm's way.
  claim every note, request in requests {
    if request.part is :accompaniment and result[note] is none {
      is_blocked(rail, requests, result, note)
    }
  }

  every_note = List.filled(requests.size, true)
  var arms = search_around(mechanics, requests, melody, is_pinned, every_note, width)
  _ = repair.add_omitted(Timeline(mechanics, requests), edit arms, effort)
  arms
}

// Does the beam's part of `accompany`, which may leave an arm free for a note that it omits. The
// beam is only shown some of the notes, but the whole melody is kept.
pub fn search_around(
  mechanics: Mechanics,
  requests: [Request],
  melody: [u8?],
  is_pinned: [Bool],
  is_shown: [Bool],
  width: Width,
) -> Assignment {
  spec rail = mechanics.rail
  proved require is_melody_plan(rail, requests, melody), is_pinned.size == requests.size
  claim is_plan(rail, requests, result) and keeps_melody(requests, melody, is_pinned, result)

  if requests.all(request => request.part is :melody) { return copy melody }

  // Searching both parts together lets the melody take the arms that the accompaniment can spare.
  // The melody notes that were omitted stay out of it.
  both = indexes_where(
    requests.size,
    note => is_shown[note] and (requests[note].part is :accompaniment or melody[note] is not none),
  )
  var arms = search_among(mechanics, requests, both, width)
  played = indexes_where(requests.size, note => melody[note] is not none)
  is_kept = played.all(note => {
    if is_pinned[note] { arms[note] == melody[note] } else { arms[note] is not none }
  })

  if is_kept { return arms }

  // Repairs leave the melody on arms that are far from home, and going back to those would drop the
  // accompaniment all around. So the beam first gives it the best arms that it can.
  notes = Timeline(mechanics, requests)
  shown = indexes_where(requests.size, note => is_shown[note] and melody[note] is not none)
  var tidied = search_among(mechanics, requests, shown, width)
  restore_melody(notes, melody, is_pinned, edit tidied)
  prove every note, request in requests { request.part is :melody or tidied[note] is none }
  restore_melody(notes, tidied, is_pinned, edit arms)
  arms
}

// The melody's own plan has only melody notes.
pub spec fn is_melody_plan(rail: Rail, requests: [Request], melody: [u8?]) -> Bool {
  is_plan(rail, requests, melody)
    and every note, request in requests { request.part is :melody or melody[note] is none }
}

// The same melody notes are played, and those that are pinned have the same arms.
pub spec fn keeps_melody(
  requests: [Request],
  melody: [u8?],
  is_pinned: [Bool],
  arms: [u8?],
) -> Bool {
  every note, request in requests {
    if request.part is :melody {
      (arm_at(arms, note) < 0) == (arm_at(melody, note) < 0)
        and (is_pinned.get(note) != true or arm_at(arms, note) == arm_at(melody, note))
    }
  }
}

// Has the beam search for just some of the notes.
fn search_among(
  mechanics: Mechanics,
  requests: [Request],
  notes: [Size],
  width: Width,
) -> Assignment {
  proved require is_ascending(notes)
  claim is_plan(mechanics.rail, requests, result)
  claim every note, arm in result { arm is none or notes.has(note) }

  wanted = notes.map(note => requests[note])
  found = beam.search(mechanics, wanted, width)
  spread(found, notes, requests.size)
}

// The beam can lose a melody note, when it's full of plans that have no room for it.
// That note gets back the arm that it had in the melody's own plan. So does any melody note that's
// pinned or is then in its way, and any accompanying note in the way is dropped.
fn restore_melody(notes: Timeline, melody: [u8?], is_pinned: [Bool], edit arms: Assignment) {
  spec rail = notes.mechanics.rail
  proved require is_melody_plan(rail, notes.requests, melody), is_plan(rail, notes.requests, arms)
  proved require is_pinned.size == arms.size
  proved require every note, request in notes.requests {
    request.part is :accompaniment or arms[note] is none or melody[note] is not none
  }

  claim is_plan(rail, notes.requests, arms)
    and keeps_melody(notes.requests, melody, is_pinned, arms)
  claim every note, arm in arms {
    arm is none or (old arms)[note] is not none or melody[note] is not none
  }

  var waiting = indexes_where(arms.size, note => arms[note] is none or is_pinned[note])
  loop {
    invariant is_plan(rail, notes.requests, arms)
    invariant every note, request in notes.requests {
      request.part is :accompaniment or arms[note] is none or melody[note] is not none
    }

    invariant every note, arm in arms {
      arm is none or (old arms)[note] is not none or melody[note] is not none
    }

    invariant every note, arm in melody {
      arm is none
        or waiting.has(note)
        or (arms[note] is not none and (arms[note] == arm or not is_pinned[note]))
    }

    note = waiting.pop() else break
    arm = melody[note] else continue
    if arms[note] != arm { give_arm(notes, note, arm, edit arms, edit waiting) }
  }
}

// Gives a note an arm, and drops the notes that are then in its way, adding them to `dropped`.
fn give_arm(notes: Timeline, note: Size, arm: u8, edit arms: Assignment, edit dropped: List<Size>) {
  spec rail = notes.mechanics.rail
  proved require is_plan(rail, notes.requests, arms),
    plans.can_reach(rail, notes.requests, note, arm)
  claim is_plan(rail, notes.requests, arms)
    and arms[note] == arm
    and (old dropped).is_prefix_of(dropped)
  claim every other in 0..arms.size {
    other == note
      or arms[other] == (old arms)[other]
      or (arms[other] is none and dropped.has(other))
  }

  requests = notes.requests
  arms[note] = arm
  strike = Strike { target: requests[note].target, arm }
  (first, end) = notes.neighbors(note)
  for other in first..end {
    other_arm = arms[other] else continue
    rival = Strike { target: requests[other].target, arm: other_arm }
    if other != note and notes.mechanics.clash(strike, rival) {
      arms[other] = none
      dropped.push(other)
    }
  }

  prove every other in 0..arms.size {
    other == note
      or not (clash(rail, requests, note, arm, other, arm_at(arms, other))
        or clash(rail, requests, other, arm_at(arms, other), note, arm))
  } by {
    plans.clashes_are_near(
      rail,
      notes.mechanics.horizon,
      requests,
      note,
      arm,
      other,
      arm_at(arms, other),
    )
  }
}

pub inline fn indexes_where(count: Size, test: fn(Size) -> Bool) -> List<Size> {
  claim is_ascending(result)
  claim every index in result { index < count and test(index) }
  claim every index in 0..count {
    if test(index) { result.has(index) }
  }

  var indexes = List<Size>()
  for index in 0..count {
    if test(index) { indexes.push(index) }
  }

  indexes
}

// Turns an assignment of some of the notes into one of them all.
fn spread(arms: Assignment, notes: [Size], count: Size) -> Assignment {
  proved require is_ascending(notes), arms.size == notes.size
  claim result.size == count and is_spread(arms, notes, result)

  var all: Assignment = List.filled(count, none)
  for at, note in notes { all[note] = arms[at] }

  all
}

pub spec fn is_ascending(notes: [Size]) -> Bool {
  every j in 0..notes.size {
    every i in 0..j { notes[i] < notes[j] }
  }
}

spec fn is_spread(arms: [u8?], notes: [Size], all: [u8?]) -> Bool {
  arms.size == notes.size
    and (every at, note in notes { note < all.size and all[note] == arms[at] })
    and every note, arm in all { arm is none or notes.has(note) }
}
