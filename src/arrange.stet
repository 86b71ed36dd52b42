// Plans one rail, so that the accompaniment never costs a melody note.
//
// Which melody notes are played is settled first, by code that isn't shown the accompaniment. The
// rest may change which arm plays one of them, but never whether it's played.
part proofs/arrange

import ./beam { Assignment, Request, Width }
import ./mechanics { Mechanics, Strike }
import ./plans { arm_at, clash, has_no_room, is_blocked, is_plan }
import ./rail { Rail, max_arms }
import ./repair
import ./rules
import ./timeline { Timeline }

// How hard the repair search tries for each omitted note of a part.
pub data Effort { melody: Int = 1_000_000, accompaniment: Int = 5000 }

// `undecided` has the omitted melody notes that the search couldn't show to be impossible.
pub data Arrangement { arms: Assignment, undecided: List<Size> }

// An assignment with its accompanying notes dropped.
pub spec fn melody_of(requests: [Request], arms: [u8?]) -> List<u8?> {
  range_list(0, requests.size)
    .map(note => if requests.get(note)?.part == :melody { arms.get(note) else none } else { none })
}

// Each melody note has an arm just if it has one in `alone`, which is for the melody by itself.
pub spec fn plays_same_melody(requests: [Request], arms: [u8?], alone: [u8?]) -> Bool {
  every note, request in requests {
    if request.part is :melody {
      (arm_at(arms, note) < 0)
        == (arm_at(alone, requests[..note].count(earlier => earlier.part is :melody)) < 0)
    }
  }
}

// The requests have to be in order of time.
pub fn arrange(
  mechanics: Mechanics,
  requests: [Request],
  width: Width,
  effort: Effort = Effort {},
) -> Arrangement {
  spec rail = mechanics.rail
  claim is_plan(rail, requests, result.arms)

  // The same melody notes are played as if there were no accompaniment.
  claim plays_same_melody(
    requests,
    result.arms,
    arrange_alone(
      mechanics,
      requests.filter(request => request.part is :melody),
      width,
      effort.melody,
    ).arms,
  )

  // A melody note is only omitted if other melody notes are in each arm's way. Unless it's listed
  // as undecided, no other choice of arms has room for it either, even with the accompaniment gone.
  claim every note, request in requests {
    if request.part is :melody and result.arms[note] is none {
      is_blocked(rail, requests, melody_of(requests, result.arms), note)
        and (result.undecided.has(note)
          or has_no_room(rail, requests, :melody, melody_of(requests, result.arms), note))
    }
  }

  // An accompanying note is only omitted if some note is in each arm's way.
  claim every note, request in requests {
    if request.part is :accompaniment and result.arms[note] is none {
      is_blocked(rail, requests, result.arms, note)
    }
  }

  melody = arrange_melody(mechanics, requests, width, effort.melody)
  arms = if requests.all(request => request.part is :melody) {
    copy melody.arms
  } else {
    accompany(mechanics, requests, melody, width, effort.accompaniment)
  }

  prove every note, request in requests {
    if request.part is :melody and arms[note] is none {
      is_blocked(rail, requests, melody_of(requests, arms), note)
        and (melody.undecided.has(note)
          or has_no_room(rail, requests, :melody, melody_of(requests, arms), note))
    }
  } by {
    melody_keeps_its_reasons(rail, mechanics.horizon, requests, melody, arms, note)
  }

  Arrangement { arms, undecided: melody.undecided }
}

// Plans notes that are all melody.
pub fn arrange_alone(
  mechanics: Mechanics,
  requests: [Request],
  width: Width,
  effort: Int,
) -> Arrangement {
  claim if requests.all(request => request.part is :melody) {
    is_melody_plan(mechanics.rail, requests, result)
  }

  var arms = beam.search(mechanics, requests, width)
  undecided = repair.add_omitted(Timeline(mechanics, requests), edit arms, :melody, effort)
  Arrangement { arms, undecided }
}

fn arrange_melody(
  mechanics: Mechanics,
  requests: [Request],
  width: Width,
  effort: Int,
) -> Arrangement {
  spec rail = mechanics.rail
  claim is_melody_plan(rail, requests, result)
  claim plays_same_melody(
    requests,
    result.arms,
    arrange_alone(
      mechanics,
      requests.filter(request => request.part is :melody),
      width,
      effort,
    ).arms,
  )

  notes = melody_notes(requests)
  alone = requests.filter(request => request.part is :melody)
  planned = arrange_alone(mechanics, alone, width, effort)
  arms = spread(planned.arms, notes, requests.size)
  undecided = planned.undecided.map(at => notes[at])
  proof spread_is_plan(rail, requests, notes, alone, planned.arms, arms)
  prove every at, note in notes {
    if arms[note] is none {
      is_blocked(rail, requests, arms, note)
        and (undecided.has(note) or has_no_room(rail, requests, :melody, arms, note))
    }
  } by {
    spread_is_blocked(rail, requests, notes, alone, planned.arms, arms, at)
    if not planned.undecided.has(at) {
      spread_has_no_room(rail, requests, notes, alone, planned.arms, arms, at)
    }
  }

  Arrangement { arms, undecided }
}

fn melody_notes(requests: [Request]) -> List<Size> {
  claim is_choice(requests, result, requests.filter(request => request.part is :melody))
  claim every note, request in requests {
    if request.part is :melody {
      result.get(requests[..note].count(earlier => earlier.part is :melody)) == note
    }
  }

  var notes = List<Size>()
  for note, request in requests {
    invariant notes.size == requests[..note].count(earlier => earlier.part is :melody)

    if request.part is :melody { notes.push(note) }
  }

  notes
}

// Fits the accompaniment around the melody's plan.
fn accompany(
  mechanics: Mechanics,
  requests: [Request],
  melody: Arrangement,
  width: Width,
  effort: Int,
) -> Assignment {
  spec rail = mechanics.rail
  proved require is_melody_plan(rail, requests, melody)
  claim is_plan(rail, requests, result)
    and keeps_melody(requests, mechanics.horizon, melody, result)
  claim every note, request in requests {
    if request.part is :accompaniment and result[note] is none {
      is_blocked(rail, requests, result, note)
    }
  }

  var arms = search_together(mechanics, requests, melody.arms, width)
  notes = Timeline(mechanics, requests)
  restore_melody(notes, melody, edit arms)
  _ = repair.add_omitted(notes, edit arms, :accompaniment, effort)
  arms
}

// Searching both parts together lets the melody take the arms that the accompaniment can spare. The
// melody notes that were omitted stay out of it.
fn search_together(
  mechanics: Mechanics,
  requests: [Request],
  melody: [u8?],
  width: Width,
) -> Assignment {
  proved require melody.size == requests.size
  claim is_plan(mechanics.rail, requests, result)
  claim every note, request in requests {
    request.part is :accompaniment or result[note] is none or arm_at(melody, note) >= 0
  }

  notes = indexes_where(
    requests.size,
    note => requests[note].part is :accompaniment or melody[note] is not none,
  )
  wanted = notes.map(note => requests[note])
  found = beam.search(mechanics, wanted, width)
  spread(found, notes, requests.size)
}

// The joint search can lose a melody note, when its beam is full of plans that have no room for it.
// That note gets back the arm that it had in the melody's own plan. So does any melody note that's
// then in its way, and any accompanying note in the way is dropped.
fn restore_melody(notes: Timeline, melody: Arrangement, edit arms: Assignment) {
  spec rail = notes.mechanics.rail
  spec horizon = notes.mechanics.horizon
  proved require is_melody_plan(rail, notes.requests, melody), is_plan(rail, notes.requests, arms)
  proved require every note, request in notes.requests {
    request.part is :accompaniment or arms[note] is none or melody.arms[note] is not none
  }

  claim is_plan(rail, notes.requests, arms) and keeps_melody(notes.requests, horizon, melody, arms)

  // An undecided note is only known not to fit among the melody's own arms, so it keeps those
  // around it. Otherwise it could end up with nothing but the accompaniment in its way.
  var is_kept = List.filled(arms.size, false)
  for at, note in melody.undecided {
    invariant every done in 0..at {
      every other in 0..arms.size {
        if plans.is_near(notes.requests, horizon, melody.undecided[done], other) { is_kept[other] }
      }
    }

    (first, end) = notes.neighbors(note)
    is_kept[first..end].fill(true)
  }

  var waiting = indexes_where(arms.size, note => arms[note] is none or is_kept[note])
  loop {
    invariant is_plan(rail, notes.requests, arms)
    invariant every note, request in notes.requests {
      request.part is :accompaniment or arms[note] is none or melody.arms[note] is not none
    }

    invariant every note, arm in melody.arms {
      arm is none
        or waiting.has(note)
        or (arms[note] is not none
          and (arms[note] == arm or not is_pinned(notes.requests, horizon, melody, note)))
    }

    note = waiting.pop() else break
    arm = melody.arms[note] else continue
    if arms[note] != arm { give_arm(notes, note, arm, edit arms, edit waiting) }
  }
}

// Gives a note an arm, and drops the notes that are then in its way, adding them to `dropped`.
fn give_arm(notes: Timeline, note: Size, arm: u8, edit arms: Assignment, edit dropped: List<Size>) {
  spec rail = notes.mechanics.rail
  proved require is_plan(rail, notes.requests, arms),
    plans.can_reach(rail, notes.requests, note, arm)
  claim is_plan(rail, notes.requests, arms)
    and arms[note] == arm
    and (old dropped).is_prefix_of(dropped)
  claim every other in 0..arms.size {
    other == note
      or arms[other] == (old arms)[other]
      or (arms[other] is none and dropped.has(other))
  }

  requests = notes.requests
  arms[note] = arm
  strike = Strike { target: requests[note].target, arm }
  (first, end) = notes.neighbors(note)
  for other in first..end {
    other_arm = arms[other] else continue
    rival = Strike { target: requests[other].target, arm: other_arm }
    if other != note and notes.mechanics.clash(strike, rival) {
      arms[other] = none
      dropped.push(other)
    }
  }

  prove every other in 0..arms.size {
    other == note
      or not (clash(rail, requests, note, arm, other, arm_at(arms, other))
        or clash(rail, requests, other, arm_at(arms, other), note, arm))
  } by {
    plans.clashes_are_near(
      rail,
      notes.mechanics.horizon,
      requests,
      note,
      arm,
      other,
      arm_at(arms, other),
    )
  }
}

inline fn indexes_where(count: Size, test: fn(Size) -> Bool) -> List<Size> {
  claim is_ascending(result)
  claim every index in result { index < count and test(index) }
  claim every index in 0..count {
    if test(index) { result.has(index) }
  }

  var indexes = List<Size>()
  for index in 0..count {
    if test(index) { indexes.push(index) }
  }

  indexes
}

// Turns an assignment of some of the notes into one of them all.
fn spread(arms: Assignment, notes: [Size], count: Size) -> Assignment {
  proved require is_ascending(notes), arms.size == notes.size
  claim result.size == count and is_spread(arms, notes, result)

  var all: Assignment = List.filled(count, none)
  for at, note in notes { all[note] = arms[at] }

  all
}
