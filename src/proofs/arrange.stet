// Why what's true of a plan for some of the notes is true among them all.
part of arrange

// `chosen` has the requests that `notes` picks out, in order.
spec fn is_choice(requests: [Request], notes: [Size], chosen: [Request]) -> Bool {
  is_ascending(notes)
    and chosen.size == notes.size
    and every at, note in notes { note < requests.size and chosen[at] == requests[note] }
}

spec fn is_ascending(notes: [Size]) -> Bool {
  every j in 0..notes.size {
    every i in 0..j { notes[i] < notes[j] }
  }
}

spec fn is_spread(arms: [u8?], notes: [Size], all: [u8?]) -> Bool {
  arms.size == notes.size
    and (every at, note in notes { note < all.size and all[note] == arms[at] })
    and every note, arm in all { arm is none or notes.has(note) }
}

proof fn spread_is_plan(
  rail: Rail,
  requests: [Request],
  notes: [Size],
  chosen: [Request],
  arms: [u8?],
  all: [u8?],
) {
  require is_choice(requests, notes, chosen), is_spread(arms, notes, all), all.size == requests.size
  require is_plan(rail, chosen, arms)
  claim is_plan(rail, requests, all)
}

proof fn spread_is_blocked(
  rail: Rail,
  requests: [Request],
  notes: [Size],
  chosen: [Request],
  arms: [u8?],
  all: [u8?],
  at: Int,
) {
  require is_choice(requests, notes, chosen), is_spread(arms, notes, all), 0 <= at < notes.size
  require is_blocked(rail, chosen, arms, at)
  claim is_blocked(rail, requests, all, notes[at])
}

proof fn spread_has_no_room(
  rail: Rail,
  requests: [Request],
  notes: [Size],
  chosen: [Request],
  arms: [u8?],
  all: [u8?],
  at: Int,
) {
  require is_choice(requests, notes, chosen),
    is_spread(arms, notes, all),
    0 <= at < notes.size <= 1 << 48
  require has_no_room(rail, chosen, :melody, arms, at)
  claim has_no_room(rail, requests, :melody, all, notes[at])

  prove every way: List<u8?> {
    not plans.has_room(rail, requests, :melody, all, notes[at], way)
  } by {
    if plans.has_room(rail, requests, :melody, all, notes[at], way) {
      picked = notes.map(note => way.get(note) else none)
      prove every i in 0..notes.size {
        arm_at(picked, i) == arm_at(way, notes[i]) and arm_at(arms, i) == arm_at(all, notes[i])
      }

      prove every i in 0..notes.size {
        every j in 0..notes.size {
          i == j or not clash(rail, chosen, i, arm_at(picked, i), j, arm_at(picked, j))
        }
      } by {
        prove i == j
          or not clash(
            rail,
            requests,
            notes[i],
            arm_at(way, notes[i]),
            notes[j],
            arm_at(way, notes[j]),
          )
      }

      prove plans.has_room(rail, chosen, :melody, arms, at, picked)
    }
  }
}

// The melody's own plan has only melody notes, and a reason for each one that it omits.
spec fn is_melody_plan(rail: Rail, requests: [Request], melody: Arrangement) -> Bool {
  is_plan(rail, requests, melody.arms)
    and (every note in melody.undecided { note < requests.size })
    and every note, request in requests {
      if request.part is :accompaniment {
        melody.arms[note] is none
      } else {
        melody.arms[note] is not none
          or (is_blocked(rail, requests, melody.arms, note)
            and (melody.undecided.has(note)
              or has_no_room(rail, requests, :melody, melody.arms, note)))
      }
    }
}

// The same melody notes are played, and those near an undecided one have the same arms.
spec fn keeps_melody(requests: [Request], horizon: Int, melody: Arrangement, arms: [u8?]) -> Bool {
  (every note, request in requests {
    request.part is :accompaniment or (arm_at(arms, note) < 0) == (arm_at(melody.arms, note) < 0)
  })
    and every note in 0..requests.size {
      if is_pinned(requests, horizon, melody, note) {
        arm_at(arms, note) == arm_at(melody.arms, note)
      }
    }
}

spec fn is_pinned(requests: [Request], horizon: Int, melody: Arrangement, note: Int) -> Bool {
  arm_at(melody.arms, note) >= 0
    and any undecided in melody.undecided { plans.is_near(requests, horizon, undecided, note) }
}

proof fn melody_keeps_its_reasons(
  rail: Rail,
  horizon: Int,
  requests: [Request],
  melody: Arrangement,
  arms: [u8?],
  note: Int,
) {
  require rules.is_horizon(rail, horizon),
    is_melody_plan(rail, requests, melody),
    is_plan(rail, requests, arms)
  require keeps_melody(requests, horizon, melody, arms), 0 <= note < requests.size <= 1 << 48
  require requests[note].part is :melody, arms[note] is none

  spec alone = melody_of(requests, arms)
  claim is_blocked(rail, requests, alone, note)
  claim melody.undecided.has(note) or has_no_room(rail, requests, :melody, alone, note)

  if melody.undecided.has(note) {
    prove every arm in 0..max_arms {
      every other in 0..requests.size {
        if other != note
            and plans.can_reach(rail, requests, note, arm)
            and clash(rail, requests, note, arm, other, arm_at(melody.arms, other)) {
          arm_at(alone, other) == arm_at(melody.arms, other)
        }
      }
    } by {
      plans.clashes_are_near(rail, horizon, requests, note, arm, other, arm_at(melody.arms, other))
    }
  } else {
    plans.no_room_lasts(rail, requests, :melody, melody.arms, alone, note)
    plans.no_room_is_blocked(rail, requests, :melody, alone, note)
  }
}
