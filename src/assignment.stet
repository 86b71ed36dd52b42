// A plan as the searches see it: one rail's requests, and an arm or none for each. A note is its
// index, and has a position but no pitch.
//
// src/slots.stet has the same terms for a whole score, where notes move between pitches and rails,
// and those are the ones that the main claims use. To tell the two apart, other modules always
// write `assignment.` before this one's `is_plan`, `clash`, `can_reach`, `is_blocked` and
// `has_no_room`.
import ./mechanics { Strike, Target }
import ./rail { Rail, max_arms }
import ./rules

// The beam would rather omit any number of notes of low priority than one of high.
pub type Priority = high | low

// All that the searches are told about a note. They know nothing of parts or marks.
pub data Request {
  target: Target,
  priority: Priority = :high,
  is_fixed: Bool = false,  // The repair search neither adds it nor hands it to another arm.
}

// For each request, the arm that strikes it, or none if it's omitted.
pub type Assignment = List<u8?>

// A note's arm, or -1 if it has none.
pub spec fn arm_at(arms: [u8?], note: Int) -> Int {
  if arms.get(note) is some(some(arm)) { arm } else { -1 }
}

// Each note that has an arm is in that arm's range, and no two of them clash.
pub spec fn is_plan(rail: Rail, requests: [Request], arms: [u8?]) -> Bool {
  arms.size == requests.size
    and (every note in 0..arms.size {
      arm_at(arms, note) < 0 or can_reach(rail, requests, note, arm_at(arms, note))
    })
    and every i in 0..arms.size {
      every j in 0..arms.size {
        i == j or not clash(rail, requests, i, arm_at(arms, i), j, arm_at(arms, j))
      }
    }
}

pub spec fn is_near(requests: [Request], horizon: Int, note: Int, other: Int) -> Bool {
  other != note
    and requests.get(note) is some(a)
    and requests.get(other) is some(b)
    and (Int(a.target.tick) - b.target.tick).abs() <= horizon
}

pub spec fn can_reach(rail: Rail, requests: [Request], note: Int, arm: Int) -> Bool {
  0 <= arm < max_arms
    and requests.get(note) is some(request)
    and rules.is_in_range(rail, Strike { target: request.target, arm })
}

// One arm's strike of a note clashes with an arm's strike of another.
pub spec fn clash(
  rail: Rail,
  requests: [Request],
  note: Int,
  arm: Int,
  other: Int,
  other_arm: Int,
) -> Bool {
  0 <= arm < max_arms
    and 0 <= other_arm < max_arms
    and requests.get(note) is some(a)
    and requests.get(other) is some(b)
    and not rules.can_make_both(
      rail,
      Strike { target: a.target, arm },
      Strike { target: b.target, arm: other_arm },
    )
}

pub proof fn clashes_are_near(
  rail: Rail,
  horizon: Int,
  requests: [Request],
  note: Int,
  arm: Int,
  other: Int,
  other_arm: Int,
) {
  require rules.is_horizon(rail, horizon)
  claim clash(rail, requests, note, arm, other, other_arm)
    == clash(rail, requests, other, other_arm, note, arm)
  claim if note != other
      and can_reach(rail, requests, note, arm)
      and can_reach(rail, requests, other, other_arm)
      and clash(rail, requests, note, arm, other, other_arm) {
    is_near(requests, horizon, note, other)
  }
}

// If this arm struck a note, it would clash with another that's played.
pub spec fn has_clash(rail: Rail, requests: [Request], arms: [u8?], note: Int, arm: Int) -> Bool {
  any other in 0..requests.size {
    other != note and clash(rail, requests, note, arm, other, arm_at(arms, other))
  }
}

// That's so of every arm that can get to the note's bar.
pub spec fn is_blocked(rail: Rail, requests: [Request], arms: [u8?], note: Int) -> Bool {
  every arm in 0..max_arms {
    if can_reach(rail, requests, note, arm) { has_clash(rail, requests, arms, note, arm) }
  }
}

pub spec fn is_in_order(requests: [Request]) -> Bool {
  every j in 0..requests.size {
    every i in 0..j { requests[i].target.tick <= requests[j].target.tick }
  }
}

// No note is dropped, and no fixed one is added or changes arms.
pub spec fn grows(requests: [Request], arms: [u8?], next: [u8?]) -> Bool {
  every note, request in requests {
    if request.is_fixed {
      arm_at(next, note) == arm_at(arms, note)
    } else {
      arm_at(arms, note) < 0 or arm_at(next, note) >= 0
    }
  }
}

// Another plan has this note along with those that are played, and the fixed ones keep their arms.
pub spec fn has_room(
  rail: Rail,
  requests: [Request],
  arms: [u8?],
  note: Int,
  other_plan: [u8?],
) -> Bool {
  is_plan(rail, requests, other_plan)
    and arm_at(other_plan, note) >= 0
    and every other, request in requests {
      if arm_at(arms, other) >= 0 {
        arm_at(other_plan, other) >= 0
          and (not request.is_fixed or arm_at(other_plan, other) == arm_at(arms, other))
      }
    }
}

pub spec fn has_no_room(rail: Rail, requests: [Request], arms: [u8?], note: Int) -> Bool {
  opaque

  every other_plan: List<u8?> { not has_room(rail, requests, arms, note, other_plan) }
}

pub proof fn no_room_lasts(rail: Rail, requests: [Request], arms: [u8?], next: [u8?], note: Int) {
  require grows(requests, arms, next), has_no_room(rail, requests, arms, note)
  claim has_no_room(rail, requests, next, note)
}

pub proof fn no_room_is_blocked(rail: Rail, requests: [Request], arms: [u8?], note: Int) {
  require is_plan(rail, requests, arms),
    0 <= note < requests.size <= 1 << 48,
    arm_at(arms, note) < 0
  require has_no_room(rail, requests, arms, note)
  claim is_blocked(rail, requests, arms, note)

  prove every arm in 0..max_arms {
    if can_reach(rail, requests, note, arm) { has_clash(rail, requests, arms, note, arm) }
  } by {
    tried = arms.with_item_at(note, some(u8(arm)))
    prove not has_room(rail, requests, arms, note, tried)
  }
}

// A note stays blocked while the played ones keep their arms.
pub proof fn blocks_last(rail: Rail, requests: [Request], arms: [u8?], next: [u8?]) {
  require every note in 0..requests.size {
    arm_at(arms, note) < 0 or arm_at(next, note) == arm_at(arms, note)
  }

  claim every note in 0..requests.size {
    if is_blocked(rail, requests, arms, note) { is_blocked(rail, requests, next, note) }
  }
}
