// Why a note that has no room never gets any, and how slots stand for a rail's requests and arms.
part of slots

pub proof fn no_room_lasts(rail: Rail, slots: [Slot], later: [Slot], hit: Hit) {
  require covers(later, slots), has_no_room(rail, slots, hit)
  claim has_no_room(rail, later, hit)
}

pub proof fn unpinned_is_covered(slots: [Slot], later: [Slot]) {
  require covers(later, slots)
  claim covers(unpinned(later), unpinned(slots))
}

// If an arm were free, the hit could go in the spare slot.
pub proof fn no_room_is_blocked(rail: Rail, slots: [Slot], hit: Hit, spare: Int) {
  require is_plan(rail, slots), is_under(rail, hit), has_no_room(rail, slots, hit)
  require 0 <= spare < slots.size <= 1 << 48, not slots[spare].is_struck()
  claim is_blocked(rail, slots, hit)

  prove every arm in 0..max_arms {
    if can_reach(rail, hit, arm) {
      any other in slots { clash(rail, hit, arm, other) }
    }
  } by {
    way = slots.with_item_at(spare, Slot { hit, status: :struck(u8(arm), false) })
    prove way[spare].is_struck() and is_taken(way, hit)
  }
}

// The requests and the arms say what the slots do, all of which are under this rail.
pub spec fn stand_for(rail: Rail, slots: [Slot], requests: [Request], arms: [u8?]) -> Bool {
  requests.size == slots.size and arms.size == slots.size and every note, slot in slots {
    is_under(rail, slot.hit)
      and requests[note].target == target_on(rail, slot.hit)
      and arms[note] == slot.arm()
      and slot.status is not :set_aside
  }
}

pub proof fn plans_agree(rail: Rail, slots: [Slot], requests: [Request], arms: [u8?]) {
  require stand_for(rail, slots, requests, arms)
  claim if is_plan(rail, slots) { assignment.is_plan(rail, requests, arms) }
  claim if assignment.is_plan(rail, requests, arms) and are_apart(slots) { is_plan(rail, slots) }
}

pub proof fn blocks_agree(rail: Rail, slots: [Slot], requests: [Request], arms: [u8?], note: Int) {
  require stand_for(rail, slots, requests, arms), 0 <= note < slots.size
  require assignment.is_blocked(rail, requests, arms, note)
  claim is_blocked(rail, slots, slots[note].hit)
}

// The arm that strikes a hit's bar on its tick.
spec fn arm_for(way: [Slot], hit: Hit) -> u8? {
  claim (result is not none) == is_taken(way, hit)
  claim if result is some(arm) {
    any slot in way { slot.arm() == arm and is_unison(slot.hit, hit) }
  }

  slot = way.first_where(slot => slot.is_struck() and is_unison(slot.hit, hit)) else return none
  slot.arm()
}

// The search found no room for a note, when only pinned notes had to keep their arms.
pub proof fn no_room_agrees(
  rail: Rail,
  slots: [Slot],
  requests: [Request],
  arms: [u8?],
  note: Int,
) {
  require stand_for(rail, slots, requests, arms),
    are_apart(slots),
    0 <= note < slots.size <= 1 << 48
  require every at, slot in slots { not requests[at].is_fixed or slot.is_pinned() }
  require assignment.has_no_room(rail, requests, arms, note)
  claim has_no_room(rail, slots, slots[note].hit)

  prove every way: List<Slot> {
    not (is_plan(rail, way) and covers(way, slots) and is_taken(way, slots[note].hit))
  } by {
    if is_plan(rail, way) and covers(way, slots) and is_taken(way, slots[note].hit) {
      picked = slots.map(slot => arm_for(way, slot.hit))
      way_is_plan(rail, slots, requests, arms, way, picked)
      prove every at, slot in slots {
        if slot.is_struck() {
          arm_at(picked, at) >= 0 and (not slot.is_pinned() or picked[at] == slot.arm())
        }
      }
    }
  }
}

proof fn way_is_plan(
  rail: Rail,
  slots: [Slot],
  requests: [Request],
  arms: [u8?],
  way: [Slot],
  picked: [u8?],
) {
  require stand_for(rail, slots, requests, arms), are_apart(slots), is_plan(rail, way)
  require picked.size == slots.size,
    every at, slot in slots { picked[at] == arm_for(way, slot.hit) }
  claim assignment.is_plan(rail, requests, picked)
}

// The search gave up on a note, and the notes in its way were pinned.
pub proof fn pins_leave_no_room(
  rail: Rail,
  horizon: Int,
  slots: [Slot],
  requests: [Request],
  arms: [u8?],
  note: Int,
) {
  require stand_for(rail, slots, requests, arms), are_apart(slots), 0 <= note < slots.size
  require rules.is_horizon(rail, horizon), assignment.is_plan(rail, requests, arms)
  require assignment.is_blocked(rail, requests, arms, note)
  require every other, slot in slots {
    if slot.is_struck() and assignment.is_near(requests, horizon, note, other) { slot.is_pinned() }
  }

  spec hit = slots[note].hit
  claim has_no_room(rail, slots, hit)

  prove every arm in 0..max_arms {
    if can_reach(rail, hit, arm) {
      any other in slots {
        other.is_pinned() and not is_unison(other.hit, hit) and clash(rail, hit, arm, other)
      }
    }
  } by {
    prove assignment.has_clash(rail, requests, arms, note, arm)
  }
}
