// Where each note of a score stands while it's planned, and the terms for claims about that. A slot
// has a pitch, so the terms can speak of any rail, and of a note at an octave that it didn't take.
//
// The searches see just one rail's positions, and their claims use the like terms of
// src/assignment.stet. src/proofs/slots.stet shows that the two agree.
part proofs/slots

import ./assignment { Request, arm_at }
import ./machine { Machine }
import ./mechanics { Strike, Target }
import ./rail { Rail, max_arms }
import ./rules
import ./score { Hit }

pub type Status =
  | waiting
  | set_aside                         // The searches aren't shown it.
  | struck(arm: u8, is_pinned: Bool)  // A pinned note has to keep its arm.

// The hit has the pitch that's struck, or else the one that's being tried. A note was undecided if
// the search gave up on it as a melody note at any pitch, or as a marked note at its written one.
// That stays on record, even once a later turn has struck it.
pub data Slot { hit: Hit, status: Status = :waiting, was_undecided: Bool = false }

pub fn Slot.is_struck(self) -> Bool { @status is :struck(_, _) }
pub fn Slot.is_pinned(self) -> Bool { @status is :struck(_, true) }

pub fn Slot.arm(self) -> u8? {
  if @status is :struck(arm, _) { arm } else { none }
}

pub spec fn is_under(rail: Rail, hit: Hit) -> Bool { rail.bar_for(hit.pitch) is not none }

pub spec fn has_bar(marimba: Machine, hit: Hit) -> Bool {
  any rail in marimba.rails { is_under(rail, hit) }
}

pub spec fn target_on(rail: Rail, hit: Hit) -> Target {
  Target { tick: hit.tick, position: i32(rail.bar_for(hit.pitch) else 0) }
}

pub spec fn is_unison(a: Hit, b: Hit) -> Bool { a.tick == b.tick and a.pitch == b.pitch }

// The arm can get to the hit's bar.
pub spec fn can_reach(rail: Rail, hit: Hit, arm: Int) -> Bool {
  0 <= arm < max_arms and rules.is_in_range(rail, Strike { target: target_on(rail, hit), arm })
}

// One arm's strike of a hit clashes with a note that's struck on this rail.
pub spec fn clash(rail: Rail, hit: Hit, arm: Size, other: Slot) -> Bool {
  other.status is :struck(other_arm, _)
    and is_under(rail, other.hit)
    and not rules.can_make_both(
      rail,
      Strike { target: target_on(rail, hit), arm },
      Strike { target: target_on(rail, other.hit), arm: other_arm },
    )
}

// Each note that's struck on this rail is in its arm's range, clashes with no other, and has its
// bar to itself on its tick.
pub spec fn is_plan(rail: Rail, slots: [Slot]) -> Bool {
  every i, slot in slots {
    if slot.status is :struck(arm, _) and is_under(rail, slot.hit) {
      can_reach(rail, slot.hit, arm) and every j, other in slots {
        if i != j and other.is_struck() {
          not is_unison(slot.hit, other.hit) and not clash(rail, slot.hit, arm, other)
        }
      }
    }
  }
}

// Some note is struck on the hit's tick and bar.
pub spec fn is_taken(slots: [Slot], hit: Hit) -> Bool {
  any slot in slots { slot.is_struck() and is_unison(slot.hit, hit) }
}

// Each arm that can get to the hit's bar would clash with a note that's struck.
pub spec fn is_blocked(rail: Rail, slots: [Slot], hit: Hit) -> Bool {
  every arm in 0..max_arms {
    if can_reach(rail, hit, arm) {
      any other in slots { clash(rail, hit, arm, other) }
    }
  }
}

// The same note is struck, and by the same arm if it's pinned.
pub spec fn Slot.is_kept_as(self, later: Slot) -> Bool {
  later.is_struck() and later.hit == @hit and (not @is_pinned() or later.status == @status)
}

// Each note that's struck is kept, in any place in the list.
pub spec fn covers(later: [Slot], slots: [Slot]) -> Bool {
  every slot in slots {
    if slot.is_struck() {
      any other in later { slot.is_kept_as(other) }
    }
  }
}

// No choice of arms has room for the hit beside the notes that are struck.
pub spec fn has_no_room(rail: Rail, slots: [Slot], hit: Hit) -> Bool {
  opaque

  every way: List<Slot> {
    not (is_plan(rail, way) and covers(way, slots) and is_taken(way, hit))
  }
}

// No arm is free for the hit.
pub spec fn has_no_arm(marimba: Machine, slots: [Slot], hit: Hit) -> Bool {
  is_taken(slots, hit) or every rail in marimba.rails {
    if is_under(rail, hit) { is_blocked(rail, slots, hit) }
  }
}

// No choice of arms has room for the hit, or another note has its bar.
pub spec fn cannot_fit(marimba: Machine, slots: [Slot], hit: Hit) -> Bool {
  is_taken(slots, hit) or every rail in marimba.rails {
    if is_under(rail, hit) { has_no_room(rail, slots, hit) }
  }
}

// No two notes want one bar on one tick, unless one is set aside.
pub spec fn are_apart(slots: [Slot]) -> Bool {
  every i, a in slots {
    every j, b in slots {
      i == j or a.status is :set_aside or b.status is :set_aside or not is_unison(a.hit, b.hit)
    }
  }
}

// The same note with only its hit and any arm, so that it's free to change arms.
pub spec fn Slot.unpinned(self) -> Slot {
  Slot {
    hit: @hit,
    status: if @status is :struck(arm, _) { :struck(arm, false) } else { :waiting },
  }
}

pub spec fn unpinned(slots: [Slot]) -> List<Slot> { slots.map(slot => slot.unpinned()) }

// The slots, with only those struck that can be blamed for not striking one note. The accompaniment
// is no excuse for a melody note.
pub spec fn rivals(slots: [Slot], note: Int) -> List<Slot> {
  range_list(0, slots.size).map(other => {
    slot = slots[other]
    is_excuse = slot.hit.part is :melody or slots.get(note)?.hit.part != :melody
    if other != note and is_excuse { slot } else { Slot { hit: slot.hit } }
  })
}
