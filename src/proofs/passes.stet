// Why what a pass does on each rail is true of all the notes.
part of passes

// These are slots that a rail can be given.
spec fn are_given(rail: Rail, slots: [Slot]) -> Bool {
  is_plan(rail, slots)
    and are_apart(slots)
    and every slot in slots { is_under(rail, slot.hit) and slot.status is not :set_aside }
}

// The rail can be given these slots next. No note has been dropped or has changed its pitch, and a
// pinned or undecided one still is.
spec fn adds_to(rail: Rail, slots: [Slot], later: [Slot]) -> Bool {
  are_given(rail, later) and later.size == slots.size and every note, slot in slots {
    later[note].hit == slot.hit
      and (not slot.is_struck() or slot.is_kept_as(later[note]))
      and (not slot.was_undecided or later[note].was_undecided)
  }
}

// No waiting note has room while the pinned ones keep their arms.
spec fn is_full(rail: Rail, slots: [Slot]) -> Bool {
  every slot in slots { slot.is_struck() or has_no_room(rail, slots, slot.hit) }
}

spec fn is_result(rail: Rail, pass: Pass, slots: [Slot], planned: [Slot]) -> Bool {
  planned.size == slots.size
    and (every note, slot in slots { pass.may_change(slot, planned[note]) })
    and pass.is_done(rail, planned)
}

spec fn is_share(rail: Rail, pass: Pass, slots: [Slot], share: Share) -> Bool {
  are_notes_on(rail, slots, share.notes)
    and share.planned.size == share.notes.size
    and (every at, note in share.notes { pass.may_change(slots[note], share.planned[at]) })
    and pass.is_done(rail, share.planned)
}

proof fn arranged_has_no_room(
  mechanics: Mechanics,
  planned: [Slot],
  requests: [Request],
  found: Arrangement,
) {
  spec rail = mechanics.rail

  require arrange.is_arranged(mechanics, requests, found), planned.size <= 1 << 48
  require stand_for(rail, planned, requests, found.arms), are_apart(planned)
  require every note, slot in planned {
    slot.is_pinned()
      or (not requests[note].is_fixed and not (slot.is_struck() and found.is_pinned[note]))
  }

  claim is_plan(rail, planned) and is_full(rail, planned)

  prove every note, slot in planned {
    if not slot.is_struck() { has_no_room(rail, planned, slot.hit) }
  } by {
    if found.undecided.has(note) {
      pins_leave_no_room(rail, mechanics.horizon, planned, requests, found.arms, note)
    } else {
      no_room_agrees(rail, planned, requests, found.arms, note)
    }
  }
}

// The first `count` rails' slots have been put back, and no others have changed.
spec fn is_merged(before: [Slot], shares: [Share], count: Int, slots: [Slot]) -> Bool {
  slots.size == before.size
    and count <= shares.size
    and (every index in 0..count {
      every at, note in shares[index].notes {
        note < slots.size and shares[index].planned.get(at) == slots[note]
      }
    })
    and every note, slot in slots {
      slot == before[note] or any index in 0..count { shares[index].notes.has(note) }
    }
}

spec fn are_shares(marimba: Machine, pass: Pass, before: [Slot], shares: [Share]) -> Bool {
  shares.size == marimba.rails.size
    and every index, rail in marimba.rails { is_share(rail, pass, before, shares[index]) }
}

proof fn merge_goes_on(
  marimba: Machine,
  pass: Pass,
  before: [Slot],
  shares: [Share],
  index: Int,
  slots: [Slot],
  next: [Slot],
) {
  require marimba.has_separate_rails(), are_shares(marimba, pass, before, shares)
  require 0 <= index < shares.size, is_merged(before, shares, index, slots)
  require next.size == slots.size
  require every at, note in shares[index].notes { next[note] == shares[index].planned[at] }
  require every note in 0..next.size { shares[index].notes.has(note) or next[note] == slots[note] }
  claim is_merged(before, shares, index + 1, next)
}

proof fn merged_is_done(
  marimba: Machine,
  pass: Pass,
  before: [Slot],
  shares: [Share],
  slots: [Slot],
) {
  require are_apart(before), are_shares(marimba, pass, before, shares)
  require is_merged(before, shares, shares.size, slots)
  claim every note, slot in slots {
    pass.may_change(before[note], slot) and (slot == before[note] or has_bar(marimba, slot.hit))
  }

  claim every rail in marimba.rails { pass.is_done(rail, slots) }

  prove every note, slot in slots { pass.may_change(before[note], slot) }
  prove every index, rail in marimba.rails { pass.is_done(rail, slots) } by {
    choice_is_done(rail, pass, slots, shares[index].notes, shares[index].planned)
  }
}

proof fn choice_is_done(rail: Rail, pass: Pass, slots: [Slot], notes: [Size], chosen: [Slot]) {
  require are_notes_on(rail, slots, notes), chosen.size == notes.size, are_apart(slots)
  require every at, note in notes { chosen[at] == slots[note] }
  require pass.is_done(rail, chosen)
  claim pass.is_done(rail, slots)

  unpinned_is_covered(chosen, slots)
  prove every slot in chosen {
    if pass.has_excuse(rail, chosen, slot) { pass.has_excuse(rail, slots, slot) }
  } by {
    if has_no_room(rail, chosen, slot.hit) { no_room_lasts(rail, chosen, slots, slot.hit) }
  }
}
