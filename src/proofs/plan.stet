// Why what's true of the slots is true of the entries that are made from them.
part of plan

// An outcome says what the slot does, of a note on this rail.
spec fn tells_on(rail: Rail, index: Int, slot: Slot, outcome: Outcome) -> Bool {
  match outcome {
    :struck(on, arm, struck) => on == index and slot.arm() == arm and struck == slot.hit.pitch
    :no_bar | :bar_taken => false
    :out_of_range(on) => on == index
      and slot.status is :waiting
      and every arm in 0..max_arms { not slots.can_reach(rail, slot.hit, arm) }
    :blocked(on, obstacle) | :undecided(on, obstacle) => on == index
      and slot.status is :waiting
      and (outcome is :undecided(_, _)) == slot.is_undecided
      and (slot.hit.part is :accompaniment or obstacle.note.part is :melody)
  }
}

spec fn tells(marimba: Machine, slot: Slot, outcome: Outcome) -> Bool {
  match outcome {
    :bar_taken => slot.status is :set_aside
    :no_bar => slot.status is :waiting and not slots.has_bar(marimba, slot.hit)
    :struck(on, _, _) | :out_of_range(on) | :blocked(on, _) | :undecided(on, _) =>
      marimba.rails.get(on) is some(rail)
        and is_under(rail, slot.hit)
        and tells_on(rail, on, slot, outcome)
  }
}

spec fn are_told(marimba: Machine, notes: [Note], planned: [Slot], entries: [Entry]) -> Bool {
  entries.size == notes.size and planned.size == notes.size and every at, entry in entries {
    identical(entry.note, notes[at]) and tells(marimba, planned[at], entry.outcome)
  }
}

proof fn rail_has_excuse(
  rail: Rail,
  planned: [Slot],
  notes: [Size],
  chosen: [Slot],
  requests: [Request],
  arms: [u8?],
  at: Int,
) {
  require passes.are_notes_on(rail, planned, notes), chosen.size == notes.size, 0 <= at < notes.size
  require slots.stand_for(rail, chosen, requests, arms), is_plan(rail, requests, arms)
  require every i, note in notes {
    chosen[i] == planned[note] and requests[i].part == chosen[i].hit.part
  }

  require slots.is_blocked(rail, slots.rivals(unpinned(planned), notes[at]), chosen[at].hit)

  spec rivals = arms
  claim plans.is_blocked(rail, requests, rivals, at)

  others = slots.rivals(unpinned(planned), notes[at])
  prove every note, other in others {
    if other.is_struck() and is_under(rail, other.hit) { notes.has(note) }
  }

  prove every arm in 0..max_arms {
    if plans.can_reach(rail, requests, at, arm) { plans.has_clash(rail, requests, rivals, at, arm) }
  } by {
    prove every i, note in notes {
      if slots.clash(rail, chosen[at].hit, arm, others[note]) {
        i != at and plans.clash(rail, requests, at, arm, i, arm_at(rivals, i))
      }
    }
  }
}

proof fn entries_are_true(
  marimba: Machine,
  notes: [Note],
  leeway: Leeway,
  planned: [Slot],
  entries: [Entry],
) {
  require is_score(notes), draft.is_finished(marimba, notes, leeway, planned)
  require are_told(marimba, notes, planned, entries)
  claim slots_of(entries) == unpinned(planned)
  claim every at in 0..notes.size { is_true(marimba, entries, at) }

  prove every at, entry in entries {
    entry.slot() == planned[at].unpinned()
      and entry.hit() == planned[at].hit
      and entry.is_struck() == planned[at].is_struck()
  }
}

proof fn entries_can_be_played(marimba: Machine, notes: [Note], planned: [Slot], entries: [Entry]) {
  require is_score(notes), draft.is_draft(marimba, notes, planned)
  require are_told(marimba, notes, planned, entries)
  claim can_be_played(marimba, entries)
  claim every j in 0..entries.size {
    every i in 0..j {
      not (entries[i].is_struck()
        and entries[j].is_struck()
        and slots.is_unison(entries[i].hit(), entries[j].hit()))
    }
  }

  prove every at, entry in entries {
    if entry.is_struck() { planned[at].is_struck() and entry.hit() == planned[at].hit }
  }

  prove every index, rail in marimba.rails { never_clash(rail, index, entries) }
}

proof fn melody_place_is_right(notes: [Note], at: Int) {
  spec melody = notes.filter(note => note.part is :melody)
  spec place = notes[..at].count(note => note.part is :melody)

  require 0 <= at < notes.size, notes[at].part is :melody

  claim place < melody.size and identical(melody[place], notes[at])
  claim identical(melody.filter(note => note.part is :melody), melody)
  claim melody[..place].count(note => note.part is :melody) == place
}
