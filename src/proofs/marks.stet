// Why a marked note that had no room beside the leading notes never gets any.
part of draft

// The accompaniment that's struck is as written.
spec fn is_unmoved(notes: [Note], slots: [Slot]) -> Bool {
  slots.size == notes.size and every at, note in notes {
    note.part is :melody or not slots[at].is_struck() or slots[at].hit.pitch == note.pitch
  }
}

// Each marked note that isn't struck was undecided, or no choice of arms has room for it.
spec fn are_marks_decided(marimba: Machine, notes: [Note], slots: [Slot]) -> Bool {
  slots.size == notes.size and every at, note in notes {
    not note.is_marked or is_decided_at(marimba, note, slots[at], rivals(slots, at), note.pitch)
  }
}

// The marked notes have had their step, among notes that are all leading.
spec fn are_marks_fitted(marimba: Machine, notes: [Note], slots: [Slot]) -> Bool {
  is_unmoved(notes, slots)
    and have_had(marimba, notes, slots, :accompaniment, 1, [])
    and are_marks_decided(marimba, notes, slots)
}

// Each marked note is struck as written, or the leading notes alone rule that out. Unless it's
// undecided, they do so whatever is pinned.
spec fn are_marks_settled(marimba: Machine, notes: [Note], slots: [Slot]) -> Bool {
  slots.size == notes.size and every at, note in notes {
    if note.is_marked and not is_as_written(note, slots[at]) {
      is_ruled_out(marimba, note, leaders(notes, slots), note.pitch)
        and (slots[at].was_undecided
          or is_ruled_out(marimba, note, unpinned(leaders(notes, slots)), note.pitch))
    }
  }
}

pub proof fn leading_is_score(notes: [Note]) {
  spec leading = notes.filter(note => note.is_leading())

  require is_score(notes)

  claim is_score(leading)
  claim identical(
    leading.filter(note => note.part is :melody),
    notes.filter(note => note.part is :melody),
  )
}

proof fn spread_plays_same_melody(notes: [Note], places: [Size], settled: [Slot], slots: [Slot]) {
  spec leading = notes.filter(note => note.is_leading())

  require is_choice(notes, places, leading), settled.size == places.size
  require slots.size == notes.size, every at, place in places { slots[place] == settled[at] }
  require every at, note in notes {
    if note.is_leading() {
      places.get(notes[..at].count(earlier => earlier.is_leading())) == at
    }
  }

  claim every melody: List<Slot> {
    if plays_same_melody(leading, settled, melody) { plays_same_melody(notes, slots, melody) }
  }

  prove every at in 0..notes.size {
    place = notes[..at].count(earlier => earlier.is_leading())
    place <= leading.size
      and leading[..place].count(earlier => earlier.part is :melody)
        == notes[..at].count(earlier => earlier.part is :melody)
  }
}

proof fn spread_settles_marks(
  marimba: Machine,
  notes: [Note],
  places: [Size],
  leading: [Note],
  settled: [Slot],
  slots: [Slot],
) {
  require is_choice(notes, places, leading), every note in leading { note.is_leading() }
  require are_marks_fitted(marimba, leading, settled)
  require slots.size == notes.size, every at, place in places { slots[place] == settled[at] }
  require every at, note in notes { places.has(at) or not note.is_marked }
  claim are_marks_settled(marimba, notes, slots)

  prove every at, place in places {
    leaders(notes, slots)[place] == settled[at] or not settled[at].is_struck()
  }

  prove every at, place in places {
    if notes[place].is_marked and not is_as_written(notes[place], slots[place]) {
      is_ruled_out(marimba, notes[place], leaders(notes, slots), notes[place].pitch)
        and is_decided_at(
          marimba,
          notes[place],
          slots[place],
          leaders(notes, slots),
          notes[place].pitch,
        )
    }
  } by {
    rulings_last(marimba, leading[at], rivals(settled, at), leaders(notes, slots))
  }
}

// A note isn't struck at a pitch that some of the others rule out.
proof fn ruled_out_is_unstruck(
  marimba: Machine,
  notes: [Note],
  slots: [Slot],
  others: [Slot],
  at: Int,
) {
  require is_draft(marimba, notes, slots), 0 <= at < notes.size <= 1 << 48, covers(slots, others)
  require is_ruled_out(marimba, notes[at], others, notes[at].pitch)
  claim not is_as_written(notes[at], slots[at])

  // If it were, these slots would be a way to fit in a note that has no room.
  prove every rail in marimba.rails {
    if has_no_room(rail, others, notes[at].hit()) { not is_taken(slots, notes[at].hit()) }
  }
}

proof fn marks_last(marimba: Machine, notes: [Note], slots: [Slot], later: [Slot]) {
  require are_marks_settled(marimba, notes, slots), grows(slots, later)
  require is_draft(marimba, notes, later), notes.size <= 1 << 48
  claim are_marks_settled(marimba, notes, later)
  claim every at, note in notes {
    if note.is_marked {
      is_as_written(note, later[at]) == is_as_written(note, slots[at])
    }
  }

  (before, after) = (leaders(notes, slots), leaders(notes, later))

  prove every at, note in notes {
    if note.is_marked and not is_as_written(note, slots[at]) {
      is_ruled_out(marimba, note, after, note.pitch)
        and not is_as_written(note, later[at])
        and (later[at].was_undecided or is_ruled_out(marimba, note, unpinned(after), note.pitch))
    }
  } by {
    rulings_last(marimba, note, before, after)
    ruled_out_is_unstruck(marimba, notes, later, before, at)
  }
}

proof fn settled_marks_are_honored(marimba: Machine, notes: [Note], slots: [Slot]) {
  require are_marks_settled(marimba, notes, slots), is_draft(marimba, notes, slots)
  require notes.size <= 1 << 48
  claim honors_marks(marimba, notes, unpinned(slots))

  (others, freed) = (leaders(notes, slots), leaders(notes, unpinned(slots)))
  prove every at, slot in others { freed[at] == slot.unpinned() }
  prove every at, note in notes {
    if note.is_marked and not is_as_written(note, slots[at]) {
      has_no_arm(marimba, freed, note.hit())
    }
  } by {
    prove every rail in marimba.rails {
      if is_under(rail, note.hit()) and has_no_room(rail, others, note.hit()) {
        is_blocked(rail, freed, note.hit())
      }
    } by {
      no_room_is_blocked(rail, others, note.hit(), at)
    }
  }
}
