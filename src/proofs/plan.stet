// Why what's true of the slots is true of the entries that are made from them.
part of plan

proof fn entries_are_true(
  marimba: Machine,
  notes: [Note],
  leeway: Leeway,
  planned: [Slot],
  entries: [Entry],
) {
  require is_score(notes), draft.is_finished(marimba, notes, leeway, planned)
  require are_told(marimba, notes, planned, entries)
  claim slots_of(entries) == unpinned(planned)
  claim every at in 0..notes.size { is_true(marimba, entries, at) }

  prove every at, entry in entries {
    entry.slot() == planned[at].unpinned()
      and entry.hit() == planned[at].hit
      and entry.is_struck() == planned[at].is_struck()
  }
}

proof fn entries_can_be_played(marimba: Machine, notes: [Note], planned: [Slot], entries: [Entry]) {
  require is_score(notes), draft.is_draft(marimba, notes, planned)
  require are_told(marimba, notes, planned, entries)
  claim can_be_played(marimba, entries)
  claim every j in 0..entries.size {
    every i in 0..j {
      not (entries[i].is_struck()
        and entries[j].is_struck()
        and slots.is_unison(entries[i].hit(), entries[j].hit()))
    }
  }

  prove every at, entry in entries {
    if entry.is_struck() { planned[at].is_struck() and entry.hit() == planned[at].hit }
  }

  prove every index, rail in marimba.rails { never_clash(rail, index, entries) }
}

proof fn melody_place_is_right(notes: [Note], at: Int) {
  spec melody = notes.filter(note => note.part is :melody)
  spec place = notes[..at].count(note => note.part is :melody)

  require 0 <= at < notes.size, notes[at].part is :melody

  claim place < melody.size and identical(melody[place], notes[at])
  claim identical(melody.filter(note => note.part is :melody), melody)
  claim melody[..place].count(note => note.part is :melody) == place
}

proof fn leading_place_is_right(notes: [Note], at: Int) {
  spec leading = notes.filter(note => note.is_leading())
  spec place = notes[..at].count(note => note.is_leading())

  require 0 <= at < notes.size, notes[at].is_leading()

  claim place < leading.size and identical(leading[place], notes[at])
  claim identical(leading.filter(note => note.is_leading()), leading)
  claim leading[..place].count(note => note.is_leading()) == place
}
