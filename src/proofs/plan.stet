// Why what's true of each rail's notes is true of the entries for the whole score.
part of plan

spec fn has_notes(entries: [Entry], notes: [Note]) -> Bool {
  entries.size == notes.size and every at, note in notes { identical(entries[at].note, note) }
}

// A note's place among those of its rail.
spec fn place_on(rail: Rail, notes: [Note], at: Int) -> Int {
  require 0 <= at <= notes.size

  notes[..at].count(note => is_under(rail, note))
}

proof fn place_is_right(rail: Rail, notes: [Note], entries: [Entry], at: Int) {
  require has_notes(entries, notes), 0 <= at < notes.size, is_under(rail, notes[at])
  claim requests_on(rail, notes).get(place_on(rail, notes, at)) == request_for(rail, notes[at])
  claim outcomes_on(rail, entries).get(place_on(rail, notes, at)) == entries[at].outcome
  claim requests_on(rail, notes)[..place_on(rail, notes, at)] == requests_on(rail, notes[..at])

  prove every count in 0..=notes.size {
    outcomes_on(rail, entries[..count]).size == place_on(rail, notes, count)
  }

  prove requests_on(rail, notes)
    == requests_on(rail, notes[..at])
      + [request_for(rail, notes[at])]
      + requests_on(rail, notes[at + 1..])
}

// It makes no difference whether the melody is picked out before a rail's notes are, or after.
proof fn melody_requests(rail: Rail, notes: [Note]) {
  claim requests_on(rail, notes).filter(request => request.part is :melody)
    == requests_on(rail, notes.filter(note => note.part is :melody))

  if notes.size > 0 { melody_requests(rail, notes[..notes.size - 1]) }
}

proof fn melody_place_is_right(notes: [Note], at: Int) {
  spec melody = notes.filter(note => note.part is :melody)
  spec place = notes[..at].count(note => note.part is :melody)

  require 0 <= at < notes.size, notes[at].part is :melody

  claim place < melody.size and identical(melody[place], notes[at])
  claim identical(melody[..place], notes[..at].filter(note => note.part is :melody))
}

// With the accompaniment gone, a rail has the same melody, and a note has the same place in it.
proof fn melody_has_same_requests(rail: Rail, notes: [Note], at: Int) {
  spec melody = notes.filter(note => note.part is :melody)
  spec place = notes[..at].count(note => note.part is :melody)

  require 0 <= at < notes.size, notes[at].part is :melody

  claim requests_on(rail, notes).filter(request => request.part is :melody)
    == requests_on(rail, melody).filter(request => request.part is :melody)
  claim place < melody.size
    and requests_on(rail, notes[..at]).count(request => request.part is :melody)
      == requests_on(rail, melody[..place]).count(request => request.part is :melody)

  melody_place_is_right(notes, at)
  melody_requests(rail, notes)
  prove every request in requests_on(rail, melody[..place]) { request.part is :melody }
}

proof fn places_ascend(rail: Rail, notes: [Note], i: Int, j: Int) {
  require 0 <= i < j <= notes.size, is_under(rail, notes[i])
  claim place_on(rail, notes, i) < place_on(rail, notes, j)
}

proof fn rail_plans_can_be_played(marimba: Machine, notes: [Note], entries: [Entry]) {
  require has_notes(entries, notes)
  require every entry in entries {
    entry.outcome is :no_bar or any rail in marimba.rails { is_under(rail, entry.note) }
  }

  require every index, rail in marimba.rails {
    is_rail_plan(rail, index, requests_on(rail, notes), outcomes_on(rail, entries))
  }

  claim can_be_played(marimba, entries)
  claim every entry in entries {
    if entry.outcome is :no_bar {
      every rail in marimba.rails { not is_under(rail, entry.note) }
    }
  }

  prove every at, entry in entries {
    every index, rail in marimba.rails {
      if is_under(rail, entry.note) { is_in_range_on(rail, index, entry) }
    }
  } by {
    entry_is_in_range(rail, index, notes, entries, at)
  }

  prove every index, rail in marimba.rails { never_clash(rail, index, entries) } by {
    entries_never_clash(rail, index, notes, entries)
  }
}

spec fn is_in_range_on(rail: Rail, index: Int, entry: Entry) -> Bool {
  entry.outcome is not :no_bar
    and if entry.outcome is :struck(on, _, _) {
      on == index
        and entry.strike_on(rail, index) is some(strike)
        and rules.is_in_range(rail, strike)
    }
}

proof fn entry_is_in_range(rail: Rail, index: Int, notes: [Note], entries: [Entry], at: Int) {
  spec requests = requests_on(rail, notes)
  spec outcomes = outcomes_on(rail, entries)

  require has_notes(entries, notes),
    0 <= at < notes.size,
    is_under(rail, notes[at]),
    is_rail_plan(rail, index, requests, outcomes)

  claim is_in_range_on(rail, index, entries[at])

  place_is_right(rail, notes, entries, at)
}

proof fn entries_never_clash(rail: Rail, index: Int, notes: [Note], entries: [Entry]) {
  spec requests = requests_on(rail, notes)
  spec arms = arms_of(outcomes_on(rail, entries))

  require has_notes(entries, notes), plans.is_in_order(requests), is_plan(rail, requests, arms)

  claim never_clash(rail, index, entries)

  prove every j in 0..entries.size {
    every i in 0..j {
      if entries[i].strike_on(rail, index) is some(a)
          and entries[j].strike_on(rail, index) is some(b) {
        a.target.tick <= b.target.tick and rules.can_make_both(rail, a, b)
      }
    }
  } by {
    if entries[i].strike_on(rail, index) is some(a)
        and entries[j].strike_on(rail, index) is some(b) {
      place_is_right(rail, notes, entries, i)
      place_is_right(rail, notes, entries, j)
      places_ascend(rail, notes, i, j)
      (first, second) = (place_on(rail, notes, i), place_on(rail, notes, j))
      prove not plans.clash(rail, requests, first, a.arm, second, b.arm)
    }
  }
}
