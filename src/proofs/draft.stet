// Why a pitch that was ruled out on its turn is still ruled out at the end.
part of draft

spec fn is_all_melody(notes: [Note]) -> Bool {
  every note in notes { note.part is :melody }
}

spec fn is_in_time(slots: [Slot]) -> Bool {
  every j in 0..slots.size {
    every i in 0..j { slots[i].hit.tick <= slots[j].hit.tick }
  }
}

// All that can happen to the slots once the melody has had its first pass.
spec fn grows(slots: [Slot], later: [Slot]) -> Bool {
  later.size == slots.size and every at, slot in slots {
    later[at].hit.part == slot.hit.part
      and (not slot.was_undecided or later[at].was_undecided)
      and (not slot.is_struck() or slot.is_kept_as(later[at]))
  }
}

// No more of a part's notes are struck.
spec fn is_same_for(part: Part, slots: [Slot], later: [Slot]) -> Bool {
  later.size == slots.size and every at, slot in slots {
    slot.hit.part != part or later[at].is_struck() == slot.is_struck()
  }
}

// There's no room for a note at this pitch, or another note has that bar. Only the other part can
// have its written one.
spec fn is_ruled_out(marimba: Machine, note: Note, others: [Slot], pitch: SmallPitch) -> Bool {
  opaque

  hit = Hit { ..note.hit(), pitch }
  (every rail in marimba.rails {
    if is_under(rail, hit) { has_no_room(rail, others, hit) }
  })
    or any other in others {
      other.is_struck()
        and is_unison(other.hit, hit)
        and (pitch != note.pitch or other.hit.part != note.part)
    }
}

// A note that isn't struck or undecided is ruled out at a pitch, whatever is pinned.
spec fn is_decided_at(
  marimba: Machine,
  note: Note,
  slot: Slot,
  others: [Slot],
  tried: SmallPitch?,
) -> Bool {
  pitch = tried else return true
  slot.is_struck() or slot.was_undecided or is_ruled_out(marimba, note, unpinned(others), pitch)
}

// That's so of a melody note at the pitch of each turn that it has had.
spec fn is_decided(marimba: Machine, note: Note, slot: Slot, others: [Slot], turns: Int) -> Bool {
  note.part is :accompaniment or every pitch: SmallPitch {
    if is_allowed(note, pitch, most_octaves, []) and turn_of(note, pitch) < turns {
      is_decided_at(marimba, note, slot, others, pitch)
    }
  }
}

// A note has had so many turns. Each pitch was ruled out, up to any at which it's struck.
spec fn has_had(
  marimba: Machine,
  note: Note,
  slot: Slot,
  others: [Slot],
  turns: Int,
  tune: [Hit],
) -> Bool {
  failed = if slot.is_struck() { turn_of(note, slot.hit.pitch) } else { turns }
  (not slot.is_struck()
      or (is_allowed(note, slot.hit.pitch, most_octaves, tune) and failed < max(turns, 1)))
    and is_decided(marimba, note, slot, others, turns)
    and every pitch: SmallPitch {
      if is_allowed(note, pitch, most_octaves, tune) and turn_of(note, pitch) < failed {
        is_ruled_out(marimba, note, others, pitch)
      }
    }
}

spec fn have_had(
  marimba: Machine,
  notes: [Note],
  slots: [Slot],
  part: Part,
  turns: Int,
  tune: [Hit],
) -> Bool {
  slots.size == notes.size and every at, note in notes {
    if note.part == part {
      has_had(marimba, note, slots[at], rivals(slots, at), turns, tune)
    }
  }
}

// That holds both with the pins and without them.
proof fn rulings_last(marimba: Machine, note: Note, others: [Slot], later: [Slot]) {
  require covers(later, others)
  claim every pitch: SmallPitch {
    if is_ruled_out(marimba, note, others, pitch) { is_ruled_out(marimba, note, later, pitch) }
  }

  claim every pitch: SmallPitch {
    if is_ruled_out(marimba, note, unpinned(others), pitch) {
      is_ruled_out(marimba, note, unpinned(later), pitch)
    }
  }

  unpinned_is_covered(others, later)
  ruling_lasts(marimba, note, others, later)
  ruling_lasts(marimba, note, unpinned(others), unpinned(later))
}

proof fn ruling_lasts(marimba: Machine, note: Note, others: [Slot], later: [Slot]) {
  require covers(later, others)
  claim every pitch: SmallPitch {
    if is_ruled_out(marimba, note, others, pitch) { is_ruled_out(marimba, note, later, pitch) }
  }

  prove every hit: Hit {
    every rail in marimba.rails {
      if has_no_room(rail, others, hit) { has_no_room(rail, later, hit) }
    }
  }
}

proof fn turns_last(
  marimba: Machine,
  notes: [Note],
  slots: [Slot],
  later: [Slot],
  part: Part,
  turns: Int,
  tune: [Hit],
) {
  require have_had(marimba, notes, slots, part, turns, tune), grows(slots, later)
  require is_same_for(part, slots, later),
    every at, slot in slots { slot.hit.part == notes[at].part }
  claim have_had(marimba, notes, later, part, turns, tune)

  prove every at, note in notes {
    if note.part == part {
      has_had(marimba, note, later[at], rivals(later, at), turns, tune)
    }
  } by {
    rulings_last(marimba, note, rivals(slots, at), rivals(later, at))
  }
}

// The melody has still had each turn that it had in some earlier slots.
spec fn keeps_melody_turns(
  marimba: Machine,
  earlier_notes: [Note],
  earlier: [Slot],
  notes: [Note],
  slots: [Slot],
) -> Bool {
  every turns: Int {
    if have_had(marimba, earlier_notes, earlier, :melody, turns, []) {
      have_had(marimba, notes, slots, :melody, turns, [])
    }
  }
}

proof fn melody_turns_last(marimba: Machine, notes: [Note], slots: [Slot], later: [Slot]) {
  require is_draft(marimba, notes, slots), grows(slots, later), is_same_for(:melody, slots, later)
  claim keeps_melody_turns(marimba, notes, slots, notes, later)

  prove every turns: Int {
    if have_had(marimba, notes, slots, :melody, turns, []) {
      have_had(marimba, notes, later, :melody, turns, [])
    }
  } by {
    turns_last(marimba, notes, slots, later, :melody, turns, [])
  }
}

// All the notes that are struck are rivals of one that isn't, unless it outranks some.
proof fn rivals_cover_all(slots: [Slot], at: Int) {
  require 0 <= at < slots.size, not slots[at].is_struck()
  require slots[at].hit.part is :accompaniment or every slot in slots { slot.hit.part is :melody }
  claim covers(rivals(slots, at), slots)
}

proof fn first_turn_is_had(
  marimba: Machine,
  notes: [Note],
  slots: [Slot],
  pass: passes.Pass,
  at: Int,
) {
  require slots.size == notes.size,
    is_all_melody(notes),
    0 <= at < notes.size,
    pass is :melody(_, _)
  require every i, slot in slots { slot.hit == notes[i].hit() and slot.status is not :set_aside }
  require every rail in marimba.rails { pass.is_done(rail, slots) }
  claim has_had(marimba, notes[at], slots[at], rivals(slots, at), 1, [])

  if not slots[at].is_struck() { rulings_last(marimba, notes[at], slots, rivals(slots, at)) }
}

spec fn is_offer(slots: [Slot], pitches: [SmallPitch?], offered: [Slot]) -> Bool {
  offered.size == slots.size and pitches.size == slots.size and every at, slot in slots {
    offered[at]
      == if slot.is_struck() {
        slot
      } else if pitches[at] is some(pitch) {
        hit = Hit { ..slot.hit, pitch }
        Slot { ..slot, hit, status: if is_taken(slots, hit) { :set_aside } else { :waiting } }
      } else {
        Slot { ..slot, status: :set_aside }
      }
  }
}

// A note that isn't struck has its written pitch, and is set aside just if that's taken.
spec fn is_back(note: Note, slot: Slot, slots: [Slot]) -> Bool {
  slot.is_struck()
    or (slot.hit == note.hit() and (slot.status is :set_aside) == is_taken(slots, slot.hit))
}

spec fn are_for_turn(
  notes: [Note],
  pitches: [SmallPitch?],
  part: Part,
  turn: Int,
  tune: [Hit],
) -> Bool {
  pitches.size == notes.size and every at, note in notes {
    every pitch: SmallPitch {
      (pitches[at] == pitch)
        == (note.part == part
          and is_allowed(note, pitch, most_octaves, tune)
          and turn_of(note, pitch) == turn)
    }
  }
}

proof fn turn_is_had(
  marimba: Machine,
  notes: [Note],
  before: [Slot],
  pitches: [SmallPitch?],
  offered: [Slot],
  slots: [Slot],
  rank: Rank,
  turn: Int,
  tune: [Hit],
  pass: passes.Pass,
  at: Int,
) {
  spec part = rank.part()

  require pass is :turn(own, _, _) and own == rank
  require is_score(notes), is_draft(marimba, notes, before), 0 <= at < notes.size
  require notes[at].part == part,
    turn >= 0,
    part is :accompaniment or (is_all_melody(notes) and turn > 0)
  require have_had(marimba, notes, before, part, turn, tune)
  require are_for_turn(notes, pitches, part, turn, tune), is_offer(before, pitches, offered)
  require grows(before, slots), pass.may_change(offered[at], slots[at])
  require every rail in marimba.rails { pass.is_done(rail, slots) }

  claim has_had(marimba, notes[at], slots[at], rivals(slots, at), turn + 1, tune)
  claim rank is :unmarked
    or is_decided_at(marimba, notes[at], slots[at], rivals(slots, at), pitches[at])

  (note, others) = (notes[at], rivals(slots, at))
  rulings_last(marimba, note, rivals(before, at), others)
  if not slots[at].is_struck() and pitches[at] is some(pitch) {
    if offered[at].status is :set_aside {
      prove every other, slot in before { not slot.is_struck() or slot.is_kept_as(slots[other]) }
    }

    rivals_cover_all(slots, at)
    rulings_last(marimba, note, slots, others)
  }
}

// `chosen` has the notes that `places` picks out, in order.
spec fn is_choice(notes: [Note], places: [Size], chosen: [Note]) -> Bool {
  is_ascending(places)
    and chosen.size == places.size
    and every at, place in places { place < notes.size and identical(chosen[at], notes[place]) }
}

// The places of the notes that pass a test pick out what filtering does.
proof fn places_match_filter(notes: [Note], test: fn(Note) -> Bool, places: [Size]) {
  require is_ascending(places), every place in places { place < notes.size and test(notes[place]) }
  require every at, note in notes {
    if test(note) { places.has(at) }
  }

  claim is_choice(notes, places, notes.filter(test))
  claim every at, note in notes {
    if test(note) { places.get(notes[..at].count(test)) == at }
  }

  if notes.last() is some(last) {
    earlier = if test(last) { places[..places.size - 1] } else { places }
    places_match_filter(notes[..notes.size - 1], test, earlier)
  }
}

pub proof fn melody_is_score(notes: [Note]) {
  require is_score(notes)
  claim is_score(notes.filter(note => note.part is :melody))
}

proof fn spread_keeps_turns(
  marimba: Machine,
  notes: [Note],
  places: [Size],
  chosen: [Note],
  planned: [Slot],
  slots: [Slot],
) {
  require is_choice(notes, places, chosen), is_draft(marimba, chosen, planned)
  require slots.size == notes.size, every at, place in places { slots[place] == planned[at] }
  require every at, note in notes {
    places.has(at) or (note.part is :accompaniment and slots[at] == Slot { hit: note.hit() })
  }

  claim is_draft(marimba, notes, slots)
  claim keeps_melody_turns(marimba, chosen, planned, notes, slots)

  prove every turns: Int {
    if have_had(marimba, chosen, planned, :melody, turns, []) {
      have_had(marimba, notes, slots, :melody, turns, [])
    }
  } by {
    prove every at, place in places {
      if notes[place].part is :melody {
        has_had(marimba, notes[place], slots[place], rivals(slots, place), turns, [])
      }
    } by {
      prove every other, slot in rivals(planned, at) {
        not slot.is_struck() or rivals(slots, place)[places[other]] == slot
      }

      rulings_last(marimba, chosen[at], rivals(planned, at), rivals(slots, place))
    }
  }
}

proof fn same_tune(slots: [Slot], later: [Slot]) {
  require later.size == slots.size
  require every at, slot in slots {
    later[at].hit.part == slot.hit.part
      and (slot.hit.part is :accompaniment
        or (later[at].is_struck() == slot.is_struck()
          and (not slot.is_struck() or later[at].hit == slot.hit)))
  }

  claim tune_in(later) == tune_in(slots)

  if slots.size > 0 { same_tune(slots[..slots.size - 1], later[..slots.size - 1]) }
}

// A note's rivals are the same notes, whatever is pinned.
proof fn rivals_unpinned(slots: [Slot], at: Int) {
  claim rivals(unpinned(slots), at) == unpinned(rivals(slots, at))
  claim every hit: Hit {
    if is_taken(rivals(slots, at), hit) { is_taken(rivals(unpinned(slots), at), hit) }
  }
}

proof fn no_room_blocks(rail: Rail, slots: [Slot], at: Int, hit: Hit) {
  require 0 <= at < slots.size <= 1 << 48
  require is_plan(rail, slots), is_under(rail, hit), has_no_room(rail, rivals(slots, at), hit)
  claim is_blocked(rail, rivals(unpinned(slots), at), hit) and not is_taken(slots, hit)

  others = rivals(slots, at)
  prove every other, slot in others { not slot.is_struck() or slot == slots[other] }
  no_room_is_blocked(rail, others, hit, at)
}

// A note that has had all its turns is well placed, or has a reason to be omitted.
proof fn turns_finish(marimba: Machine, notes: [Note], leeway: Leeway, slots: [Slot], at: Int) {
  spec note = notes[at]
  spec turns = 2 * leeway.of(note.part) + 1

  require is_draft(marimba, notes, slots),
    0 <= at < notes.size,
    is_back(notes[at], slots[at], slots)
  require has_had(marimba, note, slots[at], rivals(slots, at), turns, tune_in(slots))

  require slots.size <= 1 << 48

  claim is_well_placed(marimba, leeway, note, unpinned(slots), at)
  claim slots[at].is_struck() or has_reason(marimba, slots, at)

  same_tune(slots, unpinned(slots))
  rivals_unpinned(slots, at)
  prove every hit: Hit {
    every rail in marimba.rails {
      if is_under(rail, hit) and has_no_room(rail, rivals(slots, at), hit) {
        is_blocked(rail, rivals(unpinned(slots), at), hit) and not is_taken(slots, hit)
      }
    }
  } by {
    no_room_blocks(rail, slots, at, hit)
  }

  prove slots[at].is_struck() or is_ruled_out(marimba, note, rivals(slots, at), note.pitch)
  if note.part is :melody and not slots[at].is_struck() {
    others = unpinned(rivals(slots, at))
    prove slots[at].was_undecided or is_ruled_out(marimba, note, others, note.pitch)
    prove every other in others { not other.is_struck() or other.hit.part is :melody }
  }
}

proof fn all_turns_finish(marimba: Machine, notes: [Note], leeway: Leeway, slots: [Slot]) {
  require is_draft(marimba, notes, slots),
    every at, slot in slots { is_back(notes[at], slot, slots) }
  require have_had(marimba, notes, slots, :melody, 2 * leeway.melody + 1, [])
  require have_had(
    marimba,
    notes,
    slots,
    :accompaniment,
    2 * leeway.accompaniment + 1,
    tune_in(slots),
  )
  require slots.size <= 1 << 48
  claim is_finished(marimba, notes, leeway, slots)

  prove every at, note in notes {
    is_well_placed(marimba, leeway, note, unpinned(slots), at)
      and (slots[at].is_struck() or has_reason(marimba, slots, at))
  } by {
    turns_finish(marimba, notes, leeway, slots, at)
  }
}

// A note that has had all its turns and isn't undecided can't fit, whatever is pinned.
proof fn refusals_are_right(marimba: Machine, leeway: Leeway, notes: [Note], slots: [Slot]) {
  require have_had(marimba, notes, slots, :melody, 2 * leeway.melody + 1, [])
  require are_marks_settled(marimba, notes, slots)
  claim every at, slot in slots {
    slot.was_undecided or is_rightly_refused(marimba, leeway, notes, unpinned(slots), at)
  }

  prove leaders(notes, unpinned(slots)) == unpinned(leaders(notes, slots))
  prove every at, slot in slots {
    slot.was_undecided or is_rightly_refused(marimba, leeway, notes, unpinned(slots), at)
  } by {
    rivals_unpinned(slots, at)
    ruled_out_cannot_fit(marimba, notes[at], rivals(unpinned(slots), at))
  }
}

proof fn ruled_out_cannot_fit(marimba: Machine, note: Note, others: [Slot]) {
  claim every pitch: SmallPitch {
    if is_ruled_out(marimba, note, others, pitch) {
      cannot_fit(marimba, others, Hit { ..note.hit(), pitch })
    }
  }
}
