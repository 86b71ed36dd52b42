// Why what's true of the slots is true of the entries that are made from them.
part of plan

// An outcome says what the slot does, of a note on this rail.
spec fn tells_on(rail: Rail, index: Int, slot: Slot, outcome: Outcome) -> Bool {
  match outcome {
    :struck(on, arm, struck) => on == index and slot.arm() == arm and struck == slot.hit.pitch
    :no_bar | :bar_taken => false
    :out_of_range(on) => on == index
      and slot.status is :waiting
      and every arm in 0..max_arms { not slots.can_reach(rail, slot.hit, arm) }
    :blocked(on, obstacle) => on == index
      and slot.status is :waiting
      and (slot.hit.part is :accompaniment or obstacle.note.part is :melody)
  }
}

spec fn tells(marimba: Machine, slot: Slot, outcome: Outcome) -> Bool {
  match outcome {
    :bar_taken => slot.status is :set_aside
    :no_bar => slot.status is :waiting and not slots.has_bar(marimba, slot.hit)
    :struck(on, _, _) | :out_of_range(on) | :blocked(on, _) => marimba.rails.get(on) is some(rail)
      and is_under(rail, slot.hit)
      and tells_on(rail, on, slot, outcome)
  }
}

spec fn are_told(marimba: Machine, notes: [Note], planned: [Slot], entries: [Entry]) -> Bool {
  entries.size == notes.size and planned.size == notes.size and every at, entry in entries {
    identical(entry.note, notes[at])
      and tells(marimba, planned[at], entry.outcome)
      and entry.is_undecided == (planned[at].was_undecided and falls_short(notes[at], planned[at]))
  }
}

// Each arm that can get to a waiting note's bar would clash with a note of no later rank.
spec fn are_outranked(rail: Rail, planned: [Slot], ranks: [Rank]) -> Bool {
  ranks.size == planned.size and every at, slot in planned {
    (ranks[at] is :melody) == (slot.hit.part is :melody)
      and if slot.status is :waiting and is_under(rail, slot.hit) {
        is_outranked(rail, planned, ranks, at, slot.hit)
      }
  }
}

spec fn is_outranked(rail: Rail, planned: [Slot], ranks: [Rank], at: Int, hit: Hit) -> Bool {
  every arm in 0..max_arms {
    if slots.can_reach(rail, hit, arm) {
      any note, other in planned {
        is_rival(ranks, at, note) and slots.clash(rail, hit, arm, other)
      }
    }
  }
}

proof fn rivals_outrank(
  rail: Rail,
  planned: [Slot],
  ranks: [Rank],
  at: Int,
  hit: Hit,
  others: [Slot],
) {
  require slots.is_blocked(rail, others, hit), others.size == planned.size
  require every note, other in others {
    if other.is_struck() {
      other == planned[note].unpinned() and is_rival(ranks, at, note)
    }
  }

  claim is_outranked(rail, planned, ranks, at, hit)
}

proof fn waiting_are_outranked(
  marimba: Machine,
  notes: [Note],
  planned: [Slot],
  ranks: [Rank],
  rail: Rail,
) {
  require draft.is_draft(marimba, notes, planned),
    any known in marimba.rails { identical(known, rail) }
  require draft.honors_marks(marimba, notes, unpinned(planned)), ranks.size == notes.size
  require every at, slot in planned {
    ranks[at] == notes[at].rank_at(slot.hit.pitch)
      and (slot.is_struck()
        or (slot.hit == notes[at].hit() and draft.has_reason(marimba, planned, at)))
  }

  claim are_outranked(rail, planned, ranks)

  prove every at, slot in planned {
    if slot.status is :waiting and is_under(rail, slot.hit) {
      is_outranked(rail, planned, ranks, at, slot.hit)
    }
  } by {
    if notes[at].is_marked {
      others = draft.leaders(notes, unpinned(planned))
      prove every note, other in others {
        not other.is_struck() or other == planned[note].unpinned()
      }

      rivals_outrank(rail, planned, ranks, at, slot.hit, others)
    } else {
      rivals_outrank(rail, planned, ranks, at, slot.hit, slots.rivals(unpinned(planned), at))
    }
  }
}

proof fn rail_has_excuse(
  rail: Rail,
  planned: [Slot],
  ranks: [Rank],
  notes: [Size],
  chosen: [Slot],
  chosen_ranks: [Rank],
  requests: [Request],
  arms: [u8?],
  at: Int,
) {
  require passes.are_notes_on(rail, planned, notes), chosen.size == notes.size, 0 <= at < notes.size
  require slots.stand_for(rail, chosen, requests, arms), is_plan(rail, requests, arms)
  require ranks.size == planned.size, chosen_ranks.size == notes.size
  require every i, note in notes {
    chosen[i] == planned[note] and chosen_ranks[i] == ranks[note]
  }

  require arms[at] is none, is_outranked(rail, planned, ranks, notes[at], chosen[at].hit)

  spec rivals = rivals_among(chosen_ranks, arms, at)
  claim plans.is_blocked(rail, requests, rivals, at)

  prove every arm in 0..max_arms {
    if plans.can_reach(rail, requests, at, arm) { plans.has_clash(rail, requests, rivals, at, arm) }
  } by {
    prove every i, note in notes {
      if is_rival(ranks, notes[at], note)
          and slots.clash(rail, chosen[at].hit, arm, planned[note]) {
        i != at and plans.clash(rail, requests, at, arm, i, arm_at(rivals, i))
      }
    }
  }
}

proof fn entries_are_true(
  marimba: Machine,
  notes: [Note],
  leeway: Leeway,
  planned: [Slot],
  entries: [Entry],
) {
  require is_score(notes), draft.is_finished(marimba, notes, leeway, planned)
  require are_told(marimba, notes, planned, entries)
  claim slots_of(entries) == unpinned(planned)
  claim every at in 0..notes.size { is_true(marimba, entries, at) }

  prove every at, entry in entries {
    entry.slot() == planned[at].unpinned()
      and entry.hit() == planned[at].hit
      and entry.is_struck() == planned[at].is_struck()
  }
}

proof fn entries_can_be_played(marimba: Machine, notes: [Note], planned: [Slot], entries: [Entry]) {
  require is_score(notes), draft.is_draft(marimba, notes, planned)
  require are_told(marimba, notes, planned, entries)
  claim can_be_played(marimba, entries)
  claim every j in 0..entries.size {
    every i in 0..j {
      not (entries[i].is_struck()
        and entries[j].is_struck()
        and slots.is_unison(entries[i].hit(), entries[j].hit()))
    }
  }

  prove every at, entry in entries {
    if entry.is_struck() { planned[at].is_struck() and entry.hit() == planned[at].hit }
  }

  prove every index, rail in marimba.rails { never_clash(rail, index, entries) }
}

proof fn melody_place_is_right(notes: [Note], at: Int) {
  spec melody = notes.filter(note => note.part is :melody)
  spec place = notes[..at].count(note => note.part is :melody)

  require 0 <= at < notes.size, notes[at].part is :melody

  claim place < melody.size and identical(melody[place], notes[at])
  claim identical(melody.filter(note => note.part is :melody), melody)
  claim melody[..place].count(note => note.part is :melody) == place
}

proof fn leading_place_is_right(notes: [Note], at: Int) {
  spec leading = notes.filter(note => note.is_leading())
  spec place = notes[..at].count(note => note.is_leading())

  require 0 <= at < notes.size, notes[at].is_leading()

  claim place < leading.size and identical(leading[place], notes[at])
  claim identical(leading.filter(note => note.is_leading()), leading)
  claim leading[..place].count(note => note.is_leading()) == place
}
