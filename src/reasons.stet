// Turns a finished draft into entries, with a reason for each note that's omitted.
part proofs/reasons

import parallel
import ./assignment { Request, arm_at }
import ./blame { Played, is_rival, rivals_among }
import ./draft
import ./entry { Entry, Outcome }
import ./indexes { put_back }
import ./machine { Machine }
import ./mechanics { Mechanics }
import ./passes
import ./rail { Rail, max_arms }
import ./score { Hit, Note, Rank }
import ./slots { Slot, is_under, unpinned }

// An outcome says what the slot does, of a note on this rail.
spec fn tells_on(rail: Rail, index: Int, slot: Slot, outcome: Outcome) -> Bool {
  match outcome {
    :struck(on, arm, struck) => on == index and slot.arm() == arm and struck == slot.hit.pitch
    :no_bar | :bar_taken => false
    :out_of_range(on) => on == index
      and slot.status is :waiting
      and every arm in 0..max_arms { not slots.can_reach(rail, slot.hit, arm) }
    :blocked(on, obstacle) => on == index
      and slot.status is :waiting
      and (slot.hit.part is :accompaniment or obstacle.note.part is :melody)
  }
}

spec fn tells(marimba: Machine, slot: Slot, outcome: Outcome) -> Bool {
  match outcome {
    :bar_taken => slot.status is :set_aside
    :no_bar => slot.status is :waiting and not slots.has_bar(marimba, slot.hit)
    :struck(on, _, _) | :out_of_range(on) | :blocked(on, _) => marimba.rails.get(on) is some(rail)
      and is_under(rail, slot.hit)
      and tells_on(rail, on, slot, outcome)
  }
}

// Each note has an entry, which says what its slot does.
pub spec fn are_told(marimba: Machine, notes: [Note], planned: [Slot], entries: [Entry]) -> Bool {
  entries.size == notes.size and planned.size == notes.size and every at, entry in entries {
    identical(entry.note, notes[at])
      and tells(marimba, planned[at], entry.outcome)
      and entry.is_undecided == (planned[at].was_undecided and falls_short(notes[at], planned[at]))
  }
}

// The notes that a rail has, and what's to be said of each.
data Account { notes: List<Size>, outcomes: List<Outcome> }

pub fn explain(marimba: Machine, notes: [Note], planned: [Slot]) -> List<Entry> {
  proved require marimba.has_separate_rails(), draft.is_draft(marimba, notes, planned)
  proved require every at, slot in planned {
    slot.is_struck() or (slot.hit == notes[at].hit() and draft.has_reason(marimba, planned, at))
  }

  proved require draft.honors_marks(marimba, notes, unpinned(planned))

  claim are_told(marimba, notes, planned, result)

  ranks = List.filled_by(notes.size, at => notes[at].rank_at(planned[at].hit.pitch))
  prove every rail in marimba.rails { are_outranked(rail, planned, ranks) } by {
    waiting_are_outranked(marimba, notes, planned, ranks, rail)
  }

  by_rail = parallel.filled_by(marimba.rails.size, index => {
    explain_rail(marimba.rails[index], u32(index), planned, ranks)
  })

  // These are the outcomes of the notes that no rail has.
  var outcomes =
    planned.map(slot => if slot.status is :set_aside { Outcome.bar_taken } else { Outcome.no_bar })
  for index, account in by_rail {
    invariant every at, slot in planned {
      tells(marimba, slot, outcomes[at])
        or (outcomes[at] is :no_bar
          and any later in index..by_rail.size { by_rail[later].notes.has(at) })
    }

    prove every at, note in account.notes { tells(marimba, planned[note], account.outcomes[at]) }
    put_back(account.notes, account.outcomes, edit outcomes)
  }

  List.filled_by(notes.size, at => {
    (note, slot) = (notes[at], planned[at])
    Entry {
      note,
      outcome: outcomes[at],
      is_undecided: slot.was_undecided and falls_short(note, slot),
    }
  })
}

// A melody note is omitted, or a marked one isn't struck as written.
fn falls_short(note: Note, slot: Slot) -> Bool {
  if note.part is :melody { return not slot.is_struck() }
  note.is_marked and not (slot.is_struck() and slot.hit.pitch == note.pitch)
}

fn explain_rail(rail: Rail, rail_index: u32, planned: [Slot], ranks: [Rank]) -> Account {
  proved require slots.is_plan(rail, planned), are_outranked(rail, planned, ranks)
  claim passes.are_notes_on(rail, planned, result.notes)
    and result.outcomes.size == result.notes.size
  claim every at, note in result.notes {
    tells_on(rail, rail_index, planned[note], result.outcomes[at])
  }

  notes = passes.notes_on(rail, planned)
  chosen = notes.map(note => planned[note])
  (mechanics, requests) = (Mechanics(rail), passes.requests_for(rail, chosen))
  (arms, pitches) = (chosen.map(slot => slot.arm()), chosen.map(slot => slot.hit.pitch))
  chosen_ranks = notes.map(note => ranks[note])
  played = Played(mechanics, requests, arms, chosen_ranks)
  prove every at in 0..chosen.size {
    if arms[at] is none { played.has_excuse(at) }
  } by {
    rail_has_excuse(rail, planned, ranks, notes, chosen, chosen_ranks, requests, arms, at)
  }

  outcomes = parallel.filled_by(chosen.size, at => played.outcome(at, rail_index, pitches))
  Account { notes, outcomes }
}
