// Plans a score on a whole machine, and states the program's main claims about the result.
part proofs/plan

import ./beam { Width }
import ./draft { Effort }
import ./entry { Entry, can_be_played, is_in_score_order, never_clash, slots_of }
import ./machine { Machine }
import ./octaves { Leeway }
import ./rail { max_arms }
import ./reasons { are_told }
import ./score { Note, is_score }
import ./slots { Slot, is_under, unpinned }

// What's said of a note is so.
spec fn is_true(marimba: Machine, entries: [Entry], at: Int) -> Bool {
  entry = entries.get(at) else return false
  (hit, rivals) = (entry.hit(), slots.rivals(slots_of(entries), at))
  match entry.outcome {
    :struck(on, _, _) => marimba.rails.get(on) is some(rail) and is_under(rail, hit)
    :bar_taken => hit.part is :accompaniment and any other in entries {
      other.note.part is :melody and other.fate() is :moved and slots.is_unison(other.hit(), hit)
    }
    :no_bar => not slots.has_bar(marimba, hit)
    :out_of_range(on) => marimba.rails.get(on) is some(rail)
      and is_under(rail, hit)
      and every arm in 0..max_arms { not slots.can_reach(rail, hit, arm) }
    :blocked(on, obstacle) => marimba.rails.get(on) is some(rail)
      and is_under(rail, hit)
      and slots.is_blocked(rail, rivals, hit)
      and if hit.part is :melody {
        obstacle.note.part is :melody
          and (entry.is_undecided or slots.has_no_room(rail, rivals, hit))
      }
  }
}

// Returns what becomes of each note.
pub fn make(
  marimba: Machine,
  notes: [Note],
  width: Width,
  leeway: Leeway = Leeway {},
  effort: Effort = Effort {},
) -> List<Entry> {
  proved require marimba.has_separate_rails(), is_score(notes)

  // No note is lost, added or changed.
  claim result.size == notes.size
  claim every i in 0..notes.size { identical(result[i].note, notes[i]) }

  claim can_be_played(marimba, result) and is_in_score_order(result)

  // One strike plays one note.
  claim every j in 0..result.size {
    every i in 0..j {
      not (result[i].is_struck()
        and result[j].is_struck()
        and slots.is_unison(result[i].hit(), result[j].hit()))
    }
  }

  // No note is moved further than it may be or has to be, or is omitted while an arm is free.
  claim every at, note in notes {
    draft.is_well_placed(marimba, leeway, note, slots_of(result), at)
  }

  // The unmarked accompaniment is never all that keeps a marked note from being struck as written.
  claim draft.honors_marks(marimba, notes, slots_of(result))

  // A melody or marked note is only refused if no choice of arms has room, or it's undecided.
  claim every at, entry in result {
    entry.is_undecided or draft.is_rightly_refused(marimba, leeway, notes, slots_of(result), at)
  }

  // Only an omitted melody note can be undecided, or a marked note that's moved or omitted.
  claim every entry in result {
    if entry.is_undecided {
      if entry.note.is_marked {
        entry.fate() is not :as_written
      } else {
        entry.note.part is :melody and entry.fate() is :omitted
      }
    }
  }

  // The reasons for omitting notes are true.
  claim every at in 0..notes.size { is_true(marimba, result, at) }

  claim slots_of(result) == unpinned(draft.make(marimba, notes, width, leeway, effort))

  planned = draft.make(marimba, notes, width, leeway, effort)
  entries = reasons.explain(marimba, notes, planned)
  proof entries_are_true(marimba, notes, leeway, planned, entries)
  proof entries_can_be_played(marimba, notes, planned, entries)
  entries
}

// The same melody notes are struck, at the same pitches, with the accompaniment as without it.
pub proof fn accompaniment_costs_no_melody(
  marimba: Machine,
  notes: [Note],
  width: Width,
  leeway: Leeway,
  at: Size,
) {
  spec melody = notes.filter(note => note.part is :melody)
  spec place = notes[..at].count(note => note.part is :melody)

  require marimba.has_separate_rails(), is_score(notes), at < notes.size, notes[at].part is :melody
  require make(marimba, notes, width, leeway) returns _,
    make(marimba, melody, width, leeway) returns _

  claim is_played_alike(
    make(marimba, notes, width, leeway)[at],
    make(marimba, melody, width, leeway)[place],
  )

  melody_place_is_right(notes, at)
  (together, apart) = (make(marimba, notes, width, leeway), make(marimba, melody, width, leeway))
  prove slots_of(together)[at] == together[at].slot()
    and slots_of(apart)[place] == apart[place].slot()
}

// The same marked notes are struck as written with the unmarked accompaniment as without it.
pub proof fn unmarked_notes_cost_no_marked_one(
  marimba: Machine,
  notes: [Note],
  width: Width,
  leeway: Leeway,
  at: Size,
) {
  spec leading = notes.filter(note => note.part is :melody or note.is_marked)
  spec place = notes[..at].count(note => note.part is :melody or note.is_marked)

  require marimba.has_separate_rails(), is_score(notes), at < notes.size, notes[at].is_marked
  require make(marimba, notes, width, leeway) returns _,
    make(marimba, leading, width, leeway) returns _

  claim (make(marimba, notes, width, leeway)[at].fate() is :as_written)
    == (make(marimba, leading, width, leeway)[place].fate() is :as_written)

  draft.leading_is_score(notes)
  leading_place_is_right(notes, at)
  (together, apart) = (make(marimba, notes, width, leeway), make(marimba, leading, width, leeway))
  prove slots_of(together)[at] == together[at].slot()
    and slots_of(apart)[place] == apart[place].slot()
}

// A melody note that's struck when no note may move is still struck as written when they may.
pub proof fn moving_costs_no_melody(
  marimba: Machine,
  notes: [Note],
  width: Width,
  leeway: Leeway,
  at: Size,
) {
  require marimba.has_separate_rails(), is_score(notes), at < notes.size, notes[at].part is :melody
  require make(marimba, notes, width) returns _, make(marimba, notes, width, leeway) returns _
  require make(marimba, notes, width)[at].is_struck()

  claim make(marimba, notes, width, leeway)[at].fate() is :as_written

  draft.melody_is_score(notes)
  melody_place_is_right(notes, at)
  (unmoved, moved) = (make(marimba, notes, width), make(marimba, notes, width, leeway))
  prove slots_of(unmoved)[at] == unmoved[at].slot() and slots_of(moved)[at] == moved[at].slot()
}

// A note that's struck when the accompaniment may not move is struck at that pitch when it may.
pub proof fn moving_accompaniment_costs_nothing(
  marimba: Machine,
  notes: [Note],
  width: Width,
  leeway: Leeway,
  at: Size,
) {
  spec less = Leeway { ..leeway, accompaniment: 0 }

  require marimba.has_separate_rails(), is_score(notes), at < notes.size
  require make(marimba, notes, width, less) returns _, make(marimba, notes, width, leeway) returns _
  require make(marimba, notes, width, less)[at].is_struck()

  claim is_played_alike(
    make(marimba, notes, width, less)[at],
    make(marimba, notes, width, leeway)[at],
  )

  (unmoved, moved) = (make(marimba, notes, width, less), make(marimba, notes, width, leeway))
  prove slots_of(unmoved)[at] == unmoved[at].slot() and slots_of(moved)[at] == moved[at].slot()
}

spec fn is_played_alike(a: Entry, b: Entry) -> Bool {
  a.is_struck() == b.is_struck() and a.pitch() == b.pitch()
}
