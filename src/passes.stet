// Takes all of a score's notes through one search, with each rail working by itself.
import parallel
import ./arrange { Arrangement }
import ./beam { Request, Width }
import ./machine { Machine }
import ./mechanics { Mechanics, Target }
import ./octaves
import ./rail { Rail }
import ./slots { Slot, Status }

// No pass drops a note that's struck, or changes its pitch, or the arm of one that's pinned.
pub type Pass =
  | melody(Width, effort: Int)         // Plans melody notes from nothing.
  | accompaniment(Width, effort: Int)  // Fits the accompaniment around the melody that's struck.
  | turn(effort: Int)                  // Adds the waiting notes that fit, at their turn's octave.

// The slots have to be in order of time.
pub fn run(marimba: Machine, edit slots: List<Slot>, pass: Pass) {
  // Each bar lies under one rail, so the rails have nothing to agree on.
  by_rail = parallel.filled_by(marimba.rails.size, index => {
    rail = marimba.rails[index]
    notes = notes_on(rail, slots)
    (notes, run_on(rail, notes.map(note => slots[note]), pass))
  })

  for (notes, planned) in by_rail {
    for at, note in notes { slots[note] = planned[at] }
  }
}

// Returns the notes whose bars are under a rail, leaving out any that are set aside.
pub fn notes_on(rail: Rail, slots: [Slot]) -> List<Size> {
  positions = rail.positions_by_pitch()
  arrange.indexes_where(slots.size, note => {
    slots[note].status is not :set_aside and positions[slots[note].hit.pitch] is not none
  })
}

pub fn requests_for(rail: Rail, slots: [Slot]) -> List<Request> {
  positions = rail.positions_by_pitch()
  slots.map(slot => {
    position = positions[slot.hit.pitch] else panic("a note lost its bar")
    Request { target: Target(slot.hit.tick, position), part: slot.hit.part }
  })
}

fn run_on(rail: Rail, slots: [Slot], pass: Pass) -> List<Slot> {
  (mechanics, requests) = (Mechanics(rail), requests_for(rail, slots))
  match pass {
    :melody(width, effort) => {
      found = arrange.arrange_alone(mechanics, requests, width, effort)
      var planned = with_arms(slots, found.arms, found.is_pinned)
      for note in found.undecided { planned[note].is_undecided = true }
      planned
    }
    :accompaniment(width, effort) => {
      (melody, is_pinned) = (slots.map(slot => slot.arm()), slots.map(slot => slot.is_pinned()))
      arms = arrange.accompany(mechanics, requests, melody, is_pinned, width, effort)
      with_arms(slots, arms, is_pinned)
    }
    :turn(effort) => {
      // The search only hands over notes of the part that it's adding, and here any note may change
      // arms unless it's pinned. So it's told that all those are melody.
      relabeled = List.filled_by(slots.size, note => Request {
        ..requests[note],
        part: if slots[note].is_pinned() { :accompaniment } else { :melody },
      })

      arms = slots.map(slot => slot.arm())
      found = arrange.add_melody(mechanics, relabeled, arms, effort, octaves.most_turns)
      with_arms(slots, found.arms, found.is_pinned)
    }
  }
}

// A note that was pinned stays so.
fn with_arms(slots: [Slot], arms: [u8?], is_pinned: [Bool]) -> List<Slot> {
  List.filled_by(slots.size, note => {
    slot = slots[note]
    arm = arms[note] else return slot
    Slot { ..slot, status: :struck(arm, slot.is_pinned() or is_pinned[note]) }
  })
}
