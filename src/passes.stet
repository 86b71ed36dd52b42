// Takes all of a score's notes through one search, with each rail working by itself.
part proofs/passes

import parallel
import ./arrange { Arrangement }
import ./assignment { Request }
import ./beam { Width }
import ./indexes { indexes_where, is_ascending, put_back }
import ./machine { Machine }
import ./mechanics { Mechanics, Target }
import ./octaves
import ./rail { Rail }
import ./repair
import ./score { Rank }
import ./slots {
  Slot, are_apart, blocks_agree, has_bar, has_no_room, is_blocked, is_plan, is_under,
  no_room_agrees, no_room_lasts, pins_leave_no_room, plans_agree, stand_for, target_on, unpinned,
  unpinned_is_covered,
}
import ./timeline { Timeline }

// No pass drops a note that's struck, or changes its pitch, or the arm of one that's pinned.
pub type Pass =
  | melody(Width, effort: Int)         // Plans melody notes from nothing.
  | accompaniment(Width, effort: Int)  // Fits the accompaniment around the notes that are struck.
  | turn(Rank, Width, effort: Int)     // Adds the waiting notes that fit, which all have this rank.

pub spec fn Pass.can_begin_with(self, slot: Slot) -> Bool {
  self is not :melody(_, _) or (slot.hit.part is :melody and not slot.is_struck())
}

// What a pass may do to one slot.
pub spec fn Pass.may_change(self, slot: Slot, next: Slot) -> Bool {
  next.hit == slot.hit
    and (next.status is :set_aside) == (slot.status is :set_aside)
    and (not slot.is_struck() or slot.is_kept_as(next))
    and (self is :melody(_, _) or not slot.was_undecided or next.was_undecided)
    and if self is :accompaniment(_, _) and slot.hit.part is :melody {
      next.is_struck() == slot.is_struck()
    }
}

// Why a pass leaves a note waiting.
pub spec fn Pass.has_excuse(self, rail: Rail, slots: [Slot], slot: Slot) -> Bool {
  match self {
    :melody(_, _) => has_no_room(rail, slots, slot.hit)
      and (slot.was_undecided or has_no_room(rail, unpinned(slots), slot.hit))
    :accompaniment(_, _) => slot.hit.part is :melody or is_blocked(rail, slots, slot.hit)
    :turn(rank, _, _) => has_no_room(rail, slots, slot.hit)
      and (rank is :unmarked or slot.was_undecided or has_no_room(rail, unpinned(slots), slot.hit))
  }
}

pub spec fn Pass.is_done(self, rail: Rail, slots: [Slot]) -> Bool {
  is_plan(rail, slots) and every slot in slots {
    if slot.status is :waiting and is_under(rail, slot.hit) { @has_excuse(rail, slots, slot) }
  }
}

// The slots have to be in order of time.
pub fn run(marimba: Machine, edit slots: List<Slot>, pass: Pass) {
  proved require marimba.has_separate_rails(), are_apart(slots)
  proved require every rail in marimba.rails { is_plan(rail, slots) }
  proved require every slot in slots { pass.can_begin_with(slot) }
  claim slots.size == old slots.size and every note, slot in slots {
    pass.may_change((old slots)[note], slot)
      and (slot == (old slots)[note] or has_bar(marimba, slot.hit))
  }

  claim every rail in marimba.rails { pass.is_done(rail, slots) }

  // Each bar lies under one rail, so the rails have nothing to agree on.
  by_rail = parallel.filled_by(marimba.rails.size, index => {
    run_share(marimba.rails[index], slots, pass)
  })

  spec before = slots
  for index, share in by_rail {
    // No two rails have the same note, so none undoes another's work.
    invariant is_merged(before, by_rail, index, slots)

    spec earlier = slots
    put_back(share.notes, share.planned, edit slots)
    proof merge_goes_on(marimba, pass, before, by_rail, index, earlier, slots)
  }

  proof merged_is_done(marimba, pass, before, by_rail, slots)
}

// The notes that a rail was given, and what it made of them.
data Share { notes: List<Size>, planned: List<Slot> }

fn run_share(rail: Rail, slots: [Slot], pass: Pass) -> Share {
  proved require are_apart(slots), is_plan(rail, slots)
  proved require every slot in slots { pass.can_begin_with(slot) }
  claim is_share(rail, pass, slots, result)

  notes = notes_on(rail, slots)
  given = notes.map(note => slots[note])
  Share { notes, planned: run_on(rail, given, pass) }
}

// These are the notes whose bars are under a rail, in order, but for any that are set aside.
pub spec fn are_notes_on(rail: Rail, slots: [Slot], notes: [Size]) -> Bool {
  is_ascending(notes)
    and (every note in notes {
      note < slots.size and slots[note].status is not :set_aside and is_under(rail, slots[note].hit)
    })
    and every note, slot in slots {
      if slot.status is not :set_aside and is_under(rail, slot.hit) { notes.has(note) }
    }
}

pub fn notes_on(rail: Rail, slots: [Slot]) -> List<Size> {
  claim are_notes_on(rail, slots, result)

  positions = rail.positions_by_pitch()
  indexes_where(slots.size, note => {
    slots[note].status is not :set_aside and positions[slots[note].hit.pitch] is not none
  })
}

pub spec fn are_requests_for(rail: Rail, slots: [Slot], requests: [Request]) -> Bool {
  requests.size == slots.size and every note, slot in slots {
    requests[note] == Request { target: target_on(rail, slot.hit) }
  }
}

pub fn requests_for(rail: Rail, slots: [Slot]) -> List<Request> {
  claim are_requests_for(rail, slots, result)

  positions = rail.positions_by_pitch()
  slots.map(slot => {
    position = positions[slot.hit.pitch] else panic("a note lost its bar")
    Request { target: Target(slot.hit.tick, position) }
  })
}

fn run_on(rail: Rail, slots: [Slot], pass: Pass) -> List<Slot> {
  proved require are_given(rail, slots), every slot in slots { pass.can_begin_with(slot) }
  claim is_result(rail, pass, slots, result)

  if slots.all(slot => slot.is_struck()) { return copy slots }

  match pass {
    :melody(width, effort) => begin_melody(rail, slots, width, effort)
    :accompaniment(width, effort) => accompany(rail, slots, width, effort)
    :turn(:melody, width, effort) =>
      add_and_decide(rail, search_with_waiting(rail, slots, width), effort)
    :turn(:marked, _, effort) => add_and_decide(rail, slots, effort)
    :turn(:unmarked, _, effort) => add_waiting(rail, slots, effort).slots
  }
}

fn begin_melody(rail: Rail, slots: [Slot], width: Width, effort: Int) -> List<Slot> {
  spec pass = Pass.melody(width, effort)
  proved require are_given(rail, slots), every slot in slots { pass.can_begin_with(slot) }
  claim is_result(rail, pass, slots, result)

  (mechanics, requests) = (Mechanics(rail), requests_for(rail, slots))
  found = arrange.plan_afresh(mechanics, requests, width, effort)
  (struck, undecided) = (with_arms(slots, found.arms, found.is_pinned), Set.of(found.undecided))
  planned =
    List.filled_by(slots.size, note => Slot { ..struck[note], was_undecided: undecided.has(note) })
  proof arranged_has_no_room(mechanics, planned, requests, found)
  prove every note, slot in planned {
    if not slot.is_struck() and not slot.was_undecided {
      has_no_room(rail, unpinned(planned), slot.hit)
    }
  } by {
    no_room_agrees(rail, unpinned(planned), requests, found.arms, note)
  }

  planned
}

fn accompany(rail: Rail, slots: [Slot], width: Width, effort: Int) -> List<Slot> {
  spec pass = Pass.accompaniment(width, effort)
  proved require are_given(rail, slots), every slot in slots { pass.can_begin_with(slot) }
  claim is_result(rail, pass, slots, result)

  // Only the waiting accompaniment is added. A melody note that's waiting has had its turns.
  var requests = requests_for(rail, slots)
  for note, edit request in requests {
    request.is_fixed = slots[note].is_struck() or slots[note].hit.part is :melody
  }

  (struck, is_pinned) = (slots.map(slot => slot.arm()), slots.map(slot => slot.is_pinned()))
  arms = arrange.fit_around(Mechanics(rail), requests, struck, is_pinned, width, effort)
  planned = with_arms(slots, arms, is_pinned)
  proof plans_agree(rail, planned, requests, arms)
  prove every note, slot in planned {
    if slot.hit.part is :accompaniment and not slot.is_struck() {
      is_blocked(rail, planned, slot.hit)
    }
  } by {
    blocks_agree(rail, planned, requests, arms, note)
  }

  planned
}

// The slots that `add_waiting` leaves, and the waiting notes among them that aren't yet known to
// have no room whichever arms play the rest.
data Addition { slots: List<Slot>, undecided: List<Size> }

// Adds the waiting notes that fit, one by one. Any note that isn't pinned may change arms for them.
fn add_waiting(rail: Rail, slots: [Slot], effort: Int) -> Addition {
  proved require are_given(rail, slots)
  claim adds_to(rail, slots, result.slots) and is_full(rail, result.slots)
  claim every note in result.undecided { note < slots.size }
  claim every note, slot in result.slots {
    slot.is_struck()
      or result.undecided.has(note)
      or has_no_room(rail, unpinned(result.slots), slot.hit)
  }

  var requests = requests_for(rail, slots)
  for note, edit request in requests { request.is_fixed = slots[note].is_pinned() }

  (mechanics, arms) = (Mechanics(rail), slots.map(slot => slot.arm()))
  found = arrange.add_and_pin(mechanics, requests, arms, effort, octaves.most_turns)
  planned = with_arms(slots, found.arms, found.is_pinned)
  proof arranged_has_no_room(mechanics, planned, requests, found)

  undecided = left_undecided(requests, found)
  prove every note, slot in planned {
    if not slot.is_struck() and not undecided.has(note) {
      has_no_room(rail, unpinned(planned), slot.hit)
    }
  } by {
    no_room_agrees(rail, unpinned(planned), requests, found.arms, note)
  }

  Addition { slots: planned, undecided }
}

// A note that has no room beside fixed ones might have, if those changed arms. So a search that had
// any has decided none of the notes that it omits.
fn left_undecided(requests: [Request], found: Arrangement) -> List<Size> {
  if requests.all(request => not request.is_fixed) { return copy found.undecided }
  indexes_where(requests.size, note => found.arms[note] is none)
}

// Does what `add_waiting` does, and records which of the notes that are left might still fit.
fn add_and_decide(rail: Rail, slots: [Slot], effort: Int) -> List<Slot> {
  proved require are_given(rail, slots)
  claim adds_to(rail, slots, result) and is_full(rail, result)
  claim every slot in result {
    slot.is_struck() or slot.was_undecided or has_no_room(rail, unpinned(result), slot.hit)
  }

  Addition { slots: planned, undecided } = add_waiting(rail, slots, effort)
  decided = decide(rail, planned, undecided, effort)
  prove every slot in planned {
    if not slot.is_struck() { has_no_room(rail, decided, slot.hit) }
  } by {
    no_room_lasts(rail, planned, decided, slot.hit)
  }

  prove unpinned(decided) == unpinned(planned)
  decided
}

// Tries each undecided note once more with no note fixed, and adds none. Its slot records that it
// was undecided, unless it has no room even then.
fn decide(rail: Rail, slots: [Slot], undecided: [Size], effort: Int) -> List<Slot> {
  proved require are_given(rail, slots), every note in undecided { note < slots.size }
  claim result.size == slots.size and every note, slot in slots {
    result[note] == slot or result[note] == Slot { ..slot, was_undecided: true }
  }

  claim every note in undecided {
    result[note].was_undecided or has_no_room(rail, unpinned(slots), slots[note].hit)
  }

  (mechanics, requests) = (Mechanics(rail), requests_for(rail, slots))
  (timeline, arms) = (Timeline(mechanics, requests), slots.map(slot => slot.arm()))
  notes = undecided.filter(note => not slots[note].was_undecided)
  proof plans_agree(rail, slots, requests, arms)
  impossible = Set.of(repair.find_impossible(timeline, arms, notes, effort, octaves.most_turns))
  prove every note in notes {
    if impossible.has(note) { has_no_room(rail, unpinned(slots), slots[note].hit) }
  } by {
    no_room_agrees(rail, unpinned(slots), requests, arms, note)
  }

  left = Set.of(notes.filter(note => not impossible.has(note)))
  List.filled_by(slots.size, note => {
    Slot { ..slots[note], was_undecided: slots[note].was_undecided or left.has(note) }
  })
}

// Adding notes one by one crowds the arms together, which leaves no room for the next note or for
// the accompaniment. So moved melody is given to the beam first, as it would be if written there.
fn search_with_waiting(rail: Rail, slots: [Slot], width: Width) -> List<Slot> {
  proved require are_given(rail, slots)
  claim adds_to(rail, slots, result)

  (mechanics, requests) = (Mechanics(rail), requests_for(rail, slots))
  (struck, is_pinned) = (slots.map(slot => slot.arm()), slots.map(slot => slot.is_pinned()))
  arms = arrange.search_around(mechanics, requests, outside_pins(slots), struck, is_pinned, width)
  planned = with_arms(slots, arms, is_pinned)
  proof plans_agree(rail, planned, requests, arms)
  planned
}

// Leaves out each pinned note, and the waiting ones from there to the next that's struck. Whatever
// the beam found among those would be undone, and such stretches are its slowest.
fn outside_pins(slots: [Slot]) -> List<Size> {
  claim is_ascending(result)

  var notes = List<Size>(), is_among_pins = false
  for note, slot in slots {
    if slot.is_struck() { is_among_pins = slot.is_pinned() }
    if not is_among_pins { notes.push(note) }
  }

  notes
}

// A note that was pinned stays so.
fn with_arms(slots: [Slot], arms: [u8?], is_pinned: [Bool]) -> List<Slot> {
  proved require arms.size == slots.size, is_pinned.size == slots.size
  claim result.size == slots.size and every note, slot in slots {
    result[note]
      == if arms[note] is some(arm) {
        Slot { ..slot, status: :struck(arm, slot.is_pinned() or is_pinned[note]) }
      } else {
        slot
      }
  }

  List.filled_by(slots.size, note => {
    slot = slots[note]
    arm = arms[note] else return slot
    Slot { ..slot, status: :struck(arm, slot.is_pinned() or is_pinned[note]) }
  })
}
