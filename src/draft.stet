// Decides which notes are struck, and at what pitch. `make` takes one step for each rank, in order:
//
//   1. melody as written                `plan_written_melody`
//   2. moved melody                     `add_moved_melody`
//   3. marked notes as written          `add_marked`
//   4. other accompaniment as written   `add_unmarked`
//   5. moved accompaniment              `add_moved_accompaniment`
//
// A step isn't shown the notes that only later steps may strike. Those steps may change which arm
// plays one of its notes, but never whether that's played, or at what pitch.
part proofs/draft, proofs/marks

import ./beam { Width }
import ./indexes { indexes_where, is_ascending, put_back }
import ./machine { Machine }
import ./octaves { Leeway, Octaves, Tune, Turn, is_allowed, most_octaves, prefers, turn_of }
import ./passes
import ./pitch { SmallPitch }
import ./rail { Rail }
import ./score { Hit, Note, Part, Rank, is_score }
import ./slots {
  Slot, Status, are_apart, cannot_fit, covers, has_bar, has_no_arm, has_no_room, is_blocked,
  is_plan, is_taken, is_under, is_unison, no_room_is_blocked, rivals, unpinned, unpinned_is_covered,
}

// How hard the repair search tries for each omitted note of a part, and for a note on one of its
// turns at an octave. That's its last chance at that pitch, so it gets as much as the melody.
pub data Effort { melody: Int = 1_000_000, accompaniment: Int = 5000, turn: Int = 1_000_000 }

// The melody as it's struck.
pub spec fn tune_in(slots: [Slot]) -> List<Hit> {
  slots.filter(slot => slot.is_struck() and slot.hit.part is :melody).map(slot => slot.hit)
}

// If a note is struck, that's at a pitch that it's allowed. No arm is free for it at one that it
// would rather have, or at any if it's omitted. That's so of a melody note with the accompaniment
// gone.
pub spec fn is_well_placed(
  marimba: Machine,
  leeway: Leeway,
  note: Note,
  slots: [Slot],
  at: Int,
) -> Bool {
  slot = slots.get(at) else return false
  (most, tune) = (leeway.of(note.part), tune_in(slots))
  (not slot.is_struck() or is_allowed(note, slot.hit.pitch, most, tune))
    and every pitch: SmallPitch {
      if is_allowed(note, pitch, most, tune)
          and (not slot.is_struck() or prefers(note, pitch, slot.hit.pitch)) {
        has_no_arm(marimba, rivals(slots, at), Hit { ..note.hit(), pitch })
      }
    }
}

// A note that's set aside is accompaniment, and the melody has its bar. One that's left waiting is
// blocked though no note has its bar, and if it's melody then it has no room or is undecided.
pub spec fn has_reason(marimba: Machine, slots: [Slot], at: Int) -> Bool {
  slot = slots.get(at) else return false
  others = rivals(unpinned(slots), at)
  if slot.status is :set_aside {
    return slot.hit.part is :accompaniment and any other in slots {
      other.is_struck() and other.hit.part is :melody and is_unison(other.hit, slot.hit)
    }
  }

  not is_taken(slots, slot.hit) and every rail in marimba.rails {
    if is_under(rail, slot.hit) {
      is_blocked(rail, others, slot.hit)
        and (slot.hit.part is :accompaniment
          or slot.was_undecided
          or has_no_room(rail, others, slot.hit))
    }
  }
}

// There's a slot for each note, and the rails can play those that are struck.
pub spec fn is_draft(marimba: Machine, notes: [Note], slots: [Slot]) -> Bool {
  slots.size == notes.size
    and (every at, slot in slots {
      slot.hit.tick == notes[at].tick
        and slot.hit.part == notes[at].part
        and (not slot.is_struck() or has_bar(marimba, slot.hit))
    })
    and every rail in marimba.rails { is_plan(rail, slots) }
}

pub spec fn is_finished(marimba: Machine, notes: [Note], leeway: Leeway, slots: [Slot]) -> Bool {
  is_draft(marimba, notes, slots) and every at, note in notes {
    is_well_placed(marimba, leeway, note, unpinned(slots), at)
      and (slots[at].is_struck()
        or (slots[at].hit == note.hit() and has_reason(marimba, slots, at)))
  }
}

// Each note that's struck still is, at the same pitch.
pub spec fn keeps(slots: [Slot], later: [Slot]) -> Bool {
  later.size == slots.size and every at, slot in slots {
    not slot.is_struck() or (later[at].is_struck() and later[at].hit == slot.hit)
  }
}

// Each melody note is struck just if it is in `alone`, which is for the melody by itself, and at
// the same pitch.
pub spec fn plays_same_melody(notes: [Note], slots: [Slot], alone: [Slot]) -> Bool {
  slots.size == notes.size and every at, note in notes {
    if note.part is :melody {
      alone.get(notes[..at].count(earlier => earlier.part is :melody)) is some(slot)
        and slots[at].is_struck() == slot.is_struck()
        and (not slot.is_struck() or slots[at].hit == slot.hit)
    }
  }
}

pub spec fn is_as_written(note: Note, slot: Slot) -> Bool {
  slot.is_struck() and slot.hit.pitch == note.pitch
}

// The slots, with only the melody struck and the marked notes that are as written.
pub spec fn leaders(notes: [Note], slots: [Slot]) -> List<Slot> {
  range_list(0, slots.size).map(at => {
    slot = slots[at]
    leads = notes.get(at) is some(note)
      and (note.part is :melody or (note.is_marked and is_as_written(note, slot)))
    if leads { slot } else { Slot { hit: slot.hit } }
  })
}

// A marked note is struck as written, unless no arm would be free for that even with the rest of
// the accompaniment gone.
pub spec fn honors_marks(marimba: Machine, notes: [Note], slots: [Slot]) -> Bool {
  slots.size == notes.size and every at, note in notes {
    if note.is_marked and not is_as_written(note, slots[at]) {
      has_no_arm(marimba, leaders(notes, slots), note.hit())
    }
  }
}

// An omitted melody note fits at no octave that it's allowed beside the melody that's struck. A
// moved or omitted marked note doesn't fit as written beside the leading notes.
pub spec fn is_rightly_refused(
  marimba: Machine,
  leeway: Leeway,
  notes: [Note],
  slots: [Slot],
  at: Int,
) -> Bool {
  (some(note), some(slot)) = (notes.get(at), slots.get(at)) else return false
  if note.is_marked and not is_as_written(note, slot) {
    return cannot_fit(marimba, leaders(notes, slots), note.hit())
  }

  note.part is :accompaniment or slot.is_struck() or every pitch: SmallPitch {
    if is_allowed(note, pitch, leeway.melody, []) {
      cannot_fit(marimba, rivals(slots, at), Hit { ..note.hit(), pitch })
    }
  }
}

// Each marked note is struck as written just if it is in `alone`, which is for the leading notes by
// themselves.
pub spec fn plays_same_marks(notes: [Note], slots: [Slot], alone: [Slot]) -> Bool {
  slots.size == notes.size and every at, note in notes {
    if note.is_marked {
      alone.get(notes[..at].count(earlier => earlier.is_leading())) is some(slot)
        and is_as_written(note, slots[at]) == slot.is_struck()
    }
  }
}

// Returns a slot for each note, with the written pitch unless it's moved. A note is set aside if a
// moved melody note has its bar.
pub fn make(
  marimba: Machine,
  notes: [Note],
  width: Width,
  leeway: Leeway,
  effort: Effort,
) -> List<Slot> {
  proved require marimba.has_separate_rails(), is_score(notes)
  claim is_finished(marimba, notes, leeway, result)
  claim honors_marks(marimba, notes, unpinned(result))
  claim every at, slot in result {
    slot.was_undecided or is_rightly_refused(marimba, leeway, notes, unpinned(result), at)
  }

  // What a step settles depends only on what it's given, and is still so at the end.
  spec alone = notes.filter(note => note.part is :melody)
  spec written = plan_written_melody(marimba, alone, width, effort)
  spec with_moved = add_moved_melody(marimba, alone, written, width, leeway.melody, effort)
  spec with_marked =
    add_marked(marimba, notes.filter(note => note.is_leading()), with_moved, width, effort)
  spec with_unmarked = add_unmarked(marimba, notes, with_marked, width, effort)
  claim plays_same_melody(notes, result, with_moved)
  claim plays_same_marks(notes, result, with_marked)
  claim keeps(with_unmarked, result) and (leeway.accompaniment > 0 or result == with_unmarked)

  melody = notes.filter(note => note.part is :melody)
  leading = notes.filter(note => note.is_leading())
  proof melody_is_score(notes)
  proof leading_is_score(notes)

  var slots = plan_written_melody(marimba, melody, width, effort)
  slots = add_moved_melody(marimba, melody, slots, width, leeway.melody, effort)
  slots = add_marked(marimba, leading, slots, width, effort)
  slots = add_unmarked(marimba, notes, slots, width, effort)
  slots = add_moved_accompaniment(marimba, notes, slots, width, leeway.accompaniment, effort)

  proof all_turns_finish(marimba, notes, leeway, slots)
  proof settled_marks_are_honored(marimba, notes, slots)
  proof refusals_are_right(marimba, leeway, notes, slots)
  slots
}

// Plans notes that are all melody, and moves none of them. That's their turn 0.
fn plan_written_melody(
  marimba: Machine,
  notes: [Note],
  width: Width,
  effort: Effort,
) -> List<Slot> {
  proved require marimba.has_separate_rails(), is_score(notes), is_all_melody(notes)
  claim is_draft(marimba, notes, result) and have_had(marimba, notes, result, :melody, 1, [])
  claim every at, slot in result { slot.hit == notes[at].hit() }

  var slots = notes.map(note => Slot { hit: note.hit() })
  pass = passes.Pass.melody(width, effort.melody)
  passes.run(marimba, edit slots, pass)
  prove every at, note in notes { has_had(marimba, note, slots[at], rivals(slots, at), 1, []) } by {
    first_turn_is_had(marimba, notes, slots, pass, at)
  }

  slots
}

// Gives the melody notes that are left a turn at each of their other octaves, nearest first.
fn add_moved_melody(
  marimba: Machine,
  notes: [Note],
  take slots: List<Slot>,
  width: Width,
  leeway: Octaves,
  effort: Effort,
) -> List<Slot> {
  proved require marimba.has_separate_rails(), is_score(notes), is_all_melody(notes)
  proved require is_draft(marimba, notes, slots), have_had(marimba, notes, slots, :melody, 1, [])
  claim is_draft(marimba, notes, result)
    and have_had(marimba, notes, result, :melody, 2 * leeway + 1, [])
  claim keeps(old slots, result) and (leeway > 0 or result == old slots)

  for turn in 1..2 * leeway + 1 {
    // A pitch that's ruled out on one turn stays so, since later turns only add notes.
    invariant have_had(marimba, notes, slots, :melody, turn, [])

    take_turn(marimba, notes, edit slots, :melody, turn, Tune([]), width, effort.turn)
  }

  slots
}

// Fits the marked notes, as written, around the melody's slots. The notes are just those two kinds.
fn add_marked(
  marimba: Machine,
  notes: [Note],
  melody: [Slot],
  width: Width,
  effort: Effort,
) -> List<Slot> {
  spec alone = notes.filter(note => note.part is :melody)
  proved require marimba.has_separate_rails(), is_score(notes), is_draft(marimba, alone, melody)
  claim is_draft(marimba, notes, result) and are_marks_fitted(marimba, notes, result)
  claim plays_same_melody(notes, result, melody)
  claim keeps_melody_turns(marimba, alone, melody, notes, result)

  places = indexes_where(notes.size, at => notes[at].part is :melody)
  proof places_match_filter(notes, note => note.part is :melody, places)
  spread = spread_over(notes, places, melody)
  proof spread_keeps_turns(marimba, notes, places, alone, melody, spread)

  fit_as_written(marimba, notes, spread, :marked, width, effort)
}

// Fits the rest of the accompaniment, as written, around the leading notes' slots.
fn add_unmarked(
  marimba: Machine,
  notes: [Note],
  settled: [Slot],
  width: Width,
  effort: Effort,
) -> List<Slot> {
  spec leading = notes.filter(note => note.is_leading())
  proved require marimba.has_separate_rails(), is_score(notes)
  proved require is_draft(marimba, leading, settled), are_marks_fitted(marimba, leading, settled)
  claim is_draft(marimba, notes, result) and are_marks_settled(marimba, notes, result)
  claim have_had(marimba, notes, result, :accompaniment, 1, []) and is_unmoved(notes, result)
  claim every at, slot in result { is_back(notes[at], slot, result) }
  claim plays_same_marks(notes, result, settled)
  claim every melody: List<Slot> {
    if plays_same_melody(leading, settled, melody) { plays_same_melody(notes, result, melody) }
  }

  claim keeps_melody_turns(marimba, leading, settled, notes, result)

  places = indexes_where(notes.size, at => notes[at].is_leading())
  proof places_match_filter(notes, note => note.is_leading(), places)
  spread = spread_over(notes, places, settled)
  proof spread_keeps_turns(marimba, notes, places, leading, settled, spread)
  proof spread_settles_marks(marimba, notes, places, leading, settled, spread)
  proof spread_plays_same_melody(notes, places, settled, spread)

  fitted = fit_as_written(marimba, notes, spread, :unmarked, width, effort)
  slots = offer_as_written(proof_only(marimba), notes, fitted)
  proof turns_last(marimba, notes, fitted, slots, :accompaniment, 1, [])
  proof melody_turns_last(marimba, notes, spread, slots)
  proof marks_last(marimba, notes, spread, slots)
  slots
}

// Gives the accompanying notes that are left a turn at each of their other octaves, nearest first.
fn add_moved_accompaniment(
  marimba: Machine,
  notes: [Note],
  take slots: List<Slot>,
  width: Width,
  leeway: Octaves,
  effort: Effort,
) -> List<Slot> {
  spec turns = 2 * leeway + 1
  proved require marimba.has_separate_rails(), is_score(notes), is_draft(marimba, notes, slots)
  proved require have_had(marimba, notes, slots, :accompaniment, 1, [])
  proved require are_marks_settled(marimba, notes, slots)
  proved require every at, slot in slots { is_back(notes[at], slot, slots) }
  claim is_draft(marimba, notes, result) and are_marks_settled(marimba, notes, result)
  claim have_had(marimba, notes, result, :accompaniment, turns, tune_in(result))
  claim every at, slot in result { is_back(notes[at], slot, result) }
  claim grows(old slots, result) and is_same_for(:melody, old slots, result)
  claim leeway > 0 or result == old slots
  claim keeps_melody_turns(marimba, notes, old slots, notes, result)
  claim every at, note in notes {
    if note.is_marked {
      is_as_written(note, result[at]) == is_as_written(note, (old slots)[at])
    }
  }

  if leeway == 0 { return slots }

  spec first = slots
  tune =
    Tune(slots.filter(slot => slot.is_struck() and slot.hit.part is :melody).map(slot => slot.hit))
  for turn in 1..2 * leeway + 1 {
    invariant is_draft(marimba, notes, slots)
      and grows(first, slots)
      and is_same_for(:melody, first, slots)

    // As for the melody, a pitch that's ruled out on one turn stays so.
    invariant have_had(marimba, notes, slots, :accompaniment, turn, tune.given)

    take_turn(marimba, notes, edit slots, :unmarked, turn, tune, width, effort.turn)
  }

  finished = offer_as_written(proof_only(marimba), notes, slots)
  proof melody_turns_last(marimba, notes, first, finished)
  proof turns_last(marimba, notes, slots, finished, :accompaniment, turns, tune.given)
  proof same_tune(first, finished)
  proof marks_last(marimba, notes, first, finished)
  finished
}

// Returns a slot for each note. Those at some places have been planned, and the rest are waiting.
fn spread_over(notes: [Note], places: [Size], planned: [Slot]) -> List<Slot> {
  proved require is_ascending(places), planned.size == places.size
  claim result.size == notes.size
  claim every at, place in places { place < notes.size and result[place] == planned[at] }
  claim every at, note in notes { places.has(at) or result[at] == Slot { hit: note.hit() } }

  var slots = notes.map(note => Slot { hit: note.hit() })
  put_back(places, planned, edit slots)
  slots
}

// Fits one rank of accompaniment, as written, around the notes that are struck. That's its turn 0.
fn fit_as_written(
  marimba: Machine,
  notes: [Note],
  settled: [Slot],
  rank: Rank,
  width: Width,
  effort: Effort,
) -> List<Slot> {
  proved require marimba.has_separate_rails(), is_score(notes), is_draft(marimba, notes, settled)
  proved require is_unmoved(notes, settled), rank is not :melody
  claim is_draft(marimba, notes, result) and is_unmoved(notes, result)
  claim grows(settled, result) and is_same_for(:melody, settled, result)
  claim keeps_melody_turns(marimba, notes, settled, notes, result)
  claim have_had(marimba, notes, result, :accompaniment, 1, [])
  claim if rank is :marked { are_marks_decided(marimba, notes, result) }

  // A marked note that its own step left out has no room, so the beam isn't spent on it again.
  pitches = notes.map(note => {
    if note.is_marked and rank is :unmarked { none } else { some(note.pitch) }
  })

  var slots = offer(settled, pitches)
  passes.run(marimba, edit slots, :accompaniment(width, effort.accompaniment))

  // There may be room for more if the notes of earlier ranks change arms.
  take_turn(marimba, notes, edit slots, rank, 0, Tune([]), width, effort.turn)
  proof melody_turns_last(marimba, notes, settled, slots)
  slots
}

// Tries one part's unstruck notes at one octave, where they have this rank. They all go the same
// way, so no two of them can want one bar on one tick.
fn take_turn(
  marimba: Machine,
  notes: [Note],
  edit slots: List<Slot>,
  rank: Rank,
  turn: Turn,
  tune: Tune,
  width: Width,
  effort: Int,
) {
  spec part = rank.part()
  proved require marimba.has_separate_rails(), is_score(notes), is_draft(marimba, notes, slots)
  proved require part is :accompaniment or (is_all_melody(notes) and turn > 0)
  proved require have_had(marimba, notes, slots, part, turn, tune.given)
  claim is_draft(marimba, notes, slots)
    and have_had(marimba, notes, slots, part, turn + 1, tune.given)
  claim grows(old slots, slots) and (part is :melody or is_same_for(:melody, old slots, slots))
  claim if rank is :marked and turn == 0 { are_marks_decided(marimba, notes, slots) }

  pitches = notes.map(note => {
    if note.part == rank.part() { octaves.pitch_on_turn(note, turn, tune) } else { none }
  })

  spec before = slots
  slots = offer(slots, pitches)
  spec offered = slots
  pass = passes.Pass.turn(rank, width, effort)
  passes.run(marimba, edit slots, pass)
  prove every at, note in notes {
    if note.part == part {
      has_had(marimba, note, slots[at], rivals(slots, at), turn + 1, tune.given)
        and (rank is :unmarked
          or is_decided_at(marimba, note, slots[at], rivals(slots, at), pitches[at]))
    }
  } by {
    turn_is_had(marimba, notes, before, pitches, offered, slots, rank, turn, tune.given, pass, at)
  }
}

// Has each note that isn't struck wait at a new pitch. It's set aside if it's given none, or one
// that's struck on its tick.
fn offer(slots: [Slot], pitches: [SmallPitch?]) -> List<Slot> {
  proved require is_in_time(slots), pitches.size == slots.size
  claim is_offer(slots, pitches, result)

  List.filled_by(slots.size, note => {
    slot = slots[note]
    if slot.is_struck() { return slot }
    pitch = pitches[note] else return Slot { ..slot, status: :set_aside }
    status = if is_struck_with(slots, note, pitch) { Status.set_aside } else { Status.waiting }
    Slot { ..slot, hit: Hit { ..slot.hit, pitch }, status }
  })
}

fn offer_as_written(marimba: ProofOnly<Machine>, notes: [Note], slots: [Slot]) -> List<Slot> {
  proved require is_score(notes), is_draft(marimba, notes, slots)
  claim is_draft(marimba, notes, result) and are_apart(result) and grows(slots, result)
  claim every at, slot in result {
    slot.is_struck() == slots[at].is_struck() and is_back(notes[at], slot, result)
  }

  pitches = notes.map(note => some(note.pitch))
  offer(slots, pitches)
}

// Returns true if a pitch is struck on a note's tick.
fn is_struck_with(slots: [Slot], note: Size, pitch: SmallPitch) -> Bool {
  proved require is_in_time(slots), note < slots.size
  claim result == is_taken(slots, Hit { ..slots[note].hit, pitch })

  tick = slots[note].hit.tick
  var (first, end) = (note, note + 1)
  while first > 0 and slots[first - 1].hit.tick == tick {
    invariant first <= note and slots[first].hit.tick == tick

    first -= 1
  }

  while end < slots.size and slots[end].hit.tick == tick {
    invariant note < end <= slots.size and slots[end - 1].hit.tick == tick

    end += 1
  }

  slots[first..end].any(slot => slot.is_struck() and slot.hit.pitch == pitch)
}
