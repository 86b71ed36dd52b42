// Decides which notes are struck, and at what pitch, one rank of notes after another.
//
// Which melody notes are played is settled first, by code that isn't shown the accompaniment. The
// rest may change which arm plays one of them, but never whether it's played, or at what pitch. In
// the same way, which marked notes are struck as written is settled next, without the unmarked
// ones.
part proofs/draft, proofs/marks

import ./arrange { Effort }
import ./beam { Width }
import ./indexes { indexes_where, is_ascending, put_back }
import ./machine { Machine }
import ./octaves { Leeway, Octaves, Tune, Turn, is_allowed, most_octaves, prefers, turn_of }
import ./passes
import ./pitch { SmallPitch }
import ./rail { Rail }
import ./score { Hit, Note, Part, Rank, is_score }
import ./slots as terms { Slot, Status, covers, has_no_room, is_taken, is_under, rivals, unpinned }

// The melody as it's struck.
pub spec fn tune_in(slots: [Slot]) -> List<Hit> {
  slots.filter(slot => slot.is_struck() and slot.hit.part is :melody).map(slot => slot.hit)
}

// If a note is struck, that's at a pitch that it's allowed. No arm is free for it at one that it
// would rather have, or at any if it's omitted. That's so of a melody note with the accompaniment
// gone.
pub spec fn is_well_placed(
  marimba: Machine,
  leeway: Leeway,
  note: Note,
  slots: [Slot],
  at: Int,
) -> Bool {
  slot = slots.get(at) else return false
  (most, tune) = (leeway.of(note.part), tune_in(slots))
  (not slot.is_struck() or is_allowed(note, slot.hit.pitch, most, tune))
    and every pitch: SmallPitch {
      if is_allowed(note, pitch, most, tune)
          and (not slot.is_struck() or prefers(note, pitch, slot.hit.pitch)) {
        terms.has_no_arm(marimba, rivals(slots, at), Hit { ..note.hit(), pitch })
      }
    }
}

// A note that's set aside is accompaniment, and the melody has its bar. One that's left waiting is
// blocked though no note has its bar, and if it's melody then it has no room or is undecided.
pub spec fn has_reason(marimba: Machine, slots: [Slot], at: Int) -> Bool {
  slot = slots.get(at) else return false
  others = rivals(unpinned(slots), at)
  if slot.status is :set_aside {
    return slot.hit.part is :accompaniment and any other in slots {
      other.is_struck() and other.hit.part is :melody and terms.is_unison(other.hit, slot.hit)
    }
  }

  not is_taken(slots, slot.hit) and every rail in marimba.rails {
    if is_under(rail, slot.hit) {
      terms.is_blocked(rail, others, slot.hit)
        and (slot.hit.part is :accompaniment
          or slot.was_undecided
          or has_no_room(rail, others, slot.hit))
    }
  }
}

// There's a slot for each note, and the rails can play those that are struck.
pub spec fn is_draft(marimba: Machine, notes: [Note], slots: [Slot]) -> Bool {
  slots.size == notes.size
    and (every at, slot in slots {
      slot.hit.tick == notes[at].tick
        and slot.hit.part == notes[at].part
        and (not slot.is_struck() or terms.has_bar(marimba, slot.hit))
    })
    and every rail in marimba.rails { terms.is_plan(rail, slots) }
}

pub spec fn is_finished(marimba: Machine, notes: [Note], leeway: Leeway, slots: [Slot]) -> Bool {
  is_draft(marimba, notes, slots) and every at, note in notes {
    is_well_placed(marimba, leeway, note, unpinned(slots), at)
      and (slots[at].is_struck()
        or (slots[at].hit == note.hit() and has_reason(marimba, slots, at)))
  }
}

// Each note that's struck still is, at the same pitch.
pub spec fn keeps(slots: [Slot], later: [Slot]) -> Bool {
  later.size == slots.size and every at, slot in slots {
    not slot.is_struck() or (later[at].is_struck() and later[at].hit == slot.hit)
  }
}

// Each melody note is struck just if it is in `alone`, which is for the melody by itself, and at
// the same pitch.
pub spec fn plays_same_melody(notes: [Note], slots: [Slot], alone: [Slot]) -> Bool {
  slots.size == notes.size and every at, note in notes {
    if note.part is :melody {
      alone.get(notes[..at].count(earlier => earlier.part is :melody)) is some(slot)
        and slots[at].is_struck() == slot.is_struck()
        and (not slot.is_struck() or slots[at].hit == slot.hit)
    }
  }
}

pub spec fn is_as_written(note: Note, slot: Slot) -> Bool {
  slot.is_struck() and slot.hit.pitch == note.pitch
}

// The slots, with only the melody struck and the marked notes that are as written.
pub spec fn leaders(notes: [Note], slots: [Slot]) -> List<Slot> {
  range_list(0, slots.size).map(at => {
    slot = slots[at]
    leads = notes.get(at) is some(note)
      and (note.part is :melody or (note.is_marked and is_as_written(note, slot)))
    if leads { slot } else { Slot { hit: slot.hit } }
  })
}

// A marked note is struck as written, unless no arm would be free for that even with the rest of
// the accompaniment gone.
pub spec fn honors_marks(marimba: Machine, notes: [Note], slots: [Slot]) -> Bool {
  slots.size == notes.size and every at, note in notes {
    if note.is_marked and not is_as_written(note, slots[at]) {
      terms.has_no_arm(marimba, leaders(notes, slots), note.hit())
    }
  }
}

// An omitted melody note fits at no octave that it's allowed beside the melody that's struck. A
// moved or omitted marked note doesn't fit as written beside the leading notes.
pub spec fn is_rightly_refused(
  marimba: Machine,
  leeway: Leeway,
  notes: [Note],
  slots: [Slot],
  at: Int,
) -> Bool {
  (some(note), some(slot)) = (notes.get(at), slots.get(at)) else return false
  if note.is_marked and not is_as_written(note, slot) {
    return terms.cannot_fit(marimba, leaders(notes, slots), note.hit())
  }

  note.part is :accompaniment or slot.is_struck() or every pitch: SmallPitch {
    if is_allowed(note, pitch, leeway.melody, []) {
      terms.cannot_fit(marimba, rivals(slots, at), Hit { ..note.hit(), pitch })
    }
  }
}

// Each marked note is struck as written just if it is in `alone`, which is for the leading notes by
// themselves.
pub spec fn plays_same_marks(notes: [Note], slots: [Slot], alone: [Slot]) -> Bool {
  slots.size == notes.size and every at, note in notes {
    if note.is_marked {
      alone.get(notes[..at].count(earlier => earlier.is_leading())) is some(slot)
        and is_as_written(note, slots[at]) == slot.is_struck()
    }
  }
}

// Returns a slot for each note, with the written pitch unless it's moved. A note is set aside if a
// moved melody note has its bar.
pub fn make(
  marimba: Machine,
  notes: [Note],
  width: Width,
  leeway: Leeway,
  effort: Effort,
) -> List<Slot> {
  spec alone = notes.filter(note => note.part is :melody)
  spec leading = notes.filter(note => note.is_leading())
  proved require marimba.has_separate_rails(), is_score(notes)
  claim is_finished(marimba, notes, leeway, result)
  claim keeps(accompanied(marimba, notes, width, leeway.melody, effort), result)
  claim if leeway.accompaniment == 0 {
    result == accompanied(marimba, notes, width, leeway.melody, effort)
  }

  claim plays_same_melody(notes, result, plan_melody(marimba, alone, width, leeway.melody, effort))
  claim honors_marks(marimba, notes, unpinned(result))
  claim every at, slot in result {
    slot.was_undecided or is_rightly_refused(marimba, leeway, notes, unpinned(result), at)
  }

  claim plays_same_marks(
    notes,
    result,
    plan_leading(marimba, leading, width, leeway.melody, effort),
  )

  var slots = accompanied(marimba, notes, width, leeway.melody, effort)
  proof settled_marks_are_honored(marimba, notes, slots)
  proof refusals_are_right(marimba, leeway, notes, slots)
  if leeway.accompaniment == 0 { return slots }

  spec first = slots
  tune =
    Tune(slots.filter(slot => slot.is_struck() and slot.hit.part is :melody).map(slot => slot.hit))
  proof early_turns_need_no_tune(marimba, notes, slots, 1, tune.given)
  for turn in 1..2 * leeway.accompaniment + 1 {
    invariant is_draft(marimba, notes, slots)
      and grows(first, slots)
      and is_same_for(:melody, first, slots)
    invariant have_had(marimba, notes, slots, :accompaniment, turn, tune.given)

    take_turn(marimba, notes, edit slots, :unmarked, turn, tune, width, effort.turn)
  }

  finished = offer_as_written(proof_only(marimba), notes, slots)
  proof turns_last(marimba, notes, first, finished, :melody, 2 * leeway.melody + 1, [])
  proof turns_last(
    marimba,
    notes,
    slots,
    finished,
    :accompaniment,
    2 * leeway.accompaniment + 1,
    tune.given,
  )
  proof same_tune(first, finished)
  proof all_turns_finish(marimba, notes, leeway, finished)
  proof marks_last(marimba, notes, first, finished)
  proof settled_marks_are_honored(marimba, notes, finished)
  proof refusals_are_right(marimba, leeway, notes, finished)
  finished
}

// Plans all the notes, and moves only the melody.
pub fn accompanied(
  marimba: Machine,
  notes: [Note],
  width: Width,
  leeway: Octaves,
  effort: Effort,
) -> List<Slot> {
  spec alone = notes.filter(note => note.part is :melody)
  proved require marimba.has_separate_rails(), is_score(notes)
  claim is_finished(marimba, notes, Leeway { melody: leeway }, result)
  claim have_had(marimba, notes, result, :melody, 2 * leeway + 1, [])
  claim have_had(marimba, notes, result, :accompaniment, 1, [])
  claim every at, slot in result { slot.hit.part is :melody or slot.hit == notes[at].hit() }
  claim plays_same_melody(notes, result, plan_melody(marimba, alone, width, leeway, effort))
  claim are_marks_settled(marimba, notes, result)
  claim plays_same_marks(
    notes,
    result,
    plan_leading(marimba, notes.filter(note => note.is_leading()), width, leeway, effort),
  )

  leading = notes.filter(note => note.is_leading())
  proof leading_is_score(notes)
  settled = plan_leading(marimba, leading, width, leeway, effort)
  places = indexes_where(notes.size, at => notes[at].is_leading())
  proof places_match_filter(notes, note => note.is_leading(), places)
  var slots = notes.map(note => Slot { hit: note.hit() })
  put_back(places, settled, edit slots)
  proof spread_keeps_turns(marimba, notes, places, leading, settled, slots, 2 * leeway + 1)
  proof spread_settles_marks(marimba, notes, places, leading, settled, slots)
  spec spread = slots
  spec melody = plan_melody(marimba, alone, width, leeway, effort)
  proof spread_plays_same_melody(notes, places, settled, slots, melody)
  prove plays_same_marks(notes, spread, settled)

  slots = add_unmarked(marimba, notes, slots, width, effort)
  proof turns_last(marimba, notes, spread, slots, :melody, 2 * leeway + 1, [])
  proof marks_last(marimba, notes, spread, slots)
  proof early_turns_need_no_tune(marimba, notes, slots, 1, tune_in(slots))
  proof all_turns_finish(marimba, notes, Leeway { melody: leeway }, slots)
  slots
}

// Fits the unmarked accompaniment, as written, around the leading notes that are struck.
fn add_unmarked(
  marimba: Machine,
  notes: [Note],
  settled: [Slot],
  width: Width,
  effort: Effort,
) -> List<Slot> {
  proved require marimba.has_separate_rails(), is_score(notes), is_draft(marimba, notes, settled)
  proved require is_unmoved(notes, settled)
  claim is_draft(marimba, notes, result)
    and grows(settled, result)
    and is_same_for(:melody, settled, result)
  claim have_had(marimba, notes, result, :accompaniment, 1, []) and is_unmoved(notes, result)
  claim every at, slot in result { is_back(notes[at], slot, result) }

  // The marked notes that are left have no room, so the beam isn't spent on them.
  pitches = notes.map(note => if note.is_marked { none } else { some(note.pitch) })
  var slots = offer(settled, pitches)
  passes.run(marimba, edit slots, :accompaniment(width, effort.accompaniment))

  // There may be room for more if the leading notes change arms.
  retry_as_written(marimba, notes, edit slots, :unmarked, width, effort.turn)
  finished = offer_as_written(proof_only(marimba), notes, slots)
  proof turns_last(marimba, notes, slots, finished, :accompaniment, 1, [])
  finished
}

// Gives the accompaniment its turn 0, in which any note that isn't pinned may change arms.
fn retry_as_written(
  marimba: Machine,
  notes: [Note],
  edit slots: List<Slot>,
  rank: Rank,
  width: Width,
  effort: Int,
) {
  proved require marimba.has_separate_rails(), is_score(notes), is_draft(marimba, notes, slots)
  proved require is_unmoved(notes, slots), rank is not :melody
  claim is_draft(marimba, notes, slots) and have_had(marimba, notes, slots, :accompaniment, 1, [])
  claim grows(old slots, slots) and is_same_for(:melody, old slots, slots)
  claim is_unmoved(notes, slots)
  claim if rank is :marked { is_accompaniment_decided(marimba, notes, slots) }

  take_turn(marimba, notes, edit slots, rank, 0, Tune([]), width, effort)
}

// Plans notes that are all melody or marked. A marked one is left out only if it has no room.
pub fn plan_leading(
  marimba: Machine,
  notes: [Note],
  width: Width,
  leeway: Octaves,
  effort: Effort,
) -> List<Slot> {
  proved require marimba.has_separate_rails(), is_score(notes)
  claim is_draft(marimba, notes, result) and is_unmoved(notes, result)
  claim have_had(marimba, notes, result, :melody, 2 * leeway + 1, [])
  claim have_had(marimba, notes, result, :accompaniment, 1, [])
  claim is_accompaniment_decided(marimba, notes, result)
  claim plays_same_melody(
    notes,
    result,
    plan_melody(marimba, notes.filter(note => note.part is :melody), width, leeway, effort),
  )

  var slots = around_melody(marimba, notes, width, leeway, effort)
  spec first = slots
  retry_as_written(marimba, notes, edit slots, :marked, width, effort.turn)
  proof turns_last(marimba, notes, first, slots, :melody, 2 * leeway + 1, [])
  slots
}

// Plans the melody, and then the accompaniment as written, with no regard to marks.
fn around_melody(
  marimba: Machine,
  notes: [Note],
  width: Width,
  leeway: Octaves,
  effort: Effort,
) -> List<Slot> {
  proved require marimba.has_separate_rails(), is_score(notes)
  claim is_draft(marimba, notes, result)
  claim have_had(marimba, notes, result, :melody, 2 * leeway + 1, [])
  claim every at, slot in result { slot.hit.part is :melody or slot.hit == notes[at].hit() }
  claim plays_same_melody(
    notes,
    result,
    plan_melody(marimba, notes.filter(note => note.part is :melody), width, leeway, effort),
  )

  alone = notes.filter(note => note.part is :melody)
  melody = plan_melody(marimba, alone, width, leeway, effort)
  places = indexes_where(notes.size, at => notes[at].part is :melody)
  proof places_match_filter(notes, note => note.part is :melody, places)
  var slots = notes.map(note => Slot { hit: note.hit() })
  put_back(places, melody, edit slots)
  proof spread_keeps_turns(marimba, notes, places, alone, melody, slots, 2 * leeway + 1)

  spec spread = slots
  slots = offer_as_written(proof_only(marimba), notes, slots)
  passes.run(marimba, edit slots, :accompaniment(width, effort.accompaniment))
  prove grows(spread, slots) and is_same_for(:melody, spread, slots)
  prove is_draft(marimba, notes, slots)
  proof turns_last(marimba, notes, spread, slots, :melody, 2 * leeway + 1, [])
  slots
}

// Plans notes that are all melody.
pub fn plan_melody(
  marimba: Machine,
  notes: [Note],
  width: Width,
  leeway: Octaves,
  effort: Effort,
) -> List<Slot> {
  proved require marimba.has_separate_rails(), is_score(notes), is_all_melody(notes)
  claim is_draft(marimba, notes, result)
    and have_had(marimba, notes, result, :melody, 2 * leeway + 1, [])
  claim keeps(as_written(marimba, notes, width, effort.melody), result)
  claim if leeway == 0 { result == as_written(marimba, notes, width, effort.melody) }

  var slots = as_written(marimba, notes, width, effort.melody)
  spec first = slots
  for turn in 1..2 * leeway + 1 {
    invariant is_draft(marimba, notes, slots)
      and keeps(first, slots)
      and (turn > 1 or slots == first)

    // A pitch that's ruled out on one turn stays so, since later turns only add notes.
    invariant have_had(marimba, notes, slots, :melody, turn, [])

    take_turn(marimba, notes, edit slots, :melody, turn, Tune([]), width, effort.turn)
  }

  slots
}

// Plans notes that are all melody, and moves none of them. That's their turn 0.
pub fn as_written(marimba: Machine, notes: [Note], width: Width, effort: Int) -> List<Slot> {
  proved require marimba.has_separate_rails(), is_score(notes), is_all_melody(notes)
  claim is_draft(marimba, notes, result) and have_had(marimba, notes, result, :melody, 1, [])
  claim every at, slot in result { slot.hit == notes[at].hit() }

  var slots = notes.map(note => Slot { hit: note.hit() })
  passes.run(marimba, edit slots, :melody(width, effort))
  prove every at, note in notes { has_had(marimba, note, slots[at], rivals(slots, at), 1, []) } by {
    first_turn_is_had(marimba, notes, slots, :melody(width, effort), at)
  }

  slots
}

// Tries one part's unstruck notes at one octave, where they have this rank. They all go the same
// way, so no two of them can want one bar on one tick.
fn take_turn(
  marimba: Machine,
  notes: [Note],
  edit slots: List<Slot>,
  rank: Rank,
  turn: Turn,
  tune: Tune,
  width: Width,
  effort: Int,
) {
  spec part = rank.part()
  proved require marimba.has_separate_rails(), is_score(notes), is_draft(marimba, notes, slots)
  proved require part is :accompaniment or (is_all_melody(notes) and turn > 0)
  proved require have_had(marimba, notes, slots, part, turn, tune.given)
  claim is_draft(marimba, notes, slots)
    and have_had(marimba, notes, slots, part, turn + 1, tune.given)
  claim grows(old slots, slots) and (part is :melody or is_same_for(:melody, old slots, slots))
  claim if rank is :marked and turn == 0 { is_accompaniment_decided(marimba, notes, slots) }

  pitches = notes.map(note => {
    if note.part == rank.part() { octaves.pitch_on_turn(note, turn, tune) } else { none }
  })

  spec before = slots
  slots = offer(slots, pitches)
  spec offered = slots
  pass = passes.Pass.turn(rank, width, effort)
  passes.run(marimba, edit slots, pass)
  prove every at, note in notes {
    if note.part == part {
      has_had(marimba, note, slots[at], rivals(slots, at), turn + 1, tune.given)
        and (rank is :unmarked
          or is_decided_at(marimba, note, slots[at], rivals(slots, at), pitches[at]))
    }
  } by {
    turn_is_had(marimba, notes, before, pitches, offered, slots, rank, turn, tune.given, pass, at)
  }
}

// Has each note that isn't struck wait at a new pitch. It's set aside if it's given none, or one
// that's struck on its tick.
fn offer(slots: [Slot], pitches: [SmallPitch?]) -> List<Slot> {
  proved require is_in_time(slots), pitches.size == slots.size
  claim is_offer(slots, pitches, result)

  List.filled_by(slots.size, note => {
    slot = slots[note]
    if slot.is_struck() { return slot }
    pitch = pitches[note] else return Slot { ..slot, status: :set_aside }
    status = if is_struck_with(slots, note, pitch) { Status.set_aside } else { Status.waiting }
    Slot { ..slot, hit: Hit { ..slot.hit, pitch }, status }
  })
}

fn offer_as_written(marimba: ProofOnly<Machine>, notes: [Note], slots: [Slot]) -> List<Slot> {
  proved require is_score(notes), is_draft(marimba, notes, slots)
  claim is_draft(marimba, notes, result) and terms.are_apart(result) and grows(slots, result)
  claim every at, slot in result {
    slot.is_struck() == slots[at].is_struck() and is_back(notes[at], slot, result)
  }

  pitches = notes.map(note => some(note.pitch))
  offer(slots, pitches)
}

// Returns true if a pitch is struck on a note's tick.
fn is_struck_with(slots: [Slot], note: Size, pitch: SmallPitch) -> Bool {
  proved require is_in_time(slots), note < slots.size
  claim result == is_taken(slots, Hit { ..slots[note].hit, pitch })

  tick = slots[note].hit.tick
  var (first, end) = (note, note + 1)
  while first > 0 and slots[first - 1].hit.tick == tick {
    invariant first <= note and slots[first].hit.tick == tick

    first -= 1
  }

  while end < slots.size and slots[end].hit.tick == tick {
    invariant note < end <= slots.size and slots[end - 1].hit.tick == tick

    end += 1
  }

  slots[first..end].any(slot => slot.is_struck() and slot.hit.pitch == pitch)
}
