// Decides which notes are struck, one rank of notes after another.
//
// Which melody notes are played is settled first, by code that isn't shown the accompaniment. The
// rest may change which arm plays one of them, but never whether it's played, or at what pitch.
import ./arrange { Effort }
import ./beam { Width }
import ./machine { Machine }
import ./octaves { Leeway, Octaves, Tune, Turn }
import ./passes
import ./pitch { SmallPitch }
import ./score { Hit, Note, Part }
import ./slots { Slot, Status }

// Returns a slot for each note, with the written pitch unless it's moved. A note is set aside if a
// moved melody note has its bar. The notes have to be in order of time, and then of pitch.
pub fn make(
  marimba: Machine,
  notes: [Note],
  width: Width,
  leeway: Leeway,
  effort: Effort,
) -> List<Slot> {
  var slots = accompanied(marimba, notes, width, leeway.melody, effort)
  if leeway.accompaniment == 0 { return slots }

  // The melody may now change arms too, which can make room for more notes as they're written. So
  // this begins with turn 0.
  tune = tune_of(slots)
  for turn in 0..2 * leeway.accompaniment + 1 {
    take_turn(marimba, notes, edit slots, :accompaniment, turn, tune, effort.turn)
  }

  offer_as_written(notes, slots)
}

// Does all of that but move the accompaniment.
pub fn accompanied(
  marimba: Machine,
  notes: [Note],
  width: Width,
  leeway: Octaves,
  effort: Effort,
) -> List<Slot> {
  alone = notes.filter(note => note.part is :melody)
  melody = plan_melody(marimba, alone, width, leeway, effort)
  var slots = offer_as_written(notes, with_accompaniment(melody, notes))
  passes.run(marimba, edit slots, :accompaniment(width, effort.accompaniment))
  slots
}

// Plans notes that are all melody.
pub fn plan_melody(
  marimba: Machine,
  notes: [Note],
  width: Width,
  leeway: Octaves,
  effort: Effort,
) -> List<Slot> {
  var slots = notes.map(note => Slot { hit: note.hit() })
  passes.run(marimba, edit slots, :melody(width, effort.melody))
  for turn in 1..2 * leeway + 1 {
    take_turn(marimba, notes, edit slots, :melody, turn, Tune([]), effort.turn)
  }

  slots
}

fn tune_of(slots: [Slot]) -> Tune {
  Tune(slots.filter(slot => slot.is_struck() and slot.hit.part is :melody).map(slot => slot.hit))
}

// Tries one part's unstruck notes at one octave. They all go the same way, so no two of them can
// want one bar on one tick.
fn take_turn(
  marimba: Machine,
  notes: [Note],
  edit slots: List<Slot>,
  part: Part,
  turn: Turn,
  tune: Tune,
  effort: Int,
) {
  pitches = notes.map(note => {
    if note.part == part { octaves.pitch_on_turn(note, turn, tune) } else { none }
  })

  slots = offer(slots, pitches)
  passes.run(marimba, edit slots, :turn(effort))
}

// Has each note that isn't struck wait at a new pitch. It's set aside if it's given none, or one
// that's struck on its tick.
fn offer(slots: [Slot], pitches: [SmallPitch?]) -> List<Slot> {
  List.filled_by(slots.size, note => {
    slot = slots[note]
    if slot.is_struck() { return slot }
    wanted = pitches[note] else return Slot { ..slot, status: :set_aside }
    status = if is_struck_with(slots, note, wanted) { Status.set_aside } else { Status.waiting }
    Slot { ..slot, hit: Hit { ..slot.hit, pitch: wanted }, status }
  })
}

fn offer_as_written(notes: [Note], slots: [Slot]) -> List<Slot> {
  offer(slots, notes.map(note => some(note.pitch)))
}

// Returns true if a pitch is struck on a note's tick.
fn is_struck_with(slots: [Slot], note: Size, wanted: SmallPitch) -> Bool {
  tick = slots[note].hit.tick
  var (first, end) = (note, note + 1)
  while first > 0 and slots[first - 1].hit.tick == tick { first -= 1 }
  while end < slots.size and slots[end].hit.tick == tick { end += 1 }
  slots[first..end].any(slot => slot.is_struck() and slot.hit.pitch == wanted)
}

// Turns the slots of the melody into those of all the notes.
fn with_accompaniment(melody: [Slot], notes: [Note]) -> List<Slot> {
  var slots = notes.map(note => Slot { hit: note.hit() })
  for at, note in melody_notes(notes) { slots[note] = melody[at] }
  slots
}

fn melody_notes(notes: [Note]) -> List<Size> {
  var chosen = List<Size>()
  for at, note in notes {
    if note.part is :melody { chosen.push(at) }
  }

  chosen
}
