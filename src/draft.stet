// Decides which notes are struck, one rank of notes after another.
//
// Which melody notes are played is settled first, by code that isn't shown the accompaniment. The
// rest may change which arm plays one of them, but never whether it's played.
import ./arrange { Effort }
import ./beam { Width }
import ./machine { Machine }
import ./passes
import ./score { Note }
import ./slots { Slot }

// Returns a slot for each note. The notes have to be in order of time.
pub fn make(marimba: Machine, notes: [Note], width: Width, effort: Effort) -> List<Slot> {
  melody = plan_melody(marimba, notes.filter(note => note.part is :melody), width, effort.melody)
  var slots = with_accompaniment(melody, notes)
  passes.run(marimba, edit slots, :accompaniment(width, effort.accompaniment))
  slots
}

// Plans notes that are all melody.
pub fn plan_melody(marimba: Machine, notes: [Note], width: Width, effort: Int) -> List<Slot> {
  var slots = notes.map(note => Slot { hit: note.hit() })
  passes.run(marimba, edit slots, :melody(width, effort))
  slots
}

// Turns the slots of the melody into those of all the notes.
fn with_accompaniment(melody: [Slot], notes: [Note]) -> List<Slot> {
  var slots = notes.map(note => Slot { hit: note.hit() })
  for at, note in melody_notes(notes) { slots[note] = melody[at] }
  slots
}

fn melody_notes(notes: [Note]) -> List<Size> {
  var chosen = List<Size>()
  for at, note in notes {
    if note.part is :melody { chosen.push(at) }
  }

  chosen
}
