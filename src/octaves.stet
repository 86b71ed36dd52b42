// Which octaves a note may be moved to, and in what order they're tried.
import ./pitch { SmallPitch }
import ./score { Note, Part }

const most_octaves = 4
const semitones_per_octave = 12

pub type Octaves = Int where 0 <= it <= most_octaves

// How far each part's notes may be moved.
pub data Leeway { melody: Octaves = 0 }

// A note has a turn at each octave. Turn 0 is for its written pitch, and two more are for each
// octave further from that.
pub const most_turns = 2 * most_octaves
pub type Turn = Int where 0 <= it <= most_turns

// Of two octaves that are equally near, the one this way comes first.
table first_direction(part: Part) -> Int {
  :melody        => 1
  :accompaniment => -1
}

// Returns the pitch that a note tries on one turn, or none if it has to miss that turn.
pub fn pitch_on_turn(note: Note, turn: Turn) -> SmallPitch? {
  octaves = first_direction(note.part) * if turn % 2 == 1 { (turn + 1) / 2 } else { -turn / 2 }
  SmallPitch.of(Int(note.pitch) + semitones_per_octave * octaves)
}

test "the nearest octave comes first, and melody goes up before it goes down" {
  note = Note { tick: 0, pitch: 84, part: :melody, beat: 0.0, line: 1 }
  expect List.filled_by(9, turn => Int(pitch_on_turn(note, turn) else 0))
    == [84, 96, 72, 108, 60, 120, 48, 0, 36]
}
