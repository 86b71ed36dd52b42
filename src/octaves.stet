// Which octaves a note may be moved to, and in what order they're tried.
import ./pitch { SmallPitch }
import ./score { Hit, Note, Part, Tick }

const most_octaves = 4
const semitones_per_octave = 12

pub type Octaves = Int where 0 <= it <= most_octaves

// How far each part's notes may be moved.
pub data Leeway { melody: Octaves = 0, accompaniment: Octaves = 0 }

// A note has a turn at each octave. Turn 0 is for its written pitch, and two more are for each
// octave further from that.
pub const most_turns = 2 * most_octaves
pub type Turn = Int where 0 <= it <= most_turns

// Of two octaves that are equally near, the one this way comes first.
table first_direction(part: Part) -> Int {
  :melody        => 1
  :accompaniment => -1
}

// The melody as it's struck, in order of time and then of pitch.
pub type Tune { hits: List<Hit> }

pub fn Tune.new(take hits: List<Hit>) -> Tune {
  hits.sort_by(hit => (hit.tick, hit.pitch))
  Tune { hits }
}

// Returns the highest pitch of the latest tick that has any, up to this one.
fn Tune.top_at(self, tick: Tick) -> SmallPitch? {
  @hits[..@hits.partition_point(hit => hit.tick <= tick)].last()?.pitch
}

// Returns the pitch that a note tries on one turn, or none if it has to miss that turn.
pub fn pitch_on_turn(note: Note, turn: Turn, tune: Tune) -> SmallPitch? {
  octaves = first_direction(note.part) * if turn % 2 == 1 { (turn + 1) / 2 } else { -turn / 2 }
  moved = try SmallPitch.of(Int(note.pitch) + semitones_per_octave * octaves)
  covers_tune = note.part is :accompaniment
    and octaves > 0
    and tune.top_at(note.tick) is some(top)
    and moved >= top

  if covers_tune { none } else { moved }
}
