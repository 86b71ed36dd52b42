// Which octaves a note may be moved to, and in what order they're tried.
import ./pitch { SmallPitch }
import ./score { Hit, Note, Part, Tick }

pub const most_octaves = 4
const semitones_per_octave = 12

pub type Octaves = Int where 0 <= it <= most_octaves

// How far each part's notes may be moved.
pub data Leeway { melody: Octaves = 0, accompaniment: Octaves = 0 }

pub spec fn Leeway.of(self, part: Part) -> Octaves {
  if part is :melody { @melody } else { @accompaniment }
}

// No melody is struck by this tick, or else the latest tick that has any has a higher pitch.
spec fn is_below(tune: [Hit], tick: Int, pitch: Int) -> Bool {
  (every hit in tune { hit.tick > tick }) or any top in tune {
    top.tick <= tick
      and pitch < top.pitch
      and every hit in tune { not (top.tick < hit.tick <= tick) }
  }
}

// A note may be struck at this pitch, if it may move so far and `tune` is the melody that's struck.
pub spec fn is_allowed(note: Note, pitch: Int, leeway: Int, tune: [Hit]) -> Bool {
  semitones = (pitch - note.pitch).abs()
  semitones % 12 == 0
    and semitones <= 12 * leeway
    and (note.part is :melody or pitch <= note.pitch or is_below(tune, note.tick, pitch))
}

// A note would rather have one pitch than another.
pub spec fn prefers(note: Note, pitch: Int, other: Int) -> Bool {
  (near, far) = ((pitch - note.pitch).abs(), (other - note.pitch).abs())
  near < far or (near == far and if note.part is :melody { pitch > other } else { pitch < other })
}

// A note has a turn at each octave. Turn 0 is for its written pitch, and two more are for each
// octave further from that.
pub const most_turns = 2 * most_octaves
pub type Turn = Int where 0 <= it <= most_turns

pub spec fn turn_of(note: Note, pitch: Int) -> Int {
  goes_first = if note.part is :melody { pitch > note.pitch } else { pitch < note.pitch }
  2 * ((pitch - note.pitch).abs() / 12) - if goes_first { 1 } else { 0 }
}

// Of two octaves that are equally near, the one this way comes first.
table first_direction(part: Part) -> Int {
  :melody        => 1
  :accompaniment => -1
}

// The melody as it's struck. `hits` has those that were given, in order of time and then of pitch.
pub type Tune { hits: List<Hit>, pub readonly given: ProofOnly<List<Hit>> }
  claim (every hit in @hits { @given.has(hit) }) and every hit in @given { @hits.has(hit) }
  claim every j in 0..@hits.size {
    every i in 0..j {
      (@hits[i].tick, @hits[i].pitch) <= (@hits[j].tick, @hits[j].pitch)
    }
  }

pub fn Tune.new(take hits: List<Hit>) -> Tune {
  claim result.given == old hits

  spec given = hits
  hits.sort_by(hit => (hit.tick, hit.pitch))
  Tune { hits, given: proof_only(given) }
}

// Returns true if a pitch is at or above the top of the latest tick that has any, up to this one.
fn Tune.is_covered_by(self, tick: Tick, pitch: SmallPitch) -> Bool {
  claim result == not is_below(@given, tick, pitch)

  count = @hits.partition_point(hit => hit.tick <= tick)
  count > 0 and pitch >= @hits[count - 1].pitch
}

// Returns the pitch that a note tries on one turn, or none if it has to miss that turn.
pub fn pitch_on_turn(note: Note, turn: Turn, tune: Tune) -> SmallPitch? {
  claim every pitch: SmallPitch {
    (result == pitch)
      == (is_allowed(note, pitch, most_octaves, tune.given) and turn_of(note, pitch) == turn)
  }

  octaves = first_direction(note.part) * if turn % 2 == 1 { (turn + 1) / 2 } else { -turn / 2 }
  moved = try SmallPitch.of(Int(note.pitch) + semitones_per_octave * octaves)
  is_rising_accompaniment = note.part is :accompaniment and octaves > 0
  if is_rising_accompaniment and tune.is_covered_by(note.tick, moved) { none } else { moved }
}
