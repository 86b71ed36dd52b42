// Reads a score, and puts each of its notes on a tick. README.md gives the format.
import parallel
import ./lines { Line, Mistake }
import ./pitch { SmallPitch }

pub const ticks_per_second = 1000
const ticks_per_minute = 60 * ticks_per_second

// Twelve hours of sound is about all that a WAV file can hold.
pub const max_tick = 12 * 60 * ticks_per_minute

pub type Tick = Int where 0 <= it <= max_tick
pub type SmallTick = i32 where 0 <= it <= max_tick  // The same in half the room, for long lists.
pub type Part = melody | accompaniment

// The beat and the line are only for finding the note in the score.
pub data Note {
  tick: SmallTick,
  pitch: SmallPitch,
  part: Part,
  is_marked: Bool = false,
  beat: F64,
  line: Int,
} where part is :accompaniment or not is_marked

// Where notes want the same room, the one of the earlier rank has it.
pub type Rank = melody | marked | unmarked

pub fn Rank.part(self) -> Part {
  if self is :melody { :melody } else { :accompaniment }
}

// A mark only counts at the written pitch.
pub fn Note.rank_at(self, struck: SmallPitch) -> Rank {
  if @part is :melody {
    :melody
  } else if @is_marked and struck == @pitch {
    :marked
  } else {
    :unmarked
  }
}

// The leading notes are planned before the rest are looked at.
pub fn Note.is_leading(self) -> Bool { @part is :melody or @is_marked }

// A note as it's heard. The part only says how hard the hammer hits.
pub data Hit { tick: SmallTick, pitch: SmallPitch, part: Part }

// The hits are in order of time, and then of pitch.
pub spec fn are_in_order(hits: [Hit]) -> Bool {
  every j in 0..hits.size {
    every i in 0..j {
      (hits[i].tick, hits[i].pitch) <= (hits[j].tick, hits[j].pitch)
    }
  }
}

pub fn Note.hit(self) -> Hit { Hit { tick: @tick, pitch: @pitch, part: @part } }

// A number of beats. It's kept as a fraction so that triplets never drift.
data Beats { top: Int, bottom: u32 } where top >= 0 and bottom > 0

// A decimal is rounded to this many places, the most that `bottom` has room for.
const most_places = 9

// The notes are in order of time and then of pitch, and no pitch is there twice for one tick.
pub spec fn is_score(notes: [Note]) -> Bool {
  every j in 0..notes.size {
    every i in 0..j {
      (notes[i].tick, notes[i].pitch) < (notes[j].tick, notes[j].pitch)
    }
  }
}

// Returns the notes in order of time, and then of pitch. Where a pitch is written twice for one
// tick, one strike plays both, so it's one note. That's the one of the earlier rank.
pub fn parse(text: Str) -> List<Note> {
  claim if succeeds { is_score(result) }

  var notes = List<Note>(), is_sorted = true, tempo: Int? = none
  lines.each_line(text, line => {
    invariant if is_sorted { is_in_order(notes) }

    if line.words is ["tempo", ..] {
      if tempo is not none { fail line.mistake("a score has only one tempo") }
      [_, word] = line.words else fail line.mistake("expected: tempo BEATS_PER_MINUTE")
      tempo = line.whole_number(word, "the tempo", 1, ticks_per_minute)
    } else {
      part = Part.from_name(line.words[0])
        else fail line.mistake("a line must begin with tempo, melody or accompaniment")
      beats_per_minute = tempo else fail line.mistake("the tempo must come before the notes")
      first = notes.size
      add_phrase(edit notes, line, part, beats_per_minute)
      is_sorted = is_sorted and sort_in(edit notes, first)
    }
  })

  if tempo is none { fail Mistake { line: none, message: "there's no tempo" } }
  if not is_sorted { parallel.sort_by(edit notes, order) }
  notes.dedup_by(note => (note.tick, note.pitch))
  notes
}

fn order(note: Note) -> Int {
  (Int(note.tick) * pitch.count + note.pitch) * Rank.all.size + Int(note.rank_at(note.pitch))
}

spec fn is_in_order(notes: [Note]) -> Bool {
  every j in 0..notes.size {
    every i in 0..j { order(notes[i]) <= order(notes[j]) }
  }
}

// None of the notes from `first` on is earlier than that one.
spec fn starts_at(notes: [Note], first: Int) -> Bool {
  0 <= first <= notes.size and every at in first..notes.size { notes[at].tick >= notes[first].tick }
}

// Sorts the notes from `first` on in among the sorted ones before them. Most scores are written
// roughly in order, so that's quick and needs little room. Where it wouldn't be, this returns
// false.
fn sort_in(edit notes: [Note], first: Size) -> Bool {
  proved require starts_at(notes, first)
  claim if result and is_in_order((old notes)[..first]) { is_in_order(notes) }

  tick = notes.get(first)?.tick else return true
  overlap_start = notes[..first].partition_point(note => note.tick < tick)
  if first - overlap_start > 16 * (notes.size - first) { return false }
  notes[overlap_start..].sort_by(order)
  true
}

fn add_phrase(edit notes: List<Note>, line: Line, part: Part, tempo: Int) {
  require tempo > 0
  claim starts_at(notes, old notes.size) and identical(notes[..old notes.size], old notes)

  spec first = notes.size
  if line.words.size < 4 {
    fail line.mistake("expected: {part.name} START STEP NOTES...")
  }

  start = read_beats(line, line.words[1])
  step = read_beats(line, line.words[2])
  if step.top == 0 { fail line.mistake("the step must be more than 0") }

  for index, chord in line.words[3..] {
    if chord == "." { continue }
    top = i128(start.top) * step.bottom + i128(index) * step.top * start.bottom
    bottom = i128(start.bottom) * step.bottom

    // A beat lasts at least a tick, so the first test only keeps the product from overflowing.
    if top > bottom * (max_tick + 1) { fail too_late(line, chord) }
    nearest = (2 * top * ticks_per_minute + bottom * tempo) / (2 * bottom * tempo)
    if nearest > max_tick { fail too_late(line, chord) }

    beat = F64(top) / F64(bottom)
    for written in chord.split('+') {
      invariant notes.size == first or notes[first].tick <= nearest

      note_pitch = pitch.parse(written.strip_suffix("!") else written)
        else fail line.mistake("{chord} isn't a pitch, a chord or a rest")
      is_marked = written.ends_with("!")
      if is_marked and part is :melody {
        fail line.mistake("{chord} is melody, and only accompaniment can be marked")
      }

      notes.push(Note {
        tick: i32(nearest),
        pitch: u8(note_pitch),
        part,
        is_marked,
        beat,
        line: line.number,
      })
    }
  }
}

fn too_late(line: Line, chord: Str) -> Mistake {
  line.mistake("{chord} is more than 12 hours into the piece")
}

fn read_beats(line: Line, word: Str) -> Beats {
  parse_beats(word) else fail line.mistake("{word} isn't a number of beats, such as 3, 1.5 or 2/3")
}

fn parse_beats(word: Str) -> Beats? {
  if word.cut('/') is (top, some(bottom)) {
    return fraction(try top.parse_digits(10), try bottom.parse_digits(10))
  }

  (whole, decimals) = word.cut('.')
  places = decimals else ""
  if not places.bytes.all(byte => byte.is_digit()) { return none }
  kept = places.first_bytes(most_places)
  rounds_up = places.get(most_places) is some('5'..='9')
  digits = try "{whole}{kept}".parse_digits(10)
  fraction(try digits.checked_add(Int(rounds_up)), Int(10).pow(kept.size))
}

fn fraction(top: Int, bottom: Int) -> Beats? {
  if bottom == 0 { return none }
  Beats { top, bottom: try u32.of(bottom) }
}
