// Pitches, and their names in scientific notation, in which middle C is C4.

// A MIDI note number, from C0 to G9.
pub type Pitch = Int where 12 <= it <= 127

// The same in one byte, for long lists.
pub type SmallPitch = u8 where 12 <= it <= 127

// The size of a table that has an item for each pitch.
pub const count = 128

const names: List<Text> = ["C", "C#", "D", "D#", "E", "F", "F#", "G", "G#", "A", "A#", "B"]

// Reads a name such as C4, F#3 or Bb5.
pub fn parse(word: Str) -> Pitch? {
  (letter, shift, digit) = match word.bytes {
    [letter, digit] => (letter, 0, digit)
    [letter, '#', digit] => (letter, 1, digit)
    [letter, 'b', digit] => (letter, -1, digit)
    else => return none
  }

  semitone = try names.find_where(natural => natural.size == 1 and natural[0] == letter)
  octave = try digit.to_digit(10)
  Pitch.of(12 * (octave + 1) + semitone + shift)
}

const full_names: List<Text> = List.filled_by(count, pitch => "{names[pitch % 12]}{pitch / 12 - 1}")

pub fn name(pitch: Pitch) -> Str { full_names[pitch] }

expect parse("C4") == 60 and parse("F#3") == 54 and parse("Bb5") == 82 and parse("Cb4") == 59
expect parse(each("", "C", "H4", "c4", "C##4", "C10", "Cb0", "G#9")) is none

test "a name reads back as its pitch" (pitch: Pitch) { expect parse(name(pitch)) == pitch }
