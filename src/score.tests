import random

fn describe(text: Str) -> Text {
  notes = parse(text) catch mistake { return "{mistake.line else 0}: {mistake.message}" }
  notes
    .map(note => {
      "{note.tick} {pitch.name(note.pitch)}{if note.is_marked { "!" } else { "" }} {note.part.name}"
    })
    .join(", ")
}

test "phrases are merged in order of time" {
  expect describe("tempo 120\nmelody 1 1/2 E5 . G5\naccompaniment 0.5 1 G3+C3 E3")
    == "250 C3 accompaniment, 250 G3 accompaniment, 500 E5 melody, 750 E3 accompaniment, 1000 G5 melody"
}

test "a beat goes to the nearest tick, and triplets don't drift" {
  notes = parse("tempo 60\nmelody 0 1/3 {"C4 ".repeat(3001)}")
  expect notes[1].tick == 333 and notes[2].tick == 667 and notes[3000].tick == 1_000_000
  expect notes[3000].beat == 1000.0 and notes[3000].line == 2
}

test "a unison is one note, and it's the melody's" {
  expect describe("tempo 60\naccompaniment 0 1 Db4\nmelody 0 1 C#4+C#4") == "0 C#4 melody"
}

test "a mark is for just the pitch that it follows" {
  expect describe("tempo 60\naccompaniment 0 1 C#3! E4+C3! G3!+E4 # so!")
    == "0 C#3! accompaniment, 1000 C3! accompaniment, 1000 E4 accompaniment, "
      + "2000 G3! accompaniment, 2000 E4 accompaniment"
}

test "a unison is marked if either note is, unless either is melody" {
  (first, second) = each(("C4", "C4!"), ("C4!", "C4"), ("C4!", "C4!"))
  expect describe("tempo 60\naccompaniment 0 1 {first}+{second}") == "0 C4! accompaniment"

  text = "tempo 60\naccompaniment 0 1 {first}\naccompaniment 0 1 {second}"
  expect describe(text) == "0 C4! accompaniment"
  expect parse(text)[0].line == if first == "C4!" { 2 } else { 3 }
  expect describe("{text}\nmelody 0 1 C4") == "0 C4 melody"
}

test "a mark anywhere else, or a second one, is a mistake" {
  chord = each("C3!!", "!C3", "C!3", "!", ".!", "C3+!", "C3!E3", "C3!!+E3")
  expect describe("tempo 1\naccompaniment 0 1 C4 {chord}")
    == "2: {chord} isn't a pitch, a chord or a rest"
  expect describe("tempo 1\nmelody 0 1 C4!+E4")
    == "2: C4!+E4 is melody, and only accompaniment can be marked"
  expect describe(
    "tempo 1\n{each("accompaniment! 0 1", "accompaniment 0! 1", "accompaniment 0 1!")} C4"
  ).starts_with("2: ")
  expect describe("tempo 1!").starts_with("1: ")
}

test "a piece can last twelve hours and no longer" {
  expect describe("tempo 60000\nmelody 43200000 1 C4") == "43200000 C4 melody"
  expect describe("tempo 60000\nmelody 43200000 1 C4 D4")
    == "2: D4 is more than 12 hours into the piece"
}

test "each mistake is explained" {
  expect describe("") == "0: there's no tempo"
  expect describe("tempo") == "1: expected: tempo BEATS_PER_MINUTE"
  expect describe("tempo 0") == "1: the tempo must be a whole number from 1 to 60000, not 0"
  expect describe("tempo 1\ntempo 2") == "2: a score has only one tempo"
  expect describe("melody 0 1 C4") == "1: the tempo must come before the notes"
  expect describe("bass 0 1 C4") == "1: a line must begin with tempo, melody or accompaniment"
  expect describe("tempo 1\nmelody 0 C4") == "2: expected: melody START STEP NOTES..."
  expect describe("tempo 1\nmelody 0 0 C4") == "2: the step must be more than 0"
  expect describe("tempo 1\nmelody 0 1 C4+") == "2: C4+ isn't a pitch, a chord or a rest"

  word = each("-1", "1/0", "1/2/3", ".", "1.2.3", "0.1234567890x", "99999999999999999999")
  expect describe("tempo 1\nmelody {word} 1 C4")
    == "2: {word} isn't a number of beats, such as 3, 1.5 or 2/3"
}

test "no fraction overflows" (a: u64, b: u32, c: u64, d: u32, tempo: u16) {
  _ = describe("tempo {tempo}\nmelody {a}/{b} {c}/{d} C4 . D4")
}

test "the order of the lines doesn't change the notes" (seed: u32) {
  var rng = random.new(seed)
  var phrases = List.filled_by(60, index => {
    part = Part.all[rng.below(2)]
    mark = if part is :accompaniment and rng.chance(0.4) { "!" } else { "" }
    chords: List<Text> = ["C4{mark}", "E4{mark}+C4", "."]
    words = List.filled_by(1 + rng.below(3), _ => chords[rng.below(3)]).join(" ")
    "{part.name} {index / 2} 1 {words}"
  })

  in_order = describe("tempo 60\n{phrases.join("\n")}")
  rng.shuffle(edit phrases)
  expect describe("tempo 60\n{phrases.join("\n")}") == in_order
}

test "a beat may have many decimal places, as a script would write it" {
  expect describe("tempo 120\nmelody 500.3333333 1 C4") == "250167 C4 melody"
  expect describe("tempo 120\nmelody 4295.000000 1 C4") == "2147500 C4 melody"
  expect describe("tempo 60\nmelody 0 0.3333333333333333 C4 D4 E4 F4")
    == "0 C4 melody, 333 D4 melody, 667 E4 melody, 1000 F4 melody"
}

test "any decimal beat within twelve hours goes on its nearest tick" (seed: u32) {
  var rng = random.new(seed)
  tempo = 1 + rng.below([300, 60_000][rng.below(2)])
  [start, step] = List.filled_by(2, _ => {
    places = List.filled_by(rng.below(25), _ => "{rng.below(10)}").join("")
    "{1 + rng.below(200 * tempo)}.{places}"
  }) else panic("there are two")

  notes = parse("tempo {tempo}\nmelody {start} {step} C4 C4 C4")
  expect notes.size == 3
  for index, note in notes {
    beat = (start.to_float() else 0.0) + F64(index) * (step.to_float() else 0.0)
    expect (F64(note.tick) - beat * 60_000.0 / F64(tempo)).abs() < 0.501
  }
}

test "the largest numbers are too late, and don't overflow" {
  start = each("99999999999", "9223372036.854775807", "4294967295.999999999999", "1/4294967295")
  expect describe("tempo 60000\nmelody {start} 4294967295.999999999 {". ".repeat(100_000)}C4")
    == "2: C4 is more than 12 hours into the piece"
}
