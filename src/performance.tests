import random
import sim
import tasks
import ./machine
import ./model
import ./pitch
import ./plan
import ./samples
import ./score { Note }

fn all_hits(performance: Performance) -> List<Hit> {
  var all = List<Hit>()
  performance.run(hit => all.push(hit))
  all
}

test "each note is heard on its tick or is omitted, and nothing else is heard" (seed: u32) {
  var rng = random.new(seed)
  from_c4_and_c5 = [60, 72].map(lowest => List.filled_by(8, at => lowest + at))
  marimba = model.tiny_machine(edit rng, from_c4_and_c5)
  var notes = List<Note>()
  for tick in 0..30 {
    for pitch in 60..81 {
      part = if rng.chance(0.3) { Part.melody } else { Part.accompaniment }
      if rng.chance(0.1) {
        notes.push(Note { tick: i32(tick), pitch: u8(pitch), part, beat: 0.0, line: 1 })
      }
    }
  }

  entries = plan.make(marimba, notes, 1 + rng.below(8))
  hits = all_hits(Performance(marimba, entries))
  var struck = 0
  for index, note in notes {
    is_heard = hits.has(Hit { tick: note.tick, pitch: note.pitch, part: note.part })
    expect is_heard == (entries[index].outcome is :struck(_, _, _))
    struck += Int(is_heard)
  }

  expect hits.size == struck
}

test "the hammers play the plan on any rails, from the crawling to the instant" (seed: u32) {
  var rng = random.new(seed)
  marimba = samples.any_machine(edit rng)
  var text = "tempo 60000", tick = samples.pick(edit rng, [0, 0, 0, 200_000])
  for _ in 0..40 {
    part = samples.pick(edit rng, Part.all)
    text.add("\n{part.name} {tick} 1 {pitch.name(58 + rng.below(44))}")
    tick += rng.below(samples.pick(edit rng, [1, 3, 30, 200, 9000]))
  }

  entries = plan.make(marimba, score.parse(text), 1 + rng.below(8))
  expect all_hits(Performance(marimba, entries)) == planned_hits(entries)
}

test "at the limits of length, speed and delay, a leap is played just if there's time for it" {
  (speed, delay, spare) = (each(1, 7, 999_999, 1_000_000), each(0, 30_000), each(-1, 0))
  marimba = machine.parse(
    "rail r length 8000\narm a width 1 speed {speed} delay {delay}\nbar C4 at 0\nbar D4 at 8000"
  )

  ticks = Int(8_000_000).ceil_div(speed) + delay + spare
  notes = score.parse("tempo 60000\nmelody 0 1 C4\naccompaniment {ticks} 1 D4")
  entries = plan.make(marimba, notes, 8)
  expect all_hits(Performance(marimba, entries)).map(hit => Int(hit.tick))
    == if spare == 0 { [0, ticks].list() } else { [0].list() }
  expect spare == 0 or (entries[1].outcome is :blocked(_, obstacle) and obstacle.shortfall == 1)
}

fn two_notes() -> (Performance, List<Entry>) {
  marimba =
    machine.parse("rail r length 9\narm a width 1 speed 1000 delay 5\nbar C4 at 0\nbar D4 at 9")
  entries = plan.make(marimba, score.parse("tempo 60000\nmelody 0 14 C4 D4"), 1)
  performance = Performance(marimba, entries)
  performance.check(entries)
  (performance, entries)
}

test "a hammer is fired before the piece begins, for a note on tick 0" {
  expect all_hits(two_notes().0).map(hit => (Int(hit.tick), Int(hit.pitch))) == [(0, 60), (14, 62)]
}

test "a hammer that's fired a tick early or late stops the performance" {
  sim.allow_panics(1)
  var (performance, entries) = two_notes()
  performance.tracks[0].firings[each(0, 1)].tick += each(-1, 1)
  expect tasks.isolated(() => performance.check(entries)) fails tasks.StopReport { .. }
}

test "a hammer that's never fired, or a hit that isn't in the plan, stops the performance" {
  sim.allow_panics(1)
  var (performance, entries) = two_notes()
  note = each(0, 1)
  if each(true, false) {
    _ = performance.tracks[0].firings.remove(note)
  } else {
    entries[note].outcome = :no_bar
  }

  expect tasks.isolated(() => performance.check(entries)) fails tasks.StopReport { .. }
}

test "a moved note is hit at its new pitch, even if that passes another on its tick" {
  marimba = machine.parse("""
    rail r length 900
    arm a width 9 speed 900 delay 5
    arm b width 9 speed 900 delay 5
    bar E4 at 0
    bar C5 at 900
    """)
  notes = score.parse("tempo 60\naccompaniment 1 1 C4\nmelody 1 1 E4")
  entries = [
    Entry { note: notes[0], outcome: :struck(0, 1, 72) },
    Entry { note: notes[1], outcome: :struck(0, 0, 64) },
  ]

  performance = Performance(marimba, entries)
  performance.check(entries)
  expect all_hits(performance) == [
    Hit { tick: 1000, pitch: 64, part: :melody },
    Hit { tick: 1000, pitch: 72, part: :accompaniment },
  ]
}
