// The pitches that a note tries on its turns, with 0 for one that it misses.
fn turns_of(part: Part, tick: Tick, written: SmallPitch, tune: [(Tick, SmallPitch)]) -> List<Int> {
  note = Note { tick: i32(tick), pitch: written, part, beat: 0.0, line: 1 }
  hits = tune.map(((at, struck)) => Hit { tick: i32(at), pitch: struck, part: :melody })
  List.filled_by(most_turns + 1, turn => Int(pitch_on_turn(note, turn, Tune(hits)) else 0))
}

test "the nearest octave comes first, and melody goes up before it goes down" {
  expect turns_of(:melody, 0, 84, [(0, 60)]) == [84, 96, 72, 108, 60, 120, 48, 0, 36]
}

test "accompaniment goes down first, and has no limit before the tune begins" {
  expect turns_of(:accompaniment, 4, 48, [(5, 50)]) == [48, 36, 60, 24, 72, 12, 84, 0, 96]
}

test "accompaniment that moves up stays below the top of the tune's latest tick" {
  tune: List<(Tick, SmallPitch)> = [(2, 100), (5, 72), (5, 50), (9, 40)]
  expect turns_of(:accompaniment, each(5, 8), 48, tune) == [48, 36, 60, 24, 0, 12, 0, 0, 0]
}

test "accompaniment may be above the tune as it's written, or when it moves down" {
  expect turns_of(:accompaniment, 0, 84, [(0, 40)]) == [84, 72, 0, 60, 0, 48, 0, 36, 0]
}
