import ./draft { Effort }
import ./machine
import ./plan
import ./score

const two_arms = """
  rail front length 300
  arm low width 200 speed 1000 delay 20
  arm high width 200 speed 2000 delay 10
  bar C4 at 0
  bar D4 at 100
  bar E4 at 150
  bar F4 at 200
  bar G4 at 300
  """

// A beat is a tick.
fn omitted(phrases: Str) -> Text {
  marimba = machine.parse(two_arms)
  Wording.plain(marimba)
    .list(:omitted, plan.make(marimba, score.parse("tempo 60000\n{phrases}"), 8))
}

test "a note that no arm can ever play is blamed on the machine" {
  expect omitted("melody 5.25 1 A4")
    == "0:00.005 melody A4 (line 2, beat 5.25): the machine has no such bar\n"
  expect omitted("melody 10 1 E4")
    == "0:00.010 melody E4 (line 2, beat 10): rail front is too short for any arm to get there\n"
}

test "the time that the list asks for is just enough" {
  expect omitted("accompaniment 0 1 D4\nmelody 109 1 F4")
    == "0:00.000 accompaniment D4 (line 2, beat 0): "
      + "front/low needs 1 ms more between this and melody F4 at 0:00.109\n"
  expect omitted("accompaniment 0 1 D4\nmelody 110 1 F4") == ""
}

test "a melody note is only ever blamed on another" {
  expect omitted("melody 0 50 C4 D4 C4\naccompaniment 50 1 F4")
    == "0:00.050 melody D4 (line 2, beat 50): "
      + "front/low needs 70 ms more between this and melody C4 at 0:00.000\n"
}

test "a marked note is never blamed on an unmarked one, and only its own line shows its mark" {
  // The C4 on tick 30 is the most in the way of the D4.
  line = "0:00.040 accompaniment D4! (line 3, beat 40): front/low needs"
  expect omitted("melody 0 1 C4\naccompaniment 30 10 C4 D4!")
    == "{line} 80 ms more between this and melody C4 at 0:00.000\n"
  expect omitted("melody 0 1 C4\naccompaniment 30 10 C4! D4!")
    == "{line} 110 ms more between this and accompaniment C4 at 0:00.030\n"
}

test "the list says so when the search gave up on a note" {
  note = Note { tick: 0, pitch: 60, part: :melody, beat: 0.0, line: 1 }
  entry = Entry {
    note,
    outcome: :blocked(0, Obstacle { arm: 1, note: note.hit(), shortfall: 7 }),
    is_undecided: true,
  }

  var reason = ""
  Wording.plain(machine.parse(two_arms)).add_reason(edit reason, entry)
  expect reason
    == ": front/high needs 7 ms more between this and melody C4 at 0:00.000 "
      + "(other choices of arms weren't all tried)"
}

const trading_arms = """
  rail r length 1000
  arm a width 10 speed 1000 delay 50
  arm b width 10 speed 1000 delay 50
  bar C4 at 0
  bar E4 at 400
  bar C5 at 900
  """

// Returns both lists. The C4 only fits if an E4 just after it goes to arm b, which a beam of one
// doesn't find, and nor does the other search with little effort.
fn lists_with_effort(phrases: Str, leeway: Leeway, effort: Int) -> Text {
  marimba = machine.parse(trading_arms)
  notes = score.parse("tempo 60000\n{phrases}")
  entries = plan.make(marimba, notes, 1, leeway, Effort { accompaniment: effort, turn: effort })
  Wording.plain(marimba).list(:omitted, entries) + Wording.plain(marimba).list(:moved, entries)
}

test "an omitted melody note's line says so if the search gave up on another octave" {
  expect lists_with_effort("melody 0 9 C3 E4", Leeway { melody: 1 }, 0)
    == "0:00.000 melody C3 (line 2, beat 0): the machine has no such bar "
      + "(other choices of arms weren't all tried)\n"

  // It doesn't if the note is struck at a later one.
  expect lists_with_effort("melody 0 9 C3 E4", Leeway { melody: 2 }, 0)
    == "0:00.000 melody C3 (line 2, beat 0): moved to C5, on r/b\n"
}

test "a moved or omitted marked note's line says if the search gave up on its written pitch" {
  (piece, line) = ("melody 9 1 E4\naccompaniment 0 1 C4", "0:00.000 accompaniment C4")
  blocked = "(line 3, beat 0): r/a needs 441 ms more between this and melody E4 at 0:00.009"
  moved = "(line 3, beat 0): moved to C5, on r/b"
  undecided = "(other choices of arms weren't all tried)"
  expect lists_with_effort("{piece}!", Leeway {}, 0) == "{line}! {blocked} {undecided}\n"
  expect lists_with_effort("{piece}!", Leeway { accompaniment: 1 }, 0)
    == "{line}! {moved} {undecided}\n"

  expect lists_with_effort(piece, Leeway {}, 0) == "{line} {blocked}\n"
  expect lists_with_effort("{piece}!", Leeway {}, 99) == ""
}

test "beside a note that the search gave up on, only the notes that might fit are undecided" {
  // The E4 now has to keep arm a. That's all that keeps out the first C4!, but the second comes too
  // soon after a melody note that only arm a can reach.
  piece = "melody 0 9 C3 E4\naccompaniment 1 1 C4!\nmelody 900 1 C4\naccompaniment 910 1 C4!"
  marimba = machine.parse(trading_arms)
  notes = score.parse("tempo 60000\n{piece}")
  entries = plan.make(marimba, notes, 1, Leeway { melody: 1 }, Effort { turn: 0 })
  expect entries.filter(entry => not entry.is_struck()).map(entry => entry.is_undecided)
    == [true, true, false]
}
