import io
import sim
import system { FakeDisk }
import ./machine
import ./plain_text
import ./score { Note }

with Fs, Disk, FileInfo, FileControl = FakeDisk.new()

test "the saved list has each omitted note once, on either side of every cut" {
  // The last size has more pieces than are in memory at once.
  count =
    each(0, 1, notes_per_piece, notes_per_piece + 1, (pieces_in_memory + 1) * notes_per_piece + 2)
  entries = List.filled_by(count, at => {
    // Every third piece has no omitted note at all.
    is_near_cut = (at + 2) % notes_per_piece < 4 and at / notes_per_piece % 3 != 2
    Entry {
      note: Note { tick: i32(at), pitch: 60, part: :melody, beat: F64(at), line: 1 },
      outcome: if is_near_cut { :no_bar } else { :struck(0, 0, 60) },
    }
  })

  marimba = machine.parse("rail r length 9\narm a width 1 speed 1 delay 0")
  save("list", :list(Wording.plain(marimba), :omitted, entries))
  expect io.read_text("list") == plain_text.omitted_list(marimba, entries)
}

test "whatever fails, a file is either left as it was or replaced whole" {
  entries = List.filled_by(2 * notes_per_piece + 1, at => Entry {
    note: Note { tick: i32(at), pitch: 60, part: :melody, beat: 0.0, line: 1 },
    outcome: if at % notes_per_piece == 0 { :no_bar } else { :struck(0, 0, 60) },
  })

  wording = Wording.plain(machine.parse("rail r length 9\narm a width 1 speed 1 delay 0"))
  io.save("list", "old")
  simulate(() => sim.with_crashes(() => {
    save("list", :list(wording, :omitted, entries)) catch _ {}
  }))

  Disk.restart(Sim.below(9))
  saved = io.read_text("list")
  expect saved == wording.list(:omitted, entries) or saved == "old"
}
