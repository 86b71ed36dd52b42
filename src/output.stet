// Saves the output files. All cores make a file's pieces, and only a few are in memory at a time.
import file_changes
import parallel { Limits, Step }
import ./chart { Chart }
import ./entry { Entry, Fate }
import ./performance
import ./recording { Recording }
import ./report { Wording }

pub type Output = sound(read Recording) | chart(read Chart) | list(read Wording, Fate, [Entry])

// The sound has just the notes that are struck, and the chart has paths that play them.
pub spec fn Output.is_made_from(self, entries: [Entry]) -> Bool {
  match self {
    :sound(recording) => performance.are_hits_for(recording.hits, entries)
    :chart(chart) =>
      identical(chart.entries, entries) and chart.performance.plays(chart.marimba, entries)
    :list(_, _, listed) => identical(listed, entries)
  }
}

const notes_per_piece = 2048
const pieces_in_memory = 8

fn Output.piece_count(self) -> Size {
  match self {
    :sound(recording) => recording.piece_count()
    :chart(chart) => chart.piece_count()
    :list(_, _, entries) => entries.size.ceil_div(notes_per_piece)
  }
}

fn Output.piece(self, index: Size) -> List<u8> {
  match self {
    :sound(recording) => recording.piece(index)
    :chart(chart) => chart.piece(index).into_bytes()
    :list(wording, fate, entries) =>
      wording.list(fate, entries.chunk_up_to(index, notes_per_piece)).into_bytes()
  }
}

// A list's pieces, joined in order, have one line for each note of its fate and nothing else.
pub proof fn pieces_make_the_list(
  wording: Wording,
  fate: Fate,
  entries: [Entry],
  pieces: [List<u8>],
) {
  spec list = Output.list(wording, fate, entries)

  require pieces.size == list.piece_count()
  require every index, piece in pieces {
    list.piece(index) returns _ and list.piece(index) == piece
  }

  claim pieces.flat_map(piece => piece) == wording.lines_for(fate, entries)

  prove every count in 0..=pieces.size {
    pieces[..count].flat_map(piece => piece)
      == wording.lines_for(fate, entries[..min(count * notes_per_piece, entries.size)])
  } by {
    if count > 0 {
      (start, end) = ((count - 1) * notes_per_piece, min(count * notes_per_piece, entries.size))
      prove pieces[count - 1] == wording.lines_for(fate, entries[start..end])
      prove wording.lines_for(fate, entries[..end])
        == wording.lines_for(fate, entries[..start]) + wording.lines_for(fate, entries[start..end])
    }
  }
}

// A step that needs nothing from any other.
type MakePiece { output: Output, index: Size }

MakePiece is Step {
  fn reads(self, _stage: Size, _slot: Size, _earlier: [List<u8>?]) -> Size? { none }
  fn writes(self, _slot: Size) -> Bool { false }

  fn run(
    take self,
    _stage: Size,
    take _work: Bool?,
    take _inputs: List<List<u8>?>,
  ) -> (List<u8>, Bool?) {
    (@output.piece(@index), none)
  }
}

// Replaces the file whole.
//
// This thread does all the writing, so the disk gets the bytes as they come. With `cores.fold`,
// whose writes move from core to core, they all waited for the last sync, which doubled the time.
pub fn save(path: Path, output: Output) {
  file_changes.save_by_writer(path, (edit file) => {
    var no_slots = List<List<List<u8>>>()
    _ = parallel.run_ahead(
      next: (index, _) => if index < output.piece_count() { some(index) } else { none },
      planner: (),
      plan: (_, index) => ((), [MakePiece { output, index }].list()),
      edit no_slots,
      Limits { items: pieces_in_memory },
      total: (),
      add: (_, bytes) => file.add(bytes),
    )
  })
}
