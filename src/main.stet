// mallets MACHINE SCORE FOLDER
import cli
import cores
import file_changes
import io
import system
import ./beam
import ./chart { Chart }
import ./lines { Mistake }
import ./machine
import ./performance { Performance }
import ./plan
import ./recording
import ./report
import ./score

// Plans a score for a mechanical marimba, and writes sound.wav, motion.svg and omitted.txt.
data Options {
  machine: cli.File,       // the rails, arms and bars
  score: cli.File,         // the notes
  folder: cli.File,        // where to write the results
  beam: beam.Width = 128,  // how many partial plans to keep after each note
}

Options is cli.Cli { machine as "MACHINE", score as "SCORE", folder as "FOLDER" }

// The ways that a run can fail. Each one holds the message for the user.
type Failure = bad_input(Text) | write_failed(Text)

fn load<T: Owned>(path: Path, parse: fn(Str) -> T fails Mistake) -> T {
  text = io.read_text(path) catch e { fail Failure.bad_input(e.unquoted()) }
  parse(text) catch mistake {
    place = if mistake.line is some(line) { ":{line}" } else { "" }
    fail Failure.bad_input("{path}{place}: {mistake.message}")
  }
}

// Replaces a file whole. Its pieces are made on all cores, and only a few are in memory at a time.
inline fn save_in_pieces(path: Path, count: Size, piece: concurrent fn(Size) -> List<u8>) {
  file_changes.save_by_writer(path, (edit file) => {
    indexes = List.filled_by(count, index => Size(index))
    file = cores.fold(
      indexes,
      :in_order,
      file.take(),
      index => piece(index),
      (edit out, take bytes) => out.add(bytes),
    )
  })
}

const notes_per_piece = 2048

fn run(options: Options) {
  machine_path = options.machine.path()
  score_path = options.score.path()
  marimba = load(machine_path, text => machine.parse(text))
  notes = load(score_path, text => score.parse(text))
  entries = plan.make(marimba, notes, options.beam)
  performance = Performance(marimba, entries)
  last_note = notes.last()?.tick else 0

  // This checks every hit, so nothing is written for a plan that can't be played.
  hits = performance.run()
  sound = recording.rehearse(hits, last_note)

  folder = options.folder.path()
  sound_path: Path = "{folder}/sound.wav"
  chart_path: Path = "{folder}/motion.svg"
  list_path: Path = "{folder}/omitted.txt"
  {
    for output in [sound_path, chart_path, list_path] {
      if io.is_same_file(output, machine_path) or io.is_same_file(output, score_path) {
        fail Failure.bad_input("{output} is an input, so choose another folder")
      }
    }

    io.make_folders(folder)
    save_in_pieces(sound_path, sound.piece_count(), index => sound.piece(index))
    picture = Chart(marimba, entries, performance, last_note)
    save_in_pieces(chart_path, picture.piece_count(), index => picture.piece(index).into_bytes())
    wording = report.Wording.plain(marimba)
    save_in_pieces(list_path, entries.size.ceil_div(notes_per_piece), index => {
      wording.omitted_list(entries.chunk_up_to(index, notes_per_piece)).into_bytes()
    })
  } catch io.Error(e) {
    fail Failure.write_failed(e.unquoted())
  }

  for line in report.summary(entries) { Console.print(line) }
}

fn report_error(exit_code: u8, message: Str) -> u8 {
  io.report(exit_code, "mallets: {system.unquoted_line(message)}")
}

fn main() -> u8 {
  options = cli.read<Options>("mallets") catch e { return cli.report(e) }
  run(options) catch failure {
    return match failure {
      :bad_input(message) => report_error(2, message)
      :write_failed(message) => report_error(3, message)
    }
  }

  0
}
