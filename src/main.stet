// mallets MACHINE SCORE FOLDER
import cli
import io
import parallel
import system
import ./beam
import ./chart { Chart }
import ./entry { Entry, can_be_played, is_in_score_order }
import ./lines { Mistake }
import ./machine { Machine }
import ./octaves { Leeway, Octaves }
import ./output
import ./performance { Performance, planned_hits }
import ./plan
import ./recording { Recording }
import ./report
import ./score { Tick }

// Plans a score for a mechanical marimba, and writes sound.wav, motion.svg, omitted.txt and
// moved.txt.
data Options {
  machine: cli.File,                // the rails, arms and bars
  score: cli.File,                  // the notes
  folder: cli.File,                 // where to write the results
  beam: beam.Width = 128,           // how many partial plans to keep after each note
  move_melody: Octaves = 0,         // move a melody note that doesn't fit by up to N octaves
  move_accompaniment: Octaves = 0,  // the same for an accompanying note
}

Options is cli.Cli { machine as "MACHINE", score as "SCORE", folder as "FOLDER" }

// The ways that a run can fail. Each one holds the message for the user.
type Failure = bad_input(Text) | write_failed(Text)

fn load<T: Owned>(path: Path, parse: fn(Str) -> T fails Mistake) -> T {
  text = io.read_text(path) catch e { fail Failure.bad_input(e.unquoted()) }
  parse(text) catch mistake {
    place = if mistake.line is some(line) { ":{line}" } else { "" }
    fail Failure.bad_input("{path}{place}: {mistake.message}")
  }
}

fn checked_performance(marimba: Machine, entries: [Entry]) -> Performance {
  proved require can_be_played(marimba, entries), is_in_score_order(entries)
  claim result.plays(marimba, entries) and Performance.check returned _

  played = Performance(marimba, entries)
  played.check(entries)
  played
}

// Every hit is checked here, so nothing is written for a plan that can't be played.
fn perform(marimba: Machine, entries: [Entry], last_note: Tick) -> (Performance, Recording) {
  proved require can_be_played(marimba, entries), is_in_score_order(entries)
  claim result.0.plays(marimba, entries) and performance.are_hits_for(result.1.hits, entries)

  parallel.both_complete(
    () => checked_performance(marimba, entries),
    () => recording.rehearse(planned_hits(entries), last_note),
  )
}

fn refuse_input(path: Path, options: Options) {
  if io.is_same_file(path, options.machine.path()) or io.is_same_file(path, options.score.path()) {
    fail Failure.bad_input("{path} is an input, so choose another folder")
  }
}

fn run(options: Options) {
  // There's one plan. Nothing is written until `perform` returns, and each file is made from it.
  claim plan.make.calls.size <= 1
  claim before output.save(_, saved) {
    perform returned _
      and any plan.make(_, _, _, _, _) returned entries { saved.is_made_from(entries) }
  }

  // No input is overwritten.
  claim never uses files except [files.read, io.make_folders, output.save]
  claim before output.save(path, _) {
    io.is_same_file(path, options.machine.path()) returned false
      and io.is_same_file(path, options.score.path()) returned false
  }

  // A run that succeeds has saved both lists.
  claim if succeeds {
    (any output.save(_, saved) returned _ { saved is :list(_, :omitted, _) })
      and any output.save(_, saved) returned _ { saved is :list(_, :moved, _) }
  }

  marimba = load(options.machine.path(), text => machine.parse(text))
  notes = load(options.score.path(), text => score.parse(text))
  leeway = Leeway { melody: options.move_melody, accompaniment: options.move_accompaniment }
  entries = plan.make(marimba, notes, options.beam, leeway)
  last_note = entries.last()?.note.tick else 0
  (played, sound) = perform(marimba, entries, last_note)

  folder = options.folder.path()
  sound_path: Path = "{folder}/sound.wav"
  chart_path: Path = "{folder}/motion.svg"
  omitted_path: Path = "{folder}/omitted.txt"
  moved_path: Path = "{folder}/moved.txt"
  wording = report.Wording.plain(marimba)
  {
    refuse_input(sound_path, options)
    refuse_input(chart_path, options)
    refuse_input(omitted_path, options)
    refuse_input(moved_path, options)

    io.make_folders(folder)
    output.save(sound_path, :sound(sound))
    output.save(chart_path, :chart(Chart(marimba, entries, played, last_note)))
    output.save(omitted_path, :list(wording, :omitted, entries))
    output.save(moved_path, :list(wording, :moved, entries))
  } catch io.Error(e) {
    fail Failure.write_failed(e.unquoted())
  }

  for line in report.summary(entries, leeway) { Console.print(line) }
}

fn report_error(exit_code: u8, message: Str) -> u8 {
  io.report(exit_code, "mallets: {system.unquoted_line(message)}")
}

fn main() -> u8 {
  options = cli.read<Options>("mallets") catch e { return cli.report(e) }
  run(options) catch failure {
    return match failure {
      :bad_input(message) => report_error(2, message)
      :write_failed(message) => report_error(3, message)
    }
  }

  0
}
