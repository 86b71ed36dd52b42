// mallets MACHINE SCORE
import cli
import io
import system
import ./lines { Mistake }
import ./machine
import ./score

// Checks a mechanical marimba and a score for it.
data Options {
  machine: cli.File,  // the rails, arms and bars
  score: cli.File,    // the notes
}

Options is cli.Cli { machine as "MACHINE", score as "SCORE" }

// The ways that a run can fail. Each one holds the message for the user.
type Failure = bad_input(Text)

fn load<T: Owned>(path: Path, parse: fn(Str) -> T fails Mistake) -> T {
  text = io.read_text(path) catch e { fail Failure.bad_input(e.unquoted()) }
  parse(text) catch mistake {
    place = if mistake.line is some(line) { ":{line}" } else { "" }
    fail Failure.bad_input("{path}{place}: {mistake.message}")
  }
}

fn run(options: Options) {
  marimba = load(options.machine.path(), text => machine.parse(text))
  notes = load(options.score.path(), text => score.parse(text))
  Console.print("rails: {marimba.rails.size}, notes: {notes.size}")
}

fn report_error(exit_code: u8, message: Str) -> u8 {
  io.report(exit_code, "mallets: {system.unquoted_line(message)}")
}

fn main() -> u8 {
  options = cli.read<Options>("mallets") catch e { return cli.report(e) }
  run(options) catch failure {
    return match failure {
      :bad_input(message) => report_error(2, message)
    }
  }

  0
}
