// mallets MACHINE
import cli
import io
import system
import ./lines { Mistake }
import ./machine

// Checks the description of a mechanical marimba.
data Options {
  machine: cli.File,  // the rails, arms and bars
}

Options is cli.Cli { machine as "MACHINE" }

// The ways that a run can fail. Each one holds the message for the user.
type Failure = bad_input(Text)

fn load<T: Owned>(path: Path, parse: fn(Str) -> T fails Mistake) -> T {
  text = io.read_text(path) catch e { fail Failure.bad_input(e.unquoted()) }
  parse(text) catch mistake {
    place = if mistake.line is some(line) { ":{line}" } else { "" }
    fail Failure.bad_input("{path}{place}: {mistake.message}")
  }
}

fn run(options: Options) {
  marimba = load(options.machine.path(), text => machine.parse(text))
  for rail in marimba.rails {
    Console.print("{rail.name}: {rail.arms.size} arms, {rail.bars.size} bars")
  }
}

fn report_error(exit_code: u8, message: Str) -> u8 {
  io.report(exit_code, "mallets: {system.unquoted_line(message)}")
}

fn main() -> u8 {
  options = cli.read<Options>("mallets") catch e { return cli.report(e) }
  run(options) catch failure {
    return match failure {
      :bad_input(message) => report_error(2, message)
    }
  }

  0
}
