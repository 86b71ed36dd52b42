// These tests run the real main on a simulated machine.
import server/scenarios { CommandResult, run_command }

const small_machine = """
  rail front length 300
  arm solo width 50 speed 1000 delay 20
  bar C4 at 0
  bar D4 at 100
  """

const small_score = """
  tempo 600
  melody 0 1 C4 . D4 E4
  accompaniment 1 1 D4 C4
  """

fn with_tool(scene: fn()) {
  scenarios.run(
    main,
    autostart: false,
    files: [("machine", small_machine), ("score", small_score), ("bad", "\noops")],
    scene,
  )
}

fn refusal(message: Str) -> CommandResult {
  CommandResult { exit_code: 2, stderr: "mallets: {message}\n" }
}

test "both files are read" with scenarios {
  with_tool(() => {
    expect run_command("machine score") == CommandResult { stdout: "rails: 1, notes: 5\n" }
  })
}

test "bad input is refused, with its file and line" with scenarios {
  with_tool(() => {
    expect run_command("x score") == refusal("x: no such file or folder")
    expect run_command("bad score") == refusal("bad:2: a line must begin with rail, arm or bar")
    expect run_command("machine bad")
      == refusal("bad:2: a line must begin with tempo, melody or accompaniment")
  })
}
