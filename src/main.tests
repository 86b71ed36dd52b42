// These tests run the real main on a simulated machine.
import server/scenarios { CommandResult, run_command }

const small_machine = """
  rail front length 300
  arm solo width 50 speed 1000 delay 20
  bar C4 at 0
  bar D4 at 100
  """

fn with_tool(scene: fn()) {
  scenarios.run(
    main,
    autostart: false,
    files: [("machine", small_machine), ("bad", "\noops")],
    scene,
  )
}

fn refusal(message: Str) -> CommandResult {
  CommandResult { exit_code: 2, stderr: "mallets: {message}\n" }
}

test "a machine is described" with scenarios {
  with_tool(() => {
    expect run_command("machine") == CommandResult { stdout: "front: 1 arms, 2 bars\n" }
  })
}

test "bad input is refused, with its file and line" with scenarios {
  with_tool(() => {
    expect run_command("x") == refusal("x: no such file or folder")
    expect run_command("bad") == refusal("bad:2: a line must begin with rail, arm or bar")
  })
}
