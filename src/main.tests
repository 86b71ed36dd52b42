// These tests run the real main on a simulated machine.
import server/scenarios { CommandResult, read_file, read_file_bytes, run_command, write_file }

const small_machine = """
  rail front length 300
  arm solo width 50 speed 1000 delay 20
  bar C4 at 0
  bar D4 at 100
  """

const small_score = """
  tempo 600
  melody 0 1 C4 . D4 E4
  accompaniment 1 1 D4 C4
  """

fn with_tool(scene: fn()) {
  scenarios.run(
    main,
    autostart: false,
    files: [("machine", small_machine), ("score", small_score), ("bad", "\noops")],
    scene,
  )
}

fn refusal(message: Str) -> CommandResult {
  CommandResult { exit_code: 2, stderr: "mallets: {message}\n" }
}

test "a score is planned, and its omitted notes are listed" with scenarios {
  with_tool(() => {
    expect run_command("machine score out") == CommandResult {
      stdout: "melody: 2 struck, 1 omitted\naccompaniment: 0 struck, 2 omitted\n",
    }

    expect read_file_bytes("out/sound.wav")?.size == 44 + (300 + 4000) * 96
    expect read_file("out/motion.svg")?.count("<circle") == 2
    expect read_file("out/moved.txt") == ""
    expect read_file("out/omitted.txt") == """
      0:00.100 accompaniment D4 (line 3, beat 1): front/solo needs 20 ms more between this and melody C4 at 0:00.000
      0:00.200 accompaniment C4 (line 3, beat 2): front/solo needs 120 ms more between this and melody D4 at 0:00.200
      0:00.300 melody E4 (line 2, beat 3): the machine has no such bar

      """
  })
}

test "an input is never overwritten" with scenarios {
  with_tool(() => {
    name = each("sound.wav", "motion.svg", "omitted.txt", "moved.txt")
    (text, command) = each((small_score, "machine {name} ."), (small_machine, "{name} score ."))
    write_file(name, text)
    expect run_command(command) == refusal("./{name} is an input, so choose another folder")
    expect read_file(name) == text
  })
}

test "a folder that can't be made has its own exit code" with scenarios {
  with_tool(() => { expect run_command("machine score bad").exit_code == 3 })
}

test "bad input is refused, with its file and line" with scenarios {
  with_tool(() => {
    expect run_command("x score out") == refusal("x: no such file or folder")
    expect run_command("bad score out") == refusal("bad:2: a line must begin with rail, arm or bar")
    expect run_command("machine bad out")
      == refusal("bad:2: a line must begin with tempo, melody or accompaniment")
  })
}

// Changes one byte of the text, or cuts the text off there.
fn damaged(text: Str, position: u16, new_byte: u8?) -> Text {
  var bytes = copy text.bytes
  index = Int(position) % bytes.size
  if new_byte is some(byte) { bytes[index] = byte } else { bytes.truncate(index) }
  bytes.utf8_lossy()
}

test "damaged input is refused or planned, and never panics" (
  in_score: Bool,
  position: u16,
  new_byte: u8?,
) {
  machine_text = if in_score { small_machine } else { damaged(small_machine, position, new_byte) }
  score_text = if in_score { damaged(small_score, position, new_byte) } else { small_score }
  marimba = machine.parse(machine_text) catch _ { return }
  notes = score.parse(score_text) catch _ { return }
  _ = Performance(marimba, plan.make(marimba, notes, 8))
}
