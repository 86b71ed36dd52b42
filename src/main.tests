// These tests run the real main on a simulated machine.
import server/scenarios { CommandResult, read_file, read_file_bytes, run_command, write_file }
import ./pitch

const small_machine = """
  rail front length 300
  arm solo width 50 speed 1000 delay 20
  bar C4 at 0
  bar D4 at 100
  """

const small_score = """
  tempo 600
  melody 0 1 C4 . D4 E4
  accompaniment 1 1 D4 C4
  """

fn with_tool(scene: fn()) {
  scenarios.run(
    main,
    autostart: false,
    files: [("machine", small_machine), ("score", small_score), ("bad", "\noops")],
    scene,
  )
}

fn refusal(message: Str) -> CommandResult {
  CommandResult { exit_code: 2, stderr: "mallets: {message}\n" }
}

test "a score is planned, and its omitted notes are listed" with scenarios {
  with_tool(() => {
    expect run_command("machine score out") == CommandResult {
      stdout: "melody: 2 struck, 1 omitted\naccompaniment: 0 struck, 2 omitted\n",
    }

    expect read_file_bytes("out/sound.wav")?.size == 44 + (300 + 4000) * 96
    expect read_file("out/motion.svg")?.count("<circle") == 2
    expect read_file("out/moved.txt") == ""
    expect read_file("out/omitted.txt") == """
      0:00.100 accompaniment D4 (line 3, beat 1): front/solo needs 20 ms more between this and melody C4 at 0:00.000
      0:00.200 accompaniment C4 (line 3, beat 2): front/solo needs 120 ms more between this and melody D4 at 0:00.200
      0:00.300 melody E4 (line 2, beat 3): the machine has no such bar

      """
  })
}

test "the melody changes arms for an accompanying note, with no marks or options" with scenarios {
  with_tool(() => {
    var marimba = """
      rail naturals length 1800
      arm bass width 90 speed 1000 delay 55
      arm tenor width 80 speed 1300 delay 45
      arm alto width 70 speed 1600 delay 35
      arm treble width 70 speed 1600 delay 30
      """
    naturals = List.filled_by(49, at => pitch.name(45 + at)).filter(name => not name.contains("#"))
    for at, name in naturals { marimba.add("\nbar {name} at {60 * (at + 1)}") }
    piece = """
      tempo 120
      melody 0.25 1/4 D4 . A2 . . B3+G3 A5
      accompaniment 0.5 1/4 D3 . . . D6+E4+G5 F5+A4+D6
      """
    expect summary_of(marimba, piece, "")
      == "melody: 5 struck, 0 omitted\naccompaniment: 2 struck, 5 omitted\n"
  })
}

const one_arm = """
  rail front length 1000
  arm solo width 50 speed 1000 delay 50
  bar C3 at 100
  bar C4 at 500
  bar E4 at 600
  bar E5 at 1000
  """

const two_bars = """
  rail front length 1000
  arm solo width 50 speed 1000 delay 50
  bar C4 at 100
  bar E4 at 600
  """

// With no delay, one arm could strike one bar twice on a tick, and the strikes wouldn't clash.
const instant_arms = """
  rail front length 1000
  arm left width 50 speed 1000 delay 0
  arm right width 50 speed 1000 delay 0
  bar C4 at 200
  bar C5 at 700
  """

// Runs the command with some options, and returns its summary.
fn summary_of(machine_text: Str, score_text: Str, options: Str) -> Text {
  write_file("machine", machine_text)
  write_file("score", score_text)
  ran = run_command("machine score out {options}")
  expect ran.exit_code == 0 and ran.stderr == ""
  ran.stdout
}

const both_by_one = "--move-melody 1 --move-accompaniment 1"

test "notes are moved by octaves only if that's asked for, and are then listed" with scenarios {
  with_tool(() => {
    piece = "tempo 120\nmelody 0 4 E4 E6\naccompaniment 0.5 1.5 C3 C1"
    expect summary_of(one_arm, piece, both_by_one)
      == "melody: 1 struck, 1 moved, 0 omitted\naccompaniment: 0 struck, 1 moved, 1 omitted\n"
    expect read_file("out/moved.txt") == """
      0:00.250 accompaniment C3 (line 3, beat 0.5): moved to C4, on front/solo
      0:02.000 melody E6 (line 2, beat 4): moved to E5, on front/solo

      """
    expect read_file("out/omitted.txt")
      == "0:01.000 accompaniment C1 (line 3, beat 2): the machine has no such bar\n"

    expect summary_of(one_arm, piece, "--move-melody 0 --move-accompaniment 0")
      == "melody: 1 struck, 1 omitted\naccompaniment: 0 struck, 2 omitted\n"
    expect read_file("out/moved.txt") == ""
  })
}

fn two_arms_over(bars: Str) -> Text {
  """
    rail front length 1000
    arm left width 50 speed 1000 delay 50
    arm right width 50 speed 1000 delay 50
    {bars}
    """
}

test "the melody changes arms to make room for a moved accompanying note" with scenarios {
  with_tool(() => {
    marimba = two_arms_over("bar E3 at 200\nbar C4 at 500\nbar G4 at 800")
    piece = "tempo 60\nmelody 0 4 C4 C4\naccompaniment 0 4 E1 G5"
    expect summary_of(marimba, piece, "--move-accompaniment 2")
      == "melody: 2 struck, 0 moved, 0 omitted\naccompaniment: 0 struck, 2 moved, 0 omitted\n"
  })
}

test "the accompaniment doesn't move up over the tune" with scenarios {
  with_tool(() => {
    marimba = two_arms_over("bar E4 at 200\nbar G4 at 400\nbar A4 at 600")
    piece = "tempo 60\nmelody 1 3 E4 A4\naccompaniment 0 1 G3 G3 G3 . G3 G3"
    expect summary_of(marimba, piece, "--move-accompaniment 1")
      == "melody: 2 struck, 0 moved, 0 omitted\naccompaniment: 0 struck, 3 moved, 2 omitted\n"
    expect read_file("out/omitted.txt") == """
      0:01.000 accompaniment G3 (line 3, beat 1): the machine has no such bar
      0:02.000 accompaniment G3 (line 3, beat 2): the machine has no such bar

      """
  })
}

test "a note may move to any rail, and the tune is where it's struck" with scenarios {
  with_tool(() => {
    marimba = """
      rail low length 1000
      arm a width 50 speed 1000 delay 50
      bar D3 at 100
      bar G4 at 900
      rail high length 1000
      arm b width 50 speed 1000 delay 50
      bar D5 at 500
      """
    piece = "tempo 60\nmelody 0 1 D4\naccompaniment 0 1 G3"
    expect summary_of(marimba, piece, "--move-melody 4 --move-accompaniment 4")
      == "melody: 0 struck, 1 moved, 0 omitted\naccompaniment: 0 struck, 1 moved, 0 omitted\n"
    expect read_file("out/moved.txt") == """
      0:00.000 accompaniment G3 (line 3, beat 0): moved to G4, on low/a
      0:00.000 melody D4 (line 2, beat 0): moved to D5, on high/b

      """
  })
}

test "a moved melody note pushes out an accompanying one, and never a melody note" with scenarios {
  with_tool(() => {
    piece = "tempo 60\nmelody 0 2 E6 C4+E6\naccompaniment 0 4 C3 C3"
    expect summary_of(one_arm, piece, "--move-melody 1")
      == "melody: 1 struck, 1 moved, 1 omitted\naccompaniment: 1 struck, 0 moved, 1 omitted\n"
    expect read_file("out/moved.txt")
      == "0:00.000 melody E6 (line 2, beat 0): moved to E5, on front/solo\n"
    expect read_file("out/omitted.txt") == """
      0:00.000 accompaniment C3 (line 3, beat 0): front/solo needs 950 ms more between this and melody E5 at 0:00.000
      0:02.000 melody E6 (line 2, beat 2): the machine has no such bar

      """
  })
}

test "two notes that fit at no octave are omitted, with no word of giving up" with scenarios {
  with_tool(() => {
    expect summary_of(two_bars, "tempo 120\nmelody 0 1/2 E5 C4 E5\n", "--move-melody 1")
      == "melody: 1 struck, 0 moved, 2 omitted\naccompaniment: 0 struck, 0 moved, 0 omitted\n"
    expect read_file("out/omitted.txt") == """
      0:00.000 melody E5 (line 2, beat 0): the machine has no such bar
      0:00.500 melody E5 (line 2, beat 1): the machine has no such bar

      """
  })
}

test "a moved melody note may take an accompanying note's bar" with scenarios {
  with_tool(() => {
    piece = "tempo 60\nmelody 0 2 C6 C5+C6\naccompaniment 0 1 C5"
    expect summary_of(instant_arms, piece, "--move-melody 1")
      == "melody: 1 struck, 1 moved, 1 omitted\naccompaniment: 0 struck, 0 moved, 1 omitted\n"
    expect read_file("out/omitted.txt") == """
      0:00.000 accompaniment C5 (line 3, beat 0): a moved melody note has its bar
      0:02.000 melody C6 (line 2, beat 2): the machine has no such bar

      """

    // That note is then moved in its turn, if it may be.
    expect summary_of(instant_arms, piece, both_by_one)
      == "melody: 1 struck, 1 moved, 1 omitted\naccompaniment: 0 struck, 1 moved, 0 omitted\n"
  })
}

test "moving the melody leaves the accompaniment its room, on a rail of many arms" with scenarios {
  with_tool(() => {
    var marimba = "rail row length 2500"
    for arm in 0..12 { marimba.add("\narm a{arm} width 50 speed 500 delay 50") }
    for bar in 45..=93 { marimba.add("\nbar {pitch.name(bar)} at {50 * (bar - 44)}") }
    piece = """
      tempo 120
      melody 0 1/4 D5 D7 E7 F7 G7 F7 E7 D7 C7 B5 A5 C7 B5 D7 E7 F7
      accompaniment 0 1/2 A2+F3 A2+F3 A2+A3 A2+D3+A4 B2+G3+B3 B2+D3 B3+D4 B2+D3
      """
    expect summary_of(marimba, piece, "--move-melody 1")
      == "melody: 4 struck, 12 moved, 0 omitted\naccompaniment: 18 struck, 0 moved, 0 omitted\n"
  })
}

test "a moved note sounds as if it were written at its new pitch" with scenarios {
  with_tool(() => {
    _ = summary_of(instant_arms, "tempo 60\nmelody 0 1 C6\naccompaniment 0 1 C5", "")
    unmoved = read_file_bytes("out/sound.wav")
    _ = summary_of(instant_arms, "tempo 60\nmelody 0 1 C4+C5", "")
    written = read_file_bytes("out/sound.wav")
    _ = summary_of(instant_arms, "tempo 60\nmelody 0 1 C5+C6", "--move-melody 2")
    expect read_file_bytes("out/sound.wav") == written and written != unmoved
  })
}

test "a note may be moved by 0 to 4 octaves, and anything else is bad input" with scenarios {
  with_tool(() => {
    option = each("move-melody", "move-accompaniment")
    ran = run_command("machine score out --{option} {each("5", "-1", "1.5", "up", "")}")
    expect ran.exit_code == 2 and ran.stdout == "" and ran.stderr.contains(option)
    expect read_file("out/moved.txt") is none
  })
}

test "a marked note is struck, however many unmarked ones are in its way" with scenarios {
  with_tool(() => {
    expect summary_of(one_arm, "tempo 120\nmelody 4 1 E5\naccompaniment 0 1/2 E4 C3 E4", "")
      == "melody: 1 struck, 0 omitted\naccompaniment: 2 struck, 1 omitted\n"

    // In the second of these, the C3 and the E5 are written twice.
    piece = each(
      "melody 4 1 E5\naccompaniment 0 1/2 E4 C3! E4",
      "melody 8 1 E5\naccompaniment 0 1/2 E4 C3 E4\naccompaniment 0.5 7.5 C3! E5!",
    )
    expect summary_of(one_arm, "tempo 120\n{piece}", "") == """
      melody: 1 struck, 0 omitted
      accompaniment: 1 struck, 2 omitted
      marked: 1 struck, 0 omitted

      """
  })
}

test "only the notes that no longer fit give way to a marked one" with scenarios {
  with_tool(() => {
    marimba = two_arms_over("bar C3 at 100\nbar C4 at 500\nbar E4 at 600\nbar E5 at 1000")
    expect summary_of(marimba, "tempo 120\naccompaniment 0 1/2 C4+E4 E4+C3! C4+E4", "") == """
      melody: 0 struck, 0 omitted
      accompaniment: 4 struck, 2 omitted
      marked: 1 struck, 0 omitted

      """
  })
}

test "one of two marked notes that rule each other out is kept" with scenarios {
  with_tool(() => {
    expect summary_of(one_arm, "tempo 120\naccompaniment 0 4 C3!+E4! C1! C4", "") == """
      melody: 0 struck, 0 omitted
      accompaniment: 2 struck, 2 omitted
      marked: 1 struck, 2 omitted

      """
  })
}

test "the notes that give way to a marked one are moved, if they may be" with scenarios {
  with_tool(() => {
    piece = "tempo 120\naccompaniment 0 1/2 C4 C3! C4\naccompaniment 8 1 E3!"
    expect summary_of(one_arm, piece, "--move-accompaniment 1") == """
      melody: 0 struck, 0 moved, 0 omitted
      accompaniment: 1 struck, 3 moved, 0 omitted
      marked: 1 struck, 1 moved, 0 omitted

      """
    expect read_file("out/moved.txt") == """
      0:00.000 accompaniment C4 (line 2, beat 0): moved to C3, on front/solo
      0:00.500 accompaniment C4 (line 2, beat 1): moved to C3, on front/solo
      0:04.000 accompaniment E3! (line 3, beat 8): moved to E4, on front/solo

      """
  })
}

test "a mark has no say in moving by octaves" with scenarios {
  with_tool(() => {
    // The unmarked note is struck as written, or its turn at an octave comes first.
    marimba = "{one_arm}\nbar D3 at 200"
    piece = "tempo 120\naccompaniment 0 1 {each("C5!+E4", "C2!+D4", "C6!+E3")}"
    expect summary_of(marimba, piece, "--move-accompaniment 2").lines()[2]
      == "marked: 0 struck, 0 moved, 1 omitted"
  })
}

test "a marked note gives way to the melody, even where that's moved" with scenarios {
  with_tool(() => {
    piece = "tempo 60\nmelody 0 2 E5 E6 E6\naccompaniment 0 2 C3! C3! E5!"
    expect summary_of(one_arm, piece, "--move-melody 1") == """
      melody: 1 struck, 2 moved, 0 omitted
      accompaniment: 0 struck, 0 moved, 3 omitted
      marked: 0 struck, 0 moved, 3 omitted

      """
  })
}

test "marked notes have a line in the summary, and a ! in their own lines" with scenarios {
  with_tool(() => {
    piece = "tempo 120\naccompaniment 0 4 C3! C1! E3! C4"
    expect summary_of(one_arm, piece, "--move-accompaniment 1") == """
      melody: 0 struck, 0 moved, 0 omitted
      accompaniment: 2 struck, 1 moved, 1 omitted
      marked: 1 struck, 1 moved, 1 omitted

      """
    moved = "0:04.000 accompaniment E3! (line 2, beat 8): moved to E4, on front/solo"
    omitted = "0:02.000 accompaniment C1! (line 2, beat 4): the machine has no such bar"
    expect read_file("out/moved.txt") == "{moved}\n"
    expect read_file("out/omitted.txt") == "{omitted}\n"

    svg = read_file("out/motion.svg") else panic("there's no chart")
    expect svg.contains("<title>0:00.000 accompaniment C3! (line 2, beat 0)</title></circle>")
    expect svg.contains("<title>{moved}</title>") and svg.contains("<title>{omitted}</title>")
    expect svg.count("!") == 3
  })
}

test "a marked note sounds like any accompanying one" with scenarios {
  with_tool(() => {
    _ = summary_of(one_arm, "tempo 60\nmelody 0 1 E5\naccompaniment 2 1 C4", "")
    unmarked = read_file_bytes("out/sound.wav")
    _ = summary_of(one_arm, "tempo 60\nmelody 0 1 E5\naccompaniment 2 1 C4!", "")
    expect read_file_bytes("out/sound.wav") == unmarked
  })
}

test "a mark that's lost to the melody leaves no trace" with scenarios {
  with_tool(() => {
    expect summary_of(one_arm, "tempo 60\naccompaniment 0 1 E5!\nmelody 0 1 E5", "")
      == "melody: 1 struck, 0 omitted\naccompaniment: 0 struck, 0 omitted\n"
    expect read_file("out/motion.svg")?.count("!") == 0
  })
}

test "a mark on the melody, or two on one pitch, is refused with its line" with scenarios {
  with_tool(() => {
    write_file("score", "tempo 120\nmelody 0 1 E4!\n")
    expect run_command("machine score out")
      == refusal("score:2: E4! is melody, and only accompaniment can be marked")
    write_file("score", "tempo 120\nmelody 0 1 E4\naccompaniment 4 1 C3!!\n")
    expect run_command("machine score out")
      == refusal("score:3: C3!! isn't a pitch, a chord or a rest")
  })
}

const three_bars = "{two_bars}\nbar C#4 at 130"

test "a note that's one tick too early is omitted, and asks for just that tick" with scenarios {
  with_tool(() => {
    piece = "tempo 60000\nmelody 0 5000 C4 C4\naccompaniment 550 4999 E4 E4\n"
    expect summary_of(three_bars, piece, "")
      == "melody: 2 struck, 0 omitted\naccompaniment: 1 struck, 1 omitted\n"
    expect read_file("out/omitted.txt") == """
      0:05.549 accompaniment E4 (line 3, beat 5549): front/solo needs 1 ms more between this and melody C4 at 0:05.000

      """
  })
}

test "two arms come as near as the wider one's width, and no nearer" with scenarios {
  with_tool(() => {
    marimba = """
      rail front length 1000
      arm left width 50 speed 1000 delay 50
      arm right width 120 speed 1000 delay 50
      bar C4 at 400
      bar D4 at 519
      bar E4 at 520
      """
    expect summary_of(marimba, "tempo 60\nmelody 0 4 C4 C4\naccompaniment 0 4 E4 D4\n", "")
      == "melody: 2 struck, 0 omitted\naccompaniment: 1 struck, 1 omitted\n"
    expect read_file("out/omitted.txt")?.starts_with("0:04.000 accompaniment D4 ") == true
  })
}

test "a bar that no arm can get to is blamed on the rail's length" with scenarios {
  with_tool(() => {
    marimba = """
      rail front length 300
      arm low width 200 speed 1000 delay 20
      arm high width 200 speed 1000 delay 20
      bar C4 at 100
      bar D4 at 150
      bar E4 at 200
      """
    expect summary_of(marimba, "tempo 60\nmelody 0 1 C4 D4 E4\n", "--beam 1")
      == "melody: 2 struck, 1 omitted\naccompaniment: 0 struck, 0 omitted\n"
    expect read_file("out/omitted.txt")
      == "0:01.000 melody D4 (line 2, beat 1): rail front is too short for any arm to get there\n"
  })
}

test "one pitch on one tick is one note, however the two are spelled" with scenarios {
  with_tool(() => {
    piece = "tempo 60\nmelody 0 1/3 C#4 C#4 C#4\naccompaniment 0 0.3333333333 Db4 Db4 Db4 Db4\n"
    expect summary_of(three_bars, piece, "")
      == "melody: 3 struck, 0 omitted\naccompaniment: 1 struck, 0 omitted\n"
  })
}

test "a second bar for a pitch is refused, even with another name and rail" with scenarios {
  with_tool(() => {
    back = "rail back length 1000\narm solo width 50 speed 1000 delay 50\nbar Db4 at 500\n"
    write_file("machine", "{three_bars}\n{back}")
    expect run_command("machine score out") == refusal("machine:8: there's already a bar for Db4")
  })
}

test "a note after the twelfth hour is refused with its line" with scenarios {
  with_tool(() => {
    write_file("score", "tempo 60\nmelody 43200 1 C4 E4\n")
    expect run_command("machine score out")
      == refusal("score:2: E4 is more than 12 hours into the piece")
  })
}

test "a score that's in the output folder under an output's name is left as it was" with scenarios {
  with_tool(() => {
    write_file("out/moved.txt", small_score)
    expect run_command("machine out/moved.txt out")
      == refusal("out/moved.txt is an input, so choose another folder")
    expect read_file("out/moved.txt") == small_score
  })
}

test "an input is never overwritten" with scenarios {
  with_tool(() => {
    name = each("sound.wav", "motion.svg", "omitted.txt", "moved.txt")
    (text, command) = each((small_score, "machine {name} ."), (small_machine, "{name} score ."))
    write_file(name, text)
    expect run_command(command) == refusal("./{name} is an input, so choose another folder")
    expect read_file(name) == text
  })
}

test "a folder that can't be made has its own exit code" with scenarios {
  with_tool(() => {
    ran = run_command("machine score bad")
    expect ran.exit_code == 3 and ran.stdout == ""
  })
}

test "bad input is refused, with its file and line" with scenarios {
  with_tool(() => {
    expect run_command("x score out") == refusal("x: no such file or folder")
    expect run_command("bad score out") == refusal("bad:2: a line must begin with rail, arm or bar")
    expect run_command("machine bad out")
      == refusal("bad:2: a line must begin with tempo, melody or accompaniment")
  })
}

test "a bare carriage return ends a line, and a comment, in both files" with scenarios {
  with_tool(() => {
    expect summary_of(two_bars, "tempo 120\r# tune\rmelody 0 2 C4 E4\r", "")
      == "melody: 2 struck, 0 omitted\naccompaniment: 0 struck, 0 omitted\n"

    marimba = "# one arm\n{two_bars}\n".replace("\n", "\r")
    expect summary_of(marimba, "tempo 120\nmelody 0 2 C4 # tune\raccompaniment 4 1 E4\n", "")
      == "melody: 1 struck, 0 omitted\naccompaniment: 1 struck, 0 omitted\n"

    write_file("score", "tempo 120\r\n# tune\r\rmelody 0 1 C4\nmelody 4 1 H4\r")
    expect run_command("machine score out")
      == refusal("score:5: H4 isn't a pitch, a chord or a rest")
  })
}

// Changes one byte of the text, or cuts the text off there.
fn damaged(text: Str, position: u16, new_byte: u8?) -> Text {
  var bytes = copy text.bytes
  index = Int(position) % bytes.size
  if new_byte is some(byte) { bytes[index] = byte } else { bytes.truncate(index) }
  bytes.utf8_lossy()
}

test "damaged input is refused or planned, and never panics" (
  in_score: Bool,
  position: u16,
  new_byte: u8?,
) {
  machine_text = if in_score { small_machine } else { damaged(small_machine, position, new_byte) }
  score_text = if in_score { damaged(small_score, position, new_byte) } else { small_score }
  marimba = machine.parse(machine_text) catch _ { return }
  notes = score.parse(score_text) catch _ { return }
  _ = Performance(marimba, plan.make(marimba, notes, 8))
}
