// Reads the description of a marimba. README.md gives the format.
import ./lines { Line, Mistake }
import ./pitch
import ./rail { Arm, Bar, Position, Rail }
import ./rail { max_arms, max_delay, max_length_mm, max_speed, microns_per_mm }

// Every rail has at least one arm and room for all of them, and no pitch has two bars.
pub data Machine { rails: List<Rail> }

// No pitch has bars under two rails.
pub spec fn Machine.has_separate_rails(self) -> Bool {
  every i, a in @rails {
    every j, b in @rails {
      i == j or every bar in a.bars {
        every other in b.bars { bar.pitch != other.pitch }
      }
    }
  }
}

pub fn parse(text: Str) -> Machine {
  claim if succeeds { result.has_separate_rails() }

  var machine = Machine { rails: [] }
  lines.each_line(text, line => {
    match line.words {
      ["rail", name, "length", length] => machine.add_rail(line, name, length)
      ["arm", name, "width", width, "speed", speed, "delay", delay] =>
        machine.add_arm(line, read_arm(line, name, width, speed, delay))
      ["bar", name, "at", position] => machine.add_bar(line, name, position)
      ["rail", ..] => fail line.mistake("expected: rail NAME length MM")
      ["arm", ..] => fail line.mistake("expected: arm NAME width MM speed MM_PER_S delay MS")
      ["bar", ..] => fail line.mistake("expected: bar PITCH at MM")
      else => fail line.mistake("a line must begin with rail, arm or bar")
    }
  })

  if machine.rails.is_empty() { fail Mistake { line: none, message: "there are no rails" } }
  if machine.rails.first_where(rail => rail.arms.is_empty()) is some(rail) {
    fail Mistake { line: none, message: "rail {rail.name} has no arms" }
  }

  machine
}

fn read_distance(line: Line, word: Str, what: Str, low_mm: Int, high_mm: Int) -> Position {
  line.whole_number(word, what, low_mm, high_mm) * microns_per_mm
}

fn read_arm(line: Line, name: Str, width: Str, speed: Str, delay: Str) -> Arm {
  Arm {
    name,
    width: read_distance(line, width, "the width", 1, max_length_mm),
    speed: line.whole_number(speed, "the speed", 1, max_speed),
    delay: line.whole_number(delay, "the delay", 0, max_delay),
  }
}

fn Machine.add_rail(edit self, line: Line, name: Str, length: Str) {
  claim if (old self).has_separate_rails() { @has_separate_rails() }

  if @rails.any(rail => rail.name == name) { fail line.mistake("there's already a rail {name}") }
  @rails.push(Rail { name, length: read_distance(line, length, "the length", 1, max_length_mm) })
}

fn Machine.add_arm(edit self, line: Line, take arm: Arm) {
  claim if (old self).has_separate_rails() { @has_separate_rails() }

  if @rails.is_empty() { fail line.mistake("an arm must come after its rail") }
  edit rail = @rails[@rails.size - 1]
  if rail.arms.any(other => other.name == arm.name) {
    fail line.mistake("rail {rail.name} already has an arm {arm.name}")
  }

  if rail.arms.size == max_arms { fail line.mistake("a rail can have at most {max_arms} arms") }
  rail.arms.push(arm)
  if rail.crowded_span() > rail.length {
    fail line.mistake("rail {rail.name} is too short for its arms")
  }
}

fn Machine.add_bar(edit self, line: Line, name: Str, at: Str) {
  claim if (old self).has_separate_rails() { @has_separate_rails() }

  if @rails.is_empty() { fail line.mistake("a bar must come after its rail") }
  bar_pitch = pitch.parse(name) else fail line.mistake("{name} isn't a pitch from C0 to G9")
  if @rails.any(rail => rail.position_of(bar_pitch) is not none) {
    fail line.mistake("there's already a bar for {name}")
  }

  edit rail = @rails[@rails.size - 1]
  position = read_distance(line, at, "the position", 0, rail.length / microns_per_mm)
  if rail.bars.any(bar => bar.position == position) {
    fail line.mistake("rail {rail.name} already has a bar at {at}")
  }

  rail.bars.push(Bar { pitch: bar_pitch, position })
}
