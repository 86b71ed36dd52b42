// The list of omitted notes, and the summary of a run.
import ./machine { Machine }
import ./pitch
import ./plan { Entry, Obstacle }
import ./rail { Rail }
import ./score { Note, Part, ticks_per_second }

// Has a line for each note that isn't struck, in order of time.
pub fn omitted_list(marimba: Machine, entries: [Entry]) -> Text {
  var list = ""
  for entry in entries {
    if why_omitted(marimba, entry) is some(reason) {
      list.add("{describe(entry.note)}: {reason}\n")
    }
  }

  list
}

pub fn why_omitted(marimba: Machine, entry: Entry) -> Text? {
  claim (result is none) == (entry.outcome is :struck(_, _))

  match entry.outcome {
    :struck(_, _) => none
    :no_bar => "the machine has no such bar"
    :out_of_range(rail) => "rail {marimba.rails[rail].name} is too short for any arm to get there"
    :blocked(rail, obstacle) => describe_obstacle(marimba.rails[rail], obstacle)
    :undecided(rail, obstacle) =>
      "{describe_obstacle(marimba.rails[rail], obstacle)} (other choices of arms weren't all tried)"
  }
}

pub fn describe(note: Note) -> Text {
  beat = note.beat.to_fixed(3).without_trailing_zeros()
  "{timestamp(note.tick)} {note.part.name} {pitch.name(note.pitch)} (line {note.line}, beat {beat})"
}

fn describe_obstacle(rail: Rail, obstacle: Obstacle) -> Text {
  other = obstacle.note
  "{rail.name}/{rail.arms[obstacle.arm].name} needs {obstacle.shortfall} ms more between this and "
    + "{other.part.name} {pitch.name(other.pitch)} at {timestamp(other.tick)}"
}

pub fn timestamp(tick: Size) -> Text {
  seconds = tick / ticks_per_second
  "{seconds / 60}:{(seconds % 60).zero_pad(2)}.{(tick % ticks_per_second).zero_pad(3)}"
}

expect timestamp(0) == "0:00.000" and timestamp(3_665_007) == "61:05.007"

// Returns a line for each part.
pub fn summary(entries: [Entry]) -> List<Text> {
  Part.all.map(part => {
    written = entries.count(entry => entry.note.part == part)
    struck = entries.count(entry => entry.note.part == part and entry.outcome is :struck(_, _))
    "{part.name}: {struck} struck, {written - struck} omitted"
  })
}
