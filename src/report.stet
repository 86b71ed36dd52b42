// The lists of moved and omitted notes, and the summary of a run.
import ./decimals { add_digit }
import ./entry { Entry, Fate, Obstacle }
import ./machine { Machine }
import ./octaves { Leeway }
import ./pitch
import ./score { Note, Part, ticks_per_second }

// The words of a reason that come from a rail's names.
data RailWords { too_short: Text, arms: List<Text> }

// The words that may need escaping, which is done just once.
pub type Wording { rails: List<RailWords>, undecided: Text }

pub fn Wording.new(marimba: Machine, escape: fn(Str) -> Text) -> Wording {
  rails = marimba.rails.map(rail => RailWords {
    too_short: escape("rail {rail.name} is too short for any arm to get there"),
    arms: rail.arms.map(arm => escape("{rail.name}/{arm.name}")),
  })

  Wording { rails, undecided: escape(" (other choices of arms weren't all tried)") }
}

pub fn Wording.plain(marimba: Machine) -> Wording { Wording(marimba, words => words) }

// One line for each note that has this fate, in order, and nothing else.
pub spec fn Wording.lines_for(self, fate: Fate, entries: [Entry]) -> [u8] {
  entries.flat_map(entry => if entry.fate() == fate { @line(entry).bytes } else { [] })
}

pub fn Wording.list(self, fate: Fate, entries: [Entry]) -> Text {
  claim result == @lines_for(fate, entries)

  var list = ""
  for entry in entries {
    if entry.fate() == fate { list.add(@line(entry)) }
  }

  list
}

fn Wording.line(self, entry: Entry) -> Text {
  claim result.bytes.last() == '\n'

  var line = ""
  describe(edit line, entry.note)
  @add_reason(edit line, entry)
  line.push('\n')
  line
}

// Appends a colon and why the note is omitted or where it's moved, or nothing if it's as written.
pub fn Wording.add_reason(self, edit out: Text, entry: Entry) {
  claim (out.size == old out.size) == (entry.fate() is :as_written)

  match entry.outcome {
    :struck(rail, arm, struck) => if entry.fate() is :moved {
      out.add(": moved to {pitch.name(struck)}, on {@rails[rail].arms[arm]}")
    }
    :no_bar => out.add(": the machine has no such bar")
    :bar_taken => out.add(": a moved melody note has its bar")
    :out_of_range(rail) => out.add(": {@rails[rail].too_short}")
    :blocked(rail, obstacle) => add_obstacle(edit out, @rails[rail], obstacle)
  }

  if entry.is_undecided and entry.fate() is not :as_written { out.add(@undecided) }
}

pub fn describe(edit out: Text, note: Note) {
  add_timestamp(edit out, note.tick)
  out.add(" {note.part.name} {pitch.name(note.pitch)}")
  if note.is_marked { out.push('!') }
  out.add(" (line {note.line}, beat ")
  decimals.add_up_to_three_places(edit out, note.beat)
  out.push(')')
}

fn add_obstacle(edit out: Text, words: RailWords, obstacle: Obstacle) {
  other = obstacle.note
  out.add(": {words.arms[obstacle.arm]} needs {obstacle.shortfall} ms more between this and ")
  out.add("{other.part.name} {pitch.name(other.pitch)} at ")
  add_timestamp(edit out, other.tick)
}

fn add_timestamp(edit out: Text, tick: Size) {
  seconds = tick / ticks_per_second
  out.add("{seconds / 60}:")
  add_digit(edit out, seconds % 60 / 10)
  add_digit(edit out, seconds)
  out.push('.')
  add_digit(edit out, tick / 100)
  add_digit(edit out, tick / 10)
  add_digit(edit out, tick)
}

test "a timestamp has minutes, seconds and milliseconds" {
  for (tick, expected) in [(0, "0:00.000"), (3_665_007, "61:05.007")] {
    var out = ""
    add_timestamp(edit out, tick)
    expect out == expected
  }
}

// Returns a line for each part, and one for the marked notes if there are any.
pub fn summary(entries: [Entry], leeway: Leeway) -> List<Text> {
  var lines = Part.all.map(part => tally(part.name, entries, leeway, note => note.part == part))
  if entries.any(entry => entry.note.is_marked) {
    lines.push(tally("marked", entries, leeway, note => note.is_marked))
  }

  lines
}

// It only counts the moved notes if any were allowed.
fn tally(label: Str, entries: [Entry], leeway: Leeway, includes: fn(Note) -> Bool) -> Text {
  moved = if leeway == Leeway {} { "" } else { "{count(entries, includes, :moved)} moved, " }
  (struck, omitted) = (count(entries, includes, :as_written), count(entries, includes, :omitted))
  "{label}: {struck} struck, {moved}{omitted} omitted"
}

fn count(entries: [Entry], includes: fn(Note) -> Bool, fate: Fate) -> Size {
  entries.count(entry => includes(entry.note) and entry.fate() == fate)
}
