// The chart and the lists, written plainly. The real code has to give just the same text.
import markup
import ./entry { Entry, Obstacle }
import ./machine { Machine }
import ./motion { Motion }
import ./performance { Performance }
import ./pitch
import ./rail { Rail }
import ./score { Note, Part, Tick, ticks_per_second }

// These are in pixels.
const second_height = 180.0
const panel_width = 560.0
const panel_gap = 30.0
const left_margin = 80.0
const top_margin = 130.0

const seconds_between_bar_names = 4
const arm_colors: List<Text> = ["#2a6fbb", "#d98a00", "#1d9a6c", "#8b5cc7", "#0e9cb0", "#8a6642"]

table dot_radius(part: Part) -> F64 {
  :melody        => 4.5
  :accompaniment => 2.5
}

// Where a rail's position 0 is on the page, and the pixels for each micrometer from there.
data Panel { left: F64, origin: F64, scale: F64 }

fn Panel.new(rail: Rail, index: Int) -> Panel {
  // An arm at the end of its rail sticks out by half its width.
  widest = rail.arms.map(arm => arm.width).max() else panic("a rail has no arms")
  left = left_margin + F64(index) * (panel_width + panel_gap)
  scale = panel_width / F64(rail.length + widest)
  Panel { left, origin: left + scale * F64(widest) / 2.0, scale }
}

fn Panel.x(self, position: Int) -> F64 { @origin + @scale * F64(position) }

fn y(tick: Int) -> F64 {
  top_margin + second_height * F64(tick) / F64(ticks_per_second)
}

fn px(length: F64) -> Text { length.to_fixed(1) }

fn color(arm: Size) -> Str { arm_colors[arm % arm_colors.size] }

pub fn draw(marimba: Machine, entries: [Entry], performance: Performance, last_note: Tick) -> Text {
  seconds = last_note / ticks_per_second + 1
  panels = List.filled_by(marimba.rails.size, index => Panel(marimba.rails[index], index))
  width = left_margin + F64(panels.size) * (panel_width + panel_gap)
  height = y(seconds * ticks_per_second) + panel_gap

  var shapes = List<Html>()
  if entries.any(entry => where_moved(marimba, entry) is not none) {
    shapes.push("""
      <text x="{px(left_margin)}" y="39">Diamonds are notes moved by octaves, at their new bars: point at one to see both pitches.</text>
      """)
  }

  for index, track in performance.tracks {
    draw_rail(edit shapes, panels[index], track.motion.rail, seconds)
    for arm in 0..track.motion.rail.arms.size {
      draw_arm(edit shapes, panels[index], track.motion, arm, seconds * ticks_per_second)
    }
  }

  for second in 0..=seconds {
    at = y(second * ticks_per_second)
    shapes.push("""
      <line x1="{px(left_margin)}" y1="{px(at)}" x2="{px(width - panel_gap)}" y2="{px(at)}" stroke="#000" opacity="0.15"/>
      <text x="10" y="{px(at + 4.0)}">{second / 60}:{(second % 60).zero_pad(2)}</text>
      """)
  }

  for entry in entries { shapes.push(note_symbol(marimba, panels, entry)) }

  picture: Html = """
    <svg xmlns="http://www.w3.org/2000/svg" width="{px(width)}" height="{px(height)}" font-family="sans-serif" font-size="12" fill="#333">
    <rect x="0" y="0" width="{px(width)}" height="{px(height)}" fill="#fff"/>
    <text x="{px(left_margin)}" y="24">Large marks are melody. Red crosses are omitted notes: point at one to see why.</text>
    {shapes}
    </svg>
    """
  picture.xml()
}

fn draw_rail(edit shapes: List<Html>, panel: Panel, rail: Rail, seconds: Int) {
  bottom = y(seconds * ticks_per_second)
  shapes.push("""
    <text x="{px(panel.left)}" y="56" font-size="16" font-weight="bold">{rail.name}</text>
    <rect x="{px(panel.left)}" y="{px(y(0))}" width="{px(panel_width)}" height="{px(bottom - y(0))}" fill="#fbf7f0"/>
    """)

  for bar in rail.bars {
    x = panel.x(bar.position)
    shapes.push("""
      <line x1="{px(x)}" y1="{px(y(0))}" x2="{px(x)}" y2="{px(bottom)}" stroke="#e6dccb"/>
      """)
    for second in 0..seconds by seconds_between_bar_names {
      at = y(second * ticks_per_second) - 8.0
      shapes.push("""
        <text transform="translate({px(x + 3.0)} {px(at)}) rotate(-90)" font-size="9" fill="#8a7b63">{pitch.name(bar.pitch)}</text>
        """)
    }
  }
}

// Returns the ticks from 0 to `end` at which an arm's path bends, and its position on each.
fn corners(motion: Motion, arm: Size, end: Int) -> List<(Int, Int)> {
  var path = List<(Int, Int)>()
  places = motion.paths[arm]
  for index, tick in motion.keys {
    if tick < 0 { continue }
    has_moved = tick == 0 or places[index - 1] != places[index]
    will_move = places.get(index + 1) is some(next) and next != places[index]
    if has_moved or will_move { path.push((tick, places[index])) }
  }

  path.push((end, places[places.size - 1]))
  path
}

fn draw_arm(edit shapes: List<Html>, panel: Panel, motion: Motion, arm: Size, end: Int) {
  path = corners(motion, arm, end)
  half_width = motion.rail.arms[arm].width / 2
  points = edge(panel, path, 0)
  outline = edge(panel, path, -half_width) + edge(panel, path.reversed(), half_width)
  shapes.push("""
    <text x="{px(panel.x(path[0].1))}" y="84" text-anchor="middle" font-weight="bold" fill="{color(arm)}">{motion.rail.arms[arm].name}</text>
    <polygon points="{outline}" fill="{color(arm)}" opacity="0.25"/>
    <polyline points="{points}" fill="none" stroke="{color(arm)}"/>
    """)
}

fn edge(panel: Panel, path: [(Int, Int)], shift: Int) -> Text {
  var points = ""
  for (tick, position) in path { points.add("{px(panel.x(position + shift))},{px(y(tick))} ") }
  points
}

fn position_of(rail: Rail, note: Note) -> Int {
  rail.position_of(note.pitch) else panic("a note lost its bar")
}

fn note_symbol(marimba: Machine, panels: [Panel], entry: Entry) -> Html {
  note = entry.note
  radius = dot_radius(note.part)
  if entry.outcome is :struck(rail, arm, struck) and where_moved(marimba, entry) is some(place) {
    middle = panels[rail].x(position_of(marimba.rails[rail], Note { ..note, pitch: struck }))
    half_side = radius + 0.5
    return """
      <rect transform="translate({px(middle)} {px(y(note.tick))}) rotate(45)" x="-{half_side}" y="-{half_side}" width="{2.0 * half_side}" height="{2.0 * half_side}" fill="{color(arm)}" stroke="#000"><title>{describe(note)}: {place}{undecided_words(entry)}</title></rect>
      """
  }

  x = match entry.outcome {
    :struck(rail, arm, _) => return """
      <circle cx="{px(panels[rail].x(position_of(marimba.rails[rail], note)))}" cy="{px(y(note.tick))}" r="{radius}" fill="{color(arm)}"><title>{describe(note)}</title></circle>
      """
    :no_bar => left_margin - 14.0
    :bar_taken => {
      rail = marimba.rails.find_where(rail => rail.position_of(note.pitch) is not none)
        else panic("a note lost its bar")
      panels[rail].x(position_of(marimba.rails[rail], note))
    }
    :out_of_range(rail) | :blocked(rail, _) =>
      panels[rail].x(position_of(marimba.rails[rail], note))
  }

  reason = why_omitted(marimba, entry) else panic("an omitted note has no reason")
  half = radius + 2.0  // A cross is larger than a dot, so that it's easy to find.
  side = 2.0 * half
  """
    <path d="M{px(x - half)},{px(y(note.tick) - half)} l{side},{side} m0,-{side} l-{side},{side}" stroke="#d7191c" stroke-width="2"><title>{describe(note)}: {reason}{undecided_words(entry)}</title></path>
    """
}

// Has a line for each note that isn't struck, in order of time.
pub fn omitted_list(marimba: Machine, entries: [Entry]) -> Text {
  var list = ""
  for entry in entries {
    if why_omitted(marimba, entry) is some(reason) {
      list.add("{describe(entry.note)}: {reason}{undecided_words(entry)}\n")
    }
  }

  list
}

// Has a line for each note that's struck at another pitch than its own, in order of time.
pub fn moved_list(marimba: Machine, entries: [Entry]) -> Text {
  var list = ""
  for entry in entries {
    if where_moved(marimba, entry) is some(place) {
      list.add("{describe(entry.note)}: {place}{undecided_words(entry)}\n")
    }
  }

  list
}

fn where_moved(marimba: Machine, entry: Entry) -> Text? {
  :struck(index, arm, struck) = entry.outcome else return none
  if struck == entry.note.pitch { return none }
  rail = marimba.rails[index]
  "moved to {pitch.name(struck)}, on {rail.name}/{rail.arms[arm].name}"
}

fn why_omitted(marimba: Machine, entry: Entry) -> Text? {
  claim (result is none) == (entry.outcome is :struck(_, _, _))

  match entry.outcome {
    :struck(_, _, _) => none
    :no_bar => "the machine has no such bar"
    :bar_taken => "a moved melody note has its bar"
    :out_of_range(rail) => "rail {marimba.rails[rail].name} is too short for any arm to get there"
    :blocked(rail, obstacle) => describe_obstacle(marimba.rails[rail], obstacle)
  }
}

fn undecided_words(entry: Entry) -> Str {
  if entry.is_undecided { " (other choices of arms weren't all tried)" } else { "" }
}

fn describe(note: Note) -> Text {
  beat = note.beat.to_fixed(3).without_trailing_zeros()
  written = pitch.name(note.pitch) + if note.is_marked { "!" } else { "" }
  "{timestamp(note.tick)} {note.part.name} {written} (line {note.line}, beat {beat})"
}

fn describe_obstacle(rail: Rail, obstacle: Obstacle) -> Text {
  other = obstacle.note
  "{rail.name}/{rail.arms[obstacle.arm].name} needs {obstacle.shortfall} ms more between this and "
    + "{other.part.name} {pitch.name(other.pitch)} at {timestamp(other.tick)}"
}

fn timestamp(tick: Size) -> Text {
  seconds = tick / ticks_per_second
  "{seconds / 60}:{(seconds % 60).zero_pad(2)}.{(tick % ticks_per_second).zero_pad(3)}"
}
