// Draws the motion chart, as SVG. Time runs down the page, and each rail has a panel in which its
// arms are ribbons as wide as they are. So two ribbons that overlapped would be a collision.
//
// Shapes that come by the thousand are appended as plain text, which is much faster than a
// template. Any name from the input has been escaped before it goes into one of those.
import markup
import ./decimals { add_one_place, add_tenths }
import ./entry { Entry }
import ./machine { Machine }
import ./performance { Performance }
import ./pitch
import ./rail { Rail, SmallPosition }
import ./report { Wording }
import ./score { Note, Part, Tick, ticks_per_second }

// These are in pixels.
const second_height = 180.0
const panel_width = 560.0
const panel_gap = 30.0
const left_margin = 80.0
const top_margin = 130.0

const seconds_between_bar_names = 4
const arm_colors: List<Text> = ["#2a6fbb", "#d98a00", "#1d9a6c", "#8b5cc7", "#0e9cb0", "#8a6642"]

// The sizes of a note's symbols. A cross is larger than a dot, so that it's easy to find, and
// `corner` is in tenths of a pixel. A diamond is a square that's turned, and `half` is half of its
// side in pixels.
data Symbol { radius: Str, cross: Str, corner: Int, half: Size }

table symbol(part: Part) -> Symbol {
  :melody        => Symbol { radius: "4.5", cross: "l13,13 m0,-13 l-13,13", corner: 65, half: 5 }
  :accompaniment => Symbol { radius: "2.5", cross: "l9,9 m0,-9 l-9,9", corner: 45, half: 3 }
}

// Where a rail's position 0 is on the page, and the pixels for each micrometer from there.
data Panel { left: F64, origin: F64, scale: F64 }

fn Panel.new(rail: Rail, index: Int) -> Panel {
  // An arm at the end of its rail sticks out by half its width.
  widest = rail.arms.map(arm => arm.width).max() else panic("a rail has no arms")
  left = left_margin + F64(index) * (panel_width + panel_gap)
  scale = panel_width / F64(rail.length + widest)
  Panel { left, origin: left + scale * F64(widest) / 2.0, scale }
}

fn Panel.x(self, position: Int) -> F64 { @origin + @scale * F64(position) }

fn y(tick: Int) -> F64 {
  top_margin + second_height * F64(tick) / F64(ticks_per_second)
}

// The same in tenths of a pixel, rounded. It's never halfway between two.
fn tenths_down(tick: Size) -> Size { (13_000 + 18 * tick + 5) / 10 }

fn px(length: F64) -> Text { length.to_fixed(1) }

fn color(arm: Size) -> Str { arm_colors[arm % arm_colors.size] }

fn escape(words: Str) -> Text {
  escaped: Html = "{words}"
  escaped.xml()
}

// The items from `first` up to `end` of some list.
data Run { first: Size, end: Size }

// A line along an arm's path: its middle, or a side of its ribbon.
table Edge | side: Int {
  left     | -1
  middle   | 0
  right    | 1
}

// A part of the file that can be made without the others.
type Piece =
  | fixed(Text)
  | bar_names(rail: Size, bar: Size, labels: Run)
  | points(rail: Size, arm: Size, edge: Edge, keys: Run)
  | seconds(Run)
  | symbols(Run)

pub type Chart {
  pub readonly marimba: read Machine,
  pub readonly entries: [Entry],
  pub readonly performance: read Performance,
  wording: Wording,
  panels: List<Panel>,
  seconds: Size,
  width: F64,
  shapes_per_piece: Size,
  pieces: List<Piece> = [],
}

// A point takes about an eighth of the text that a shape does.
const points_per_shape = 8

pub fn Chart.new(
  marimba: Machine,
  entries: [Entry],
  performance: Performance,
  last_note: Tick,
  shapes_per_piece: Size = 768,
) -> Chart {
  claim identical(result.marimba, marimba) and identical(result.entries, entries)
  claim identical(result.performance, performance)

  panels = List.filled_by(marimba.rails.size, index => Panel(marimba.rails[index], index))
  seconds = last_note / ticks_per_second + 1
  width = left_margin + F64(panels.size) * (panel_width + panel_gap)
  height = y(seconds * ticks_per_second) + panel_gap
  wording = Wording(marimba, escape)
  var chart = Chart {
    marimba,
    entries,
    performance,
    wording,
    panels,
    seconds,
    width,
    shapes_per_piece,
  }

  chart.add_fixed("""
    <svg xmlns="http://www.w3.org/2000/svg" width="{px(width)}" height="{px(height)}" font-family="sans-serif" font-size="12" fill="#333">
    <rect x="0" y="0" width="{px(width)}" height="{px(height)}" fill="#fff"/>
    <text x="{px(left_margin)}" y="24">Large marks are melody. Red crosses are omitted notes: point at one to see why.</text>

    """)
  if entries.any(entry => entry.fate() is :moved) {
    chart.add_fixed("""
      <text x="{px(left_margin)}" y="39">Diamonds are notes moved by octaves, at their new bars: point at one to see both pitches.</text>
      """)
  }

  for index, rail in marimba.rails {
    chart.add_rail(index)
    for arm in 0..rail.arms.size { chart.add_arm(index, arm) }
  }

  for run in runs(seconds + 1, shapes_per_piece) { chart.pieces.push(:seconds(run)) }
  for run in runs(entries.size, shapes_per_piece) { chart.pieces.push(:symbols(run)) }
  chart.add_fixed("\n</svg>")
  chart
}

fn runs(count: Size, longest: Size) -> List<Run> {
  List.filled_by(count.ceil_div(longest), index => {
    Run { first: index * longest, end: min((index + 1) * longest, count) }
  })
}

fn Chart.add_fixed(edit self, take text: Text) { @pieces.push(:fixed(text)) }

fn Chart.add_rail(edit self, index: Size) {
  (rail, panel) = (@marimba.rails[index], @panels[index])
  bottom = y(@seconds * ticks_per_second)
  @add_fixed("""
    <text x="{px(panel.left)}" y="56" font-size="16" font-weight="bold">{escape(rail.name)}</text>
    <rect x="{px(panel.left)}" y="{px(y(0))}" width="{px(panel_width)}" height="{px(bottom - y(0))}" fill="#fbf7f0"/>
    """)

  for bar in 0..rail.bars.size {
    x = panel.x(rail.bars[bar].position)
    @add_fixed("""
      <line x1="{px(x)}" y1="{px(y(0))}" x2="{px(x)}" y2="{px(bottom)}" stroke="#e6dccb"/>
      """)
    for labels in runs(@seconds.ceil_div(seconds_between_bar_names), 2 * @shapes_per_piece) {
      @pieces.push(:bar_names(index, bar, labels))
    }
  }
}

// The ribbon's outline goes down its left edge and back up its right one.
fn Chart.add_arm(edit self, rail: Size, arm: Size) {
  tick_0 = @performance.tracks[rail].motion.keys.partition_point(tick => tick < 0)
  first_x = @panels[rail].x(@path(rail, arm)[tick_0])
  key_runs = runs(@path(rail, arm).size, points_per_shape * @shapes_per_piece)
  @add_fixed("""
    <text x="{px(first_x)}" y="84" text-anchor="middle" font-weight="bold" fill="{color(arm)}">{escape(@marimba.rails[rail].arms[arm].name)}</text>
    <polygon points="
    """)
  for keys in key_runs { @pieces.push(:points(rail, arm, :left, keys)) }
  @add_fixed(@last_point(rail, arm, :left) + @last_point(rail, arm, :right))
  for keys in reverse key_runs { @pieces.push(:points(rail, arm, :right, keys)) }

  @add_fixed("""
    " fill="{color(arm)}" opacity="0.25"/>
    <polyline points="
    """)
  for keys in key_runs { @pieces.push(:points(rail, arm, :middle, keys)) }
  @add_fixed("""
    {@last_point(rail, arm, :middle)}" fill="none" stroke="{color(arm)}"/>
    """)
}

fn Chart.path(self, rail: Size, arm: Size) -> [SmallPosition] {
  @performance.tracks[rail].motion.paths[arm]
}

fn Chart.edge_offset(self, rail: Size, arm: Size, edge: Edge) -> Int {
  edge.side * (@marimba.rails[rail].arms[arm].width / 2)
}

fn Chart.last_point(self, rail: Size, arm: Size, edge: Edge) -> Text {
  path = @path(rail, arm)
  x = @panels[rail].x(path[path.size - 1] + @edge_offset(rail, arm, edge))
  "{px(x)},{px(y(@seconds * ticks_per_second))} "
}

pub fn Chart.piece_count(self) -> Size { @pieces.size }

// The file is its pieces in order.
pub fn Chart.piece(self, index: Size) -> Text {
  var out = ""
  match @pieces[index] {
    :fixed(text) => out.add(text)
    :bar_names(rail, bar, labels) => @draw_bar_names(edit out, rail, bar, labels)
    :points(rail, arm, edge, keys) => @draw_points(edit out, rail, arm, edge, keys)
    :seconds(run) => @draw_seconds(edit out, run)
    :symbols(run) => @draw_symbols(edit out, run)
  }

  out
}

fn Chart.draw_bar_names(self, edit out: Text, rail: Size, index: Size, labels: Run) {
  bar = @marimba.rails[rail].bars[index]
  before = "<text transform=\"translate({px(@panels[rail].x(bar.position) + 3.0)} "
  after = """
    ) rotate(-90)" font-size="9" fill="#8a7b63">{pitch.name(bar.pitch)}</text>
    """
  for label in labels.first..labels.end {
    out.add(before)
    add_tenths(edit out, tenths_down(label * seconds_between_bar_names * ticks_per_second) - 80)
    out.add(after)
  }
}

// Adds a point for each key from tick 0 on at which the arm's path bends.
fn Chart.draw_points(self, edit out: Text, rail: Size, arm: Size, edge: Edge, run: Run) {
  keys = @performance.tracks[rail].motion.keys[..]
  path = @path(rail, arm)
  (panel, offset) = (@panels[rail], @edge_offset(rail, arm, edge))

  // Which keys those are is hard to predict, so they're picked out with no branch.
  var corners = List.filled(run.end - run.first, Size(0)), count: Size = 0
  for key in run.first..run.end {
    moves = (path[key] != path[max(key - 1, 0)]) | (path[key] != path[min(key + 1, path.size - 1)])
    corners[count] = key
    count += Int((keys[key] == 0) | ((keys[key] > 0) & moves))
  }

  corners.truncate(count)
  if edge is :right { corners.reverse() }
  for key in corners {
    add_one_place(edit out, panel.x(path[key] + offset))
    out.push(',')
    add_tenths(edit out, tenths_down(keys[key]))
    out.push(' ')
  }
}

fn Chart.draw_seconds(self, edit out: Text, run: Run) {
  (left, right) = (px(left_margin), px(@width - panel_gap))
  for second in run.first..run.end {
    at = tenths_down(second * ticks_per_second) / 10
    out.add("""
      <line x1="{left}" y1="{at}.0" x2="{right}" y2="{at}.0" stroke="#000" opacity="0.15"/>
      <text x="10" y="{at + 4}.0">{second / 60}:{second % 60 / 10}{second % 10}</text>
      """)
  }
}

fn Chart.draw_symbols(self, edit out: Text, run: Run) {
  // A note that has no bar is drawn in the margin.
  var x_by_pitch = [left_margin - 14.0; pitch.count]
  for index, rail in @marimba.rails {
    for bar in rail.bars { x_by_pitch[bar.pitch] = @panels[index].x(bar.position) }
  }

  for entry in @entries[run.first..run.end] {
    x = x_by_pitch[entry.pitch()]
    match entry.outcome {
      :struck(_, arm, _) if entry.fate() is :moved => @draw_diamond(edit out, entry, x, arm)
      :struck(_, arm, _) => draw_dot(edit out, entry.note, x, arm)
      else => @draw_cross(edit out, entry, x)
    }
  }
}

fn draw_dot(edit out: Text, note: Note, x: F64, arm: Size) {
  out.add(`<circle cx="`)
  add_one_place(edit out, x)
  out.add(`" cy="`)
  add_tenths(edit out, tenths_down(note.tick))
  out.add("\" r=\"{symbol(note.part).radius}\" fill=\"{color(arm)}\"><title>")
  report.describe(edit out, note)
  out.add("</title></circle>")
}

fn Chart.draw_diamond(self, edit out: Text, entry: Entry, x: F64, arm: Size) {
  half = symbol(entry.note.part).half
  out.add(`<rect transform="translate(`)
  add_one_place(edit out, x)
  out.push(' ')
  add_tenths(edit out, tenths_down(entry.note.tick))
  out.add("""
    ) rotate(45)" x="-{half}" y="-{half}" width="{2 * half}" height="{2 * half}" fill="{color(arm)}" stroke="#000"><title>
    """)
  report.describe(edit out, entry.note)
  @wording.add_reason(edit out, entry)
  out.add("</title></rect>")
}

fn Chart.draw_cross(self, edit out: Text, entry: Entry, x: F64) {
  shape = symbol(entry.note.part)
  out.add(`<path d="M`)
  add_one_place(edit out, x - F64(shape.corner) / 10.0)
  out.push(',')
  add_tenths(edit out, tenths_down(entry.note.tick) - shape.corner)
  out.add(" {shape.cross}\" stroke=\"#d7191c\" stroke-width=\"2\"><title>")
  report.describe(edit out, entry.note)
  @wording.add_reason(edit out, entry)
  out.add("</title></path>")
}
