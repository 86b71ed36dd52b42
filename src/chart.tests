import random
import ./machine
import ./octaves { Leeway }
import ./plain_text
import ./plan
import ./samples
import ./score

// Its panel has a pixel for each millimeter, and position 0 is at x = 110.
const one_arm = """
  rail <front> length 500
  arm a&b width 60 speed 1000 delay 100
  bar C4 at 0
  bar D4 at 400
  """

fn chart_of(phrases: Str) -> Text {
  marimba = machine.parse(one_arm)
  notes = score.parse("tempo 60\n{phrases}")
  entries = plan.make(marimba, notes, 8)
  whole_file(Chart(marimba, entries, Performance(marimba, entries), notes.last()?.tick else 0))
}

fn whole_file(chart: Chart) -> Text {
  List.filled_by(chart.piece_count(), index => chart.piece(index)).join("")
}

test "an arm's path goes through its strikes, and waits out each delay" {
  svg = chart_of("melody 0 1 C4 D4")
  expect svg.contains(`<polyline points="110.0,130.0 510.0,292.0 510.0,490.0 "`)
  expect svg.contains(
    `points="80.0,130.0 480.0,292.0 480.0,490.0 540.0,490.0 540.0,292.0 140.0,130.0 "`
  )
  expect svg.count("<circle") == 2 and svg.contains(`<circle cx="510.0" cy="310.0"`)
}

test "each omitted note is a cross that gives its reason" {
  svg = chart_of("melody 0 1 C4 E4\naccompaniment 0 1 D4")
  expect svg.count("<circle") == 1 and svg.count("<path") == 2
  expect svg.contains(`<path d="M505.5,125.5 `) and svg.contains("needs 500 ms more")
  expect svg.contains("melody E4 (line 2, beat 1): the machine has no such bar</title>")
}

test "a moved note is a diamond at its new bar, which the chart explains" {
  marimba = machine.parse(one_arm)
  entries = [Entry { note: score.parse("tempo 60\nmelody 1 1 D6")[0], outcome: :struck(0, 0, 62) }]
  svg = whole_file(Chart(marimba, entries, Performance(marimba, entries), 1000))
  expect svg.count("<circle") == 0 and svg.count("<path") == 0
  expect svg.contains(`<rect transform="translate(510.0 310.0) rotate(45)"`)
  expect svg.contains("melody D6 (line 2, beat 1): moved to D4, on &lt;front&gt;/a&amp;b</title>")
  expect svg.contains("Diamonds are") and not chart_of("melody 1 1 D6").contains("Diamonds")
}

test "names are escaped, and an empty score still has a chart" {
  svg = chart_of("")
  expect svg.contains(">&lt;front&gt;</text>") and svg.contains(">a&amp;b</text>")
}

test "the chart and the lists are those of the plain code, however they're divided up" (seed: u32) {
  var rng = random.new(seed)
  marimba = samples.any_machine(edit rng)
  var text = "tempo {20 + rng.below(400)}"
  for part in Part.all {
    text.add("\n{part.name} {rng.below(4)} 1/{1 + rng.below(16)}")
    for _ in 0..12 {
      text.add(" {pitch.name(58 + rng.below(44))}")
      if part is :accompaniment and rng.chance(0.15) { text.push('!') }
    }
  }

  notes = score.parse(text)
  leeway = Leeway { melody: rng.below(3), accompaniment: rng.below(3) }
  var entries = plan.make(marimba, notes, 2, leeway)
  for edit entry in entries {
    if rng.chance(0.3) { entry.is_undecided = true }
  }

  performance = Performance(marimba, entries)
  last_note = notes[notes.size - 1].tick
  expect whole_file(Chart(marimba, entries, performance, last_note, 1 + rng.below(5)))
    == plain_text.draw(marimba, entries, performance, last_note)
  wording = Wording.plain(marimba)
  expect wording.list(:omitted, entries) == plain_text.omitted_list(marimba, entries)
  expect wording.list(:moved, entries) == plain_text.moved_list(marimba, entries)
}

test "tenths of a pixel are rounded as floats are" (tick: Tick) {
  expect "{tenths_down(tick) / 10}.{tenths_down(tick) % 10}" == px(y(tick))
}
