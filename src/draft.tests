// The rules for moving and marking notes, in plain words, tried on whole plans.
import random
import ./entry { Entry }
import ./machine
import ./mechanics { Mechanics, Strike, Target, only }
import ./model
import ./performance { Performance }
import ./plan
import ./rail { Arm, Bar }
import ./repair
import ./report { Wording }
import ./samples
import ./score

// Two tiny rails, which share out the Cs and Ds of five octaves at random, and leave some out.
fn octave_machine(edit rng: random.Rng) -> Machine {
  var pitches = List.filled_by(10, at => 48 + 12 * (at / 2) + 2 * (at % 2))
  rng.shuffle(edit pitches)
  model.tiny_machine(edit rng, [copy pitches[..4], copy pitches[4..8]])
}

fn in_order(take notes: List<Note>) -> List<Note> {
  notes.sort_by(note => (note.tick, note.pitch))
  notes.dedup_by(note => (note.tick, note.pitch))
  notes
}

fn any_note(edit rng: random.Rng, tick: Int, written: Int) -> Note {
  part = samples.pick(edit rng, Part.all)
  Note { tick: i32(tick), pitch: u8(written), part, beat: 0.0, line: 1 }
}

fn tiny_score(edit rng: random.Rng, count: Size) -> List<Note> {
  ticks = 1 + rng.below(count)
  in_order(List.filled_by(count, _ => {
    any_note(edit rng, rng.below(ticks), 36 + 12 * rng.below(7) + 2 * rng.below(2))
  }))
}

// Chords, quick runs and long rests, which run off both ends of `samples.any_rail`'s bars.
fn wide_score(edit rng: random.Rng, count: Size) -> List<Note> {
  var notes = List<Note>(), tick = 0
  for _ in 0..count {
    notes.push(any_note(edit rng, tick, 48 + rng.below(64)))
    tick += rng.below(if rng.chance(0.02) { 9000 } else { samples.pick(edit rng, [1, 1, 30, 200]) })
  }

  in_order(notes)
}

// Marks a few of the accompanying notes, or most or all of them.
fn with_marks(edit rng: random.Rng, take notes: List<Note>) -> List<Note> {
  share = samples.pick(edit rng, [0.1, 0.4, 0.4, 0.8, 1.0])
  for edit note in notes {
    if note.part is :accompaniment and rng.chance(share) { note.is_marked = true }
  }

  notes
}

fn any_leeway(edit rng: random.Rng) -> Leeway {
  Leeway { melody: rng.below(5), accompaniment: rng.below(5) }
}

table rank_of(part: Part, is_moved: Bool, is_marked: Bool) -> Int {
  :melody        | false | _     => 0
  :melody        | true  | _     => 1
  :accompaniment | false | true  => 2
  :accompaniment | false | false => 3
  :accompaniment | true  | _     => 4
}

fn rank(note: Note, struck: Int) -> Int { rank_of(note.part, struck != note.pitch, note.is_marked) }

// The pitches that a note is allowed, beginning with the one that it likes best.
fn allowed_pitches(entries: [Entry], note: Note, leeway: Leeway) -> List<Int> {
  tune = entries.filter(
    entry => entry.note.part is :melody and entry.is_struck() and entry.note.tick <= note.tick
  )
  top = tune.max_by(entry => (entry.note.tick, entry.pitch()))?.pitch() else 255

  var pitches: List<Int> = [note.pitch]
  for octaves in 1..=4 {
    (up, down) = (Int(note.pitch) + 12 * octaves, Int(note.pitch) - 12 * octaves)
    if note.part is :melody and octaves <= leeway.melody { pitches.extend([up, down]) }
    if note.part is :accompaniment and octaves <= leeway.accompaniment {
      pitches.push(down)
      if up < top { pitches.push(up) }
    }
  }

  pitches.filter(allowed => 12 <= allowed <= 127)
}

// Those that it would rather have had than what it got.
fn better_pitches(entries: [Entry], entry: Entry, leeway: Leeway) -> List<Int> {
  allowed = allowed_pitches(entries, entry.note, leeway)
  if not entry.is_struck() { return allowed }
  copy allowed[..allowed.find(entry.pitch()) else panic("a note has a pitch that it isn't allowed")]
}

// Returns true if a pitch could be struck on a tick along with some others, by `fits`.
fn could_add(
  marimba: Machine,
  others: [Entry],
  tick: Int,
  wanted: Int,
  fits: fn(Mechanics, Target, List<Strike>) -> Bool,
) -> Bool {
  played = others.filter(other => other.is_struck())
  if played.any(other => other.note.tick == tick and other.pitch() == wanted) { return false }
  for rail in marimba.rails {
    position = rail.position_of(wanted) else continue
    strikes = played.filter_map(other => {
      :struck(_, arm, struck) = other.outcome else return none
      Strike { target: Target(other.note.tick, try rail.position_of(struck)), arm }
    })

    return fits(Mechanics(rail), Target(tick, position), strikes)
  }

  false
}

fn has_free_arm(mechanics: Mechanics, target: Target, played: List<Strike>) -> Bool {
  for arm in 0..mechanics.arm_count() {
    if mechanics.arms_over(target.position) & only(arm) == 0 { continue }
    if not played.any(other => mechanics.clash(other, Strike { target, arm })) { return true }
  }

  false
}

fn has_room(mechanics: Mechanics, target: Target, played: List<Strike>) -> Bool {
  repair.has_plan(mechanics, [target] + played.map(strike => strike.target), [])
}

// No choice of arms has room for a note at a better pitch, even with the later ranks gone.
fn expect_ranks_hold(marimba: Machine, notes: [Note], width: Width, leeway: Leeway) {
  entries = plan.make(marimba, notes, width, leeway)
  for entry in entries {
    note = entry.note
    for wanted in better_pitches(entries, entry, leeway) {
      others = entries.filter(
        other => other != entry and rank(other.note, other.pitch()) <= rank(note, wanted)
      )
      expect not could_add(marimba, others, note.tick, wanted, has_room)
    }
  }
}

test "a note takes the nearest octave that fits, and gives way to no later rank" (seed: u32) {
  var rng = random.new(seed)
  (marimba, notes) = (octave_machine(edit rng), tiny_score(edit rng, 14))
  leeway = Leeway { melody: rng.below(5), accompaniment: 1 + rng.below(4) }
  expect_ranks_hold(marimba, notes, 1 + rng.below(3), leeway)
}

test "with no marks or options, a note is omitted only if no choice of arms has room" (seed: u32) {
  var rng = random.new(seed)
  (marimba, notes) = (octave_machine(edit rng), tiny_score(edit rng, 30))
  expect_ranks_hold(marimba, notes, 1 + rng.below(3), Leeway {})
}

test "in a score with marks, a note is refused only if no choice of arms has room" (seed: u32) {
  var rng = random.new(seed)
  marimba = octave_machine(edit rng)
  notes = with_marks(edit rng, tiny_score(edit rng, 20))
  leeway = Leeway { melody: rng.below(2), accompaniment: rng.below(3) }
  expect_ranks_hold(marimba, notes, 1 + rng.below(3), leeway)
}

// One rail of many like arms, with a bar for each pitch from A2 to A6.
fn row_of_arms(edit rng: random.Rng) -> Machine {
  speed = samples.pick(edit rng, [200, 500, 1600])
  delay = samples.pick(edit rng, [40, 100, 300])
  arms = List.filled_by(4 + rng.below(13), index => {
    Arm { name: "{index}", width: 50_000, speed, delay }
  })

  bars = List.filled_by(49, index => Bar { pitch: 45 + index, position: 50_000 * (index + 1) })
  Machine { rails: [Rail { name: "row", length: 2_500_000, arms, bars }] }
}

// A tune that wanders from E5 to A6 in sixteenths, over chords from A2 to C5.
fn tune_over_chords(edit rng: random.Rng, count: Size) -> List<Note> {
  var notes = List<Note>(), top = 84
  for step in 0..count {
    top = (top + rng.below(7) - 3).clamp(76, 93)
    note = Note { tick: i32(125 * step), pitch: u8(top), part: :melody, beat: 0.0, line: 1 }
    notes.push(note)
    for _ in 0..rng.below(3) {
      notes.push(Note { ..note, pitch: u8(45 + rng.below(28)), part: :accompaniment })
    }
  }

  in_order(notes)
}

test "a melody that's moved into range is played just as if it were written there" (seed: u32) {
  var rng = random.new(seed)
  (marimba, by_hand) = (row_of_arms(edit rng), tune_over_chords(edit rng, 12))
  leeway = Leeway { melody: 1 + rng.below(2) }

  // From A#5 up, a note that's written an octave higher is off the instrument.
  too_high = by_hand.map(note => {
    octaves = if note.pitch >= 82 { 1 + rng.below(leeway.melody) } else { 0 }
    Note { ..note, pitch: u8(note.pitch + 12 * octaves) }
  })

  // Where the beam has to leave melody notes out, the ones that needn't move come first.
  melody = by_hand.filter(note => note.part is :melody).map(note => Slot { hit: note.hit() })
  rail = marimba.rails[0]
  if beam.search(Mechanics(rail), passes.requests_for(rail, melody), 32).has(none) { return }

  effort = Effort { turn: 20_000 }
  expect plan.make(marimba, too_high, 32, leeway, effort).map(entry => entry.outcome)
    == plan.make(marimba, by_hand, 32, leeway, effort).map(entry => entry.outcome)
}

test "a marked note long after the end changes nothing before it" (seed: u32) {
  var rng = random.new(seed)
  marimba = row_of_arms(edit rng)
  notes = in_order(List.filled_by(40, _ => {
    any_note(edit rng, 125 * rng.below(16), 45 + rng.below(49))
  }))

  marked = Note {
    tick: 60_000,
    pitch: 60,
    part: :accompaniment,
    is_marked: true,
    beat: 0.0,
    line: 1,
  }

  (width, effort) = (1 + rng.below(8), Effort { melody: 20_000, turn: 20_000 })
  expect plan.make(marimba, notes, width, Leeway {}, effort).map(entry => entry.fate())
    == plan.make(marimba, notes + [marked], width, Leeway {}, effort)[..notes.size]
      .map(entry => entry.fate())
}

fn struck_hits(entries: [Entry], keep: fn(Entry) -> Bool) -> List<(Hit, Hit)> {
  entries
    .filter(entry => entry.is_struck() and keep(entry))
    .map(entry => (entry.note.hit(), entry.hit()))
}

fn is_kept_mark(entry: Entry) -> Bool { entry.note.is_marked and entry.fate() is :as_written }

fn expect_rules_hold(
  marimba: Machine,
  notes: [Note],
  width: Width,
  leeway: Leeway,
  effort: Effort,
) {
  entries = plan.make(marimba, notes, width, leeway, effort)
  Performance(marimba, entries).check(entries)
  all = struck_hits(entries, _ => true)
  melody = struck_hits(entries, entry => entry.note.part is :melody)

  // Neither option costs what was struck without it.
  unmoved = plan.make(marimba, notes, width, Leeway {}, effort)
  expect struck_hits(unmoved, entry => entry.note.part is :melody).all(hit => melody.has(hit))
  half_moved = plan.make(marimba, notes, width, Leeway { ..leeway, accompaniment: 0 }, effort)
  expect struck_hits(half_moved, _ => true).all(hit => all.has(hit))

  alone = plan.make(marimba, notes.filter(note => note.part is :melody), width, leeway, effort)
  expect struck_hits(alone, _ => true) == melody

  // The unmarked accompaniment costs no marked note.
  leading = notes.filter(note => note.part is :melody or note.is_marked)
  expect struck_hits(plan.make(marimba, leading, width, leeway, effort), is_kept_mark)
    == struck_hits(entries, is_kept_mark)

  // One strike plays one note.
  expect Set.of(all.map(((_, hit)) => (hit.tick, hit.pitch))).size == all.size

  for entry in entries {
    note = entry.note
    others = entries.filter(
      other => other != entry and (note.part is :accompaniment or other.note.part is :melody)
    )
    for wanted in better_pitches(entries, entry, leeway) {
      expect not could_add(marimba, others, note.tick, wanted, has_free_arm)
    }

    rivals = others.filter(other => rank(other.note, other.pitch()) <= rank(note, note.pitch))
    if note.is_marked and not is_kept_mark(entry) {
      expect not could_add(marimba, rivals, note.tick, note.pitch, has_free_arm)
    }

    if entry.is_struck() { continue }
    expect (entry.outcome is :bar_taken)
      == melody.any(((_, hit)) => hit.tick == note.tick and hit.pitch == note.pitch)
    if entry.outcome is :blocked(_, obstacle) {
      blamed = if note.is_marked { rivals } else { others }
      expect blamed.any(other => other.is_struck() and other.hit() == obstacle.note)
    }
  }
}

type Rails = tiny | crawling_to_instant

test "no note gives way to a later rank, or is moved or omitted while an arm is free" (seed: u32) {
  var rng = random.new(seed)
  (marimba, plain) = match each(Rails.all) {
    :tiny => (octave_machine(edit rng), tiny_score(edit rng, 50))
    :crawling_to_instant => (samples.any_machine(edit rng), wide_score(edit rng, 40))
  }

  notes = if each(false, true) { with_marks(edit rng, plain) } else { plain }
  (width, leeway) = (1 + rng.below(3), any_leeway(edit rng))
  expect_rules_hold(marimba, notes, width, leeway, samples.poor_effort(edit rng))
}

test "where the search gave up on an octave, the accompaniment can't change what's in the way" {
  marimba = machine.parse("""
    rail r length 1000
    arm a width 10 speed 1000 delay 50
    arm b width 10 speed 1000 delay 50
    bar C4 at 0
    bar D4 at 100
    bar E4 at 400
    """)

  // Either C or D fits if E goes to arm b. A beam of one only finds that for a note after the E,
  // and this effort is too little to find it for the C.
  notes = score.parse("tempo 60000\nmelody 0 9 C3 E4\naccompaniment 10 1 D4")
  (leeway, effort) = (Leeway { melody: 1, accompaniment: each(0, 1) }, Effort { turn: 0 })
  expect_rules_hold(marimba, notes, 1, leeway, effort)
  expect plan.make(marimba, notes, 1, leeway, effort).map(entry => entry.fate())
    == [:omitted, :as_written, :omitted]
  expect plan.make(marimba, notes, 1, leeway).map(entry => entry.fate())
    == [:moved, :as_written, :omitted]
}

fn is_called_undecided(marimba: Machine, entry: Entry) -> Bool {
  var reason = ""
  Wording.plain(marimba).add_reason(edit reason, entry)
  reason.ends_with(" (other choices of arms weren't all tried)")
}

// The pitches at which a note's line says that it doesn't fit, unless the search gave up.
fn refused_pitches(entries: [Entry], entry: Entry, leeway: Leeway) -> List<Int> {
  note = entry.note
  if note.part is :melody and not entry.is_struck() {
    return allowed_pitches(entries, note, leeway)
  }

  if note.is_marked and not is_kept_mark(entry) { [note.pitch] } else { [] }
}

fn is_in_range(mechanics: Mechanics, target: Target, _played: List<Strike>) -> Bool {
  mechanics.arms_over(target.position) != 0
}

test "a melody or marked note that fits is struck, or its line says that the search gave up" (
  seed: u32,
) {
  var rng = random.new(seed)
  marimba = octave_machine(edit rng)
  notes = with_marks(edit rng, tiny_score(edit rng, 24))
  leeway = any_leeway(edit rng)
  effort = Effort { melody: rng.below(20), accompaniment: rng.below(20), turn: rng.below(100) }
  entries = plan.make(marimba, notes, 1, leeway, effort)
  for entry in entries {
    note = entry.note
    refused = refused_pitches(entries, entry, leeway)
    rivals = entries.filter(
      other => other.note.part is :melody or (note.is_marked and is_kept_mark(other))
    )
    if is_called_undecided(marimba, entry) {
      // A bar that's missing, taken or out of range leaves nothing to decide.
      expect refused.any(wanted => could_add(marimba, rivals, note.tick, wanted, is_in_range))
    } else {
      expect not refused.any(wanted => could_add(marimba, rivals, note.tick, wanted, has_room))
    }
  }

  expect not plan.make(marimba, notes, 1, leeway).any(entry => is_called_undecided(marimba, entry))
}
