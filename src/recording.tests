import random
import ./machine
import ./performance { Performance, planned_hits }
import ./plain_sound
import ./plan
import ./score

// Records phrases in which a beat is a tick, with a last note on tick 50 at the latest.
fn record(phrases: Str) -> List<u8> {
  marimba =
    machine.parse("rail r length 900\narm a width 9 speed 900 delay 20\nbar C4 at 0\nbar C5 at 900")
  entries = plan.make(marimba, score.parse("tempo 60000\n{phrases}"), 1)
  Performance(marimba, entries).check(entries)
  whole_file(rehearse(planned_hits(entries), 50))
}

fn whole_file(recording: Recording) -> List<u8> {
  List.filled_by(recording.piece_count(), index => recording.piece(index)).flatten()
}

fn samples(wav: [u8]) -> List<Int> {
  List.filled_by((wav.size - 44) / 2, at => Int(i16.wrap(wav.load_le16(44 + 2 * at))))
}

test "a note's sine starts from zero on its tick's first sample, and the peak is at full level" {
  wav = record("melody 50 1 C4")
  expect wav.le32(4) == u32(wav.size - 8) and wav.le32(40) == u32(wav.size - 44)
  levels = samples(wav)
  expect levels.find_where(level => level != 0) == 50 * 48 + 1
  expect levels.map(level => level.abs()).max() == 30_000
}

test "an omitted note makes no sound" {
  expect record("melody 50 1 C4\naccompaniment 10 1 C5 D5") == record("melody 50 1 C4")
  expect samples(record("melody 0 1 D5")).all(level => level == 0)
}

test "the longest piece fits in a WAV file" {
  expect header(score.max_tick + ring_out_ticks).le32(40) == 4_147_584_000
}

// Returns hits on a few bars, in chords and rolls, with some rests in which the high ones die away.
fn any_hits(edit rng: random.Rng, count: Size, longest_rest: Size) -> List<Hit> {
  bars = List.filled_by(1 + rng.below(12), _ => 12 + rng.below(116))
  var hits = List<Hit>(), tick = 0
  for _ in 0..count {
    part = if rng.chance(0.5) { score.Part.melody } else { score.Part.accompaniment }
    hits.push(Hit { tick: i32(tick), pitch: u8(bars[rng.below(bars.size)]), part })
    tick += rng.below(if rng.chance(0.1) { longest_rest } else { [1, 3, 60][rng.below(3)] })
  }

  hits.sort_by(hit => (hit.tick, hit.pitch))
  hits.dedup_by(hit => (hit.tick, hit.pitch))
  hits
}

fn expect_plain_samples(hits: [Hit], piece_ticks: Size) {
  last_note = hits[hits.size - 1].tick
  wav = whole_file(rehearse(hits, last_note, piece_ticks))
  expect wav[44..] == plain_sound.record(hits, last_note + ring_out_ticks)
}

test "the samples are those of the plain code, however the file is divided up" (seed: u32) {
  var rng = random.new(seed)
  expect_plain_samples(any_hits(edit rng, 30, 900), 1 + rng.below(60))
}

test "the samples are the plain code's across rests in which the lowest bars fall silent" {
  var rng = random.new(each(0..3))
  expect_plain_samples(any_hits(edit rng, 60, 12_000), 50)
}

test "the samples are the plain code's for every bar at once, and for a roll on every tick" {
  every_bar = List.filled_by(116, at => Hit { tick: 0, pitch: u8(12 + at), part: :melody })
  roll = List.filled_by(900, at => Hit { tick: i32(1 + at), pitch: 12, part: :melody })
  expect_plain_samples(every_bar + roll + [Hit { tick: 11_000, pitch: 12, part: :melody }], 19)
}
