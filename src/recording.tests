import ./machine
import ./performance { Performance }
import ./plan
import ./score

// Records phrases in which a beat is a tick, with a last note on tick 50 at the latest.
fn record(phrases: Str) -> List<u8> {
  marimba =
    machine.parse("rail r length 900\narm a width 9 speed 900 delay 20\nbar C4 at 0\nbar C5 at 900")
  performance =
    performance.Performance(marimba, plan.make(marimba, score.parse("tempo 60000\n{phrases}"), 1))
  var wav = List<u8>()
  hits = performance.run()
  rehearse(hits, 50).write(bytes => wav.extend(bytes))
  wav
}

fn samples(wav: [u8]) -> List<Int> {
  List.filled_by((wav.size - 44) / 2, at => Int(i16.wrap(wav.load_le16(44 + 2 * at))))
}

test "a note's sine starts from zero on its tick's first sample, and the peak is at full level" {
  wav = record("melody 50 1 C4")
  expect wav.le32(4) == u32(wav.size - 8) and wav.le32(40) == u32(wav.size - 44)
  levels = samples(wav)
  expect levels.find_where(level => level != 0) == 50 * 48 + 1
  expect levels.map(level => level.abs()).max() == 30_000
}

test "an omitted note makes no sound" {
  expect record("melody 50 1 C4\naccompaniment 10 1 C5 D5") == record("melody 50 1 C4")
  expect samples(record("melody 0 1 D5")).all(level => level == 0)
}

test "the longest piece fits in a WAV file" {
  expect header(score.max_tick + ring_out_ticks).le32(40) == 4_147_584_000
}
