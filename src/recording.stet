// Records a performance as a WAV file: one channel of 16-bit samples, with tick 0 as its first.
import parallel
import cpu/simd512
import ./pitch { Pitch }
import ./ringing { Bars, Voice, ring_out_ticks, span }
import ./score { Hit, Tick }
import ./tuning { Block, Tuning, sample_rate, samples_per_tick }

const bytes_per_sample = 2
const bytes_per_tick = samples_per_tick * bytes_per_sample
const loudest_sample: F32 = 30_000.0

// The file is made in pieces of `piece_ticks`. It knows what's ringing as each one begins, so they
// can be made in any order.
pub type Recording {
  pub readonly hits: List<Hit>,
  tuning: Tuning,
  ticks: Size,
  piece_ticks: Size,
  openings: List<List<Voice>>,
  gain: F32,
}

// A rehearsal is shared among threads in this many stretches, at most.
const most_stretches = 8

// Each stretch first replays some of the piece before it, so a shorter one gains little.
const fewest_pieces = 64

// Plays the piece through once to find its loudest moment. Nothing then clips, and the samples
// never have to be held in memory.
pub fn rehearse(take hits: List<Hit>, last_note: Tick, piece_ticks: Size = 2048) -> Recording {
  proved require score.are_in_order(hits)
  claim result.hits == old hits

  var is_struck = [false; pitch.count]
  for hit in hits { is_struck[hit.pitch] = true }
  tuned = Tuning(bar => is_struck[bar])

  ticks = last_note + ring_out_ticks
  var recording = Recording { hits, tuning: tuned, ticks, piece_ticks, openings: [], gain: 1.0 }
  pieces = ticks.ceil_div(piece_ticks)
  count = (pieces / fewest_pieces).clamp(1, most_stretches)
  stretches = parallel.filled_by(count, index => {
    recording.rehearse_pieces(pieces * index / count, pieces * (index + 1) / count)
  })

  var peak = F32(0)
  for (openings, loudest) in take stretches {
    recording.openings.append(openings)
    peak = max(peak, loudest)
  }

  if peak > 0.0 { recording.gain = loudest_sample / peak }
  recording
}

// Returns what's ringing as each of these pieces begins, and their loudest sample.
fn Recording.rehearse_pieces(self, first: Size, end: Size) -> (List<List<Voice>>, F32) {
  var bars = @bars_at(first * @piece_ticks), blocks = blank_span()
  var openings = List<List<Voice>>(), peak = F32(0)
  for piece in first..end {
    openings.push(bars.voices())
    (from, to) = @ticks_of(piece)
    play(edit bars, @hits, from, to, (edit sounding, ticks) => {
      peak = sounding.loudest(ticks, peak, edit blocks)
    })
  }

  (openings, peak)
}

// Returns the bars as they are when a tick begins. A bar that has come to rest keeps nothing of its
// past, so this only replays the hits that each has had since it last did.
fn Recording.bars_at(self, tick: Size) -> Bars {
  rests = List.filled_by(pitch.count, bar => Pitch.of(bar).map(ringing.ticks_to_rest) else 0)
  var earliest = [Int(tick); pitch.count], replayed = List<Hit>()
  for hit in reverse @hits[..@hits.partition_point(hit => hit.tick < tick)] {
    if earliest[hit.pitch] - hit.tick > rests[hit.pitch] { continue }
    earliest[hit.pitch] = hit.tick
    replayed.push(hit)
  }

  replayed.reverse()
  var bars = Bars(@tuning)
  play(edit bars, replayed, 0, tick, (edit sounding, ticks) => sounding.wait(ticks))
  bars
}

// Strikes the bars on the ticks from `from` up to `to`, and has `pass` let the time between go by.
inline fn play(edit bars: Bars, hits: [Hit], from: Size, to: Size, pass: fn(edit Bars, Size)) {
  var now = from, next = hits.partition_point(hit => hit.tick < from)
  while now < to {
    while hits.get(next) is some(hit) and hit.tick == now {
      bars.strike(hit.pitch, hit.part)
      next += 1
    }

    until = min(Int(hits.get(next)?.tick else to), to)
    pass(edit bars, until - now)
    now = until
  }
}

fn blank_span() -> List<Block> { List.filled(span, [F32(0); samples_per_tick]) }

fn Recording.ticks_of(self, piece: Size) -> (Size, Size) {
  (piece * @piece_ticks, min((piece + 1) * @piece_ticks, @ticks))
}

pub fn Recording.piece_count(self) -> Size { @openings.size }

// Returns one piece of the file. The first has the header.
pub fn Recording.piece(self, index: Size) -> List<u8> {
  (from, to) = @ticks_of(index)
  var bytes = if index == 0 { header(@ticks) } else { List<u8>() }
  bytes.reserve((to - from) * bytes_per_tick)
  var bars = Bars(@tuning, @openings[index]), blocks = blank_span()
  play(edit bars, @hits, from, to, (edit sounding, ticks) => {
    for done in 0..ticks by span {
      step = min(ticks - done, span)
      sounding.ring(step, edit blocks)
      add_samples(edit bytes, blocks[..step], @gain)
    }
  })

  bytes
}

// Adding this to a small whole number leaves that number in the float's lowest bits.
const whole_number_bias: F32 = 12_582_912.0

simd fn add_samples(edit bytes: List<u8>, blocks: [Block], gain: F32) {
  simd512.enable()
  var peaks = [F32(0); samples_per_tick]
  for block in blocks {
    var encoded = [u8(0); bytes_per_tick]
    for sample in 0..samples_per_tick {
      level = (block[sample] * gain).round()
      peaks[sample] = ringing.larger(level.abs(), peaks[sample])
      encoded.store_le16(sample * bytes_per_sample, u16.wrap((level + whole_number_bias).bits()))
    }

    bytes.extend(encoded)
  }

  var clipped: u32 = 0
  for sample in 0..samples_per_tick {
    clipped |= if peaks[sample] > 32_767.0 { 1 } else { 0 }
  }

  if clipped != 0 { panic("a sample clipped") }
}

fn header(ticks: Size) -> List<u8> {
  data_size = u32(ticks * bytes_per_tick)
  var out = copy "RIFF".bytes
  out.put_le32(36 + data_size)  // The rest of this header is 36 bytes.
  out.extend("WAVEfmt ")
  out.put_le32(16)  // The size of the next six fields.
  out.put_le16(1)   // The samples are plain integers.
  out.put_le16(1)   // There's one channel.
  out.put_le32(sample_rate)
  out.put_le32(sample_rate * bytes_per_sample)
  out.put_le16(bytes_per_sample)
  out.put_le16(8 * bytes_per_sample)
  out.extend("data")
  out.put_le32(data_size)
  out
}
