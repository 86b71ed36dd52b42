// Records a performance as a WAV file: one channel of 16-bit samples, with tick 0 as its first.
import ./performance { Hit }
import ./ringing { Bars, Block, ring_out_ticks, sample_rate, samples_per_tick }
import ./score { Tick }

const bytes_per_sample = 2
const loudest_sample: F32 = 30_000.0

pub type Recording { hits: [Hit], ticks: Size, gain: F32 }

// Plays the piece through once to find its loudest moment. Nothing then clips, and the samples
// never have to be held in memory.
pub fn rehearse(hits: [Hit], last_note: Tick) -> Recording {
  ticks = last_note + ring_out_ticks
  var peaks = [F32(0); samples_per_tick]
  each_block(hits, ticks, block => {
    for sample in 0..samples_per_tick { peaks[sample] = max(peaks[sample], block[sample].abs()) }
  })

  var peak = F32(0)
  for level in peaks { peak = max(peak, level) }
  Recording { hits, ticks, gain: if peak > 0.0 { loudest_sample / peak } else { 1.0 } }
}

pub fn Recording.write<E>(self, add: fn([u8]) fails E) {
  add(header(@ticks))
  var bytes = [u8(0); samples_per_tick * bytes_per_sample]
  each_block(@hits, @ticks, block => {
    for sample in 0..samples_per_tick {
      level = (block[sample] * @gain).round().to_int(-32_768, 32_767) else panic("a sample clipped")
      bytes.store_le16(sample * bytes_per_sample, u16.wrap(level))
    }

    add(bytes)
  })
}

fn each_block<E>(hits: [Hit], ticks: Size, visit: fn(Block) fails E) {
  var bars = Bars(), heard = 0
  for tick in 0..ticks {
    while hits.get(heard) is some(hit) and hit.tick == tick {
      bars.strike(hit.pitch, hit.part)
      heard += 1
    }

    visit(bars.ring())
  }
}

fn header(ticks: Size) -> List<u8> {
  data_size = u32(ticks * samples_per_tick * bytes_per_sample)
  var out = copy "RIFF".bytes
  out.put_le32(36 + data_size)  // The rest of this header is 36 bytes.
  out.extend("WAVEfmt ")
  out.put_le32(16)  // The size of the next six fields.
  out.put_le16(1)   // The samples are plain integers.
  out.put_le16(1)   // There's one channel.
  out.put_le32(sample_rate)
  out.put_le32(sample_rate * bytes_per_sample)
  out.put_le16(bytes_per_sample)
  out.put_le16(8 * bytes_per_sample)
  out.extend("data")
  out.put_le32(data_size)
  out
}
