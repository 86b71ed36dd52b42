// The sound, worked out plainly a tick at a time. The real code has to give just the same samples.
import math { tau }
import ./pitch { Pitch }
import ./score { Hit, Part }

const samples_per_tick = 48
const sample_rate = 48_000
type Block = [F32; samples_per_tick]

table Partial | ratio: F64 | level: F64 | life: F64 {
  fundamental | 1.0        | 1.0        | 1.0
  fourth      | 4.0        | 0.45       | 0.3
  tenth       | 10.0       | 0.2        | 0.1
}

table force(part: Part) -> F32 {
  :melody        => 1.0
  :accompaniment => 0.5
}

const highest_audible_hz = 20_000.0
const inaudible: F32 = 1e-6

// A mode's state is its displacement and its velocity, scaled alike. The tables say what a unit of
// each becomes over a tick, so a tick's samples don't depend on each other, and fill vectors.
type Mode {
  pitch: Pitch,
  partial: Partial,
  level: F32,
  cosines: [F32; samples_per_tick + 1],
  sines: [F32; samples_per_tick + 1],
  displacement: F32 = 0.0,
  velocity: F32 = 0.0,
}

fn Mode.new(pitch: Pitch, partial: Partial) -> Mode {
  hz = frequency(pitch) * partial.ratio

  // Low bars ring longer, and a soft mallet does little to excite the highest modes.
  seconds_to_fade = partial.life * min(0.3 * (frequency(60) / frequency(pitch)).pow(0.7), 0.5)
  level = partial.level / (1.0 + (hz / 5000.0).powi(2))

  var cosines = [F32(0); samples_per_tick + 1], sines = [F32(0); samples_per_tick + 1]
  for sample in 0..=samples_per_tick {
    seconds = F64(sample) / F64(sample_rate)
    envelope = (-seconds / seconds_to_fade).exp()
    cosines[sample] = F32(envelope * (tau * hz * seconds).cos())
    sines[sample] = F32(envelope * (tau * hz * seconds).sin())
  }

  Mode { pitch, partial, level: F32(level), cosines, sines }
}

fn frequency(pitch: Pitch) -> F64 { 440.0 * F64(2.0).pow(F64(pitch - 69) / 12.0) }

// Only the modes that can be heard are in `ringing`, so silent bars cost nothing.
type Bars { at_rest: Map<Pitch, List<Mode>>, ringing: List<Mode> }

fn Bars.new() -> Bars { Bars { at_rest: Map(), ringing: [] } }

// A hammer sets a bar's velocity and leaves its displacement. So striking a bar that still rings
// makes no click, and is as loud whatever phase the bar was in.
fn Bars.strike(edit self, pitch: Pitch, part: Part) {
  modes = @at_rest.get_or_insert_by(pitch, () => {
    Partial.all
      .filter(partial => frequency(pitch) * partial.ratio < highest_audible_hz)
      .map(partial => Mode(pitch, partial))
  })

  for mode in modes {
    velocity = mode.level * force(part)
    if @ringing.find_where(other => other.pitch == pitch and other.partial == mode.partial)
        is some(at) {
      @ringing[at].velocity = velocity
    } else {
      @ringing.push(Mode { ..mode, velocity })
    }
  }
}

// Returns the next tick's samples.
fn Bars.ring(edit self) -> Block {
  var block = [F32(0); samples_per_tick]
  for edit mode in @ringing {
    (displacement, velocity) = (mode.displacement, mode.velocity)
    for sample in 0..samples_per_tick {
      block[sample] += displacement * mode.cosines[sample] + velocity * mode.sines[sample]
    }

    (cosine, sine) = (mode.cosines[samples_per_tick], mode.sines[samples_per_tick])
    mode.displacement = displacement * cosine + velocity * sine
    mode.velocity = velocity * cosine - displacement * sine
  }

  @ringing.retain(mode => mode.displacement.abs() + mode.velocity.abs() > inaudible)
  block
}

// Returns the 16-bit samples of the first ticks.
pub fn record(hits: [Hit], ticks: Size) -> List<u8> {
  var bars = Bars(), samples = List<F32>(), heard = 0
  for tick in 0..ticks {
    while hits.get(heard) is some(hit) and hit.tick == tick {
      bars.strike(hit.pitch, hit.part)
      heard += 1
    }

    samples.extend(bars.ring())
  }

  var peak = F32(0), bytes = List<u8>()
  for sample in samples { peak = max(peak, sample.abs()) }
  gain = if peak > 0.0 { F32(30_000) / peak } else { 1.0 }
  for sample in samples {
    level = (sample * gain).round().to_int(-32_768, 32_767) else panic("a sample clipped")
    bytes.put_le16(u16.wrap(level))
  }

  bytes
}
