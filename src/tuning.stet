// How each bar sounds. It rings in a few modes, and each mode is a sine that dies away.
import math { tau }
import ./pitch { Pitch }
import ./score { ticks_per_second }

pub const samples_per_tick = 48
pub const sample_rate = samples_per_tick * ticks_per_second
pub type Block = [F32; samples_per_tick]

// A marimba's bar is carved so that its overtones are at 4 and 10 times its pitch.
table Partial | ratio: F64 | level: F64 | life: F64 {
  fundamental | 1.0        | 1.0        | 1.0
  fourth      | 4.0        | 0.45       | 0.3
  tenth       | 10.0       | 0.2        | 0.1
}

const highest_audible_hz = 20_000.0

// A mode's state is its displacement and its velocity, scaled alike. A wave says what a unit of
// each becomes over a tick, so a tick's samples don't depend on each other, and fill vectors.
pub data Wave { cosines: Block, sines: Block }

// `cosine` and `sine` are what its wave comes to at the start of the next tick.
pub data Mode { level: F32, cosine: F32, sine: F32 }

// `waves` has an item for each mode, and `by_pitch` has the range of each bar's modes.
pub type Tuning {
  pub readonly modes: List<Mode>,
  pub readonly waves: List<Wave>,
  by_pitch: List<(Size, Size)>,
}

// Only the bars that are used get modes.
pub fn Tuning.new(is_used: fn(Pitch) -> Bool) -> Tuning {
  var tuning = Tuning { modes: [], waves: [], by_pitch: [] }
  for number in 0..pitch.count {
    first = tuning.modes.size
    if Pitch.of(number) is some(bar) and is_used(bar) {
      for partial in Partial.all {
        if frequency(bar) * partial.ratio < highest_audible_hz { tuning.add_mode(bar, partial) }
      }
    }

    tuning.by_pitch.push((first, tuning.modes.size))
  }

  tuning
}

pub fn Tuning.modes_of(self, bar: Pitch) -> (Size, Size) { @by_pitch[bar] }

fn Tuning.add_mode(edit self, bar: Pitch, partial: Partial) {
  hz = frequency(bar) * partial.ratio
  seconds_to_fade = partial.life * slowest_fade(bar)

  // A soft mallet does little to excite the highest modes.
  level = partial.level / (1.0 + (hz / 5000.0).powi(2))

  var wave = Wave { cosines: [F32(0); samples_per_tick], sines: [F32(0); samples_per_tick] }
  for sample in 0..samples_per_tick {
    (wave.cosines[sample], wave.sines[sample]) = faded_turn(hz, seconds_to_fade, sample)
  }

  (cosine, sine) = faded_turn(hz, seconds_to_fade, samples_per_tick)
  @modes.push(Mode { level: F32(level), cosine, sine })
  @waves.push(wave)
}

fn faded_turn(hz: F64, seconds_to_fade: F64, samples: Int) -> (F32, F32) {
  seconds = F64(samples) / F64(sample_rate)
  envelope = (-seconds / seconds_to_fade).exp()
  (F32(envelope * (tau * hz * seconds).cos()), F32(envelope * (tau * hz * seconds).sin()))
}

// Returns the seconds in which a bar's fundamental falls to 1/e. Low bars ring longer.
pub fn slowest_fade(bar: Pitch) -> F64 { min(0.3 * (frequency(60) / frequency(bar)).pow(0.7), 0.5) }

fn frequency(bar: Pitch) -> F64 { 440.0 * F64(2.0).pow(F64(Int(bar) - 69) / 12.0) }
