// The sound of the bars as they ring.
//
// Floats are added in a fixed order, that in which the modes began to ring, so the samples don't
// depend on the processor or on how a piece is divided up.
import cpu/simd512
import ./pitch { Pitch }
import ./score { Part, ticks_per_second }
import ./tuning { Block, Tuning, samples_per_tick }

// By then the slowest bar has fallen by 70 dB.
pub const ring_out_ticks = 4 * ticks_per_second

table force(part: Part) -> F32 {
  :melody        => 1.0
  :accompaniment => 0.5
}

const inaudible: F32 = 1e-6

// Returns how long after its last hit a bar is sure to be at rest. Even a hit on every tick can't
// build a mode's state up past 23, and 23 / e^18 is inaudible.
pub fn ticks_to_rest(bar: Pitch) -> Int {
  (18.0 * tuning.slowest_fade(bar) * F64(ticks_per_second)).to_int() else panic("a bar never fades")
}

const lanes = 16
type Vector = [F32; lanes]
const silence = [F32(0); lanes]

// There's a slot for each mode that's ringing, and room for three for each of the 116 pitches.
const slots = 22 * lanes
type Slot = u16 where it < slots

// The most ticks that are worked out in one go.
pub const span = 16
pub type SpanTicks = Int where 0 <= it <= span

// A mode that's ringing.
pub data Voice { mode: u16, displacement: F32, velocity: F32 }

data States { displacements: [F32; slots], velocities: [F32; slots] }

// Only the modes that can be heard have slots, so silent bars cost nothing.
pub type Bars {
  tuning: read Tuning,
  ringing: List<u16> = [],  // The mode in each slot.
  now: States,              // These are 0 in the slots that aren't in use.
  cosines: [F32; slots],
  sines: [F32; slots],

  // Scratch space: the states on each tick of a span, and the slots to be mixed.
  by_tick: List<States>,
  chosen: List<Slot> = [],
}

pub fn Bars.new(tuned: Tuning, voices: [Voice] = []) -> Bars {
  zeros = [F32(0); slots]
  at_rest = States { displacements: zeros, velocities: zeros }
  by_tick = List.filled(span, at_rest)
  var bars = Bars { tuning: tuned, now: at_rest, cosines: zeros, sines: zeros, by_tick }
  for voice in voices { bars.add(voice) }
  bars
}

// Returns what `Bars.new` needs to go on from here.
pub fn Bars.voices(self) -> List<Voice> {
  List.filled_by(@ringing.size, slot => Voice {
    mode: @ringing[slot],
    displacement: @now.displacements[slot],
    velocity: @now.velocities[slot],
  })
}

fn Bars.add(edit self, voice: Voice) {
  (slot, mode) = (@ringing.size, @tuning.modes[voice.mode])
  (@now.displacements[slot], @now.velocities[slot]) = (voice.displacement, voice.velocity)
  (@cosines[slot], @sines[slot]) = (mode.cosine, mode.sine)
  @ringing.push(voice.mode)
}

// A hammer sets a bar's velocity and leaves its displacement. So striking a bar that still rings
// makes no click, and is as loud whatever phase the bar was in.
pub fn Bars.strike(edit self, bar: Pitch, part: Part) {
  (first, end) = @tuning.modes_of(bar)
  for mode in first..end {
    velocity = @tuning.modes[mode].level * force(part)
    if @ringing.find(u16(mode)) is some(slot) {
      @now.velocities[slot] = velocity
    } else {
      @add(Voice { mode: u16(mode), displacement: 0.0, velocity })
    }
  }
}

// Lets time pass, and works out no samples.
pub simd fn Bars.wait(edit self, ticks: Size) {
  simd512.enable()
  var left = ticks
  while left > 0 and not @ringing.is_empty() {
    // A mode that has died runs on to the end of a step, and mustn't get so small as to be slow.
    step = min(left, 128)
    if @advance(step, false) { @drop_silent() }
    left -= step
  }
}

// Sets the first blocks to the samples of the next ticks.
pub simd fn Bars.ring(edit self, ticks: SpanTicks, edit blocks: [Block]) {
  simd512.enable()
  @choose_all()
  any_died = @advance(ticks, true)
  @mix(ticks, edit blocks)
  if any_died { @drop_silent() }
}

// A quick estimate of a peak leaves out the modes that are quieter than this.
const faint: F32 = 0.04

// This is far more than rounding can add to a sum of modes, or to a mode as it dies away.
const rounding_allowance: F32 = 0.002

// Lets time pass, and returns the loudest sample of those ticks, or `peak` if that's louder. It
// only works out the samples that might be. `blocks` is scratch space for a span.
pub simd fn Bars.loudest(edit self, ticks: Size, peak: F32, edit blocks: [Block]) -> F32 {
  simd512.enable()
  var left = ticks, loudest = peak
  while left > 0 {
    (all, left_out) = @choose_loud()
    margin = all * rounding_allowance
    if all + margin <= loudest { break }

    step = min(left, span)
    any_died = @advance(step, true)
    @mix(step, edit blocks)
    if peak_of(blocks[..step]) + left_out + margin > loudest {
      @choose_all()
      @mix(step, edit blocks)
      loudest = max(loudest, peak_of(blocks[..step]))
    }

    if any_died { @drop_silent() }
    left -= step
  }

  @wait(left)
  loudest
}

inline fn Bars.choose_all(edit self) {
  @chosen.clear()
  for slot in 0..@ringing.size { @chosen.push(u16(slot)) }
}

// Chooses the slots that aren't faint. Returns the sum of all amplitudes, and that of the faint
// ones.
inline fn Bars.choose_loud(edit self) -> (F32, F32) {
  var all = silence, left_out = silence
  @chosen.clear()
  for first in 0..@ringing.size by lanes {
    displacement = vector_at(@now.displacements, first)
    velocity = vector_at(@now.velocities, first)
    var amplitude = silence, loud: u32 = 0
    for k in 0..lanes {
      amplitude[k] = (displacement[k] * displacement[k] + velocity[k] * velocity[k]).sqrt()
      all[k] += amplitude[k]
      left_out[k] += if amplitude[k] > faint { 0.0 } else { amplitude[k] }
    }

    for k in 0..lanes {
      loud |= if amplitude[k] > faint { u32(1) << k } else { 0 }
    }

    while loud != 0 {
      @chosen.push(u16(first + loud.trailing_zeros()))
      loud &= loud - 1
    }
  }

  (total(all), total(left_out))
}

// Moves each mode's state on, and sets it to 0 once it's inaudible. Returns true if any was.
inline fn Bars.advance(edit self, ticks: Size, keeps_states: Bool) -> Bool {
  edit by_tick = @by_tick[..if keeps_states { ticks } else { 0 }]
  var audible_count = 0
  for first in 0..@ringing.size by lanes {
    (cosine, sine) = (vector_at(@cosines, first), vector_at(@sines, first))
    var displacement = vector_at(@now.displacements, first)
    var velocity = vector_at(@now.velocities, first)
    var quietest = [F32(1); lanes]
    for tick in 0..ticks {
      if keeps_states { by_tick[tick].store(first, displacement, velocity, quietest) }
      for k in 0..lanes {
        (displacement[k], velocity[k]) = (
          displacement[k] * cosine[k] + velocity[k] * sine[k],
          velocity[k] * cosine[k] - displacement[k] * sine[k],
        )

        size = displacement[k].abs() + velocity[k].abs()
        quietest[k] = if size < quietest[k] { size } else { quietest[k] }
      }
    }

    @now.store(first, displacement, velocity, quietest)
    var audible: u32 = 0
    for k in 0..lanes {
      audible |= if quietest[k] > inaudible { u32(1) << k } else { 0 }
    }

    audible_count += audible.count_ones()
  }

  audible_count < @ringing.size
}

inline fn States.store(
  edit self,
  first: Size,
  displacement: Vector,
  velocity: Vector,
  quietest: Vector,
) {
  require first + lanes <= slots

  for k in 0..lanes {
    @displacements[first + k] = if quietest[k] > inaudible { displacement[k] } else { 0.0 }
  }

  for k in 0..lanes {
    @velocities[first + k] = if quietest[k] > inaudible { velocity[k] } else { 0.0 }
  }
}

fn Bars.drop_silent(edit self) {
  var kept: Size = 0
  for slot in 0..@ringing.size {
    (displacement, velocity) = (@now.displacements[slot], @now.velocities[slot])
    if displacement.abs() + velocity.abs() == 0.0 { continue }
    if kept < slot {
      (@now.displacements[kept], @now.velocities[kept]) = (displacement, velocity)
      (@now.displacements[slot], @now.velocities[slot]) = (0.0, 0.0)
      (@cosines[kept], @sines[kept]) = (@cosines[slot], @sines[slot])
      @ringing[kept] = @ringing[slot]
    }

    kept += 1
  }

  @ringing.truncate(kept)
}

// Each wave is loaded once for this many ticks, whose sums stay in registers.
const ticks_at_once = 4
const vectors_per_tick = samples_per_tick / lanes

// Adds up the chosen slots on the first ticks of `by_tick`. It may write nonsense to later blocks.
simd fn Bars.mix(self, ticks: SpanTicks, edit blocks: [Block]) {
  require blocks.size == span

  simd512.enable()
  (waves, ringing) = (@tuning.waves[..], @ringing[..])
  for first in 0..ticks by ticks_at_once {
    states = @by_tick[first..first + ticks_at_once]
    var sums = [[silence; vectors_per_tick]; ticks_at_once]
    for slot in @chosen {
      wave = waves[ringing[slot]]
      for part in 0..vectors_per_tick {
        cosines = vector_at(wave.cosines, part * lanes)
        sines = vector_at(wave.sines, part * lanes)
        for tick in 0..ticks_at_once {
          displacement = states[tick].displacements[slot]
          velocity = states[tick].velocities[slot]
          for k in 0..lanes {
            sums[tick][part][k] += displacement * cosines[k] + velocity * sines[k]
          }
        }
      }
    }

    edit out = blocks[first..first + ticks_at_once]
    for tick in 0..ticks_at_once {
      for part in 0..vectors_per_tick {
        for k in 0..lanes { out[tick][part * lanes + k] = sums[tick][part][k] }
      }
    }
  }
}

inline fn total(vector: Vector) -> F32 {
  var sums = [F32(0); 4]
  for k in 0..4 {
    sums[k] = (vector[k] + vector[4 + k]) + (vector[8 + k] + vector[12 + k])
  }

  (sums[0] + sums[1]) + (sums[2] + sums[3])
}

inline fn peak_of(blocks: [Block]) -> F32 {
  var peaks = [F32(0); samples_per_tick]
  for block in blocks {
    for k in 0..samples_per_tick { peaks[k] = larger(block[k].abs(), peaks[k]) }
  }

  var folded = silence, peak = F32(0)
  for k in 0..lanes {
    folded[k] = larger(peaks[k], larger(peaks[lanes + k], peaks[2 * lanes + k]))
  }

  for level in folded { peak = larger(level, peak) }
  peak
}

// This is one instruction, since unlike `max` it needn't look for a NaN.
pub inline fn larger(a: F32, b: F32) -> F32 {
  if a > b { a } else { b }
}

inline fn vector_at(items: [F32], first: Size) -> Vector {
  require first + lanes <= items.size

  var vector = silence
  for k in 0..lanes { vector[k] = items[first + k] }
  vector
}
