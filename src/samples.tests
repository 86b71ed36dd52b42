// Inputs of a realistic size, for comparing the tuned code with its plain versions.
import random
import ./assignment { Request }
import ./draft { Effort }
import ./machine { Machine }
import ./mechanics { Target }
import ./rail { Arm, Bar, Rail, max_delay, max_length_mm, max_speed, microns_per_mm }

const marimba_file: [u8] = embed "../examples/marimba.txt"

pub fn marimba() -> Machine { machine.parse(marimba_file.utf8_lossy()) }

pub fn pick<T: Copy>(edit rng: random.Rng, items: [T]) -> T { items[rng.below(items.size)] }

// Returns a rail with 20 bars, and any number of arms from the crawling to the instant.
pub fn any_rail(edit rng: random.Rng, lowest_pitch: Int = 60) -> Rail {
  count = 1 + rng.below(pick(edit rng, [4, 4, 4, 8, 8, 8, 16, 16, 64]))
  length_mm = pick(edit rng, [200, 1800, max_length_mm])
  fastest = pick(edit rng, [5, 300, 2000, 2000, max_speed])
  longest_delay = pick(edit rng, [1, 60, 60, 400, max_delay])
  arms = List.filled_by(count, index => Arm {
    name: "<{index}>",
    width: (1 + rng.below(length_mm / count)) * microns_per_mm,
    speed: 1 + rng.below(fastest),
    delay: rng.below(longest_delay + 1),
  })

  bars = List.filled_by(20, index => {
    Bar { pitch: lowest_pitch + index, position: length_mm * index / 19 * microns_per_mm }
  })

  Rail { name: "R&{lowest_pitch}'", length: length_mm * microns_per_mm, arms, bars }
}

// Two such rails, with the pitches from C4 to D#7.
pub fn any_machine(edit rng: random.Rng) -> Machine {
  Machine { rails: [any_rail(edit rng, 60), any_rail(edit rng, 80)] }
}

// Narrow beams and small efforts are the hard case, since the searches then give up on notes.
pub fn poor_effort(edit rng: random.Rng) -> Effort {
  Effort { melody: rng.below(100), accompaniment: rng.below(100), turn: rng.below(300) }
}

// Returns up to `count` notes in order of time, with chords, quick runs and long rests.
pub fn requests(edit rng: random.Rng, rail: Rail, count: Size) -> List<Request> {
  var all = List<Request>(), tick = 0
  for _ in 0..count {
    target = Target(tick, pick(edit rng, rail.bars).position)
    all.push(Request { target, priority: if rng.chance(0.4) { :high } else { :low } })
    tick += rng.below(if rng.chance(0.02) { 9000 } else { pick(edit rng, [1, 30, 200]) })
  }

  all.sort_by(request => (request.target.tick, request.target.position))
  all.dedup_by(request => request.target)
  all
}
