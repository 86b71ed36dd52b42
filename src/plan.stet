// Plans a score on a whole machine, and finds out why each omitted note is omitted.
import parallel
import ./arrange
import ./beam { Assignment, Request, Width }
import ./machine { Machine }
import ./mechanics { ArmSet, Mechanics, Strike, Target, each_arm, only }
import ./pitch { SmallPitch }
import ./rail { Rail }
import ./score { Hit, Note }
import ./timeline { Timeline }

// The arm that comes nearest to playing a note, the played note that's most in its way, and how
// many more ticks there would have to be between the two.
pub data Obstacle { arm: u8, note: Hit, shortfall: u32 }

pub type Outcome =
  | struck(rail: u32, arm: u8)
  | no_bar
  | out_of_range(rail: u32)  // An arm could only get there by pushing another off the rail.
  | blocked(rail: u32, Obstacle)
  | undecided(rail: u32, Obstacle)  // It's blocked, but some other choice of arms might do.

pub data Entry { note: Note, outcome: Outcome }

pub fn Entry.is_struck(self) -> Bool { @outcome is :struck(_, _) }

// Returns what becomes of each note. The notes have to be in order of time.
pub fn make(marimba: Machine, notes: [Note], width: Width) -> List<Entry> {
  // No note is lost, added or changed.
  claim result.size == notes.size
  claim every i in 0..notes.size { identical(result[i].note, notes[i]) }

  // Each bar lies under one rail, so the rails have nothing to agree on.
  by_rail = parallel.filled_by(marimba.rails.size, index => {
    plan_rail(marimba.rails[index], u32(index), notes, width)
  })

  var rail_of: List<Size?> = List.filled(pitch.count, none)
  for index, rail in marimba.rails {
    for bar in rail.bars { rail_of[bar.pitch] = index }
  }

  var taken = List.filled(by_rail.size, 0), entries = List<Entry>()
  entries.reserve(notes.size)
  for note in notes {
    var outcome = Outcome.no_bar
    if rail_of[note.pitch] is some(rail) {
      outcome = by_rail[rail][taken[rail]]
      taken[rail] += 1
    }

    entries.push(Entry { note, outcome })
  }

  entries
}

// Returns an outcome for each note whose bar is under this rail.
fn plan_rail(rail: Rail, rail_index: u32, notes: [Note], width: Width) -> List<Outcome> {
  positions = rail.positions_by_pitch()
  count = notes.count(note => positions[note.pitch] is not none)
  var pitches = List<SmallPitch>(), requests = List<Request>()
  requests.reserve(count)
  for note in notes {
    position = positions[note.pitch] else continue
    pitches.push(note.pitch)
    requests.push(Request { target: Target(note.tick, position), part: note.part })
  }

  mechanics = Mechanics(rail)
  arrangement = arrange.arrange(mechanics, requests, width)
  undecided = Set.of(arrangement.undecided)
  played = Played(mechanics, requests, arrangement.arms)
  parallel.filled_by(requests.size, at => {
    if arrangement.arms[at] is some(arm) { return Outcome.struck(rail_index, arm) }
    miss = played.nearest_miss(at) else return Outcome.out_of_range(rail_index)
    other = requests[miss.other]
    obstacle = Obstacle {
      arm: u8(miss.arm),
      note: Hit { tick: other.target.tick, pitch: pitches[miss.other], part: other.part },
      shortfall: u32(miss.shortfall),
    }

    if undecided.has(at) {
      Outcome.undecided(rail_index, obstacle)
    } else {
      Outcome.blocked(rail_index, obstacle)
    }
  })
}

data Miss { arm: Size, other: Size, shortfall: Int }

// A rail's finished plan. `arm_sets` says the same as `arms`.
data Played { notes: Timeline, arms: [u8?], arm_sets: List<ArmSet> }

fn Played.new(mechanics: Mechanics, requests: [Request], arms: [u8?]) -> Played {
  notes = Timeline(mechanics, requests)
  arm_sets = notes.arm_sets(note => arms[note].map(arm => only(arm)) else 0)
  Played { notes, arms, arm_sets }
}

// Returns none if no arm can get to the note's bar at all.
fn Played.nearest_miss(self, note: Size) -> Miss? {
  var nearest: Miss? = none, clashing = List<(Size, ArmSet)>()
  each_arm(@notes.arms_over(note), arm => {
    @notes.find_ruled_out(note, only(arm), @arm_sets, edit clashing)
    miss = @worst_clash(note, arm, clashing)
      else panic("a note was omitted with nothing as important in its way")
    if miss.shortfall < (nearest?.shortfall else Int.max_value()) { nearest = miss }
  })

  nearest
}

// The accompaniment is no excuse for omitting a melody note, so there it isn't looked at.
fn Played.worst_clash(self, note: Size, arm: Size, clashing: [(Size, ArmSet)]) -> Miss? {
  claim if result is some(miss) and @notes.requests[note].part is :melody {
    @notes.requests[miss.other].part is :melody and @arms[miss.other] is not none
  }

  requests = @notes.requests
  wanted = Strike { target: requests[note].target, arm }
  var worst: Miss? = none
  for (other, _) in clashing {
    other_arm = @arms[other] else continue
    if requests[note].part is :melody and requests[other].part is :accompaniment { continue }
    shortfall =
      @notes.mechanics.shortfall(wanted, Strike { target: requests[other].target, arm: other_arm })
    if shortfall > (worst?.shortfall else 0) { worst = Miss { arm, other, shortfall } }
  }

  worst
}
