// Plans a score on a whole machine, and finds out why each omitted note is omitted.
import parallel
import ./arrange
import ./beam { Assignment, Request, Width }
import ./machine { Machine }
import ./mechanics { ArmSet, Mechanics, Strike, Target, each_arm, only }
import ./rail { Rail }
import ./score { Note }
import ./timeline { Timeline }

// The arm that comes nearest to playing a note, the played note that's most in its way, and how
// many more ticks there would have to be between the two.
pub data Obstacle { arm: Size, note: Note, shortfall: Int }

pub type Outcome =
  | struck(rail: Size, Strike)
  | no_bar
  | out_of_range(rail: Size)  // An arm could only get there by pushing another off the rail.
  | blocked(rail: Size, Obstacle)
  | undecided(rail: Size, Obstacle)  // It's blocked, but some other choice of arms might do.

pub data Entry { note: Note, outcome: Outcome }

// Returns what becomes of each note. The notes have to be in order of time.
pub fn make(marimba: Machine, notes: [Note], width: Width) -> List<Entry> {
  // No note is lost, added or changed.
  claim result.size == notes.size
  claim every i in 0..notes.size { identical(result[i].note, notes[i]) }

  // Each bar lies under one rail, so the rails have nothing to agree on.
  by_rail = parallel.filled_by(marimba.rails.size, index => {
    plan_rail(marimba.rails[index], index, notes, width)
  })

  var outcomes = List.filled(notes.size, Outcome.no_bar)
  for found in by_rail {
    for (note, outcome) in found { outcomes[note] = outcome }
  }

  List.filled_by(notes.size, i => Entry { note: notes[i], outcome: outcomes[i] })
}

// Returns one rail's strikes, in order of time.
pub fn strikes_on(entries: [Entry], rail: Size) -> List<Strike> {
  entries.filter_map(entry => if entry.outcome is :struck(on, strike) and on == rail {
    strike
  } else {
    none
  })
}

// Returns an outcome for each note whose bar is under this rail, with the note's index.
fn plan_rail(rail: Rail, rail_index: Size, notes: [Note], width: Width) -> List<(Size, Outcome)> {
  var indexes = List<Size>(), requests = List<Request>()
  for index, note in notes {
    position = rail.position_of(note.pitch) else continue
    indexes.push(index)
    requests.push(Request { target: Target { tick: note.tick, position }, part: note.part })
  }

  mechanics = Mechanics(rail)
  arrangement = arrange.arrange(mechanics, requests, width)
  undecided = Set.of(arrangement.undecided)
  played = Played(mechanics, requests, arrangement.arms)
  parallel.filled_by(requests.size, at => {
    outcome: Outcome = if arrangement.arms[at] is some(arm) {
      :struck(rail_index, Strike { target: requests[at].target, arm })
    } else if played.nearest_miss(at) is some(miss) {
      obstacle = Obstacle {
        arm: miss.arm,
        note: notes[indexes[miss.other]],
        shortfall: miss.shortfall,
      }

      if undecided.has(at) {
        :undecided(rail_index, obstacle)
      } else {
        :blocked(rail_index, obstacle)
      }
    } else {
      :out_of_range(rail_index)
    }

    (indexes[at], outcome)
  })
}

data Miss { arm: Size, other: Size, shortfall: Int }

// A rail's finished plan. `arm_sets` says the same as `arms`.
data Played { notes: Timeline, arms: [u8?], arm_sets: List<ArmSet> }

fn Played.new(mechanics: Mechanics, requests: [Request], arms: [u8?]) -> Played {
  notes = Timeline(mechanics, requests)
  arm_sets = notes.arm_sets(note => arms[note].map(arm => only(arm)) else 0)
  Played { notes, arms, arm_sets }
}

// Returns none if no arm can get to the note's bar at all.
fn Played.nearest_miss(self, note: Size) -> Miss? {
  var nearest: Miss? = none, clashing = List<(Size, ArmSet)>()
  each_arm(@notes.arms_over(note), arm => {
    @notes.find_ruled_out(note, only(arm), @arm_sets, edit clashing)
    miss = @worst_clash(note, arm, clashing)
      else panic("a note was omitted with nothing as important in its way")
    if miss.shortfall < (nearest?.shortfall else Int.max_value()) { nearest = miss }
  })

  nearest
}

// The accompaniment is no excuse for omitting a melody note, so there it isn't looked at.
fn Played.worst_clash(self, note: Size, arm: Size, clashing: [(Size, ArmSet)]) -> Miss? {
  claim if result is some(miss) and @notes.requests[note].part is :melody {
    @notes.requests[miss.other].part is :melody and @arms[miss.other] is not none
  }

  requests = @notes.requests
  wanted = Strike { target: requests[note].target, arm }
  var worst: Miss? = none
  for (other, _) in clashing {
    other_arm = @arms[other] else continue
    if requests[note].part is :melody and requests[other].part is :accompaniment { continue }
    shortfall =
      @notes.mechanics.shortfall(wanted, Strike { target: requests[other].target, arm: other_arm })
    if shortfall > (worst?.shortfall else 0) { worst = Miss { arm, other, shortfall } }
  }

  worst
}
