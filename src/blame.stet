// Finds the played note to blame for omitting another, and the arm that came nearest to playing it.
import ./assignment { Request, arm_at }
import ./entry { Obstacle, Outcome }
import ./mechanics { ArmSet, Mechanics, Strike, only }
import ./pitch { SmallPitch }
import ./rail { max_arms }
import ./score { Hit, Rank }
import ./timeline { Timeline }

data Miss { arm: Size, other: Size, shortfall: Int }

// A rail's finished plan. `arm_sets` says the same as `arms`.
pub type Played {
  pub readonly notes: Timeline,
  pub readonly arms: [u8?],
  arm_sets: List<ArmSet>,
  pub readonly ranks: [Rank],
}
  claim assignment.is_plan(@notes.mechanics.rail, @notes.requests, @arms)
    and @arm_sets.size >= @arms.size
  claim every note in 0..@arms.size { mechanics.is_only(@arm_sets[note], arm_at(@arms, note)) }
  claim @ranks.size == @arms.size

pub fn Played.new(mechanics: Mechanics, requests: [Request], arms: [u8?], ranks: [Rank]) -> Played {
  proved require assignment.is_plan(mechanics.rail, requests, arms), ranks.size == arms.size
  claim identical(result.notes.mechanics, mechanics)
    and result.notes.requests == requests
    and result.arms == arms
    and result.ranks == ranks

  notes = Timeline(mechanics, requests)
  arm_sets = notes.arm_sets(note => arms[note].map(arm => only(arm)) else 0)
  Played { notes, arms, arm_sets, ranks }
}

// The played notes that can be blamed for omitting one. A note of a later rank is no excuse.
pub spec fn rivals_among(ranks: [Rank], arms: [u8?], note: Int) -> List<u8?> {
  range_list(0, arms.size)
    .map(other => if is_rival(ranks, note, other) { arms[other] } else { none })
}

pub spec fn is_rival(ranks: [Rank], note: Int, other: Int) -> Bool {
  ranks.get(note) is some(own) and ranks.get(other) is some(rank) and Int(rank) <= Int(own)
}

spec fn Played.rivals(self, note: Int) -> [u8?] { rivals_among(@ranks, @arms, note) }

pub spec fn Played.has_excuse(self, note: Int) -> Bool {
  assignment.is_blocked(@notes.mechanics.rail, @notes.requests, @rivals(note), note)
}

pub fn Played.outcome(self, note: Size, rail: u32, pitches: [SmallPitch]) -> Outcome {
  spec requests = @notes.requests
  proved require note < @arms.size, @arms[note] is not none or @has_excuse(note)
  claim match result {
    :struck(on, arm, struck) => on == rail and @arms[note] == arm and pitches.get(note) == struck
    :no_bar | :bar_taken => false
    :out_of_range(on) => on == rail and @arms[note] is none and every arm in 0..max_arms {
      not assignment.can_reach(@notes.mechanics.rail, requests, note, arm)
    }
    :blocked(on, obstacle) => on == rail
      and @arms[note] is none
      and (@ranks[note] is not :melody or obstacle.note.part is :melody)
  }

  if @arms[note] is some(arm) { return :struck(rail, arm, pitches[note]) }
  miss = @nearest_miss(note) else return :out_of_range(rail)
  tick = @notes.requests[miss.other].target.tick
  obstacle = Obstacle {
    arm: u8(miss.arm),
    note: Hit { tick, pitch: pitches[miss.other], part: @ranks[miss.other].part() },
    shortfall: u32(miss.shortfall),
  }

  :blocked(rail, obstacle)
}

// Returns none if no arm can get to the note's bar at all.
fn Played.nearest_miss(self, note: Size) -> Miss? {
  spec rail = @notes.mechanics.rail
  spec requests = @notes.requests
  proved require note < @arms.size, @has_excuse(note)
  claim if result is some(miss) {
    @is_miss(note, miss)
  } else {
    every arm in 0..max_arms { not assignment.can_reach(rail, requests, note, arm) }
  }

  var nearest: Miss? = none, clashing = List<(Size, ArmSet)>()
  in_range = @notes.arms_over(note)
  for arm in 0..@notes.mechanics.arm_count() {
    invariant if nearest is some(miss) {
      @is_miss(note, miss)
    } else {
      every done in 0..arm { not assignment.can_reach(rail, requests, note, done) }
    }

    if in_range & only(arm) == 0 { continue }
    @notes.find_ruled_out(note, only(arm), @arm_sets, edit clashing)
    worst = @worst_clash(note, arm, clashing)

    // So a plan from `draft.make` never gets to the panic.
    prove worst is not none by {
      @notes.losses_are_clashes(note, arm, @arms, @arm_sets, clashing)
      prove every other in 0..requests.size {
        if other != note
            and assignment.clash(rail, requests, note, arm, other, arm_at(@rivals(note), other)) {
          any loss in clashing { loss.0 == other }
        }
      } by {
        prove arm_at(@rivals(note), other) == arm_at(@arms, other)
        assignment.clashes_are_near(
          rail,
          @notes.mechanics.horizon,
          requests,
          note,
          arm,
          other,
          arm_at(@arms, other),
        )
      }
    }

    miss = worst else panic("a note was omitted with nothing as important in its way")
    if nearest.map(best => miss.shortfall < best.shortfall) else true { nearest = miss }
  }

  nearest
}

// The arm's strike would clash with a played note that can be blamed.
spec fn Played.is_miss(self, note: Int, miss: Miss) -> Bool {
  miss.shortfall > 0
    and assignment.clash(
      @notes.mechanics.rail,
      @notes.requests,
      note,
      miss.arm,
      miss.other,
      arm_at(@rivals(note), miss.other),
    )
}

fn Played.worst_clash(self, note: Size, arm: Size, clashing: [(Size, ArmSet)]) -> Miss? {
  proved require note < @arms.size, arm < max_arms
  claim if result is some(miss) and @ranks[note] is :melody {
    @ranks[miss.other] is :melody and @arms[miss.other] is not none
  }

  claim if result is some(miss) {
    @is_miss(note, miss)
  } else {
    every loss in clashing {
      not assignment.clash(
        @notes.mechanics.rail,
        @notes.requests,
        note,
        arm,
        loss.0,
        arm_at(@rivals(note), loss.0),
      )
    }
  }

  requests = @notes.requests
  wanted = Strike { target: requests[note].target, arm }
  var worst: Miss? = none
  for at, (other, _) in clashing {
    invariant if worst is some(miss) {
      @is_miss(note, miss)
    } else {
      every loss in clashing[..at] {
        not assignment.clash(
          @notes.mechanics.rail,
          requests,
          note,
          arm,
          loss.0,
          arm_at(@rivals(note), loss.0),
        )
      }
    }

    other_arm = @arms[other] else continue
    if Int(@ranks[other]) > Int(@ranks[note]) { continue }
    shortfall =
      @notes.mechanics.shortfall(wanted, Strike { target: requests[other].target, arm: other_arm })
    if shortfall > (worst?.shortfall else 0) { worst = Miss { arm, other, shortfall } }
  }

  worst
}
