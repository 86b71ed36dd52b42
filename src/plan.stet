// Plans a score on a whole machine, and finds out why each omitted note is omitted.
part proofs/plan

import parallel
import ./arrange
import ./beam { Assignment, Request, Width }
import ./draft
import ./indexes { put_back }
import ./machine { Machine }
import ./mechanics { ArmSet, Mechanics, Strike, Target, only }
import ./octaves { Leeway }
import ./passes
import ./pitch { SmallPitch }
import ./plans { arm_at, can_reach, has_no_room, is_plan }
import ./rail { Rail, max_arms }
import ./rules
import ./score { Hit, Note, Rank, is_score }
import ./slots { Slot, is_under, unpinned }
import ./timeline { Timeline }

// The arm that comes nearest to playing a note, the played note that's most in its way, and how
// many more ticks there would have to be between the two.
pub data Obstacle { arm: u8, note: Hit, shortfall: u32 }

pub type Outcome =
  | struck(rail: u32, arm: u8, pitch: SmallPitch)  // A moved note's pitch isn't the written one.
  | no_bar
  | bar_taken                // A moved melody note has it.
  | out_of_range(rail: u32)  // An arm could only get there by pushing another off the rail.
  | blocked(rail: u32, Obstacle)

// Some other choice of arms might have room for an undecided note. That's an omitted melody note,
// at any octave that it's allowed, or a moved or omitted marked note, as written.
pub data Entry { note: Note, outcome: Outcome, is_undecided: Bool = false }

pub fn Entry.is_struck(self) -> Bool { @outcome is :struck(_, _, _) }

// The pitch that's struck, or the written one if the note is omitted.
pub fn Entry.pitch(self) -> SmallPitch {
  if @outcome is :struck(_, _, struck) { struck } else { @note.pitch }
}

pub type Fate = as_written | moved | omitted

pub fn Entry.fate(self) -> Fate {
  claim (result is :omitted) == not @is_struck() and (result is :moved) == (@pitch() != @note.pitch)

  :struck(_, _, struck) = @outcome else return :omitted
  if struck == @note.pitch { :as_written } else { :moved }
}

pub fn Entry.hit(self) -> Hit { Hit { tick: @note.tick, pitch: @pitch(), part: @note.part } }

// The entries are in order of time, and then of written pitch.
pub spec fn is_in_score_order(entries: [Entry]) -> Bool {
  score.are_in_order(entries.map(entry => entry.note.hit()))
}

// The strike that an entry asks of a rail, if it's struck there.
pub spec fn Entry.strike_on(self, rail: Rail, index: Int) -> Strike? {
  :struck(on, arm, struck) = @outcome else return none
  if on != index { return none }
  Strike { target: Target { tick: @note.tick, position: i32(try rail.bar_for(struck)) }, arm }
}

// Each struck note has a bar under its rail, in its arm's range. A rail's strikes are in order of
// time, and no two of them clash.
pub spec fn can_be_played(marimba: Machine, entries: [Entry]) -> Bool {
  (every entry in entries {
    if entry.outcome is :struck(on, _, _) {
      marimba.rails.get(on) is some(rail)
        and entry.strike_on(rail, on) is some(strike)
        and rules.is_in_range(rail, strike)
    }
  }) and every index, rail in marimba.rails { never_clash(rail, index, entries) }
}

pub spec fn never_clash(rail: Rail, index: Int, entries: [Entry]) -> Bool {
  every j in 0..entries.size {
    every i in 0..j {
      if entries[i].strike_on(rail, index) is some(a)
          and entries[j].strike_on(rail, index) is some(b) {
        a.target.tick <= b.target.tick and rules.can_make_both(rail, a, b)
      }
    }
  }
}

// An entry in the terms of src/slots.stet. It isn't pinned, so it could go to another arm.
pub spec fn Entry.slot(self) -> Slot {
  :struck(_, arm, _) = @outcome else return Slot { hit: @hit() }
  Slot { hit: @hit(), status: :struck(arm, false) }
}

pub spec fn slots_of(entries: [Entry]) -> List<Slot> { entries.map(entry => entry.slot()) }

// What's said of a note is so.
spec fn is_true(marimba: Machine, entries: [Entry], at: Int) -> Bool {
  entry = entries.get(at) else return false
  (hit, rivals) = (entry.hit(), slots.rivals(slots_of(entries), at))
  match entry.outcome {
    :struck(on, _, _) => marimba.rails.get(on) is some(rail) and is_under(rail, hit)
    :bar_taken => hit.part is :accompaniment and any other in entries {
      other.note.part is :melody and other.fate() is :moved and slots.is_unison(other.hit(), hit)
    }
    :no_bar => not slots.has_bar(marimba, hit)
    :out_of_range(on) => marimba.rails.get(on) is some(rail)
      and is_under(rail, hit)
      and every arm in 0..max_arms { not slots.can_reach(rail, hit, arm) }
    :blocked(on, obstacle) => marimba.rails.get(on) is some(rail)
      and is_under(rail, hit)
      and slots.is_blocked(rail, rivals, hit)
      and if hit.part is :melody {
        obstacle.note.part is :melody
          and (entry.is_undecided or slots.has_no_room(rail, rivals, hit))
      }
  }
}

// Returns what becomes of each note.
pub fn make(
  marimba: Machine,
  notes: [Note],
  width: Width,
  leeway: Leeway = Leeway {},
  effort: draft.Effort = draft.Effort {},
) -> List<Entry> {
  proved require marimba.has_separate_rails(), is_score(notes)

  // No note is lost, added or changed.
  claim result.size == notes.size
  claim every i in 0..notes.size { identical(result[i].note, notes[i]) }

  claim can_be_played(marimba, result) and is_in_score_order(result)

  // One strike plays one note.
  claim every j in 0..result.size {
    every i in 0..j {
      not (result[i].is_struck()
        and result[j].is_struck()
        and slots.is_unison(result[i].hit(), result[j].hit()))
    }
  }

  // No note is moved further than it may be or has to be, or is omitted while an arm is free.
  claim every at, note in notes {
    draft.is_well_placed(marimba, leeway, note, slots_of(result), at)
  }

  // The unmarked accompaniment is never all that keeps a marked note from being struck as written.
  claim draft.honors_marks(marimba, notes, slots_of(result))

  // A melody or marked note is only refused if no choice of arms has room, or it's undecided.
  claim every at, entry in result {
    entry.is_undecided or draft.is_rightly_refused(marimba, leeway, notes, slots_of(result), at)
  }

  // Only an omitted melody note can be undecided, or a marked note that's moved or omitted.
  claim every entry in result {
    if entry.is_undecided {
      if entry.note.is_marked {
        entry.fate() is not :as_written
      } else {
        entry.note.part is :melody and entry.fate() is :omitted
      }
    }
  }

  // The reasons for omitting notes are true.
  claim every at in 0..notes.size { is_true(marimba, result, at) }

  claim slots_of(result) == unpinned(draft.make(marimba, notes, width, leeway, effort))

  planned = draft.make(marimba, notes, width, leeway, effort)
  entries = explain(marimba, notes, planned)
  proof entries_are_true(marimba, notes, leeway, planned, entries)
  proof entries_can_be_played(marimba, notes, planned, entries)
  entries
}

// The same melody notes are struck, at the same pitches, with the accompaniment as without it.
pub proof fn accompaniment_costs_no_melody(
  marimba: Machine,
  notes: [Note],
  width: Width,
  leeway: Leeway,
  at: Size,
) {
  spec melody = notes.filter(note => note.part is :melody)
  spec place = notes[..at].count(note => note.part is :melody)

  require marimba.has_separate_rails(), is_score(notes), at < notes.size, notes[at].part is :melody
  require make(marimba, notes, width, leeway) returns _,
    make(marimba, melody, width, leeway) returns _

  claim is_played_alike(
    make(marimba, notes, width, leeway)[at],
    make(marimba, melody, width, leeway)[place],
  )

  melody_place_is_right(notes, at)
  (together, apart) = (make(marimba, notes, width, leeway), make(marimba, melody, width, leeway))
  prove slots_of(together)[at] == together[at].slot()
    and slots_of(apart)[place] == apart[place].slot()
}

// The same marked notes are struck as written with the unmarked accompaniment as without it.
pub proof fn unmarked_notes_cost_no_marked_one(
  marimba: Machine,
  notes: [Note],
  width: Width,
  leeway: Leeway,
  at: Size,
) {
  spec leading = notes.filter(note => note.part is :melody or note.is_marked)
  spec place = notes[..at].count(note => note.part is :melody or note.is_marked)

  require marimba.has_separate_rails(), is_score(notes), at < notes.size, notes[at].is_marked
  require make(marimba, notes, width, leeway) returns _,
    make(marimba, leading, width, leeway) returns _

  claim (make(marimba, notes, width, leeway)[at].fate() is :as_written)
    == (make(marimba, leading, width, leeway)[place].fate() is :as_written)

  draft.leading_is_score(notes)
  leading_place_is_right(notes, at)
  (together, apart) = (make(marimba, notes, width, leeway), make(marimba, leading, width, leeway))
  prove slots_of(together)[at] == together[at].slot()
    and slots_of(apart)[place] == apart[place].slot()
}

// A melody note that's struck when no note may move is still struck as written when they may.
pub proof fn moving_costs_no_melody(
  marimba: Machine,
  notes: [Note],
  width: Width,
  leeway: Leeway,
  at: Size,
) {
  require marimba.has_separate_rails(), is_score(notes), at < notes.size, notes[at].part is :melody
  require make(marimba, notes, width) returns _, make(marimba, notes, width, leeway) returns _
  require make(marimba, notes, width)[at].is_struck()

  claim make(marimba, notes, width, leeway)[at].fate() is :as_written

  draft.melody_is_score(notes)
  melody_place_is_right(notes, at)
  (unmoved, moved) = (make(marimba, notes, width), make(marimba, notes, width, leeway))
  prove slots_of(unmoved)[at] == unmoved[at].slot() and slots_of(moved)[at] == moved[at].slot()
}

// A note that's struck when the accompaniment may not move is struck at that pitch when it may.
pub proof fn moving_accompaniment_costs_nothing(
  marimba: Machine,
  notes: [Note],
  width: Width,
  leeway: Leeway,
  at: Size,
) {
  spec less = Leeway { ..leeway, accompaniment: 0 }

  require marimba.has_separate_rails(), is_score(notes), at < notes.size
  require make(marimba, notes, width, less) returns _, make(marimba, notes, width, leeway) returns _
  require make(marimba, notes, width, less)[at].is_struck()

  claim is_played_alike(
    make(marimba, notes, width, less)[at],
    make(marimba, notes, width, leeway)[at],
  )

  (unmoved, moved) = (make(marimba, notes, width, less), make(marimba, notes, width, leeway))
  prove slots_of(unmoved)[at] == unmoved[at].slot() and slots_of(moved)[at] == moved[at].slot()
}

spec fn is_played_alike(a: Entry, b: Entry) -> Bool {
  a.is_struck() == b.is_struck() and a.pitch() == b.pitch()
}

// The notes that a rail has, and what's to be said of each.
data Account { notes: List<Size>, outcomes: List<Outcome> }

fn explain(marimba: Machine, notes: [Note], planned: [Slot]) -> List<Entry> {
  proved require marimba.has_separate_rails(), draft.is_draft(marimba, notes, planned)
  proved require every at, slot in planned {
    slot.is_struck() or (slot.hit == notes[at].hit() and draft.has_reason(marimba, planned, at))
  }

  proved require draft.honors_marks(marimba, notes, unpinned(planned))

  claim result.size == notes.size and every at, entry in result {
    identical(entry.note, notes[at])
      and tells(marimba, planned[at], entry.outcome)
      and entry.is_undecided == (planned[at].was_undecided and falls_short(notes[at], planned[at]))
  }

  ranks = List.filled_by(notes.size, at => notes[at].rank_at(planned[at].hit.pitch))
  prove every rail in marimba.rails { are_outranked(rail, planned, ranks) } by {
    waiting_are_outranked(marimba, notes, planned, ranks, rail)
  }

  by_rail = parallel.filled_by(marimba.rails.size, index => {
    explain_rail(marimba.rails[index], u32(index), planned, ranks)
  })

  // These are the outcomes of the notes that no rail has.
  var outcomes =
    planned.map(slot => if slot.status is :set_aside { Outcome.bar_taken } else { Outcome.no_bar })
  for index, account in by_rail {
    invariant every at, slot in planned {
      tells(marimba, slot, outcomes[at])
        or (outcomes[at] is :no_bar
          and any later in index..by_rail.size { by_rail[later].notes.has(at) })
    }

    prove every at, note in account.notes { tells(marimba, planned[note], account.outcomes[at]) }
    put_back(account.notes, account.outcomes, edit outcomes)
  }

  List.filled_by(notes.size, at => {
    (note, slot) = (notes[at], planned[at])
    Entry {
      note,
      outcome: outcomes[at],
      is_undecided: slot.was_undecided and falls_short(note, slot),
    }
  })
}

// A melody note is omitted, or a marked one isn't struck as written.
fn falls_short(note: Note, slot: Slot) -> Bool {
  if note.part is :melody { return not slot.is_struck() }
  note.is_marked and not (slot.is_struck() and slot.hit.pitch == note.pitch)
}

fn explain_rail(rail: Rail, rail_index: u32, planned: [Slot], ranks: [Rank]) -> Account {
  proved require slots.is_plan(rail, planned), are_outranked(rail, planned, ranks)
  claim passes.are_notes_on(rail, planned, result.notes)
    and result.outcomes.size == result.notes.size
  claim every at, note in result.notes {
    tells_on(rail, rail_index, planned[note], result.outcomes[at])
  }

  notes = passes.notes_on(rail, planned)
  chosen = notes.map(note => planned[note])
  (mechanics, requests) = (Mechanics(rail), passes.requests_for(rail, chosen))
  (arms, pitches) = (chosen.map(slot => slot.arm()), chosen.map(slot => slot.hit.pitch))
  proof slots.plans_agree(rail, chosen, requests, arms)
  chosen_ranks = notes.map(note => ranks[note])
  played = Played(mechanics, requests, arms, chosen_ranks)
  prove every at in 0..chosen.size {
    if arms[at] is none { played.has_excuse(at) }
  } by {
    rail_has_excuse(rail, planned, ranks, notes, chosen, chosen_ranks, requests, arms, at)
  }

  outcomes = parallel.filled_by(chosen.size, at => played.outcome(at, rail_index, pitches))
  Account { notes, outcomes }
}

data Miss { arm: Size, other: Size, shortfall: Int }

// A rail's finished plan. `arm_sets` says the same as `arms`.
type Played { notes: Timeline, arms: [u8?], arm_sets: List<ArmSet>, ranks: [Rank] }
  claim is_plan(@notes.mechanics.rail, @notes.requests, @arms) and @arm_sets.size >= @arms.size
  claim every note in 0..@arms.size { mechanics.is_only(@arm_sets[note], arm_at(@arms, note)) }
  claim @ranks.size == @arms.size

fn Played.new(mechanics: Mechanics, requests: [Request], arms: [u8?], ranks: [Rank]) -> Played {
  proved require is_plan(mechanics.rail, requests, arms), ranks.size == arms.size
  claim identical(result.notes.mechanics, mechanics)
    and result.notes.requests == requests
    and result.arms == arms
    and result.ranks == ranks

  notes = Timeline(mechanics, requests)
  arm_sets = notes.arm_sets(note => arms[note].map(arm => only(arm)) else 0)
  Played { notes, arms, arm_sets, ranks }
}

// The played notes that can be blamed for omitting one. A note of a later rank is no excuse.
spec fn rivals_among(ranks: [Rank], arms: [u8?], note: Int) -> List<u8?> {
  range_list(0, arms.size)
    .map(other => if is_rival(ranks, note, other) { arms[other] } else { none })
}

spec fn is_rival(ranks: [Rank], note: Int, other: Int) -> Bool {
  ranks.get(note) is some(own) and ranks.get(other) is some(rank) and Int(rank) <= Int(own)
}

spec fn Played.rivals(self, note: Int) -> [u8?] { rivals_among(@ranks, @arms, note) }

spec fn Played.has_excuse(self, note: Int) -> Bool {
  plans.is_blocked(@notes.mechanics.rail, @notes.requests, @rivals(note), note)
}

fn Played.outcome(self, note: Size, rail: u32, pitches: [SmallPitch]) -> Outcome {
  spec requests = @notes.requests
  proved require note < @arms.size, @arms[note] is not none or @has_excuse(note)
  claim match result {
    :struck(on, arm, struck) => on == rail and @arms[note] == arm and pitches.get(note) == struck
    :no_bar | :bar_taken => false
    :out_of_range(on) => on == rail
      and @arms[note] is none
      and every arm in 0..max_arms { not can_reach(@notes.mechanics.rail, requests, note, arm) }
    :blocked(on, obstacle) => on == rail
      and @arms[note] is none
      and (@ranks[note] is not :melody or obstacle.note.part is :melody)
  }

  if @arms[note] is some(arm) { return :struck(rail, arm, pitches[note]) }
  miss = @nearest_miss(note) else return :out_of_range(rail)
  tick = @notes.requests[miss.other].target.tick
  obstacle = Obstacle {
    arm: u8(miss.arm),
    note: Hit { tick, pitch: pitches[miss.other], part: @ranks[miss.other].part() },
    shortfall: u32(miss.shortfall),
  }

  :blocked(rail, obstacle)
}

// Returns none if no arm can get to the note's bar at all.
fn Played.nearest_miss(self, note: Size) -> Miss? {
  spec rail = @notes.mechanics.rail
  spec requests = @notes.requests
  proved require note < @arms.size, @has_excuse(note)
  claim if result is some(miss) {
    @is_miss(note, miss)
  } else {
    every arm in 0..max_arms { not can_reach(rail, requests, note, arm) }
  }

  var nearest: Miss? = none, clashing = List<(Size, ArmSet)>()
  in_range = @notes.arms_over(note)
  for arm in 0..@notes.mechanics.arm_count() {
    invariant if nearest is some(miss) {
      @is_miss(note, miss)
    } else {
      every done in 0..arm { not can_reach(rail, requests, note, done) }
    }

    if in_range & only(arm) == 0 { continue }
    @notes.find_ruled_out(note, only(arm), @arm_sets, edit clashing)
    worst = @worst_clash(note, arm, clashing)

    // So a plan from `arrange` never gets to the panic.
    prove worst is not none by {
      @notes.losses_are_clashes(note, arm, @arms, @arm_sets, clashing)
      prove every other in 0..requests.size {
        if other != note
            and plans.clash(rail, requests, note, arm, other, arm_at(@rivals(note), other)) {
          any loss in clashing { loss.0 == other }
        }
      } by {
        prove arm_at(@rivals(note), other) == arm_at(@arms, other)
        plans.clashes_are_near(
          rail,
          @notes.mechanics.horizon,
          requests,
          note,
          arm,
          other,
          arm_at(@arms, other),
        )
      }
    }

    miss = worst else panic("a note was omitted with nothing as important in its way")
    if nearest.map(best => miss.shortfall < best.shortfall) else true { nearest = miss }
  }

  nearest
}

// The arm's strike would clash with a played note that can be blamed.
spec fn Played.is_miss(self, note: Int, miss: Miss) -> Bool {
  miss.shortfall > 0
    and plans.clash(
      @notes.mechanics.rail,
      @notes.requests,
      note,
      miss.arm,
      miss.other,
      arm_at(@rivals(note), miss.other),
    )
}

fn Played.worst_clash(self, note: Size, arm: Size, clashing: [(Size, ArmSet)]) -> Miss? {
  proved require note < @arms.size, arm < max_arms
  claim if result is some(miss) and @ranks[note] is :melody {
    @ranks[miss.other] is :melody and @arms[miss.other] is not none
  }

  claim if result is some(miss) {
    @is_miss(note, miss)
  } else {
    every loss in clashing {
      not plans.clash(
        @notes.mechanics.rail,
        @notes.requests,
        note,
        arm,
        loss.0,
        arm_at(@rivals(note), loss.0),
      )
    }
  }

  requests = @notes.requests
  wanted = Strike { target: requests[note].target, arm }
  var worst: Miss? = none
  for at, (other, _) in clashing {
    invariant if worst is some(miss) {
      @is_miss(note, miss)
    } else {
      every loss in clashing[..at] {
        not plans.clash(
          @notes.mechanics.rail,
          requests,
          note,
          arm,
          loss.0,
          arm_at(@rivals(note), loss.0),
        )
      }
    }

    other_arm = @arms[other] else continue
    if Int(@ranks[other]) > Int(@ranks[note]) { continue }
    shortfall =
      @notes.mechanics.shortfall(wanted, Strike { target: requests[other].target, arm: other_arm })
    if shortfall > (worst?.shortfall else 0) { worst = Miss { arm, other, shortfall } }
  }

  worst
}
