// What becomes of one note. A plan has an entry for each, and all four files are made from those.
import ./machine { Machine }
import ./mechanics { Strike, Target }
import ./pitch { SmallPitch }
import ./rail { Rail }
import ./rules
import ./score { Hit, Note }
import ./slots { Slot }

// The arm that comes nearest to playing a note, the played note that's most in its way, and how
// many more ticks there would have to be between the two.
pub data Obstacle { arm: u8, note: Hit, shortfall: u32 }

pub type Outcome =
  | struck(rail: u32, arm: u8, pitch: SmallPitch)  // A moved note's pitch isn't the written one.
  | no_bar
  | bar_taken                // A moved melody note has it.
  | out_of_range(rail: u32)  // An arm could only get there by pushing another off the rail.
  | blocked(rail: u32, Obstacle)

// Some other choice of arms might have room for an undecided note. That's an omitted melody note,
// at any octave that it's allowed, or a moved or omitted marked note, as written.
pub data Entry { note: Note, outcome: Outcome, is_undecided: Bool = false }

pub fn Entry.is_struck(self) -> Bool { @outcome is :struck(_, _, _) }

// The pitch that's struck, or the written one if the note is omitted.
pub fn Entry.pitch(self) -> SmallPitch {
  if @outcome is :struck(_, _, struck) { struck } else { @note.pitch }
}

pub type Fate = as_written | moved | omitted

pub fn Entry.fate(self) -> Fate {
  claim (result is :omitted) == not @is_struck() and (result is :moved) == (@pitch() != @note.pitch)

  :struck(_, _, struck) = @outcome else return :omitted
  if struck == @note.pitch { :as_written } else { :moved }
}

pub fn Entry.hit(self) -> Hit { Hit { tick: @note.tick, pitch: @pitch(), part: @note.part } }

// The entries are in order of time, and then of written pitch.
pub spec fn is_in_score_order(entries: [Entry]) -> Bool {
  score.are_in_order(entries.map(entry => entry.note.hit()))
}

// The strike that an entry asks of a rail, if it's struck there.
pub spec fn Entry.strike_on(self, rail: Rail, index: Int) -> Strike? {
  :struck(on, arm, struck) = @outcome else return none
  if on != index { return none }
  Strike { target: Target { tick: @note.tick, position: i32(try rail.bar_for(struck)) }, arm }
}

// Each struck note has a bar under its rail, in its arm's range. A rail's strikes are in order of
// time, and no two of them clash.
pub spec fn can_be_played(marimba: Machine, entries: [Entry]) -> Bool {
  (every entry in entries {
    if entry.outcome is :struck(on, _, _) {
      marimba.rails.get(on) is some(rail)
        and entry.strike_on(rail, on) is some(strike)
        and rules.is_in_range(rail, strike)
    }
  }) and every index, rail in marimba.rails { never_clash(rail, index, entries) }
}

pub spec fn never_clash(rail: Rail, index: Int, entries: [Entry]) -> Bool {
  every j in 0..entries.size {
    every i in 0..j {
      if entries[i].strike_on(rail, index) is some(a)
          and entries[j].strike_on(rail, index) is some(b) {
        a.target.tick <= b.target.tick and rules.can_make_both(rail, a, b)
      }
    }
  }
}

// An entry in the terms of src/slots.stet. It isn't pinned, so it could go to another arm.
pub spec fn Entry.slot(self) -> Slot {
  :struck(_, arm, _) = @outcome else return Slot { hit: @hit() }
  Slot { hit: @hit(), status: :struck(arm, false) }
}

pub spec fn slots_of(entries: [Entry]) -> List<Slot> { entries.map(entry => entry.slot()) }
