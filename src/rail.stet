// A rail, with the bars that lie under it and the arms that slide along it.
//
// A tick is a millisecond and positions are in micrometers. A speed in millimeters a second is then
// also in micrometers a tick, so all of the geometry is exact.
import ./pitch { Pitch }

pub const microns_per_mm = 1000

// An arm's reach is packed into 64 bits, and these two limits come from the size of its fields.
pub const max_length_mm = 8000
pub const max_delay = 30_000

pub const max_speed = 1_000_000
pub const max_arms = 64  // A set of arms is one word.

pub type Position = Int where 0 <= it <= max_length_mm * microns_per_mm

// The same in half the room, for long lists.
pub type SmallPosition = i32 where 0 <= it <= max_length_mm * microns_per_mm

pub type Speed = Int where 1 <= it <= max_speed
pub type Delay = Int where 0 <= it <= max_delay

pub data Bar { pitch: Pitch, position: Position }

pub data Arm {
  name: Text,
  width: Position,
  speed: Speed,
  // The ticks from firing the hammer to its landing. The carriage is still meanwhile.
  delay: Delay,
}

// The arms are in order from the rail's left end. An arm's position is that of its mallet, which
// can go from 0 to the rail's length.
pub data Rail { name: Text, length: Position, arms: List<Arm> = [], bars: List<Bar> = [] }

// Returns how near an arm may come to the one on its right.
pub fn Rail.gap_after(self, arm: Int) -> Position { max(@arms[arm].width, @arms[arm + 1].width) }

// Returns how far the last arm is from the first, when all of them are pushed together.
pub fn Rail.crowded_span(self) -> Int {
  var span = 0
  for arm in 1..@arms.size { span += @gap_after(arm - 1) }
  span
}

// Where the bar for a pitch is, if it's under this rail.
pub spec fn Rail.bar_for(self, pitch: Int) -> Position? {
  claim (result is none) == every bar in @bars { bar.pitch != pitch }
  claim if result is some(position) {
    any bar in @bars { bar.pitch == pitch and bar.position == position }
  }

  @bars.first_where(bar => bar.pitch == pitch)?.position
}

pub fn Rail.position_of(self, pitch: Pitch) -> Position? {
  claim result == @bar_for(pitch)

  @bars.first_where(bar => bar.pitch == pitch)?.position
}

// Returns `position_of` as a table.
pub fn Rail.positions_by_pitch(self) -> List<Position?> {
  claim result.size == pitch.count
    and every bar_pitch, position in result { position == @bar_for(bar_pitch) }

  List.filled_by(pitch.count, bar_pitch => @position_of(try Pitch.of(bar_pitch)))
}
