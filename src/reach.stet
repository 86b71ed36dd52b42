// Where each arm of a rail may be at one tick, if they're to make all the strikes chosen after it.
//
// This works backward through the piece. Seen that way, a strike begins on its note's tick
// whichever arm makes it, and holds that arm still for its delay. So one word for each arm says all
// that the later strikes ask of the earlier ones.
import ./mechanics { Mechanics, Strike }

// Three fields, each with a spare bit above it. Smaller is freer in all three, so 0 is an arm that
// may be anywhere.
//   bits 0 to 22    left: the least slide that it may have
//   bits 24 to 46   right: the rail's slack, less the greatest slide that it may have
//   bits 48 to 62   hold: for how many ticks it has been standing still, with its hammer fired
pub type Reach = u64

pub const anywhere: Reach = 0
const left_bits: u64 = 0x7f_ffff
const right_bits: u64 = left_bits << 24
const hold_bits: u64 = 0x7fff << 48
const spare_bits: u64 = (1 << 23) | (1 << 47) | (1 << 63)

type Margin = Int where 0 <= it < 1 << 23
type Hold = Int where 0 <= it < 1 << 15

pub inline fn pack(left: Margin, right: Margin, hold: Hold) -> Reach {
  claim left_of(result) == left and right_of(result) == right and hold_of(result) == hold by bits
  claim result & spare_bits == 0 by bits

  u64(left) | (u64(right) << 24) | (u64(hold) << 48)
}

pub inline fn left_of(reach: Reach) -> Margin { Int(reach & 0x7f_ffff) }
pub inline fn right_of(reach: Reach) -> Margin { Int((reach >> 24) & 0x7f_ffff) }
pub inline fn hold_of(reach: Reach) -> Hold { Int((reach >> 48) & 0x7fff) }

// Compares all three fields in one subtraction. A field that's too large borrows its spare bit.
pub inline fn is_as_free(a: Reach, b: Reach) -> Bool {
  claim if (a | b) & spare_bits == 0 {
    result == (left_of(a) <= left_of(b) and right_of(a) <= right_of(b) and hold_of(a) <= hold_of(b))
  } by bits

  ((b | spare_bits) -% a) & spare_bits == spare_bits
}

// Returns the freest reach that meets the demands of both.
pub inline fn join(a: Reach, b: Reach) -> Reach {
  claim left_of(result) == max(left_of(a), left_of(b)) by bits
  claim right_of(result) == max(right_of(a), right_of(b)) by bits
  claim hold_of(result) == max(hold_of(a), hold_of(b)) by bits

  max(a & left_bits, b & left_bits)
    | max(a & right_bits, b & right_bits)
    | max(a & hold_bits, b & hold_bits)
}

// The same as `is_as_free(a, join(b, c))`, in fewer steps.
pub inline fn is_as_free_as_join(a: Reach, b: Reach, c: Reach) -> Bool {
  claim if (a | b | c) & spare_bits == 0 { result == is_as_free(a, join(b, c)) } by bits

  (((b | spare_bits) -% a) | ((c | spare_bits) -% a)) & spare_bits == spare_bits
}

// The strike has to be on the tick that `arms` describes, as it does for `commit`.
pub inline fn allows(arms: [Reach], mechanics: Mechanics, strike: Strike) -> Bool {
  reach = arms[strike.arm]
  hold_of(reach) == 0
    and left_of(reach) <= mechanics.slide(strike) <= mechanics.slack - right_of(reach)
}

// Fixes an arm over its bar, which also fences in the arms on either side of it.
pub fn commit(edit arms: [Reach], mechanics: Mechanics, strike: Strike) {
  require allows(arms, mechanics, strike)

  slide = mechanics.slide(strike)
  arms[strike.arm] = pack(slide, mechanics.slack - slide, mechanics.carriages[strike.arm].delay)
  fence_in(edit arms)
}

// Goes back in time. An arm's range widens at its speed, once it's no longer held.
pub fn rewind(edit arms: [Reach], mechanics: Mechanics, ticks: Size) {
  var remaining = ticks
  while remaining > 0 {
    // A held arm fences in its neighbors up to its last tick, so stop wherever a hold ends.
    var step = remaining
    for reach in arms {
      if hold_of(reach) > 0 { step = min(step, hold_of(reach)) }
    }

    for arm, edit reach in arms {
      travel = mechanics.carriages[arm].speed * step
      reach = if hold_of(reach) > 0 {
        pack(left_of(reach), right_of(reach), hold_of(reach) - step)
      } else {
        pack(max(left_of(reach) - travel, 0), max(right_of(reach) - travel, 0), 0)
      }
    }

    fence_in(edit arms)
    remaining -= step
  }
}

// No arm can be further left than its left neighbor may be, and likewise on the right.
inline fn fence_in(edit arms: [Reach]) {
  var left: Margin = 0, right: Margin = 0
  for edit reach in arms {
    left = max(left, left_of(reach))
    reach = pack(left, right_of(reach), hold_of(reach))
  }

  for arm in reverse 0..arms.size {
    right = max(right, right_of(arms[arm]))
    arms[arm] = pack(left_of(arms[arm]), right, hold_of(arms[arm]))
  }
}
