// Why the vectors find just the clashes that the rule does.
part of timeline

spec fn is_pair(rail: Rail, arm: Int, other: Int, pair: Pair) -> Bool {
  offset = rules.offset(rail, other) - rules.offset(rail, arm)
  pair.leftmost == (if other < arm { -furthest } else { offset })
    and pair.rightmost == (if other > arm { furthest } else { offset })
    and pair.least_time == (if other == arm { -1 } else { 0 })
    and pair.speed == rules.slowest(rail, arm, other)
    and is_patience(pair.speed, pair.patience)
    and pair.delay == rules.delay(rail, arm)
    and pair.other_delay == rules.delay(rail, other)
    and every bit in 0..max_arms {
      has_bit(joined(pair.other_arm[0], pair.other_arm[1]), bit) == (bit == other)
    }
}

spec fn are_pairs(rail: Rail, arm: Int, pairs: [Pair]) -> Bool {
  pairs.size == rail.arms.size and every other, pair in pairs { is_pair(rail, arm, other, pair) }
}

proof fn excess_is_clash(
  rail: Rail,
  a: Strike,
  b: Strike,
  pair: Pair,
  later_by: Interval,
  right_by: Shift,
) {
  require is_pair(rail, a.arm, b.arm, pair)
  require later_by == b.target.tick - a.target.tick,
    right_by == b.target.position - a.target.position
  claim (pair.excess(later_by, right_by) > 0) == not rules.can_make_both(rail, a, b)
}

// When each note has one arm, the losses are the notes that an arm's strike clashes with.
pub proof fn Timeline.losses_are_clashes(
  self,
  note: Int,
  arm: Int,
  plan: [u8?],
  arms: [ArmSet],
  found: [(Size, ArmSet)],
) {
  require 0 <= arm < max_arms, plan.size == @requests.size, arms.size >= plan.size
  require every other in 0..plan.size { is_only(arms[other], arm_at(plan, other)) }
  require @lists_losses(note, only(arm), arms, @requests.size, found)
  claim every loss in found {
    loss.0 != note
      and assignment.clash(@mechanics.rail, @requests, note, arm, loss.0, arm_at(plan, loss.0))
  }

  claim every other in 0..plan.size {
    if @is_near(note, other)
        and assignment.clash(@mechanics.rail, @requests, note, arm, other, arm_at(plan, other)) {
      any loss in found { loss.0 == other }
    }
  }
}
