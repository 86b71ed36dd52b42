// Which strikes a rail's arms can make together.
//
// It's enough to look at strikes two at a time. Each limit on the arms bounds the difference
// between two positions, so a set of strikes can only be impossible if a chain of those limits
// leads from one strike to another and doesn't stretch far enough.
import ./rail { Delay, Position, Rail, SmallPosition, Speed, max_arms }
import ./rules
import ./score { SmallTick, Tick }

// A note as the arms see it: where a hammer has to land, and when.
pub data Target { tick: SmallTick, position: SmallPosition }

pub fn Target.new(tick: Tick, position: Position) -> Target {
  Target { tick: i32(tick), position: i32(position) }
}

pub data Strike { target: Target, arm: Size }

// Bit i stands for arm i.
pub type ArmSet = u64

// An arm's offset is where it stands when all the arms are pushed to the left end. Its *slide* is
// its position less its offset. Measured by their slides, the arms are just points that can't pass
// each other, and that all stay between 0 and the rail's slack.
pub data Carriage { offset: Position, speed: Speed, delay: Delay }

pub type Mechanics {
  pub readonly rail: ProofOnly<Rail>,
  pub readonly carriages: List<Carriage>,
  pub readonly slack: Position,
  pub readonly horizon: Int,   // Strikes that are this many ticks apart never clash.
  slowest: List<List<Speed>>,  // For each pair of arms, the lowest speed from the one to the other.
}
  claim @carriages.size == @rail.arms.size and @slack == rules.slack(@rail)
  claim every arm, carriage in @carriages { is_carriage(@rail, arm, carriage) }
  claim @slowest.size == @carriages.size
  claim every arm, speeds in @slowest { are_slowest(@rail, arm, speeds) }
  claim @horizon >= 0 and rules.is_horizon(@rail, @horizon)

spec fn is_carriage(rail: Rail, arm: Int, carriage: Carriage) -> Bool {
  carriage.offset == rules.offset(rail, arm)
    and carriage.speed == rules.speed(rail, arm)
    and carriage.delay == rules.delay(rail, arm)
}

spec fn are_slowest(rail: Rail, arm: Int, speeds: [Speed]) -> Bool {
  speeds.size == rail.arms.size
    and every other, speed in speeds { speed == rules.slowest(rail, arm, other) }
}

pub fn Mechanics.new(rail: Rail) -> Mechanics {
  claim identical(result.rail, rail)

  var carriages = List<Carriage>(), offset = 0
  for index, arm in rail.arms {
    invariant carriages.size == index and offset == rules.offset(rail, index - 1)
    invariant every done, carriage in carriages { is_carriage(rail, done, carriage) }

    if index > 0 { offset += rail.gap_after(index - 1) }
    carriages.push(Carriage { offset, speed: arm.speed, delay: arm.delay })
  }

  slack = Position(rail.length - offset)
  var slowest = List<List<Speed>>(), horizon = 0
  for first, carriage in carriages {
    invariant every done in 0..first { rules.has_time_to_clear(rail, done, horizon) }

    speeds = List.filled_by(carriages.size, second => lowest_speed(rail, first, second))
    crossing = slack.ceil_div(speeds.min() else carriage.speed)
    horizon = max(horizon, carriage.delay + crossing)
    slowest.push(speeds)
  }

  Mechanics { rail: proof_only(rail), carriages, slack, horizon, slowest }
}

fn lowest_speed(rail: Rail, a: Size, b: Size) -> Speed {
  claim result == rules.slowest(rail, a, b)

  var speed = rail.arms[a].speed
  for arm in min(a, b)..max(a, b) + 1 {
    invariant every done in min(a, b)..arm { speed <= rules.speed(rail, done) }

    speed = min(speed, rail.arms[arm].speed)
  }

  speed
}

pub fn Mechanics.arm_count(self) -> Size { @carriages.size }

// Returns where an arm stands when the arms are spread evenly along the rail.
pub fn Mechanics.home(self, arm: Size) -> Position {
  @carriages[arm].offset + @slack * (2 * arm + 1) / (2 * @carriages.size)
}

pub inline fn Mechanics.slide(self, strike: Strike) -> Int {
  strike.target.position - @carriages[strike.arm].offset
}

// Returns the arms that can stand at a position without pushing another off the rail.
pub fn Mechanics.arms_over(self, position: Position) -> ArmSet {
  claim every arm in 0..max_arms {
    has_bit(result, arm)
      == (arm < @carriages.size and 0 <= position - rules.offset(@rail, arm) <= @slack)
  }

  var arms: ArmSet = 0
  for arm, carriage in @carriages {
    if 0 <= position - carriage.offset <= @slack { arms |= only(arm) }
  }

  arms
}

// Returns true if the arms can't make both strikes. They may be given in either order.
pub inline fn Mechanics.clash(self, a: Strike, b: Strike) -> Bool {
  claim result == not rules.can_make_both(@rail, a, b)

  (first, second) = in_order(a, b)
  distance = @distance_to_clear(first, second) else return false
  travel_time = second.target.tick - @carriages[second.arm].delay - first.target.tick
  distance > travel_time * @clearing_speed(first, second)
}

// Returns how many more ticks there would have to be between two strikes, or 0 if they don't clash.
pub fn Mechanics.shortfall(self, a: Strike, b: Strike) -> Int {
  claim result >= 0 and (result > 0) == not rules.can_make_both(@rail, a, b)

  (first, second) = in_order(a, b)
  distance = @distance_to_clear(first, second) else return 0
  needed = distance.ceil_div(@clearing_speed(first, second)) + @carriages[second.arm].delay
  max(needed - (second.target.tick - first.target.tick), 0)
}

inline fn in_order(a: Strike, b: Strike) -> (Strike, Strike) {
  if a.target.tick <= b.target.tick { (a, b) } else { (b, a) }
}

// Returns how far arms have to move between two strikes, or none if they're by two arms that aren't
// in each other's way.
inline fn Mechanics.distance_to_clear(self, a: Strike, b: Strike) -> Int? {
  difference = @slide(a) - @slide(b)
  if a.arm == b.arm { return difference.abs() }
  overlap = if a.arm < b.arm { difference } else { -difference }
  if overlap > 0 { overlap } else { none }
}

// Two arms make way for each other at the pace of the slowest one that has to move.
inline fn Mechanics.clearing_speed(self, a: Strike, b: Strike) -> Speed {
  @slowest_between(a.arm, b.arm)
}

pub inline fn Mechanics.slowest_between(self, a: Size, b: Size) -> Speed { @slowest[a][b] }

// Returns the ticks after which a speed has cleared any distance. Vector code stops counting there,
// so that a distance traveled fits in 32 bits.
pub fn patience_at(speed: Speed) -> i32 {
  claim is_patience(speed, result)

  i32((1 << 24) / speed + 1)
}

pub spec fn is_patience(speed: Int, ticks: Int) -> Bool {
  speed >= 1 and 1 << 24 <= speed * ticks <= 1 << 25
}

pub inline fn only(arm: Int) -> ArmSet { u64(1) << arm }

pub inline fn each_arm(arms: ArmSet, visit: fn(Size)) {
  var left = arms
  while left != 0 {
    visit(left.trailing_zeros())
    left &= left - 1
  }
}

// One step of a loop over a word's bits.
pub proof fn lowest_bit_is_cleared(word: u64) {
  require word != 0
  claim has_bit(word, word.trailing_zeros()) by bits
  claim (word & (word - 1)).trailing_zeros() > word.trailing_zeros() by bits
  claim every k in 0..64 {
    has_bit(word & (word - 1), k) == (has_bit(word, k) and k != word.trailing_zeros())
  } by bits
}

// A set has just this arm, or none if that's -1.
pub spec fn is_only(set: ArmSet, arm: Int) -> Bool {
  every bit in 0..max_arms { has_bit(set, bit) == (bit == arm) }
}

pub proof fn part_leaves_rest(set: ArmSet, part: ArmSet) {
  require part != set,
    every arm in 0..64 {
      if has_bit(part, arm) { has_bit(set, arm) }
    }

  claim set & ~part != 0 by bits
}

pub proof fn lowest_of_only(set: ArmSet, arm: Int) {
  require -1 <= arm < max_arms, is_only(set, arm)
  claim if arm < 0 { set == 0 } else { set != 0 and set.trailing_zeros() == arm }
}
