// Finds which of a beam's plans cover which others, hundreds of pairs at a time.
//
// A row of n arms has 2n *sides*: the arms' left margins, and then their right ones. The plans of a
// beam share most of their strikes, so each side has only a few different *levels* among them. For
// each level the index keeps the set of the plans that are above it. The plans that don't cover a
// row are then the union of one set for each side.
import masks
import cpu/simd
import cpu/simd512
import ./rail { microns_per_mm }
import ./reach { Reach, hold_of, left_of, right_of }

// Plans are handled in groups, and bit i of a PlanSet stands for plan i of some group.
pub const group_size = 32
pub type PlanSet = u32

// Half a group fills a vector.
const lanes = 16
type Vector = [u32; lanes]
const zeros = [u32(0); lanes]

// Up to this many sets fit in two vectors, where a shuffle can look them up.
const shuffled_sets = 32

data Group<n> {
  levels: [[Vector; 2]; 2 * n],
  ranks: [[Vector; 2]; 2 * n],          // How many of the side's levels are below the plan's.
  above_level: List<PlanSet> = [],      // A set for each item of `Index.levels`.
  above_demand: [[PlanSet; n]; 2 * n],  // For each side, a set for each arm's demand.
}

pub type Index<n> {
  groups: List<Group<n>> = [],
  group_count: Size = 0,
  levels: List<u32> = [],    // The first side's different levels from 0 up, then the next side's.
  starts: [u32; 2 * n + 1],  // Where each side begins in that.
}

pub fn Index.new<n>() -> Index<n> { Index { starts: [u32(0); 2 * n + 1] } }

// A hold needs no side of its own. A held arm is fixed over a bar, so it can only be as free as one
// with the very same margins, and the hold just has to break that tie. Bars and widths are whole
// millimeters, so there's room for every hold after each of those.
inline fn left_level(left: u32, hold: u32) -> u32 {
  require left < 1 << 23, hold < 1 << 15

  left + (left + microns_per_mm - 1) / microns_per_mm * (1 << 15) + hold
}

// Returns the left levels and the right levels of one arm in some rows.
inline fn levels_of<n, count>(rows: [[Reach; n]], arm: Size) -> ([u32; count], [u32; count]) {
  require rows.size == count, arm < n

  var column = [reach.anywhere; count]
  var lefts = [u32(0); count], rights = [u32(0); count]
  for k in 0..count { column[k] = rows[k][arm] }
  for k in 0..count {
    lefts[k] = left_level(u32(left_of(column[k])), u32(hold_of(column[k])))
  }

  for k in 0..count { rights[k] = u32(right_of(column[k])) }
  (lefts, rights)
}

// Indexes some plans, and what each arm's strike would demand of them. `rows` is left as it was.
pub fn Index.build<n>(edit self, edit rows: List<[Reach; n]>, demands: [[Reach; n]]) {
  require demands.size == n
  claim rows == old rows

  plan_count = rows.size
  @group_count = plan_count.ceil_div(group_size)
  while @groups.size < @group_count {
    @groups.push(Group {
      levels: [[zeros; 2]; 2 * n],
      ranks: [[zeros; 2]; 2 * n],
      above_demand: [[PlanSet(0); n]; 2 * n],
    })
  }

  rows.grow_to(@group_count * group_size, [reach.anywhere; n])
  @read_levels(rows)
  rows.truncate(plan_count)

  @levels.clear()
  for side, levels in demanded_levels(demands) { @index_side(side, levels) }
}

simd fn Index.read_levels<n>(edit self, rows: [[Reach; n]]) {
  simd512.enable()
  for half in 0..2 * @group_count {
    edit levels = @groups[half / 2].levels
    plans = rows[half * lanes..(half + 1) * lanes]
    for arm in 0..n {
      (levels[arm][half % 2], levels[n + arm][half % 2]) = levels_of<n, lanes>(plans, arm)
    }
  }
}

// Returns each arm's demand of each side.
simd fn demanded_levels<n>(demands: [[Reach; n]]) -> [[u32; n]; 2 * n] {
  require demands.size == n

  simd512.enable()
  var demanded = [[u32(0); n]; 2 * n]
  for arm in 0..n {
    (demanded[arm], demanded[n + arm]) = levels_of<n, n>(demands, arm)
  }

  demanded
}

simd fn Index.index_side<n>(edit self, side: Size, demanded: [u32; n]) {
  require side < 2 * n

  simd512.enable()
  edit groups = @groups[..@group_count]
  start = @levels.size
  var level: u32 = 0, demand_ranks = [u32(0); n]
  loop {
    @levels.push(level)
    level = level_after(groups, side, level) else break
    for arm in 0..n {
      demand_ranks[arm] +%= if demanded[arm] >= level { 1 } else { 0 }
    }
  }

  @starts[side + 1] = u32(@levels.size)
  room = @levels.size + shuffled_sets
  for edit group in groups {
    if group.above_level.size < room { group.above_level.grow_to(room, 0) }
    edit sets = group.above_level[start..@levels.size]
    (group.ranks[side][0], group.ranks[side][1]) =
      rank(group.levels[side], @levels[start..], edit sets)
    for arm in 0..n { group.above_demand[side][arm] = sets[demand_ranks[arm]] }
  }
}

// Returns a side's lowest level above this one.
inline fn level_after<n>(groups: [Group<n>], side: Size, level: u32) -> u32? {
  require side < 2 * n

  // Subtracting a higher level wraps around, and the nearest one leaves the most.
  var most = zeros
  for group in groups {
    [low, high] = group.levels[side]
    for k in 0..lanes {
      most[k] = max(most[k], max(level -% low[k], level -% high[k]))
    }
  }

  var difference: u32 = 0
  for k in 0..lanes { difference = max(difference, most[k]) }
  if difference > level { level -% difference } else { none }
}

// Returns the ranks of a group's plans on one side, and fills in a set for each level there. A rank
// can't wrap, since a side has at most one level for each plan.
inline fn rank(plans: [Vector; 2], levels: [u32], edit sets: [PlanSet]) -> (Vector, Vector) {
  require sets.size == levels.size

  var own = [u32(0); group_size], ranks = [u32(0); group_size], low = zeros, high = zeros
  for half in 0..2 {
    for k in 0..lanes { own[half * lanes + k] = plans[half][k] }
  }

  for at, level in levels {
    sets[at] = masks.bitmask_x32(plan => own[plan] > level)
    for plan in 0..group_size {
      ranks[plan] = if own[plan] > level { ranks[plan] +% 1 } else { ranks[plan] }
    }
  }

  for k in 0..lanes { (low[k], high[k]) = (ranks[k], ranks[lanes + k]) }
  (low, high)
}

type Lane = Int where 0 <= it < lanes

inline fn lanes_where(test: fn(Lane) -> Bool) -> u32 {
  var found: u32 = 0
  for k in 0..lanes {
    found |= if test(k) { u32(1) << k } else { 0 }
  }

  found
}

// Which of a group's plans are covered by a plan that comes before them in the beam.
pub data Covered<n> {
  as_they_are: PlanSet = 0,

  // For each arm, once they've met its demand.
  after_strike: [PlanSet; n],

  // The same, but counting only the earlier plans that can make that strike too.
  by_same_strike: [PlanSet; n],
}

// For each group and arm, `able` has the plans that can make that arm's strike.
pub simd fn Index.covered<n>(self, group: Size, able: [[PlanSet; n]]) -> Covered<n> {
  simd512.enable()
  simd.enable_gathers()
  var covered = Covered<n> { after_strike: [PlanSet(0); n], by_same_strike: [PlanSet(0); n] }
  for half in 0..2 {
    // Each lane is one plan's, and has a set of other plans.
    var as_it_is = zeros, after_strike = [zeros; n], by_same_strike = [zeros; n]
    for index, others in @groups[..group + 1] {
      var later = zeros, above = [zeros; 2 * n]
      if index == group {
        for k in 0..lanes { later[k] = u32.max_value() <<% (half * lanes + k) }
      }

      for side in 0..2 * n {
        above[side] = @look_up(others, side, @groups[group].ranks[side][half])
      }

      // A strike doesn't reach the left margins of the arms on its left, or the right margins of
      // those on its right.
      var on_left = [later; n], on_right = zeros
      for arm in 1..n {
        for k in 0..lanes { on_left[arm][k] = on_left[arm - 1][k] | above[arm - 1][k] }
      }

      for back in 0..n {
        arm = n - 1 - back
        var tighter = zeros
        for k in 0..lanes { tighter[k] = on_left[arm][k] | on_right[k] }
        for step in 0..n + 1 {
          side = arm + step
          for k in 0..lanes {
            tighter[k] |= above[side][k] & others.above_demand[side][arm]
          }
        }

        for k in 0..lanes {
          after_strike[arm][k] |= ~tighter[k]
          by_same_strike[arm][k] |= ~tighter[k] & able[index][arm]
          on_right[k] |= above[n + arm][k]
        }
      }

      for k in 0..lanes {
        as_it_is[k] |= ~(on_left[n - 1][k] | above[n - 1][k] | on_right[k])
      }
    }

    shift = half * lanes
    covered.as_they_are |= lanes_where(k => as_it_is[k] != 0) <<% shift
    for arm in 0..n {
      covered.after_strike[arm] |= lanes_where(k => after_strike[arm][k] != 0) <<% shift
      covered.by_same_strike[arm] |= lanes_where(k => by_same_strike[arm][k] != 0) <<% shift
    }
  }

  covered
}

// Returns the plans of a group that are above each of these ranks.
inline fn Index.look_up<n>(self, group: Group<n>, side: Size, ranks: Vector) -> Vector {
  require side < 2 * n

  start = Int(@starts[side])
  var sets = zeros
  if @starts[side + 1] <= start + shuffled_sets {
    first_sets = group.above_level[start..start + shuffled_sets]
    var table = [PlanSet(0); shuffled_sets]
    for k in 0..shuffled_sets { table[k] = first_sets[k] }
    for k in 0..lanes { sets[k] = table[ranks[k] % shuffled_sets] }
  } else {
    sets = gather(group.above_level[start..], ranks)
  }

  sets
}

inline fn gather(table: [PlanSet], ranks: Vector) -> Vector {
  var sets = zeros
  for k in 0..lanes { sets[k] = table[ranks[k]] }
  sets
}

// Returns true if one of the plans in `among`, which has a set for each group, covers this plan
// once it has met an arm's demand. An arm of n makes no demand.
pub inline fn Index.any_covers<n>(self, among: [PlanSet], plan: Size, arm: Size) -> Bool {
  ranks = @groups[plan / group_size].ranks
  no_demand: PlanSet = if arm < n { 0 } else { u32.max_value() }
  for index, plans in among {
    if plans == 0 { continue }
    group = @groups[index]
    var tighter: PlanSet = 0
    for side in 0..2 * n {
      level = Int(@starts[side]) + ranks[side][plan / lanes % 2][plan % lanes]
      tighter |= group.above_level[level] & (group.above_demand[side][arm % n] | no_demand)
    }

    if plans & ~tighter != 0 { return true }
  }

  false
}
