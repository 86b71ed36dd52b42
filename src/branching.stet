// Takes a beam back past one note.
//
// A *candidate* goes on from one of the beam's plans, its parent, by one *branch*: an arm strikes
// the note, or it's omitted. The next beam has the cheapest candidates, leaving out any that's
// covered by one before it, since that costs no more and leaves every arm as free.
//
// A branch adds the same cost to every parent, so its candidates are already in order, and the
// branches only have to be merged. It also makes the same demand of every parent, and rewinding a
// join gives the join of its rewound parts. So only parents and demands are rewound, and a
// candidate gets a row of its own only if it's kept.
part proofs/branching

import masks
import cpu/simd512
import ./assignment { Priority }
import ./covering { Covered, Index, PlanSet, group_size }
import ./mechanics { ArmSet, Mechanics, Strike, Target, each_arm, only }
import ./rail { Position, Rail, microns_per_mm }
import ./reach { Reach }
import ./row { Rewinder }
import ./rules
import ./score { Tick }

// A strike costs its distance from the arm's home in millimeters, so that among plans that omit as
// much, the one that leaves each arm its own part of the rail wins.
table omission_cost(priority: Priority) -> Int {
  :high => 1 << 40
  :low  => 1 << 24
}

// The partial plans, cheapest first. Costs are counted from the cheapest.
pub data Beam<n> { rows: List<[Reach; n]>, costs: List<Int> }

pub fn Beam.new<n>() -> Beam<n> { Beam { rows: [[reach.anywhere; n]], costs: [0] } }

pub spec fn Beam.is_packed<n>(self) -> Bool {
  every row in @rows {
    every arm in 0..n { reach.is_packed(row[arm]) }
  }
}

inline fn Beam.resize<n>(edit self, count: Size) {
  @rows.truncate(count)
  @rows.grow_to(count, [reach.anywhere; n])
  @costs.truncate(count)
  @costs.grow_to(count, 0)
}

// How a plan follows from one in the beam before. The branch is an arm, or n for an omission.
pub data Choice { parent: u16, branch: u8 }

// Each strike that one row keeps in mind `now`, another keeps in mind as of an earlier tick.
pub spec fn remembers(rail: Rail, parent: [Reach], now: Int, child: [Reach], earlier: Int) -> Bool {
  every strike: Strike {
    if reach.is_kept_in_mind(rail, parent, strike, now) {
      reach.is_kept_in_mind(rail, child, strike, earlier)
    }
  }
}

// Plan `child` goes on from `parent` by this branch, and is as of some ticks before the note. It
// keeps in mind all that its parent did, and any new strike is one that its parent allows.
pub spec fn follows<n>(
  rail: Rail,
  target: Target,
  ticks_back: Int,
  parent: [Reach; n],
  branch: u8,
  child: [Reach; n],
) -> Bool {
  strike = Strike { target, arm: branch }
  remembers(rail, parent, target.tick, child, target.tick - ticks_back)
    and if branch < n {
      reach.is_kept_in_mind(rail, child, strike, target.tick - ticks_back)
        and reach.is_within(rail, parent[branch], strike)
    }
}

// Candidates are merged by a key, which has their cost above their branch.
const branch_bits = 7
const no_key = Int.max_value()

// No branch makes up for this much, so a key needn't show a larger gap between two parents. That
// keeps the keys of the widest beam within a word.
const widest_gap = 2 * omission_cost(:high)

data Candidate { key: Int, choice: Choice }

// The space that the work needs, which is kept from note to note.
pub type Brancher<n> {
  pub readonly mechanics: read Mechanics,
  rewinder: Rewinder<n>,
  index: Index<n>,

  // The arms that can get to the note's bar.
  in_range: ArmSet = 0,

  // For each branch, its cost, and what it asks of the arms as of the next note's tick.
  costs: [Int; n + 1],
  demands: List<[Reach; n]>,

  // For each group of parents, those that can make each arm's strike, and those that are covered.
  able: List<[PlanSet; n]> = [],
  covered: List<Covered<n>> = [],
  parent_keys: List<Int>,

  // Each branch has a run of candidates, which begins at its start and ends with `no_key`.
  candidates: List<Candidate> = [],
  starts: [Size; n + 1],

  // The candidates that are kept, and their parents as a set for each branch and group.
  kept: List<Choice>,
  kept_parents: List<PlanSet> = [],
  next_beam: Beam<n>,
}
  claim identical(@rewinder.rail, @mechanics.rail)

pub fn Brancher.new<n>(mechanics: Mechanics, width: Size) -> Brancher<n> {
  claim identical(result.mechanics.rail, mechanics.rail)

  Brancher {
    mechanics,
    rewinder: Rewinder<n>.new(mechanics),
    index: Index<n>.new(),
    costs: [0; n + 1],
    demands: List.filled(n + 1, [reach.anywhere; n]),
    parent_keys: List.filled(width, 0),
    starts: [Size(0); n + 1],
    kept: List.filled(width, Choice { parent: 0, branch: 0 }),
    next_beam: Beam<n>.new(),
  }
}

// Adds a note to a beam's plans, and rewinds them to the note before. Each plan that results adds
// its choice to `history`.
pub fn Brancher.advance<n>(
  edit self,
  edit beam: Beam<n>,
  target: Target,
  priority: Priority,
  ticks_back: Tick,
  edit history: List<Choice>,
) {
  proved require beam.is_packed()
  claim beam.is_packed() and beam.rows.size > 0
  claim identical(@mechanics.rail, old @mechanics.rail)
  claim history.size == old history.size + beam.rows.size and (old history).is_prefix_of(history)
  claim every plan, child in beam.rows {
    choice = history[old history.size + plan]
    choice.parent < old beam.rows.size
      and follows(
        @mechanics.rail,
        target,
        ticks_back,
        (old beam.rows)[choice.parent],
        choice.branch,
        child,
      )
  }

  spec rail = @mechanics.rail
  spec parents = beam.rows
  over_bar = @set_branches(target, priority, ticks_back)
  @find_able(beam.rows, over_bar)

  // Plans grow alike as their strikes recede, so they're compared after rewinding.
  if ticks_back > 0 { @rewinder.rewind_all(edit beam.rows, ticks_back) }
  prove every plan in 0..parents.size {
    remembers(rail, parents[plan], target.tick, beam.rows[plan], target.tick - ticks_back)
  } by {
    if ticks_back > 0 {
      rewinding_remembers(rail, parents[plan], beam.rows[plan], target.tick, ticks_back)
    }
  }

  @index.build(edit beam.rows, @demands[..n])
  @covered.clear()
  for group in 0..@able.size { @covered.push(@index.covered(group, @able)) }

  @list_candidates(beam.costs)
  count = @keep_cheapest(beam.rows)
  history.extend(@kept[..count])
  @fill_next_beam(beam, count)
  prove every plan in 0..count {
    follows(
      rail,
      target,
      ticks_back,
      parents[@kept[plan].parent],
      @kept[plan].branch,
      @next_beam.rows[plan],
    )
  } by {
    choice = @kept[plan]
    join_remembers(
      rail,
      beam.rows[choice.parent],
      @demands[choice.branch],
      @next_beam.rows[plan],
      target.tick - ticks_back,
    )
  }

  swap(edit beam, edit @next_beam)
}

// Returns the reach that would keep each arm over the bar.
simd fn Brancher.set_branches<n>(
  edit self,
  target: Target,
  priority: Priority,
  ticks_back: Tick,
) -> [Reach; n] {
  claim every arm in 0..n {
    if has_bit(@in_range, arm) {
      arm < @demands.size
        and is_branch(@mechanics.rail, target, ticks_back, arm, result[arm], @demands[arm])
    }
  }

  simd512.enable()
  position = Position(target.position)
  @in_range = @mechanics.arms_over(position)
  @costs[n] = omission_cost(priority)
  var over_bar = [reach.anywhere; n]
  for arm in 0..n {
    invariant every done in 0..arm {
      if has_bit(@in_range, done) {
        done < @demands.size
          and is_branch(@mechanics.rail, target, ticks_back, done, over_bar[done], @demands[done])
      }
    }

    if @in_range & only(arm) == 0 { continue }
    prove has_bit(@in_range, arm)
    carriage = @mechanics.carriages[arm]
    slide = position - carriage.offset
    if slide % microns_per_mm != 0 { panic("a bar or a width isn't in whole millimeters") }
    over_bar[arm] = reach.pack(slide, @mechanics.slack - slide, 0)

    striking = reach.pack(slide, @mechanics.slack - slide, carriage.delay)
    var alone = [reach.anywhere; n]
    for other in 0..n {
      alone[other] = if other == arm { striking } else { reach.anywhere }
    }

    @demands[arm] = @rewinder.rewound(alone, ticks_back)
    proof demand_is_kept_in_mind(
      @mechanics.rail,
      alone,
      @demands[arm],
      Strike { target, arm },
      ticks_back,
    )
    @costs[arm] = (position - @mechanics.home(arm)).abs() / microns_per_mm
  }

  over_bar
}

simd fn Brancher.find_able<n>(edit self, rows: [[Reach; n]], over_bar: [Reach; n]) {
  claim every plan in 0..rows.size {
    every arm in 0..n {
      if is_able(@able, plan, arm) { reach.is_as_free(rows[plan][arm], over_bar[arm]) }
    }
  }

  simd512.enable()
  @able.clear()
  var arms_by_plan = [ArmSet(0); group_size]
  for index in 0..rows.size.ceil_div(group_size) {
    group = rows.chunk_up_to(index, group_size)
    for plan, arms in group { arms_by_plan[plan] = row.arms_as_free(arms, over_bar) }

    var plans_by_arm = [PlanSet(0); n]
    for arm in 0..n {
      plans_by_arm[arm] = masks.bitmask_x32(plan => arms_by_plan[plan] & only(arm) != 0)
    }

    @able.push(plans_by_arm)
  }
}

// Lists the candidates that no earlier one of their own branch covers.
simd fn Brancher.list_candidates<n>(edit self, costs: [Int]) {
  claim every candidate in @candidates { is_open(@in_range, @able, candidate.choice) }

  edit keys = @parent_keys[..costs.size]
  var key = 0, last_cost = 0
  for parent, cost in costs {
    key += min(cost - last_cost, widest_gap) * (1 << branch_bits)
    (keys[parent], last_cost) = (key, cost)
  }

  @candidates.clear()
  for branch in 0..@demands.size {
    invariant every candidate in @candidates { is_open(@in_range, @able, candidate.choice) }

    if branch < n and @in_range & only(branch) == 0 { continue }
    @starts[branch] = @candidates.size
    branch_key = (@costs[branch] << branch_bits) + branch
    for group, covered in @covered {
      first = group * group_size
      var parents = u32.max_value() >> max(first + group_size - keys.size, 0)
      parents &= if branch < n {
        @able[group][branch] & ~covered.by_same_strike[branch]
      } else {
        ~covered.as_they_are
      }

      while parents != 0 {
        invariant branch >= n or parents & ~@able[group][branch] == 0

        parent = first + parents.trailing_zeros()
        parents &= parents - 1
        choice = Choice { parent: u16(parent), branch: u8(branch) }
        @candidates.push(Candidate { key: keys[parent] + branch_key, choice })
      }
    }

    // Even the end of a run is a choice that's open, so the merge can't pick one that isn't.
    @candidates.push(Candidate { key: no_key, choice: Choice { parent: 0, branch: u8(n) } })
  }
}

// Merges the branches into `kept` until that's full, leaving out each candidate that's covered by
// one from another branch. Returns how many it kept.
simd fn Brancher.keep_cheapest<n>(edit self, rows: [[Reach; n]]) -> Size {
  proved require every candidate in @candidates { is_open(@in_range, @able, candidate.choice) }
  claim result <= @kept.size and every plan in 0..result { is_open(@in_range, @able, @kept[plan]) }

  simd512.enable()
  (candidates, demands, covered) = (@candidates[..], @demands[..n + 1], @covered[..])
  groups = covered.size
  @kept_parents.clear()
  @kept_parents.grow_to((n + 1) * groups, 0)
  edit kept_parents = @kept_parents[..]
  edit kept = @kept[..]

  var next = copy @starts, own_demands = [reach.anywhere; n], other_arms = [@in_range; n + 1]
  var heads = with_key([no_key; 2 * n], candidates[next[n]].key)
  each_arm(@in_range, arm => {
    heads = with_key(heads, candidates[next[arm]].key)
    own_demands[arm] = demands[arm][arm]
    other_arms[arm] &= ~only(arm)
  })

  var count: Size = 0
  while count < kept.size {
    // Whichever candidates the merge and the covering pick, each is open to its parent.
    invariant every plan in 0..count { is_open(@in_range, @able, kept[plan]) }

    branch = heads[0] & ((1 << branch_bits) - 1)
    if branch > n { break }  // Only `no_key` is left.
    at = next[branch]
    next[branch] = at + 1
    heads = replacing_first(heads, candidates[at + 1].key)
    parent = Size(candidates[at].choice.parent)
    (group, bit) = (parent / group_size, u32(1) << (parent % group_size))

    is_covered_by_omission = branch < n
      and covered[group].after_strike[branch] & bit != 0
      and @index.any_covers(kept_parents[n * groups..], parent, branch)
    if is_covered_by_omission { continue }

    // Another arm's candidate can only cover this one if that arm's demand does, which is rare.
    var rivals =
      row.arms_as_free_as_join(own_demands, rows[parent], demands[branch]) & other_arms[branch]
    while rivals != 0 {
      rival = rivals.trailing_zeros()
      is_covered = row.covers_join(demands[rival], rows[parent], demands[branch])
        and @index.any_covers(kept_parents[rival * groups..(rival + 1) * groups], parent, branch)
      if is_covered { break }
      rivals &= rivals - 1
    }

    if rivals != 0 { continue }
    kept_parents[branch * groups + group] |= bit
    kept[count] = candidates[at].choice
    count += 1
  }

  count
}

simd fn Brancher.fill_next_beam<n>(edit self, beam: Beam<n>, count: Size) {
  claim 0 < count <= @kept.size and @next_beam.rows.size == count
  claim every plan in 0..count {
    is_join(beam.rows, @demands, @kept[plan], @next_beam.rows[plan])
  }

  simd512.enable()
  (kept, demands, branch_costs) = (@kept[..count], @demands[..n + 1], @costs)
  (parent_rows, parent_costs) = (beam.rows[..], beam.costs[..beam.rows.size])
  least = parent_costs[kept[0].parent] + branch_costs[kept[0].branch]

  @next_beam.resize(count)
  edit rows = @next_beam.rows[..count]
  edit costs = @next_beam.costs[..count]
  for plan, choice in kept {
    rows[plan] = row.join(parent_rows[choice.parent], demands[choice.branch])
    costs[plan] = parent_costs[choice.parent] + branch_costs[choice.branch] - least
  }
}

// Inserts a key among sorted ones, and drops the last.
inline fn with_key<size>(keys: [Int; size], key: Int) -> [Int; size] {
  var lower = [0; size], sorted = [0; size]
  for k in 0..size { lower[k] = keys[(k + size - 1) % size] }
  for k in 0..size {
    sorted[k] = min(max(if k == 0 { 0 } else { lower[k] }, key), keys[k])
  }

  sorted
}

// Inserts a key among sorted ones, and drops the first. The last has to be `no_key`.
inline fn replacing_first<size>(keys: [Int; size], key: Int) -> [Int; size] {
  var higher = [0; size], sorted = [0; size]
  for k in 0..size { higher[k] = keys[min(k + 1, size - 1)] }
  for k in 0..size { sorted[k] = min(max(keys[k], key), higher[k]) }
  sorted
}
