// Runs the carriages and the hammers on one clock.
//
// A hammer isn't told its note. It's fired, and after its delay it hits whichever bar is under it.
// What it hits is then compared with the plan, so a slip in the planner can't pass for music.
import parallel
import ./entry { Entry, can_be_played, is_in_score_order, never_clash }
import ./machine { Machine }
import ./mechanics { Strike, Target }
import ./motion { Motion }
import ./rail { Position, Rail }
import ./rules
import ./score { Hit, Part }

// The part only says how hard the hammer hits.
data Firing { tick: i32, arm: u8, part: Part }

// All that one rail is told: where to move, and when to fire.
pub type Track { pub readonly motion: Motion, firings: List<Firing> }

pub type Performance { pub readonly tracks: List<Track> }

// The hammers are fired once for each note that's struck on this rail, just its arm's delay before
// its tick, and at no other time. Each arm stands over its note's bar from then until that tick.
spec fn Track.plays(self, index: Int, entries: [Entry]) -> Bool {
  rail = @motion.rail
  is_permutation(@firings, entries.flat_map(entry => firings_for(rail, index, entry)))
    and every entry in entries {
      if entry.strike_on(rail, index) is some(strike) { @motion.stands_for(strike) }
    }
}

spec fn firings_for(rail: Rail, index: Int, entry: Entry) -> [Firing] {
  :struck(on, arm, _) = entry.outcome else return []
  if on != index { return [] }
  [Firing { tick: i32(entry.note.tick - rules.delay(rail, arm)), arm, part: entry.note.part }]
}

pub spec fn Performance.plays(self, marimba: Machine, entries: [Entry]) -> Bool {
  @tracks.size == marimba.rails.size and every index, track in @tracks {
    identical(track.motion.rail, marimba.rails[index]) and track.plays(index, entries)
  }
}

pub fn Performance.new(marimba: Machine, entries: [Entry]) -> Performance {
  proved require can_be_played(marimba, entries)
  claim result.plays(marimba, entries)

  rails = marimba.rails
  Performance {
    tracks: parallel.filled_by(rails.size, index => Track(rails[index], index, entries)),
  }
}

fn Track.new(rail: Rail, index: Size, entries: [Entry]) -> Track {
  proved require never_clash(rail, index, entries)
  proved require every entry in entries {
    if entry.strike_on(rail, index) is some(strike) { rules.is_in_range(rail, strike) }
  }

  claim identical(result.motion.rail, rail) and result.plays(index, entries)

  positions = rail.positions_by_pitch()
  count = entries.count(entry => entry.outcome is :struck(on, _, _) and on == index)
  var strikes = List<Strike>(), firings = List<Firing>()
  strikes.reserve(count)
  firings.reserve(count)
  for at, entry in entries {
    invariant firings == entries[..at].flat_map(done => firings_for(rail, index, done))
    invariant every strike in strikes {
      any done in 0..at { entries[done].strike_on(rail, index) == strike }
    }

    invariant every done in 0..at {
      if entries[done].strike_on(rail, index) is some(strike) { strikes.has(strike) }
    }

    if entry.outcome is :struck(on, arm, _) and on == index {
      note = entry.hit()
      position = positions[note.pitch] else panic("a note lost its bar")
      strikes.push(Strike { target: Target(note.tick, position), arm })
      firings.push(Firing { tick: i32(note.tick - rail.arms[arm].delay), arm, part: note.part })
    }
  }

  firings.sort_by(firing => firing.tick)
  Track { motion: Motion(rail, strikes), firings }
}

// A hit for each note that the plan calls struck, with its tick, its part and the pitch that's
// struck.
spec fn struck_hits(entries: [Entry]) -> List<Hit> {
  entries.filter(entry => entry.outcome is :struck(_, _, _)).map(entry => entry.hit())
}

// The hits are just those, in order of time and then of pitch.
pub spec fn are_hits_for(hits: [Hit], entries: [Entry]) -> Bool {
  is_permutation(hits, struck_hits(entries)) and score.are_in_order(hits)
}

pub fn planned_hits(entries: [Entry]) -> List<Hit> {
  proved require is_in_score_order(entries)
  claim are_hits_for(result, entries)

  var hits = List<Hit>()
  hits.reserve(entries.size)
  for at, entry in entries {
    invariant hits == struck_hits(entries[..at])

    if entry.is_struck() { hits.push(entry.hit()) }
  }

  // A moved note may have passed others on its tick.
  if entries.any(entry => entry.fate() is :moved) { hits.sort_by(hit => (hit.tick, hit.pitch)) }
  hits
}

// Stops the program unless the hammers hit just the notes that are planned, each on its tick.
pub fn Performance.check(self, entries: [Entry]) {
  proved require is_in_score_order(entries)

  planned = planned_hits(entries)
  var passed = 0
  @run(hit => {
    if planned.get(passed) != hit { panic("the hammers didn't play the plan at tick {hit.tick}") }
    passed += 1
  })

  if passed < planned.size { panic("the hammers stopped too soon") }
}

// Plays the piece through, and calls `listen` with each hit, in order of time and then of pitch.
//
// The clock jumps to each tick on which anything happens. In between, no hammer is fired or lands
// and each carriage glides steadily, so one that's in the same place at both ends hasn't moved.
fn Performance.run(self, listen: fn(Hit)) {
  var players = @tracks.map(track => Player(track)), hits = List<Hit>()
  loop {
    var tick = never_again
    for player in players { tick = min(tick, player.wakes_at) }
    if tick == never_again { return }

    hits.clear()
    for index, edit player in players {
      if player.wakes_at == tick { player.step(@tracks[index], tick, edit hits) }
    }

    if hits.size > 1 { hits.sort_by(hit => hit.pitch) }
    for hit in hits { listen(hit) }
  }
}

const never_again = Int.max_value()

type Hammer = raised | falling(lands_at: Int, over: Position, part: Part)

// One rail as it plays. It counts the track's keys and firings that are past.
type Player {
  pose: List<Position>,
  hammers: List<Hammer>,
  keys_passed: Size = 0,
  fired: Size = 0,
  wakes_at: Int = never_again,
}

fn Player.new(track: Track) -> Player {
  arms = track.motion.rail.arms.size
  var player = Player { pose: List.filled(arms, 0), hammers: List.filled(arms, Hammer.raised) }
  player.wakes_at = player.next_event(track)
  player
}

fn Player.next_event(self, track: Track) -> Int {
  var tick = never_again
  if track.motion.keys.get(@keys_passed) is some(key) { tick = key }
  if track.firings.get(@fired) is some(firing) { tick = min(tick, firing.tick) }
  for hammer in @hammers {
    if hammer is :falling(lands_at, _, _) { tick = min(tick, lands_at) }
  }

  tick
}

fn Player.step(edit self, track: Track, tick: Int, edit hits: List<Hit>) {
  if track.motion.keys.get(@keys_passed) == i32(tick) {
    for arm, path in track.motion.paths { @pose[arm] = path[@keys_passed] }
    @keys_passed += 1
  } else {
    track.motion.place(i32(tick), edit @pose)
  }

  for arm in 0..@hammers.size { @let_fall(track, arm, tick, edit hits) }

  while track.firings.get(@fired) is some(firing) and firing.tick == tick {
    arm = firing.arm
    if @hammers[arm] is not :raised { panic("a hammer was fired again before it landed") }
    @hammers[arm] = :falling(tick + track.motion.rail.arms[arm].delay, @pose[arm], firing.part)
    @let_fall(track, arm, tick, edit hits)  // A hammer with no delay lands at once.
    @fired += 1
  }

  @wakes_at = @next_event(track)
}

fn Player.let_fall(edit self, track: Track, arm: Size, tick: Int, edit hits: List<Hit>) {
  :falling(lands_at, over, part) = @hammers[arm] else return
  if @pose[arm] != over { panic("a carriage moved while its hammer was falling") }
  if tick < lands_at { return }

  bar = track.motion.rail.bars.first_where(bar => bar.position == over)
    else panic("a hammer landed between the bars")
  hits.push(Hit { tick: i32(tick), pitch: u8(bar.pitch), part })
  @hammers[arm] = :raised
}
