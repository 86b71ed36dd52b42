// Runs the carriages and the hammers on one clock.
//
// A hammer isn't told its note. It's fired, and after its delay it hits whichever bar is under it.
// What it hits is then compared with the plan, so a slip in the planner can't pass for music.
import ./machine { Machine }
import ./motion { Motion }
import ./pitch { Pitch }
import ./plan { Entry }
import ./rail { Position }
import ./score { Part }

// The part only says how hard the hammer hits.
data Firing { tick: Int, arm: Size, part: Part }
pub data Hit { tick: Int, pitch: Pitch, part: Part }

// All that one rail is told: where to move, and when to fire.
pub type Track { pub readonly motion: Motion, firings: List<Firing> }

pub type Performance { pub readonly tracks: List<Track>, planned: List<Hit> }

pub fn Performance.new(marimba: Machine, entries: [Entry]) -> Performance {
  var tracks = List<Track>()
  for index, rail in marimba.rails {
    var firings = List<Firing>()
    for entry in entries {
      if entry.outcome is :struck(on, strike) and on == index {
        tick = strike.target.tick - rail.arms[strike.arm].delay
        firings.push(Firing { tick, arm: strike.arm, part: entry.note.part })
      }
    }

    firings.sort_by(firing => firing.tick)
    tracks.push(Track { motion: Motion(rail, plan.strikes_on(entries, index)), firings })
  }

  planned = entries
    .filter(entry => entry.outcome is :struck(_, _))
    .map(entry => Hit { tick: entry.note.tick, pitch: entry.note.pitch, part: entry.note.part })
  Performance { tracks, planned }
}

// Plays the piece through, and returns what the hammers hit, in order of time and then of pitch.
//
// The clock jumps to each tick on which anything happens. In between, no hammer is fired or lands
// and each carriage glides steadily, so one that's in the same place at both ends hasn't moved.
pub fn Performance.run(self) -> List<Hit> {
  var players = @tracks.map(track => Player(track))
  var hits = List<Hit>()
  hits.reserve(@planned.size)
  loop {
    var tick = never_again
    for player in players { tick = min(tick, player.wakes_at) }
    if tick == never_again { break }

    first = hits.size
    for index, edit player in players {
      if player.wakes_at == tick { player.step(@tracks[index], tick, edit hits) }
    }

    if hits.size > first + 1 { hits[first..].sort_by(hit => hit.pitch) }
  }

  if hits != @planned {
    panic("the hammers didn't play the plan after {hits.common_prefix(@planned).size} hits")
  }

  hits
}

const never_again = Int.max_value()

type Hammer = raised | falling(lands_at: Int, over: Position, part: Part)

// One rail as it plays. It counts the track's keys and firings that are past.
type Player {
  pose: List<Position>,
  hammers: List<Hammer>,
  keys_passed: Size = 0,
  fired: Size = 0,
  wakes_at: Int = never_again,
}

fn Player.new(track: Track) -> Player {
  arms = track.motion.rail.arms.size
  var player = Player { pose: List.filled(arms, 0), hammers: List.filled(arms, Hammer.raised) }
  player.wakes_at = player.next_event(track)
  player
}

fn Player.next_event(self, track: Track) -> Int {
  var tick = never_again
  if track.motion.keys.get(@keys_passed) is some(key) { tick = key }
  if track.firings.get(@fired) is some(firing) { tick = min(tick, firing.tick) }
  for hammer in @hammers {
    if hammer is :falling(lands_at, _, _) { tick = min(tick, lands_at) }
  }

  tick
}

fn Player.step(edit self, track: Track, tick: Int, edit hits: List<Hit>) {
  if track.motion.keys.get(@keys_passed) == i32(tick) {
    for arm, path in track.motion.paths { @pose[arm] = path[@keys_passed] }
    @keys_passed += 1
  } else {
    track.motion.place(i32(tick), edit @pose)
  }

  for arm in 0..@hammers.size { @let_fall(track, arm, tick, edit hits) }

  while track.firings.get(@fired) is some(firing) and firing.tick == tick {
    arm = firing.arm
    if @hammers[arm] is not :raised { panic("a hammer was fired again before it landed") }
    @hammers[arm] = :falling(tick + track.motion.rail.arms[arm].delay, @pose[arm], firing.part)
    @let_fall(track, arm, tick, edit hits)  // A hammer with no delay lands at once.
    @fired += 1
  }

  @wakes_at = @next_event(track)
}

fn Player.let_fall(edit self, track: Track, arm: Size, tick: Int, edit hits: List<Hit>) {
  :falling(lands_at, over, part) = @hammers[arm] else return
  if @pose[arm] != over { panic("a carriage moved while its hammer was falling") }
  if tick < lands_at { return }

  bar = track.motion.rail.bars.first_where(bar => bar.position == over)
    else panic("a hammer landed between the bars")
  hits.push(Hit { tick, pitch: bar.pitch, part })
  @hammers[arm] = :raised
}
