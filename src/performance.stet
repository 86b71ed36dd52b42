// Runs the carriages and the hammers on one clock.
//
// A hammer isn't told its note. It's fired, and after its delay it hits whichever bar is under it.
// What it hits is then compared with the plan, so a slip in the planner can't pass for music.
import ./machine { Machine }
import ./motion { Motion }
import ./pitch { Pitch }
import ./plan { Entry }
import ./rail { Position }
import ./score { Part }

// The part only says how hard the hammer hits.
data Firing { tick: Int, arm: Size, part: Part }
pub data Hit { tick: Int, pitch: Pitch, part: Part }

// All that one rail is told: where to move, and when to fire.
pub type Track { pub readonly motion: Motion, firings: List<Firing> }

pub type Performance { pub readonly tracks: List<Track>, planned: List<Hit> }

pub fn Performance.new(marimba: Machine, entries: [Entry]) -> Performance {
  var tracks = List<Track>()
  for index, rail in marimba.rails {
    var firings = List<Firing>()
    for entry in entries {
      if entry.outcome is :struck(on, strike) and on == index {
        tick = strike.target.tick - rail.arms[strike.arm].delay
        firings.push(Firing { tick, arm: strike.arm, part: entry.note.part })
      }
    }

    firings.sort_by(firing => firing.tick)
    tracks.push(Track { motion: Motion(rail, plan.strikes_on(entries, index)), firings })
  }

  planned = entries
    .filter(entry => entry.outcome is :struck(_, _))
    .map(entry => Hit { tick: entry.note.tick, pitch: entry.note.pitch, part: entry.note.part })
  Performance { tracks, planned }
}

// Calls `listen` with the hits on each tick from 0 up to `end`, in order of pitch. The clock starts
// sooner if a hammer has to be fired before the piece begins.
pub fn Performance.run<E>(self, end: Int, listen: fn([Hit]) fails E) {
  start = @tracks.filter_map(track => track.firings.first()?.tick).min() else 0
  var players = @tracks.map(track => Player(track.motion.rail.arms.size))
  var hits = List<Hit>(), heard = 0
  for tick in min(start, 0)..end {
    hits.clear()
    for index, edit player in players { player.step(@tracks[index], tick, edit hits) }
    if hits.size > 1 { hits.sort_by(hit => hit.pitch) }

    first = heard
    while heard < @planned.size and @planned[heard].tick == tick { heard += 1 }
    if hits != @planned[first..heard] { panic("the hammers didn't play the plan at tick {tick}") }
    if tick >= 0 { listen(hits) }
  }
}

type Hammer = raised | falling(lands_at: Int, over: Position, part: Part)

// One rail as it plays. `fired` counts the track's firings that are past.
type Player { pose: List<Position>, hammers: List<Hammer>, fired: Size = 0 }

fn Player.new(arm_count: Size) -> Player {
  Player { pose: List.filled(arm_count, 0), hammers: List.filled(arm_count, Hammer.raised) }
}

fn Player.step(edit self, track: Track, tick: Int, edit hits: List<Hit>) {
  track.motion.place(i32(tick), edit @pose)
  for arm in 0..@hammers.size { @let_fall(track, arm, tick, edit hits) }

  while track.firings.get(@fired) is some(firing) and firing.tick == tick {
    arm = firing.arm
    if @hammers[arm] is not :raised { panic("a hammer was fired again before it landed") }
    @hammers[arm] = :falling(tick + track.motion.rail.arms[arm].delay, @pose[arm], firing.part)
    @let_fall(track, arm, tick, edit hits)  // A hammer with no delay lands at once.
    @fired += 1
  }
}

fn Player.let_fall(edit self, track: Track, arm: Size, tick: Int, edit hits: List<Hit>) {
  :falling(lands_at, over, part) = @hammers[arm] else return
  if @pose[arm] != over { panic("a carriage moved while its hammer was falling") }
  if tick < lands_at { return }

  bar = track.motion.rail.bars.first_where(bar => bar.position == over)
    else panic("a hammer landed between the bars")
  hits.push(Hit { tick, pitch: bar.pitch, part })
  @hammers[arm] = :raised
}
