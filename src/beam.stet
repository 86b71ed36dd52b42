// Gives notes to the arms of one rail, by a beam search from the last note to the first.
//
// A beam soon forgets where it began. So stretches of a long piece are searched at once, each from
// a guess at the beam that will reach it. A part whose guess turns out wrong is searched again, so
// the result is always that of one search from end to end.
part proofs/beam

import parallel
import ./assignment { Assignment, Request }
import ./branching { Beam, Brancher, Choice }
import ./mechanics { Mechanics, Strike }
import ./rail { Rail }
import ./reach { Reach, is_kept_in_mind }
import ./rules
import ./trail { Route, Trail, route_in }

// How many partial plans are kept after each note.
pub type Width = Int where 1 <= it <= 4096

// How a search is divided up, in notes. It only affects the time and memory that the search takes.
pub data Split {
  stretch: Size = 500,  // The least that's worth a thread.
  warm_up: Size = 48,   // Searched before a stretch, to make its guess.
  retry: Size = 48,     // Searched again after a wrong guess, which by then has usually come right.
  trail: Size = 256,    // Searched before the choices that led nowhere are dropped.
}

// Enough to keep several cores busy. Each one holds on to three beams.
const most_stretches = 16

// The requests have to be in order of time. If the beam never fills, no plan omits fewer notes of
// high priority than the result, or as few of those and fewer of low.
pub fn search(
  mechanics: Mechanics,
  requests: [Request],
  width: Width,
  split: Split = Split {},
) -> Assignment {
  claim assignment.is_plan(mechanics.rail, requests, result)

  job = Job { mechanics, requests, width, split }
  match mechanics.arm_count() {
    0..=4 => job.run<4>()
    5..=8 => job.run<8>()
    9..=16 => job.run<16>()
    else => job.run<64>()
  }
}

type Job { mechanics: read Mechanics, requests: [Request], width: Width, split: Split }

// A search of the notes from `first` up to `end`, and the beam that it ended with.
data Leg<n> { first: Size, end: Size, trails: List<Trail>, beam: Beam<n> }

// Legs that follow each other, beginning with a guess.
data Stretch<n> { guess: Beam<n>, legs: List<Leg<n>> }

// Searches with rows of n arms.
fn Job.run<n>(self) -> Assignment {
  spec rail = @mechanics.rail
  claim assignment.is_plan(rail, @requests, result)

  notes = @requests.size
  count = (notes / @split.stretch).clamp(1, most_stretches)
  stretches = parallel.filled_by(count, index => {
    @search_stretch<n>(cut(notes, count, index + 1), cut(notes, count, index))
  })

  var whole = Leg { first: notes, end: notes, trails: [], beam: Beam<n>.new() }
  spec start = whole.beam.rows
  spec all = stretches
  prove every index, stretch in all {
    is_stretch(rail, @requests, cut(notes, count, index + 1), cut(notes, count, index), stretch)
  }

  proof no_notes_lead(rail, @requests, notes, start)
  for index, stretch in take stretches {
    invariant is_leg(rail, @requests, start, whole)
      and whole.end == notes
      and whole.first == cut(notes, count, index)

    @add_stretch(edit whole, proof_only(start), stretch, proof_only(cut(notes, count, index + 1)))
  }

  spec route = route_through(whole.trails, 0)
  prove goes(rail, @requests, 0, notes, start, route, whole.beam.rows[0])
  var branches = List<u8>(), plan: Size = 0
  branches.reserve(notes)
  for at, trail in reverse whole.trails {
    invariant route_through(whole.trails[..at], plan).origin >= 0
    invariant branches + route_through(whole.trails[..at], plan).branches == route.branches

    prove whole.trails[..at + 1][..at] == whole.trails[..at]
    plan = trail.follow(plan, edit branches)
  }

  arms = branches.map(branch => if branch < n { some(branch) } else { none })
  proof branches_make_a_plan(
    rail,
    @requests,
    start[route.origin],
    branches,
    whole.beam.rows[0],
    arms,
  )
  arms
}

// Returns the first note of those that `index` stretches cover, working back from the end.
fn cut(notes: Size, count: Size, index: Int) -> Int { notes * (count - index) / count }

// Takes the search of the whole piece back through one more stretch.
fn Job.add_stretch<n>(
  self,
  edit whole: Leg<n>,
  start: ProofOnly<List<[Reach; n]>>,
  take stretch: Stretch<n>,
  first: ProofOnly<Int>,
) {
  spec rail = @mechanics.rail
  proved require is_leg(rail, @requests, start, whole),
    is_stretch(rail, @requests, first, whole.first, stretch)
  claim is_leg(rail, @requests, start, whole)
    and whole.first == first
    and whole.end == old whole.end

  spec legs = stretch.legs
  var is_on_course = stretch.guess == whole.beam
  for at, guessed in take stretch.legs {
    invariant whole.first == if at < 2 { legs[at].end } else { legs[1].first }
    invariant if is_on_course and at < 2 { is_leg(rail, @requests, whole.beam.rows, legs[at]) }

    var leg = take guessed
    if not is_on_course {
      var brancher = Brancher<n>.new(@mechanics, @width)
      real = @search_leg(edit brancher, whole.beam, leg.first, leg.end)
      is_on_course = real.beam == leg.beam
      leg = real
    }

    proof connects_on(
      rail, @requests, leg.first, whole.first, whole.end, start, whole.trails, whole.beam.rows,
      leg.trails, leg.beam.rows,
    )
    whole.trails.append(take leg.trails)
    whole.beam = take leg.beam
    whole.first = leg.first
  }
}

fn Job.search_stretch<n>(self, first: Size, end: Size) -> Stretch<n> {
  claim is_stretch(@mechanics.rail, @requests, first, end, result)

  var brancher = Brancher<n>.new(@mechanics, @width)
  warm_up_end = min(end + @split.warm_up, @requests.size)
  guess = @search_leg(edit brancher, Beam<n>.new(), end, warm_up_end).beam
  middle = max(end - @split.retry, first)
  opening = @search_leg(edit brancher, guess, middle, end)
  rest = @search_leg(edit brancher, opening.beam, first, middle)
  Stretch { guess, legs: [opening, rest] }
}

fn Job.search_leg<n>(
  self,
  edit brancher: Brancher<n>,
  take beam: Beam<n>,
  first: Size,
  end: Size,
) -> Leg<n> {
  spec rail = @mechanics.rail
  require first <= end <= @requests.size
  proved require beam.is_packed(), beam.rows.size > 0, identical(brancher.mechanics.rail, rail)
  claim is_leg(rail, @requests, old beam.rows, result)
    and result.first == first
    and result.end == end
  claim identical(brancher.mechanics.rail, rail)

  var history = List<Choice>(), starts = List<Size>(), trails = List<Trail>()

  spec from = beam.rows
  spec var via = beam.rows
  for index in reverse first..end {
    invariant if index == first { starts.is_empty() }

    // Each plan goes back to `via` through the history, and from there to the start by the trails.
    invariant is_history(
      rail,
      @requests,
      index,
      index + starts.size,
      via,
      history,
      starts,
      beam.rows,
    ) and connects(rail, @requests, index + starts.size, end, from, trails, via)

    Request { target, priority, .. } = @requests[index]
    ticks_back = if index > 0 { target.tick - @requests[index - 1].target.tick } else { 0 }
    spec (shorter, fewer, parents) = (history, starts, beam.rows)
    starts.push(history.size)
    brancher.advance(edit beam, target, priority, ticks_back, edit history)
    proof history_goes_on(
      rail,
      @requests,
      index,
      index + starts.size,
      via,
      shorter,
      fewer,
      parents,
      history,
      starts,
      beam.rows,
    )
    if starts.size == @split.trail or index == first {
      added = Trail(history, starts, @width)

      proof connects_on(
        rail,
        @requests,
        index,
        index + starts.size,
        end,
        from,
        trails,
        via,
        [added],
        beam.rows,
      )
      trails.push(added)
      history.clear()
      starts.clear()
      spec via = beam.rows
    }
  }

  Leg { first, end, trails, beam }
}
