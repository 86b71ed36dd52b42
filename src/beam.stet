// Gives notes to the arms of one rail, by a beam search from the last note to the first.
//
// A beam soon forgets where it began. So stretches of a long piece are searched at once, each from
// a guess at the beam that will reach it. A part whose guess turns out wrong is searched again, so
// the result is always that of one search from end to end.
import parallel
import ./branching { Beam, Brancher, Choice }
import ./mechanics { Mechanics, Target }
import ./score { Part }
import ./trail { Trail }

pub data Request { target: Target, part: Part }

// For each request, the arm that strikes it, or none if it's omitted.
pub type Assignment = List<u8?>

// How many partial plans are kept after each note.
pub type Width = Int where 1 <= it <= 4096

// How a search is divided up, in notes. It only affects the time and memory that the search takes.
pub data Split {
  stretch: Size = 500,  // The least that's worth a thread.
  warm_up: Size = 48,   // Searched before a stretch, to make its guess.
  retry: Size = 48,     // Searched again after a wrong guess, which by then has usually come right.
  trail: Size = 256,    // Searched before the choices that led nowhere are dropped.
}

// Enough to keep several cores busy. Each one holds on to three beams.
const most_stretches = 16

// The requests have to be in order of time. If the beam never fills, no plan omits fewer melody
// notes than the result, or as few of those and fewer accompanying ones.
pub fn search(
  mechanics: Mechanics,
  requests: [Request],
  width: Width,
  split: Split = Split {},
) -> Assignment {
  job = Job { mechanics, requests, width, split }
  match mechanics.arm_count() {
    0..=4 => job.run<4>()
    5..=8 => job.run<8>()
    9..=16 => job.run<16>()
    else => job.run<64>()
  }
}

type Job { mechanics: read Mechanics, requests: [Request], width: Width, split: Split }

// A search of the notes from `first` up to `end`, and the beam that it ended with.
data Leg<n> { first: Size, end: Size, trails: List<Trail>, beam: Beam<n> }

// Legs that follow each other, beginning with a guess.
data Stretch<n> { guess: Beam<n>, legs: List<Leg<n>> }

// Searches with rows of n arms.
fn Job.run<n>(self) -> Assignment {
  notes = @requests.size
  count = (notes / @split.stretch).clamp(1, most_stretches)
  stretches = parallel.filled_by(count, index => {
    @search_stretch<n>(notes * (count - index - 1) / count, notes * (count - index) / count)
  })

  var beam = Beam<n>.new(), trails = List<Trail>()
  for stretch in take stretches {
    var is_on_course = stretch.guess == beam
    for guessed in take stretch.legs {
      var leg = take guessed
      if not is_on_course {
        var brancher = Brancher<n>.new(@mechanics, @width)
        real = @search_leg(edit brancher, beam, leg.first, leg.end)
        is_on_course = real.beam == leg.beam
        leg = real
      }

      trails.append(take leg.trails)
      beam = take leg.beam
    }
  }

  var branches = List<u8>(), plan: Size = 0
  branches.reserve(notes)
  for trail in reverse trails { plan = trail.follow(plan, edit branches) }
  branches.map(branch => if branch < n { some(branch) } else { none })
}

fn Job.search_stretch<n>(self, first: Size, end: Size) -> Stretch<n> {
  var brancher = Brancher<n>.new(@mechanics, @width)
  warm_up_end = min(end + @split.warm_up, @requests.size)
  guess = @search_leg(edit brancher, Beam<n>.new(), end, warm_up_end).beam
  middle = max(end - @split.retry, first)
  opening = @search_leg(edit brancher, guess, middle, end)
  rest = @search_leg(edit brancher, opening.beam, first, middle)
  Stretch { guess, legs: [opening, rest] }
}

fn Job.search_leg<n>(
  self,
  edit brancher: Brancher<n>,
  take beam: Beam<n>,
  first: Size,
  end: Size,
) -> Leg<n> {
  var history = List<Choice>(), starts = List<Size>(), trails = List<Trail>()
  for index in reverse first..end {
    Request { target, part } = @requests[index]
    ticks_back = if index > 0 { target.tick - @requests[index - 1].target.tick } else { 0 }
    starts.push(history.size)
    brancher.advance(edit beam, target, part, ticks_back, edit history)
    if starts.size == @split.trail or index == first {
      trails.push(Trail(history, starts, @width))
      history.clear()
      starts.clear()
    }
  }

  Leg { first, end, trails, beam }
}
