// Plans one rail, so that the accompaniment never costs a melody note.
//
// Which melody notes are played is settled first, by code that isn't shown the accompaniment. The
// rest may change which arm plays one of them, but never whether it's played.
import ./beam { Assignment, Request, Width }
import ./mechanics { Mechanics, Strike }
import ./repair
import ./timeline { Timeline }

// How hard the repair search tries for each omitted note of a part.
pub data Effort { melody: Int = 1_000_000, accompaniment: Int = 5000 }

// `undecided` has the omitted melody notes that the search couldn't show to be impossible.
pub data Arrangement { arms: Assignment, undecided: List<Size> }

// The requests have to be in order of time.
pub fn arrange(
  mechanics: Mechanics,
  requests: [Request],
  width: Width,
  effort: Effort = Effort {},
) -> Arrangement {
  melody = arrange_melody(mechanics, requests, width, effort.melody)
  if requests.all(request => request.part is :melody) { return melody }

  // Searching both parts together lets the melody take the arms that the accompaniment can spare.
  var arms = search_some(mechanics, requests, width, note => {
    requests[note].part is :accompaniment or melody.arms[note] is not none
  })

  notes = Timeline(mechanics, requests)
  restore_melody(notes, melody, edit arms)
  _ = repair.add_omitted(notes, edit arms, :accompaniment, effort.accompaniment)
  Arrangement { arms, undecided: melody.undecided }
}

// Searches as if the score had only the notes that are wanted.
fn search_some(
  mechanics: Mechanics,
  requests: [Request],
  width: Width,
  is_wanted: fn(Size) -> Bool,
) -> Assignment {
  var wanted = List<Request>()
  wanted.reserve(requests.size)
  for note, request in requests {
    if is_wanted(note) { wanted.push(request) }
  }

  found = beam.search(mechanics, wanted, width)
  var arms: Assignment = List.filled(requests.size, none), next = 0
  for note, edit arm in arms {
    if is_wanted(note) { (arm, next) = (found[next], next + 1) }
  }

  arms
}

fn arrange_melody(
  mechanics: Mechanics,
  requests: [Request],
  width: Width,
  effort: Int,
) -> Arrangement {
  notes = indexes_where(requests.size, note => requests[note].part is :melody)
  alone = notes.map(note => requests[note])
  var arms = beam.search(mechanics, alone, width)
  undecided = repair.add_omitted(Timeline(mechanics, alone), edit arms, :melody, effort)
  Arrangement {
    arms: spread(arms, notes, requests.size),
    undecided: undecided.map(at => notes[at]),
  }
}

// The joint search can lose a melody note, when its beam is full of plans that have no room for it.
// That note gets back the arm that it had in the melody's own plan. So does any melody note that's
// then in its way, and any accompanying note in the way is dropped.
fn restore_melody(notes: Timeline, melody: Arrangement, edit arms: Assignment) {
  mechanics = notes.mechanics
  requests = notes.requests
  var waiting = indexes_where(requests.size, note => arms[note] is none)

  // An undecided note is only known not to fit among the melody's own arms, so it keeps those
  // around it. Otherwise it could end up with nothing but the accompaniment in its way.
  for note in melody.undecided {
    (first, end) = notes.neighbors(note)
    for other in first..end { waiting.push(other) }
  }

  while waiting.pop() is some(note) {
    arm = melody.arms[note] else continue
    if arms[note] == arm { continue }
    arms[note] = arm

    restored = Strike { target: requests[note].target, arm }
    (first, end) = notes.neighbors(note)
    for other in first..end {
      other_arm = arms[other] else continue
      if other != note
          and mechanics.clash(restored, Strike { target: requests[other].target, arm: other_arm }) {
        arms[other] = none
        waiting.push(other)
      }
    }
  }
}

fn indexes_where(count: Size, test: fn(Size) -> Bool) -> List<Size> {
  var indexes = List<Size>()
  for index in 0..count {
    if test(index) { indexes.push(index) }
  }

  indexes
}

// Turns an assignment of some of the notes into one of them all.
fn spread(arms: Assignment, notes: [Size], count: Size) -> Assignment {
  var all: Assignment = List.filled(count, none)
  for at, note in notes { all[note] = arms[at] }
  all
}
