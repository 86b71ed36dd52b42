// The choices that lead back from each plan of a beam to a plan of the beam some notes before.
import ./branching { Choice }

// It has a run of `choices` for each note, in order of time, and `sizes` has their lengths. A
// choice's parent is its place in the next run. In the last run, it's a plan of the beam that came
// before.
pub type Trail { choices: List<Choice>, sizes: List<u16> }

// `history` has a run of choices for each note in the order that they were searched, which begins
// at that note's item of `starts`. Most of them lead to no plan of the last beam, and are left out.
pub fn Trail.new(history: [Choice], starts: [Size], width: Size) -> Trail {
  var trail = Trail { choices: [], sizes: [] }
  var needed = List.filled_by(history.size - (starts.last() else 0), plan => u16(plan))
  var parents = List<u16>(), places: List<u16?> = List.filled(width, none)
  for step, start in reverse starts {
    for plan in needed {
      choice = history[start + plan]
      place = places[choice.parent] else {
        parents.push(choice.parent)
        u16(parents.size - 1)
      }

      places[choice.parent] = place
      trail.choices.push(if step == 0 { choice } else { Choice { ..choice, parent: place } })
    }

    trail.sizes.push(u16(needed.size))
    for parent in parents { places[parent] = none }
    swap(edit needed, edit parents)
    parents.clear()
  }

  trail.choices.shrink_to_fit()
  trail
}

// Passes a plan's branches to `visit` in order of time, and returns the plan that it came from.
pub fn Trail.follow(self, plan: Size, visit: fn(u8)) -> Size {
  var start = 0, place = plan
  for size in @sizes {
    choice = @choices[start + place]
    visit(choice.branch)
    (start, place) = (start + size, choice.parent)
  }

  place
}
