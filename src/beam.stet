// Gives notes to the arms of one rail, by a beam search from the last note to the first.
import ./branching { Beam, Brancher, Choice }
import ./mechanics { Mechanics, Target }
import ./score { Part }

pub data Request { target: Target, part: Part }

// For each request, the arm that strikes it, or none if it's omitted.
pub type Assignment = List<Size?>

// How many partial plans are kept after each note.
pub type Width = Int where 1 <= it <= 4096

// The requests have to be in order of time. If the beam never fills, no plan omits fewer melody
// notes than the result, or as few of those and fewer accompanying ones.
pub fn search(mechanics: Mechanics, requests: [Request], width: Width) -> Assignment {
  match mechanics.arm_count() {
    0..=4 => search_in_rows<4>(mechanics, requests, width)
    5..=8 => search_in_rows<8>(mechanics, requests, width)
    9..=16 => search_in_rows<16>(mechanics, requests, width)
    else => search_in_rows<64>(mechanics, requests, width)
  }
}

fn search_in_rows<n>(mechanics: Mechanics, requests: [Request], width: Width) -> Assignment {
  var brancher = Brancher<n>.new(mechanics, width), beam = Beam<n>.new()
  var history = List<Choice>(), history_start = List.filled(requests.size, 0)
  for index, request in reverse requests {
    ticks_back = if index > 0 { request.target.tick - requests[index - 1].target.tick } else { 0 }
    history_start[index] = history.size
    brancher.advance(edit beam, request.target.position, request.part, ticks_back, edit history)
  }

  var assignment = Assignment(), plan = 0
  for start in history_start {
    choice = history[start + plan]
    assignment.push(if choice.branch < n { Size(choice.branch) } else { none })
    plan = choice.parent
  }

  assignment
}
