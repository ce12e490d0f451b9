// Works out who is on which side, from the marks and the side changes.

import ./detection { Stroke }
import ./marks { Mark, marked_sides }
import ./pauses { Pause, PauseKind, kind_after }
import ./recording { Seat }

pub type Side =
  | left
  | right
  // No mark reaches this stroke, or the two that do disagree.
  | unknown

table opposite(side: Side) -> Side {
  :left    => :right
  :right   => :left
  :unknown => :unknown
}

// The seats take turns, so the third and fifth are on the lead's side.
pub fn own_side(seat: Seat, lead_side: Side) -> Side {
  if seat % 2 == 0 { lead_side } else { opposite(lead_side) }
}

// Returns the lead's side at each of its strokes.
pub fn lead_sides(marks: [Mark], lead: [Stroke], pauses: [Pause]) -> List<Side> {
  claim result.size == lead.size

  marked = marked_sides(marks, lead)
  (forward, backward) = (carried_forward(marked, pauses), carried_backward(marked, pauses))
  List.filled_by(lead.size, beat => agreed(forward[beat], backward[beat]))
}

fn carried_forward(marked: [Side], pauses: [Pause]) -> List<Side> {
  claim result.size == marked.size

  var sides = copy marked
  for beat in 1..sides.size {
    if marked[beat] is :unknown {
      sides[beat] = across(kind_after(pauses, beat - 1), sides[beat - 1])
    }
  }

  sides
}

fn carried_backward(marked: [Side], pauses: [Pause]) -> List<Side> {
  claim result.size == marked.size

  var sides = copy marked
  for beat in reverse 0..sides.size - 1 {
    if marked[beat] is :unknown {
      sides[beat] = across(kind_after(pauses, beat), sides[beat + 1])
    }
  }

  sides
}

// Returns what's known of the side at the other end of a gap.
fn across(gap: PauseKind?, side: Side) -> Side {
  kind = gap else return side
  match kind {
    :side_change => opposite(side)
    // The lead's miss may hide a change.
    :rest | :lead_missed => :unknown
  }
}

fn agreed(a: Side, b: Side) -> Side {
  if a is :unknown { b } else if b is :unknown or a == b { a } else { :unknown }
}
