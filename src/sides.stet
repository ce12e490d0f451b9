// Works out who is on which side, from the marks and the side changes.

import ./detection { Stroke, in_order }
import ./marks { Mark, marked_sides }
import ./pauses { Pause, PauseKind, kind_after }
import ./recording { Seat }
import ./rules

pub type Side =
  | left
  | right
  // No mark reaches this stroke, or the two that do disagree.
  | unknown

table opposite(side: Side) -> Side {
  :left    => :right
  :right   => :left
  :unknown => :unknown
}

// The seats take turns, so the third and fifth are on the lead's side.
pub fn own_side(seat: Seat, lead_side: Side) -> Side {
  if seat % 2 == 0 { lead_side } else { opposite(lead_side) }
}

// Returns the lead's side at each of its strokes.
pub fn lead_sides(marks: [Mark], lead: [Stroke], pauses: [Pause]) -> List<Side> {
  proved require in_order(lead), rules.lists_pauses_once(pauses)
  claim result.size == lead.size
  claim rules.sides_follow_the_marks(result, rules.marked_sides(marks, lead), pauses)

  marked = marked_sides(marks, lead)
  (forward, backward) = (carried_forward(marked, pauses), carried_backward(marked, pauses))
  List.filled_by(lead.size, beat => agreed(forward[beat], backward[beat]))
}

fn carried_forward(marked: [Side], pauses: [Pause]) -> List<Side> {
  proved require rules.lists_pauses_once(pauses)
  claim result.size == marked.size
  claim every beat, side in result { comes_from(0, beat + 1, side, beat, marked, pauses) }

  var sides = copy marked
  for beat in 1..sides.size {
    invariant every done in 0..min(beat, sides.size) {
      comes_from(0, done + 1, sides[done], done, marked, pauses)
    }

    proof carries_forward(beat, sides[beat - 1], marked, pauses)
    if marked[beat] is :unknown {
      sides[beat] = across(kind_after(pauses, beat - 1), sides[beat - 1])
    }
  }

  sides
}

fn carried_backward(marked: [Side], pauses: [Pause]) -> List<Side> {
  proved require rules.lists_pauses_once(pauses)
  claim result.size == marked.size
  claim every beat, side in result { comes_from(beat, marked.size, side, beat, marked, pauses) }

  var sides = copy marked
  for beat in reverse 0..sides.size - 1 {
    invariant every done in max(beat, 0)..sides.size {
      comes_from(done, marked.size, sides[done], done, marked, pauses)
    }

    proof carries_backward(beat, sides[beat + 1], marked, pauses)
    if marked[beat] is :unknown {
      sides[beat] = across(kind_after(pauses, beat), sides[beat + 1])
    }
  }

  sides
}

// Returns what's known of the side at the other end of a gap.
fn across(gap: PauseKind?, side: Side) -> Side {
  kind = gap else return side
  match kind {
    :side_change => opposite(side)
    // The lead's miss may hide a change.
    :rest | :lead_missed => :unknown
  }
}

fn agreed(a: Side, b: Side) -> Side {
  if a is :unknown { b } else if b is :unknown or a == b { a } else { :unknown }
}

// The strokes from `first` up to `end` give `beat` this side, and no other.
spec fn comes_from(
  first: Int,
  end: Int,
  side: Side,
  beat: Int,
  marked: [Side],
  pauses: [Pause],
) -> Bool {
  every source in first..end {
    given = rules.side_from(source, beat, marked, pauses)
    given == side or given is :unknown
  }
    and (side is :unknown
      or any source in first..end { rules.side_from(source, beat, marked, pauses) == side })
}

// One more gap changes the side from every earlier stroke in the same way.
proof fn carries_forward(beat: Size, before: Side, marked: [Side], pauses: [Pause]) {
  require 0 < beat < marked.size, comes_from(0, beat, before, beat - 1, marked, pauses)

  spec gap = rules.listed_kind(pauses, beat - 1)
  spec side = if marked[beat] is :unknown { across(gap, before) } else { marked[beat] }
  claim comes_from(0, beat + 1, side, beat, marked, pauses)

  prove every source in 0..beat {
    rules.side_from(source, beat, marked, pauses)
      == if marked[beat] is :unknown {
        across(gap, rules.side_from(source, beat - 1, marked, pauses))
      } else {
        :unknown
      }
  }
}

proof fn carries_backward(beat: Size, after: Side, marked: [Side], pauses: [Pause]) {
  require beat + 1 < marked.size, comes_from(beat + 1, marked.size, after, beat + 1, marked, pauses)

  spec gap = rules.listed_kind(pauses, beat)
  spec side = if marked[beat] is :unknown { across(gap, after) } else { marked[beat] }
  claim comes_from(beat, marked.size, side, beat, marked, pauses)

  prove every source in beat + 1..marked.size {
    rules.side_from(source, beat, marked, pauses)
      == if marked[beat] is :unknown {
        across(gap, rules.side_from(source, beat + 1, marked, pauses))
      } else {
        :unknown
      }
  }
}
