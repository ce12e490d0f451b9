// What the caller knows of the sides, which the forces don't show.

import ./detection { Stroke, in_order }
import ./rules
import ./sides { Side }

pub type MarkKind =
  // The lead is on the left, at its first stroke that exits at or after the mark.
  | left
  // The same, for the right.
  | right
  // The crew changed sides after the lead's last stroke that enters at or before the mark.
  | change

pub data Mark { sample: Int, kind: MarkKind }

// Why marks were refused. The index is that of the first bad mark.
pub type BadMark =
  // The recording has no such sample.
  | outside_recording(index: Size)
  // It's earlier than the mark before it.
  | out_of_order(index: Size)

BadMark is Shown {
  fn text(self) -> Text {
    match self {
      :outside_recording(index) => "the mark at index {index} is outside the recording"
      :out_of_order(index) => "the mark at index {index} is earlier than the one before it"
    }
  }
}

pub fn check_marks(marks: [Mark], sample_count: Size) fails BadMark {
  claim succeeds == rules.marks_are_good(marks, sample_count)

  for index, mark in marks {
    if not 0 <= mark.sample < sample_count { fail :outside_recording(index) }
    if index > 0 and mark.sample < marks[index - 1].sample { fail :out_of_order(index) }
  }
}

// Returns whether a change is marked after each of the lead's strokes.
pub fn marked_changes(marks: [Mark], lead: [Stroke]) -> List<Bool> {
  proved require in_order(lead)
  claim result.size == lead.size
  claim every beat in 0..lead.size - 1 { result[beat] == rules.is_change_marked(marks, lead, beat) }

  var is_marked = List.filled(lead.size, false)
  for mark in marks {
    entered = lead.partition_point(stroke => stroke.entry <= mark.sample)
    if mark.kind is :change and entered > 0 { is_marked[entered - 1] = true }
  }

  is_marked
}

// Returns the side that's marked for each of the lead's strokes, or `unknown` if none is.
pub fn marked_sides(marks: [Mark], lead: [Stroke]) -> List<Side> {
  proved require in_order(lead)
  claim result == rules.marked_sides(marks, lead)

  var sides = List.filled(lead.size, Side.unknown)
  for mark in marks {
    beat = lead.partition_point(stroke => stroke.exit < mark.sample)
    if beat == lead.size { continue }
    match mark.kind {
      :left => sides[beat] = :left
      :right => sides[beat] = :right
      :change => {}
    }
  }

  sides
}
