// Splits an outing into the pieces between its rests.

import ./averaging { Average }
import ./median { lower_median }
import ./pauses { Pause, kind_after }
import ./rules

// The paddling from one rest to the next, or to an end of the recording.
pub data Piece {
  // The index of its first lead stroke.
  first_stroke: Size,
  // How many lead strokes it has.
  stroke_count: Size,
  // The median of the lead's periods in it, or the lower of the middle two.
  period: Size,
  // The six seats, from the front.
  seats: List<SeatInPiece>,
}

// What one seat did in one piece.
pub data SeatInPiece {
  // How many of its rows are `missed`.
  missed: Size,
  // The average of its counted strokes, or none if it has none.
  average: Average?,
  // The same for those on its own left, and on its own right.
  left: Average?,
  right: Average?,
}

// The beats from `first` up to `end`.
pub data Span { first: Size, end: Size } where first < end

// Each beat is in exactly one of the spans.
pub spec fn covers(spans: [Span], beat_count: Int) -> Bool {
  (spans.last()?.end else 0) == beat_count and every index, span in spans {
    span.first == (spans.get(index - 1)?.end else 0) and span.end <= beat_count
  }
}

pub fn split_at_rests(beat_count: Size, pauses: [Pause]) -> List<Span> {
  proved require rules.lists_pauses_once(pauses)
  claim covers(result, beat_count)
  claim every span in result {
    rules.rests_just_after(span.first, span.end, beat_count, pauses)
  }

  var spans = List<Span>(), first: Size = 0
  for beat in 0..beat_count {
    invariant covers(spans, first) and first <= beat and (beat < beat_count or first == beat)
    invariant every earlier in first..beat { rules.listed_kind(pauses, earlier) != :rest }

    if beat + 1 == beat_count or kind_after(pauses, beat) == :rest {
      spans.push(Span { first, end: beat + 1 })
      first = beat + 1
    }
  }

  spans
}

pub fn Piece.new(span: Span, lead_periods: [Size], take seats: List<SeatInPiece>) -> Piece {
  require span.end <= lead_periods.size
  claim rules.piece_has_its_median_period(result, lead_periods)

  Piece {
    first_stroke: span.first,
    stroke_count: span.end - span.first,
    period: lower_median(lead_periods[span.first..span.end].map(period => Int(period))),
    seats,
  }
}
