import ./pauses { PauseKind }

// Returns the spans of a lead with one of these pauses in each gap.
fn spans_with(kinds: [PauseKind]) -> List<(Int, Int)> {
  pauses = List.filled_by(kinds.size, beat => {
    Pause { kind: kinds[beat], after_stroke: beat, from: 0, to: 0 }
  })

  split_at_rests(kinds.size + 1, pauses).map(span => (span.first, span.end))
}

test "each rest, and nothing else, ends a piece" {
  expect spans_with([:side_change, :rest, :lead_missed]) == [(0, 2), (2, 4)]
  expect spans_with([:rest, :rest]) == [(0, 1), (1, 2), (2, 3)]
  expect spans_with([]) == [(0, 1)]
}

test "a lead with no strokes has no pieces" { expect split_at_rests(0, []) == [] }

test "a piece's period is the median of its own, or the lower of the middle two" {
  periods: List<Size> = [10, 120, 90, 110, 100, 500]
  expect Piece(Span { first: 1, end: 4 }, periods, []).period == 110
  expect Piece(Span { first: 1, end: 5 }, periods, []).period == 100
}
