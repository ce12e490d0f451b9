import ./fixtures { entering_at, with_gaps }

// No pauses are listed, and the recording shows every stroke that enters before `until`.
fn beside_pauses(lead: Rhythm, seat: Rhythm, until: Int = 10_000) -> List<Bool> {
  List.filled_by(lead.strokes.size, beat => {
    timing_at(lead, beat, seat, Coverage { from: 0, until }, []) is :beside_pause(_)
  })
}

test "one stroke on each side of a pause is beside it" {
  seat = with_gaps([100, 100, 160, 100])
  expect beside_pauses(seat, seat) == [false, false, true, true, false]
}

test "a row that may be cut off isn't a lone miss" {
  (lead, seat) = (entering_at([100, 200, 300, 400]), entering_at([100, 200, 400]))
  expect beside_pauses(lead, seat, until: 351) == [false, false, false, false]
  expect beside_pauses(lead, seat, until: 350) == [false, true, false, true]
}
