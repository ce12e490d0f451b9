// A paddler or the crew breaks the rhythm, or a sensor dies.

import ./support/checks { rows }
import ./support/crew { Crew }
import ./support/shapes { plain }

// Everyone takes 30 plain strokes. This seat takes each with its own lag, or lacks it.
fn crew_with(seat: Int, lag_at: fn(Int) -> Int?) -> Crew {
  var crew = Crew(plain())
  crew.draw_in_each(seat, 0, plain(0.0))
  for beat in 0..30 {
    if lag_at(beat) is some(lag) { crew.draw(seat, crew.starts[beat] + lag, plain()) }
  }

  crew
}

test "a pause just after a seat's first stroke costs that stroke too, and isn't listed" {
  report = crew_with(1, beat => if beat is 1 | 2 { none } else { 0 }).report()
  expect rows(report.seats[1]) == "bmmb" + "c".repeat(26)
  expect report.pauses == []
}

test "a stroke that's over 30% of a period late is the seat's own pause" {
  late = crew_with(1, beat => if beat % 4 == 3 { 30 } else { 0 }).seats()[1]
  expect rows(late) == "c".repeat(30)
  expect late.average?.entry_offset == 7.0

  later = crew_with(1, beat => if beat % 4 == 3 { 31 } else { 0 }).seats()[1]
  expect rows(later) == "ccbb".repeat(7) + "cc"
  expect later.average?.entry_offset == 0.0 and later.average?.entry_spread == 0.0
}

test "a limping rhythm can leave no average" {
  slight = crew_with(1, beat => beat % 2 * 13).seats()[1]
  expect rows(slight) == "c".repeat(30)
  expect slight.average?.entry_offset == 6.5 and slight.average?.entry_spread == 6.5

  heavy = crew_with(1, beat => beat % 2 * 14).seats()[1]
  expect rows(heavy) == "b".repeat(30)
  expect heavy.average is none
}

test "a dead sensor shows as misses, or on the lead as no rows" {
  (dead, missed) = each((1, 20), (0, 0))
  seat = crew_with(dead, beat => if beat < 10 { 0 } else { none }).seats()[1]
  expect rows(seat) == "c".repeat(10) + "m".repeat(missed)
  expect seat.strokes.size == 30 - missed
}

test "a rest is the lead's miss if it takes one more stroke, and the steerer paddles on" {
  var crew = Crew.idle(9000)
  steerer_rests = each(false, true)
  for seat in 0..6 {
    for beat in 0..80 {
      is_resting = 10 <= beat < 70 and (seat, beat) != (0, 10) and (seat < 5 or steerer_rests)
      if not is_resting { crew.draw(seat, 500 + 100 * beat, plain()) }
    }
  }

  report = crew.report()
  expect report.pauses.map(pause => (pause.kind, pause.after_stroke))
    == [(if steerer_rests { :rest } else { :lead_missed }, 10)]
  expect report.pieces.map(piece => Int(piece.stroke_count))
    == if steerer_rests { [11, 10] } else { [21] }
}
