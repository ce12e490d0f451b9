// A paddler or the crew breaks the rhythm, or a sensor dies.

import /src/pauses { Pause, PauseKind }

import ./support/checks { offsets, rows }
import ./support/crew { Crew }
import ./support/shapes { flat, plain }

// Everyone takes 30 plain strokes. This seat takes each with its own lag, or lacks it.
fn crew_with(seat: Int, lag_at: fn(Int) -> Int?) -> Crew {
  var crew = Crew(plain())
  crew.draw_in_each(seat, 0, plain(0.0))
  for beat in 0..30 {
    if lag_at(beat) is some(lag) { crew.draw(seat, crew.starts[beat] + lag, plain()) }
  }

  crew
}

test "a pause just after a seat's first stroke costs that stroke too, and isn't listed" {
  report = crew_with(1, beat => if beat is 1 | 2 { none } else { 0 }).report()
  expect rows(report.seats[1]) == "bmmb" + "c".repeat(26)
  expect report.pauses == []
}

test "a stroke that's over 30% of a period late is the seat's own pause" {
  late = crew_with(1, beat => if beat % 4 == 3 { 30 } else { 0 }).seats()[1]
  expect rows(late) == "c".repeat(30)
  expect late.average?.entry_offset == 7.0

  later = crew_with(1, beat => if beat % 4 == 3 { 31 } else { 0 }).seats()[1]
  expect rows(later) == "ccbb".repeat(7) + "cc"
  expect later.average?.entry_offset == 0.0 and later.average?.entry_spread == 0.0
}

test "a limping rhythm can leave no average" {
  slight = crew_with(1, beat => beat % 2 * 13).seats()[1]
  expect rows(slight) == "c".repeat(30)
  expect slight.average?.entry_offset == 6.5 and slight.average?.entry_spread == 6.5

  heavy = crew_with(1, beat => beat % 2 * 14).seats()[1]
  expect rows(heavy) == "b".repeat(30)
  expect heavy.average is none
}

test "a dead sensor shows as misses, or on the lead as no rows" {
  (dead, missed) = each((1, 20), (0, 0))
  seat = crew_with(dead, beat => if beat < 10 { 0 } else { none }).seats()[1]
  expect rows(seat) == "c".repeat(10) + "m".repeat(missed)
  expect seat.strokes.size == 30 - missed
}

test "a rest is the lead's miss if it takes one more stroke, and the steerer paddles on" {
  var crew = Crew.idle(9000)
  steerer_rests = each(false, true)
  for seat in 0..6 {
    for beat in 0..80 {
      is_resting = 10 <= beat < 70 and (seat, beat) != (0, 10) and (seat < 5 or steerer_rests)
      if not is_resting { crew.draw(seat, 500 + 100 * beat, plain()) }
    }
  }

  report = crew.report()
  expect report.pauses.map(pause => (pause.kind, pause.after_stroke))
    == [(if steerer_rests { :rest } else { :lead_missed }, 10)]
  expect report.pieces.map(piece => Int(piece.stroke_count))
    == if steerer_rests { [11, 10] } else { [21] }
}

test "strokes beside the lead's pause or the seat's own aren't counted" {
  var crew = Crew.idle()
  crew.draw_at(0, [100, 200, 300, 460, 560, 660, 760, 860, 960], flat())
  crew.draw_at(1, [101, 201, 320, 440, 561, 661, 861, 961], flat())
  crew.draw_at(2, [101, 201, 320, 440, 561, 861, 961], flat())
  report = crew.report()
  expect offsets(report.seats[1]) == "1 1 (20) (-20) 1 1 missed 1 1"
  expect offsets(report.seats[2]) == "1 1 (20) (-20) (1) missed missed (1) 1"
  expect report.pauses == [Pause { kind: :side_change, after_stroke: 2, from: 340, to: 460 }]
}

test "the lead's own miss isn't taken for a side change, whichever seat paddles on" {
  var crew = Crew.idle()
  crew.draw_at(0, [100, 200, 400, 500], flat())
  crew.draw_at(each(1..6), [102, 202, 302, 402, 502], flat())
  expect crew.report().pauses == [Pause { kind: :lead_missed, after_stroke: 1, from: 240, to: 400 }]
}

test "a rest is still a rest if the crew takes one more stroke than the lead" {
  var crew = Crew.idle(6600)
  extra = each(300, 6200)
  crew.draw_at(0, [100, 200, 6300, 6400], flat())
  for seat in 1..6 { crew.draw_at(seat, [100, 200, extra, 6300, 6400], flat()) }
  expect crew.report().pauses == [Pause { kind: :rest, after_stroke: 1, from: 240, to: 6300 }]
}

test "pairs of strokes with rests between them keep their period" {
  entries = List.filled_by(20, i => 100 + i / 2 * 600 + i % 2 * 100)
  var crew = Crew.idle(6000)
  crew.draw_at(0, entries, flat())
  crew.draw_at(1, entries.map(entry => if entry == 2600 { 2800 } else { entry }), flat())
  report = crew.report()
  expect report.seats[0].periods.all(period => period == 100)
  expect report.pauses.map(pause => pause.kind) == List.filled(9, PauseKind.rest)
  expect report.seats[1].timings[entries.find(2600) else panic("it's an entry")] == :missed
  expect report.seats[1].average?.entry_offset == 0.0
}
