// An outing of two pieces with a side change in each, under different marks.

import /paddle { Report, analyze, analyze_marked }
import /src/averaging { Average }
import /src/fixtures { change_at, left_at, letters, right_at }
import /src/marks { BadMark, Mark }
import /src/pauses { Pause }
import /src/recording { BadRecording }

import ./support/checks { overall, shown }
import ./support/crew { Crew, usual }
import ./support/shapes { plain }

// The lead takes four runs of six strokes, apart from any that it skips.
fn four_runs(lead_skips: [Int] = []) -> Crew {
  var crew = Crew.idle(4000)
  for beat in 0..24 {
    (run_start, moved) = [(500, -4), (1150, 5), (2500, -13), (3150, 14)][beat / 6]
    for seat, lag in [0, moved, moved, 7, 0, 0] {
      if seat == 0 and lead_skips.has(beat) or seat == 5 and beat == 14 { continue }
      crew.draw(seat, run_start + 100 * (beat % 6) + lag, plain())
    }
  }

  crew
}

fn marked(marks: [Mark]) -> Report { four_runs().report(marks) }

// The lead alone lacks its stroke at 1350.
fn marked_with_a_miss(marks: [Mark]) -> Report { four_runs([8]).report(marks) }

// Shows a seat's three averages in each piece.
fn by_piece(report: Report, seat: Int) -> List<Text> {
  parts = report.pieces.map(piece => piece.seats[seat])
  parts.map(it => "{shown(it.average)}, {shown(it.left)}, {shown(it.right)}")
}

test "a call without marks means that there are none" {
  expect analyze(four_runs().forces, usual) == marked([])
}

test "a mark that's outside the recording or out of order is refused, with its index" {
  expect marked([left_at(4000)]) fails BadMark.outside_recording(0)
  expect marked([left_at(900), change_at(800)]) fails BadMark.out_of_order(1)
  expect marked([right_at(900), left_at(900)]) == marked([left_at(900)])
}

test "a bad recording is refused before its marks" {
  expect analyze_marked([0.0], [left_at(1)], usual) fails BadRecording.partial_sample(1)
}

test "a marked change is listed once, and everyone's strokes beside it are left out" {
  report = marked([left_at(0), change_at(704), change_at(803)])
  expect report.pauses[0] == Pause { kind: :side_change, after_stroke: 2, from: 746, to: 804 }
  expect report.pauses[1..] == marked([]).pauses
  for seat in report.seats {
    expect seat.timings[2..4].all(timing => timing is :beside_pause(_))
  }

  expect shown(report.seats[2].average) == "1.625 (16)"
}

test "a change adds nothing outside the strokes, in a rest, or at or next to one that was found" {
  expect marked([100, 950, 1100, 1200, 2000, 3900].map(change_at)) == marked([])
}

test "a change is listed next to a rest or another marked one, or two gaps from a found one" {
  report = marked([704, 903, 1254, 1653, 2504].map(change_at))
  changes = report.pauses.filter(pause => pause.kind is :side_change)
  expect changes.map(pause => pause.after_stroke) == [2, 3, 5, 7, 10, 12, 17]
}

test "a marked change takes the place of the lead's miss" {
  miss = Pause { kind: :lead_missed, after_stroke: 7, from: 1296, to: 1454 }
  expect marked_with_a_miss([left_at(0)]).pauses[1] == miss

  pauses = marked_with_a_miss([left_at(0), change_at(1300)]).pauses
  expect pauses[1] == Pause { ..miss, kind: :side_change } and pauses.size == 4
}

test "the lead's miss stays, if the change that's marked in it was found in the next gap" {
  report = four_runs([4]).report([change_at(900)])
  expect report.pauses[..2].map(pause => pause.kind) == [:lead_missed, :side_change]
  expect report == four_runs([4]).report()
}

test "without marks, no side is known" {
  expect letters(marked([]).sides) == "????????????????????????"
  expect overall(marked([]).seats[2]) == "1 (18), none, none"
  expect marked([]).seats.all(seat => seat.left is none and seat.right is none)
}

test "one mark in each piece gives every side" {
  report = marked([left_at(0), right_at(3400)])
  expect letters(report.sides) == "LLLLLLRRRRRRLLLLLLRRRRRR"
  expect overall(report.seats[2]) == "1 (18), -8 (9), 10 (9)"
  expect overall(report.seats[1]) == "1 (18), 10 (9), -8 (9)"
}

test "a later mark corrects an earlier one, and one after the last stroke is ignored" {
  report = marked([right_at(0), left_at(100), left_at(3999)])
  expect letters(report.sides) == "LLLLLLRRRRRR????????????"
  expect overall(report.seats[2]) == "1 (18), -4 (5), 5 (4)"
}

test "the sides between two marks that disagree are unknown" {
  report = marked([left_at(746), left_at(1397)])
  expect letters(report.sides) == "LLL??????LLL????????????"
  expect overall(report.seats[2]) == "1 (18), -0.4 (5), none"
}

test "a marked change swaps the sides" {
  report = marked([left_at(0), change_at(704), change_at(803)])
  expect letters(report.sides) == "LLLRRRLLLLLL????????????"
  expect overall(report.seats[2]) == "1.625 (16), 2 (6), -4 (1)"
}

test "a side stops at the lead's miss" {
  report = marked_with_a_miss([left_at(0)])
  expect letters(report.sides) == "LLLLLLRR???????????????"
  expect shown(report.seats[2].left) == "-4 (5)" and report.seats[2].right is none
}

test "a side carries past the lead's miss, if a change is marked in it" {
  report = marked_with_a_miss([left_at(0), change_at(1300)])
  expect letters(report.sides) == "LLLLLLRRLLL????????????"
  expect shown(report.seats[2].left) == "-2.5 (6)"
}

test "the rest splits the outing into two pieces, each with its own misses and averages" {
  report = marked([])
  expect report.pieces.map(piece => (piece.first_stroke, piece.stroke_count, piece.period))
    == [(0, 12, 100), (12, 12, 100)]
  expect by_piece(report, 2) == ["0 (9), none, none", "2 (9), none, none"]
  expect by_piece(report, 5) == ["0 (9), none, none", "0 (8), none, none"]
  expect report.pieces.map(piece => piece.seats[5].missed) == [0, 1]
}

test "each piece has an average for each side" {
  expect by_piece(marked([left_at(0), right_at(3400)]), 2)
    == ["0 (9), -4 (5), 5 (4)", "2 (9), -13 (4), 14 (5)"]
}

test "a piece without a mark has no average for either side" {
  expect by_piece(marked([right_at(0), left_at(100), left_at(3999)]), 2)[1] == "2 (9), none, none"
}

test "the lead's miss doesn't end a piece, even if it's as long as a rest" {
  expect marked_with_a_miss([]).pieces.map(piece => piece.stroke_count) == [11, 12]
  expect four_runs([1, 2, 3]).report().pieces.map(piece => piece.stroke_count) == [9, 12]
}

test "a delayed copy has its exact lag in all nine averages" {
  report = marked([left_at(0), right_at(3400)])
  seat = report.seats[3]
  var averages: List<Average?> = [seat.average, seat.left, seat.right]
  for piece in report.pieces {
    averages.extend([piece.seats[3].average, piece.seats[3].left, piece.seats[3].right])
  }

  expect averages.size == 9
  for average in averages {
    expect average?.entry_offset == 7.0 and average?.exit_offset == 7.0
    expect average?.entry_spread == 0.0
  }
}

test "a mark for a stroke that has no row gives its side to the first that has one" {
  starts = [100, 200] + List.filled_by(22, beat => 350 + 100 * beat)
  var crew = Crew.together(plain(), starts, 4000)
  marks = [left_at(0), change_at(300)]
  expect letters(crew.report(marks).sides) == "LL" + "R".repeat(22)

  // With this zero, the lead's strokes in the first 3 s are left out.
  crew.shift(0, 20)
  report = crew.report(marks)
  expect letters(report.sides) == "L".repeat(22)
  expect report.pauses == []
}
