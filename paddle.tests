// The main job, on small recordings. tests/ has a file for each thing that can get in its way.

import ./src/timing { Pair }
import ./tests/support/checks { is_mean, offsets }
import ./tests/support/crew { Crew, usual }
import ./tests/support/inputs { Lag }
import ./tests/support/shapes { flat }

test "the table shows who is early, who is late and who isn't paddling" {
  var crew = Crew.idle()
  crew.draw_at(0, [100, 200, 300], flat())
  crew.draw_at(1, [96, 198, 297], flat())
  crew.draw_at(5, [105, 206, 307], flat(length: 31))
  seats = crew.seats()
  expect offsets(seats[0]) == "0 0 0"
  expect offsets(seats[1]) == "-4 -2 -3"
  expect offsets(seats[2]) == "missed missed missed"
  expect seats[5].timings[2] == :counted(Pair { stroke: 2, entry_offset: 7, exit_offset: -3 })
}

test "nothing in a side change, two misses in a row or a stray stroke reaches the averages" {
  var crew = Crew.idle()
  crew.draw_at(0, [100, 200, 300, 460, 560, 660, 760, 860, 960, 1060], flat())
  crew.draw_at(1, [103, 203, 563, 1063], flat())
  crew.draw_at(1, [320, 440, 670, 950], flat(each(60.0, 900.0), each(20, 60)))
  crew.draw(1, 1163, flat(900.0))
  average = crew.seats()[1].average else panic("four strokes count")
  expect average.stroke_count == 4
  expect (average.entry_offset, average.entry_spread, average.exit_offset) == (3.0, 0.0, 3.0)
  expect average.shape == List.filled(101, 100.0)
  expect average.shape_against_lead
    == List.filled_by(101, i => if 29 <= i <= 78 { 100.0 } else { 0.0 })
}

test "if the lead shows no pace, a stroke is paired within half of its length" {
  entries: List<Int> = each([100], [100, 700, 1300])
  var crew = Crew.idle()
  crew.draw_at(0, entries, flat())
  crew.draw_at(1, entries.map(entry => entry + 20), flat())
  crew.draw_at(2, entries.map(entry => entry + 21), flat())
  seats = crew.seats()
  expect seats[1].timings.map(timing => timing.pair()?.entry_offset) == entries.map(_ => some(20))
  expect seats[2].timings.all(timing => timing is :missed)
}

test "by default, a stroke lasts from an eighth of a second to a second and a half" {
  (length, count) = each((124, 0), (125, 1), (1500, 1), (1501, 0))
  var crew = Crew.idle(2000, rate: 1000)
  crew.draw(0, 100, flat(length: length))
  expect crew.seats()[0].strokes.size == count
}

test "by default, a stroke goes on through a dip of 40 ms" {
  (dip, count) = each((40, 1), (41, 2))
  var crew = Crew.idle(rate: 1000)
  crew.draw_at(0, [100, 300 + dip], flat(length: 200))
  expect crew.seats()[0].strokes.size == count
}

test "without a lead, nobody has an average" {
  var crew = Crew.idle()
  crew.draw_at(1, [100, 200, 300], flat())
  seats = crew.seats()
  expect seats[1].strokes.size == 3 and seats.all(seat => seat.average is none)
}

test "the largest forces have a finite average" {
  var crew = Crew.idle()
  crew.draw_at(0, [100, 200, 300], flat(F64(F32.max_value())))
  crew.draw(0, 110, [-F64(F32.max_value())])
  average = crew.seats()[0].average else panic("three strokes count")
  expect average.shape.all(force => force.is_finite())
}

// How one of a seat's strokes differs from the lead's.
type Habit { lag: Lag, length: RampLength, slope: u8 }
type RampLength = Int where 15 <= it <= 45

// Each stroke is a straight ramp, so its force at any time has a formula.
fn ramp(habit: Habit, time: F64) -> F64 {
  if 0.0 <= time <= F64(habit.length) { 3000.0 + F64(habit.slope) * time } else { 0.0 }
}

test "an average is the plain mean of the counted strokes" (habits: [Habit; 10], skips: Bool) {
  entries = [100, 200, 300, 400, 600, 700, 800, 900, 1000, 1100]
  var crew = Crew.idle()
  crew.draw_at(0, entries, flat())
  for beat, habit in habits {
    if skips and beat == 7 { continue }
    stroke = List.filled_by(habit.length + 1, sample => ramp(habit, F64(sample)))
    crew.draw(4, entries[beat] + habit.lag, stroke)
  }

  seat = analyze(crew.forces, Settings { ..usual, shape_points: 9 }).seats[4]
  var counted = List<Habit>()
  for beat, timing in seat.timings {
    if timing is :counted(_) { counted.push(habits[beat]) }
  }

  average = seat.average else panic("some strokes count")
  expect is_mean(average.entry_offset, counted, habit => F64(habit.lag))
  expect is_mean(average.exit_offset, counted, habit => F64(habit.lag + habit.length - 40))
  variance_and_square = average.entry_spread.powi(2) + average.entry_offset.powi(2)
  expect is_mean(variance_and_square, counted, habit => F64(habit.lag * habit.lag))
  for point in 0..9 {
    share = F64(point) / 8.0
    expect is_mean(average.shape[point], counted, habit => ramp(habit, share * F64(habit.length)))
    expect is_mean(
      average.shape_against_lead[point],
      counted,
      habit => ramp(habit, share * 80.0 - 20.0 - F64(habit.lag)),
    )
  }
}

test "an empty recording has empty tables" {
  expect analyze([], usual).seats.all(seat => seat.strokes.is_empty() and seat.timings.is_empty())
}
