// A sensor drops samples, or is knocked, in the strokes of a paddler who is on time.

import /src/detection { Stroke }

import ./crew { Crew, arch, expect_counted_within, expect_peaks, plain }

test "three short dropouts don't split a stroke, whoever has them" {
  var crew = Crew(plain())
  seat = each(0, 1)
  crew.set(seat, [922, 925, 928], 0.0)
  seats = crew.seats()
  expect seats[seat].strokes.size == 30
  expect seats[seat].strokes[4] == Stroke { entry: 904, exit: 946, peak: 200.0 }
  for report in seats { crew.expect_on_time(report) }
}

test "a sensor that drops every 20th sample loses no strokes, at any zero" {
  var crew = Crew(arch(200.0, 500), period: 1000, rate: 1000)
  crew.shift(1, each(0, 100, -30, -100))
  crew.set(1, List.filled_by(2000, i => 20 * i), 0.0)
  seat = crew.seats()[1]
  expect seat.timings.size == 30
  expect_counted_within(2, seat)
}

test "two knocks aren't a peak with a dropout in it" {
  var crew = Crew(plain())
  crew.set(1, [924, 925, 927, 928], 900.0)
  seat = crew.seats()[1]
  crew.expect_on_time(seat)
  expect_peaks(200.0, seat)
}

test "one dropout of over 40 ms splits a stroke" {
  var crew = Crew(plain())
  crew.set(1, [922, 923, 924, 925, 926], 0.0)
  strokes = crew.seats()[1].strokes
  expect strokes.size == 31
  expect (strokes[4].entry, strokes[4].exit) == (904, 921)
}
