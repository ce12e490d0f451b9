// A sensor drops samples, or is knocked, in the strokes of a paddler who is on time.

import /src/detection { Stroke }

import ./support/checks { expect_counted_within, expect_peaks }
import ./support/crew { Crew }
import ./support/inputs { ExactZero }
import ./support/shapes { arch, flat, plain }

test "three short dropouts don't split a stroke, whoever has them" {
  var crew = Crew(plain())
  seat = each(0, 1)
  crew.set(seat, [922, 925, 928], 0.0)
  seats = crew.seats()
  expect seats[seat].strokes.size == 30
  expect seats[seat].strokes[4] == Stroke { entry: 904, exit: 946, peak: 200.0 }
  for report in seats { crew.expect_on_time(report) }
}

test "a sensor that drops every 20th sample loses no strokes, at any zero" {
  var crew = Crew(arch(200.0, 500), period: 1000, rate: 1000)
  crew.shift(1, each(0, 100, -30, -100))
  crew.set(1, List.filled_by(2000, i => 20 * i), 0.0)
  seat = crew.seats()[1]
  expect seat.timings.size == 30
  expect_counted_within(2, seat)
}

test "dropouts in the air don't prolong a stroke, on a sensor whose zero is low" {
  var crew = Crew(arch(200.0, 500), count: 2, period: 1000, rate: 1000)
  crew.shift(1, each(-30, -100, -200))
  first = each(0..20)
  crew.set(1, List.filled_by(600, i => first + 20 * i), 0.0)
  expect_counted_within(2, crew.seats()[1])
}

test "a first stroke that's full of dropouts isn't taken for noise in the air" {
  var crew = Crew(List.filled_by(80, t => F64(min(200, 20 * min(t, 80 - t)))), count: 1)
  for at in [506, 513, 520, 527, 534, 541, 548, 555, 562] { crew.draw(1, at, [0.0; 3]) }
  crew.set(1, [569], 0.0)
  seats = crew.seats()
  expect seats[1].strokes == [Stroke { entry: 502, exit: 578, peak: 200.0 }]
}

// The length of a dropout in milliseconds, and how much longer the readings on each side of it are.
type Dropout { length: DropoutLength, spare: Spare }
type DropoutLength = Int where 1 <= it <= 40
type Spare = Int where 1 <= it <= 25

test "no dropouts inside a stroke change it, if the readings between them are longer" (
  dropouts: [Dropout; 24],
  start: u8,
  zero: ExactZero,
  reads_0: Bool,
) {
  // It enters at 20 ms, holds its peak from 100 ms to 700 ms, and exits at 780 ms.
  rate = each(100, 1000)
  step = 1000 / rate
  stroke = List.filled_by(800 / step, t => F64(min(200, 2 * min(t * step, 800 - t * step))))
  var crew = Crew(stroke, count: 1, period: rate, rate: u32(rate))
  crew.shift(1, zero)

  lengths = dropouts.map(dropout => max(dropout.length / step, 1))
  var at = crew.starts[0] + (50 + Int(start)) / step
  for index, length in lengths {
    if at + length > crew.starts[0] + 750 / step { break }
    crew.draw(1, at, flat(if reads_0 { 0.0 } else { F64(zero) }, length))
    at += length + max(length, lengths.get(index + 1) else 0) + dropouts[index].spare.ceil_div(step)
  }

  seats = crew.seats()
  expect seats[1].strokes == seats[0].strokes and seats[0].strokes.size == 1
}

test "after dropouts, a true reading of 0 doesn't move the exit" {
  var crew = Crew(plain())
  zero = each(-40, -60)
  crew.shift(1, zero)
  crew.set(1, [935, 938, 941], F64(zero))
  crew.expect_on_time(crew.seats()[1])
}

test "two knocks aren't a peak with a dropout in it, wherever they come" {
  var crew = Crew(plain())
  at = each(890..960)
  crew.set(1, [at, at + 1, at + 3, at + 4], 900.0)
  seat = crew.seats()[1]
  expect_peaks(200.0, seat)
  expect seat.strokes.size == 30
  if 904 <= at <= 942 or at < 898 or at > 947 { crew.expect_on_time(seat) }
}

test "one dropout of over 40 ms splits a stroke" {
  var crew = Crew(plain())
  crew.set(1, [922, 923, 924, 925, 926], 0.0)
  strokes = crew.seats()[1].strokes
  expect strokes.size == 31
  expect (strokes[4].entry, strokes[4].exit) == (904, 921)
}
