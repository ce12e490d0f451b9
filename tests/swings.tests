// A sensor feels the paddle swing forward in the air, as a force backward.

import ./support/checks { expect_counted_within }
import ./support/crew { Crew }
import ./support/inputs { ExactZero, TimeInAir, TimeInWater }
import ./support/shapes { arch, clipped, flat, rounded }

// Fills the time from each stroke's end to the next one's start, or as long after the last.
fn Crew.swing(edit self, seat: Int, depth: F64, stroke_length: Int = 60) {
  starts = copy @starts
  for beat, start in starts {
    period = if beat + 1 < starts.size {
      starts[beat + 1] - start
    } else {
      start - starts[beat - 1]
    }

    @draw(seat, start + stroke_length, arch(-depth, period - stroke_length))
  }
}

test "a swing doesn't lose or move a stroke, whoever has it" {
  (peak, depth) = each((80.0, 30.0), (200.0, 40.0), (60.0, 20.0))
  var crew = Crew(arch(peak))
  crew.swing(each(0, 1), depth)
  for seat in crew.seats() { crew.expect_on_time(seat) }
}

test "a quick swing isn't the zero, even beside steep strokes" {
  (peak, length, air) = each((153.0, 44, 26), (300.0, 42, 43))
  stroke = rounded(clipped(arch(1.5 * peak, length), peak))
  var crew = Crew(stroke, count: 12, period: length + air)
  crew.swing(1, 25.0, length)
  crew.shift(1, -101)
  seats = crew.seats()
  expect seats[1].strokes == seats[0].strokes
}

type Peak = Int where 60 <= it <= 300

// README.md gives a fainter swing as a limit.
type ClearDepth = Int where 25 <= it <= 50

test "no swing changes a stroke, at any strength, pace or zero" (
  peak: Peak,
  depth: ClearDepth,
  length: TimeInWater,
  air: TimeInAir,
  zero: ExactZero,
  clips: Bool,
) {
  // README.md gives flat tops with a swing this deep as a limit.
  if clips and 5 * depth >= 2 * peak { return }

  stroke = clipped(arch(F64(peak) * if clips { 1.5 } else { 1.0 }, length), F64(peak))
  var crew = Crew(rounded(stroke), count: 12, period: length + air)
  crew.swing(1, F64(depth), length)
  crew.shift(1, zero)
  seats = crew.seats()
  expect seats[1].strokes == seats[0].strokes and seats[0].strokes.size == 12
}

test "a swing doesn't make an uneven paddler early, in noise" (seed: u32) {
  (peak, depth) = each((80.0, 30.0), (200.0, 40.0))
  var crew = Crew.uneven(seed, 30, effort => arch(peak * effort))
  crew.swing(1, depth)
  crew.add_noise(1, 2.0, seed)
  seat = crew.seats()[1]
  expect_counted_within(3, seat)
  expect seat.average is some(it) and it.stroke_count == 30 and it.entry_offset.abs() < 1.0
}

test "a drift is followed through a swing, to within 10 N" {
  var crew = Crew(arch(200.0), count: 300)
  crew.swing(1, 30.0)
  crew.drift(1, each(-0.005, 0.005))
  seats = crew.seats()
  expect seats[1].strokes.size == 300
  expect seats[1].strokes.all(stroke => (stroke.peak - seats[0].strokes[0].peak).abs() < 10.0)
}

test "a jump is followed through a swing" {
  var crew = Crew(arch(80.0))
  crew.swing(1, 30.0)
  crew.shift(1, each(-100, -20, 15, 30, 100), from: 1080)
  crew.expect_on_time(crew.seats()[1], first: 10)
}

test "a swing that deepens as the paddler pulls harder isn't a drift" {
  var crew = Crew(arch(80.0))
  crew.swing(1, 20.0)
  for at in 6 * 1500..crew.forces.size { crew.forces[at] *= 2.0 }
  crew.expect_on_time(crew.seats()[1])
}

test "a short hold among the swings isn't the zero" {
  var crew = Crew(arch(200.0))
  crew.swing(1, 30.0)
  crew.draw(1, 1460, flat(each(-80.0, 20.0), 100))
  seats = crew.seats()
  expect seats[1].strokes == seats[0].strokes[..10] + seats[0].strokes[11..]
}

test "a recording of a good sensor can start among the swings" {
  var crew = Crew(arch(80.0))
  crew.swing(1, 30.0)
  crew.forces.remove_range(0, 6 * each(500..600))
  seats = crew.seats()
  expect seats[1].strokes.last_items(26) == seats[0].strokes.last_items(26)
}
