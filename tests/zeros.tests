// A sensor doesn't read 0 in the air, and its zero is steady or drifts.

import /paddle { analyze }
import /src/detection { Stroke }
import /src/seat_report { SeatReport }

import ./support/checks { is_within_a_sample, offsets, ten_rows }
import ./support/crew { Crew, usual }
import ./support/drawn_crews { Unison, hides_the_zero, in_unison }
import ./support/inputs { Zero }
import ./support/shapes { arch, plain }

test "a sensor's zero doesn't change a seat's timing, peaks or shapes" {
  var crew = Crew(plain(), count: 10)
  crew.shift(1, each(-200, -100, -30, 30, 55, 200))
  seats = crew.seats()
  expect seats[1].timings == ten_rows(0)
  expect seats[1].strokes[4] == Stroke { entry: 904, exit: 946, peak: 200.0 }
  expect seats[1].strokes.all(stroke => stroke.peak == 200.0)
  expect seats[1].average == seats[0].average
}

test "the lead's zero doesn't take away the crew's rows" {
  var crew = Crew(plain(), count: 10)
  crew.shift(0, 55)
  for seat in crew.seats() { expect seat.timings == ten_rows(0) }
}

// Returns the report on a seat whose 200 N strokes are exactly on the lead's.
fn on_time_with_zero(zero: Int, stroke_count: Int, seed: Int) -> SeatReport {
  entries = List.filled_by(stroke_count, i => 400 + 100 * i)
  var crew = Crew.idle(500 + 100 * stroke_count)
  for seat in 0..2 { crew.draw_at(seat, entries, arch(200.0, 50)) }
  crew.disturb(1, zero, seed)
  crew.seats()[1]
}

test "a zero of 48 N doesn't make a seat look early" {
  seat = on_time_with_zero(48, 100, 1)
  average = seat.average else panic("its strokes count")
  expect seat.timings.all(is_within_a_sample) and average.entry_offset.abs() < 0.5
  expect seat.strokes.size == 100
}

test "at any raised zero, every stroke is timed rightly" (seed: u32) {
  zero = each(0, 5, 10, 20, 30, 40, 45, 47, 48, 49, 50, 51, 52, 55, 80)
  seat = on_time_with_zero(zero, 6, seed)
  expect seat.timings.all(is_within_a_sample)
  expect seat.strokes.size == 6
}

// Trims the start, but not to where the second seat's pull hides its zero.
fn Crew.from(self, start: Int, zero: Int) -> [F32] {
  var forces = @forces[6 * start..]
  while hides_the_zero(forces, 1, zero) { forces = forces[6..] }
  forces
}

// The second seat's strokes must be the lead's, apart from any that are cut off at the start.
fn expect_unison(forces: [F32], zero: Int) {
  seats = analyze(forces, usual).seats
  expect seats[0].strokes.size >= 4  // The trimming and the run-up take six at most.

  // A zero that's less than 5 N from 0 counts as 0, which is worth a sample.
  slack = if 0 < zero.abs() < 5 { 1 } else { 0 }
  for beat, timing in seats[1].timings {
    lead = seats[0].strokes[beat]
    if timing.pair() is some(pair) {
      expect is_within_a_sample(timing)
      if slack == 0 { expect seats[1].strokes[pair.stroke] == lead }
    } else {
      expect timing == :cut_off and lead.entry <= 300 + slack
    }
  }
}

test "no steady zero changes a stroke, wherever the recording starts" (
  unison: Unison,
  zero: Zero,
  start: u8,
) {
  var crew = in_unison(unison)
  crew.shift(1, zero)
  expect_unison(crew.from(start, zero), zero)
}

test "a faint zero can move a stroke into the first 3 s, where it's cut off" {
  var crew = in_unison(Unison { extra_force: 0, period: 80 })
  crew.shift(1, 2)
  expect offsets(analyze(crew.forces[6 * 203..], usual).seats[1]) == "cut -1 -1 -1 -1"
}

test "a recording that starts where a stroke hides the zero blames nobody" {
  var crew = Crew(plain(), count: 10)
  zero = each(-200, -100, -30)
  crew.shift(1, zero)
  for start in 500..600 { expect_unison(crew.forces[6 * start..], zero) }
}

test "backing gives no strokes at any zero, wherever the recording starts" (
  unison: Unison,
  zero: Zero,
  start: u8,
) {
  var crew = in_unison(unison)
  crew.forces = crew.forces.map(force => -force)
  crew.shift(1, zero)
  expect analyze(crew.from(start, zero), usual).seats.all(seat => seat.strokes == [])
}

test "a zero that backing hides at the start is followed like a jump" {
  var crew = in_unison(Unison { extra_force: 12, period: 80 })
  crew.forces = crew.forces.map(force => 50.0 - force)
  strokes = analyze(crew.forces[6 * 111..], usual).seats[1].strokes
  expect strokes.all(stroke => stroke.exit < 300)
}

test "the lead's zero is followed as it drifts" {
  var crew = Crew(plain(), count: 300)
  crew.drift(0, 0.003)
  for seat in crew.seats() {
    expect seat.timings.size == 300
    expect seat.timings.all(timing => timing is :counted(_) and is_within_a_sample(timing))
  }
}

// In thousandths of a newton a sample, so 5 is 0.5 N a second.
type Drift = Int where -5 <= it <= 5

test "a noisy zero is followed as it drifts, even through a long rest" (
  zero: Zero,
  drift: Drift,
  seed: u32?,
) {
  var crew = Crew.idle(7000)
  for seat in 0..2 {
    crew.draw_at(seat, [400, 500, 600, 6600, 6700, 6800], arch(200.0, 50))
  }

  crew.drift(1, F64(drift) / 1000.0, zero)
  if seed is some(noise) { crew.disturb(1, 0, noise) }
  seat = crew.seats()[1]
  expect seat.strokes.size == 6
  expect seat.timings.all(timing => timing.pair() is not none and is_within_a_sample(timing))
}
