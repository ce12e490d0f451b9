// A noisy sensor's signal and its delayed copy, where the proof of the exact lag stops short.

import /paddle { analyze }
import /src/seat_report { SeatReport }
import /src/tuning { default_settings }

import ./support/shapes { arch }

// Strokes from `start` on, with a swing after each. The noise is whole, and up to `noise` each way.
type Sensor {
  start: Int,
  swing: Int = 0,
  zero: Int = 0,
  noise: Int = 0,
  seed: Int = 0,
  peak: Int = 80,
  length: Int = 60,
  air: Int = 40,
  count: Int = 30,
}

fn Sensor.in_the_air(self, samples: Int) -> List<F32> {
  var state = @seed, forces = List<F32>()
  for _ in 0..samples {
    state = (75 * state + 74) % 65537
    forces.push(F32(@zero + state % (2 * @noise + 1) - @noise))
  }

  forces
}

fn Sensor.signal(self) -> List<F32> {
  cycle = arch(F64(@peak), @length) + arch(F64(-@swing), @air)
  var forces = @in_the_air(@count * cycle.size + 1000)
  for at in max(-@start, 0)..@count * cycle.size {
    forces[@start + at] += F32(cycle[at % cycle.size].round())
  }

  forces
}

// Returns the report on the second seat, when the other five have the lead's signal.
fn second_seat(lead: [F32], second: [F32]) -> SeatReport {
  forces = List.filled_by(6 * lead.size, i => if i % 6 == 1 { second[i / 6] } else { lead[i / 6] })
  analyze(forces, default_settings(100)).seats[1]
}

// The copy repeats the first reading during its delay.
fn Sensor.expect_exact(self, delay: Int, rows: Int) {
  lead = @signal()
  seat = second_seat(lead, List.filled(delay, lead[0]) + lead)
  expect seat.timings.size == rows
  for timing in seat.timings {
    expect timing is :counted(pair) and (pair.entry_offset, pair.exit_offset) == (delay, delay)
  }
}

const swinging = Sensor { start: 100, swing: 30, zero: 50, noise: 3, seed: 32 }

test "a copy has its exact lag with a swing, after 1 s, 2 s or 5 s in the air" {
  swinging.expect_exact(delay: 20, rows: 28)
  Sensor { start: 200, swing: 30, zero: -100, noise: 8, seed: 14 }.expect_exact(delay: 3, rows: 29)
  Sensor { ..swinging, start: 500 }.expect_exact(delay: 20, rows: 30)
}

test "a copy that repeats a first reading of 5 N doesn't keep that as its zero" {
  Sensor { ..swinging, zero: 3, noise: 2, seed: 48859 }.expect_exact(delay: 43, rows: 28)
}

test "a swing that looks flat by chance doesn't make a noisy first second a hold" {
  sensor = Sensor { ..swinging, zero: 42, noise: 9, seed: 17787, peak: 233, length: 52, air: 54 }
  sensor.expect_exact(delay: 3, rows: 28)
}

test "a swing after 1 s in the air doesn't make a paddler early" {
  seat = second_seat(Sensor { start: 100 }.signal(), swinging.signal())
  expect seat.timings.size == 30 and seat.timings[..2].all(timing => timing is :cut_off)
  expect seat.average is some(it) and it.stroke_count == 28 and it.entry_offset.abs() <= 1.0
  expect seat.strokes.all(stroke => 70.0 <= stroke.peak <= 90.0)
}

test "a copy has its exact lag in heavy noise, after a start in the air" {
  Sensor { start: 300, zero: 50, noise: 8, seed: 59 }.expect_exact(delay: 3, rows: 30)
  Sensor { start: 200, zero: -100, noise: 8, seed: 59 }.expect_exact(delay: 7, rows: 29)
}

test "a copy has its exact lag in heavy noise, after a start while paddling" {
  Sensor { start: -30, zero: -100, noise: 8, seed: 48 }.expect_exact(delay: 7, rows: 26)
  Sensor { start: -75, zero: 50, noise: 8, seed: 51 }.expect_exact(delay: 1, rows: 26)
}

// Returns whether a copy that has this much before the lead's signal lags by just that, in each row
// that isn't cut off.
fn lags_exactly(lead: [F32], before: [F32]) -> Bool {
  timings = second_seat(lead, before + lead).timings
  timings.count(timing => timing is :counted(_)) >= 4 and timings.all(timing => {
    pair = timing.pair() else return timing is :cut_off
    (pair.entry_offset, pair.exit_offset) == (before.size, before.size)
  })
}

// During its delay, one copy repeats the first reading, and another has more of the same noise.
fn Sensor.expect_exact_copies(self, lead: [F32], delay: Int) {
  expect lags_exactly(lead, List.filled(delay, lead[0]))
  expect lags_exactly(lead, Sensor { ..self, seed: @seed + 1 }.in_the_air(delay))
}

type Start = Int where 100 <= it <= 400
type Depth = Int where 0 <= it <= 50
type Zero = Int where -200 <= it <= 200
type Noise = Int where 0 <= it < 10
type Delay = Int where 1 <= it <= 30
type Style { peak: Peak, length: Length, air: TimeInAir }
type Peak = Int where 80 <= it <= 300
type Length = Int where 40 <= it <= 90
type TimeInAir = Int where 25 <= it <= 90

test "any copy has its exact lag, after a second or more in the air" (
  start: Start,
  swing: Depth,
  zero: Zero,
  noise: Noise,
  seed: u16,
  style: Style,
  delay: Delay,
  knock_at: u8?,
) {
  Style { peak, length, air } = style
  sensor = Sensor { start, swing, zero, noise, seed, peak, length, air, count: 12 }
  var lead = sensor.signal()
  if knock_at is some(at) { lead[10 + Int(at)] += 300.0 }
  sensor.expect_exact_copies(lead, delay)
}

// A sensor whose zero is near 0 can start at rest, and then has no run-up.
test "a copy has its exact lag at the very first stroke, in heavy noise" {
  (start, zero) = each((300, 50), (300, -10), (300, 7), (200, 5), (100, -6))
  for seed in 0..40 {
    sensor = Sensor { start, zero, noise: 9, seed, count: 8 }
    for delay in [3, 20] { sensor.expect_exact_copies(sensor.signal(), delay) }
  }
}

test "a second in the air is enough for a swing not to hide any zero" (zero: Zero, seed: u16) {
  sensor = Sensor { ..swinging, start: each(100, 150, 200, 250), zero, seed, count: 5 }
  strokes = second_seat(sensor.signal(), sensor.signal()).strokes
  expect strokes.size >= 3 and 70.0 <= strokes[0].peak <= 90.0
}

// README.md doesn't promise this of every recording, so these 600 aren't drawn afresh.
test "copies have their exact lag in heavy noise, wherever in a stroke the recording starts" {
  zero = each(-100, -30, 20, 50, 200, 0)
  for phase in 0..100 {
    lead = Sensor { start: -phase, zero, noise: 8, seed: phase, count: 10 }.signal()
    for delay in [1, 7, 20] { expect lags_exactly(lead, List.filled(delay, lead[0])) }
  }
}
