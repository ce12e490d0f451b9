// A seat's signal is a delayed copy of the lead's. Most of these are where the proof of the exact
// lag stops short.

import /src/timing { Pair }

import ./support/checks { offsets, ten_rows }
import ./support/crew { Crew }
import ./support/drawn_crews { Effort, rough_lead }
import ./support/inputs { TimeInAir, TimeInWater, Zero }
import ./support/shapes { arch, flat, plain, rounded, whole_noise }

// A stroke of any shape, and the time in the air that follows it.
type Scribble { forces: [u8; 20], recovery: u8 }
type ShortDelay = Int where 0 <= it <= 25

test "a delayed copy of the lead lags by exactly its delay" (
  scribbles: [Scribble; 5],
  delays: [ShortDelay; 5],
) {
  var crew = Crew.idle(1600), entry = 5
  for scribble in scribbles {
    crew.draw(0, entry, scribble.forces.map(force => 70.0 + F64(force)))
    entry += 50 + Int(scribble.recovery)
  }

  for i, delay in delays { crew.copy_lead(i + 1, flat(0.0, delay)) }

  seats = crew.seats()
  for i, delay in delays {
    expect seats[i + 1].timings.size == 5
    for stroke, timing in seats[i + 1].timings {
      expect timing.pair() == Pair { stroke, entry_offset: delay, exit_offset: delay }
    }
  }
}

test "a delayed copy has its exact lag, with a zero and a knock" {
  var crew = Crew(plain(), count: 10)
  crew.draw(0, 925, [1200.0])
  crew.shift(0, -100)
  crew.copy_lead(1, flat(crew.first_reading(), 7))
  expect crew.seats()[1].timings == ten_rows(7)
}

test "a rough signal's delayed copy has its lag in every row and in the averages" (
  efforts: [Effort; 8],
  zero: Zero,
  seed: u32,
  delays: [ShortDelay; 5],
  starts_silent: Bool,
) {
  var crew = rough_lead(efforts, zero, seed)
  for i, delay in delays {
    crew.copy_lead(i + 1, flat(if starts_silent { 0.0 } else { crew.first_reading() }, delay))
  }

  seats = crew.seats()
  lead = seats[0].average else panic("the first strokes count")
  expect seats[0].strokes.size == 11
  for i, delay in delays {
    for stroke, timing in seats[i + 1].timings {
      pair = Pair { stroke, entry_offset: delay, exit_offset: delay }
      is_counted = seats[0].timings[stroke] is :counted(_)
      expect timing == if is_counted { :counted(pair) } else { :beside_pause(pair) }
    }

    average = seats[i + 1].average else panic("the same strokes count")
    expect (average.entry_offset, average.exit_offset) == (F64(delay), F64(delay))
    expect average.entry_spread == 0.0 and average.stroke_count == lead.stroke_count
    expect average.shape == lead.shape
  }
}

test "a recording that starts just before a stroke doesn't change a copy's lag" {
  var crew = Crew.idle()
  crew.draw_at(0, [each(5, 10, 15), 110, 210, 310, 410], arch(200.0, 50))
  crew.disturb(0, 30, 1)
  crew.copy_lead(1, flat(0.0, 7))

  average = crew.seats()[1].average else panic("later strokes count")
  expect (average.entry_offset, average.exit_offset) == (7.0, 7.0)
}

test "a copy is cut off if it stops by a stroke's exit, even if that reads under 10 N" {
  var crew = Crew.idle(1852)
  crew.draw_at(0, [1600, 1700, 1800], arch(60.0, 50))
  crew.drift(0, -0.005)
  crew.copy_lead(1, [0.0])
  expect crew.readings(0)[1846..].all(force => force.abs() < 10.0)

  seats = crew.seats()
  expect seats[0].strokes[2].exit == 1846
  expect offsets(seats[1]) == "1 1 cut"
}

// Strokes from `start` on, with a swing after each. The noise is whole, and up to `noise` each way.
type Trial {
  start: Int,
  swing: Int = 0,
  zero: Int = 0,
  noise: Int = 0,
  seed: Int = 0,
  peak: Int = 80,
  length: Int = 60,
  air: Int = 40,
  count: Int = 30,
}

// All six sensors read the same, noise and all.
fn Trial.crew(self) -> Crew {
  cycle = rounded(arch(F64(@peak), @length) + arch(F64(-@swing), @air))
  strokes = List.filled(@count, cycle).flat_map(forces => forces)
  noise = whole_noise(@zero, @noise, @seed, strokes.size + 1000)
  var crew = Crew.idle(noise.size)
  for seat in 0..6 {
    crew.draw(seat, 0, noise)
    crew.add(seat, max(@start, 0), strokes[max(-@start, 0)..])
  }

  crew
}

// The copy repeats the first reading during its delay.
fn Trial.expect_exact(self, delay: Int, rows: Int) {
  var crew = @crew()
  crew.copy_lead(1, flat(crew.first_reading(), delay))
  seat = crew.seats()[1]
  expect seat.timings.size == rows
  for timing in seat.timings {
    expect timing is :counted(pair) and (pair.entry_offset, pair.exit_offset) == (delay, delay)
  }
}

const swinging = Trial { start: 100, swing: 30, zero: 50, noise: 3, seed: 32 }

test "a copy has its exact lag with a swing, after 1 s, 2 s or 5 s in the air" {
  swinging.expect_exact(delay: 20, rows: 28)
  Trial { start: 200, swing: 30, zero: -100, noise: 8, seed: 14 }.expect_exact(delay: 3, rows: 29)
  Trial { ..swinging, start: 500 }.expect_exact(delay: 20, rows: 30)
}

test "a copy that repeats a first reading of 5 N doesn't keep that as its zero" {
  Trial { ..swinging, zero: 3, noise: 2, seed: 48859 }.expect_exact(delay: 43, rows: 28)
}

test "a swing that looks flat by chance doesn't make a noisy first second a hold" {
  trial = Trial { ..swinging, zero: 42, noise: 9, seed: 17787, peak: 233, length: 52, air: 54 }
  trial.expect_exact(delay: 3, rows: 28)
}

test "a swing after 1 s in the air doesn't make a paddler early" {
  var crew = Trial { start: 100 }.crew()
  crew.draw(1, 0, swinging.crew().readings(1))
  seat = crew.seats()[1]
  expect seat.timings.size == 30 and seat.timings[..2].all(timing => timing is :cut_off)
  expect seat.average is some(it) and it.stroke_count == 28 and it.entry_offset.abs() <= 1.0
  expect seat.strokes.all(stroke => 70.0 <= stroke.peak <= 90.0)
}

test "a copy has its exact lag in heavy noise, after a start in the air" {
  Trial { start: 300, zero: 50, noise: 8, seed: 59 }.expect_exact(delay: 3, rows: 30)
  Trial { start: 200, zero: -100, noise: 8, seed: 59 }.expect_exact(delay: 7, rows: 29)
}

test "a copy has its exact lag in heavy noise, after a start while paddling" {
  Trial { start: -30, zero: -100, noise: 8, seed: 48 }.expect_exact(delay: 7, rows: 26)
  Trial { start: -75, zero: 50, noise: 8, seed: 51 }.expect_exact(delay: 1, rows: 26)
}

// Returns whether a copy that has this much before the lead's signal lags by just that, in each row
// that isn't cut off.
fn lags_exactly(take crew: Crew, before: [F64]) -> Bool {
  crew.copy_lead(1, before)
  timings = crew.seats()[1].timings
  timings.count(timing => timing is :counted(_)) >= 4 and timings.all(timing => {
    pair = timing.pair() else return timing is :cut_off
    (pair.entry_offset, pair.exit_offset) == (before.size, before.size)
  })
}

// During its delay, one copy repeats the first reading, and another has more of the same noise.
fn Trial.expect_exact_copies(self, crew: Crew, delay: Int) {
  expect lags_exactly(crew, flat(crew.first_reading(), delay))
  expect lags_exactly(crew, whole_noise(@zero, @noise, @seed + 1, delay))
}

type Start = Int where 100 <= it <= 400
type Depth = Int where 0 <= it <= 50
type Noise = Int where 0 <= it < 10
type Delay = Int where 1 <= it <= 30
type Cycle { peak: StrongPeak, length: TimeInWater, air: TimeInAir }
type StrongPeak = Int where 80 <= it <= 300

test "any copy has its exact lag, after a second or more in the air" (
  start: Start,
  swing: Depth,
  zero: Zero,
  noise: Noise,
  seed: u16,
  cycle: Cycle,
  delay: Delay,
  knock_at: u8?,
) {
  Cycle { peak, length, air } = cycle
  trial = Trial { start, swing, zero, noise, seed, peak, length, air, count: 12 }
  var crew = trial.crew()
  if knock_at is some(at) {
    for seat in 0..6 { crew.add(seat, 10 + Int(at), [300.0]) }
  }

  trial.expect_exact_copies(crew, delay)
}

// A sensor whose zero is near 0 can start at rest, and then has no run-up.
test "a copy has its exact lag at the very first stroke, in heavy noise" {
  (start, zero) = each((300, 50), (300, -10), (300, 7), (200, 5), (100, -6))
  for seed in 0..40 {
    trial = Trial { start, zero, noise: 9, seed, count: 8 }
    for delay in [3, 20] { trial.expect_exact_copies(trial.crew(), delay) }
  }
}

test "a second in the air is enough for a swing not to hide any zero" (zero: Zero, seed: u16) {
  trial = Trial { ..swinging, start: each(100, 150, 200, 250), zero, seed, count: 5 }
  strokes = trial.crew().seats()[1].strokes
  expect strokes.size >= 3 and 70.0 <= strokes[0].peak <= 90.0
}

// README.md doesn't promise this of every recording, so these 600 aren't drawn afresh.
test "copies have their exact lag in heavy noise, wherever in a stroke the recording starts" {
  zero = each(-100, -30, 20, 50, 200, 0)
  for phase in 0..100 {
    crew = Trial { start: -phase, zero, noise: 8, seed: phase, count: 10 }.crew()
    for delay in [1, 7, 20] { expect lags_exactly(crew, flat(crew.first_reading(), delay)) }
  }
}
