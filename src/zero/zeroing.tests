import /tests/support/inputs { ExactZero }
import /tests/support/shapes { plain_force }

import ../tuning { default_settings }

fn steady(force: Int, samples: Int) -> List<Int> { List.filled(samples, force) }

fn signal_of(readings: [Int]) -> Signal {
  forces = List.filled_by(readings.size * 6, i => F32(readings[i / 6]))
  zeroed(Channel { forces, seat: 2 }, default_settings(100))
}

// Returns the zero at each sample, at 100 samples a second.
fn zeros(readings: [Int]) -> List<F32> {
  forces = signal_of(readings).forces
  List.filled_by(readings.size, i => F32(readings[i]) - forces[i])
}

type Step = Int where 10 <= it.abs() <= 400

test "a hold of up to 2 s isn't the zero, forward or backward" (
  zero: ExactZero,
  hold: Step,
  rest: u8,
) {
  readings = steady(zero, 300 + Int(rest)) + steady(zero + hold, 200) + steady(zero, 300)
  expect zeros(readings).all(found => found == F32(zero))
}

test "a jump is followed within 2.6 s at rest" (before: ExactZero, after: ExactZero, rest: u8) {
  jump = 300 + Int(rest)
  found = zeros(steady(before, jump) + steady(after, 400))
  expect found[299..jump].all(zero => zero == F32(before))
  expect found[jump + 260..].all(zero => zero == F32(after))
}

test "a jump is followed within 3 s while paddling" (
  before: ExactZero,
  after: ExactZero,
  phase: u8,
) {
  jump = 300 + Int(phase)
  pull = List.filled_by(1000, i => plain_force(i % 100))
  found = zeros(List.filled_by(1000, i => pull[i] + if i < jump { before } else { after }))

  // A stroke that has begun by then keeps the zero that it had.
  expect found[(jump + 300).round_up(100)..].all(zero => zero == F32(after))
}

test "the zero doesn't change during a stroke" (before: ExactZero, after: ExactZero, jump: u8) {
  pull = List.filled_by(800, i => if i % 100 < 50 { 20 + 10 * (i % 100) } else { 0 })
  found = zeros(
    steady(before, 300) + List.filled_by(800, i => pull[i] + if i < jump { before } else { after })
  )
  for start in 300..1100 by 100 {
    if found[start + 49] == F32(after) { expect found[start] == F32(after) }
  }
}

test "the tops of slow strokes aren't the zero, though the blade is hardly out for longer" {
  pull = List.filled_by(1500, i => (5 * min(i % 150, 120 - i % 150)).clamp(0, 230))
  expect zeros(steady(0, 300) + pull).all(zero => zero == 0.0)
}

test "a long pull that's never steady isn't the zero" {
  readings = steady(30, 300) + List.filled_by(1000, i => 80 + i % 150)
  expect zeros(readings).all(zero => zero == 30.0)
}

test "a zero that's less than 5 N from 0 counts as 0" {
  (zero, found) = each((4, 0), (-4, 0), (5, 5), (-5, -5))
  expect zeros(steady(zero, 500)) == List.filled(500, F32(found))
}

test "only a sensor that starts 5 N or more from 0 needs a run-up" {
  (first, run_up) = each((4, 0), (-4, 0), (5, 300), (-5, 300))
  signal = signal_of([first] + steady(0, 500))
  expect (signal.run_up, signal.blind_until) == (run_up, run_up)
}

test "a sensor that only passes through 0 at the start has its own zero at once" {
  expect zeros([0, -30, -60] + steady(-100, 400)).all(zero => zero == -100.0)
}

test "a hold that opens the recording isn't the first zero" (zero: ExactZero, hold: Step) {
  // A sensor that starts at rest has a first zero of 0.
  if (zero + hold).abs() < 5 { return }

  strokes = List.filled_by(600, i => zero + plain_force(i % 100))
  readings = steady(zero + hold, 120) + steady(zero, each(30, 600)) + strokes
  expect zeros(readings).all(found => found == F32(zero))
}

test "a small jump is followed within 3 s, though the first pull comes in that time" (
  zero: ExactZero,
) {
  (after, wait) = (zero + each(-20, -12, 12, 20), each(0, 50, 100, 150, 200))
  strokes = List.filled_by(700, i => after + plain_force(i % 100))
  found = zeros(steady(zero, 600) + steady(after, wait) + strokes)

  // A stroke that has begun by then keeps the zero that it had.
  expect found[950..].all(it => it == if after.abs() < 5 { 0.0 } else { F32(after) })
}

test "forces stay finite, however far they are from the zero" {
  forces = List.filled(6 * 400, F32.min_value()) + List.filled(6, F32.max_value())
  expect zeroed(Channel { forces, seat: 0 }, default_settings(100)).forces[400] == F32.max_value()
}

test "the zeros give back any part of the signal exactly" (levels: [i8; 4], noise: [i8; 7]) {
  forces = List.filled_by(6 * 1600, i => F32(levels[i / 2400]) + F32(noise[i % 7]) / 40.0)
  channel = Channel { forces, seat: 2 }
  signal = zeroed(channel, default_settings(100))
  expect signal.zeros.forces(channel, 0, 1600) == signal.forces
  for from in 0..=1597 {
    expect signal.zeros.forces(channel, from, from + 3) == signal.forces[from..from + 3]
  }
}
