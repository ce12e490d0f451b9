// Tells which level is the air, in a sensor's latest readings. There's one reading for each tick,
// in order of time.
//
// The air needn't be the lowest level, which may be a pull backward, or the commonest, which may be
// a load. So it stays with its level until the sensor has all but left it.

import sorted/numbers

import ./tuning { Settings }

// By default a tick lasts 50 ms, so these are 0.4 s, 0.15 s and 0.2 s.
const level_ticks = 8
const shortest_stay = 3
const air_before_a_load = 4

// What a sensor is taken to read in the air.
pub data Air { force: F32 }

// A force, and how long the sensor has stayed near it.
type Level { force: F32, ticks: Size = 0 }

// Returns what the sensor reads in the air, when nothing is known but these readings.
pub fn first_air(readings: [F32], settings: Settings) -> F32 {
  common = commonest(readings, settings)
  if common.ticks < level_ticks { 0.0 } else { common.force }
}

pub fn Air.after(self, readings: [F32], settings: Settings) -> Air {
  own = level_near(@force, readings, settings)
  if own.ticks >= level_ticks { return Air { force: own.force } }

  // With little time in the air, the tops of the strokes can be about as common.
  rival = commonest(readings, settings)
  if rival.ticks >= level_ticks and rival.ticks > 2 * own.ticks {
    Air { force: rival.force }
  } else {
    self
  }
}

fn commonest(readings: [F32], settings: Settings) -> Level {
  var sorted = copy readings
  sort_forces(edit sorted)

  // The band is `size` readings from `first`, and moves to wherever one more would fit.
  var first: Size = 0, size: Size = 0
  for last in 0..sorted.size {
    if sorted[last] - sorted[last - size] < settings.water_force {
      (first, size) = (last - size, size + 1)
    }
  }

  level_near(sorted.get(first + size / 2) else 0.0, readings, settings)
}

// A second look, from the level that the first one found, makes up for starting off center. Without
// it, a noisy signal and its delayed copy would take longer to agree.
fn level_near(force: F32, readings: [F32], settings: Settings) -> Level {
  first = level_at(force, readings, settings)
  if first.force == force { first } else { level_at(first.force, readings, settings) }
}

// Finds the sensor's stays near a force, which leave out any readings that only pass through. The
// level is read from the start of each stay, since a faint load may follow.
fn level_at(force: F32, readings: [F32], settings: Settings) -> Level {
  var starts = List<F32>(), ticks: Size = 0, first: Size = 0
  starts.reserve(readings.size)
  for end in 0..readings.size + 1 {
    invariant ticks <= first <= end

    if end < readings.size and is_faint(readings[end] - force, settings) { continue }
    stay = readings[first..end]
    first = end + 1
    if stay.size >= shortest_stay {
      starts.extend(stay.first_items(max(stay.size / 2, air_before_a_load)))
      ticks += stay.size
    }
  }

  sort_forces(edit starts)
  Level { force: starts.get(starts.size / 2) else force, ticks }
}

pub fn median_of_five(forces: [F32; 5]) -> F32 {
  [a, b, c, d, e] = forces
  median_of_three(greater(lesser(a, b), lesser(c, d)), lesser(greater(a, b), greater(c, d)), e)
}

fn median_of_three(a: F32, b: F32, c: F32) -> F32 {
  greater(lesser(a, b), lesser(greater(a, b), c))
}

// These are faster than `min` and `max`, which look for NaNs.
fn lesser(a: F32, b: F32) -> F32 {
  if a < b { a } else { b }
}

fn greater(a: F32, b: F32) -> F32 {
  if a > b { a } else { b }
}

// A plain `sort` makes the whole analysis about a third slower, at 100 samples a second.
fn sort_forces(edit forces: [F32]) {
  var bits = forces.map(force => force.ordered_bits())
  numbers.sort_u32s(edit bits)
  for i in 0..forces.size { forces[i] = F32.from_ordered_bits(bits[i]) }
}

pub fn is_faint(force: F32, settings: Settings) -> Bool { force.abs() < settings.water_force / 2.0 }

pub fn zero_if_faint(force: F32, settings: Settings) -> F32 {
  if is_faint(force, settings) { 0.0 } else { force }
}
