// Tells which level is the air, in a sensor's latest readings. There's one reading for each tick.
//
// A level is a band, `water_force` wide, in which the sensor has lately spent some time. The zero
// stays with its level until the sensor has all but left it, and then moves to the commonest one.
// The lowest wouldn't do, since that may be a pull backward.

import sorted/numbers

import ./tuning { Settings }

// By default a tick lasts 50 ms, so this is 0.4 s.
const level_ticks = 8

// Returns what the sensor reads in the air, when nothing is known but these readings.
pub fn first_level(take readings: List<F32>, settings: Settings) -> F32 {
  sort_forces(edit readings)
  level_of(fullest_band(readings, settings), readings, settings) else 0.0
}

// Returns where the zero goes from `level`, given the latest readings.
pub fn next_level(level: F32, take readings: List<F32>, settings: Settings) -> F32 {
  sort_forces(edit readings)
  own = fullest_band(near(level, readings, settings), settings)
  if level_of(own, readings, settings) is some(drifted) { return drifted }

  // With little time in the air, the tops of the strokes can be about as common.
  rival = fullest_band(readings, settings)
  if rival.size <= 2 * own.size { return level }
  level_of(rival, readings, settings) else level
}

// Returns the readings in the band that has the most, or in the lowest such band.
fn fullest_band(sorted: [F32], settings: Settings) -> [F32] {
  // The band is `size` readings from `first`, and moves to wherever one more would fit.
  var first: Size = 0, size: Size = 0
  for last in 0..sorted.size {
    if sorted[last] - sorted[last - size] < settings.water_force {
      (first, size) = (last - size, size + 1)
    }
  }

  sorted[first..first + size]
}

// Returns the middle of the noise around a band, which can be wider than the band. Returns none if
// the band has too few readings to be a level.
fn level_of(band: [F32], sorted: [F32], settings: Settings) -> F32? {
  if band.size < level_ticks { return none }

  noise = near(band[band.size / 2], sorted, settings)
  median = try noise.get(noise.size / 2)

  // A faint level counts as 0, so that a good sensor's noise doesn't move its edges.
  if is_faint(median, settings) { 0.0 } else { median }
}

fn near(level: F32, sorted: [F32], settings: Settings) -> [F32] {
  upper = sorted[sorted.partition_point(force => level - force >= settings.water_force)..]
  upper[..upper.partition_point(force => force - level < settings.water_force)]
}

// A plain `sort` makes the whole analysis about a third slower, at 100 samples a second.
fn sort_forces(edit forces: [F32]) {
  var bits = forces.map(force => force.ordered_bits())
  numbers.sort_u32s(edit bits)
  for i in 0..forces.size { forces[i] = F32.from_ordered_bits(bits[i]) }
}

pub fn is_faint(force: F32, settings: Settings) -> Bool { force.abs() < settings.water_force / 2.0 }
