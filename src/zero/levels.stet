// Measures the levels that a sensor stays at. Here and in the modules that build on this one,
// `readings` has a reading for each tick, in order of time.

import ../tuning { Settings }
import ./order { Extremes, extremes, greater, lesser, sort_forces }

// By default a tick lasts 50 ms, so these are 0.4 s, 0.15 s and 0.2 s.
const level_ticks = 8
pub const shortest_stay = 3
const air_before_a_load = 4

// A level is still if three quarters of its readings are within this share of `water_force`, which
// is 0.2 N.
const still_share: F32 = 0.02

// A level's band reaches this many times as far as the noise strays. So noise of over 3.3 N needs a
// wider band than the usual one.
const reach_per_noise: F32 = 1.5

// The readings within some reach of a rounded turn average about a third of that reach from it,
// however fast the turn is. Those near the air average a tenth to a fifth, with noise.
const flat_share: F32 = 0.22

// That reach is the level's distance from the zero, from one `water_force` up to this many.
const widest_flat_reach: F32 = 2.0

// `flat_share` allows for noise of this share of `water_force`. Any more adds a share of itself to
// the average distance.
const light_noise_share: F32 = 0.4
const distance_per_noise: F32 = 0.4

// A force, with how long, how often and how exactly the sensor has stayed near it.
pub data Level { force: F32, ticks: Size = 0, stays: Size = 0, is_still: Bool = false }

// Returns whether the sensor has spent long enough here for this to be the air.
pub fn Level.lasts(self) -> Bool { @ticks >= level_ticks }

pub fn Level.fills_most_of(self, readings: [F32]) -> Bool { 2 * @ticks > readings.size }

// Returns whether there's nothing but noise in these readings.
pub fn is_calm(readings: [F32], settings: Settings) -> Bool {
  Extremes { bottom, top } = extremes(readings, 0.0)
  top - bottom < noise_range(settings)
}

// Noise may stray by `water_force` to either side, so by default this is 20 N.
pub fn noise_range(settings: Settings) -> F32 { 2.0 * settings.water_force }

pub fn commonest(readings: [F32], settings: Settings) -> Level {
  level_near(middle_of_fullest_band(readings, settings) else 0.0, readings, settings)
}

fn middle_of_fullest_band(readings: [F32], settings: Settings) -> F32? {
  var sorted = copy readings
  sort_forces(edit sorted)

  // The band is `size` readings from `first`, and moves to wherever one more would fit.
  var first: Size = 0, size: Size = 0
  for last in 0..sorted.size {
    if sorted[last] - sorted[last - size] < settings.water_force {
      (first, size) = (last - size, size + 1)
    }
  }

  sorted.get(first + size / 2)
}

// Returns the level near a force, in a band that's wide enough for the noise, up to 20 N. Returns
// none if the usual band is wide enough, or if there's no such level.
pub fn level_in_noise(force: F32, readings: [F32], noise: F32, settings: Settings) -> Level? {
  reach = lesser(reach_per_noise * noise, settings.water_force)
  if is_faint(reach, settings) { return none }

  near = readings.filter(reading => (reading - force).abs() < reach)
  level = level_at(try middle_of_fullest_band(near, settings), reach, readings, settings)
  if level.lasts() { level } else { none }
}

// A second look, from the level that the first one found, makes up for starting off center. Without
// it, a noisy signal and its delayed copy would take longer to agree.
pub fn level_near(force: F32, readings: [F32], settings: Settings) -> Level {
  reach = settings.water_force / 2.0
  first = level_at(force, reach, readings, settings)
  if first.force == force { first } else { level_at(first.force, reach, readings, settings) }
}

// Finds the sensor's stays near a force, which leave out any readings that only pass through. The
// level's force is the median of the first half of each stay, or of its first 0.2 s if that's
// longer, since a faint load may follow.
fn level_at(force: F32, reach: F32, readings: [F32], settings: Settings) -> Level {
  var starts = List<F32>(), ticks: Size = 0, stays: Size = 0, first: Size = 0
  starts.reserve(readings.size)
  for end in 0..readings.size + 1 {
    if end < readings.size and (readings[end] - force).abs() < reach { continue }
    stay = readings[first..end]
    first = end + 1
    if stay.size >= shortest_stay {
      starts.extend(stay.first_items(max(stay.size / 2, air_before_a_load)))
      (ticks, stays) = (ticks + stay.size, stays + 1)
    }
  }

  sort_forces(edit starts)
  median = starts.get(starts.size / 2) else return Level { force }
  same = starts.count(reading => (reading - median).abs() < still_share * settings.water_force)
  Level { force: median, ticks, stays, is_still: 4 * same >= 3 * starts.size }
}

// Tells the air from the rounded turn of a swing or a stroke, which can stay for about as long. A
// turn is never still, and in noise it shows by lingering on its way in and out. So a level that
// isn't still needs a stay of over 0.15 s, and the forces within reach of it have to keep close.
pub fn Level.is_flat(
  self,
  zero: F32,
  readings: [F32],
  settings: Settings,
  noise: F32 = 0.0,
) -> Bool {
  if @is_still { return true }
  if @ticks <= shortest_stay * @stays { return false }

  // A faint swing is only rounded as far as the zero, where it meets the stroke.
  from_zero = (@force - zero).abs()
  reach = from_zero.clamp(settings.water_force, widest_flat_reach * settings.water_force)

  // The steps between the ticks keep the answer from depending on where those fall.
  var total: F32 = 0.0, count: F32 = 0.0
  for at in 1..readings.size {
    (from, to) = (readings[at - 1] - @force, readings[at] - @force)
    for share in [0.0, 0.2, 0.4, 0.6, 0.8] {
      distance = (from + (to - from) * F32(share)).abs()
      if distance < reach { (total, count) = (total + distance, count + 1.0) }
    }
  }

  extra_noise = greater(noise - light_noise_share * settings.water_force, 0.0)
  total < (flat_share * reach + distance_per_noise * extra_noise) * count
}

pub fn is_faint(force: F32, settings: Settings) -> Bool { force.abs() < settings.water_force / 2.0 }

pub fn zero_if_faint(force: F32, settings: Settings) -> F32 {
  if is_faint(force, settings) { 0.0 } else { force }
}
