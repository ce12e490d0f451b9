// Tells which level is the air, in a sensor's latest readings. There's one reading for each tick,
// in order of time.
//
// The air needn't be the lowest level, which may be a pull backward, or the commonest, which may be
// a load or the clipped top of a stroke. So the air stays with its level until the sensor has all
// but left it. It's then looked for at the landing, where the force settles after a pull. A landing
// that's rounded, and not flat, is the bottom of a swing or of a pull backward.

import ../tuning { Settings }
import ./order { Extremes, extremes, greater, lesser, median_of_three, sort_forces }

// By default a tick lasts 50 ms, so these are 0.4 s, 0.15 s and 0.2 s.
const level_ticks = 8
const shortest_stay = 3
const air_before_a_load = 4

// Flat tops look like the air between pulls backward. They're taken for that only if the force goes
// below the zero by this share of their height, which is further than a swing does.
const deepest_swing: F32 = 0.4

// These are shares of `water_force`. A quiet sensor is still to within 0.2 N, and 3 N of noise
// leaves the readings of a short stay within 15 N of each other.
const still_share: F32 = 0.02
const settled_share: F32 = 1.5

// The readings within some reach of a rounded turn average about a third of that reach from it,
// however fast the turn is. Those near the air average a tenth to a fifth, with noise.
const flat_share: F32 = 0.22

// That allows for noise of this share of `water_force`. Any more adds about two fifths of itself.
const light_noise_share: F32 = 0.4

// What a sensor is taken to read in the air.
pub data Air {
  force: F32,
  // While the sensor only swings through that force, these are the extremes that it began with.
  swing: Extremes? = none,
}

// A force, with how long, how often and how exactly the sensor has stayed near it.
pub data Level { force: F32, ticks: Size = 0, stays: Size = 0, is_still: Bool = false }

// Returns whether the sensor has spent long enough here for this to be the air.
pub fn Level.lasts(self) -> Bool { @ticks >= level_ticks }

// Returns whether there's nothing but noise in these readings.
pub fn is_calm(readings: [F32], settings: Settings) -> Bool {
  Extremes { bottom, top } = extremes(readings, 0.0)
  top - bottom < 2.0 * settings.water_force
}

// Heavy noise strays out of a level's band, so the level that's found there depends on the last
// one, and can even seem to have been left. A signal and its delayed copy would then be slow to
// agree. So in such noise the air is read again, from a wider band.
pub fn Air.after(self, readings: [F32], noise: F32, settings: Settings) -> Air {
  air = @follow(readings, settings)
  wide = level_in_noise(air.force, readings, noise, settings) else return air
  keeps_swinging = @swing is not none
    and air.swing is not none
    and not wide.is_flat(air.force, readings, settings, noise)
  if keeps_swinging { air } else { Air { force: wide.force } }
}

fn Air.follow(self, readings: [F32], settings: Settings) -> Air {
  own = level_near(@force, readings, settings)
  is_air = own.lasts() and (@swing is none or own.is_flat(@force, readings, settings))
  if is_air { return Air { force: own.force } }

  landed_at = latest_landing(readings, settings)
  landing = landed_at.map(at => level_near(readings[at], readings, settings))
  lands_flat = landing is some(level) and level.is_flat(@force, readings, settings)
  may_swing = @swing is not none or not (lands_flat or @has_flat_bottom(readings, settings))
  kept = if may_swing { @follow_swing(readings, settings) } else { self }

  if landed_at is some(at) and @may_be_false(at, readings, settings) { return kept }

  rival = if lands_flat { landing } else { kept.fallback(own, landing, readings, settings) }
  new = rival else return kept
  if outlasts(new, own, readings.size) { Air { force: new.force } } else { kept }
}

// One stay could be a short hold, or a drag that the jump itself made look like a landing. So the
// sensor has to come back to a new level, or else spend most of its time there.
fn outlasts(new: Level, own: Level, tick_count: Size) -> Bool {
  new.lasts() and new.ticks > 2 * own.ticks and (new.stays > 1 or 2 * new.ticks > tick_count)
}

// Returns the level that may be the air, when the force doesn't land on a flat one.
fn Air.fallback(self, own: Level, landing: Level?, readings: [F32], settings: Settings) -> Level? {
  common = commonest(readings, settings)
  range = @swing else extremes(readings, @force)
  is_resting = landing is none and @swing is none and 2 * common.ticks > readings.size
  is_backing = -range.bottom >= deepest_swing * range.top
    and not is_pull(extremes(readings, common.force).top, settings)
    and not (landing is some(level) and is_faint(level.force - @force, settings))
  if (is_resting or is_backing) and common.is_flat(@force, readings, settings) { return common }

  // Once the old zero is out of reach, even a rounded landing is better.
  if @swing is none and own.ticks == 0 { landing } else { none }
}

// A drag also goes below the zero, but it's flat.
fn Air.has_flat_bottom(self, readings: [F32], settings: Settings) -> Bool {
  lowest = level_near(extremes(readings, 0.0).bottom, readings, settings)
  lowest.is_flat(@force, readings, settings)
}

// A swing hides the zero, but a drift or a jump still moves both extremes the same way. Paddling
// harder moves them apart.
fn Air.follow_swing(self, readings: [F32], settings: Settings) -> Air {
  now = extremes(readings, @force)
  first = @swing else now
  both_moved = median_of_three(0.0, now.bottom - first.bottom, now.top - first.top)
  shift = zero_if_faint(both_moved, settings)
  swings_through = min(shift - now.bottom, now.top - shift) >= settings.water_force
  Air { force: @force + shift, swing: if swings_through { first } else { none } }
}

// Returns where the force first settled, after the latest pull that it has settled from.
pub fn latest_landing(readings: [F32], settings: Settings) -> Size? {
  claim if result is some(at) { at < readings.size }

  var landed_at: Size? = none, is_pulling = true, top = F32.min_value(), bottom = F32.max_value()
  for at in 0..readings.size - shortest_stay + 1 {
    force = readings[at]
    (top, bottom) = (greater(top, force), lesser(bottom, force))
    if is_pull(force - bottom, settings) {
      (is_pulling, top, bottom) = (true, force, force)
    } else if is_pulling {
      next = extremes(readings[at..at + shortest_stay], force)
      spread = next.top - next.bottom
      if is_pull(top - force, settings) and spread < settled_share * settings.water_force {
        (is_pulling, landed_at) = (false, at + shortest_stay - 1)
      } else if is_faint(spread, settings) {
        // A fall is measured from the last level, or two small ones could add up to a pull.
        top = force
      }
    }
  }

  // A slow stroke seems to settle while it's still on its way down.
  for at in max(try landed_at, 1)..readings.size - 1 {
    if not [at - 1, at].all(from => is_gentle_fall(readings[from] - readings[from + 1], settings)) {
      return at
    }
  }

  readings.size - 1
}

fn is_gentle_fall(fall: F32, settings: Settings) -> Bool {
  settings.water_force / 4.0 <= fall < settings.water_force
}

// The jump itself can pass for a pull, and make a landing of a drag or a stroke's top. So the first
// landing after one at the old zero isn't trusted, and nor is one that the force only falls from.
fn Air.may_be_false(self, landed_at: Size, readings: [F32], settings: Settings) -> Bool {
  require landed_at < readings.size

  Extremes { bottom, top } = extremes(readings[landed_at..], readings[landed_at])
  if is_pull(-bottom, settings) and not is_pull(top, settings) {
    // A fall that's smaller than a stroke, to where the force stayed before, is just a drag.
    earlier = level_near(readings[landed_at] + bottom, readings[..landed_at], settings)
    if -bottom >= settings.min_peak or not earlier.lasts() { return true }
  }

  before = latest_landing(readings[..landed_at], settings) else return false
  is_faint(readings[before] - @force, settings)
}

pub fn commonest(readings: [F32], settings: Settings) -> Level {
  level_near(middle_of_fullest_band(readings, settings) else 0.0, readings, settings)
}

fn middle_of_fullest_band(readings: [F32], settings: Settings) -> F32? {
  var sorted = copy readings
  sort_forces(edit sorted)

  // The band is `size` readings from `first`, and moves to wherever one more would fit.
  var first: Size = 0, size: Size = 0
  for last in 0..sorted.size {
    if sorted[last] - sorted[last - size] < settings.water_force {
      (first, size) = (last - size, size + 1)
    }
  }

  sorted.get(first + size / 2)
}

// Returns the level near a force, in a band that's wide enough for the noise. Returns none if the
// usual band is wide enough, or if there's no such level.
pub fn level_in_noise(force: F32, readings: [F32], noise: F32, settings: Settings) -> Level? {
  reach = lesser(1.5 * noise, settings.water_force)
  if is_faint(reach, settings) { return none }

  near = readings.filter(reading => (reading - force).abs() < reach)
  level = level_at(try middle_of_fullest_band(near, settings), reach, readings, settings)
  if level.lasts() { level } else { none }
}

// A second look, from the level that the first one found, makes up for starting off center. Without
// it, a noisy signal and its delayed copy would take longer to agree.
pub fn level_near(force: F32, readings: [F32], settings: Settings) -> Level {
  reach = settings.water_force / 2.0
  first = level_at(force, reach, readings, settings)
  if first.force == force { first } else { level_at(first.force, reach, readings, settings) }
}

// Finds the sensor's stays near a force, which leave out any readings that only pass through. The
// level is read from the start of each stay, since a faint load may follow.
fn level_at(force: F32, reach: F32, readings: [F32], settings: Settings) -> Level {
  var starts = List<F32>(), ticks: Size = 0, stays: Size = 0, first: Size = 0
  starts.reserve(readings.size)
  for end in 0..readings.size + 1 {
    if end < readings.size and (readings[end] - force).abs() < reach { continue }
    stay = readings[first..end]
    first = end + 1
    if stay.size >= shortest_stay {
      starts.extend(stay.first_items(max(stay.size / 2, air_before_a_load)))
      (ticks, stays) = (ticks + stay.size, stays + 1)
    }
  }

  sort_forces(edit starts)
  median = starts.get(starts.size / 2) else return Level { force }
  same = starts.count(reading => (reading - median).abs() < still_share * settings.water_force)
  Level { force: median, ticks, stays, is_still: 4 * same >= 3 * starts.size }
}

// Tells the air from the rounded turn of a swing or a stroke, which can stay for about as long. A
// turn is never still, and in noise it shows by lingering on its way in and out.
pub fn Level.is_flat(
  self,
  zero: F32,
  readings: [F32],
  settings: Settings,
  noise: F32 = 0.0,
) -> Bool {
  if @is_still { return true }
  if @ticks <= shortest_stay * @stays { return false }

  // A faint swing is only rounded as far as the zero, where it meets the stroke.
  reach = (@force - zero).abs().clamp(settings.water_force, 2.0 * settings.water_force)

  // The steps between the ticks keep the answer from depending on where those fall.
  var total: F32 = 0.0, count: F32 = 0.0
  for at in 1..readings.size {
    (from, to) = (readings[at - 1] - @force, readings[at] - @force)
    for share in [0.0, 0.2, 0.4, 0.6, 0.8] {
      distance = (from + (to - from) * F32(share)).abs()
      if distance < reach { (total, count) = (total + distance, count + 1.0) }
    }
  }

  extra_noise = greater(noise - light_noise_share * settings.water_force, 0.0)
  total < (flat_share * reach + 0.4 * extra_noise) * count
}

fn is_pull(rise: F32, settings: Settings) -> Bool { rise >= settings.min_peak / 2.0 }

pub fn is_faint(force: F32, settings: Settings) -> Bool { force.abs() < settings.water_force / 2.0 }

pub fn zero_if_faint(force: F32, settings: Settings) -> F32 {
  if is_faint(force, settings) { 0.0 } else { force }
}
