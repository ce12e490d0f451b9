// Reads a sensor's first zero from the opening of the recording, when nothing else is known.

import ../recording { Channel }
import ../tuning { Settings }
import ./landing { latest_landing }
import ./levels { Level, commonest, is_calm, is_faint, level_in_noise, zero_if_faint }
import ./noise { recent_noise }
import ./order { Extremes, extremes, lesser, median_of }
import ./ticks { opening_ticks, samples_in, tick_reading, tick_spread, ticks_in_a_second }

// Of the readings within some reach of a rounded turn, at most half are within this share of it.
// The reach is a level's distance from the first second's, up to this many times `water_force`.
const very_near_share: F32 = 0.125
const widest_plain_reach: F32 = 3.0

// Returns what the sensor seems to read in the air, at the start of the recording.
pub fn opening_level(channel: Channel, settings: Settings) -> F32 {
  readings = opening_readings(channel, settings)
  now = min(settings.zero_time, channel.sample_count() - 1)
  level = calm_opening(readings, settings)
    else busy_opening(readings, recent_noise(channel, 0, now, settings), settings)
  zero_if_faint(level, settings)
}

fn opening_readings(channel: Channel, settings: Settings) -> List<F32> {
  spread = tick_spread(settings)
  var readings = List<F32>()
  for tick in 0..opening_ticks {
    first = samples_in(tick, settings)
    if spread.all(on => first + on < channel.sample_count()) {
      readings.push(tick_reading(spread, on => channel.force(first + on)))
    }
  }

  readings
}

// A calm first second's median is the air, unless that second was a hold. Returns none if it isn't
// calm.
fn calm_opening(readings: [F32], settings: Settings) -> F32? {
  if readings.size < ticks_in_a_second { return none }

  first_second = readings[..ticks_in_a_second]
  if not is_calm(first_second, settings) { return none }

  (calm, common) = (median_of(first_second), commonest(readings, settings))
  if was_a_hold(calm, common, readings, settings) { common.force } else { calm }
}

// It was a hold if the commonest level is another one, is where the force settles after the last
// pull, if there is one, and is plainly flat. A few noisy readings can be the same by chance, so
// that level has to last too.
fn was_a_hold(calm: F32, common: Level, readings: [F32], settings: Settings) -> Bool {
  common.lasts()
    and not is_faint(calm - common.force, settings)
    and not lands_away_from(common.force, readings, settings)
    and is_plainly_flat(common, calm, readings, settings)
}

fn lands_away_from(force: F32, readings: [F32], settings: Settings) -> Bool {
  landing = latest_landing(readings, settings) else return false
  not is_faint(landing.level.force - force, settings)
}

// The level is still, or over two thirds of the readings near it are very near. This is stricter
// than `Level.is_flat`, which a noisy swing can pass in a signal and fail in its delayed copy.
fn is_plainly_flat(level: Level, calm: F32, readings: [F32], settings: Settings) -> Bool {
  reach = lesser((calm - level.force).abs(), widest_plain_reach * settings.water_force)
  near = readings.count(reading => (reading - level.force).abs() < reach)
  very_near = readings.count(reading => (reading - level.force).abs() < very_near_share * reach)
  level.is_still or 3 * very_near > 2 * near
}

// Without a calm first second, the air is the commonest level, if that's flat. If no level lasts,
// it's taken to be 0.
fn busy_opening(readings: [F32], noise: F32, settings: Settings) -> F32 {
  common = commonest(readings, settings)
  level = level_in_noise(common.force, readings, noise, settings) else common
  if not level.lasts() { return 0.0 }
  if level.is_flat(0.0, readings, settings, noise) { return level.force }
  guess_among_swings(readings, settings) else common.force
}

// A swing hides the air. It's taken to be 0 if that's between the swing's bottom and the middle of
// the readings, and otherwise that bottom. Returns none if the force never lands.
fn guess_among_swings(readings: [F32], settings: Settings) -> F32? {
  landing = try latest_landing(readings, settings)
  Extremes { bottom, top } = extremes(readings, 0.0)
  if 0.0 < -bottom < top { 0.0 } else { landing.level.force }
}
