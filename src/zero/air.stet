// Tells which level is the air, in a sensor's latest readings.
//
// The air needn't be the lowest level, which may be a pull backward, or the commonest, which may be
// a load or the clipped top of a stroke. So the air stays with its own level until the sensor has
// all but left it, and only then moves to a rival.

import ../tuning { Settings }
import ./landing { Landing, is_pull, latest_landing }
import ./levels { Level, commonest, is_faint, level_in_noise, level_near, zero_if_faint }
import ./order { Extremes, extremes, median_of_three }

// Flat tops look like the air between pulls backward. They're taken for that only if the force goes
// below the zero by this share of their height, which is further than a swing does.
const deepest_swing: F32 = 0.4

// A rival needs over this many times as long as the air's own level has.
const rival_margin = 2

// What a sensor is taken to read in the air.
pub data Air {
  force: F32,
  // While the sensor only swings through that force, these are the extremes that it began with.
  swing: Extremes? = none,
}

// Heavy noise strays out of a level's band, so the level that's found there depends on the last
// one, and can even seem to have been left. A signal and its delayed copy would then be slow to
// agree. So in such noise the air is read again, from a wider band. That keeps a swing from
// starting, and ends one if the level there is flat.
pub fn Air.after(self, readings: [F32], noise: F32, settings: Settings) -> Air {
  air = @follow(readings, settings)
  wide = level_in_noise(air.force, readings, noise, settings) else return air
  keeps_swinging = @swing is not none
    and air.swing is not none
    and not wide.is_flat(air.force, readings, settings, noise)
  if keeps_swinging { air } else { Air { force: wide.force } }
}

// Once the air no longer shows at its own level, the sensor may be swinging, unless it lands on a
// flat level or has a flat bottom. Either way, the air is kept until a rival outlasts it.
fn Air.follow(self, readings: [F32], settings: Settings) -> Air {
  own = level_near(@force, readings, settings)
  if @shows_at(own, readings, settings) { return Air { force: own.force } }

  landing = latest_landing(readings, settings)
  flat_landing = @flat_level_of(landing, readings, settings)
  may_swing =
    @swing is not none or flat_landing is none and not @has_flat_bottom(readings, settings)
  kept = if may_swing { @follow_swing(readings, settings) } else { self }
  if landing is some(it) and it.may_be_made_by_a_jump(@force, readings, settings) { return kept }

  rival = flat_landing
    else kept.common_rival(landing, readings, settings)
    else kept.rounded_rival(landing, own)
    else return kept
  if outlasts(rival, own, readings) { Air { force: rival.force } } else { kept }
}

// The air shows at its own level while that lasts. To end a swing, the level has to be flat too.
fn Air.shows_at(self, own: Level, readings: [F32], settings: Settings) -> Bool {
  own.lasts() and (@swing is none or own.is_flat(@force, readings, settings))
}

fn Air.flat_level_of(self, landing: Landing?, readings: [F32], settings: Settings) -> Level? {
  level = (try landing).level
  if level.is_flat(@force, readings, settings) { level } else { none }
}

// A drag goes below the zero as a swing does, but it's flat.
fn Air.has_flat_bottom(self, readings: [F32], settings: Settings) -> Bool {
  lowest = level_near(extremes(readings, 0.0).bottom, readings, settings)
  lowest.is_flat(@force, readings, settings)
}

// A swing hides the zero, but a drift or a jump still moves both extremes the same way. Paddling
// harder moves them apart. A swing lasts while the force goes 10 N to both sides of the zero.
fn Air.follow_swing(self, readings: [F32], settings: Settings) -> Air {
  now = extremes(readings, @force)
  first = @swing else now
  both_moved = median_of_three(0.0, now.bottom - first.bottom, now.top - first.top)
  shift = zero_if_faint(both_moved, settings)
  swings_through = min(shift - now.bottom, now.top - shift) >= settings.water_force
  Air { force: @force + shift, swing: if swings_through { first } else { none } }
}

// The commonest level may be the air if it's flat, and the paddler is resting or backing.
fn Air.common_rival(self, landing: Landing?, readings: [F32], settings: Settings) -> Level? {
  common = commonest(readings, settings)
  is_resting = landing is none and @swing is none and common.fills_most_of(readings)
  may_be_air = is_resting or @is_backing_from(common, landing, readings, settings)
  if may_be_air and common.is_flat(@force, readings, settings) { common } else { none }
}

// In backing, the force goes deep below the old zero, never pulls above this level, and no longer
// lands at the old zero. Where clipped strokes and backing still look alike, the strokes win.
fn Air.is_backing_from(
  self,
  level: Level,
  landing: Landing?,
  readings: [F32],
  settings: Settings,
) -> Bool {
  range = @swing else extremes(readings, @force)
  -range.bottom >= deepest_swing * range.top
    and not is_pull(extremes(readings, level.force).top, settings)
    and not (landing is some(it) and is_faint(it.level.force - @force, settings))
}

// With no swing, even a rounded landing is better than a zero that the sensor has wholly left.
fn Air.rounded_rival(self, landing: Landing?, own: Level) -> Level? {
  if @swing is none and own.ticks == 0 { landing?.level } else { none }
}

// One stay could be a short hold, or a drag that the jump itself made look like a landing. So the
// sensor has to come back to a rival, or else spend most of its time there.
fn outlasts(rival: Level, own: Level, readings: [F32]) -> Bool {
  rival.lasts()
    and rival.ticks > rival_margin * own.ticks
    and (rival.stays > 1 or rival.fills_most_of(readings))
}
