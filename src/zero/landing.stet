// Finds the landing, where the force settles after a pull. That's the air, if it's flat. A landing
// that's rounded is the bottom of a swing or of a pull backward.

import ../tuning { Settings }
import ./levels { Level, is_faint, level_near, shortest_stay }
import ./order { Extremes, extremes, greater, lesser }

// As a share of `water_force`, 3 N of noise leaves the readings of a short stay within 15 N of each
// other.
const settled_share: F32 = 1.5

// A force that falls by less than this share of `water_force` in a tick has stopped falling.
const slowest_fall_share: F32 = 0.25

// The tick at which the force landed, and the level there.
pub data Landing { tick: Size, level: Level }

// Returns the landing after the latest pull that the force has settled from.
pub fn latest_landing(readings: [F32], settings: Settings) -> Landing? {
  claim if result is some(landing) { landing.tick < readings.size }

  tick = try landing_tick(readings, settings)
  Landing { tick, level: level_near(readings[tick], readings, settings) }
}

fn landing_tick(readings: [F32], settings: Settings) -> Size? {
  claim if result is some(tick) { tick < readings.size }

  end_of_fall(try latest_settling(readings, settings), readings, settings)
}

// The force settles once it has fallen by a pull from its last level, and then stays within 15 N
// for the shortest stay. Returns the last tick of that stay, for the latest pull that has one.
fn latest_settling(readings: [F32], settings: Settings) -> Size? {
  claim if result is some(tick) { tick < readings.size }

  var settled: Size? = none, is_pulling = true, top = F32.min_value(), bottom = F32.max_value()
  for tick in 0..readings.size - shortest_stay + 1 {
    force = readings[tick]
    (top, bottom) = (greater(top, force), lesser(bottom, force))
    if is_pull(force - bottom, settings) {
      (is_pulling, top, bottom) = (true, force, force)
    } else if is_pulling {
      stay = extremes(readings[tick..tick + shortest_stay], force)
      spread = stay.top - stay.bottom
      if is_pull(top - force, settings) and spread < settled_share * settings.water_force {
        (is_pulling, settled) = (false, tick + shortest_stay - 1)
      } else if is_faint(spread, settings) {
        // A fall is measured from the last level, or two small ones could add up to a pull.
        top = force
      }
    }
  }

  settled
}

// A slow stroke seems to settle while it's still on its way down, so it lands where that stops.
fn end_of_fall(settled: Size, readings: [F32], settings: Settings) -> Size {
  require settled < readings.size
  claim result < readings.size

  for tick in max(settled, 1)..readings.size - 1 {
    is_falling = is_gentle_fall(readings[tick - 1] - readings[tick], settings)
      and is_gentle_fall(readings[tick] - readings[tick + 1], settings)
    if not is_falling { return tick }
  }

  readings.size - 1
}

fn is_gentle_fall(fall: F32, settings: Settings) -> Bool {
  slowest_fall_share * settings.water_force <= fall < settings.water_force
}

// A jump in the zero can itself pass for a pull, and make a landing of a drag or a stroke's top.
// Such a landing isn't trusted as the new zero.
pub fn Landing.may_be_made_by_a_jump(self, zero: F32, readings: [F32], settings: Settings) -> Bool {
  require @tick < readings.size

  @may_be_a_strokes_top(readings, settings) or @follows_one_at(zero, readings, settings)
}

// Since a stroke's top, the force has only fallen, and by a pull or more. But a fall that's smaller
// than a stroke, to a level that the force had before, is just a drag.
fn Landing.may_be_a_strokes_top(self, readings: [F32], settings: Settings) -> Bool {
  require @tick < readings.size

  Extremes { bottom, top } = extremes(readings[@tick..], readings[@tick])
  if is_pull(top, settings) or not is_pull(-bottom, settings) { return false }

  -bottom >= settings.min_peak
    or not level_near(readings[@tick] + bottom, readings[..@tick], settings).lasts()
}

// Returns whether the landing before this one was at this force.
fn Landing.follows_one_at(self, force: F32, readings: [F32], settings: Settings) -> Bool {
  require @tick < readings.size

  before = landing_tick(readings[..@tick], settings) else return false
  is_faint(readings[before] - force, settings)
}

// A change of half of the weakest stroke is a pull, which by default is 25 N.
pub fn is_pull(rise: F32, settings: Settings) -> Bool { rise >= settings.min_peak / 2.0 }
