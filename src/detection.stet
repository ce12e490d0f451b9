// Finds the strokes in one seat's forces. Each decision depends only on the forces of the stroke
// itself, so a signal that's delayed has the same strokes, delayed by the same number of samples.

import ./recording { Channel }
import ./tuning { Settings }

// One pull of a paddle.
pub data Stroke {
  // Its first sample in the water.
  entry: Size,
  // Its last sample in the water.
  exit: Size,
  // Its greatest force.
  peak: F32,
} where entry <= exit

pub spec fn in_order(strokes: [Stroke]) -> Bool {
  every later in 0..strokes.size {
    every earlier in 0..later { strokes[earlier].exit < strokes[later].entry }
  }
}

pub fn find_strokes(channel: Channel, settings: Settings) -> List<Stroke> {
  claim in_order(result)
  claim every stroke in result { stroke.exit < channel.sample_count() }

  var strokes = List<Stroke>(), first: Size = 0
  while first < channel.sample_count() {
    invariant in_order(strokes)
    invariant every stroke in strokes { stroke.exit < min(first, channel.sample_count()) }

    if channel.force(first) < settings.water_force {
      first += 1
      continue
    }

    last = last_in_water(channel, first, settings)

    // If the recording cuts a stroke off, its entry, exit or peak isn't known.
    is_whole = first > 0 and last < channel.sample_count() - 1
    if is_whole and stroke_within(channel, first, last, settings) is some(stroke) {
      strokes.push(stroke)
    }

    first = last + 1
  }

  strokes
}

// Returns the last sample of the spell in the water that begins at `first`.
fn last_in_water(channel: Channel, first: Size, settings: Settings) -> Size {
  require first < channel.sample_count()
  claim first <= result < channel.sample_count()

  var last = first
  for sample in first + 1..channel.sample_count() {
    if channel.force(sample) >= settings.water_force {
      last = sample
    } else if sample - last > settings.max_dip {
      break
    }
  }

  last
}

// Returns the stroke in a spell in the water, or none if it's too weak, too short or too long.
fn stroke_within(channel: Channel, first: Size, last: Size, settings: Settings) -> Stroke? {
  require first <= last < channel.sample_count()
  claim if result is some(stroke) { first <= stroke.entry and stroke.exit <= last }

  var peak = channel.force(first)
  for sample in first..=last { peak = max(peak, channel.force(sample)) }
  if peak < settings.min_peak { return none }

  edge = peak * settings.edge_share
  var entry = first, exit = last
  while entry < exit and channel.force(entry) < edge { entry += 1 }
  while entry < exit and channel.force(exit) < edge { exit -= 1 }
  if not settings.min_length <= exit - entry + 1 <= settings.max_length { return none }

  Stroke { entry, exit, peak }
}
