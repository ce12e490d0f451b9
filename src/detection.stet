// Finds the strokes in one seat's forces. No decision depends on the recording as a whole, so a
// signal that's delayed has the same strokes, delayed by the same number of samples.

import ./recording { Channel }
import ./tuning { Settings }

// One pull of a paddle.
pub data Stroke {
  // Its first sample in the water.
  entry: Size,
  // Its last sample in the water.
  exit: Size,
  // Its greatest force.
  peak: F32,
} where entry <= exit

pub spec fn in_order(strokes: [Stroke]) -> Bool {
  every later in 0..strokes.size {
    every earlier in 0..later { strokes[earlier].exit < strokes[later].entry }
  }
}

pub fn find_strokes(channel: Channel, settings: Settings) -> List<Stroke> {
  claim in_order(result)
  claim every stroke in result { stroke.exit < channel.sample_count() }

  var strokes = List<Stroke>(), first: Size = 0
  while first < channel.sample_count() {
    invariant every stroke in strokes { stroke.exit < min(first, channel.sample_count()) }

    if channel.force(first) < settings.water_force {
      first += 1
      continue
    }

    (peak_at, exit) = follow_to_exit(channel, first, settings)
    entry = trace_back_to_entry(channel, first, peak_at, settings)
    pull = Stroke { entry, exit, peak: channel.force(peak_at) }
    if is_whole(pull, channel, settings) and is_paddling(pull, settings) { strokes.push(pull) }
    first = exit + 1
  }

  strokes
}

// Returns the force from which a pull with this peak is in the water. Because it rises with the
// peak, strokes stay apart even if the sensor's zero drifts above `water_force`.
fn edge_force(peak: F32, settings: Settings) -> F32 {
  max(settings.water_force, peak * settings.edge_share)
}

// Returns the samples of the peak and the exit of the next pull.
fn follow_to_exit(channel: Channel, first: Size, settings: Settings) -> (Size, Size) {
  require first < channel.sample_count()
  claim first <= result.0 <= result.1 < channel.sample_count()

  var peak = channel.force(first), peak_at = first, exit = first
  for sample in first + 1..channel.sample_count() {
    force = channel.force(sample)
    if force >= edge_force(peak, settings) {
      exit = sample
      if force > peak { (peak, peak_at) = (force, sample) }
    } else if sample - exit > settings.max_dip {
      break
    }
  }

  (peak_at, exit)
}

fn trace_back_to_entry(channel: Channel, first: Size, peak_at: Size, settings: Settings) -> Size {
  require first <= peak_at < channel.sample_count()
  claim first <= result <= peak_at

  edge = edge_force(channel.force(peak_at), settings)
  var entry = peak_at
  for sample in reverse first..peak_at {
    if channel.force(sample) >= edge {
      entry = sample
    } else if entry - sample > settings.max_dip {
      break
    }
  }

  entry
}

// A pull isn't whole if the recording cuts it off, or if it's only the tail of a stronger one.
fn is_whole(pull: Stroke, channel: Channel, settings: Settings) -> Bool {
  pull.entry > 0
    and pull.exit < channel.sample_count() - 1
    and channel.force(pull.entry - 1) < edge_force(pull.peak, settings)
}

// Splashes are too weak, knocks are too short, and steering is too long.
fn is_paddling(pull: Stroke, settings: Settings) -> Bool {
  pull.peak >= settings.min_peak
    and settings.min_length <= pull.exit - pull.entry + 1 <= settings.max_length
}
