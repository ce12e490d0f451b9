// Finds the strokes in one seat's forces. No decision depends on the recording as a whole, so a
// signal that's delayed has the same strokes, delayed by the same number of samples.

part delay

import ./recording { Channel, Seat }
import ./rules
import ./tuning { Settings }

// One pull of a paddle.
pub data Stroke {
  // Its first sample in the water.
  entry: Size,
  // Its last sample in the water.
  exit: Size,
  // Its greatest force.
  peak: F32,
} where entry <= exit

pub spec fn in_order(strokes: [Stroke]) -> Bool {
  every later in 0..strokes.size {
    every earlier in 0..later { strokes[earlier].exit < strokes[later].entry }
  }
}

pub fn find_strokes(channel: Channel, settings: Settings) -> List<Stroke> {
  claim in_order(result)
  claim identical(result, strokes_from(channel, 0, settings))
  claim every stroke in result {
    rules.is_real_stroke(stroke, channel.forces, channel.seat, settings)
  }

  var strokes = List<Stroke>(), first: Size = 0
  while first < channel.sample_count() {
    invariant identical(
      strokes + strokes_from(channel, first, settings),
      strokes_from(channel, 0, settings),
    )
    invariant every stroke in strokes { stroke.exit < min(first, channel.sample_count()) }

    if channel.force(first) < settings.water_force {
      first += 1
      continue
    }

    (peak_at, exit) = follow_to_exit(channel, first, settings)
    if stroke_in(channel, first, peak_at, exit, settings) is some(stroke) { strokes.push(stroke) }
    first = exit + 1
  }

  strokes
}

// The samples at which a stroke could enter without being cut off by an end of the recording.
pub data Coverage { from: Size, until: Size }

// It leaves out any time that the blade is in the water at either end, up to the longest stroke.
pub fn coverage_of(channel: Channel, settings: Settings) -> Coverage {
  spec count = channel.sample_count()
  claim min(settings.max_dip + 1, count) <= result.from
  claim result.from <= max(settings.max_dip, 2 * settings.min_length) + settings.max_length + 1
  claim count - settings.max_dip - settings.max_length <= result.until <= count
  claim every entry in 0..result.until {
    not rules.runs_off_the_end(entry, channel.forces, channel.seat, settings)
  }

  (end, water) = (channel.sample_count(), settings.water_force)
  if end == 0 { return Coverage { from: 0, until: 0 } }

  start = min(run_up(channel, settings), end - 1)
  stop = max(end - settings.max_dip, 0)
  Coverage {
    from: trace_on(channel, start, min(start + settings.max_length, end - 1), water, settings) + 1,
    until: trace_back(channel, max(stop - settings.max_length, 0), end, water, settings),
  }
}

// Returns the force from which a pull with this peak is in the water. Because it rises with the
// peak, pulls stay apart even before the sensor's zero is known.
fn edge_force(peak: F32, settings: Settings) -> F32 {
  max(settings.water_force, peak * settings.edge_share)
}

spec fn is_peak(channel: Channel, first: Int, peak_at: Int, last: Int) -> Bool {
  every at in first..last + 1 {
    not rules.force_at(channel.forces, channel.seat, at)
      > rules.force_at(channel.forces, channel.seat, peak_at)
  }
}

// Returns the samples of the peak and the exit of the next pull.
fn follow_to_exit(channel: Channel, first: Size, settings: Settings) -> (Size, Size) {
  require first < channel.sample_count()
  claim first <= result.0 <= result.1 < channel.sample_count()
  claim is_peak(channel, first, result.0, result.1)
  claim result == followed(channel, first + 1, first, first, settings)

  var peak = channel.force(first), peak_at = first, exit = first
  for sample in first + 1..channel.sample_count() {
    invariant identical(peak, channel.force(peak_at))
      and is_peak(channel, first, peak_at, sample - 1)
    invariant followed(channel, sample, peak_at, exit, settings)
      == followed(channel, first + 1, first, first, settings)

    force = channel.force(sample)

    // A new peak is always over the edge. Saying so here saves proving that of floats.
    if force >= edge_force(peak, settings) or force > peak {
      exit = sample
      if force > peak { (peak, peak_at) = (force, sample) }
    } else if sample - exit > settings.max_dip {
      break
    }
  }

  (peak_at, exit)
}

// Returns the stroke in the pull from `first` to `last`, or none if that pull isn't one.
fn stroke_in(
  channel: Channel,
  first: Size,
  peak_at: Size,
  last: Size,
  settings: Settings,
) -> Stroke? {
  require first <= peak_at <= last < channel.sample_count()
  proved require is_peak(channel, first, peak_at, last)
  claim if result is some(stroke) {
    first <= stroke.entry
      and stroke.exit <= last
      and rules.is_real_stroke(stroke, channel.forces, channel.seat, settings)
  }

  peak = channel.force(peak_at)
  rough_edge = edge_force(peak, settings)
  pull = Stroke {
    entry: trace_back(channel, first, peak_at, rough_edge, settings),
    exit: last,
    peak,
  }

  if not is_whole(pull, channel, rough_edge, settings) { return none }
  if not is_paddling(pull, 0.0, settings) { return none }

  zero = zero_before(channel, pull.entry, rough_edge, settings)
  if zero == 0.0 { return pull }

  // A raised zero makes the pull cross the rough edge early. If the zero is near that edge, the
  // pull even takes in the noise around the stroke.
  edge = zero + edge_force(peak - zero, settings)
  stroke = Stroke {
    entry: trace_back(channel, pull.entry, peak_at, edge, settings),
    exit: trace_on(channel, peak_at, last, edge, settings),
    peak,
  }

  if is_paddling(stroke, zero, settings) { stroke } else { none }
}

// Returns how far back from `from` the force stays at `edge` or above, apart from short dips.
fn trace_back(channel: Channel, limit: Size, from: Size, edge: F32, settings: Settings) -> Size {
  require limit <= from <= channel.sample_count()
  claim limit <= result <= from
  claim every at in max(result - 1 - settings.max_dip, limit)..result {
    not channel.force(at) >= edge
  }

  claim result == traced_back(channel, limit, from, from, edge, settings)

  var entry = from
  for sample in reverse limit..from {
    if channel.force(sample) >= edge {
      entry = sample
    } else if entry - sample > settings.max_dip {
      break
    }
  }

  entry
}

// Does the same as `trace_back`, going forward.
fn trace_on(channel: Channel, from: Size, limit: Size, edge: F32, settings: Settings) -> Size {
  require from <= limit < channel.sample_count()
  claim from <= result <= limit
  claim result == traced_on(channel, from + 1, limit, from, edge, settings)

  var exit = from
  for sample in from + 1..limit + 1 {
    invariant traced_on(channel, sample, limit, exit, edge, settings)
      == traced_on(channel, from + 1, limit, from, edge, settings)

    if channel.force(sample) >= edge {
      exit = sample
    } else if sample - exit > settings.max_dip {
      break
    }
  }

  exit
}

// Returns what the sensor reads in the air, from a few readings over the two `min_length`s before a
// pull. It takes a low one, since the nearest are on the pull's own rise, but not the lowest, which
// may be a glitch.
fn zero_before(channel: Channel, entry: Size, edge: F32, settings: Settings) -> F32 {
  require entry < channel.sample_count()

  var air = List.filled_by(
    zero_readings,
    i => reading(channel, entry - 1 - look_back(i, settings), settings),
  )

  // A reading that's over the edge may be part of the stroke before.
  air.retain(force => force < edge)
  if air.is_empty() { return 0.0 }
  air.sort()
  air[(air.size - 1) / 3]
}

const zero_readings = 8

// Returns how far before the nearest of the zero's readings this one is.
fn look_back(index: Size, settings: Settings) -> Int {
  require index < zero_readings

  index * settings.min_length / 4
}

// Faint readings count as 0, so that a good sensor's noise doesn't move its edges. Before the
// recording starts, the sensor is taken to read what it does at first, which `run_up` only allows
// if that's 0.
fn reading(channel: Channel, sample: Int, settings: Settings) -> F32 {
  require max(sample, 0) < channel.sample_count()

  force = channel.force(max(sample, 0))
  if force < settings.water_force / 2.0 { 0.0 } else { force }
}

// Returns the last sample at which a pull enters too soon to be measured. Unless the sensor starts
// at 0, its zero has to be read, since the first reading may be the pull's own rise.
fn run_up(channel: Channel, settings: Settings) -> Int {
  require channel.sample_count() > 0

  if reading(channel, 0, settings) == 0.0 { return settings.max_dip }
  max(settings.max_dip, look_back(zero_readings - 1, settings))
}

// A pull isn't whole if it's only the tail of a stronger one, or if the recording may have cut it
// off. What looks like air at an end could be a dip, unless it lasts for longer than one.
fn is_whole(pull: Stroke, channel: Channel, edge: F32, settings: Settings) -> Bool {
  require pull.exit < channel.sample_count()

  pull.entry > run_up(channel, settings)
    and channel.sample_count() - 1 - pull.exit > settings.max_dip
    and channel.force(pull.entry - 1) < edge
}

// Splashes are too weak, knocks are too short, and steering is too long.
fn is_paddling(pull: Stroke, zero: F32, settings: Settings) -> Bool {
  pull.peak - zero >= settings.min_peak
    and settings.min_length <= pull.exit - pull.entry + 1 <= settings.max_length
}
