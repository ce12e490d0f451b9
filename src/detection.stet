// Finds the strokes in one seat's forces. No decision depends on the recording as a whole, so a
// signal that's delayed has the same strokes, delayed by the same number of samples.

part delay

import ./rules
import ./tuning { Settings }
import ./zeroing { Signal }

// One pull of a paddle.
pub data Stroke {
  // Its first sample in the water.
  entry: Size,
  // Its last sample in the water.
  exit: Size,
  // Its greatest force, measured from the sensor's zero.
  peak: F32,
} where entry <= exit

pub spec fn in_order(strokes: [Stroke]) -> Bool {
  every later in 0..strokes.size {
    every earlier in 0..later { strokes[earlier].exit < strokes[later].entry }
  }
}

pub fn find_strokes(signal: Signal, settings: Settings) -> List<Stroke> {
  claim in_order(result)
  claim identical(result, strokes_from(signal, 0, settings))
  claim every stroke in result { rules.is_real_stroke(stroke, signal.forces, settings) }

  var strokes = List<Stroke>(), first: Size = 0
  while first < signal.sample_count() {
    invariant identical(
      strokes + strokes_from(signal, first, settings),
      strokes_from(signal, 0, settings),
    )
    invariant every stroke in strokes { stroke.exit < min(first, signal.sample_count()) }

    if signal.force(first) < settings.water_force {
      first += 1
      continue
    }

    (peak_at, exit) = follow_to_exit(signal, first, settings)
    if stroke_in(signal, first, peak_at, exit, settings) is some(stroke) { strokes.push(stroke) }
    first = exit + 1
  }

  strokes
}

// The samples at which a stroke could enter without being cut off by an end of the recording.
pub data Coverage { from: Size, until: Size }

// It leaves out any time that the blade is in the water at either end, up to the longest stroke.
pub fn coverage_of(signal: Signal, settings: Settings) -> Coverage {
  spec count = signal.sample_count()
  claim min(settings.max_dip + 1, count) <= result.from
  claim result.from <= max(settings.max_dip, signal.blind_until) + settings.max_length + 1
  claim count - settings.max_dip - settings.max_length <= result.until <= count
  claim every entry in 0..result.until {
    not rules.runs_off_the_end(entry, signal.forces, settings)
  }

  (end, water) = (signal.sample_count(), settings.water_force)
  if end == 0 { return Coverage { from: 0, until: 0 } }

  start = min(max(settings.max_dip, signal.blind_until), end - 1)
  stop = max(end - settings.max_dip, 0)
  Coverage {
    from: trace_on(signal, start, min(start + settings.max_length, end - 1), water, settings) + 1,
    until: trace_back(signal, max(stop - settings.max_length, 0), end, water, settings),
  }
}

// Returns the force from which a pull with this peak is in the water.
fn edge_force(peak: F32, settings: Settings) -> F32 {
  max(settings.water_force, peak * settings.edge_share)
}

spec fn is_peak(signal: Signal, first: Int, peak_at: Int, last: Int) -> Bool {
  every at in first..last + 1 {
    not rules.force_in(signal.forces, at) > rules.force_in(signal.forces, peak_at)
  }
}

// Returns the samples of the peak and the exit of the next pull.
fn follow_to_exit(signal: Signal, first: Size, settings: Settings) -> (Size, Size) {
  require first < signal.sample_count()
  claim first <= result.0 <= result.1 < signal.sample_count()
  claim is_peak(signal, first, result.0, result.1)
  claim result == followed(signal, first + 1, first, first, settings)

  var peak = signal.force(first), peak_at = first, exit = first
  for sample in first + 1..signal.sample_count() {
    invariant identical(peak, signal.force(peak_at)) and is_peak(signal, first, peak_at, sample - 1)
    invariant followed(signal, sample, peak_at, exit, settings)
      == followed(signal, first + 1, first, first, settings)

    force = signal.force(sample)

    // A new peak is always over the edge. Saying so here saves proving that of floats.
    if force >= edge_force(peak, settings) or force > peak {
      exit = sample
      if force > peak { (peak, peak_at) = (force, sample) }
    } else if sample - exit > settings.max_dip {
      break
    }
  }

  (peak_at, exit)
}

// Returns the stroke in the pull from `first` to `last`, or none if that pull isn't one.
fn stroke_in(
  signal: Signal,
  first: Size,
  peak_at: Size,
  last: Size,
  settings: Settings,
) -> Stroke? {
  require first <= peak_at <= last < signal.sample_count()
  proved require is_peak(signal, first, peak_at, last)
  claim if result is some(stroke) {
    first <= stroke.entry
      and stroke.exit <= last
      and rules.is_real_stroke(stroke, signal.forces, settings)
  }

  peak = signal.force(peak_at)
  edge = edge_force(peak, settings)
  pull = Stroke { entry: trace_back(signal, first, peak_at, edge, settings), exit: last, peak }
  if is_whole(pull, signal, edge, settings) and is_paddling(pull, settings) { pull } else { none }
}

// Returns how far back from `from` the force stays at `edge` or above, apart from short dips.
fn trace_back(signal: Signal, limit: Size, from: Size, edge: F32, settings: Settings) -> Size {
  require limit <= from <= signal.sample_count()
  claim limit <= result <= from
  claim every at in max(result - 1 - settings.max_dip, limit)..result {
    not signal.force(at) >= edge
  }

  claim result == traced_back(signal, limit, from, from, edge, settings)

  var entry = from
  for sample in reverse limit..from {
    if signal.force(sample) >= edge {
      entry = sample
    } else if entry - sample > settings.max_dip {
      break
    }
  }

  entry
}

// Does the same as `trace_back`, going forward.
fn trace_on(signal: Signal, from: Size, limit: Size, edge: F32, settings: Settings) -> Size {
  require from <= limit < signal.sample_count()
  claim from <= result <= limit

  var exit = from
  for sample in from + 1..limit + 1 {
    if signal.force(sample) >= edge {
      exit = sample
    } else if sample - exit > settings.max_dip {
      break
    }
  }

  exit
}

// A pull isn't whole if it's only the tail of a stronger one, or if the recording may have cut it
// off. What looks like air at an end could be a dip, unless it lasts for longer than one.
fn is_whole(pull: Stroke, signal: Signal, edge: F32, settings: Settings) -> Bool {
  require pull.exit < signal.sample_count()

  pull.entry > max(settings.max_dip, signal.run_up)
    and signal.sample_count() - 1 - pull.exit > settings.max_dip
    and signal.force(pull.entry - 1) < edge
}

// Splashes are too weak, knocks are too short, and steering is too long.
fn is_paddling(pull: Stroke, settings: Settings) -> Bool {
  pull.peak >= settings.min_peak
    and settings.min_length <= pull.exit - pull.entry + 1 <= settings.max_length
}
