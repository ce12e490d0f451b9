// Finds the strokes in one seat's forces. No decision depends on the recording as a whole, so a
// signal that's delayed has the same strokes, delayed by the same number of samples.

part lag/delayed_strokes

import ./knocks { are_held_forces, held_forces }
import ./lag/exact_lag { are_delayed_forces, are_delayed_strokes, is_delayed_signal }
import ./rules
import ./tuning { Settings }
import ./zero/zeroing { Signal }

// One pull of a paddle.
pub data Stroke {
  // Its first sample in the water.
  entry: Size,
  // Its last sample in the water.
  exit: Size,
  // The greatest force that it holds for longer than a knock, across any short dropouts. It's
  // measured from the sensor's zero.
  peak: F32,
} where entry <= exit

pub spec fn in_order(strokes: [Stroke]) -> Bool {
  every later in 0..strokes.size {
    every earlier in 0..later { strokes[earlier].exit < strokes[later].entry }
  }
}

pub fn find_strokes(signal: Signal, settings: Settings) -> List<Stroke> {
  proved require every force in signal.forces { force.is_finite() }
  claim in_order(result)
  claim identical(
    result,
    strokes_from(signal, held_forces(signal, settings.max_knock), 0, settings),
  )
  claim every stroke in result {
    rules.is_real_stroke(stroke, signal.forces, signal.dropouts, settings)
  }

  held = held_forces(signal, settings.max_knock)
  var strokes = List<Stroke>(), first: Size = 0
  while first < held.size {
    invariant identical(
      strokes + strokes_from(signal, held, first, settings),
      strokes_from(signal, held, 0, settings),
    )
    invariant every stroke in strokes { stroke.exit < first }

    if held[first] < settings.water_force {
      first += 1
      continue
    }

    (peak_at, last) = follow_pull(held, first, settings)
    if stroke_in(signal, held, first, peak_at, last, settings) is some(stroke) {
      strokes.push(stroke)
    }

    first = last + settings.max_knock + 1
  }

  strokes
}

// The samples at which a stroke could enter without being cut off by an end of the recording.
pub data Coverage { from: Size, until: Size }

// It leaves out any time that the blade is in the water at either end, up to the longest stroke.
pub fn coverage_of(signal: Signal, settings: Settings) -> Coverage {
  spec count = signal.sample_count()
  claim min(settings.max_dip + 1, count) <= result.from
  claim result.from <= max(settings.max_dip, signal.blind_until) + settings.max_length + 1
  claim count - settings.max_dip - settings.max_knock - settings.max_length <= result.until <= count
  claim every entry in 0..result.until {
    not rules.runs_off_the_end(entry, signal.forces, settings)
  }

  (end, water, dip) = (signal.sample_count(), settings.water_force, settings.max_dip)
  if end == 0 { return Coverage { from: 0, until: 0 } }

  start = min(max(settings.max_dip, signal.blind_until), end - 1)
  stop = max(end - held_dip(settings), 0)
  Coverage {
    from: trace_on(signal.forces, start, min(start + settings.max_length, end - 1), water, dip) + 1,
    until: trace_back(signal.forces, max(stop - settings.max_length, 0), end, water, dip),
  }
}

// Returns the force from which a pull with this peak is in the water.
fn edge_force(peak: F32, settings: Settings) -> F32 {
  max(settings.water_force, peak * settings.edge_share)
}

// A new peak is always over the edge. Saying so here saves proving that of floats.
fn is_in_water(force: F32, peak: F32, settings: Settings) -> Bool {
  force >= edge_force(peak, settings) or force > peak
}

// Returns how long a dip can be in the held forces, where it begins sooner by a knock.
fn held_dip(settings: Settings) -> Int { settings.max_dip + settings.max_knock }

spec fn is_peak(held: [F32], first: Int, peak_at: Int, last: Int) -> Bool {
  every at in first..last + 1 { not rules.force_in(held, at) > rules.force_in(held, peak_at) }
}

// Returns where the next pull has its greatest held force, and its last in the water.
fn follow_pull(held: [F32], first: Size, settings: Settings) -> (Size, Size) {
  require first < held.size
  claim first <= result.0 <= result.1 < held.size
  claim is_peak(held, first, result.0, result.1)
  claim result == followed(held, first + 1, first, first, settings)

  var peak = held[first], peak_at = first, last = first
  for sample in first + 1..held.size {
    invariant identical(peak, held[peak_at]) and is_peak(held, first, peak_at, sample - 1)
    invariant followed(held, sample, peak_at, last, settings)
      == followed(held, first + 1, first, first, settings)

    force = held[sample]
    if is_in_water(force, peak, settings) {
      last = sample
      if force > peak { (peak, peak_at) = (force, sample) }
    } else if sample - last > held_dip(settings) {
      break
    }
  }

  (peak_at, last)
}

// Returns the stroke in the held forces from `first` to `last`, or none if that pull isn't one.
fn stroke_in(
  signal: Signal,
  held: [F32],
  first: Size,
  peak_at: Size,
  last: Size,
  settings: Settings,
) -> Stroke? {
  require first <= peak_at <= last < held.size
  require last + settings.max_knock < signal.sample_count()
  proved require is_peak(held, first, peak_at, last)
  claim if result is some(stroke) {
    first <= stroke.entry
      and stroke.exit == last + settings.max_knock
      and if are_held_forces(held, signal, settings.max_knock) {
        rules.is_real_stroke(stroke, signal.forces, signal.dropouts, settings)
      }
  }

  peak = held[peak_at]
  pull = Stroke {
    entry: trace_back(held, first, peak_at, edge_force(peak, settings), held_dip(settings)),
    exit: last + settings.max_knock,
    peak,
  }

  if is_whole(pull, signal, held, settings) and is_paddling(pull, settings) { pull } else { none }
}

// Returns how far back from `from` the force stays at `edge` or above, apart from short dips.
fn trace_back(forces: [F32], limit: Size, from: Size, edge: F32, max_dip: Int) -> Size {
  require limit <= from <= forces.size, max_dip >= 0
  claim limit <= result <= from
  claim every at in max(result - 1 - max_dip, limit)..result { not forces[at] >= edge }
  claim result == traced_back(forces, limit, from, from, edge, max_dip)

  var entry = from
  for sample in reverse limit..from {
    if forces[sample] >= edge { entry = sample } else if entry - sample > max_dip { break }
  }

  entry
}

// Does the same as `trace_back`, going forward.
fn trace_on(forces: [F32], from: Size, limit: Size, edge: F32, max_dip: Int) -> Size {
  require from <= limit < forces.size
  claim from <= result <= limit

  var exit = from
  for sample in from + 1..limit + 1 {
    if forces[sample] >= edge { exit = sample } else if sample - exit > max_dip { break }
  }

  exit
}

// A pull isn't whole if it's only the tail of a stronger one, or if the recording may have cut it
// off. What looks like air at an end could be a dip, unless it lasts for longer than one.
fn is_whole(pull: Stroke, signal: Signal, held: [F32], settings: Settings) -> Bool {
  require pull.entry < held.size

  (before, after) = (pull.entry - settings.max_dip, pull.exit + settings.max_dip + 1)
  if pull.entry <= signal.run_up or before <= 0 or after >= signal.sample_count() { return false }

  not is_in_water(held[pull.entry - 1], pull.peak, settings)
    and not may_belong(signal, 0, before, pull, settings)
    and not may_belong(signal, after, signal.sample_count(), pull, settings)
}

// What looks like a knock at the very end of a recording could be more of the pull, beyond a dip.
fn may_belong(signal: Signal, from: Size, end: Size, pull: Stroke, settings: Settings) -> Bool {
  require from <= end <= signal.sample_count()

  end - from <= settings.max_knock and every at in from..end {
    signal.dropouts[at] or is_in_water(signal.force(at), pull.peak, settings)
  }
}

// Splashes are too weak, bumps are too short, and steering is too long.
fn is_paddling(pull: Stroke, settings: Settings) -> Bool {
  pull.peak >= settings.min_peak
    and settings.min_length <= pull.exit - pull.entry + 1 <= settings.max_length
}
