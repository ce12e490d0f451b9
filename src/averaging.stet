// Averages the timing and the shape of the strokes that it's given.

import ./detection { Stroke }
import ./tuning { ShapePoints }
import ./zeroing { Signal }

// A seat's average stroke. Times are in samples, and a positive offset is late. Forces are measured
// from the sensor's zero.
pub data Average {
  // How many strokes were averaged.
  stroke_count: Size,
  entry_offset: F64,
  // The standard deviation of the entry offsets. A paddler can be on time on average, yet ragged.
  entry_spread: F64,
  exit_offset: F64,
  // The force at evenly spaced points, from the seat's own entry to its own exit.
  shape: List<F64>,
  // The same strokes on the lead's clock, where a late seat lies to the right. The lead enters a
  // quarter of the way along, and exits at three quarters. Outside a stroke, its force counts as 0.
  shape_against_lead: List<F64>,
}

pub data PairedStroke { own: Stroke, lead: Stroke }

pub fn average_of(pairs: [PairedStroke], signal: Signal, points: ShapePoints) -> Average? {
  require every pair in pairs { pair.own.exit < signal.sample_count() }
  claim (result is none) == pairs.is_empty()
  claim if result is some(average) { average.stroke_count == pairs.size }

  if pairs.is_empty() { return none }

  entry_offsets = pairs.map(pair => F64(pair.own.entry - pair.lead.entry))
  entry_offset = mean(entry_offsets)
  Average {
    stroke_count: pairs.size,
    entry_offset,
    entry_spread: mean(entry_offsets.map(offset => (offset - entry_offset).powi(2))).sqrt(),
    exit_offset: mean(pairs.map(pair => F64(pair.own.exit - pair.lead.exit))),
    shape: mean_shape(pairs, signal, points, own_window),
    shape_against_lead: mean_shape(pairs, signal, points, lead_window),
  }
}

fn mean(values: [F64]) -> F64 { values.sum() / F64(values.size) }

// The time that a shape covers, in samples after the seat's own entry. If it were counted from the
// start of the recording, a stroke and its delayed copy would be rounded differently.
type Window { start: F64, length: F64 }

fn own_window(pair: PairedStroke) -> Window {
  Window { start: 0.0, length: F64(pair.own.exit - pair.own.entry) }
}

fn lead_window(pair: PairedStroke) -> Window {
  length = F64(pair.lead.exit - pair.lead.entry)
  Window { start: F64(pair.lead.entry - pair.own.entry) - length / 2.0, length: length * 2.0 }
}

fn mean_shape(
  pairs: [PairedStroke],
  signal: Signal,
  points: ShapePoints,
  window_for: fn(PairedStroke) -> Window,
) -> List<F64> {
  require every pair in pairs { pair.own.exit < signal.sample_count() }

  var totals = List.filled(points, 0.0)
  for pair in pairs {
    window = window_for(pair)
    for point in 0..points {
      // Dividing last makes a point that falls on the entry or the exit land on it exactly.
      time = window.start + window.length * F64(point) / F64(points - 1)
      totals[point] += force_during(pair.own, signal, time)
    }
  }

  totals.map(total => total / F64(pairs.size))
}

// Interpolates between a stroke's samples. It reads no others, so a neighboring stroke that was
// left out can't leak into an average.
fn force_during(stroke: Stroke, signal: Signal, time: F64) -> F64 {
  require stroke.exit < signal.sample_count()

  before = time.floor().to_int(0, stroke.exit - stroke.entry) else return 0.0
  after = time.ceil().to_int(0, stroke.exit - stroke.entry) else return 0.0
  from = F64(signal.force(stroke.entry + before))
  to = F64(signal.force(stroke.entry + after))
  from + (to - from) * (time - F64(before))
}
