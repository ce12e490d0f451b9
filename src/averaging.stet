// Averages the timing and the shape of the strokes that it's given.

import ./detection { Stroke }
import ./sides { Side }
import ./tuning { ShapePoints }

// A seat's average stroke. Times are in samples, and a positive offset is late. Forces are measured
// from the sensor's zero.
pub data Average {
  // How many strokes were averaged.
  stroke_count: Size,
  entry_offset: F64,
  // The standard deviation of the entry offsets. A paddler can be on time on average, yet ragged.
  entry_spread: F64,
  exit_offset: F64,
  // The force at evenly spaced points, from the seat's own entry to its own exit.
  shape: List<F64>,
  // The same strokes on the lead's clock, where a late seat lies to the right. The lead enters a
  // quarter of the way along, and exits at three quarters. Outside a stroke, its force counts as 0.
  shape_against_lead: List<F64>,
}

// A seat's stroke, the lead stroke that it's paired with, and the seat's own side.
pub data PairedStroke { own: Stroke, lead: Stroke, side: Side }

// A stroke with its two shapes, which are worked out once for all the averages that it's in.
pub data Stretched { pair: PairedStroke, shape: List<F64>, shape_against_lead: List<F64> }

// `forces` runs from the seat's own entry to its exit.
pub fn stretch(pair: PairedStroke, forces: [F32], points: ShapePoints) -> Stretched {
  require forces.size == pair.own.exit - pair.own.entry + 1

  Stretched {
    pair,
    shape: shape_in(own_window(pair), forces, points),
    shape_against_lead: shape_in(lead_window(pair), forces, points),
  }
}

// The strokes of one average, and the sums of their shapes.
pub type Tally {
  pub readonly pairs: List<PairedStroke>,
  shape: List<F64>,
  shape_against_lead: List<F64>,
}

pub fn Tally.new() -> Tally { Tally { pairs: [], shape: [], shape_against_lead: [] } }

pub fn Tally.add(edit self, stroke: Stretched) {
  claim identical(@pairs, old @pairs + [stroke.pair])

  @pairs.push(stroke.pair)
  add_shape(edit @shape, stroke.shape)
  add_shape(edit @shape_against_lead, stroke.shape_against_lead)
}

fn add_shape(edit totals: List<F64>, shape: [F64]) {
  totals.grow_to(shape.size, 0.0)
  for point, force in shape { totals[point] += force }
}

pub fn Tally.average(self) -> Average? {
  claim (result is none) == @pairs.is_empty()
  claim if result is some(average) { average.stroke_count == @pairs.size }

  if @pairs.is_empty() { return none }

  entry_offsets = @pairs.map(pair => F64(pair.own.entry - pair.lead.entry))
  entry_offset = mean(entry_offsets)
  Average {
    stroke_count: @pairs.size,
    entry_offset,
    entry_spread: mean(entry_offsets.map(offset => (offset - entry_offset).powi(2))).sqrt(),
    exit_offset: mean(@pairs.map(pair => F64(pair.own.exit - pair.lead.exit))),
    shape: @shape.map(total => total / F64(@pairs.size)),
    shape_against_lead: @shape_against_lead.map(total => total / F64(@pairs.size)),
  }
}

// Some of a seat's strokes, and those of them that were on its own left and right.
pub data Tallies { all: Tally, left: Tally, right: Tally }

pub fn Tallies.new() -> Tallies { Tallies { all: Tally(), left: Tally(), right: Tally() } }

pub spec fn Tallies.has_added(self, before: Tallies, pairs: [PairedStroke]) -> Bool {
  identical(@all.pairs, before.all.pairs + pairs)
    and identical(@left.pairs, before.left.pairs + on_side(:left, pairs))
    and identical(@right.pairs, before.right.pairs + on_side(:right, pairs))
}

pub spec fn on_side(side: Side, pairs: [PairedStroke]) -> [PairedStroke] {
  pairs.filter(pair => pair.side == side)
}

pub fn Tallies.add(edit self, stroke: Stretched) {
  @all.add(stroke)
  match stroke.pair.side {
    :left => @left.add(stroke)
    :right => @right.add(stroke)
    :unknown => {}
  }
}

fn mean(values: [F64]) -> F64 { values.sum() / F64(values.size) }

// The time that a shape covers, in samples after the seat's own entry. If it were counted from the
// start of the recording, a stroke and its delayed copy would be rounded differently.
type Window { start: F64, length: F64 }

fn own_window(pair: PairedStroke) -> Window {
  Window { start: 0.0, length: F64(pair.own.exit - pair.own.entry) }
}

fn lead_window(pair: PairedStroke) -> Window {
  length = F64(pair.lead.exit - pair.lead.entry)
  Window { start: F64(pair.lead.entry - pair.own.entry) - length / 2.0, length: length * 2.0 }
}

fn shape_in(window: Window, forces: [F32], points: ShapePoints) -> List<F64> {
  require forces.size > 0

  List.filled_by(points, point => {
    // Dividing last makes a point that falls on the entry or the exit land on it exactly.
    force_at(window.start + window.length * F64(point) / F64(points - 1), forces)
  })
}

// Interpolates between a stroke's samples. It has no others, so a neighboring stroke that was left
// out can't leak into an average.
fn force_at(time: F64, forces: [F32]) -> F64 {
  require forces.size > 0

  before = time.floor().to_int(0, forces.size - 1) else return 0.0
  (from, share) = (F64(forces[before]), time - time.floor())
  to = forces.get(before + 1) else return if share == 0.0 { from } else { 0.0 }
  from + (F64(to) - from) * share
}
