// Measures a seat's stroke period, and finds where the seat broke its rhythm.

import ./detection { Stroke, in_order }
import ./tuning { Percent }

// A period is the median of a gap and this many on each side of it. A median ignores a side change
// or a missed stroke, and still follows a sudden change of pace.
const gaps_each_side = 4

// One seat's strokes, and the stroke period at each of them.
pub type Rhythm { pub readonly strokes: List<Stroke>, pub readonly periods: List<Size> }
  where periods.size == strokes.size
  claim in_order(@strokes)
  claim every period in @periods { is_period_of(@strokes, period) }

// A period is one of the real gaps between entries. A lone stroke's is 0.
pub spec fn is_period_of(strokes: [Stroke], period: Int) -> Bool {
  if strokes.size < 2 { return period == 0 }
  any i in 0..strokes.size - 1 { period == strokes[i + 1].entry - strokes[i].entry }
}

pub fn Rhythm.new(take strokes: List<Stroke>) -> Rhythm {
  proved require in_order(strokes)
  claim identical(result.strokes, old strokes)

  periods = List.filled_by(strokes.size, index => period_at(strokes, index))
  Rhythm { strokes, periods }
}

fn period_at(strokes: [Stroke], index: Size) -> Size {
  require index < strokes.size
  proved require in_order(strokes)
  claim is_period_of(strokes, result)

  if strokes.size < 2 { return 0 }

  first = max(index - gaps_each_side, 0)
  end = min(index + gaps_each_side + 1, strokes.size - 1)
  var gaps = List.filled_by(end - first, i => gap_after(strokes, first + i))
  gaps.sort()

  // Of two middle gaps this takes the shorter, since the longer may be a pause.
  gaps[(gaps.size - 1) / 2]
}

fn gap_after(strokes: [Stroke], index: Size) -> Int {
  require index + 1 < strokes.size

  strokes[index + 1].entry - strokes[index].entry
}

// Returns whether the next entry comes more than `percent` of a period after this stroke's.
pub fn Rhythm.pauses_after(self, index: Size, percent: Percent) -> Bool {
  require index < @strokes.size

  index + 1 < @strokes.size
    and i128(gap_after(@strokes, index)) * 100 > i128(@periods[index]) * percent
}

// Returns whether this is the last stroke before a pause, or the first after one.
pub fn Rhythm.is_beside_pause(self, index: Size, percent: Percent) -> Bool {
  require index < @strokes.size

  @pauses_after(index, percent) or (index > 0 and @pauses_after(index - 1, percent))
}
