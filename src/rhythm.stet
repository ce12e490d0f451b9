// Measures a seat's stroke period, and finds where the seat broke its rhythm.

import ./detection { Stroke, in_order }
import ./median { lower_median }
import ./rules
import ./tuning { Settings }

// A period is the median of a gap and this many on each side of it. A median ignores a side change
// or a missed stroke, and still follows a sudden change of pace.
const gaps_each_side = 4

// One seat's strokes, the stroke period at each of them, and the settings that it was measured by.
pub type Rhythm {
  pub readonly strokes: List<Stroke>,
  pub readonly periods: List<Size>,
  pub readonly settings: Settings,
} where periods.size == strokes.size
  claim in_order(@strokes)
  claim every index, period in @periods { rules.is_real_period(@strokes, index, period, @settings) }
  claim rules.periods_are_medians(@strokes, @periods, @settings)

pub fn Rhythm.new(take strokes: List<Stroke>, settings: Settings) -> Rhythm {
  proved require in_order(strokes)
  claim identical(result.strokes, old strokes) and identical(result.settings, settings)

  // A stroke among rests borrows the seat's usual pace. If the seat never shows one, all that's
  // known is that no period could be shorter than the stroke itself.
  gap_count = max(strokes.size - 1, 0)
  usual = median_pace(strokes, 0, gap_count, settings)

  // Of two paddled gaps in a row, the shorter shows the pace.
  prove if usual is none {
    every near in 0..gap_count { not rules.is_paddled(strokes, near, settings) }
  }

  periods: List<Size> = List.filled_by(strokes.size, index => {
    first = max(index - gaps_each_side, 0)
    end = min(index + gaps_each_side + 1, gap_count)
    median_pace(strokes, first, end, settings)
      else usual
      else (strokes[index].exit - strokes[index].entry)
  })

  Rhythm { strokes, periods, settings }
}

// Returns the median of the gaps from `first` to `end` that show the pace, or none if none does.
fn median_pace(strokes: [Stroke], first: Size, end: Size, settings: Settings) -> Size? {
  require first <= end <= max(strokes.size - 1, 0)
  proved require in_order(strokes)
  claim if result is some(pace) {
    any near in first..end {
      rules.is_paddled(strokes, near, settings) and pace == rules.gap(strokes, near)
    }
  } else {
    every near in first..end { not rules.is_pace(strokes, near, settings) }
  }

  claim if result is some(pace) {
    rules.is_median(pace, rules.paces(strokes, first, end, settings))
  } else {
    rules.paces(strokes, first, end, settings).size == 0
  }

  var gaps = List<Int>()
  for near in first..end {
    invariant gaps == rules.paces(strokes, first, near, settings)

    if shows_the_pace(strokes, near, settings) { gaps.push(gap_after(strokes, near)) }
  }

  if gaps.is_empty() { return none }

  // The longer of two middle gaps may be a pause.
  lower_median(gaps)
}

// In short bursts, pauses can be most of the gaps, and would then be the median. So a gap is left
// out if it's a rest, or if it's long compared with the paddling on both sides of it.
fn shows_the_pace(strokes: [Stroke], index: Size, settings: Settings) -> Bool {
  proved require in_order(strokes)
  claim result == rules.is_pace(strokes, index, settings)

  gap = paddled_gap(strokes, index, settings) else return false
  before = paddled_gap(strokes, index - 1, settings)
  after = paddled_gap(strokes, index + 1, settings)
  if before is none and after is none { return true }

  not is_much_longer(gap, max(before else 0, after else 0), settings)
}

// Returns the gap after a stroke, or none if that's a rest or lies outside the strokes.
fn paddled_gap(strokes: [Stroke], index: Int, settings: Settings) -> Int? {
  if not 0 <= index < strokes.size - 1 or rests_after(strokes, index, settings) { return none }
  gap_after(strokes, index)
}

fn gap_after(strokes: [Stroke], index: Size) -> Int {
  require index + 1 < strokes.size

  strokes[index + 1].entry - strokes[index].entry
}

fn is_much_longer(gap: Int, usual: Int, settings: Settings) -> Bool {
  i128(gap) * 100 > i128(usual) * settings.pause_percent
}

// Returns whether the blade stays out for too long to be changing sides.
pub fn rests_after(strokes: [Stroke], index: Size, settings: Settings) -> Bool {
  require index + 1 < strokes.size

  strokes[index + 1].entry - strokes[index].exit > settings.max_side_change
}

// Returns whether the seat rests after this stroke, or takes much longer than its period.
pub fn Rhythm.pauses_after(self, index: Size) -> Bool {
  require index < @strokes.size

  if index + 1 == @strokes.size { return false }

  rests_after(@strokes, index, @settings)
    or is_much_longer(gap_after(@strokes, index), @periods[index], @settings)
}
