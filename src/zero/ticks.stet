// The times that a sensor's zero is read over. They're in ticks, which by default last 50 ms.

import ../tuning { Settings }
import ./order { median_of_five }

// The window and the longest wait have to fit in `zero_time`, so that by then a check no longer
// depends on how the recording began.
const ticks_in_zero_time = 60
pub const window_ticks = 50
pub const shortest_wait = 3
pub const longest_wait = 8

// This is longer than a window, in which the tops of three weak strokes could outlast the air.
pub const opening_ticks = 120

pub const ticks_in_a_second = 20

// A tick's samples are this far apart, when `zero_time` has its default. It isn't 10, so that
// dropouts at a round interval don't hit them all.
const sample_spacing_ms = 11
const default_zero_time_ms = 3000

// A tick's reading is the median of five samples, which leaves out a knock and half of the noise.
pub fn tick_reading(spread: [Size; 5], force_at: fn(Size) -> F32) -> F32 {
  [a, b, c, d, e] = spread
  median_of_five([force_at(a), force_at(b), force_at(c), force_at(d), force_at(e)])
}

// Returns how far each of a tick's five samples is from the first, to the nearest sample.
pub fn tick_spread(settings: Settings) -> [Size; 5] {
  var spread: [Size; 5] = [0; 5]
  for step in 0..5 {
    ms = step * sample_spacing_ms
    spread[step] = (ms * settings.zero_time + default_zero_time_ms / 2) / default_zero_time_ms
  }

  spread
}

pub fn samples_in(ticks: Size, settings: Settings) -> Int {
  require ticks <= opening_ticks

  ticks * settings.zero_time / ticks_in_zero_time
}
