// Finds the extremes and the medians of some forces. It knows nothing about sensors.

import sorted/numbers

// The least and the greatest of some readings, measured from one force.
pub data Extremes { bottom: F32, top: F32 }

pub fn extremes(readings: [F32], from: F32) -> Extremes {
  var bottom = F32.max_value(), top = F32.min_value()
  for reading in readings {
    (bottom, top) = (lesser(bottom, reading), greater(top, reading))
  }

  Extremes { bottom: bottom - from, top: top - from }
}

pub fn median_of(take forces: List<F32>) -> F32 {
  require forces.size > 0

  sort_forces(edit forces)
  forces[forces.size / 2]
}

pub fn median_of_five(forces: [F32; 5]) -> F32 {
  [a, b, c, d, e] = forces
  median_of_three(greater(lesser(a, b), lesser(c, d)), lesser(greater(a, b), greater(c, d)), e)
}

pub fn median_of_three(a: F32, b: F32, c: F32) -> F32 {
  greater(lesser(a, b), lesser(greater(a, b), c))
}

// These are faster than `min` and `max`, which look for NaNs.
pub fn lesser(a: F32, b: F32) -> F32 {
  if a < b { a } else { b }
}

pub fn greater(a: F32, b: F32) -> F32 {
  if a > b { a } else { b }
}

// A plain `sort` makes the whole analysis about a third slower, at 100 samples a second.
pub fn sort_forces(edit forces: [F32]) {
  var bits = forces.map(force => force.ordered_bits())
  numbers.sort_u32s(edit bits)
  for i in 0..forces.size { forces[i] = F32.from_ordered_bits(bits[i]) }
}
