// Tells how noisy a sensor is.

// Returns about how far these forces stray to either side. Noise rises as much as it falls, where
// a slope or a step only does one of the two.
pub fn noise_in(forces: [F32]) -> F32 {
  require forces.size >= 2

  last = forces.size - 1
  var travel: F32 = 0.0
  for at in 0..last { travel += (forces[at + 1] - forces[at]).abs() }

  2.0 * (travel - (forces[last] - forces[0]).abs()) / F32(last)
}
