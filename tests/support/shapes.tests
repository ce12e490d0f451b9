// The forces that tests draw on a recording, one for each sample.

import math { pi }

// The plain stroke enters at 4, holds 200 N from 20 to 30, and exits at 46. It's 0 after 50.
pub fn plain_force(sample: Int) -> Int { (10 * min(sample, 50 - sample)).clamp(0, 200) }

pub fn plain(peak: F64 = 200.0) -> List<F64> {
  List.filled_by(51, sample => F64(plain_force(sample)) * peak / 200.0)
}

// Rises and falls like a real stroke. With a negative peak, it's a swing.
pub fn arch(peak: F64, length: Int = 60) -> List<F64> {
  List.filled_by(length, sample => peak * (pi * F64(sample) / F64(length)).sin())
}

// As a stroke, this enters at its first sample and exits at its last.
pub fn flat(force: F64 = 100.0, length: Int = 41) -> List<F64> { List.filled(length, force) }

pub fn clipped(stroke: [F64], limit: F64) -> List<F64> { stroke.map(force => min(force, limit)) }

// Adding a zero to whole forces is exact.
pub fn rounded(forces: [F64]) -> List<F64> { forces.map(force => force.round()) }

// A sensor's zero, with whole noise of up to `noise` each way.
pub fn whole_noise(zero: Int, noise: Int, seed: Int, length: Int) -> List<F64> {
  var state = seed, forces = List<F64>()
  for _ in 0..length {
    state = (75 * state + 74) % 65537
    forces.push(F64(zero + state % (2 * noise + 1) - noise))
  }

  forces
}
