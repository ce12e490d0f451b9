// Takes the knocks out of a signal, by keeping only the force that's held for longer than one.

import ./rules
import ./zero/zeroing { Signal }

pub spec fn are_held_forces(held: [F32], signal: Signal, max_knock: Int) -> Bool {
  held.size == max(signal.forces.size - max_knock, 0) and every from, force in held {
    rules.holds(signal.forces, signal.dropouts, from, from + max_knock, force)
      and not rules.exceeds(signal.forces, signal.dropouts, from, from + max_knock, force)
  }
}

// Returns the least force of each sample and the `max_knock` that follow it, wherever that many do.
// That leaves out any dropouts between the first sample and the last.
pub fn held_forces(signal: Signal, max_knock: Size) -> List<F32> {
  proved require every force in signal.forces { force.is_finite() }
  claim are_held_forces(result, signal, max_knock)

  bridged = List.filled_by(signal.sample_count(), at => {
    if signal.dropouts[at] { F32.max_value() } else { signal.force(at) }
  })

  var held = least_of_spans(bridged, max_knock)
  for from in 0..held.size {
    held[from] = min(held[from], min(signal.force(from), signal.force(from + max_knock)))
  }

  held
}

spec fn are_least(least: [F32], forces: [F32], reach: Int) -> Bool {
  least.size == max(forces.size - reach, 0) and every from, force in least {
    every at in from..from + reach + 1 { forces[at] >= force }
      and any at in from..from + reach + 1 { forces[at] == force }
  }
}

// Returns the least of each force and the `reach` that follow it.
fn least_of_spans(take forces: List<F32>, reach: Size) -> List<F32> {
  proved require every force in forces { force.is_finite() }
  claim are_least(result, old forces, reach)

  // Each pass joins two spans, so a long knock takes few passes.
  var reached: Size = 0
  while reached < reach {
    // So far, the knocks of up to `reached` samples are gone.
    invariant reached <= reach and are_least(forces, old forces, reached)

    step = min(reached + 1, reach - reached)
    keep_lesser(edit forces, step)
    reached += step
  }

  forces
}

// Keeps the lesser of each force and the one `step` after it.
fn keep_lesser(edit forces: List<F32>, step: Size) {
  claim forces.size == max((old forces).size - step, 0)
  claim every at, force in forces {
    identical(force, min((old forces)[at], (old forces)[at + step]))
  }

  count = max(forces.size - step, 0)
  for at in 0..count { forces[at] = min(forces[at], forces[at + step]) }
  forces.truncate(count)
}
