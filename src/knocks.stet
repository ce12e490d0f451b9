// Takes the knocks out of a signal, by keeping only the force that's held for longer than one.

import ./rules

pub spec fn are_held_forces(held: [F32], forces: [F32], max_knock: Int) -> Bool {
  held.size == max(forces.size - max_knock, 0) and every from, force in held {
    rules.holds(forces, from, max_knock + 1, force)
      and not rules.exceeds(forces, from, max_knock + 1, force)
  }
}

// Returns the least force of each sample and the `max_knock` that follow it, wherever that many do.
pub fn held_forces(forces: [F32], max_knock: Size) -> List<F32> {
  proved require every force in forces { force.is_finite() }
  claim are_held_forces(result, forces, max_knock)

  // Each pass joins two spans, so a long knock takes few passes.
  var held = copy forces, reach: Size = 0
  while reach < max_knock {
    // So far, the knocks of up to `reach` samples are gone.
    invariant reach <= max_knock and are_held_forces(held, forces, reach)

    step = min(reach + 1, max_knock - reach)
    keep_lesser(edit held, step)
    reach += step
  }

  held
}

// Keeps the lesser of each force and the one `step` after it.
fn keep_lesser(edit forces: List<F32>, step: Size) {
  claim forces.size == max((old forces).size - step, 0)
  claim every at, force in forces {
    identical(force, min((old forces)[at], (old forces)[at + step]))
  }

  count = max(forces.size - step, 0)
  for at in 0..count { forces[at] = min(forces[at], forces[at + step]) }
  forces.truncate(count)
}
