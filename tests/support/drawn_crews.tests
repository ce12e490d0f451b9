// Crews that the tests of several files draw from generated inputs.

import ./crew { Crew }
import ./inputs { KnockLength, Zero }
import ./shapes { arch, flat, rounded }

// A knock comes `at` samples after a stroke starts to rise.
pub data Knock { at: KnockTime, length: KnockLength, force: u16 }
pub type KnockTime = Int where -15 <= it <= 65

pub fn Knock.forces(self) -> List<F64> { flat(F64(@force), @length) }

pub data Effort { extra_force: u8, dip: Dip, knock: Knock?, recovery: Recovery }
pub type Dip = Int where 0 <= it <= 4
pub type Recovery = brisk | steady | side_change | rest

table samples_to_next_entry(recovery: Recovery) -> Int {
  :brisk       => 90
  :steady      => 100
  :side_change => 160
  :rest        => 400
}

// Draws a lead with dips, knocks, pauses, noise and a zero. The first three strokes are steady, so
// that there's an average.
pub fn rough_lead(efforts: [Effort], zero: Zero, seed: Int) -> Crew {
  var crew = Crew.idle(800 + 400 * efforts.size), entry = 630
  crew.draw_at(0, [330, 430, 530], arch(200.0, 50))
  for effort in efforts {
    crew.draw(0, entry, arch(200.0 + F64(effort.extra_force), 50))
    crew.draw(0, entry + 12, flat(0.0, effort.dip))
    if effort.knock is some(knock) { crew.add(0, entry + knock.at, knock.forces()) }
    entry += samples_to_next_entry(effort.recovery)
  }

  crew.disturb(0, zero, seed)
  crew
}

pub data Unison { extra_force: u8, period: Period }
pub type Period = Int where 80 <= it <= 130

pub fn Unison.start(self, beat: Int) -> Int { 100 + beat * @period }

// The first two seats take the same ten strokes. The forces are whole, so adding a zero is exact.
pub fn in_unison(unison: Unison) -> Crew {
  var crew = Crew.idle()
  stroke = rounded(arch(60.0 + F64(unison.extra_force), 50))
  for seat in 0..2 {
    crew.draw_at(seat, List.filled_by(10, beat => unison.start(beat)), stroke)
  }

  crew
}

// Returns whether a pull cancels the sensor's zero for the first 40 ms. The exact lag needs that to
// pass for a good sensor at rest, so the real zero is a jump, which has tests of its own.
pub fn hides_the_zero(forces: [F32], seat: Int, zero: Int) -> Bool {
  zero.abs() >= 5
    and forces[seat].abs() < 5.0
    and [1, 2, 3, 4].all(sample => forces[6 * sample + seat].abs() < 10.0)
}
