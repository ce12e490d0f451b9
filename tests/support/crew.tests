// Every test of a whole recording draws it on a Crew, with the forces of shapes.tests.

import random

import /paddle { Report, analyze, analyze_marked }
import /src/marks { Mark }
import /src/seat_report { SeatReport }
import /src/timing { Pair }
import /src/tuning { SampleRate, default_settings }

pub const usual = default_settings(100)

// A recording, and where the strokes start that all six seats were given, if any.
pub data Crew { forces: List<F32>, starts: List<Int>, rate: SampleRate }

// Every sensor reads 0.
pub fn Crew.idle(samples: Int = 1500, rate: SampleRate = 100) -> Crew {
  Crew { forces: List.filled(6 * samples, F32(0)), starts: [], rate }
}

// All six seats take this stroke at each start.
pub fn Crew.together(stroke: [F64], starts: [Int], samples: Int, rate: SampleRate = 100) -> Crew {
  var crew = Crew { ..Crew.idle(samples, rate), starts }
  for seat in 0..6 { crew.draw_at(seat, starts, stroke) }
  crew
}

// They take it from 5 s on, and the recording stops five periods after the last.
pub fn Crew.new(stroke: [F64], count: Int = 30, period: Int = 100, rate: SampleRate = 100) -> Crew {
  starts = List.filled_by(count, beat => 5 * Int(rate) + beat * period)
  Crew.together(stroke, starts, 5 * Int(rate) + (count + 5) * period, rate)
}

// The same for a crew whose effort varies by 10%, and its pace by 3%.
pub fn Crew.uneven(seed: Int, count: Int, stroke_at: fn(F64) -> List<F64>) -> Crew {
  var crew = Crew([], count), rng = random.new(seed)
  for beat in 0..count {
    if beat > 0 {
      crew.starts[beat] = crew.starts[beat - 1] + rng.between(97, 103)
    }

    stroke = stroke_at(0.9 + 0.2 * rng.float())
    for seat in 0..6 { crew.draw(seat, crew.starts[beat], stroke) }
  }

  crew
}

pub fn Crew.sample_count(self) -> Int { @forces.size / 6 }

pub fn Crew.draw(edit self, seat: Int, from: Int, forces: [F64]) {
  for at, force in forces { @forces[6 * (from + at) + seat] = F32(force) }
}

pub fn Crew.draw_at(edit self, seat: Int, starts: [Int], forces: [F64]) {
  for start in starts { @draw(seat, start, forces) }
}

// Draws these forces `after` samples from the start of every stroke.
pub fn Crew.draw_in_each(edit self, seat: Int, after: Int, forces: [F64]) {
  for start in copy @starts { @draw(seat, start + after, forces) }
}

pub fn Crew.set(edit self, seat: Int, samples: [Int], force: F64) {
  @draw_at(seat, samples, [force])
}

// Adds these forces to what the sensor already reads.
pub fn Crew.add(edit self, seat: Int, from: Int, forces: [F64]) {
  for at, force in forces { @forces[6 * (from + at) + seat] += F32(force) }
}

// Moves a sensor's zero, from a sample on.
pub fn Crew.shift(edit self, seat: Int, zero: Int, from: Int = 0) {
  for sample in from..@sample_count() { @forces[6 * sample + seat] += F32(zero) }
}

// Gives a sensor this zero, which then changes by the same amount at each sample.
pub fn Crew.drift(edit self, seat: Int, per_sample: F64, zero: Int = 0) {
  @add(seat, 0, List.filled_by(@sample_count(), sample => F64(zero) + per_sample * F64(sample)))
}

// Gives a sensor this zero, and up to 3 N of noise.
pub fn Crew.disturb(edit self, seat: Int, zero: Int, seed: Int) {
  var rng = random.new(seed)
  @add(seat, 0, List.filled_by(@sample_count(), _ => F64(zero) + rng.float() * 6.0 - 3.0))
}

pub fn Crew.add_noise(edit self, seat: Int, deviation: F64, seed: Int) {
  var rng = random.new(seed)
  for sample in 0..@sample_count() { @forces[6 * sample + seat] += F32(deviation * rng.normal()) }
}

pub fn Crew.readings(self, seat: Int) -> List<F64> {
  List.filled_by(@sample_count(), sample => F64(@forces[6 * sample + seat]))
}

// Makes a seat a delayed copy of the lead, which reads these forces during its delay.
pub fn Crew.copy_lead(edit self, seat: Int, during_delay: [F64]) {
  @draw(seat, 0, (during_delay + @readings(0))[..@sample_count()])
}

// Returns the lead's first reading, for a copy to repeat during its delay.
pub fn Crew.first_reading(self) -> F64 { F64(@forces[0]) }

pub fn Crew.report(self, marks: [Mark] = []) -> Report {
  analyze_marked(@forces, marks, default_settings(@rate))
}

pub fn Crew.seats(self) -> List<SeatReport> { analyze(@forces, default_settings(@rate)).seats }

// A seat is on time if it has a row for each stroke, and those from `first` on are exact.
pub fn Crew.expect_on_time(self, seat: SeatReport, first: Int = 0) {
  expect seat.timings.size == @starts.size
  for timing in seat.timings[first..] {
    expect timing is :counted(Pair { entry_offset: 0, exit_offset: 0, .. })
  }
}
