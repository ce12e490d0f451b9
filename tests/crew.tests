// A crew that's exactly in time, for the tests that give one sensor a fault.

import math { pi }
import random

import /paddle { analyze }
import /src/seat_report { SeatReport }
import /src/timing { Pair }
import /src/tuning { SampleRate, default_settings }

pub data Crew { forces: List<F32>, starts: List<Int>, rate: SampleRate }

// All six seats take this stroke from 5 s on, and the recording stops five periods after the last.
pub fn Crew.new(stroke: [F64], count: Int = 30, period: Int = 100, rate: SampleRate = 100) -> Crew {
  starts = List.filled_by(count, beat => 5 * Int(rate) + beat * period)
  forces = List.filled(6 * (5 * Int(rate) + (count + 5) * period), F32(0))
  var crew = Crew { forces, starts, rate }
  for seat in 0..6 { crew.draw_in_each(seat, 0, stroke) }
  crew
}

// The same for a crew whose effort varies by 10%, and its pace by 3%.
pub fn Crew.uneven(seed: Int, count: Int, stroke_at: fn(F64) -> List<F64>) -> Crew {
  var crew = Crew([], count), rng = random.new(seed)
  for beat in 0..count {
    if beat > 0 {
      crew.starts[beat] = crew.starts[beat - 1] + rng.between(97, 103)
    }

    stroke = stroke_at(0.9 + 0.2 * rng.float())
    for seat in 0..6 { crew.draw(seat, crew.starts[beat], stroke) }
  }

  crew
}

// At 200 N, this enters at 4, holds its peak from 20 to 30, and exits at 46.
pub fn plain(peak: F64 = 200.0) -> List<F64> {
  List.filled_by(51, t => F64(min(200, 10 * min(t, 50 - t))) * peak / 200.0)
}

pub fn arch(peak: F64, length: Int = 60) -> List<F64> {
  List.filled_by(length, t => peak * (pi * F64(t) / F64(length)).sin())
}

pub fn clipped(stroke: [F64], limit: F64) -> List<F64> { stroke.map(force => min(force, limit)) }

pub fn Crew.sample_count(self) -> Int { @forces.size / 6 }

pub fn Crew.draw(edit self, seat: Int, from: Int, forces: [F64]) {
  for at, force in forces { @forces[6 * (from + at) + seat] = F32(force) }
}

// Draws these forces `after` samples from the start of every stroke.
pub fn Crew.draw_in_each(edit self, seat: Int, after: Int, forces: [F64]) {
  for start in copy @starts { @draw(seat, start + after, forces) }
}

pub fn Crew.set(edit self, seat: Int, samples: [Int], force: F64) {
  for sample in samples { @draw(seat, sample, [force]) }
}

// Moves a sensor's zero, from a sample on.
pub fn Crew.shift(edit self, seat: Int, zero: Int, from: Int = 0) {
  for sample in from..@sample_count() { @forces[6 * sample + seat] += F32(zero) }
}

pub fn Crew.add_noise(edit self, seat: Int, deviation: F64, seed: Int) {
  var rng = random.new(seed)
  for sample in 0..@sample_count() { @forces[6 * sample + seat] += F32(deviation * rng.normal()) }
}

pub fn Crew.seats(self) -> List<SeatReport> { analyze(@forces, default_settings(@rate)).seats }

// A seat is on time if it has a row for each stroke, and those from `first` on are exact.
pub fn Crew.expect_on_time(self, seat: SeatReport, first: Int = 0) {
  expect seat.timings.size == @starts.size
  for timing in seat.timings[first..] {
    expect timing is :counted(Pair { entry_offset: 0, exit_offset: 0, .. })
  }
}

pub fn expect_counted_within(samples: Int, seat: SeatReport, first: Int = 0) {
  for timing in seat.timings[first..] {
    expect timing is :counted(pair)
      and max(pair.entry_offset.abs(), pair.exit_offset.abs()) <= samples
  }
}

pub fn expect_peaks(peak: F32, seat: SeatReport) {
  for stroke in seat.strokes { expect stroke.peak == peak }
}
