// Shows how closely the six paddlers of a canoe enter the water together.

must only panic explicitly

import ./src/detection { Stroke, find_strokes }
import ./src/recording { BadRecording, Channel, seat_count }
import ./src/tuning { Settings }

// What one seat did.
pub data SeatReport {
  // All of its strokes, in order.
  strokes: List<Stroke>,
}

// The tables for one recording. Times are in samples.
pub data Report {
  // The six seats, from the front.
  seats: List<SeatReport>,
}

// Analyzes a recording, in which `forces[6 * sample + seat]` is a seat's force at a sample.
export fn analyze(forces: [F32], settings: Settings) -> Report fails BadRecording {
  claim succeeds == (forces.size % 6 == 0 and forces.all(force => force.is_finite()))

  recording.check(forces)
  seats = List.filled_by(seat_count, seat => {
    SeatReport { strokes: find_strokes(Channel { forces, seat }, settings) }
  })

  Report { seats }
}
