// Shows how closely the six paddlers of a canoe enter the water together.

must not panic

import ./src/detection { coverage_of, find_strokes }
import ./src/lag/exact_lag
import ./src/marks { BadMark, Mark, check_marks }
import ./src/pauses { Pause, find_pauses, with_marked_changes }
import ./src/pieces { Piece, split_at_rests }
import ./src/promises
import ./src/reasons
import ./src/recording { BadRecording, Channel, lead_seat, seat_count }
import ./src/rhythm { Rhythm }
import ./src/rules
import ./src/seat_report { Outline, SeatReport, Sensor, report_seat }
import ./src/sides { Side, lead_sides }
import ./src/tuning { Settings }
import ./src/zero/zeroing { zeroed }

// The tables for one recording.
pub data Report {
  // The six seats, from the front. The first is the lead, which is compared with itself.
  seats: List<SeatReport>,
  // The breaks in the lead's rhythm and the marked side changes, in order.
  pauses: List<Pause>,
  // The lead's side at each of its strokes.
  sides: List<Side>,
  // The paddling between the rests, in order.
  pieces: List<Piece>,
}

// Analyzes a recording, in which `forces[6 * sample + seat]` is a seat's force at a sample.
export fn analyze(forces: [F32], settings: Settings) -> Report fails BadRecording {
  claim terminates
  claim succeeds == (forces.size % 6 == 0 and forces.all(force => force.is_finite()))
  claim if succeeds { identical(result, analyze_marked(forces, [], settings)) }

  analyze_marked(forces, [], settings) catch BadMark(_) { panic("there are no marks") }
}

// Does the same with marks, in order of time, that say which side the crew is on.
export fn analyze_marked(forces: [F32], marks: [Mark], settings: Settings) -> Report
    fails BadRecording | BadMark {
  claim if succeeds { promises.pairs(result) }
  claim if succeeds { promises.exact_lag(result, forces, settings) }
  claim if succeeds { promises.strokes(result, forces, settings) }
  claim if succeeds { promises.periods(result, settings) }
  claim if succeeds { promises.misses(result, forces, settings) }
  claim if succeeds { promises.cut_off_rows(result, forces, settings) }
  claim if succeeds { promises.pauses(result, marks, settings) }
  claim if succeeds { promises.sides(result, marks) }
  claim if succeeds { promises.pieces(result) }
  claim if succeeds { promises.counting(result, settings) }
  claim if succeeds { promises.averages(result) }

  // These are README.md's promises on refusals.
  claim succeeds
    == (forces.size % 6 == 0
      and forces.all(force => force.is_finite())
      and rules.marks_are_good(marks, forces.size / 6))
  claim if fails BadMark(_) { not rules.marks_are_good(marks, forces.size / 6) }
  claim terminates

  recording.check(forces)
  check_marks(marks, forces.size / seat_count)

  CrewReading { rhythms, sensors } = read_crew(forces, settings)
  lead = rhythms[lead_seat]
  found = find_pauses(lead, rhythms[lead_seat + 1..])
  pauses = with_marked_changes(found, marks, lead.strokes)
  sides = lead_sides(marks, lead.strokes, pauses)
  spans = split_at_rests(lead.strokes.size, pauses)
  outline = Outline { lead, pauses, sides, spans }

  tables =
    List.filled_by(seat_count, seat => report_seat(outline, rhythms[seat], sensors[seat], settings))
  seats = tables.map(seat => seat.outing)
  pieces = List.filled_by(spans.size, index => {
    Piece(spans[index], lead.periods, tables.map(seat => seat.pieces[index]))
  })

  proof reasons.tables_keep_the_rules(seats, pauses, found, marks, rhythms, forces, settings)
  report = Report { seats, pauses, sides, pieces }
  proof exact_lag.copies_show_their_delays(report, rhythms, forces, settings)
  report
}

// Each seat's strokes, and what's kept of its signal.
data CrewReading { rhythms: List<Rhythm>, sensors: List<Sensor> }

// Finds each seat's strokes, with only one signal in memory at a time.
fn read_crew(forces: [F32], settings: Settings) -> CrewReading {
  claim result.rhythms.size == 6 and result.sensors.size == 6
  claim every seat in 0..6 {
    reasons.is_reading(result.rhythms[seat], result.sensors[seat], forces, seat, settings)
  }

  var rhythms = List<Rhythm>(), sensors = List<Sensor>()
  for seat in 0..seat_count {
    invariant rhythms.size == seat and sensors.size == seat
    invariant every done in 0..seat {
      reasons.is_reading(rhythms[done], sensors[done], forces, done, settings)
    }

    channel = Channel { forces, seat }
    signal = zeroed(channel, settings)
    rhythms.push(Rhythm(find_strokes(signal, settings), settings))
    sensors.push(Sensor { channel, coverage: coverage_of(signal, settings), zeros: signal.zeros })
  }

  CrewReading { rhythms, sensors }
}
