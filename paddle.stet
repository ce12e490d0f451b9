// Shows how closely the six paddlers of a canoe enter the water together.

must not panic

import ./src/detection { coverage_of, find_strokes }
import ./src/lag/exact_lag
import ./src/marks { BadMark, Mark, check_marks }
import ./src/pauses { Pause, find_pauses, with_marked_changes }
import ./src/pieces { Piece, split_at_rests }
import ./src/reasons
import ./src/recording { BadRecording, Channel, lead_seat, seat_count }
import ./src/rhythm { Rhythm }
import ./src/rules
import ./src/seat_report { Outline, SeatReport, Sensor, report_seat }
import ./src/sides { Side, lead_sides }
import ./src/tuning { Settings }
import ./src/zero/zeroing { run_up_limit, seat_signal, zeroed }

// The tables for one recording.
pub data Report {
  // The six seats, from the front. The first is the lead, which is compared with itself.
  seats: List<SeatReport>,
  // The breaks in the lead's rhythm and the marked side changes, in order.
  pauses: List<Pause>,
  // The lead's side at each of its strokes.
  sides: List<Side>,
  // The paddling between the rests, in order.
  pieces: List<Piece>,
}

// Analyzes a recording, in which `forces[6 * sample + seat]` is a seat's force at a sample.
export fn analyze(forces: [F32], settings: Settings) -> Report fails BadRecording {
  claim terminates
  claim succeeds == (forces.size % 6 == 0 and forces.all(force => force.is_finite()))
  claim if succeeds { identical(result, analyze_marked(forces, [], settings)) }

  analyze_marked(forces, [], settings) catch BadMark(_) { panic("there are no marks") }
}

// Does the same with marks, in order of time, that say which side the crew is on.
export fn analyze_marked(forces: [F32], marks: [Mark], settings: Settings) -> Report
    fails BadRecording | BadMark {
  claim terminates
  claim succeeds
    == (forces.size % 6 == 0
      and forces.all(force => force.is_finite())
      and rules.marks_are_good(marks, forces.size / 6))
  claim if fails BadMark(_) { not rules.marks_are_good(marks, forces.size / 6) }
  claim if succeeds {
    result.seats.size == 6 and every seat in result.seats {
      rules.offsets_are_exact(result.seats[0], seat)
        and rules.pairs_each_stroke_once(seat)
        and rules.periods_are_real(seat, settings)
        and rules.periods_are_medians(seat.strokes, seat.periods, settings)
        and rules.pairs_within_half_a_period(result.seats[0], seat)
        and rules.misses_are_real(result.seats[0], seat)
        and rules.counts_just_steady_strokes(result.seats[0], seat, result.pauses, settings)
        and rules.counts_all_clear_of_pauses(seat, result.pauses, settings)
        and rules.averages_as_many_as_counted(seat)
        and rules.counts_nothing_beside(result.pauses, seat)
        and rules.counts_nothing_across_a_change(result.pauses, seat)
    }
  }

  claim if succeeds {
    every index, seat in result.seats {
      signal = seat_signal(forces, index, settings).forces
      dropouts = seat_signal(forces, index, settings).dropouts
      run_up = run_up_limit(forces, index, settings)
      every stroke in seat.strokes { rules.is_real_stroke(stroke, signal, dropouts, settings) }
        and rules.are_dropouts(dropouts, signal, forces, index, settings)
        and rules.misses_were_seen(result.seats[0], seat, signal, settings)
        and rules.cuts_off_only_at_the_ends(
          result.seats[0],
          seat,
          forces.size / 6,
          run_up,
          settings,
        )
    }
  }

  claim if succeeds {
    rules.lists_what_was_found_or_marked(result.pauses, result.seats, marks, settings)
      and rules.lists_pauses_once(result.pauses)
      and every pause in result.pauses { rules.pause_fills_its_gap(pause, result.seats[0].strokes) }
  }

  claim if succeeds {
    marked = rules.marked_sides(marks, result.seats[0].strokes)
    rules.sides_follow_the_marks(result.sides, marked, result.pauses)
  }

  claim if succeeds {
    rules.pieces_split_at_rests(result.pieces, result.seats[0].strokes.size, result.pauses)
      and every piece in result.pieces {
        rules.piece_has_its_median_period(piece, result.seats[0].periods)
      }
  }

  claim if succeeds {
    every index, seat in result.seats {
      rules.sides_count_their_rows(seat, index, result.sides) and every piece in result.pieces {
        (first, end) = (piece.first_stroke, piece.first_stroke + piece.stroke_count)
        piece.seats.size == 6
          and rules.piece_counts_its_rows(
            piece.seats[index],
            first,
            end,
            index,
            seat.timings,
            result.sides,
          )
      }
    }
  }

  spec lead_signal = seat_signal(forces, 0, settings).forces
  claim if succeeds {
    every seat in 0..6 {
      every delay: Size {
        if rules.is_delayed_copy(forces, seat, delay, settings)
            and rules.is_slight(delay, result.seats[0].strokes, settings) {
          rules.lags_by(result.seats[seat], delay)
            and rules.pairs_every_whole_copy(
              result.seats[seat],
              result.seats[0].strokes,
              lead_signal,
              delay,
              settings,
            )
        }
      }
    }
  }

  recording.check(forces)
  check_marks(marks, forces.size / seat_count)

  CrewReading { rhythms, sensors } = read_crew(forces, settings)
  lead = rhythms[lead_seat]
  found = find_pauses(lead, rhythms[lead_seat + 1..])
  pauses = with_marked_changes(found, marks, lead.strokes)
  sides = lead_sides(marks, lead.strokes, pauses)
  spans = split_at_rests(lead.strokes.size, pauses)
  outline = Outline { lead, pauses, sides, spans }

  tables =
    List.filled_by(seat_count, seat => report_seat(outline, rhythms[seat], sensors[seat], settings))
  seats = tables.map(seat => seat.outing)
  pieces = List.filled_by(spans.size, index => {
    Piece(spans[index], lead.periods, tables.map(seat => seat.pieces[index]))
  })

  prove every seat in 0..6 {
    reasons.is_analysis(
      seats[seat],
      rhythms[0],
      rhythms[seat],
      seat_signal(forces, seat, settings),
      pauses,
      settings,
    )
  }

  proof reasons.tables_keep_the_rules(seats, pauses, found, marks, rhythms, forces, settings)
  prove every seat in 0..6 {
    every delay: Size {
      if rules.is_delayed_copy(forces, seat, delay, settings)
          and rules.is_slight(delay, rhythms[0].strokes, settings) {
        rules.lags_by(seats[seat], delay)
          and rules.pairs_every_whole_copy(
            seats[seat],
            rhythms[0].strokes,
            lead_signal,
            delay,
            settings,
          )
      }
    }
  } by {
    exact_lag.copy_shows_its_delay(
      seats[seat],
      rhythms[0],
      rhythms[seat],
      pauses,
      forces,
      seat,
      delay,
      settings,
    )
  }

  Report { seats, pauses, sides, pieces }
}

// Each seat's strokes, and what's kept of its signal.
data CrewReading { rhythms: List<Rhythm>, sensors: List<Sensor> }

// Finds each seat's strokes, with only one signal in memory at a time.
fn read_crew(forces: [F32], settings: Settings) -> CrewReading {
  claim result.rhythms.size == 6 and result.sensors.size == 6
  claim every seat in 0..6 {
    reasons.is_reading(result.rhythms[seat], result.sensors[seat], forces, seat, settings)
  }

  var rhythms = List<Rhythm>(), sensors = List<Sensor>()
  for seat in 0..seat_count {
    invariant rhythms.size == seat and sensors.size == seat
    invariant every done in 0..seat {
      reasons.is_reading(rhythms[done], sensors[done], forces, done, settings)
    }

    channel = Channel { forces, seat }
    signal = zeroed(channel, settings)
    rhythms.push(Rhythm(find_strokes(signal, settings), settings))
    sensors.push(Sensor { channel, coverage: coverage_of(signal, settings), zeros: signal.zeros })
  }

  CrewReading { rhythms, sensors }
}
