// What README.md calls proved, under the same names and in the same order. `analyze_marked` claims
// each of these of its report, and states the refusals itself. rules.stet has their terms, and
// reasons.stet says why they hold.

import /paddle { Report }

import ./marks { Mark }
import ./rules
import ./tuning { Settings }
import ./zero/zeroing { run_up_limit, seat_signal }

pub spec fn pairs(report: Report) -> Bool {
  report.seats.size == 6 and every seat in report.seats {
    rules.pairs_each_stroke_once(seat)
      and rules.pairs_within_half_a_period(report.seats[0], seat)
      and rules.offsets_are_exact(report.seats[0], seat)
  }
}

pub spec fn exact_lag(report: Report, forces: [F32], settings: Settings) -> Bool {
  lead_signal = seat_signal(forces, 0, settings).forces
  report.seats.size == 6 and every index, seat in report.seats {
    lead = report.seats[0].strokes
    every delay: Size {
      if rules.is_delayed_copy(forces, index, delay, settings)
          and rules.is_slight(delay, lead, settings) {
        rules.lags_by(seat, delay)
          and rules.pairs_every_whole_copy(seat, lead, lead_signal, delay, settings)
      }
    }
  }
}

pub spec fn strokes(report: Report, forces: [F32], settings: Settings) -> Bool {
  report.seats.size == 6 and every index, seat in report.seats {
    signal = seat_signal(forces, index, settings)
    rules.are_dropouts(signal.dropouts, signal.forces, forces, index, settings)
      and every stroke in seat.strokes {
        rules.is_real_stroke(stroke, signal.forces, signal.dropouts, settings)
      }
  }
}

pub spec fn periods(report: Report, settings: Settings) -> Bool {
  every seat in report.seats {
    rules.periods_are_real(seat, settings)
      and rules.periods_are_medians(seat.strokes, seat.periods, settings)
  }
}

pub spec fn misses(report: Report, forces: [F32], settings: Settings) -> Bool {
  report.seats.size == 6 and every index, seat in report.seats {
    signal = seat_signal(forces, index, settings).forces
    rules.misses_are_real(report.seats[0], seat)
      and rules.misses_were_seen(report.seats[0], seat, signal, settings)
  }
}

pub spec fn cut_off_rows(report: Report, forces: [F32], settings: Settings) -> Bool {
  report.seats.size == 6 and every index, seat in report.seats {
    run_up = run_up_limit(forces, index, settings)
    rules.cuts_off_only_at_the_ends(report.seats[0], seat, forces.size / 6, run_up, settings)
  }
}

pub spec fn pauses(report: Report, marks: [Mark], settings: Settings) -> Bool {
  report.seats.size == 6
    and rules.lists_what_was_found_or_marked(report.pauses, report.seats, marks, settings)
    and rules.lists_pauses_once(report.pauses)
    and every pause in report.pauses { rules.pause_fills_its_gap(pause, report.seats[0].strokes) }
}

pub spec fn sides(report: Report, marks: [Mark]) -> Bool {
  if report.seats.size != 6 { return false }

  marked = rules.marked_sides(marks, report.seats[0].strokes)
  rules.sides_follow_the_marks(report.sides, marked, report.pauses)
}

pub spec fn pieces(report: Report) -> Bool {
  report.seats.size == 6
    and rules.pieces_split_at_rests(report.pieces, report.seats[0].strokes.size, report.pauses)
    and every piece in report.pieces {
      rules.piece_has_its_median_period(piece, report.seats[0].periods)
    }
}

pub spec fn counting(report: Report, settings: Settings) -> Bool {
  report.seats.size == 6 and every seat in report.seats {
    rules.counts_just_steady_strokes(report.seats[0], seat, report.pauses, settings)
      and rules.counts_nothing_across_a_change(report.pauses, seat)
  }
}

// This also says how many misses each seat has in each piece.
pub spec fn averages(report: Report) -> Bool {
  report.seats.size == 6 and every index, seat in report.seats {
    rules.averages_as_many_as_counted(seat)
      and rules.sides_count_their_rows(seat, index, report.sides)
      and every piece in report.pieces {
        (first, end) = (piece.first_stroke, piece.first_stroke + piece.stroke_count)
        piece.seats.size == 6
          and rules.piece_counts_its_rows(
            piece.seats[index],
            first,
            end,
            index,
            seat.timings,
            report.sides,
          )
      }
  }
}
