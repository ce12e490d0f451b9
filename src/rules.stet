// The rules of NOTES.md, in terms of the tables that the caller gets. `analyze` claims them. They
// call none of the code that decides, so that a slip there can't change them too.

import ./detection { Stroke }
import ./pauses { Pause }
import ./seat_report { SeatReport }

pub spec fn offsets_are_exact(lead: SeatReport, seat: SeatReport) -> Bool {
  seat.timings.size == lead.strokes.size and every beat, timing in seat.timings {
    if timing is :counted(pair) | :beside_pause(pair) {
      pair.stroke < seat.strokes.size
        and pair.entry_offset == seat.strokes[pair.stroke].entry - lead.strokes[beat].entry
        and pair.exit_offset == seat.strokes[pair.stroke].exit - lead.strokes[beat].exit
    }
  }
}

pub spec fn pairs_each_stroke_once(seat: SeatReport) -> Bool {
  every later in 0..seat.timings.size {
    every earlier in 0..later {
      if seat.timings[earlier] is :counted(a) | :beside_pause(a)
          and seat.timings[later] is :counted(b) | :beside_pause(b) {
        a.stroke < b.stroke
      }
    }
  }
}

pub spec fn pairs_within_half_a_period(lead: SeatReport, seat: SeatReport) -> Bool {
  seat.timings.size == lead.periods.size and every beat, timing in seat.timings {
    if timing is :counted(pair) | :beside_pause(pair) {
      2 * pair.entry_offset.abs() <= lead.periods[beat]
    }
  }
}

// A stroke within half a period of a missed beat is at least as near to another beat.
pub spec fn misses_are_real(lead: SeatReport, seat: SeatReport) -> Bool {
  seat.timings.size == lead.strokes.size
    and seat.timings.size == lead.periods.size
    and every beat, timing in seat.timings {
      every stroke in seat.strokes {
        if timing is :missed and 2 * apart(stroke, lead.strokes[beat]) <= lead.periods[beat] {
          any other in 0..lead.strokes.size {
            other != beat
              and apart(stroke, lead.strokes[other]) <= apart(stroke, lead.strokes[beat])
          }
        }
      }
    }
}

spec fn apart(a: Stroke, b: Stroke) -> Int { (a.entry - b.entry).abs() }

pub spec fn counts_just_steady_strokes(lead: SeatReport, seat: SeatReport, percent: Int) -> Bool {
  every beat, timing in seat.timings {
    if timing is :counted(pair) | :beside_pause(pair) {
      (timing is :counted(_))
        == (is_steady(lead, beat, percent) and is_steady(seat, pair.stroke, percent))
    }
  }
}

spec fn is_steady(seat: SeatReport, index: Int, percent: Int) -> Bool {
  not is_long_gap(seat, index - 1, percent) and not is_long_gap(seat, index, percent)
}

spec fn is_long_gap(seat: SeatReport, index: Int, percent: Int) -> Bool {
  0 <= index < min(seat.strokes.size - 1, seat.periods.size)
    and (seat.strokes[index + 1].entry - seat.strokes[index].entry) * 100
      > seat.periods[index] * percent
}

pub spec fn counts_nothing_beside(pauses: [Pause], seat: SeatReport) -> Bool {
  every pause in pauses {
    every beat, timing in seat.timings {
      if pause.after_stroke <= beat <= pause.after_stroke + 1 { timing is not :counted(_) }
    }
  }
}

pub spec fn averages_as_many_as_counted(seat: SeatReport) -> Bool {
  counted = seat.timings.count(timing => timing is :counted(_))
  if seat.average is some(average) {
    average.stroke_count == counted and counted > 0
  } else {
    counted == 0
  }
}
