// Compares one seat with the lead.

import ./detection { Stroke }
import ./rhythm { Rhythm }
import ./rules
import ./timing { Timing, timing_at }
import ./tuning { Settings }

// What one seat did. Times are in samples.
pub data SeatReport {
  // All of its strokes, in order, whether or not they were paired.
  strokes: List<Stroke>,
  // Its stroke period at each of those.
  periods: List<Size>,
  // Its timing at each of the lead's strokes.
  timings: List<Timing>,
}

pub fn report_seat(lead: Rhythm, seat: Rhythm, settings: Settings) -> SeatReport {
  claim identical(result.strokes, seat.strokes) and result.periods == seat.periods
  claim result.timings.size == lead.strokes.size
  claim every beat, timing in result.timings {
    timing == timing_at(lead, beat, seat, settings.pause_percent)
  }

  claim rules.pairs_each_stroke_once(result)

  timings =
    List.filled_by(lead.strokes.size, beat => timing_at(lead, beat, seat, settings.pause_percent))
  SeatReport { strokes: seat.strokes, periods: seat.periods, timings }
}
