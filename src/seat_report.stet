// Compares one seat with the lead.

import ./averaging { Average, PairedStroke, Tally, stretch }
import ./detection { Coverage, Stroke }
import ./pauses { Pause }
import ./recording { Channel }
import ./rhythm { Rhythm }
import ./rules
import ./timing { Timing, timing_at }
import ./tuning { Settings }
import ./zeroing { Zeros }

// What one seat did. Times are in samples.
pub data SeatReport {
  // All of its strokes, in order, whether or not they were paired.
  strokes: List<Stroke>,
  // Its stroke period at each of those.
  periods: List<Size>,
  // Its timing at each of the lead's strokes.
  timings: List<Timing>,
  // The average of its counted strokes, or none if it has none.
  average: Average?,
}

// What's kept of a seat's signal, once its strokes are found.
pub data Sensor { channel: Channel, zeros: Zeros, coverage: Coverage }

pub spec fn reports_on(
  report: SeatReport,
  lead: Rhythm,
  seat: Rhythm,
  coverage: Coverage,
  pauses: [Pause],
) -> Bool {
  identical(report.strokes, seat.strokes)
    and report.periods == seat.periods
    and report.timings.size == lead.strokes.size
    and every beat, timing in report.timings {
      timing == timing_at(lead, beat, seat, coverage, pauses)
    }
}

pub fn report_seat(
  lead: Rhythm,
  seat: Rhythm,
  sensor: Sensor,
  pauses: [Pause],
  settings: Settings,
) -> SeatReport {
  proved require every stroke in seat.strokes { stroke.exit < sensor.channel.sample_count() }
  claim reports_on(result, lead, seat, sensor.coverage, pauses)
  claim rules.pairs_each_stroke_once(result)
  claim rules.averages_as_many_as_counted(result)

  timings =
    List.filled_by(lead.strokes.size, beat => timing_at(lead, beat, seat, sensor.coverage, pauses))
  var tally = Tally()
  for pair in counted_strokes(timings, lead.strokes, seat.strokes) {
    forces = sensor.zeros.forces(sensor.channel, pair.own.entry, pair.own.exit + 1)
    tally.add(stretch(pair, forces, settings.shape_points))
  }

  SeatReport { strokes: seat.strokes, periods: seat.periods, timings, average: tally.average() }
}

fn counted_strokes(timings: [Timing], lead: [Stroke], own: [Stroke]) -> List<PairedStroke> {
  require timings.size == lead.size
  require every timing in timings {
    if timing is :counted(pair) { pair.stroke < own.size }
  }

  claim result.size == timings.count(timing => timing is :counted(_))
  claim every paired in result {
    any beat in 0..timings.size {
      timings[beat] is :counted(pair)
        and identical(paired.own, own[pair.stroke])
        and identical(paired.lead, lead[beat])
    }
  }

  var counted = List<PairedStroke>()
  for beat, timing in timings {
    if timing is :counted(pair) {
      counted.push(PairedStroke { own: own[pair.stroke], lead: lead[beat] })
    }
  }

  counted
}
