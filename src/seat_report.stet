// Compares one seat with the lead.

import ./averaging { Average, PairedStroke, Tallies, stretch }
import ./detection { Coverage, Stroke }
import ./pauses { Pause }
import ./recording { Channel }
import ./rhythm { Rhythm }
import ./rules
import ./sides { Side, own_side }
import ./timing { Timing, timing_at }
import ./tuning { Settings }
import ./zeroing { Zeros }

// What one seat did. Times are in samples.
pub data SeatReport {
  // All of its strokes, in order, whether or not they were paired.
  strokes: List<Stroke>,
  // Its stroke period at each of those.
  periods: List<Size>,
  // Its timing at each of the lead's strokes.
  timings: List<Timing>,
  // The average of its counted strokes, or none if it has none.
  average: Average?,
  // The same for those on its own left, and on its own right.
  left: Average?,
  right: Average?,
}

// What every seat is compared with.
pub data Outline { lead: Rhythm, pauses: List<Pause>, sides: List<Side> }

// What's kept of a seat's signal, once its strokes are found.
pub data Sensor { channel: Channel, zeros: Zeros, coverage: Coverage }

pub spec fn reports_on(
  report: SeatReport,
  lead: Rhythm,
  seat: Rhythm,
  coverage: Coverage,
  pauses: [Pause],
) -> Bool {
  identical(report.strokes, seat.strokes)
    and report.periods == seat.periods
    and report.timings.size == lead.strokes.size
    and every beat, timing in report.timings {
      timing == timing_at(lead, beat, seat, coverage, pauses)
    }
}

pub fn report_seat(
  outline: Outline,
  seat: Rhythm,
  sensor: Sensor,
  settings: Settings,
) -> SeatReport {
  proved require every stroke in seat.strokes { stroke.exit < sensor.channel.sample_count() }
  claim reports_on(result, outline.lead, seat, sensor.coverage, outline.pauses)
  claim rules.pairs_each_stroke_once(result)
  claim rules.averages_as_many_as_counted(result)

  (lead, pauses) = (outline.lead, outline.pauses)
  timings =
    List.filled_by(lead.strokes.size, beat => timing_at(lead, beat, seat, sensor.coverage, pauses))
  sides = outline.sides.map(side => own_side(sensor.channel.seat, side))

  var whole = Tallies()
  for pair in counted_strokes(timings, lead.strokes, seat.strokes, sides) {
    forces = sensor.zeros.forces(sensor.channel, pair.own.entry, pair.own.exit + 1)
    whole.add(stretch(pair, forces, settings.shape_points))
  }

  SeatReport {
    strokes: seat.strokes,
    periods: seat.periods,
    timings,
    average: whole.all.average(),
    left: whole.left.average(),
    right: whole.right.average(),
  }
}

fn counted_strokes(
  timings: [Timing],
  lead: [Stroke],
  own: [Stroke],
  sides: [Side],
) -> List<PairedStroke> {
  require timings.size == lead.size, sides.size == lead.size
  require every timing in timings {
    if timing is :counted(pair) { pair.stroke < own.size }
  }

  claim result.size == timings.count(timing => timing is :counted(_))
  claim every paired in result {
    any beat in 0..timings.size {
      timings[beat] is :counted(pair)
        and identical(paired.own, own[pair.stroke])
        and identical(paired.lead, lead[beat])
        and paired.side == sides[beat]
    }
  }

  var counted = List<PairedStroke>()
  for beat, timing in timings {
    if timing is :counted(pair) {
      counted.push(PairedStroke { own: own[pair.stroke], lead: lead[beat], side: sides[beat] })
    }
  }

  counted
}
