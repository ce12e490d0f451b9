// Compares one seat with the lead.

import ./averaging { Average, PairedStroke, Tallies, stretch }
import ./detection { Coverage, Stroke }
import ./pauses { Pause }
import ./pieces { SeatInPiece, Span, covers }
import ./recording { Channel }
import ./rhythm { Rhythm }
import ./rules
import ./sides { Side, own_side }
import ./timing { Timing, timing_at }
import ./tuning { Settings }
import ./zeroing { Zeros }

// What one seat did. Times are in samples.
pub data SeatReport {
  // All of its strokes, in order, whether or not they were paired.
  strokes: List<Stroke>,
  // Its stroke period at each of those.
  periods: List<Size>,
  // Its timing at each of the lead's strokes.
  timings: List<Timing>,
  // The average of its counted strokes, or none if it has none.
  average: Average?,
  // The same for those on its own left, and on its own right.
  left: Average?,
  right: Average?,
}

// What every seat is compared with.
pub data Outline { lead: Rhythm, pauses: List<Pause>, sides: List<Side>, spans: List<Span> }
  where sides.size == lead.strokes.size

// What's kept of a seat's signal, once its strokes are found.
pub data Sensor { channel: Channel, zeros: Zeros, coverage: Coverage }

pub spec fn reports_on(
  report: SeatReport,
  lead: Rhythm,
  seat: Rhythm,
  coverage: Coverage,
  pauses: [Pause],
) -> Bool {
  identical(report.strokes, seat.strokes)
    and report.periods == seat.periods
    and report.timings.size == lead.strokes.size
    and every beat, timing in report.timings {
      timing == timing_at(lead, beat, seat, coverage, pauses)
    }
}

// Returns what a seat did in the whole outing, and in each piece.
pub fn report_seat(
  outline: Outline,
  seat: Rhythm,
  sensor: Sensor,
  settings: Settings,
) -> (SeatReport, List<SeatInPiece>) {
  proved require every stroke in seat.strokes { stroke.exit < sensor.channel.sample_count() }
  proved require covers(outline.spans, outline.lead.strokes.size)
  claim reports_on(result.0, outline.lead, seat, sensor.coverage, outline.pauses)
  claim rules.pairs_each_stroke_once(result.0)
  claim rules.averages_as_many_as_counted(result.0)
  claim result.1.size == outline.spans.size

  (lead, pauses) = (outline.lead, outline.pauses)
  timings =
    List.filled_by(lead.strokes.size, beat => timing_at(lead, beat, seat, sensor.coverage, pauses))
  sides = outline.sides.map(side => own_side(sensor.channel.seat, side))

  var whole = Tallies(), pieces = List<SeatInPiece>()
  for index, span in outline.spans {
    invariant pieces.size == index
    invariant whole.all.pairs.size
      == timings[..outline.spans.get(index - 1)?.end else 0].count(timing => timing is :counted(_))

    counted = counted_strokes(span, timings, lead.strokes, seat.strokes, sides)
    piece = tally_piece(counted, sensor, settings, edit whole)
    pieces.push(SeatInPiece {
      missed: timings[span.first..span.end].count(timing => timing is :missed),
      average: piece.all.average(),
      left: piece.left.average(),
      right: piece.right.average(),
    })
  }

  report = SeatReport {
    strokes: seat.strokes,
    periods: seat.periods,
    timings,
    average: whole.all.average(),
    left: whole.left.average(),
    right: whole.right.average(),
  }

  (report, pieces)
}

// Returns the tallies of one piece's strokes, and adds them to those of the whole outing.
fn tally_piece(
  pairs: [PairedStroke],
  sensor: Sensor,
  settings: Settings,
  edit whole: Tallies,
) -> Tallies {
  proved require every pair in pairs { pair.own.exit < sensor.channel.sample_count() }
  claim whole.all.pairs.size == (old whole).all.pairs.size + pairs.size

  var piece = Tallies()
  for pair in pairs {
    forces = sensor.zeros.forces(sensor.channel, pair.own.entry, pair.own.exit + 1)
    stroke = stretch(pair, forces, settings.shape_points)
    piece.add(stroke)
    whole.add(stroke)
  }

  piece
}

fn counted_strokes(
  span: Span,
  timings: [Timing],
  lead: [Stroke],
  own: [Stroke],
  sides: [Side],
) -> List<PairedStroke> {
  require timings.size == lead.size, sides.size == lead.size, span.end <= lead.size
  require every timing in timings {
    if timing is :counted(pair) { pair.stroke < own.size }
  }

  claim result.size == timings[span.first..span.end].count(timing => timing is :counted(_))
  claim every paired in result {
    any beat in span.first..span.end {
      timings[beat] is :counted(pair)
        and identical(paired.own, own[pair.stroke])
        and identical(paired.lead, lead[beat])
        and paired.side == sides[beat]
    }
  }

  var counted = List<PairedStroke>()
  for beat in span.first..span.end {
    if timings[beat] is :counted(pair) {
      counted.push(PairedStroke { own: own[pair.stroke], lead: lead[beat], side: sides[beat] })
    }
  }

  counted
}
