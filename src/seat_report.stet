// Compares one seat with the lead.

import ./averaging { Average, PairedStroke, Tallies, on_side, stretch }
import ./detection { Coverage, Stroke }
import ./pauses { Pause }
import ./pieces { SeatInPiece, Span, covers }
import ./recording { Channel, Seat }
import ./rhythm { Rhythm }
import ./rules
import ./sides { Side, own_side }
import ./timing { Timing, timing_at }
import ./tuning { Settings }
import ./zero/zeroing { Zeros }

// What one seat did. Times are in samples.
pub data SeatReport {
  // All of its strokes, in order, whether or not they were paired.
  strokes: List<Stroke>,
  // Its stroke period at each of those.
  periods: List<Size>,
  // Its timing at each of the lead's strokes.
  timings: List<Timing>,
  // The average of its counted strokes, or none if it has none.
  average: Average?,
  // The same for those on its own left, and on its own right.
  left: Average?,
  right: Average?,
}

// What every seat is compared with.
pub data Outline { lead: Rhythm, pauses: List<Pause>, sides: List<Side>, spans: List<Span> }
  where sides.size == lead.strokes.size

// What's kept of a seat's signal, once its strokes are found.
pub data Sensor { channel: Channel, zeros: Zeros, coverage: Coverage }

pub spec fn reports_on(
  report: SeatReport,
  lead: Rhythm,
  seat: Rhythm,
  coverage: Coverage,
  pauses: [Pause],
) -> Bool {
  identical(report.strokes, seat.strokes)
    and report.periods == seat.periods
    and report.timings.size == lead.strokes.size
    and every beat, timing in report.timings {
      timing == timing_at(lead, beat, seat, coverage, pauses)
    }
}

// What a seat did in the whole outing, and in each piece.
pub data SeatTables { outing: SeatReport, pieces: List<SeatInPiece> }

pub fn report_seat(
  outline: Outline,
  seat: Rhythm,
  sensor: Sensor,
  settings: Settings,
) -> SeatTables {
  proved require every stroke in seat.strokes { stroke.exit < sensor.channel.sample_count() }
  proved require covers(outline.spans, outline.lead.strokes.size)
  claim reports_on(result.outing, outline.lead, seat, sensor.coverage, outline.pauses)
  claim rules.pairs_each_stroke_once(result.outing)
  claim rules.averages_as_many_as_counted(result.outing)
  claim rules.sides_count_their_rows(result.outing, sensor.channel.seat, outline.sides)
  claim result.pieces.size == outline.spans.size
  claim every index, span in outline.spans {
    rules.piece_counts_its_rows(
      result.pieces[index],
      span.first,
      span.end,
      sensor.channel.seat,
      result.outing.timings,
      outline.sides,
    )
  }

  (lead, pauses) = (outline.lead, outline.pauses)
  timings =
    List.filled_by(lead.strokes.size, beat => timing_at(lead, beat, seat, sensor.coverage, pauses))

  var whole = Tallies(), pieces = List<SeatInPiece>()
  for index, span in outline.spans {
    invariant pieces.size == index
    invariant counts_rows(
      whole,
      0,
      outline.spans.get(index - 1)?.end else 0,
      sensor.channel.seat,
      timings,
      outline.sides,
    )
    invariant every done, own in pieces {
      rules.piece_counts_its_rows(
        own,
        outline.spans[done].first,
        outline.spans[done].end,
        sensor.channel.seat,
        timings,
        outline.sides,
      )
    }

    counted = counted_strokes(span, timings, seat.strokes, sensor.channel.seat, outline)
    piece = tally_piece(counted, sensor, settings, edit whole)
    pieces.push(SeatInPiece {
      missed: timings[span.first..span.end].count(timing => timing is :missed),
      average: piece.all.average(),
      left: piece.left.average(),
      right: piece.right.average(),
    })
  }

  outing = SeatReport {
    strokes: seat.strokes,
    periods: seat.periods,
    timings,
    average: whole.all.average(),
    left: whole.left.average(),
    right: whole.right.average(),
  }

  SeatTables { outing, pieces }
}

// Returns the tallies of one piece's strokes, and adds them to those of the whole outing.
fn tally_piece(
  pairs: [PairedStroke],
  sensor: Sensor,
  settings: Settings,
  edit whole: Tallies,
) -> Tallies {
  proved require every pair in pairs { pair.own.exit < sensor.channel.sample_count() }
  claim result.has_added(Tallies(), pairs) and whole.has_added(old whole, pairs)

  var piece = Tallies()
  for index, pair in pairs {
    invariant piece.has_added(Tallies(), pairs[..index])
      and whole.has_added(old whole, pairs[..index])

    forces = sensor.zeros.forces(sensor.channel, pair.own.entry, pair.own.exit + 1)
    stroke = stretch(pair, forces, settings.shape_points)
    piece.add(stroke)
    whole.add(stroke)
  }

  piece
}

fn counted_strokes(
  span: Span,
  timings: [Timing],
  own: [Stroke],
  seat: Seat,
  outline: Outline,
) -> List<PairedStroke> {
  require span.end <= timings.size, timings.size == outline.sides.size
  proved require every timing in timings {
    if timing is :counted(pair) { pair.stroke < own.size }
  }

  claim result.size == timings[span.first..span.end].count(timing => timing is :counted(_))
  claim on_side(:left, result).size
    == rules.counted_on(:left, span.first, span.end, seat, timings, outline.sides)
  claim on_side(:right, result).size
    == rules.counted_on(:right, span.first, span.end, seat, timings, outline.sides)
  claim every paired in result {
    any beat in span.first..span.end {
      timings[beat] is :counted(pair)
        and identical(paired.own, own[pair.stroke])
        and identical(paired.lead, outline.lead.strokes[beat])
        and paired.side == own_side(seat, outline.sides[beat])
    }
  }

  var counted = List<PairedStroke>()
  for beat in span.first..span.end {
    invariant on_side(:left, counted).size
      == rules.counted_on(:left, span.first, beat, seat, timings, outline.sides)
    invariant on_side(:right, counted).size
      == rules.counted_on(:right, span.first, beat, seat, timings, outline.sides)

    if timings[beat] is :counted(pair) {
      side = own_side(seat, outline.sides[beat])
      counted.push(PairedStroke { own: own[pair.stroke], lead: outline.lead.strokes[beat], side })
    }
  }

  counted
}

spec fn counts_rows(
  tallies: Tallies,
  first: Int,
  end: Int,
  seat: Int,
  timings: [Timing],
  sides: [Side],
) -> Bool {
  0 <= first <= end <= timings.size
    and tallies.all.pairs.size == timings[first..end].count(timing => timing is :counted(_))
    and tallies.left.pairs.size == rules.counted_on(:left, first, end, seat, timings, sides)
    and tallies.right.pairs.size == rules.counted_on(:right, first, end, seat, timings, sides)
}
