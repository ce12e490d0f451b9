// Pairs a seat's strokes with the lead's. A beat is the index of a lead stroke.

import ./detection { Coverage, Stroke }
import ./rhythm { Rhythm }

spec fn distance(a: Stroke, b: Stroke) -> Int { (a.entry - b.entry).abs() }

// A stroke belongs to the nearest beat, or the earlier of two, if that's within half a period.
pub spec fn belongs_to(stroke: Stroke, lead: Rhythm, beat: Int) -> Bool {
  if not 0 <= beat < lead.strokes.size { return false }

  away = distance(stroke, lead.strokes[beat])
  2 * away <= lead.periods[beat]
    and every other in 0..beat { away < distance(stroke, lead.strokes[other]) }
    and every other in beat..lead.strokes.size { away <= distance(stroke, lead.strokes[other]) }
}

// Returns the index of the seat's stroke for this beat, or none if the seat missed it.
pub fn partner(lead: Rhythm, beat: Size, seat: Rhythm) -> Size? {
  require beat < lead.strokes.size
  claim if result is some(chosen) {
    chosen < seat.strokes.size and belongs_to(seat.strokes[chosen], lead, beat)
  }

  // If any strokes belong to the beat, the nearest of them is chosen.
  claim every stroke in seat.strokes {
    if belongs_to(stroke, lead, beat) {
      result is some(chosen)
        and distance(seat.strokes[chosen], lead.strokes[beat])
          <= distance(stroke, lead.strokes[beat])
    }
  }

  on_time = lead.strokes[beat].entry
  (earliest, latest) = reach(lead, beat)

  // The nearest stroke is either the first that isn't early, or the one before that.
  next = seat.strokes.partition_point(stroke => stroke.entry < on_time)
  has_early = next > 0 and seat.strokes[next - 1].entry >= earliest
  has_late = next < seat.strokes.size and seat.strokes[next].entry <= latest
  if not has_early {
    return if has_late { next } else { none }
  }

  if not has_late { return next - 1 }

  early_by = on_time - seat.strokes[next - 1].entry
  late_by = seat.strokes[next].entry - on_time
  if early_by < late_by { next - 1 } else { next }
}

// Returns whether a stroke could belong to this beat and yet be cut off by an end of the recording.
pub fn may_be_cut_off(lead: Rhythm, beat: Size, coverage: Coverage) -> Bool {
  require beat < lead.strokes.size

  (earliest, latest) = reach(lead, beat)
  earliest < coverage.from or latest >= coverage.until
}

// Returns the earliest and the latest entry that belong to a beat.
fn reach(lead: Rhythm, beat: Size) -> (Int, Int) {
  require beat < lead.strokes.size

  on_time = lead.strokes[beat].entry
  var early = lead.periods[beat] / 2, late = lead.periods[beat] / 2

  // A stroke that's midway between two beats goes to the first, since paddlers follow the lead.
  if beat > 0 {
    early = min(early, (on_time - lead.strokes[beat - 1].entry - 1) / 2)
  }

  if beat + 1 < lead.strokes.size {
    late = min(late, (lead.strokes[beat + 1].entry - on_time) / 2)
  }

  (on_time - early, on_time + late)
}
