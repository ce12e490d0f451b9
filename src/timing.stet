// Builds a seat's table of timing offsets, which has a row for each lead stroke.

import ./detection { Coverage }
import ./pairing { belongs_to, may_be_cut_off, partner }
import ./pauses { Pause, is_beside, is_beside_a_change }
import ./rhythm { Rhythm, rests_after }

// A stroke's timing against its lead stroke, in samples. A positive offset is late.
pub data Pair {
  // The stroke's index in its own seat's strokes.
  stroke: Size,
  entry_offset: Int,
  exit_offset: Int,
}

// What a seat did at one lead stroke.
pub type Timing =
  // It took a stroke, which is in its averages.
  | counted(Pair)
  // It took a stroke just before or after a pause, its own or a listed one. That isn't averaged.
  // A lone miss isn't a pause, unless it's as long as a rest or beside a side change.
  | beside_pause(Pair)
  // It took no stroke that belongs to this one.
  | missed
  // It has no whole stroke here, but an end of the recording may have cut one off.
  | cut_off

pub fn Timing.pair(self) -> Pair? {
  match self {
    :counted(pair) | :beside_pause(pair) => pair
    :missed | :cut_off => none
  }
}

pub fn timing_at(
  lead: Rhythm,
  beat: Size,
  seat: Rhythm,
  coverage: Coverage,
  pauses: [Pause],
) -> Timing {
  require beat < lead.strokes.size
  claim if result is :counted(pair) | :beside_pause(pair) {
    pair.stroke < seat.strokes.size and belongs_to(seat.strokes[pair.stroke], lead, beat)
  } else {
    every stroke in seat.strokes { not belongs_to(stroke, lead, beat) }
  }

  stroke = partner(lead, beat, seat) else {
    return if may_be_cut_off(lead, beat, coverage) { :cut_off } else { :missed }
  }

  pair = Pair {
    stroke,
    entry_offset: seat.strokes[stroke].entry - lead.strokes[beat].entry,
    exit_offset: seat.strokes[stroke].exit - lead.strokes[beat].exit,
  }

  // A lone miss never excuses a listed pause, so that side changes stay out of the averages.
  if is_beside(pauses, beat)
      or (stroke > 0 and is_own_pause(lead, beat - 1, seat, stroke - 1, coverage, pauses))
      or is_own_pause(lead, beat + 1, seat, stroke, coverage, pauses) {
    :beside_pause(pair)
  } else {
    :counted(pair)
  }
}

// Returns whether the seat pauses after this stroke, other than to sit out this one beat. If it
// sits out a beat beside a side change, that's when it changes sides, however short its gap is.
fn is_own_pause(
  lead: Rhythm,
  beat: Int,
  seat: Rhythm,
  stroke: Size,
  coverage: Coverage,
  pauses: [Pause],
) -> Bool {
  require stroke < seat.strokes.size, beat <= lead.strokes.size

  is_at_a_change = beat >= 0 and is_beside_a_change(pauses, beat)
  if not seat.pauses_after(stroke) and not is_at_a_change { return false }

  if is_lone_miss(lead, beat, seat, stroke, coverage) {
    is_at_a_change or rests_after(seat.strokes, stroke, seat.settings)
  } else {
    seat.pauses_after(stroke)
  }
}

// Returns whether the seat missed this beat, and no other, between this stroke and its next.
fn is_lone_miss(lead: Rhythm, beat: Int, seat: Rhythm, stroke: Size, coverage: Coverage) -> Bool {
  0 < beat < lead.strokes.size - 1
    and partner(lead, beat - 1, seat) == stroke
    and partner(lead, beat + 1, seat) is some(next)
    and next == stroke + 1
    and partner(lead, beat, seat) is none
    and not may_be_cut_off(lead, beat, coverage)
}
