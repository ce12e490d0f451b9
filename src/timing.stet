// Builds a seat's table of timing offsets, which has a row for each lead stroke.

import ./detection { Coverage }
import ./pairing { belongs_to, may_be_cut_off, partner }
import ./pauses { Pause, is_beside }
import ./rhythm { Rhythm }

// A stroke's timing against its lead stroke, in samples. A positive offset is late.
pub data Pair {
  // The stroke's index in its own seat's strokes.
  stroke: Size,
  entry_offset: Int,
  exit_offset: Int,
}

// What a seat did at one lead stroke.
pub type Timing =
  // It took a stroke, which is in its averages.
  | counted(Pair)
  // It took a stroke just before or after a pause, its own or a listed one. That isn't averaged.
  | beside_pause(Pair)
  // It took no stroke that belongs to this one.
  | missed
  // It has no whole stroke here, but an end of the recording may have cut one off.
  | cut_off

pub fn Timing.pair(self) -> Pair? {
  match self {
    :counted(pair) | :beside_pause(pair) => pair
    :missed | :cut_off => none
  }
}

pub fn timing_at(
  lead: Rhythm,
  beat: Size,
  seat: Rhythm,
  coverage: Coverage,
  pauses: [Pause],
) -> Timing {
  require beat < lead.strokes.size
  claim if result is :counted(pair) | :beside_pause(pair) {
    pair.stroke < seat.strokes.size and belongs_to(seat.strokes[pair.stroke], lead, beat)
  } else {
    every stroke in seat.strokes { not belongs_to(stroke, lead, beat) }
  }

  stroke = partner(lead, beat, seat) else {
    return if may_be_cut_off(lead, beat, coverage) { :cut_off } else { :missed }
  }

  pair = Pair {
    stroke,
    entry_offset: seat.strokes[stroke].entry - lead.strokes[beat].entry,
    exit_offset: seat.strokes[stroke].exit - lead.strokes[beat].exit,
  }

  if is_beside(pauses, beat) or seat.is_beside_pause(stroke) {
    :beside_pause(pair)
  } else {
    :counted(pair)
  }
}
