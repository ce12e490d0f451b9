// Says why the lead paused. The reason is only for the caller: the strokes beside every kind of
// pause stay out of the averages, so a wrong reason can't let a side change in.

import ./pairing { partner }
import ./rhythm { Rhythm, rests_after }

pub type PauseKind =
  // The crew paused briefly.
  | side_change
  // The crew stopped for longer than `max_side_change`.
  | rest
  // Most of those who were following the lead paddled on.
  | lead_missed

// A break in the lead's rhythm.
pub data Pause {
  kind: PauseKind,
  // The index of the lead stroke before it.
  after_stroke: Size,
  // The sample of that stroke's exit.
  from: Size,
  // The sample of the lead's next entry.
  to: Size,
}

pub fn find_pauses(lead: Rhythm, followers: [Rhythm]) -> List<Pause> {
  claim every pause in result {
    pause.after_stroke < lead.strokes.size and lead.pauses_after(pause.after_stroke)
  }

  var pauses = List<Pause>()
  for beat in 0..lead.strokes.size - 1 {
    if not lead.pauses_after(beat) { continue }

    (from, to) = (lead.strokes[beat].exit, lead.strokes[beat + 1].entry)
    kind: PauseKind = if most_paddled_on(lead, beat, followers) {
      :lead_missed
    } else if rests_after(lead.strokes, beat, lead.settings) {
      :rest
    } else {
      :side_change
    }

    pauses.push(Pause { kind, after_stroke: beat, from, to })
  }

  pauses
}

// Only seats that took this beat's stroke have a say, so an empty seat or a dead sensor has none.
fn most_paddled_on(lead: Rhythm, beat: Size, followers: [Rhythm]) -> Bool {
  require beat + 1 < lead.strokes.size

  restart = lead.strokes[beat + 1].entry - lead.periods[beat + 1] / 2
  votes = followers.filter_map(seat => {
    stroke = try partner(lead, beat, seat)
    some(seat.strokes.get(stroke + 1) is some(next) and next.entry < restart)
  })

  2 * votes.count(paddled_on => paddled_on) > votes.size
}
