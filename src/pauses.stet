// Says why the lead paused. The reason is only for the caller: the strokes beside every kind of
// pause stay out of the averages, so a wrong reason can't let a side change in.

import ./pairing { partner }
import ./rhythm { Rhythm, rests_after }
import ./rules
import ./tuning { Settings }

pub type PauseKind =
  // The crew paused briefly.
  | side_change
  // The crew stopped for longer than `max_side_change`.
  | rest
  // Most of those who were following the lead paddled on, and didn't rest for most of the pause.
  | lead_missed

// A break in the lead's rhythm.
pub data Pause {
  kind: PauseKind,
  // The index of the lead stroke before it.
  after_stroke: Size,
  // The sample of that stroke's exit.
  from: Size,
  // The sample of the lead's next entry.
  to: Size,
}

pub spec fn are_pauses_of(pauses: [Pause], lead: Rhythm, followers: [Rhythm]) -> Bool {
  rules.lists_pauses_once(pauses)
    and every pause in pauses {
      pause.after_stroke + 1 < lead.strokes.size
        and lead.pauses_after(pause.after_stroke)
        and pause == pause_after(lead, pause.after_stroke, followers)
    }
    and every beat in 0..lead.strokes.size {
      if lead.pauses_after(beat) {
        any pause in pauses { pause.after_stroke == beat }
      }
    }
}

pub fn find_pauses(lead: Rhythm, followers: [Rhythm]) -> List<Pause> {
  claim are_pauses_of(result, lead, followers)

  var pauses = List<Pause>()
  for beat in 0..lead.strokes.size - 1 {
    invariant every earlier in 0..beat {
      if lead.pauses_after(earlier) {
        any pause in pauses { pause.after_stroke == earlier }
      }
    }

    if lead.pauses_after(beat) { pauses.push(pause_after(lead, beat, followers)) }
  }

  pauses
}

pub fn pause_after(lead: Rhythm, beat: Size, followers: [Rhythm]) -> Pause {
  require beat + 1 < lead.strokes.size

  votes = followers.map(seat => vote(lead, beat, seat))
  kind: PauseKind = if votes.sum() > 0 {
    :lead_missed
  } else if rests_after(lead.strokes, beat, lead.settings) {
    :rest
  } else {
    :side_change
  }

  Pause {
    kind,
    after_stroke: beat,
    from: lead.strokes[beat].exit,
    to: lead.strokes[beat + 1].entry,
  }
}

// Returns 1 if a seat paddled on, and -1 if it paused too. Only seats that took this beat's stroke
// have a say, so an empty seat or a dead sensor has none.
pub fn vote(lead: Rhythm, beat: Size, seat: Rhythm) -> Int {
  require beat + 1 < lead.strokes.size
  claim -1 <= result <= 1

  stroke = partner(lead, beat, seat) else return 0
  (from, to) = (lead.strokes[beat].exit, lead.strokes[beat + 1].entry)

  // A crew doesn't stop or start all at once, so a stroke or two isn't paddling on.
  if 2 * time_resting(seat, stroke, to, lead.settings) > to - from { return -1 }

  restart = to - lead.periods[beat + 1] / 2
  if seat.strokes.get(stroke + 1) is some(next) and next.entry < restart { 1 } else { -1 }
}

// Returns how long a seat spends in rests, from its stroke `first` up to the sample `until`.
fn time_resting(seat: Rhythm, first: Size, until: Size, settings: Settings) -> Size {
  require first < seat.strokes.size
  claim result == rules.time_resting(seat.strokes, first, until, settings)

  var total: Size = 0
  for index in first..seat.strokes.size {
    invariant total + rules.time_resting(seat.strokes, index, until, settings)
      == rules.time_resting(seat.strokes, first, until, settings)
    invariant total <= min(seat.strokes.get(index)?.entry else until, until)

    exit = seat.strokes[index].exit
    if exit >= until { break }
    time_out = min(seat.strokes.get(index + 1)?.entry else until, until) - exit
    if time_out > settings.max_side_change { total += time_out }
  }

  total
}
