// Says why the lead paused, which decides the sides and the pieces. The strokes beside every kind
// of pause stay out of the averages, so a wrong reason can't let a side change in.

import ./detection { Stroke, in_order }
import ./marks { Mark, marked_changes }
import ./pairing { partner }
import ./rhythm { Rhythm, rests_after }
import ./rules
import ./tuning { Settings }

pub type PauseKind =
  // The crew paused briefly, or a mark says that it changed sides.
  | side_change
  // The crew stopped for longer than `max_side_change`.
  | rest
  // Most of those who were following the lead paddled on, and didn't rest for most of the pause.
  | lead_missed

// A break in the lead's rhythm, or a marked side change.
pub data Pause {
  kind: PauseKind,
  // The index of the lead stroke before it.
  after_stroke: Size,
  // The sample of that stroke's exit.
  from: Size,
  // The sample of the lead's next entry.
  to: Size,
}

pub spec fn are_pauses_of(pauses: [Pause], lead: Rhythm, followers: [Rhythm]) -> Bool {
  rules.lists_pauses_once(pauses)
    and every pause in pauses {
      pause.after_stroke + 1 < lead.strokes.size
        and lead.pauses_after(pause.after_stroke)
        and pause == pause_after(lead, pause.after_stroke, followers)
    }
    and every beat in 0..lead.strokes.size {
      if lead.pauses_after(beat) {
        any pause in pauses { pause.after_stroke == beat }
      }
    }
}

pub fn find_pauses(lead: Rhythm, followers: [Rhythm]) -> List<Pause> {
  claim are_pauses_of(result, lead, followers)

  var pauses = List<Pause>()
  for beat in 0..lead.strokes.size - 1 {
    invariant every earlier in 0..beat {
      if lead.pauses_after(earlier) {
        any pause in pauses { pause.after_stroke == earlier }
      }
    }

    if lead.pauses_after(beat) { pauses.push(pause_after(lead, beat, followers)) }
  }

  pauses
}

pub fn pause_after(lead: Rhythm, beat: Size, followers: [Rhythm]) -> Pause {
  require beat + 1 < lead.strokes.size

  votes = followers.map(seat => vote(lead, beat, seat))
  kind: PauseKind = if votes.sum() > 0 {
    :lead_missed
  } else if rests_after(lead.strokes, beat, lead.settings) {
    :rest
  } else {
    :side_change
  }

  Pause {
    kind,
    after_stroke: beat,
    from: lead.strokes[beat].exit,
    to: lead.strokes[beat + 1].entry,
  }
}

// Returns 1 if a seat paddled on, and -1 if it paused too. Only seats that took this beat's stroke
// have a say, so an empty seat or a dead sensor has none.
pub fn vote(lead: Rhythm, beat: Size, seat: Rhythm) -> Int {
  require beat + 1 < lead.strokes.size
  claim -1 <= result <= 1

  stroke = partner(lead, beat, seat) else return 0
  (from, to) = (lead.strokes[beat].exit, lead.strokes[beat + 1].entry)

  // A crew doesn't stop or start all at once, so a stroke or two isn't paddling on.
  if 2 * time_resting(seat, stroke, to, lead.settings) > to - from { return -1 }

  restart = to - lead.periods[beat + 1] / 2
  if seat.strokes.get(stroke + 1) is some(next) and next.entry < restart { 1 } else { -1 }
}

// Returns how long a seat spends in rests, from its stroke `first` up to the sample `until`.
fn time_resting(seat: Rhythm, first: Size, until: Size, settings: Settings) -> Size {
  require first < seat.strokes.size
  claim result == rules.time_resting(seat.strokes, first, until, settings)

  var total: Size = 0
  for index in first..seat.strokes.size {
    invariant total + rules.time_resting(seat.strokes, index, until, settings)
      == rules.time_resting(seat.strokes, first, until, settings)
    invariant total <= min(seat.strokes.get(index)?.entry else until, until)

    exit = seat.strokes[index].exit
    if exit >= until { break }
    time_out = min(seat.strokes.get(index + 1)?.entry else until, until) - exit
    if time_out > settings.max_side_change { total += time_out }
  }

  total
}

pub spec fn adds_the_marks(pauses: [Pause], found: [Pause], marks: [Mark], lead: [Stroke]) -> Bool {
  rules.lists_pauses_once(pauses)
    and every pause in pauses { rules.pause_fills_its_gap(pause, lead) }
    and every beat in 0..lead.size - 1 {
      rules.listed_kind(pauses, beat) == marked_kind(found, marks, lead, beat)
    }
}

spec fn marked_kind(found: [Pause], marks: [Mark], lead: [Stroke], beat: Size) -> PauseKind? {
  if rules.is_change_marked(marks, lead, beat) and not is_explained(found, beat) {
    :side_change
  } else {
    kind_after(found, beat)
  }
}

// Adds the marked side changes to the pauses that were found.
pub fn with_marked_changes(found: [Pause], marks: [Mark], lead: [Stroke]) -> List<Pause> {
  proved require in_order(lead)
  claim adds_the_marks(result, found, marks, lead)

  is_marked = marked_changes(marks, lead)
  var pauses = List<Pause>()
  for beat in 0..lead.size - 1 {
    invariant every pause in pauses {
      pause.after_stroke < beat and rules.pause_fills_its_gap(pause, lead)
    }

    invariant every earlier in 0..beat {
      rules.listed_kind(pauses, earlier) == marked_kind(found, marks, lead, earlier)
    }

    kind: PauseKind = if is_marked[beat] and not is_explained(found, beat) {
      :side_change
    } else {
      kind_after(found, beat) else continue
    }

    pauses.push(Pause { kind, after_stroke: beat, from: lead[beat].exit, to: lead[beat + 1].entry })
  }

  pauses
}

// Returns whether a change that's marked after this beat is one of the pauses that were found. A
// mark may be a stroke early or late.
fn is_explained(found: [Pause], beat: Size) -> Bool {
  kind_after(found, beat) == :rest
    or [beat - 1, beat, beat + 1].any(near => kind_after(found, near) == :side_change)
}

// Returns the kind of the pause that's listed after a lead stroke, if there is one.
pub fn kind_after(pauses: [Pause], beat: Int) -> PauseKind? {
  claim if rules.lists_pauses_once(pauses) { result == rules.listed_kind(pauses, beat) }

  pause = try pauses.get(pauses.partition_point(earlier => earlier.after_stroke < beat))
  if pause.after_stroke == beat { pause.kind } else { none }
}

pub fn is_beside(pauses: [Pause], beat: Size) -> Bool {
  kind_after(pauses, beat - 1) is not none or kind_after(pauses, beat) is not none
}

pub fn is_beside_a_change(pauses: [Pause], beat: Size) -> Bool {
  kind_after(pauses, beat - 1) == :side_change or kind_after(pauses, beat) == :side_change
}
