// The rules that promises.stet is made of, in terms of the tables that the caller gets.
// They call none of the code that decides, so that a slip there can't change them too.

import ./averaging { Average }
import ./detection { Stroke }
import ./marks { Mark }
import ./pauses { Pause, PauseKind }
import ./pieces { Piece, SeatInPiece }
import ./seat_report { SeatReport }
import ./sides { Side }
import ./timing { Timing }
import ./tuning { Settings }

// Returns a seat's force, or 0 outside the recording.
pub spec fn force_at(forces: [F32], seat: Int, sample: Int) -> F32 {
  forces.get(6 * sample + seat) else 0.0
}

// Does the same for a signal, which is one seat's forces, measured from its sensor's zero.
pub spec fn force_in(signal: [F32], sample: Int) -> F32 { signal.get(sample) else 0.0 }

// A stroke is further from each end of the recording than a dip can last. It has a stroke's length,
// and its peak is the greatest force that it holds, or exceeds, for longer than a knock,
// across any dropouts.
pub spec fn is_real_stroke(
  stroke: Stroke,
  signal: [F32],
  dropouts: [Bool],
  settings: Settings,
) -> Bool {
  settings.max_dip < stroke.entry
    and stroke.exit + settings.max_dip < signal.size - 1
    and settings.min_length <= stroke.exit - stroke.entry + 1 <= settings.max_length
    and stroke.peak >= settings.min_peak
    and any from in stroke.entry..stroke.exit - settings.max_knock + 1 {
      holds(signal, dropouts, from, from + settings.max_knock, stroke.peak)
    }
    and every from in stroke.entry..stroke.exit - settings.max_knock + 1 {
      not exceeds(signal, dropouts, from, from + settings.max_knock, stroke.peak)
    }
}

// A force is held across a dropout, but both ends have to reach it.
pub spec fn holds(signal: [F32], dropouts: [Bool], first: Int, last: Int, force: F32) -> Bool {
  every at in first..last + 1 {
    force_in(signal, at) >= force or first < at < last and dropouts.get(at) == true
  }
}

pub spec fn exceeds(signal: [F32], dropouts: [Bool], first: Int, last: Int, force: F32) -> Bool {
  every at in first..last + 1 {
    force_in(signal, at) > force or first < at < last and dropouts.get(at) == true
  }
}

// A dropout is out of the water or reads 0, and it's within a dip of a force in the water.
pub spec fn are_dropouts(
  dropouts: [Bool],
  signal: [F32],
  forces: [F32],
  seat: Int,
  settings: Settings,
) -> Bool {
  every at, is_dropout in dropouts {
    if is_dropout {
      (force_in(signal, at) < settings.water_force or force_at(forces, seat, at) == 0.0)
        and follows_the_water(at, signal, settings)
    }
  }
}

pub spec fn follows_the_water(at: Int, signal: [F32], settings: Settings) -> Bool {
  any before in at - settings.max_dip..at { not force_in(signal, before) < settings.water_force }
}

pub spec fn offsets_are_exact(lead: SeatReport, seat: SeatReport) -> Bool {
  seat.timings.size == lead.strokes.size and every beat, timing in seat.timings {
    if timing is :counted(pair) | :beside_pause(pair) {
      pair.stroke < seat.strokes.size
        and pair.entry_offset == seat.strokes[pair.stroke].entry - lead.strokes[beat].entry
        and pair.exit_offset == seat.strokes[pair.stroke].exit - lead.strokes[beat].exit
    }
  }
}

pub spec fn pairs_each_stroke_once(seat: SeatReport) -> Bool {
  every later in 0..seat.timings.size {
    every earlier in 0..later {
      if seat.timings[earlier] is :counted(a) | :beside_pause(a)
          and seat.timings[later] is :counted(b) | :beside_pause(b) {
        a.stroke < b.stroke
      }
    }
  }
}

pub spec fn periods_are_real(seat: SeatReport, settings: Settings) -> Bool {
  seat.periods.size == seat.strokes.size and every index, period in seat.periods {
    is_real_period(seat.strokes, index, period, settings)
  }
}

// A period is a gap that isn't a rest. Only if there's no such gap is it the stroke's own length.
pub spec fn is_real_period(strokes: [Stroke], index: Int, period: Int, settings: Settings) -> Bool {
  if not 0 <= index < strokes.size { return false }

  if only_rests(strokes, settings) {
    period == strokes[index].exit - strokes[index].entry
  } else {
    any near in 0..strokes.size {
      is_paddled(strokes, near, settings) and period == gap(strokes, near)
    }
  }
}

pub spec fn only_rests(strokes: [Stroke], settings: Settings) -> Bool {
  every index in 0..strokes.size { not is_paddled(strokes, index, settings) }
}

pub spec fn periods_are_medians(strokes: [Stroke], periods: [Size], settings: Settings) -> Bool {
  every index, period in periods {
    near = paces(strokes, max(index - 4, 0), min(index + 5, strokes.size - 1), settings)
    all = paces(strokes, 0, strokes.size - 1, settings)
    if near.size > 0 { is_median(period, near) } else if all.size > 0 { is_median(period, all) }
  }
}

// Fewer than half of the values are below it, and at most half are above it.
pub spec fn is_median(median: Int, values: [Int]) -> Bool {
  2 * values.count(value => value < median) < values.size
    and 2 * values.count(value => value > median) <= values.size
}

pub spec fn paces(strokes: [Stroke], first: Int, end: Int, settings: Settings) -> [Int] {
  range_list(first, end)
    .filter(index => is_pace(strokes, index, settings))
    .map(index => gap(strokes, index))
}

// A gap shows the pace if it's about as short as a paddled gap beside it, or if there's none.
pub spec fn is_pace(strokes: [Stroke], index: Int, settings: Settings) -> Bool {
  is_paddled(strokes, index, settings)
    and (keeps_up(strokes, index, index - 1, settings)
      or keeps_up(strokes, index, index + 1, settings)
      or not (is_paddled(strokes, index - 1, settings) or is_paddled(strokes, index + 1, settings)))
}

spec fn keeps_up(strokes: [Stroke], index: Int, other: Int, settings: Settings) -> Bool {
  is_paddled(strokes, other, settings)
    and gap(strokes, index) * 100 <= gap(strokes, other) * settings.pause_percent
}

// A gap has the index of the stroke before it.
spec fn is_gap(strokes: [Stroke], index: Int) -> Bool { 0 <= index < strokes.size - 1 }

pub spec fn gap(strokes: [Stroke], index: Int) -> Int {
  if is_gap(strokes, index) { strokes[index + 1].entry - strokes[index].entry } else { 0 }
}

spec fn is_rest(strokes: [Stroke], index: Int, settings: Settings) -> Bool {
  is_gap(strokes, index)
    and strokes[index + 1].entry - strokes[index].exit > settings.max_side_change
}

pub spec fn is_paddled(strokes: [Stroke], index: Int, settings: Settings) -> Bool {
  is_gap(strokes, index) and not is_rest(strokes, index, settings)
}

pub spec fn pairs_within_half_a_period(lead: SeatReport, seat: SeatReport) -> Bool {
  seat.timings.size == lead.periods.size and every beat, timing in seat.timings {
    if timing is :counted(pair) | :beside_pause(pair) {
      2 * pair.entry_offset.abs() <= lead.periods[beat]
    }
  }
}

// A stroke within half a period of an unpaired beat is at least as near to another beat.
pub spec fn misses_are_real(lead: SeatReport, seat: SeatReport) -> Bool {
  seat.timings.size == lead.strokes.size
    and seat.timings.size == lead.periods.size
    and every beat, timing in seat.timings {
      every stroke in seat.strokes {
        if timing is :missed | :cut_off
            and 2 * apart(stroke, lead.strokes[beat]) <= lead.periods[beat] {
          any other in 0..lead.strokes.size {
            other != beat
              and apart(stroke, lead.strokes[other]) <= apart(stroke, lead.strokes[beat])
          }
        }
      }
    }
}

// A beat is marked as missed only if the recording would have shown a stroke that was in time for
// it.
pub spec fn misses_were_seen(
  lead: SeatReport,
  seat: SeatReport,
  signal: [F32],
  settings: Settings,
) -> Bool {
  every beat, timing in seat.timings {
    every entry: Int {
      if timing is :missed and is_in_time(entry, lead, beat) {
        entry > settings.max_dip and not runs_off_the_end(entry, signal, settings)
      }
    }
  }
}

// An entry is in time if it's within half a period of a beat, and nearer to it than to any other.
pub spec fn is_in_time(entry: Int, lead: SeatReport, beat: Int) -> Bool {
  if not 0 <= beat < min(lead.strokes.size, lead.periods.size) { return false }

  away = (entry - lead.strokes[beat].entry).abs()
  2 * away <= lead.periods[beat] and every other in 0..lead.strokes.size {
    other == beat or away < (entry - lead.strokes[other].entry).abs()
  }
}

// The blade is in the water from this entry to within a dip of the end, for no longer than a stroke
// can last.
pub spec fn runs_off_the_end(entry: Int, signal: [F32], settings: Settings) -> Bool {
  count = signal.size
  entry >= count or any exit in max(count - 1 - settings.max_dip, entry)..count {
    exit - entry < settings.max_length
      and every at in entry..exit + 1 { force_in(signal, at) >= settings.water_force }
  }
}

// The excuse of being cut off can't hide a miss in the middle of the recording.
pub spec fn cuts_off_only_at_the_ends(
  lead: SeatReport,
  seat: SeatReport,
  sample_count: Int,
  run_up: Int,
  settings: Settings,
) -> Bool {
  every beat in 0..min(seat.timings.size, min(lead.strokes.size, lead.periods.size)) {
    if seat.timings[beat] is :cut_off {
      entry = lead.strokes[beat].entry
      reach = lead.periods[beat] / 2 + settings.max_length
      entry <= reach + max(settings.max_dip, run_up)
        or sample_count - entry <= reach + settings.max_dip + settings.max_knock
    }
  }
}

// A sensor gets time for its zero to be read, unless it starts near 0 and mostly stays there.
pub spec fn longest_run_up(first_reading: F32, opening_level: F32, settings: Settings) -> Int {
  is_near_0 = first_reading.abs() < settings.water_force / 2.0 and opening_level == 0.0
  if is_near_0 { 0 } else { settings.zero_time }
}

spec fn apart(a: Stroke, b: Stroke) -> Int { (a.entry - b.entry).abs() }

pub spec fn counts_just_steady_strokes(
  lead: SeatReport,
  seat: SeatReport,
  pauses: [Pause],
  settings: Settings,
) -> Bool {
  every beat, timing in seat.timings {
    if timing is :counted(pair) | :beside_pause(pair) {
      (timing is :counted(_))
        == (is_steady(lead, beat, settings)
          and not is_own_pause(seat, pair.stroke - 1, beat - 1, pauses, settings)
          and not is_own_pause(seat, pair.stroke, beat + 1, pauses, settings)
          and listed_kind(pauses, beat - 1) is none
          and listed_kind(pauses, beat) is none)
    }
  }
}

spec fn is_steady(seat: SeatReport, index: Int, settings: Settings) -> Bool {
  not is_pause(seat, index - 1, settings) and not is_pause(seat, index, settings)
}

// The gap is a rest, or it's long and the row `beat` isn't a lone miss, or that row is a lone miss
// beside a side change.
spec fn is_own_pause(
  seat: SeatReport,
  index: Int,
  beat: Int,
  pauses: [Pause],
  settings: Settings,
) -> Bool {
  is_at_a_change =
    listed_kind(pauses, beat - 1) == :side_change or listed_kind(pauses, beat) == :side_change
  is_rest(seat.strokes, index, settings)
    or (is_pause(seat, index, settings) and not is_lone_miss(seat.timings, beat))
    or (is_lone_miss(seat.timings, beat) and is_at_a_change)
}

// A lone miss is between two paired rows, and the seat took no other stroke between those two.
spec fn is_lone_miss(timings: [Timing], beat: Int) -> Bool {
  0 < beat < timings.size - 1
    and timings[beat] is :missed
    and timings[beat - 1] is :counted(before) | :beside_pause(before)
    and timings[beat + 1] is :counted(after) | :beside_pause(after)
    and after.stroke == before.stroke + 1
}

pub spec fn is_pause(seat: SeatReport, index: Int, settings: Settings) -> Bool {
  is_gap(seat.strokes, index)
    and index < seat.periods.size
    and (is_rest(seat.strokes, index, settings)
      or gap(seat.strokes, index) * 100 > seat.periods[index] * settings.pause_percent)
}

// A seat's own last stroke before a side change and its first after it are never counted, even if
// it sat out the lead's. This follows from `counts_just_steady_strokes`, but it states the harm, so
// it would catch a slip in that rule.
pub spec fn counts_nothing_across_a_change(pauses: [Pause], seat: SeatReport) -> Bool {
  every beat in 0..seat.timings.size {
    if listed_kind(pauses, beat) == :side_change {
      last = if is_lone_miss(seat.timings, beat) { beat - 1 } else { beat }
      first = if is_lone_miss(seat.timings, beat + 1) { beat + 2 } else { beat + 1 }
      seat.timings.get(last) is not some(:counted(_))
        and seat.timings.get(first) is not some(:counted(_))
    }
  }
}

pub spec fn lists_pauses_once(pauses: [Pause]) -> Bool {
  every later in 0..pauses.size {
    every earlier in 0..later { pauses[earlier].after_stroke < pauses[later].after_stroke }
  }
}

pub spec fn pause_fills_its_gap(pause: Pause, lead: [Stroke]) -> Bool {
  is_gap(lead, pause.after_stroke)
    and pause.from == lead[pause.after_stroke].exit
    and pause.to == lead[pause.after_stroke + 1].entry
}

pub spec fn listed_kind(pauses: [Pause], beat: Int) -> PauseKind? {
  pauses.first_where(pause => pause.after_stroke == beat)?.kind
}

// Each gap is listed as it was found, if at all, unless a mark adds a side change there.
pub spec fn lists_what_was_found_or_marked(
  pauses: [Pause],
  seats: [SeatReport],
  marks: [Mark],
  settings: Settings,
) -> Bool {
  seats.size == 6 and every beat in 0..seats[0].strokes.size - 1 {
    found = found_kind(seats, beat, settings)
    is_added = is_change_marked(marks, seats[0].strokes, beat)
      and found != :rest
      and found != :side_change
      and found_kind(seats, beat - 1, settings) != :side_change
      and found_kind(seats, beat + 1, settings) != :side_change
    listed_kind(pauses, beat) == if is_added { some(PauseKind.side_change) } else { found }
  }
}

// The lead missed a stroke just when most of the other seats that took this beat paddled on.
pub spec fn found_kind(seats: [SeatReport], beat: Int, settings: Settings) -> PauseKind? {
  if seats.size != 6 or not is_pause(seats[0], beat, settings) { return none }
  if seats[1..].sum(seat => vote(seats[0], beat, seat, settings)) > 0 { return :lead_missed }
  if is_rest(seats[0].strokes, beat, settings) { :rest } else { :side_change }
}

pub spec fn is_change_marked(marks: [Mark], lead: [Stroke], beat: Int) -> Bool {
  is_gap(lead, beat) and any mark in marks {
    mark.kind is :change and lead[beat].entry <= mark.sample < lead[beat + 1].entry
  }
}

pub spec fn marks_are_good(marks: [Mark], sample_count: Int) -> Bool {
  every index, mark in marks {
    0 <= mark.sample < sample_count and (index == 0 or marks[index - 1].sample <= mark.sample)
  }
}

// Returns 1 if the seat's next stroke is over half a period before the lead's, and it rests for at
// most half of the lead's pause. Returns 0 if it didn't take this beat, and otherwise -1.
pub spec fn vote(lead: SeatReport, beat: Int, seat: SeatReport, settings: Settings) -> Int {
  stop = lead.strokes.get(beat) else return 0
  restart = lead.strokes.get(beat + 1) else return 0
  period = lead.periods.get(beat + 1) else return 0
  timing = seat.timings.get(beat) else return 0
  if timing is :counted(pair) | :beside_pause(pair) {
    next = seat.strokes.get(pair.stroke + 1) else return -1
    resting = time_resting(seat.strokes, pair.stroke, restart.entry, settings)
    if 2 * (restart.entry - next.entry) > period and 2 * resting <= restart.entry - stop.exit {
      1
    } else {
      -1
    }
  } else {
    0
  }
}

// Adds up the rests after the stroke `first` and each later one, as far as they come before
// `until`.
pub spec fn time_resting(strokes: [Stroke], first: Int, until: Int, settings: Settings) -> Int {
  decreases strokes.size - first

  if not 0 <= first < strokes.size or strokes[first].exit >= until { return 0 }

  back_in = if is_gap(strokes, first) { min(strokes[first + 1].entry, until) } else { until }
  time_out = back_in - strokes[first].exit
  rest = if time_out > settings.max_side_change { time_out } else { 0 }
  rest + time_resting(strokes, first + 1, until, settings)
}

pub spec fn averages_as_many_as_counted(seat: SeatReport) -> Bool {
  has_strokes(seat.average, seat.timings.count(timing => timing is :counted(_)))
}

// An average of no strokes is absent.
spec fn has_strokes(average: Average?, count: Int) -> Bool {
  if average is some(it) { it.stroke_count == count and count > 0 } else { count == 0 }
}

// The seat's signal is the lead's, delayed, and both start at rest.
pub spec fn is_delayed_copy(forces: [F32], seat: Int, delay: Int, settings: Settings) -> Bool {
  count = forces.size / 6
  0 <= delay < count
    and starts_at_rest(forces, 0, settings)
    and every at in 0..delay {
      force_at(forces, seat, at).abs() < settings.water_force / 2.0
    }
    and every at in delay..count {
      identical(force_at(forces, seat, at), force_at(forces, 0, at - delay))
    }
}

pub spec fn starts_at_rest(forces: [F32], seat: Int, settings: Settings) -> Bool {
  force_at(forces, seat, 0).abs() < settings.water_force / 2.0
    and every at in 0..min(settings.max_dip + 1, forces.size / 6) {
      force_at(forces, seat, at).abs() < settings.water_force
    }
}

// The copy of a stroke with this exit is all in the recording, with time after it to show that.
pub spec fn copy_is_whole(exit: Int, lead: [F32], delay: Int, settings: Settings) -> Bool {
  exit + delay + settings.max_dip + settings.max_knock < lead.size - 1
    or ends_at_rest(lead, delay, settings)
}

// The delayed signal ends with more air than a dip has.
pub spec fn ends_at_rest(lead: [F32], delay: Int, settings: Settings) -> Bool {
  every at in lead.size - delay - settings.max_dip - 1..lead.size {
    force_in(lead, at) < settings.water_force
  }
}

// A slight delay is at most half of each gap. If the lead only rests, it's at most half of a
// stroke.
pub spec fn is_slight(delay: Int, lead: [Stroke], settings: Settings) -> Bool {
  every index in 0..lead.size - 1 { 2 * delay <= gap(lead, index) }
    and if only_rests(lead, settings) {
      every stroke in lead { 2 * delay <= stroke.exit - stroke.entry }
    }
}

pub spec fn lags_by(seat: SeatReport, delay: Int) -> Bool {
  every beat, timing in seat.timings {
    if timing is :counted(pair) | :beside_pause(pair) {
      pair.stroke == beat and pair.entry_offset == delay and pair.exit_offset == delay
    }
  }
}

pub spec fn pairs_every_whole_copy(
  seat: SeatReport,
  lead_strokes: [Stroke],
  lead_signal: [F32],
  delay: Int,
  settings: Settings,
) -> Bool {
  seat.timings.size == lead_strokes.size and every beat, timing in seat.timings {
    if copy_is_whole(lead_strokes[beat].exit, lead_signal, delay, settings) {
      timing is :counted(_) | :beside_pause(_)
    }
  }
}

// A stroke has a side just when a marked stroke gives it that side, and none gives it the other.
pub spec fn sides_follow_the_marks(sides: [Side], marked: [Side], pauses: [Pause]) -> Bool {
  sides.size == marked.size and every beat, side in sides {
    gets_left = any source in 0..marked.size { side_from(source, beat, marked, pauses) is :left }
    gets_right = any source in 0..marked.size { side_from(source, beat, marked, pauses) is :right }
    (side is :left) == (gets_left and not gets_right)
      and (side is :right) == (gets_right and not gets_left)
  }
}

// Returns the side that the stroke `source` gives to `beat`, or `unknown` if it doesn't reach it.
pub spec fn side_from(source: Int, beat: Int, marked: [Side], pauses: [Pause]) -> Side {
  (first, last) = (min(source, beat), max(source, beat))
  if first < 0 or last >= marked.size or marked[source] is :unknown { return :unknown }

  is_stopped = any between in first..last {
    listed_kind(pauses, between) is some(:rest) | some(:lead_missed)
  } or any other in first..last + 1 { other != source and marked[other] is not :unknown }

  if is_stopped { return :unknown }

  if (marked[source] is :left) == (changes_between(first, last, pauses) % 2 == 0) {
    :left
  } else {
    :right
  }
}

pub spec fn changes_between(first: Int, last: Int, pauses: [Pause]) -> Int {
  range_list(first, last).count(beat => listed_kind(pauses, beat) == :side_change)
}

pub spec fn marked_sides(marks: [Mark], lead: [Stroke]) -> [Side] {
  range_list(0, lead.size).map(beat => marked_side(marks, lead, beat))
}

// Returns the side of the last mark that's for this stroke, or `unknown` if none is.
pub spec fn marked_side(marks: [Mark], lead: [Stroke], beat: Int) -> Side {
  mark = marks.last() else return :unknown
  is_for_it = 0 <= beat < lead.size
    and mark.sample <= lead[beat].exit
    and (beat == 0 or lead[beat - 1].exit < mark.sample)
  if is_for_it and mark.kind is :left { return :left }
  if is_for_it and mark.kind is :right { return :right }
  marked_side(marks[..marks.size - 1], lead, beat)
}

// The pieces take the lead's strokes in turn, so each is in exactly one. Just the rests split them.
pub spec fn pieces_split_at_rests(pieces: [Piece], beat_count: Int, pauses: [Pause]) -> Bool {
  end_of(pieces.last()) == beat_count and every index, piece in pieces {
    end = piece.first_stroke + piece.stroke_count
    piece.first_stroke == end_of(pieces.get(index - 1))
      and piece.first_stroke < end <= beat_count
      and rests_just_after(piece.first_stroke, end, beat_count, pauses)
  }
}

spec fn end_of(piece: Piece?) -> Int {
  if piece is some(it) { it.first_stroke + it.stroke_count } else { 0 }
}

pub spec fn rests_just_after(first: Int, end: Int, beat_count: Int, pauses: [Pause]) -> Bool {
  every beat in first..min(end, beat_count - 1) {
    (listed_kind(pauses, beat) == :rest) == (beat == end - 1)
  }
}

pub spec fn piece_has_its_median_period(piece: Piece, lead_periods: [Size]) -> Bool {
  end = piece.first_stroke + piece.stroke_count
  if end > lead_periods.size { return false }

  periods = lead_periods[piece.first_stroke..end].map(period => Int(period))
  is_median(piece.period, periods) and periods.has(piece.period)
}

// Each of a seat's figures for a piece has as many strokes as its rows there do.
pub spec fn piece_counts_its_rows(
  own: SeatInPiece,
  first: Int,
  end: Int,
  seat: Int,
  timings: [Timing],
  sides: [Side],
) -> Bool {
  0 <= first <= end <= timings.size
    and own.missed == timings[first..end].count(timing => timing is :missed)
    and has_strokes(own.average, timings[first..end].count(timing => timing is :counted(_)))
    and has_strokes(own.left, counted_on(:left, first, end, seat, timings, sides))
    and has_strokes(own.right, counted_on(:right, first, end, seat, timings, sides))
}

pub spec fn sides_count_their_rows(report: SeatReport, seat: Int, sides: [Side]) -> Bool {
  has_strokes(report.left, counted_on(:left, 0, sides.size, seat, report.timings, sides))
    and has_strokes(report.right, counted_on(:right, 0, sides.size, seat, report.timings, sides))
}

// Returns how many of a seat's counted strokes, from `first` up to `end`, are on this side of its
// own.
pub spec fn counted_on(
  side: Side,
  first: Int,
  end: Int,
  seat: Int,
  timings: [Timing],
  sides: [Side],
) -> Int {
  range_list(first, end).count(beat => {
    timings.get(beat) is some(:counted(_))
      and sides.get(beat) is some(lead_side)
      and lead_side is not :unknown
      and (lead_side == side) == (seat is 0 | 2 | 4)
  })
}
