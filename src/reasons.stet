// Why the tables keep the rules of rules.stet. These are steps in the proof of `analyze_marked`.

import ./detection { Coverage, coverage_of, find_strokes }
import ./marks { Mark }
import ./pauses { Pause, adds_the_marks, are_pauses_of, pause_after, vote }
import ./recording { Channel, Seat }
import ./rhythm { Rhythm }
import ./rules
import ./seat_report { SeatReport, Sensor, reports_on }
import ./tuning { Settings }
import ./zero/zeroing { Signal, run_up_limit, seat_signal, zeroed }

spec fn shows(report: SeatReport, seat: Rhythm, settings: Settings) -> Bool {
  identical(report.strokes, seat.strokes)
    and report.periods == seat.periods
    and identical(seat.settings, settings)
}

// What's known of each seat once its strokes are found.
pub spec fn is_reading(
  rhythm: Rhythm,
  sensor: Sensor,
  forces: [F32],
  seat: Seat,
  settings: Settings,
) -> Bool {
  signal = seat_signal(forces, seat, settings)
  identical(rhythm.settings, settings)
    and every force in signal.forces { force.is_finite() }
    and identical(rhythm.strokes, find_strokes(signal, settings))
    and every stroke in rhythm.strokes { stroke.exit < sensor.channel.sample_count() }
    and sensor.channel.seat == seat
    and sensor.coverage == coverage_of(signal, settings)
}

// What's known of each seat once it's compared with the lead.
pub spec fn is_analysis(
  report: SeatReport,
  lead: Rhythm,
  seat: Rhythm,
  signal: Signal,
  pauses: [Pause],
  settings: Settings,
) -> Bool {
  identical(seat.settings, settings)
    and every force in signal.forces { force.is_finite() }
    and identical(seat.strokes, find_strokes(signal, settings))
    and reports_on(report, lead, seat, coverage_of(signal, settings), pauses)
    and rules.pairs_each_stroke_once(report)
    and rules.averages_as_many_as_counted(report)
}

proof fn timings_keep_the_rules(
  lead_report: SeatReport,
  report: SeatReport,
  lead: Rhythm,
  seat: Rhythm,
  coverage: Coverage,
  pauses: [Pause],
  settings: Settings,
) {
  require shows(lead_report, lead, settings), shows(report, seat, settings)
  require reports_on(report, lead, seat, coverage, pauses)

  claim rules.offsets_are_exact(lead_report, report)
  claim rules.periods_are_real(report, settings)
  claim rules.pairs_within_half_a_period(lead_report, report)
  claim rules.misses_are_real(lead_report, report)
  claim every beat in 0..lead.strokes.size - 1 {
    vote(lead, beat, seat) == rules.vote(lead_report, beat, report, settings)
  }
}

proof fn misses_keep_the_rules(
  lead_report: SeatReport,
  report: SeatReport,
  lead: Rhythm,
  seat: Rhythm,
  channel: Channel,
  pauses: [Pause],
  settings: Settings,
) {
  require shows(lead_report, lead, settings)
  require reports_on(report, lead, seat, coverage_of(zeroed(channel, settings), settings), pauses)

  claim rules.misses_were_seen(lead_report, report, zeroed(channel, settings).forces, settings)
  claim rules.cuts_off_only_at_the_ends(
    lead_report,
    report,
    channel.sample_count(),
    run_up_limit(channel.forces, channel.seat, settings),
    settings,
  )
}

proof fn votes_agree(seats: [SeatReport], crew: [Rhythm], beat: Size, settings: Settings) {
  require seats.size == 6, crew.size == 6, beat + 1 < crew[0].strokes.size
  require every seat in 1..6 {
    vote(crew[0], beat, crew[seat]) == rules.vote(seats[0], beat, seats[seat], settings)
  }

  claim (pause_after(crew[0], beat, crew[1..]).kind is :lead_missed)
    == (seats[1..].sum(seat => rules.vote(seats[0], beat, seat, settings)) > 0)
}

proof fn finds_each_kind(
  found: [Pause],
  seats: [SeatReport],
  crew: [Rhythm],
  beat: Int,
  settings: Settings,
) {
  require seats.size == 6, crew.size == 6, shows(seats[0], crew[0], settings)
  require are_pauses_of(found, crew[0], crew[1..])
  require if 0 <= beat < crew[0].strokes.size - 1 {
    every seat in 1..6 {
      vote(crew[0], beat, crew[seat]) == rules.vote(seats[0], beat, seats[seat], settings)
    }
  }

  claim rules.listed_kind(found, beat) == rules.found_kind(seats, beat, settings)

  if 0 <= beat < crew[0].strokes.size - 1 { votes_agree(seats, crew, beat, settings) }
}

proof fn counting_keeps_the_rules(
  lead_report: SeatReport,
  report: SeatReport,
  lead: Rhythm,
  seat: Rhythm,
  coverage: Coverage,
  pauses: [Pause],
  settings: Settings,
) {
  require shows(lead_report, lead, settings), shows(report, seat, settings)
  require reports_on(report, lead, seat, coverage, pauses), rules.lists_pauses_once(pauses)
  require every beat in 0..lead.strokes.size - 1 {
    if rules.is_pause(lead_report, beat, settings) { rules.listed_kind(pauses, beat) is not none }
  }

  claim rules.counts_just_steady_strokes(lead_report, report, pauses, settings)
  claim rules.counts_nothing_across_a_change(pauses, report)
}

pub proof fn tables_keep_the_rules(
  seats: [SeatReport],
  pauses: [Pause],
  found: [Pause],
  marks: [Mark],
  crew: [Rhythm],
  forces: [F32],
  settings: Settings,
) {
  require seats.size == 6, crew.size == 6, are_pauses_of(found, crew[0], crew[1..])
  require adds_the_marks(pauses, found, marks, crew[0].strokes)
  require every seat in 0..6 {
    identical(crew[seat].settings, settings)
      and reports_on(
        seats[seat],
        crew[0],
        crew[seat],
        coverage_of(seat_signal(forces, seat, settings), settings),
        pauses,
      )
  }

  claim every seat in 0..6 {
    rules.offsets_are_exact(seats[0], seats[seat])
      and rules.periods_are_real(seats[seat], settings)
      and rules.pairs_within_half_a_period(seats[0], seats[seat])
      and rules.misses_are_real(seats[0], seats[seat])
      and every beat in 0..crew[0].strokes.size - 1 {
        vote(crew[0], beat, crew[seat]) == rules.vote(seats[0], beat, seats[seat], settings)
      }
  } by {
    timings_keep_the_rules(
      seats[0],
      seats[seat],
      crew[0],
      crew[seat],
      coverage_of(seat_signal(forces, seat, settings), settings),
      pauses,
      settings,
    )
  }

  claim every seat in 0..6 {
    rules.misses_were_seen(
      seats[0],
      seats[seat],
      seat_signal(forces, seat, settings).forces,
      settings,
    )
      and rules.cuts_off_only_at_the_ends(
        seats[0],
        seats[seat],
        forces.size / 6,
        run_up_limit(forces, seat, settings),
        settings,
      )
  } by {
    misses_keep_the_rules(
      seats[0],
      seats[seat],
      crew[0],
      crew[seat],
      Channel { forces, seat },
      pauses,
      settings,
    )
  }

  claim every beat in -1..crew[0].strokes.size {
    rules.listed_kind(found, beat) == rules.found_kind(seats, beat, settings)
  } by {
    finds_each_kind(found, seats, crew, beat, settings)
  }

  claim rules.lists_what_was_found_or_marked(pauses, seats, marks, settings)
  claim every seat in 0..6 {
    rules.counts_just_steady_strokes(seats[0], seats[seat], pauses, settings)
      and rules.counts_nothing_across_a_change(pauses, seats[seat])
  } by {
    counting_keeps_the_rules(
      seats[0],
      seats[seat],
      crew[0],
      crew[seat],
      coverage_of(seat_signal(forces, seat, settings), settings),
      pauses,
      settings,
    )
  }
}
