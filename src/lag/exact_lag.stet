// Proves that a delayed copy of the lead shows exactly its delay. The copy is called the echo,
// since `copy` is a keyword.
//
// `rules.is_delayed_copy` says that the echo's readings are the lead's, delayed. Each stage of the
// analysis then keeps that delay, and `copy_shows_its_delay` joins the steps:
// 1. `zeroing_keeps_the_delay`, in delayed_signal.stet. The echo has the same zeros and dropouts,
//    only later. So `is_delayed_signal` holds.
// 2. `detection_keeps_the_delay`, in delayed_strokes.stet. The echo has the same strokes, only
//    later, as far as the recording goes. So `are_delayed_strokes` holds.
// 3. `pairing_keeps_the_delay`, below. Each of those is paired with its original, so both of its
//    offsets are the delay.
//
// The first two steps are about loops. Each loop claims to equal a recursion, which is its model,
// and a lemma compares the model's run on the lead with its run on the echo.

import /paddle { Report }

import ../detection { Stroke, detection_keeps_the_delay, find_strokes }
import ../pairing { partner }
import ../pauses { Pause }
import ../promises
import ../reasons { is_analysis }
import ../recording { Seat }
import ../rhythm { Rhythm }
import ../rules
import ../seat_report { SeatReport }
import ../tuning { Settings }
import ../zero/zeroing { Signal, seat_signal }
import ./delayed_signal { zeroing_keeps_the_delay }

// The echo's forces are the lead's, delayed, and both start out of the water.
pub spec fn are_delayed_forces(echo: [F32], lead: [F32], delay: Int, settings: Settings) -> Bool {
  echo.size == lead.size
    and delay >= 0
    and every at in 0..settings.max_dip + 1 { rules.force_in(lead, at) < settings.water_force }
    and every at in 0..delay { rules.force_in(echo, at) < settings.water_force }
    and every at in delay..echo.size {
      rules.force_in(echo, at) == rules.force_in(lead, at - delay)
    }
}

// The same goes for the signals' dropouts too, and neither needs a run-up.
pub spec fn is_delayed_signal(echo: Signal, lead: Signal, delay: Int, settings: Settings) -> Bool {
  lead.run_up == 0
    and echo.run_up == 0
    and are_delayed_forces(echo.forces, lead.forces, delay, settings)
    and every at in delay..echo.dropouts.size { echo.dropouts[at] == lead.dropouts[at - delay] }
    and every at, is_dropout in lead.dropouts {
      if is_dropout { rules.follows_the_water(at, lead.forces, settings) }
    }
}

// Each echo enters and exits by the delay after its stroke. The end of the recording may leave the
// last strokes without echoes.
pub spec fn are_delayed_strokes(echoes: [Stroke], strokes: [Stroke], delay: Int) -> Bool {
  echoes.size <= strokes.size and every i in 0..echoes.size {
    echoes[i].entry == strokes[i].entry + delay and echoes[i].exit == strokes[i].exit + delay
  }
}

pub proof fn copies_show_their_delays(
  report: Report,
  crew: [Rhythm],
  forces: [F32],
  settings: Settings,
) {
  require report.seats.size == 6, crew.size == 6
  require every seat in 0..6 {
    signal = seat_signal(forces, seat, settings)
    is_analysis(report.seats[seat], crew[0], crew[seat], signal, report.pauses, settings)
  }

  claim promises.exact_lag(report, forces, settings)

  spec (seats, lead) = (report.seats, crew[0])
  spec lead_signal = seat_signal(forces, 0, settings).forces
  prove every seat in 0..6 {
    every delay: Size {
      if rules.is_delayed_copy(forces, seat, delay, settings)
          and rules.is_slight(delay, lead.strokes, settings) {
        rules.lags_by(seats[seat], delay)
          and rules.pairs_every_whole_copy(seats[seat], lead.strokes, lead_signal, delay, settings)
      }
    }
  } by {
    copy_shows_its_delay(
      seats[seat],
      lead,
      crew[seat],
      report.pauses,
      forces,
      seat,
      delay,
      settings,
    )
  }
}

proof fn copy_shows_its_delay(
  report: SeatReport,
  lead: Rhythm,
  echo: Rhythm,
  pauses: [Pause],
  forces: [F32],
  seat: Seat,
  delay: Size,
  settings: Settings,
) {
  spec lead_signal = seat_signal(forces, 0, settings)
  spec echo_signal = seat_signal(forces, seat, settings)

  require identical(lead.settings, settings)
  require identical(lead.strokes, find_strokes(lead_signal, settings))
  require is_analysis(report, lead, echo, echo_signal, pauses, settings)
  require rules.is_delayed_copy(forces, seat, delay, settings)
  require rules.is_slight(delay, lead.strokes, settings)

  claim rules.lags_by(report, delay)
  claim rules.pairs_every_whole_copy(report, lead.strokes, lead_signal.forces, delay, settings)

  zeroing_keeps_the_delay(forces, seat, delay, settings)
  detection_keeps_the_delay(echo_signal, lead_signal, delay, settings)
  prove every beat in 0..lead.strokes.size {
    partner(lead, beat, echo) == if beat < echo.strokes.size { some(beat) } else { none }
  } by {
    pairing_keeps_the_delay(lead, echo, delay, beat)
  }
}

// If a seat repeats the lead's entries, delayed by at most half of the lead's shortest gap, each
// stroke is paired with the one that it repeats, and no other. If the lead rests after every
// stroke, the limit is half of the stroke's length.
proof fn pairing_keeps_the_delay(lead: Rhythm, seat: Rhythm, delay: Size, beat: Size) {
  require seat.strokes.size <= lead.strokes.size, beat < lead.strokes.size
  require every i in 0..seat.strokes.size { seat.strokes[i].entry == lead.strokes[i].entry + delay }
  require every i in 0..lead.strokes.size - 1 {
    2 * delay <= lead.strokes[i + 1].entry - lead.strokes[i].entry
  }

  require if rules.only_rests(lead.strokes, lead.settings) {
    every stroke in lead.strokes { 2 * delay <= stroke.exit - stroke.entry }
  }

  claim partner(lead, beat, seat) == if beat < seat.strokes.size { some(beat) } else { none }
}
