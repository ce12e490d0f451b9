// Step 1 of exact_lag.stet: delaying a sensor's readings delays its signal, if it starts at rest.
//
// `tracked` is the model of `subtract_zero`. The echo's tracker starts later by the delay
// (`movement_is_delayed`), and stays the lead's in all else (`tracking_is_delayed`). That's because
// each step (`step_is_delayed`) sees the same window, baseline and noise. The same forces then give
// the same dropouts (`dropouts_are_delayed`), whose model is `pull_after`.

import ../dropouts { pull_after }
import ../recording { Channel, Seat }
import ../rules
import ../tuning { Settings }
import ../zero/baseline { History }
import ../zero/levels { zero_if_faint }
import ../zero/noise { recent_noise, recent_noises }
import ../zero/ticks { samples_in, ticks_in_a_second }
import ../zero/tracker { Tracker }
import ../zero/zeroing { finite_difference, first_movement, zeroed }
import ./exact_lag { is_delayed_signal }

pub proof fn zeroing_keeps_the_delay(forces: [F32], seat: Seat, delay: Size, settings: Settings) {
  require rules.is_delayed_copy(forces, seat, delay, settings)

  spec echo = Channel { forces, seat }
  spec lead = Channel { forces, seat: 0 }
  claim is_delayed_signal(zeroed(echo, settings), zeroed(lead, settings), delay, settings)

  prove settings.water_force / 2.0 <= settings.water_force
  prove rules.starts_at_rest(forces, seat, settings)
  movement_is_delayed(forces, seat, delay, settings)
  prove every at in 0..min(settings.max_dip + 1, lead.sample_count()) {
    tracked_force(lead, 0.0, at, settings) < settings.water_force
  } by {
    rest_stays_in_the_air(lead, at, settings)
  }

  prove every at in 0..delay {
    tracked_force(echo, 0.0, at, settings) < settings.water_force
  }

  prove every at in delay..lead.sample_count() {
    identical(
      tracked_force(echo, 0.0, at, settings),
      tracked_force(lead, 0.0, at - delay, settings),
    )
  } by {
    tracking_is_delayed(forces, seat, delay, at - delay + 1, settings)
  }

  spec copied = zeroed(echo, settings)
  spec original = zeroed(lead, settings)
  prove every at in delay..lead.sample_count() {
    copied.dropouts[at] == original.dropouts[at - delay]
  } by {
    dropouts_are_delayed(forces, seat, copied.forces, original.forces, delay, at + 1, settings)
  }
}

pub spec fn tracked_force(channel: Channel, first_zero: F32, at: Int, settings: Settings) -> F32 {
  force = rules.force_at(channel.forces, channel.seat, at)
  finite_difference(force, tracked(channel, first_zero, at + 1, settings).zero)
}

// The state of `subtract_zero`'s loop. The zero lags the tracker's level while the blade is in.
pub data Tracking { tracker: Tracker, zero: F32 }

// Returns that state after this many samples.
pub spec fn tracked(channel: Channel, first_zero: F32, count: Int, settings: Settings) -> Tracking {
  decreases count
  claim result.tracker.start <= max(first_movement(channel, settings), count - 1)
  claim if count <= first_movement(channel, settings) {
    identical(result.tracker, Tracker(first_movement(channel, settings), first_zero))
  }

  claim if count <= first_movement(channel, settings) + settings.max_dip + 1 {
    identical(result.zero, first_zero)
  }

  movement = first_movement(channel, settings)
  if not 0 < count <= channel.sample_count() {
    return Tracking { tracker: Tracker(movement, first_zero), zero: first_zero }
  }

  (sample, before) = (count - 1, tracked(channel, first_zero, count - 1, settings))
  history = History { channel, first_zero }
  tracker = if sample < movement {
    before.tracker
  } else {
    stepped(before.tracker, history, sample, settings)
  }

  level = tracker.level(settings)
  is_out = channel.force(sample) - level < settings.water_force
  zero = if is_out and sample > movement + settings.max_dip { level } else { before.zero }
  Tracking { tracker, zero }
}

proof fn rest_stays_in_the_air(channel: Channel, at: Size, settings: Settings) {
  require at < channel.sample_count(), at <= first_movement(channel, settings) + settings.max_dip
  require channel.force(at).abs() < settings.water_force

  claim tracked_force(channel, 0.0, at, settings) < settings.water_force
}

proof fn movement_is_delayed(forces: [F32], seat: Seat, delay: Size, settings: Settings) {
  require rules.is_delayed_copy(forces, seat, delay, settings)

  claim first_movement(Channel { forces, seat }, settings)
    == min(first_movement(Channel { forces, seat: 0 }, settings) + delay, forces.size / 6)
}

// Returns the tracker that the echo has, where the lead has this one.
spec fn delayed_tracker(tracker: Tracker, delay: Size, sample_count: Size) -> Tracker {
  Tracker { ..tracker, start: min(tracker.start + delay, sample_count) }
}

proof fn tracking_is_delayed(
  forces: [F32],
  seat: Seat,
  delay: Size,
  count: Size,
  settings: Settings,
) {
  require rules.is_delayed_copy(forces, seat, delay, settings), count + delay <= forces.size / 6
  decreases count

  spec echo = tracked(Channel { forces, seat }, 0.0, count + delay, settings)
  spec lead = tracked(Channel { forces, seat: 0 }, 0.0, count, settings)
  claim identical(echo, Tracking {
    ..lead,
    tracker: delayed_tracker(lead.tracker, delay, forces.size / 6),
  })

  movement_is_delayed(forces, seat, delay, settings)
  if count > 0 {
    tracking_is_delayed(forces, seat, delay, count - 1, settings)
    spec before = tracked(Channel { forces, seat: 0 }, 0.0, count - 1, settings).tracker
    if before.start < count {
      step_is_delayed(forces, seat, delay, before, count - 1, settings)
    }
  }
}

spec fn stepped(tracker: Tracker, history: History, now: Size, settings: Settings) -> Tracker {
  if now >= history.channel.sample_count() { return tracker }

  var next = tracker
  next.step(history, now, settings)
  next
}

proof fn step_is_delayed(
  forces: [F32],
  seat: Seat,
  delay: Size,
  tracker: Tracker,
  now: Size,
  settings: Settings,
) {
  require rules.is_delayed_copy(forces, seat, delay, settings), now + delay < forces.size / 6
  require tracker.start <= now

  spec count = forces.size / 6
  claim identical(
    stepped(delayed_tracker(tracker, delay, count), from_rest(forces, seat), now + delay, settings),
    delayed_tracker(stepped(tracker, from_rest(forces, 0), now, settings), delay, count),
  )

  spec zero = zero_if_faint(tracker.air.force, settings)
  spec is_first = tracker.phase.start_baseline() is none
  baseline_is_the_same(forces, seat, delay, now, is_first, zero, settings)
  window_is_the_same(forces, seat, delay, tracker, now, settings)
  noise_is_the_same(forces, seat, delay, tracker.start, now, settings)
}

proof fn window_is_the_same(
  forces: [F32],
  seat: Seat,
  delay: Size,
  tracker: Tracker,
  now: Size,
  settings: Settings,
) {
  require rules.is_delayed_copy(forces, seat, delay, settings), now + delay < forces.size / 6
  require tracker.start <= now

  spec echo = delayed_tracker(tracker, delay, forces.size / 6)
  claim identical(
    echo.window(from_rest(forces, seat), now + delay, settings),
    tracker.window(from_rest(forces, 0), now, settings),
  )
}

spec fn from_rest(forces: [F32], seat: Seat) -> History {
  History { channel: Channel { forces, seat }, first_zero: 0.0 }
}

// A delayed copy is read just as its lead was.
proof fn baseline_is_the_same(
  forces: [F32],
  seat: Seat,
  delay: Size,
  now: Size,
  is_first: Bool,
  zero: F32,
  settings: Settings,
) {
  require rules.is_delayed_copy(forces, seat, delay, settings), now + delay < forces.size / 6

  spec echo = from_rest(forces, seat)
  spec lead = from_rest(forces, 0)
  claim echo.is_pulled(now + delay, settings) == lead.is_pulled(now, settings)
  claim echo.is_past_a_crest(now + delay, settings) == lead.is_past_a_crest(now, settings)
  claim identical(echo.baseline_at(now + delay, settings), lead.baseline_at(now, settings))
  claim identical(
    echo.baseline_before(now + delay, is_first, zero, settings),
    lead.baseline_before(now, is_first, zero, settings),
  )

  prove every at: Int {
    if at <= now {
      identical(echo.force(at + delay, settings), lead.force(at, settings))
    }
  }

  prove every at in -settings.zero_time..now + 1 {
    echo.has_moved(at + delay, settings) == lead.has_moved(at, settings)
  }

  prove every at in -3 * samples_in(ticks_in_a_second, settings)..now + 1 {
    identical(echo.baseline_at(at + delay, settings), lead.baseline_at(at, settings))
  }

  prove identical(
    echo.baselines_before(now + delay, settings),
    lead.baselines_before(now, settings),
  )
}

proof fn noise_is_the_same(
  forces: [F32],
  seat: Seat,
  delay: Size,
  start: Size,
  now: Size,
  settings: Settings,
) {
  require rules.is_delayed_copy(forces, seat, delay, settings), now + delay < forces.size / 6

  spec echo = Channel { forces, seat }
  spec lead = Channel { forces, seat: 0 }
  spec echo_start = min(start + delay, forces.size / 6)
  claim identical(
    recent_noise(echo, echo_start, now + delay, settings),
    recent_noise(lead, start, now, settings),
  )

  prove identical(
    recent_noises(echo, echo_start, now + delay, settings),
    recent_noises(lead, start, now, settings),
  )
}

// After this many samples, a delayed copy has the pull that the lead had.
proof fn dropouts_are_delayed(
  forces: [F32],
  seat: Seat,
  echo: [F32],
  lead: [F32],
  delay: Size,
  count: Size,
  settings: Settings,
) {
  require rules.is_delayed_copy(forces, seat, delay, settings)
  require count <= echo.size, echo.size == lead.size, lead.size == forces.size / 6
  require every at in 0..delay { echo[at] < settings.water_force }
  require every at in delay..echo.size { identical(echo[at], lead[at - delay]) }
  decreases count

  claim identical(
    pull_after(Channel { forces, seat }, echo, count, settings),
    pull_after(Channel { forces, seat: 0 }, lead, count - delay, settings),
  )

  if count > 0 {
    dropouts_are_delayed(forces, seat, echo, lead, delay, count - 1, settings)
  }
}
