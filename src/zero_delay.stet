// Proves that delaying a sensor's readings delays its zero too, if it starts at rest.

part of zeroing

pub proof fn signal_is_delayed(forces: [F32], seat: Seat, delay: Size, settings: Settings) {
  require rules.is_delayed_copy(forces, seat, delay, settings)

  spec echo = Channel { forces, seat }
  spec lead = Channel { forces, seat: 0 }
  claim is_delayed(zeroed(echo, settings), zeroed(lead, settings), delay, settings)

  prove settings.water_force / 2.0 <= settings.water_force
  prove rules.starts_at_rest(forces, seat, settings)
  movement_is_delayed(forces, seat, delay, settings)
  prove every at in 0..min(settings.max_dip + 1, lead.sample_count()) {
    tracked_force(lead, 0.0, at, settings) < settings.water_force
  } by {
    rest_stays_in_the_air(lead, at, settings)
  }

  prove every at in 0..delay {
    tracked_force(echo, 0.0, at, settings) < settings.water_force
  }

  prove every at in delay..lead.sample_count() {
    identical(
      tracked_force(echo, 0.0, at, settings),
      tracked_force(lead, 0.0, at - delay, settings),
    )
  } by {
    tracking_is_delayed(forces, seat, delay, at - delay + 1, settings)
  }

  spec copied = zeroed(echo, settings)
  spec original = zeroed(lead, settings)
  prove every at in delay..lead.sample_count() {
    copied.dropouts[at] == original.dropouts[at - delay]
  } by {
    dropouts_are_delayed(forces, seat, copied.forces, original.forces, delay, at + 1, settings)
  }
}

spec fn tracked_force(channel: Channel, first_zero: F32, at: Int, settings: Settings) -> F32 {
  force = rules.force_at(channel.forces, channel.seat, at)
  finite_difference(force, tracked(channel, first_zero, at + 1, settings).2)
}

// Returns the timer, the air and the zero of `subtract_zero`, after this many samples.
spec fn tracked(
  channel: Channel,
  first_zero: F32,
  count: Int,
  settings: Settings,
) -> (Timer, Air, F32) {
  decreases count
  claim if identical(first_zero, 0.0)
      and count <= first_movement(channel, settings) + settings.max_dip + 1 {
    identical(result, (Timer {}, Air { force: first_zero }, first_zero))
  }

  if not 0 < count <= channel.sample_count() {
    return (Timer {}, Air { force: first_zero }, first_zero)
  }

  (sample, before) = (count - 1, tracked(channel, first_zero, count - 1, settings))
  (force, start) = (channel.force(sample), first_movement(channel, settings))
  var timer = before.0, air = before.1
  if sample > start + settings.max_dip {
    timer = timer.after(force, settings)
    if timer.since_check == 0 {
      air = air.after(window(channel, start, sample, first_zero, settings), settings)
    }
  }

  level = zero_if_faint(air.force, settings)
  (timer, air, if force - level < settings.water_force { level } else { before.2 })
}

proof fn rest_stays_in_the_air(channel: Channel, at: Size, settings: Settings) {
  require at < channel.sample_count(), at <= first_movement(channel, settings) + settings.max_dip
  require channel.force(at).abs() < settings.water_force

  claim tracked_force(channel, 0.0, at, settings) < settings.water_force
}

proof fn movement_is_delayed(forces: [F32], seat: Seat, delay: Size, settings: Settings) {
  require rules.is_delayed_copy(forces, seat, delay, settings)

  claim first_movement(Channel { forces, seat }, settings)
    == min(first_movement(Channel { forces, seat: 0 }, settings) + delay, forces.size / 6)
}

proof fn tracking_is_delayed(
  forces: [F32],
  seat: Seat,
  delay: Size,
  count: Size,
  settings: Settings,
) {
  require rules.is_delayed_copy(forces, seat, delay, settings), count + delay <= forces.size / 6
  decreases count

  spec lead = Channel { forces, seat: 0 }
  claim identical(
    tracked(Channel { forces, seat }, 0.0, count + delay, settings),
    tracked(lead, 0.0, count, settings),
  )

  if count > 0 {
    tracking_is_delayed(forces, seat, delay, count - 1, settings)
    window_is_the_same(forces, seat, delay, count - 1, settings)
  }
}

proof fn window_is_the_same(forces: [F32], seat: Seat, delay: Size, now: Size, settings: Settings) {
  require rules.is_delayed_copy(forces, seat, delay, settings), now + delay < forces.size / 6

  spec echo = Channel { forces, seat }
  spec lead = Channel { forces, seat: 0 }
  claim identical(
    window(echo, first_movement(echo, settings), now + delay, 0.0, settings),
    window(lead, first_movement(lead, settings), now, 0.0, settings),
  )
}
