// Finds what a sensor reads in the air, and measures its forces from there.
//
// A level is a band, `water_force` wide, in which the sensor has lately spent some time. The zero
// stays with its level for as long as that is one, and otherwise moves to the commonest level. The
// lowest wouldn't do, since that may be a pull backward.

import ./recording { Channel }
import ./tuning { Settings }

// Times here are in ticks, which by default last 50 ms. The window and the longest wait have to fit
// in `zero_time`, so that by then a check no longer depends on how the recording began.
const ticks_in_zero_time = 60
const window_ticks = 50
const level_ticks = 8
const shortest_wait = 3
const longest_wait = 8

// One seat's forces, measured from its sensor's zero.
pub data Signal {
  forces: List<F32>,
  // A stroke that enters by this sample is too soon to be measured.
  run_up: Size = 0,
  // A stroke that enters by this sample may not show.
  blind_until: Size = 0,
}

pub fn zeroed(channel: Channel, settings: Settings) -> Signal {
  claim result.forces.size == channel.sample_count()

  if channel.sample_count() == 0 { return Signal { forces: [] } }

  opening = opening_level(channel, settings)
  first_zero = if starts_at_rest(channel, settings) { 0.0 } else { opening }
  run_up = if reading(channel, 0, settings) == 0.0 { 0 } else { settings.zero_time }

  // What looks like rest at 0 may be the top of a stroke, on a sensor that reads far below 0.
  blind_until = if opening <= -settings.min_peak { settings.zero_time } else { run_up }
  Signal { forces: subtract_zero(channel, first_zero, settings), run_up, blind_until }
}

fn starts_at_rest(channel: Channel, settings: Settings) -> Bool {
  for sample in 0..min(settings.max_dip + 1, channel.sample_count()) {
    if not channel.force(sample).abs() < settings.water_force { return false }
  }

  reading(channel, 0, settings) == 0.0
}

// Returns the commonest level in the recording's first window.
fn opening_level(channel: Channel, settings: Settings) -> F32 {
  var readings = List<F32>()
  for tick in 0..window_ticks {
    sample = samples_in(tick, settings)
    if sample < channel.sample_count() { readings.push(reading(channel, sample, settings)) }
  }

  commonest_level(readings, settings) else 0.0
}

// Each sample's zero comes only from the samples up to it, so it's the same wherever the recording
// stops.
fn subtract_zero(channel: Channel, first_zero: F32, settings: Settings) -> List<F32> {
  claim result.size == channel.sample_count()

  // The timer waits out any rest at the start, so that the rest's length makes no difference.
  timer_start = first_movement(channel, settings) + settings.max_dip + 1
  var forces = List<F32>(), timer = Timer {}, level = first_zero, zero = first_zero
  forces.reserve(channel.sample_count())
  for sample in 0..channel.sample_count() {
    if sample >= timer_start {
      timer = timer.after(reading(channel, sample, settings))
      if timer.is_due(settings) {
        (timer, level) = (Timer {}, checked_level(channel, sample, level, first_zero, settings))
      }
    }

    // A new zero waits for the blade to be out, so that it can't change the shape of a stroke.
    force = channel.force(sample)
    if force - level < settings.water_force { zero = level }
    forces.push(finite_difference(force, zero))
  }

  forces
}

// An infinite force would make the averages NaN.
fn finite_difference(a: F32, b: F32) -> F32 { (a - b).clamp(F32.min_value(), F32.max_value()) }

fn first_movement(channel: Channel, settings: Settings) -> Size {
  for sample in 0..channel.sample_count() {
    if reading(channel, sample, settings) != 0.0 { return sample }
  }

  channel.sample_count()
}

// Says when to check the zero, which is too slow to do at every sample. A check comes a short wait
// after the largest reading since the last. At fixed times, a noisy signal and its delayed copy
// would be checked at different readings, and get slightly different zeros.
type Timer { largest: F32 = 0.0, since_largest: Size = 0, since_check: Size = 0 }

fn Timer.after(self, force: F32) -> Timer {
  proved require @since_largest <= @since_check < 1 << 56

  if force.abs() > @largest {
    Timer { largest: force.abs(), since_largest: 0, since_check: @since_check + 1 }
  } else {
    Timer { ..self, since_largest: @since_largest + 1, since_check: @since_check + 1 }
  }
}

fn Timer.is_due(self, settings: Settings) -> Bool {
  @since_largest >= samples_in(shortest_wait, settings)
    or @since_check >= samples_in(longest_wait, settings)
}

// Returns the zero's level at `now`. Before the recording, the sensor is taken to read
// `first_zero`.
fn checked_level(
  channel: Channel,
  now: Size,
  level: F32,
  first_zero: F32,
  settings: Settings,
) -> F32 {
  require now < channel.sample_count()

  readings = List.filled_by(window_ticks, tick => {
    sample = now - samples_in(tick, settings)
    if sample < 0 { first_zero } else { reading(channel, sample, settings) }
  })

  nearby = readings.filter(force => (force - level).abs() < settings.water_force)
  commonest_level(nearby, settings) else commonest_level(readings, settings) else level
}

// Returns the median of the band that has the most readings, or of the lowest such band. Returns
// none if that has too few to be a level.
fn commonest_level(take readings: List<F32>, settings: Settings) -> F32? {
  readings.sort()

  // The band is `size` readings from `first`, and grows wherever one more would fit.
  var first: Size = 0, size: Size = 0
  for last in 0..readings.size {
    invariant first + size <= last

    if readings[last] - readings[last - size] < settings.water_force {
      (first, size) = (last - size, size + 1)
    }
  }

  if size < level_ticks { none } else { readings[first + size / 2] }
}

// Faint readings count as 0, so that a good sensor's noise doesn't move its edges.
fn reading(channel: Channel, sample: Size, settings: Settings) -> F32 {
  require sample < channel.sample_count()

  force = channel.force(sample)
  if force.abs() < settings.water_force / 2.0 { 0.0 } else { force }
}

fn samples_in(ticks: Size, settings: Settings) -> Size {
  require ticks <= ticks_in_zero_time

  ticks * settings.zero_time / ticks_in_zero_time
}
