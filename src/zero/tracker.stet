// Follows what a sensor reads in the air, a sample at a time.

import ../tuning { Settings }
import ./air { Air }
import ./baseline { Baseline, History }
import ./levels { is_calm, zero_if_faint }
import ./noise { recent_noise }
import ./order { median_of }
import ./ticks {
  longest_wait, samples_in, shortest_wait, tick_reading, tick_spread, ticks_in_a_second,
  window_ticks,
}

pub data Tracker {
  // This is the first movement, and later the first pull. Starting afresh there, from the baseline
  // before it, makes the tracker forget how the recording began.
  start: Size,
  phase: Phase,
  air: Air,
  timer: Timer = Timer {},
}

pub type Phase =
  // A stroke has begun by the time that it shows as a pull, so the `latest` baseline is kept ready
  // as its zero. There's an `earlier` one if a first pull has been seen already, but may have been
  // a jump.
  | awaiting_pull(latest: Baseline?, earlier: Baseline?)
  // The sensor was first pulled at the tracker's start, from this baseline.
  | pulled(Baseline)

// Returns the baseline before the tracker's start, if that was a pull.
pub fn Phase.start_baseline(self) -> Baseline? {
  match self {
    :awaiting_pull(_, earlier) => earlier
    :pulled(baseline) => baseline
  }
}

pub fn Tracker.new(start: Size, zero: F32) -> Tracker {
  Tracker { start, phase: :awaiting_pull(none, none), air: Air { force: zero } }
}

// A faint level counts as 0, so that a good sensor's noise doesn't move its edges.
pub fn Tracker.level(self, settings: Settings) -> F32 {
  zero = zero_if_faint(@air.force, settings)
  if @phase is :awaiting_pull(some(latest), _) and latest.allows(zero) {
    latest.level
  } else {
    zero
  }
}

pub fn Tracker.step(edit self, history: History, now: Size, settings: Settings) {
  require now < history.channel.sample_count()

  if @phase is :awaiting_pull(_, _) { @watch_for_pull(history, now, settings) }
  if now > @start + settings.max_dip {
    @timer = @timer.after(history.channel.force(now), settings)
    if @timer.since_check == 0 { @check(history, now, settings) }
  }
}

// A pull's baseline becomes the air only if it allows the zero so far. Until the pull, a baseline
// is read at each crest of the noise.
fn Tracker.watch_for_pull(edit self, history: History, now: Size, settings: Settings) {
  require now < history.channel.sample_count()

  earlier = @phase.start_baseline()
  if history.is_pulled(now, settings) {
    zero = zero_if_faint(@air.force, settings)
    baseline = history.baseline_before(now, earlier is none, zero, settings)
    air = if baseline.allows(zero) { Air { force: baseline.level } } else { @air }
    self = Tracker { start: now, phase: :pulled(baseline), air }
  } else if history.is_past_a_crest(now, settings) {
    @phase = :awaiting_pull(history.baseline_at(now, settings), earlier)
  }
}

// This is inline so that the loop over the samples can keep the tracker in registers.
inline fn Tracker.check(edit self, history: History, now: Size, settings: Settings) {
  require now < history.channel.sample_count()

  readings = @window(history, now, settings)
  noise = recent_noise(history.channel, @start, now, settings)
  @air = @air.after(readings, noise, settings)
  if @phase is :pulled(baseline) and is_calm_elsewhere(baseline, readings, settings) {
    @phase = :awaiting_pull(none, baseline)
  }
}

// If the sensor is calm at 10 N or more from its baseline, what passed for the first pull may have
// been a jump. That has to be over a second ago, or it would pass for the next pull too.
fn is_calm_elsewhere(baseline: Baseline, readings: [F32], settings: Settings) -> Bool {
  require readings.size > 0

  latest = readings.last_items(ticks_in_a_second + 1)
  is_calm(latest, settings) and (median_of(latest) - baseline.level).abs() >= settings.water_force
}

// Returns the latest readings at `now`, in order of time.
pub fn Tracker.window(self, history: History, now: Size, settings: Settings) -> List<F32> {
  require now < history.channel.sample_count()

  (spread, baseline) = (tick_spread(settings), @phase.start_baseline())
  List.filled_by(window_ticks, tick => {
    last = now - samples_in(window_ticks - 1 - tick, settings)
    tick_reading(spread, back => history.recalled(last - back, @start, baseline, settings))
  })
}

// Says when to check the zero, which is too slow to do at every sample. A check comes when a
// reading has stayed the largest for a short wait, or failing that after a long one. At fixed
// times, a noisy signal and its delayed copy would be checked at different readings, and get
// different zeros.
type Timer { largest: F32 = 0.0, since_largest: Size = 0, since_check: Size = 0 }

fn Timer.after(self, force: F32, settings: Settings) -> Timer {
  is_larger = force.abs() > @largest
  since_largest = if is_larger { 0 } else { @since_largest + 1 }
  if since_largest >= samples_in(shortest_wait, settings) { return Timer {} }

  is_overdue = @since_check + 1 >= samples_in(longest_wait, settings)
  Timer {
    largest: if is_larger { force.abs() } else { @largest },
    since_largest,
    since_check: if is_overdue { 0 } else { @since_check + 1 },
  }
}
