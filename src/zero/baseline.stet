// Finds a sensor's first pull, and its baseline, which is what it read just before.
//
// A delayed copy begins with other readings than its lead. If those had any say in the zero, the
// two would differ by a newton or so, and a swing would keep it that way. So these readings are
// timed by the signal itself, and look back for just a second, in which the two are the same.

import ../recording { Channel }
import ../tuning { Settings }
import ./levels { zero_if_faint }
import ./noise { noise_in }
import ./order { median_of }
import ./ticks { samples_in, tick_spread, ticks_in_a_second }

// As a share of `water_force`, this is the whole range of the noise, and a faint force on top.
const pull_share: F32 = 2.5

// If a faint load or swing is in the way, the air is looked for in this many half seconds.
const halves_to_search = 4

// A crest is the greatest force in this long.
const crest_ticks = 2

// A faster sensor is read at just this many of its samples in a second. It isn't a round number, so
// that dropouts at a round interval don't hit them all.
const highest_rate = 107

// A slower one is read more than once at some samples, since it takes three forces to show noise.
const lowest_rate = 4

// A baseline allows forces that are this many times as far from it as its noise strays.
const slack_per_noise: F32 = 2.0

// A sensor's readings, which are taken to have been `first_zero` before the recording began.
pub data History { channel: Channel, first_zero: F32 }

// A faint force counts as 0, so that it doesn't matter which ones a copy has during its delay.
pub fn History.force(self, sample: Int, settings: Settings) -> F32 {
  require sample < @channel.sample_count()

  if sample < 0 { @first_zero } else { zero_if_faint(@channel.force(sample), settings) }
}

// Returns whether the force differs from a second ago, by more than noise or a knock could make it.
// That's 25 N, for 44 ms.
pub fn History.is_pulled(self, now: Size, settings: Settings) -> Bool {
  require now < @channel.sample_count()

  // There may be dropouts in between.
  [_, b, c, d, e] = tick_spread(settings)
  @has_moved(now, settings)
    and @has_moved(now - e, settings)
    and (@has_moved(now - b, settings)
      or @has_moved(now - c, settings)
      or @has_moved(now - d, settings))
}

pub fn History.has_moved(self, sample: Int, settings: Settings) -> Bool {
  require -settings.zero_time <= sample < @channel.sample_count()

  before = @force(sample - samples_in(ticks_in_a_second, settings), settings)
  (@force(sample, settings) - before).abs() >= pull_share * settings.water_force
}

// Returns whether the force is falling from its greatest in a tenth of a second. In noise that
// comes often, and at the same places in a signal and its copy.
pub fn History.is_past_a_crest(self, now: Size, settings: Settings) -> Bool {
  require now < @channel.sample_count()

  crest = @force(now - 1, settings)
  if @force(now, settings) >= crest { return false }
  for back in 0..samples_in(crest_ticks, settings) {
    if @force(now - 2 - back, settings) > crest { return false }
  }

  true
}

// Returns the latest baseline before a pull. Before the very first, there are no strokes to run
// into, so this goes back to one that's at about this zero, if there is one.
pub fn History.baseline_before(
  self,
  pull: Size,
  is_first: Bool,
  zero: F32,
  settings: Settings,
) -> Baseline {
  require pull < @channel.sample_count()

  baselines = @baselines_before(pull, settings)
  if not is_first { return baselines[0] }
  baselines[baselines.find_where(baseline => baseline.allows(zero)) else 0]
}

// These go back by half seconds, from a quarter of a second that's left for the pull to rise in.
pub fn History.baselines_before(self, pull: Size, settings: Settings) -> List<Baseline> {
  require pull < @channel.sample_count()
  claim result.size == halves_to_search

  second = samples_in(ticks_in_a_second, settings)
  List.filled_by(halves_to_search, halves => {
    @baseline_at(pull - second / 4 - halves * second / 2, settings)
  })
}

// Returns a force as it's seen after `start`. From over a second before that, the noise of the
// baseline is forgotten, but a jump or a hold isn't.
pub fn History.recalled(
  self,
  sample: Int,
  start: Size,
  baseline: Baseline?,
  settings: Settings,
) -> F32 {
  require sample < @channel.sample_count()

  if sample >= start { return @channel.force(sample) }

  force = @force(sample, settings)
  is_old = sample < start - samples_in(ticks_in_a_second, settings)
  if is_old and baseline is some(it) and it.allows(force) { it.level } else { force }
}

// A level, and the forces that are within its noise. They're up to 20 N away, or 5 N more around a
// noisy 0.
pub type Baseline { pub readonly level: F32, lowest: F32, highest: F32 }

pub fn Baseline.allows(self, force: F32) -> Bool { @lowest <= force <= @highest }

// Reads the noise from the last three quarters of a second, and the level from the first two.
pub fn History.baseline_at(self, now: Int, settings: Settings) -> Baseline {
  require -3 * samples_in(ticks_in_a_second, settings) <= now < @channel.sample_count()

  second = samples_in(ticks_in_a_second, settings)
  rate = second.clamp(lowest_rate, highest_rate)
  count = rate * 3 / 4
  forces = List.filled_by(count, at => @force(now - (count - at) * second / rate, settings))
  level = median_of(forces[..rate / 2])

  // Dropouts can hide a pull, but it isn't noise. A knock is too short to count here.
  far = forces.count(force => (force - level).abs() >= pull_share * settings.water_force)
  is_over_a_fifth_far = 5 * far > count
  if is_over_a_fifth_far { return Baseline { level, lowest: level, highest: level } }

  noise = min(noise_in(forces), settings.water_force)

  // Around 0, only the noise that's more than faint shows.
  hidden: F32 = if level == 0.0 and noise > 0.0 { settings.water_force / 2.0 } else { 0.0 }
  slack = slack_per_noise * noise + hidden
  Baseline {
    level,
    lowest: zero_if_faint(level - slack, settings),
    highest: zero_if_faint(level + slack, settings),
  }
}
