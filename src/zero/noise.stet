// Tells how noisy a sensor is.

import ../recording { Channel }
import ../tuning { Settings }
import ./levels { noise_range }
import ./ticks { samples_in, tick_spread, window_ticks }

// A tick's five samples should span at least this many. At a low rate they don't, so they aren't
// all different, and more noise gets into the tick's reading.
const full_span = 3

// Returns about how far these forces stray to either side. Noise rises as much as it falls, where
// a slope or a step only does one of the two.
pub fn noise_in(forces: [F32]) -> F32 {
  require forces.size >= 2

  last = forces.size - 1
  var travel: F32 = 0.0
  for at in 0..last { travel += (forces[at + 1] - forces[at]).abs() }

  2.0 * (travel - (forces[last] - forces[0]).abs()) / F32(last)
}

// Returns the noise in the window that ends at `now`. There's taken to be none before `start`.
pub fn recent_noise(channel: Channel, start: Size, now: Int, settings: Settings) -> F32 {
  require -1 <= now < channel.sample_count()

  [_, _, _, _, span] = tick_spread(settings)
  gain = F32(full_span) / F32(span.clamp(1, full_span))
  noises = recent_noises(channel, start, now, settings)
  gain * noises.sum() / F32(noises.size)
}

// Returns the noise at every other tick, each from five samples that by default span 40 ms.
pub fn recent_noises(channel: Channel, start: Size, now: Int, settings: Settings) -> List<F32> {
  require -1 <= now < channel.sample_count()

  step = max(tick_spread(settings)[1], 1)
  List.filled_by(window_ticks / 2, pair => {
    first = now - samples_in(2 * pair, settings) - 4 * step
    if first < start { 0.0 } else { noise_of_five(channel, first, step, settings) }
  })
}

// A knock or a dropout counts for no more than the whole range of the noise.
fn noise_of_five(channel: Channel, first: Size, step: Size, settings: Settings) -> F32 {
  require first + 4 * step < channel.sample_count()

  forces = [
    channel.force(first),
    channel.force(first + step),
    channel.force(first + 2 * step),
    channel.force(first + 3 * step),
    channel.force(first + 4 * step),
  ]
  min(noise_in(forces), noise_range(settings))
}
