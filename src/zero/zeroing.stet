// Finds a sensor's zero, which is what it reads in the air, and measures its forces from there.
// This is how `zeroed` does that, with the default settings. The times scale with `zero_time`, and
// each rule's details are beside its function.
//
// 1. The first zero (opening.stet) is the level of the first second, if that's calm and wasn't a
//    hold, or else the commonest level of the first 6 s. But it's 0 if the sensor starts at rest.
// 2. At the sensor's first pull, the zero is read afresh from the baseline just before it
//    (baseline.stet). So a signal and its delayed copy agree, however they began.
// 3. A few times a second, the tracker (tracker.stet) takes the last 2.5 s of readings, and asks
//    which level is the air (air.stet).
//    - The air follows its own level, while the sensor spends 0.4 s there. That takes care of a
//      drift.
//    - If a swing hides that level, the air only moves when the tops and the bottoms both do.
//    - Otherwise there may have been a jump. The air moves to the flat level where the force lands
//      after a pull (landing.stet), or to the commonest level if the paddler is resting or backing.
// 4. `subtract_zero` takes the tracker's level as the zero, whenever the blade is out. A level
//    that's faint, or less than 5 N from 0, counts as 0.
//
// The other modules only measure:
// - ticks.stet has the times. There's a reading for each tick, which is every 50 ms.
// - levels.stet finds levels. A level is a band 10 N wide, where the sensor stays for 0.15 s or
//   more at a time. It's flat if the sensor is at rest there, and not just turning round.
// - noise.stet tells how noisy the sensor is, since heavy noise needs a wider band.
// - order.stet has the medians and extremes.

import ../dropouts { find_dropouts }
import ../lag/delayed_signal { Tracking, tracked, tracked_force }
import ../recording { Channel, Seat }
import ../rules
import ../tuning { Settings }
import ./baseline { History }
import ./levels { is_faint }
import ./opening { opening_level }
import ./tracker { Tracker }

// One seat's forces, measured from its sensor's zero.
pub data Signal {
  forces: List<F32>,
  // Whether each force is a dropout that a stroke is read across.
  dropouts: List<Bool>,
  // A stroke that enters by this sample is too soon to be measured.
  run_up: Size = 0,
  // A stroke that enters by this sample may not show.
  blind_until: Size = 0,
  zeros: Zeros = Zeros {},
} where dropouts.size == forces.size

pub fn Signal.sample_count(self) -> Size { @forces.size }

pub fn Signal.force(self, sample: Size) -> F32 {
  require sample < @sample_count()

  @forces[sample]
}

// Where a sensor's zero started, and each move that it made. This is far smaller than a signal.
pub data Zeros { first: F32 = 0.0, moves: List<ZeroMove> = [] }

pub data ZeroMove { sample: Size, zero: F32 }

// Returns a part of the signal again, without having to find its zeros.
pub fn Zeros.forces(self, channel: Channel, from: Size, end: Size) -> List<F32> {
  require from <= end <= channel.sample_count()
  claim result.size == end - from

  past = @moves.partition_point(move => move.sample <= from)
  var zero = if past > 0 { @moves[past - 1].zero } else { @first }, coming = @moves[past..]

  // Reading the scattered forces in a loop of their own lets the reads overlap.
  var forces = List.filled_by(end - from, at => channel.force(from + at))
  for at in 0..forces.size {
    if coming.first() is some(move) and move.sample == from + at {
      zero = move.zero
      coming = coming[1..]
    }

    forces[at] = finite_difference(forces[at], zero)
  }

  forces
}

pub fn zeroed(channel: Channel, settings: Settings) -> Signal {
  claim result.forces.size == channel.sample_count()
  claim every force in result.forces { force.is_finite() }
  claim result.dropouts == find_dropouts(channel, result.forces, settings)
  claim rules.are_dropouts(result.dropouts, result.forces, channel.forces, channel.seat, settings)
  claim result.blind_until <= run_up_limit(channel.forces, channel.seat, settings)
  claim if rules.starts_at_rest(channel.forces, channel.seat, settings) {
    result.run_up == 0 and every at, force in result.forces {
      identical(force, tracked_force(channel, 0.0, at, settings))
    }
  }

  if channel.sample_count() == 0 { return Signal { forces: [], dropouts: [] } }

  opening = opening_level(channel, settings)
  first_zero = if starts_at_rest(channel, settings) { 0.0 } else { opening }
  starts_at_0 = first_zero == 0.0 and is_faint(channel.force(0), settings)
  run_up = if starts_at_0 { 0 } else { settings.zero_time }

  // What looks like rest at 0 may be a slow part of a stroke, on a sensor whose zero is lower.
  blind_until = if opening < 0.0 { settings.zero_time } else { run_up }
  Subtracted { forces, zeros } = subtract_zero(channel, first_zero, settings)
  dropouts = find_dropouts(channel, forces, settings)
  Signal { forces, dropouts, run_up, blind_until, zeros }
}

pub spec fn seat_signal(forces: [F32], seat: Seat, settings: Settings) -> Signal {
  zeroed(Channel { forces, seat }, settings)
}

pub spec fn run_up_limit(forces: [F32], seat: Seat, settings: Settings) -> Int {
  opening = opening_level(Channel { forces, seat }, settings)
  rules.longest_run_up(rules.force_at(forces, seat, 0), opening, settings)
}

// The first reading is faint, and the sensor stays out of the water for longer than a dip.
fn starts_at_rest(channel: Channel, settings: Settings) -> Bool {
  require channel.sample_count() > 0
  claim result == rules.starts_at_rest(channel.forces, channel.seat, settings)

  for sample in 0..min(settings.max_dip + 1, channel.sample_count()) {
    if not channel.force(sample).abs() < settings.water_force { return false }
  }

  is_faint(channel.force(0), settings)
}

// A sensor's forces, and the zeros that they're measured from.
data Subtracted { forces: List<F32>, zeros: Zeros }

// Each sample's zero comes only from the samples up to it, so it's the same wherever the recording
// stops.
fn subtract_zero(channel: Channel, first_zero: F32, settings: Settings) -> Subtracted {
  claim result.forces.size == channel.sample_count()
  claim every at, force in result.forces {
    identical(force, tracked_force(channel, first_zero, at, settings))
  }

  // The checks ignore any rest at the start, since a delayed copy has more of it.
  movement = first_movement(channel, settings)
  history = History { channel, first_zero }
  var tracker = Tracker(movement, first_zero), zero = first_zero
  var forces = List<F32>(), moves = List<ZeroMove>()
  forces.reserve(channel.sample_count())
  for sample in 0..channel.sample_count() {
    invariant identical(Tracking { tracker, zero }, tracked(channel, first_zero, sample, settings))

    force = channel.force_in_turn(sample)
    if sample >= movement { tracker.step(history, sample, settings) }

    // A new zero waits for the blade to be out, so that it can't change the shape of a stroke. It
    // also waits out any rest at the start, which has to stay out of the water.
    level = tracker.level(settings)
    if force - level < settings.water_force and sample > movement + settings.max_dip {
      if level != zero { moves.push(ZeroMove { sample, zero: level }) }
      zero = level
    }

    forces.push(finite_difference(force, zero))
  }

  Subtracted { forces, zeros: Zeros { first: first_zero, moves } }
}

// An infinite force would make the averages NaN.
pub fn finite_difference(a: F32, b: F32) -> F32 {
  difference = a - b
  if difference.is_finite() {
    difference
  } else if a > b {
    F32.max_value()
  } else {
    F32.min_value()
  }
}

pub fn first_movement(channel: Channel, settings: Settings) -> Size {
  claim result <= channel.sample_count()
  claim every at in 0..result { is_faint(channel.force(at), settings) }
  claim result == channel.sample_count() or not is_faint(channel.force(result), settings)

  for sample in 0..channel.sample_count() {
    if not is_faint(channel.force(sample), settings) { return sample }
  }

  channel.sample_count()
}
