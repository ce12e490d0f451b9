// Finds the dropouts that a stroke is read across. The readings between two of them can be as short
// as a knock, and would otherwise be taken for one.
//
// A pull's first dropout is left as a dip, since it looks just like the gap between a stroke and a
// knock that stands clear of it.

import ./recording { Channel }
import ./rules
import ./tuning { Settings }

// Returns whether each sample is such a dropout, given the channel's forces from its zero. That
// depends only on the samples up to it, so the first few after a pull can count too. It's inline
// so that it's built for the same processor as its caller, which is faster.
pub inline fn find_dropouts(channel: Channel, forces: [F32], settings: Settings) -> List<Bool> {
  require forces.size == channel.sample_count()
  claim result.size == forces.size
  claim every at, is_dropout in result {
    is_dropout == pull_after(channel, forces, at + 1, settings).is_dropping_out()
  }

  claim rules.are_dropouts(result, forces, channel.forces, channel.seat, settings)

  var dropouts = List.filled(forces.size, false), pull = Pull.in_air
  for at, force in forces {
    invariant identical(pull, pull_after(channel, forces, at, settings))

    pull = pull.after(force, channel.force_in_turn(at), settings)
    dropouts[at] = pull.is_dropping_out()
  }

  dropouts
}

// Where a pull has got to. It's made of runs of samples in the water, and the gaps between them.
//
// The `margin` is how far the runs have outlasted the gaps, since the first dropout. If they
// haven't, they may be knocks. The `last_force` is the latest that was in the water.
type Pull = in_air | in_run(Run) | in_gap(Gap)
type Run { last_force: F32, length: Size, margin: Size }
type Gap { last_force: F32, length: Size, margin: Size }

fn Pull.is_dropping_out(self) -> Bool { self is :in_gap(gap) and gap.margin > 0 }

// The `force` is measured from the sensor's zero, and the `reading` isn't.
fn Pull.after(self, force: F32, reading: F32, settings: Settings) -> Pull {
  proved require @longest_count() < 1 << 56

  match self {
    :in_air => if force < settings.water_force {
      :in_air
    } else {
      :in_run(Run { last_force: force, length: 1, margin: 0 })
    }
    :in_run(run) => if is_out(force, reading, run.last_force, settings) {
      Gap { last_force: run.last_force, length: 0, margin: run.margin }.go_on(settings)
    } else {
      :in_run(run.go_on(force, reading, settings))
    }
    :in_gap(gap) => if is_out(force, reading, gap.last_force, settings) {
      gap.go_on(settings)
    } else {
      :in_run(gap.end(force, reading))
    }
  }
}

// On a sensor whose zero is low, a fall to a reading of 0 can stay in the water.
fn is_out(force: F32, reading: F32, last_force: F32, settings: Settings) -> Bool {
  force < settings.water_force or reading == 0.0 and force < last_force
}

// A gap uses up the margin, and ends the pull if it's longer than a dip.
fn Gap.go_on(self, settings: Settings) -> Pull {
  if @length >= settings.max_dip { return :in_air }
  :in_gap(Gap { ..self, length: @length + 1, margin: max(@margin - 1, 0) })
}

// The gap was a dropout, unless it ends in a knock. A reading of 0 may be a dropout in the air,
// which mustn't keep the pull going on the stroke's margin.
fn Gap.end(self, force: F32, reading: F32) -> Run {
  proved require @margin < 1 << 56

  margin = if is_leap(force, @last_force) { 0 } else if reading == 0.0 { 1 } else { @margin + 1 }
  Run { last_force: force, length: 1, margin }
}

// A run adds to the margin, once there has been a dropout. After a run that could be a whole
// stroke, the next gap is a first dropout again, so that a tap before a stroke can't join a knock
// to its end. A leap to a reading of 0 may be a dropout in the air, as above.
fn Run.go_on(self, force: F32, reading: F32, settings: Settings) -> Run {
  proved require max(@length, @margin) < 1 << 56

  length = @length + 1
  margin = if @margin == 0 or could_be_a_stroke(length, settings) {
    0
  } else if reading == 0.0 and is_leap(force, @last_force) {
    1
  } else {
    @margin + 1
  }

  Run { last_force: force, length, margin }
}

// A force that's over twice as strong as the last is taken for a knock.
fn is_leap(force: F32, last_force: F32) -> Bool { force > 2.0 * last_force }

fn could_be_a_stroke(length: Size, settings: Settings) -> Bool {
  length > settings.max_knock and length >= settings.min_length
}

spec fn Pull.longest_count(self) -> Int {
  match self {
    :in_air => 0
    :in_run(run) => max(run.length, run.margin)
    :in_gap(gap) => max(gap.length, gap.margin)
  }
}

// Returns the pull of `find_dropouts`, after this many samples.
pub spec fn pull_after(channel: Channel, forces: [F32], count: Int, settings: Settings) -> Pull {
  decreases count
  claim result.longest_count() <= max(count, 0)
  claim if result is :in_run(_) { not rules.force_in(forces, count - 1) < settings.water_force }
  claim if result is :in_gap(gap) {
    0 < gap.length <= settings.max_dip
      and not rules.force_in(forces, count - 1 - gap.length) < settings.water_force
  }

  if not 0 < count <= min(forces.size, channel.sample_count()) { return :in_air }

  before = pull_after(channel, forces, count - 1, settings)
  before.after(forces[count - 1], channel.force(count - 1), settings)
}
