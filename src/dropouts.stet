// Finds the dropouts that a stroke is read across. The readings between two of them can be as short
// as a knock, and would otherwise be taken for one.
//
// A pull's first dropout is left as a dip, since it looks just like the gap between a stroke and a
// knock that stands clear of it.

import ./recording { Channel, Seat }
import ./rules
import ./tuning { Settings }

// Returns whether each sample is such a dropout, given the channel's forces from its zero. That
// depends only on the samples up to it, so the first few after a pull can count too.
pub fn find_dropouts(channel: Channel, forces: [F32], settings: Settings) -> List<Bool> {
  require forces.size == channel.sample_count()
  claim result.size == forces.size
  claim every at, is_dropout in result {
    is_dropout == pull_after(channel, forces, at + 1, settings).is_dropping_out()
  }

  claim rules.are_dropouts(result, forces, channel.forces, channel.seat, settings)

  var dropouts = List.filled(forces.size, false), pull = Pull {}
  for at, force in forces {
    invariant identical(pull, pull_after(channel, forces, at, settings))

    pull = pull.after(force, channel.force_in_turn(at), settings)
    dropouts[at] = pull.is_dropping_out()
  }

  dropouts
}

// What's known of the pull so far. In the air, all of this is 0.
type Pull {
  last_force: F32 = 0.0,
  // How many samples in a row have been in the water, or else how many have been out of it.
  run: Size = 0,
  gap: Size = 0,
  // How far the runs have outlasted the gaps, since the first dropout. If they haven't, they may be
  // knocks.
  margin: Size = 0,
}

fn Pull.is_dropping_out(self) -> Bool { @gap > 0 and @margin > 0 }

fn Pull.after(self, force: F32, reading: F32, settings: Settings) -> Pull {
  proved require max(@run, @margin) < 1 << 56

  // On a sensor whose zero is low, a fall to a reading of 0 can stay in the water.
  if force < settings.water_force or reading == 0.0 and force < @last_force {
    if @last_force == 0.0 or @gap >= settings.max_dip { return Pull {} }
    return Pull { last_force: @last_force, gap: @gap + 1, margin: max(@margin - 1, 0) }
  }

  // A force that comes back far stronger is a knock. After a run that could be a whole stroke, the
  // next gap is a first dropout again, so that a tap before a stroke can't join a knock to its end.
  run = @run + 1
  is_leap = force > 2.0 * @last_force
  is_whole_stroke = run > settings.max_knock and run >= settings.min_length
  has_dropped_out = if @gap > 0 { not is_leap } else { @margin > 0 and not is_whole_stroke }

  // This may be a dropout in the air, which mustn't keep the pull going on the stroke's margin.
  margin = if reading == 0.0 and (@gap > 0 or is_leap) { 0 } else { @margin }
  Pull { last_force: force, run, margin: if has_dropped_out { margin + 1 } else { 0 } }
}

// Returns the pull of `find_dropouts`, after this many samples.
spec fn pull_after(channel: Channel, forces: [F32], count: Int, settings: Settings) -> Pull {
  decreases count
  claim max(result.run, result.margin) <= max(count, 0) and result.gap <= settings.max_dip
  claim if result.last_force != 0.0 or result.gap > 0 {
    result.gap < count and not rules.force_in(forces, count - 1 - result.gap) < settings.water_force
  }

  if not 0 < count <= min(forces.size, channel.sample_count()) { return Pull {} }

  before = pull_after(channel, forces, count - 1, settings)
  before.after(forces[count - 1], channel.force(count - 1), settings)
}

// After this many samples, a delayed copy has the pull that the lead had.
pub proof fn dropouts_are_delayed(
  forces: [F32],
  seat: Seat,
  echo: [F32],
  lead: [F32],
  delay: Size,
  count: Size,
  settings: Settings,
) {
  require rules.is_delayed_copy(forces, seat, delay, settings)
  require count <= echo.size, echo.size == lead.size, lead.size == forces.size / 6
  require every at in 0..delay { echo[at] < settings.water_force }
  require every at in delay..echo.size { identical(echo[at], lead[at - delay]) }
  decreases count

  claim identical(
    pull_after(Channel { forces, seat }, echo, count, settings),
    pull_after(Channel { forces, seat: 0 }, lead, count - delay, settings),
  )

  if count > 0 {
    dropouts_are_delayed(forces, seat, echo, lead, delay, count - 1, settings)
  }
}
