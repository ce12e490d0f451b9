// Step 2 of exact_lag.stet: delaying a signal delays its strokes, and changes nothing else of them.
//
// The models are `strokes_from` for `find_strokes`, `followed` for `follow_pull`, and `traced_back`
// for `trace_back`. `later_strokes_are_delayed` goes through the recording a pull at a time
// (`pull_is_delayed`). The echo's pull has the same peak and exit (`following_is_delayed`) and the
// same entry (`tracing_back_is_delayed`), so it's the same stroke (`stroke_is_delayed`). Or else
// the recording ends first, and it's left out (`cut_pull_is_left_out`).

part of detection

pub proof fn detection_keeps_the_delay(
  echo: Signal,
  lead: Signal,
  delay: Size,
  settings: Settings,
) {
  require is_delayed_signal(echo, lead, delay, settings)
  require every force in lead.forces + echo.forces { force.is_finite() }

  spec echoes = find_strokes(echo, settings)
  spec strokes = find_strokes(lead, settings)
  claim are_delayed_strokes(echoes, strokes, delay)
  claim every stroke in strokes[echoes.size..] {
    not rules.copy_is_whole(stroke.exit, lead.forces, delay, settings)
  }

  spec echo_held = held_forces(echo, settings.max_knock)
  spec held = held_forces(lead, settings.max_knock)

  // A held force depends only on the forces that it spans.
  prove are_delayed_forces(echo_held, held, delay, settings)
  air_is_skipped(echo, echo_held, 0, delay, settings)
  later_strokes_are_delayed(echo, echo_held, lead, held, delay, 0, settings)
}

spec fn strokes_from(signal: Signal, held: [F32], first: Int, settings: Settings) -> [Stroke] {
  decreases held.size - first
  claim every stroke in result { stroke.exit >= first + settings.max_knock }

  if not 0 <= first < held.size <= signal.sample_count() - settings.max_knock { return [] }
  if held[first] < settings.water_force { return strokes_from(signal, held, first + 1, settings) }

  (peak_at, last) = follow_pull(held, first, settings)
  later = strokes_from(signal, held, last + settings.max_knock + 1, settings)
  if stroke_in(signal, held, first, peak_at, last, settings) is some(stroke) {
    [stroke] + later
  } else {
    later
  }
}

spec fn followed(held: [F32], at: Int, peak_at: Int, last: Int, settings: Settings) -> (Int, Int) {
  decreases held.size - at

  if at >= held.size { return (peak_at, last) }

  (force, peak) = (rules.force_in(held, at), rules.force_in(held, peak_at))
  if force > peak { return followed(held, at + 1, at, at, settings) }
  if force >= edge_force(peak, settings) { return followed(held, at + 1, peak_at, at, settings) }
  if at - last > held_dip(settings) { return (peak_at, last) }
  followed(held, at + 1, peak_at, last, settings)
}

spec fn traced_back(forces: [F32], limit: Int, end: Int, entry: Int, edge: F32, dip: Int) -> Int {
  decreases end - limit

  if end <= limit { return entry }

  at = end - 1
  if rules.force_in(forces, at) >= edge { return traced_back(forces, limit, at, at, edge, dip) }
  if entry - at > dip { return entry }
  traced_back(forces, limit, at, entry, edge, dip)
}

proof fn air_is_skipped(signal: Signal, held: [F32], first: Size, end: Size, settings: Settings) {
  require first <= end
  require every at in first..end { rules.force_in(held, at) < settings.water_force }
  decreases end - first

  claim identical(
    strokes_from(signal, held, first, settings),
    strokes_from(signal, held, end, settings),
  )

  if first < end { air_is_skipped(signal, held, first + 1, end, settings) }
}

proof fn nothing_is_whole_at_the_end(signal: Signal, held: [F32], first: Size, settings: Settings) {
  require first + held_dip(settings) + 1 >= signal.sample_count()
  decreases held.size - first

  claim strokes_from(signal, held, first, settings).size == 0

  if first < held.size <= signal.sample_count() - settings.max_knock {
    exit = follow_pull(held, first, settings).1 + settings.max_knock
    nothing_is_whole_at_the_end(signal, held, first + 1, settings)
    nothing_is_whole_at_the_end(signal, held, exit + 1, settings)
  }
}

proof fn later_strokes_are_delayed(
  echo: Signal,
  echo_held: [F32],
  lead: Signal,
  held: [F32],
  delay: Size,
  first: Size,
  settings: Settings,
) {
  require is_delayed_signal(echo, lead, delay, settings),
    are_delayed_forces(echo_held, held, delay, settings)
  require are_held_forces(held, lead, settings.max_knock)
  decreases held.size - first

  spec echoes = strokes_from(echo, echo_held, first + delay, settings)
  spec strokes = strokes_from(lead, held, first, settings)
  claim are_delayed_strokes(echoes, strokes, delay)
  claim every stroke in strokes[echoes.size..] {
    not rules.copy_is_whole(stroke.exit, lead.forces, delay, settings)
  }

  if first < held.size and held[first] < settings.water_force {
    later_strokes_are_delayed(echo, echo_held, lead, held, delay, first + 1, settings)
  } else if first < held.size {
    last = follow_pull(held, first, settings).1
    pull_is_delayed(echo, echo_held, lead, held, delay, first, settings)
    later_strokes_are_delayed(
      echo,
      echo_held,
      lead,
      held,
      delay,
      last + settings.max_knock + 1,
      settings,
    )
  }
}

// The echo of the next pull gives the same stroke or none, unless it's too near the end for any.
proof fn pull_is_delayed(
  echo: Signal,
  echo_held: [F32],
  lead: Signal,
  held: [F32],
  delay: Size,
  first: Size,
  settings: Settings,
) {
  require is_delayed_signal(echo, lead, delay, settings),
    are_delayed_forces(echo_held, held, delay, settings)
  require are_held_forces(held, lead, settings.max_knock)
  require first < held.size, not held[first] < settings.water_force

  spec pull = follow_pull(held, first, settings)
  spec exit = pull.1 + settings.max_knock
  spec echoes = strokes_from(echo, echo_held, first + delay, settings)
  spec later = strokes_from(echo, echo_held, exit + 1 + delay, settings)
  claim echoes.size == 0
      and later.size == 0
      and not rules.copy_is_whole(exit, lead.forces, delay, settings)
    or if stroke_in(lead, held, first, pull.0, pull.1, settings) is some(stroke) {
      echoes.size > 0
        and echoes[0].entry == stroke.entry + delay
        and echoes[0].exit == stroke.exit + delay
        and identical(echoes[1..], later)
    } else {
      identical(echoes, later)
    }

  following_is_delayed(echo_held, held, delay, first + 1, first, first, settings)
  prove lead.forces[exit] >= settings.water_force
  if exit + delay + held_dip(settings) + 1 >= lead.sample_count()
      and exit + delay < lead.sample_count() {
    nothing_is_whole_at_the_end(echo, echo_held, exit + 1 + delay, settings)
  }

  if pull.1 + delay < held.size {
    stroke_is_delayed(echo, echo_held, lead, held, delay, first, pull.0, pull.1, settings)
  } else if first + delay < held.size {
    (peak_at, last) = follow_pull(echo_held, first + delay, settings)
    cut_pull_is_left_out(echo, echo_held, lead, held, delay, first + delay, peak_at, last, settings)
  }
}

// After the end of its echo, the lead's pull is in the water again within a dip of `last`.
spec fn goes_on(held: [F32], delay: Int, peak: F32, last: Int, settings: Settings) -> Bool {
  any at in held.size - delay..min(last + held_dip(settings) + 2, held.size) {
    is_in_water(rules.force_in(held, at), peak, settings)
  }
}

proof fn following_is_delayed(
  echo: [F32],
  lead: [F32],
  delay: Size,
  at: Size,
  peak_at: Size,
  last: Size,
  settings: Settings,
) {
  require are_delayed_forces(echo, lead, delay, settings), peak_at <= last < at <= lead.size
  require at <= last + held_dip(settings) + 1
  require lead[peak_at] >= settings.water_force, lead[last] >= settings.water_force
  decreases lead.size - at

  spec pull = followed(lead, at, peak_at, last, settings)
  spec echoed = followed(echo, at + delay, peak_at + delay, last + delay, settings)
  claim pull.1 >= last
  claim rules.force_in(lead, pull.0) >= settings.water_force
  claim rules.force_in(lead, pull.1) >= settings.water_force

  // The echo's pull is the same, unless the recording stops first.
  claim if pull.1 + delay < lead.size {
    echoed == (pull.0 + delay, pull.1 + delay)
  } else if last + delay < lead.size {
    goes_on(lead, delay, rules.force_in(echo, echoed.0), echoed.1 - delay, settings)
  }

  if at < lead.size {
    if lead[at] > lead[peak_at] {
      following_is_delayed(echo, lead, delay, at + 1, at, at, settings)
    } else if lead[at] >= edge_force(lead[peak_at], settings) {
      following_is_delayed(echo, lead, delay, at + 1, peak_at, at, settings)
    } else if at - last <= held_dip(settings) {
      following_is_delayed(echo, lead, delay, at + 1, peak_at, last, settings)
    }
  }
}

proof fn cut_pull_is_left_out(
  echo: Signal,
  echo_held: [F32],
  lead: Signal,
  held: [F32],
  delay: Size,
  first: Size,
  peak_at: Size,
  last: Size,
  settings: Settings,
) {
  require is_delayed_signal(echo, lead, delay, settings)
  require are_held_forces(held, lead, settings.max_knock)
  require delay <= first <= peak_at <= last < echo_held.size, echo_held.size == held.size
  require is_peak(echo_held, first, peak_at, last)
  require goes_on(held, delay, echo_held[peak_at], last - delay, settings)

  claim stroke_in(echo, echo_held, first, peak_at, last, settings) is none
}

proof fn stroke_is_delayed(
  echo: Signal,
  echo_held: [F32],
  lead: Signal,
  held: [F32],
  delay: Size,
  first: Size,
  peak_at: Size,
  last: Size,
  settings: Settings,
) {
  require is_delayed_signal(echo, lead, delay, settings),
    are_delayed_forces(echo_held, held, delay, settings)
  require held.size + settings.max_knock == lead.sample_count()
  require settings.max_dip < first <= peak_at <= last, last + delay < held.size
  require held[peak_at] >= settings.water_force
  require lead.forces[last + settings.max_knock] >= settings.water_force
  require is_peak(held, first, peak_at, last),
    is_peak(echo_held, first + delay, peak_at + delay, last + delay)

  spec echoed = stroke_in(echo, echo_held, first + delay, peak_at + delay, last + delay, settings)
  claim if stroke_in(lead, held, first, peak_at, last, settings) is some(stroke) {
    if echoed is some(later) {
      later.entry == stroke.entry + delay and later.exit == stroke.exit + delay
    } else {
      not rules.copy_is_whole(stroke.exit, lead.forces, delay, settings)
    }
  } else {
    echoed is none
  }

  edge = edge_force(held[peak_at], settings)
  tracing_back_is_delayed(echo_held, held, delay, first, peak_at, peak_at, edge, settings)
}

proof fn tracing_back_is_delayed(
  echo: [F32],
  lead: [F32],
  delay: Size,
  limit: Size,
  end: Size,
  entry: Size,
  edge: F32,
  settings: Settings,
) {
  require are_delayed_forces(echo, lead, delay, settings), end + delay <= lead.size
  decreases end

  claim traced_back(echo, limit + delay, end + delay, entry + delay, edge, held_dip(settings))
    == traced_back(lead, limit, end, entry, edge, held_dip(settings)) + delay

  if limit < end {
    tracing_back_is_delayed(echo, lead, delay, limit, end - 1, end - 1, edge, settings)
    tracing_back_is_delayed(echo, lead, delay, limit, end - 1, entry, edge, settings)
  }
}
