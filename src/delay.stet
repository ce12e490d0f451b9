// Proves that delaying a signal delays its strokes, and changes nothing else about them. Each loop
// of detection.stet claims to equal a recursion here, and the lemmas compare two runs of each.

part of detection

// This says what `rules.is_delayed_copy` does, of two signals.
pub spec fn is_delayed(echo: Signal, lead: Signal, delay: Int, settings: Settings) -> Bool {
  count = lead.sample_count()
  echo.sample_count() == count
    and 0 <= delay < count
    and lead.run_up == 0
    and echo.run_up == 0
    and every at in 0..settings.max_dip + 1 { force_of(lead, at) < settings.water_force }
    and every at in 0..delay { force_of(echo, at) < settings.water_force }
    and every at in delay..count { identical(force_of(echo, at), force_of(lead, at - delay)) }
}

// The end of the recording may leave the last strokes without echoes.
pub spec fn are_delayed(echoes: [Stroke], strokes: [Stroke], delay: Int) -> Bool {
  echoes.size <= strokes.size and every i in 0..echoes.size {
    echoes[i].entry == strokes[i].entry + delay and echoes[i].exit == strokes[i].exit + delay
  }
}

pub proof fn strokes_are_delayed(echo: Signal, lead: Signal, delay: Size, settings: Settings) {
  require is_delayed(echo, lead, delay, settings)

  claim are_delayed(find_strokes(echo, settings), find_strokes(lead, settings), delay)
  claim if rules.ends_at_rest(lead.forces, delay, settings) {
    find_strokes(echo, settings).size == find_strokes(lead, settings).size
  }

  air_is_skipped(echo, 0, delay, settings)
  later_strokes_are_delayed(echo, lead, delay, 0, settings)
}

spec fn force_of(signal: Signal, sample: Int) -> F32 { rules.force_in(signal.forces, sample) }

spec fn strokes_from(signal: Signal, first: Int, settings: Settings) -> [Stroke] {
  decreases signal.sample_count() - first

  if not 0 <= first < signal.sample_count() { return [] }
  if force_of(signal, first) < settings.water_force {
    return strokes_from(signal, first + 1, settings)
  }

  (peak_at, exit) = follow_to_exit(signal, first, settings)
  later = strokes_from(signal, exit + 1, settings)
  if stroke_in(signal, first, peak_at, exit, settings) is some(stroke) {
    [stroke] + later
  } else {
    later
  }
}

spec fn followed(
  signal: Signal,
  at: Int,
  peak_at: Int,
  exit: Int,
  settings: Settings,
) -> (Int, Int) {
  decreases signal.sample_count() - at

  if at >= signal.sample_count() { return (peak_at, exit) }

  (force, peak) = (force_of(signal, at), force_of(signal, peak_at))
  if force > peak { return followed(signal, at + 1, at, at, settings) }
  if force >= edge_force(peak, settings) { return followed(signal, at + 1, peak_at, at, settings) }
  if at - exit > settings.max_dip { return (peak_at, exit) }
  followed(signal, at + 1, peak_at, exit, settings)
}

spec fn traced_back(
  signal: Signal,
  limit: Int,
  end: Int,
  entry: Int,
  edge: F32,
  settings: Settings,
) -> Int {
  decreases end - limit

  if end <= limit { return entry }

  at = end - 1
  if force_of(signal, at) >= edge { return traced_back(signal, limit, at, at, edge, settings) }
  if entry - at > settings.max_dip { return entry }
  traced_back(signal, limit, at, entry, edge, settings)
}

proof fn air_is_skipped(signal: Signal, first: Size, end: Size, settings: Settings) {
  require first <= end <= signal.sample_count()
  require every at in first..end { force_of(signal, at) < settings.water_force }
  decreases end - first

  claim identical(strokes_from(signal, first, settings), strokes_from(signal, end, settings))

  if first < end { air_is_skipped(signal, first + 1, end, settings) }
}

proof fn nothing_is_whole_at_the_end(signal: Signal, first: Size, settings: Settings) {
  require first + settings.max_dip + 1 >= signal.sample_count()
  decreases signal.sample_count() - first

  claim strokes_from(signal, first, settings).size == 0

  if first < signal.sample_count() {
    nothing_is_whole_at_the_end(signal, first + 1, settings)
    nothing_is_whole_at_the_end(signal, follow_to_exit(signal, first, settings).1 + 1, settings)
  }
}

proof fn later_strokes_are_delayed(
  echo: Signal,
  lead: Signal,
  delay: Size,
  first: Size,
  settings: Settings,
) {
  require is_delayed(echo, lead, delay, settings), first + delay <= lead.sample_count()
  decreases lead.sample_count() - first

  spec echoes = strokes_from(echo, first + delay, settings)
  spec strokes = strokes_from(lead, first, settings)
  spec ends_at_rest = rules.ends_at_rest(lead.forces, delay, settings)
  claim are_delayed(echoes, strokes, delay)
  claim if ends_at_rest { echoes.size == strokes.size }

  if first + delay == lead.sample_count() {
    if ends_at_rest { air_is_skipped(lead, first, lead.sample_count(), settings) }
  } else if force_of(lead, first) < settings.water_force {
    later_strokes_are_delayed(echo, lead, delay, first + 1, settings)
  } else {
    (peak_at, exit) = follow_to_exit(lead, first, settings)
    following_is_delayed(echo, lead, delay, first + 1, first, first, settings)
    if exit + delay + settings.max_dip + 1 < lead.sample_count() {
      stroke_is_delayed(echo, lead, delay, first, peak_at, exit, settings)
      later_strokes_are_delayed(echo, lead, delay, exit + 1, settings)
    } else {
      echo_exit = follow_to_exit(echo, first + delay, settings).1
      nothing_is_whole_at_the_end(echo, echo_exit + 1, settings)
    }
  }
}

proof fn following_is_delayed(
  echo: Signal,
  lead: Signal,
  delay: Size,
  at: Size,
  peak_at: Size,
  exit: Size,
  settings: Settings,
) {
  require is_delayed(echo, lead, delay, settings), peak_at <= exit < at <= lead.sample_count()
  require at <= exit + settings.max_dip + 1
  require not force_of(lead, peak_at) < settings.water_force,
    not force_of(lead, exit) < settings.water_force
  decreases lead.sample_count() - at

  spec pull = followed(lead, at, peak_at, exit, settings)
  spec echoed = followed(echo, at + delay, peak_at + delay, exit + delay, settings)
  claim pull.1 >= exit and echoed.1 >= exit + delay
  claim not force_of(lead, pull.1) < settings.water_force

  // The echo's pull is the same, unless it comes too near the end to be whole.
  claim if pull.1 + delay + settings.max_dip + 1 < lead.sample_count() {
    echoed == (pull.0 + delay, pull.1 + delay)
  } else {
    echoed.1 + settings.max_dip + 1 >= lead.sample_count()
  }

  if at < lead.sample_count() {
    (force, peak) = (force_of(lead, at), force_of(lead, peak_at))
    if force > peak {
      following_is_delayed(echo, lead, delay, at + 1, at, at, settings)
    } else if force >= edge_force(peak, settings) {
      following_is_delayed(echo, lead, delay, at + 1, peak_at, at, settings)
    } else if at - exit <= settings.max_dip {
      following_is_delayed(echo, lead, delay, at + 1, peak_at, exit, settings)
    }
  }
}

proof fn stroke_is_delayed(
  echo: Signal,
  lead: Signal,
  delay: Size,
  first: Size,
  peak_at: Size,
  last: Size,
  settings: Settings,
) {
  require is_delayed(echo, lead, delay, settings),
    settings.max_dip < first <= peak_at <= last,
    last + delay + settings.max_dip + 1 < lead.sample_count()
  require is_peak(lead, first, peak_at, last),
    is_peak(echo, first + delay, peak_at + delay, last + delay)

  spec echoed = stroke_in(echo, first + delay, peak_at + delay, last + delay, settings)
  claim if stroke_in(lead, first, peak_at, last, settings) is some(stroke) {
    echoed is some(later)
      and later.entry == stroke.entry + delay
      and later.exit == stroke.exit + delay
  } else {
    echoed is none
  }

  edge = edge_force(lead.force(peak_at), settings)
  tracing_back_is_delayed(echo, lead, delay, first, peak_at, peak_at, edge, settings)
}

proof fn tracing_back_is_delayed(
  echo: Signal,
  lead: Signal,
  delay: Size,
  limit: Size,
  end: Size,
  entry: Size,
  edge: F32,
  settings: Settings,
) {
  require is_delayed(echo, lead, delay, settings), end + delay <= lead.sample_count()
  decreases end

  claim traced_back(echo, limit + delay, end + delay, entry + delay, edge, settings)
    == traced_back(lead, limit, end, entry, edge, settings) + delay

  if limit < end {
    tracing_back_is_delayed(echo, lead, delay, limit, end - 1, end - 1, edge, settings)
    tracing_back_is_delayed(echo, lead, delay, limit, end - 1, entry, edge, settings)
  }
}
