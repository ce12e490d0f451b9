import ./tuning { default_settings }

const brief = Settings { ..default_settings(100), max_dip: 1, min_length: 2, max_length: 6 }

// Returns each stroke's entry and exit. The other seats pull all the time, which mustn't matter.
fn edges(signal: [Int]) -> List<(Int, Int)> {
  forces = List.filled_by(signal.size * 6, i => F32(if i % 6 == 2 { signal[i / 6] } else { 999 }))
  strokes = find_strokes(Channel { forces, seat: 2 }, brief)
  strokes.map(stroke => (Int(stroke.entry), Int(stroke.exit)))
}

test "a stroke runs between its crossings of a fifth of its peak" {
  expect edges([0, 12, 20, 100, 60, 19, 0, 0, 50, 50, 0]) == [(2, 4), (8, 9)]
}

test "a stroke's peak is its greatest force" {
  forces = [0.0, 60.0, 123.25, 0.0, 123.0, 0.0].flat_map(force => List.filled(6, F32(force)))
  expect find_strokes(Channel { forces, seat: 2 }, brief)
    == [Stroke { entry: 1, exit: 4, peak: 123.25 }]
}

test "a weak paddler enters at the same sample as a strong one" {
  strength = each(5, 10, 40)
  expect edges([0, 1, 3, 10, 6, 1, 0].map(force => force * strength)) == [(2, 4)]
}

test "a short dip doesn't split a stroke, and a longer one does" {
  expect edges([0, 90, 90, 0, 90, 90, 0]) == [(1, 5)]
  expect edges([0, 60, 60, 0, 90, 90, 0]) == [(1, 5)]
  expect edges([0, 90, 90, 0, 0, 90, 90, 0]) == [(1, 2), (5, 6)]
}

test "silence, splashes, knocks, steering and backing aren't strokes" {
  expect edges([]) == []
  expect edges([0, 49, 49, 49, 0]) == []
  expect edges([0, 15, 300, 15, 0]) == []
  expect edges([0, 90, 90, 90, 90, 90, 90, 0]) == [(1, 6)]
  expect edges([0, 90, 90, 90, 90, 90, 90, 90, 0]) == []
  expect edges([0, -90, -90, 0]) == []
}

test "a stroke that the recording cuts off is left out" {
  expect edges([90, 90, 0, 0, 90, 90, 0, 0, 90, 90]) == [(4, 5)]
}

test "strokes stay apart when the sensor's zero drifts above the water force" {
  expect edges([15, 15, 200, 200, 35, 15, 15, 100, 100, 15, 15]) == [(2, 3), (7, 8)]
}

test "the tail of a strong stroke isn't another stroke" {
  expect edges([0, 400, 400, 70, 72, 60, 0]) == [(1, 2)]
}

type Level = Int where 0 <= it < 6

test "delaying any signal delays its strokes" (levels: List<Level>, delay: u8) {
  signal = List.filled(1, 0) + levels.map(level => [90, 0, 9, 10, 50, 300][level])
  delayed = List.filled(delay, 0) + signal
  expect edges(delayed) == edges(signal).map(((entry, exit)) => (entry + delay, exit + delay))
}
