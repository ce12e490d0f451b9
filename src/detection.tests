import ./recording { Channel }
import ./tuning { default_settings }
import ./zero/zeroing { zeroed }

const brief = Settings {
  ..default_settings(100),
  max_dip: 1,
  max_knock: 0,
  min_length: 2,
  max_length: 6,
}

const knocking = Settings { ..brief, max_knock: 2, max_length: 20 }

// The other seats pull all the time, which mustn't matter.
fn on_seat_two(signal: [Int]) -> List<F32> {
  List.filled_by(signal.size * 6, i => F32(if i % 6 == 2 { signal[i / 6] } else { 999 }))
}

fn strokes_of_seat_two(forces: [F32], settings: Settings) -> List<Stroke> {
  find_strokes(zeroed(Channel { forces, seat: 2 }, settings), settings)
}

fn without_dropouts(forces: [F32]) -> Signal { Signal { forces, dropouts: forces.map(_ => false) } }

// Returns each stroke's entry and exit.
fn edges_in_recording(signal: [Int], settings: Settings = brief) -> List<(Int, Int)> {
  forces = on_seat_two(signal)
  strokes = strokes_of_seat_two(forces, settings)
  strokes.map(stroke => (Int(stroke.entry), Int(stroke.exit)))
}

// Does the same for a part of a recording, outside which the sensor holds its readings.
fn edges(signal: [Int], settings: Settings = brief) -> List<(Int, Int)> {
  longer = List.filled(300, signal.first() else 0) + signal + List.filled(5, signal.last() else 0)
  edges_in_recording(longer, settings).map(((entry, exit)) => (entry - 300, exit - 300))
}

test "a stroke runs between its crossings of a fifth of its peak" {
  expect edges([0, 12, 20, 100, 60, 19, 0, 0, 50, 50, 0]) == [(2, 4), (8, 9)]
}

test "if nothing is a knock, a stroke's peak is its greatest force" {
  forces =
    [0.0, 0.0, 60.0, 123.25, 0.0, 123.0, 0.0, 0.0].flat_map(force => List.filled(6, F32(force)))
  expect strokes_of_seat_two(forces, brief) == [Stroke { entry: 2, exit: 5, peak: 123.25 }]
}

test "a weak paddler enters at the same sample as a strong one" {
  strength = each(5, 10, 40)
  expect edges([0, 1, 3, 10, 6, 1, 0].map(force => force * strength)) == [(2, 4)]
}

test "a short dip doesn't split a stroke, and a longer one does" {
  expect edges([0, 90, 90, 0, 90, 90, 0]) == [(1, 5)]
  expect edges([0, 60, 60, 0, 90, 90, 0]) == [(1, 5)]
  expect edges([0, 90, 90, 0, 0, 90, 90, 0]) == [(1, 2), (5, 6)]
}

test "silence, splashes, knocks, steering and backing aren't strokes" {
  expect edges_in_recording([]) == []
  expect edges([0, 49, 49, 49, 0]) == []
  expect edges([0, 15, 300, 15, 0]) == []
  expect edges([0, 90, 90, 90, 90, 90, 90, 0]) == [(1, 6)]
  expect edges([0, 90, 90, 90, 90, 90, 90, 90, 0]) == []
  expect edges([0, -90, -90, 0]) == []
}

test "a stroke that the recording cuts off is left out" {
  air = List.filled(300, 0)
  expect edges_in_recording([90, 90] + air + [90, 90, 0, 0, 90, 90]) == [(302, 303)]
  expect edges_in_recording([0, 90, 90, 0, 0, 90, 90, 0, 0, 90, 90, 0]) == [(5, 6)]
  expect edges_in_recording([0, 0, 90, 90, 0, 0]) == [(2, 3)]
}

test "a stroke is left out if its zero would be read from before the recording" {
  zero = each(5, -5)
  expect edges_in_recording(List.filled(300, zero) + [90, 90, zero, zero]) == []
  expect edges_in_recording(List.filled(301, zero) + [90, 90, zero, zero]) == [(301, 302)]
  expect edges_in_recording([4, 4, 4, 90, 90, 4, 4]) == [(3, 4)]
}

test "strokes stay apart when the sensor's zero drifts above the water force" {
  expect edges([15, 15, 200, 200, 35, 15, 15, 100, 100, 15, 15]) == [(2, 3), (7, 8)]
}

test "edges are measured from the zero" {
  zero = each(0, 5, 12, 24, 200, -5, -40, -200)
  expect edges([0, 0, 0, 0, 19, 20, 100, 20, 19, 0].map(force => force + zero)) == [(5, 7)]
}

test "a glitch in the air doesn't hide a raised zero" {
  var signal: List<Int> = [24, 24, 24, 24, 24, 43, 44, 124, 44, 43, 24]
  signal[each(0..5)] = each(0, -500)
  expect edges([24] + signal) == [(7, 9)]
}

test "the stroke before isn't taken for a raised zero" {
  air = List.filled(5, 0)
  forces = on_seat_two(air + List.filled(30, 300) + air + List.filled(30, 100) + air)
  strokes = strokes_of_seat_two(forces, default_settings(100))
  expect strokes.map(stroke => (Int(stroke.entry), Int(stroke.exit))) == [(5, 34), (40, 69)]
}

test "a slow stroke's own rise isn't taken for a raised zero" {
  forces = on_seat_two(List.filled_by(250, i => max(300 - 4 * (i - 125).abs(), 0)))
  expect strokes_of_seat_two(forces, default_settings(100))
    == [Stroke { entry: 65, exit: 185, peak: 296.0 }]
}

test "a raised zero doesn't make a stroke of a splash or a knock" {
  expect edges([9, 9, 59, 59, 9]) == [(2, 3)]
  expect edges([9, 9, 58, 58, 9]) == []
  expect edges([24, 24, 24, 30, 124, 30, 24]) == []
}

test "a zero that's faint is taken for 0" {
  zero = each(4, -4)
  expect edges([zero, zero, zero, zero, 19, 20, 100, 20, 19, zero]) == [(5, 7)]
}

test "the tail of a strong stroke isn't another stroke" {
  expect edges([0, 400, 400, 70, 72, 60, 0]) == [(1, 2)]
}

test "a stroke's peak is the greatest force that it holds for longer than a knock" {
  forces = on_seat_two([0, 0, 90, 400, 400, 90, 120, 150, 130, 90, 0, 0])
  expect strokes_of_seat_two(forces, knocking) == [Stroke { entry: 2, exit: 9, peak: 120.0 }]
}

test "a knock isn't an entry or an exit, but anything longer can be" {
  expect edges([0, 80, 80, 0, 90, 90, 90, 0, 80, 80, 0], knocking) == [(4, 6)]
  expect edges([0, 80, 80, 80, 0, 90, 90, 90, 0, 80, 80, 80, 0], knocking) == [(1, 11)]
}

test "the sample that a faint zero is worth can join a knock to a stroke" {
  (zero, entry) = each((0, 3), (4, 1), (5, 3))
  signal = [0, 80, 19, 100, 100, 100, 0].map(force => force + zero)
  expect edges(signal, knocking) == [(entry, 5)]
}

test "a knock doesn't join two strokes, or let a dip be longer" {
  expect edges([0, 90, 90, 90, 0, 300, 0, 90, 90, 90, 0], knocking) == [(1, 3), (7, 9)]
  expect edges([0, 90, 90, 90, 0, 0, 95, 95, 95, 0], knocking) == [(1, 3), (6, 8)]
}

const dropping = Settings { ..knocking, max_dip: 2 }

test "readings as short as a knock are part of a stroke, if they outlast the dropouts around them" {
  expect edges([0, 90, 90, 90, 0, 90, 90, 0, 90, 90, 90, 0], dropping) == [(1, 10)]
  expect edges([0, 90, 90, 90, 0, 90, 0, 90, 90, 90, 0], dropping) == [(1, 3), (7, 9)]
}

test "two knocks that are far stronger than a stroke aren't more of it" {
  expect edges([0, 90, 90, 90, 0, 200, 200, 0, 200, 200, 0], dropping) == [(1, 3)]
}

test "a stroke isn't timed if the recording stops among its dropouts" {
  signal = [0, 0, 0, 90, 90, 90, 0, 90, 90, 0, 90, 90, 0, 90, 90, 90, 0, 0, 0]
  expect edges_in_recording(signal, dropping) == [(3, 15)]
  expect edges_in_recording(signal[..each(4..19)], dropping) == []
}

test "a jump that an end of the recording cuts off isn't taken for a knock" {
  expect edges_in_recording([0, 0, 90, 90, 90, 0, 90, 90], knocking) == []
  expect edges_in_recording([0, 0, 90, 90, 90, 0, 90, 90, 0], knocking) == [(2, 4)]
  expect edges_in_recording([0, 0, 90, 90, 90, 0, 0, 90], knocking) == [(2, 4)]

  forces: List<F32> = [0.0, 90.0, 90.0, 0.0, 90.0, 90.0, 90.0, 0.0, 0.0]
  expect find_strokes(without_dropouts(forces), knocking)
    == [Stroke { entry: 4, exit: 6, peak: 90.0 }]
  expect find_strokes(without_dropouts(forces[1..]), knocking) == []
}

type Level = Int where 0 <= it < 6

test "delaying any signal delays its strokes" (levels: List<Level>, delay: u8) {
  signal = List.filled(2, 0) + levels.map(level => [90, 0, 9, 10, 50, 300][level])
  delayed = List.filled(delay, 0) + signal
  settings = each(brief, knocking)
  expect edges_in_recording(delayed, settings)
    == edges_in_recording(signal, settings).map(((entry, exit)) => (entry + delay, exit + delay))
}
