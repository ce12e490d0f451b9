import ./fixtures { entering_at, with_gaps }

// Returns the indexes of the gaps that are pauses.
fn pauses(gaps: [Int]) -> List<Int> {
  seat = with_gaps(gaps)
  List.filled_by(seat.strokes.size, i => i).filter(i => seat.pauses_after(i))
}

test "a pause doesn't stretch the period, wherever it comes" {
  var gaps = List.filled(12, 100)
  at = each(0..12)
  gaps[at] = each(131, 200, 60_000)
  expect with_gaps(gaps).periods.all(period => period == 100)
  expect pauses(gaps) == [at]
}

expect pauses([100, 130, 100]) == []
expect pauses([100, 160]) == [1]

test "the period follows a sudden change of pace, which isn't a pause" {
  gaps = List.filled(6, 150) + List.filled(6, 80) + List.filled(6, 150)
  expect with_gaps(gaps).periods.map(period => Int(period)) == gaps + [150]
  expect pauses(gaps) == []
}

test "five gaps in a row are a new pace, and four aren't" {
  steady = List.filled(6, 100)
  expect pauses(steady + List.filled(4, 160) + steady) == [6, 7, 8, 9]
  expect pauses(steady + List.filled(5, 160) + steady) == []
}

test "in short bursts, no rest or side change becomes the period" {
  pause = each(131, 300, 301, 60_000)
  burst = each([100, pause], [pause, 100])
  gaps = List.filled_by(each(2..20), i => burst[i % 2])
  expect with_gaps(gaps).periods.all(period => period == 100)
  expect pauses(gaps).map(i => gaps[i]) == gaps.filter(gap => gap == pause)
}

test "a side change next to a rest doesn't become the period" {
  expect with_gaps([250, 100, 250, 500, 250, 100, 250]).periods.all(period => period == 100)
}

test "rests in a row are all pauses, however regular they are" {
  expect pauses(List.filled(3, 100) + List.filled(6, 400)) == [3, 4, 5, 6, 7, 8]
  expect pauses([301]) == [0]
  expect pauses([300]) == []
}

test "a stroke among rests has the seat's usual period" {
  gaps = List.filled(5, 90) + List.filled(12, 400) + List.filled(6, 110)
  expect with_gaps(gaps).periods[8..15] == [90, 110, 110, 110, 110, 110, 110]
}

test "a lone stroke of one sample has no period" {
  expect entering_at([]).periods == []
  expect entering_at([7]).periods == [0]
}
