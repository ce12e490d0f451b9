// A paddler who is on time has a load or a drag on the blade before every catch.

import ./crew { Crew, expect_peaks, plain }

fn Crew.load(edit self, force: Int, length: Int) {
  @draw_in_each(1, -length, List.filled(length, F64(force)))
}

// The third seat has the same 3 N of noise, but no load. Its zero is read from other samples, which
// can be worth one at an edge.
fn Crew.expect_only_the_noise_shows(take self, seed: Int) {
  for seat in [1, 2] { @add_noise(seat, 3.0, seed) }
  seats = @seats()
  expect seats[1].strokes.size == @starts.size
  for index, stroke in seats[1].strokes {
    unloaded = seats[2].strokes[index]
    expect (stroke.entry - unloaded.entry).abs() <= 1 and (stroke.exit - unloaded.exit).abs() <= 1
    expect (stroke.peak - unloaded.peak).abs() < 7.0
  }
}

test "a faint load or drag doesn't move a weak paddler's strokes, or lose them" {
  (peak, load) = each((80, 9), (80, -9), (55, 9))
  var crew = Crew(plain(F64(peak)))
  crew.load(load, 28)
  seat = crew.seats()[1]
  crew.expect_on_time(seat)
  expect_peaks(F32(peak), seat)
}

test "a knock in the air doesn't make a load the zero" {
  var crew = Crew(plain())
  crew.load(30, 26)
  crew.set(1, [954], 80.0)
  seat = crew.seats()[1]
  crew.expect_on_time(seat)
  expect_peaks(200.0, seat)
}

test "noise doesn't make a load or a drag the zero" {
  (load, length) = each((30, 26), (-48, 28))
  var crew = Crew(plain(), count: 300)
  crew.load(load, length)
  crew.expect_only_the_noise_shows(1)
}
