// A sensor's zero jumps, while a paddler who is on time goes on paddling.

import ./crew { Crew, arch, clipped }

fn clipping_crew() -> Crew { Crew(clipped(arch(250.0), 150.0)) }

test "a small jump on a sensor that clips is followed within 3 s" {
  var crew = clipping_crew()
  crew.shift(1, each(15, 40), from: 1080)
  seat = crew.seats()[1]
  crew.expect_on_time(seat, first: 10)
  expect seat.timings[..5] == clipping_crew().seats()[1].timings[..5]
  expect (seat.strokes[..5] + seat.strokes.last_items(20)).all(stroke => stroke.peak == 150.0)
}

test "such a jump on the lead's sensor doesn't take away the crew's rows" {
  var crew = clipping_crew()
  crew.shift(0, 15, from: 1080)
  seats = crew.seats()
  expect seats[0].strokes.last_items(20).map(stroke => Int(stroke.entry))
    == List.filled_by(20, beat => 1503 + 100 * beat)
  for seat in seats { crew.expect_on_time(seat, first: 10) }
}
