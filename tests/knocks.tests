// A sensor is knocked, in or beside a stroke of a paddler who is on time.

import ./support/checks { ten_rows }
import ./support/crew { Crew }
import ./support/drawn_crews { Knock, Unison, in_unison }
import ./support/shapes { flat, plain }

test "a knock in a stroke isn't its peak" {
  var crew = Crew(plain(), count: 10)
  crew.draw(1, 925, flat(F64(each(500, 900, 1200)), each(1, 2)))
  seat = crew.seats()[1]
  expect seat.timings == ten_rows(0)
  expect seat.strokes[4].peak == 200.0
}

test "a tap before the catch isn't the entry" {
  var crew = Crew(plain(), count: 10)
  crew.draw(1, 900, [80.0])
  expect crew.seats()[1].timings == ten_rows(0)
}

test "a knock moves an edge by its own length at most, and not at all if it stands clear" (
  unison: Unison,
  knock: Knock,
) {
  var crew = in_unison(unison)
  crew.add(1, unison.start(4) + knock.at, knock.forces())
  crew.shift(1, each(0, -100))
  seats = crew.seats()
  expect not seats[1].timings.has(:missed)

  (lead, start) = (seats[0].strokes[4], unison.start(4) + knock.at)
  is_clear = start + knock.length < lead.entry or start > lead.exit + 1
  limit = if is_clear { 0 } else { knock.length }
  pair = seats[1].timings[4].pair() else panic("the stroke isn't cut off")
  expect pair.entry_offset.abs() <= limit and pair.exit_offset.abs() <= limit
  expect lead.peak <= seats[1].strokes[pair.stroke].peak <= 60.0 + F32(unison.extra_force)
}
