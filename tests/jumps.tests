// A sensor's zero jumps, while a paddler who is on time goes on paddling.

import /src/seat_report { SeatReport }

import ./support/checks { expect_counted_within, rows }
import ./support/crew { Crew }
import ./support/inputs { ExactZero, TimeInWater }
import ./support/shapes { arch, clipped, flat, rounded }

fn clipping_crew() -> Crew { Crew(clipped(arch(250.0), 150.0)) }

test "a small jump on a sensor that clips is followed within 3 s" {
  var crew = clipping_crew()
  crew.shift(1, each(15, 40), from: 1080)
  seat = crew.seats()[1]
  crew.expect_on_time(seat, first: 10)
  expect seat.timings[..5] == clipping_crew().seats()[1].timings[..5]
  expect (seat.strokes[..5] + seat.strokes.last_items(20)).all(stroke => stroke.peak == 150.0)
}

test "such a jump on the lead's sensor doesn't take away the crew's rows" {
  var crew = clipping_crew()
  crew.shift(0, 15, from: 1080)
  seats = crew.seats()
  expect seats[0].strokes.last_items(20).map(stroke => Int(stroke.entry))
    == List.filled_by(20, beat => 1503 + 100 * beat)
  for seat in seats { crew.expect_on_time(seat, first: 10) }
}

type Limit = Int where 60 <= it <= 250
type ShortTimeInAir = Int where 25 <= it <= 70
type DragOrFaintLoad = Int where -50 <= it <= 10

test "any jump is followed within 3 s, however flat the strokes are and wherever it comes" (
  limit: Limit,
  length: TimeInWater,
  air: ShortTimeInAir,
  load: DragOrFaintLoad?,
  before: ExactZero,
  after: ExactZero,
  phase: u8,
) {
  // README.md gives tops or a load at the old zero as a limit.
  if (after + limit - before).abs() < 10 { return }
  if load is some(force) and (after + force - before).abs() < 10 { return }

  load_length = if load is none { 0 } else { air }
  stroke = rounded(clipped(arch(250.0, length), F64(limit)))
  period = length + air + load_length
  var crew = Crew(stroke, count: 16, period: period)
  for seat in 0..2 {
    crew.draw_in_each(seat, -load_length, flat(F64(load else 0), load_length))
  }

  jump = crew.starts[3] + Int(phase)
  crew.shift(1, before)
  crew.shift(1, after - before, from: jump)
  seats = crew.seats()

  // The blade has to be out twice, which at the slowest paces with a long load takes over 3 s.
  usual_wait = max(300, period + load_length + 20)

  // README.md allows one more stroke with a drag of 50 N, at under 40 strokes a minute.
  has_a_slow_strong_drag = load == -50 and period > 150
  wait = if has_a_slow_strong_drag { usual_wait + period } else { usual_wait }
  later = seats[0].strokes.filter(it => it.entry > jump + wait)
  expect later.size >= 4 and seats[1].strokes.last_items(later.size) == later
}

test "an uneven paddler's clipped strokes are found again after a jump, in noise" (
  seed: u32,
  phase: u8,
) {
  var crew = Crew.uneven(seed, 20, effort => clipped(arch(250.0 * effort), 150.0))
  crew.shift(1, each(15, 40, -15, -40), from: 1000 + Int(phase))
  crew.add_noise(1, 2.0, seed)
  seat = crew.seats()[1]
  expect seat.timings.size == 20
  expect_counted_within(1, seat, first: 12)
}

test "a jump is followed under slow, gentle strokes" {
  (peak, length, period) = each((70.0, 120, 180), (60.0, 140, 220))
  var crew = Crew(rounded(arch(peak, length)), count: 12, period: period)
  jump = 1000 + 10 * each(0..22)
  crew.shift(1, each(-40, 15, 100), from: jump)
  seats = crew.seats()
  later = seats[0].strokes.filter(stroke => stroke.entry > jump + 300)
  expect later.size >= 4 and seats[1].strokes.last_items(later.size) == later
}

test "a jump doesn't make a drag the zero, even where the tops of the strokes used to be" {
  (length, drag, before, after, jump) = each((65, -5.0, -70, -5, 1019), (40, -25.0, -81, 0, 895))
  var crew = Crew(clipped(arch(250.0, length), 60.0), count: 16, period: length + 50)
  crew.draw_in_each(1, -25, flat(drag, 25))
  crew.shift(1, before)
  crew.shift(1, after - before, from: jump)
  expect crew.seats()[1].strokes.last_items(8).all(stroke => stroke.peak == 60.0)
}

test "the search for the calm before a pull doesn't go back into a stroke, after a jump" {
  var crew = Crew(rounded(clipped(arch(250.0, 85), 85.0)), count: 16, period: 185)
  crew.draw_in_each(1, -50, flat(2.0, 50))
  crew.shift(1, 85)
  crew.shift(1, -75, from: 1055)
  strokes = crew.seats()[1].strokes
  expect strokes.size >= 14 and strokes.last_items(11).all(stroke => stroke.peak == 85.0)
}

test "a jump at a slow pace doesn't make a drag pass for a swing" {
  var crew = Crew(clipped(arch(250.0, 59), 60.0), count: 12, period: 179)
  crew.draw_in_each(1, -60, flat(-11.0, 60))
  crew.shift(1, 5)
  crew.shift(1, 25, from: 1100)
  expect crew.seats()[1].strokes.last_items(6).all(stroke => stroke.peak == 60.0)
}

test "a strong drag doesn't delay a jump, by making the air look like a stroke's top" {
  var crew = Crew(clipped(arch(250.0, 41), 60.0), count: 12, period: 179)
  crew.draw_in_each(1, -69, flat(-25.0, 69))
  crew.shift(1, -5, from: 1272)
  expect crew.seats()[1].strokes.last_items(6).all(stroke => stroke.peak == 60.0)
}

test "a faint jump in a short spell of air doesn't make flat tops and a drag pass for backing" {
  stroke = rounded(clipped(arch(250.0, 77), 60.0))
  var crew = Crew(stroke, count: 16, period: 127)
  crew.draw_in_each(1, -25, flat(-20.0, 25))
  crew.shift(1, 195)
  crew.shift(1, -4, from: 1094)
  expect crew.seats()[1].strokes.size == 16
}

test "a strong drag at a slow pace can delay a jump by a stroke" {
  stroke = rounded(clipped(arch(250.0, 40), 60.0))
  var crew = Crew(stroke, count: 16, period: 180)
  for seat in 0..6 { crew.draw_in_each(seat, -70, flat(-50.0, 70)) }
  crew.shift(1, 5, from: 1093)
  seat = crew.seats()[1]
  crew.expect_on_time(seat)
  expect seat.strokes[5].entry == 1401
  for index, it in seat.strokes {
    expect it.peak == if index is 4 | 5 { 65.0 } else { 60.0 }
  }
}

// The drawn test of any jump fails on jumps like those below, though it seldom draws one. These are
// today's answers, and NOTES.md has the open question.
fn after_a_jump(stroke: [F64], air: Int, load: F64, jump: Int, phase: Int) -> SeatReport {
  var crew = Crew(rounded(stroke), count: 16, period: stroke.size + 2 * air)
  crew.draw_in_each(1, -air, flat(load, air))
  crew.shift(1, jump, from: crew.starts[3] + phase)
  crew.seats()[1]
}

test "a jump down by about as much as a drag can lose every later stroke" {
  seat = after_a_jump(clipped(arch(250.0, 79), 60.0), air: 25, load: -14.0, jump: -16, phase: 126)
  expect rows(seat) == "cccc" + "m".repeat(12)
}

test "a jump that puts a drag where the tops of the strokes were can make it the zero" {
  seat = after_a_jump(clipped(arch(250.0, 41), 171.0), air: 65, load: -30.0, jump: 200, phase: 46)
  expect seat.strokes.last_items(12).all(stroke => stroke.peak == 201.0)
}

test "a lighter drag can delay a jump by a stroke too, at over 40 strokes a minute" {
  seat = after_a_jump(clipped(arch(250.0, 90), 242.0), air: 25, load: -29.0, jump: 118, phase: 248)
  expect rows(seat) == "ccccbmmmbccccccc"
}
