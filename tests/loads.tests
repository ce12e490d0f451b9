// A paddler who is on time has a load or a drag on the blade before every catch.

import ./support/checks { expect_peaks, ten_rows }
import ./support/crew { Crew }
import ./support/inputs { ExactZero, KnockLength }
import ./support/shapes { flat, plain }

fn Crew.load(edit self, force: Int, length: Int) {
  @draw_in_each(1, -length, flat(F64(force), length))
}

// The third seat has the same 3 N of noise, but no load. A wrong zero shows in a stroke's peak.
fn Crew.expect_only_the_noise_shows(take self, seed: Int) {
  for seat in [1, 2] { @add_noise(seat, 3.0, seed) }
  seats = @seats()
  expect seats[1].strokes.size == @starts.size
  for index, stroke in seats[1].strokes {
    expect (stroke.peak - seats[2].strokes[index].peak).abs() < 7.0
  }

  expect seats[1].average is some(loaded)
    and seats[2].average is some(unloaded)
    and (loaded.entry_offset - unloaded.entry_offset).abs() < 0.5
    and (loaded.exit_offset - unloaded.exit_offset).abs() < 0.5
}

test "a light load before the catch doesn't make a stroke late" {
  var crew = Crew(plain(), count: 10)
  crew.draw(1, 875, flat(30.0, 28))
  expect crew.seats()[1].timings == ten_rows(0)
}

test "a drag before the catch doesn't move a stroke, and backing gives none" {
  var crew = Crew(plain(), count: 10)
  crew.draw_in_each(1, -6, flat(-48.0, 6))
  crew.draw(2, 0, crew.readings(2).map(force => -force))
  seats = crew.seats()
  expect seats[1].timings == ten_rows(0)
  expect seats[2].strokes == []
}

test "a faint load or drag doesn't move a weak paddler's strokes, or lose them" {
  (peak, load) = each((80, 9), (80, -9), (55, 9))
  var crew = Crew(plain(F64(peak)))
  crew.load(load, 28)
  seat = crew.seats()[1]
  crew.expect_on_time(seat)
  expect_peaks(F32(peak), seat)
}

test "a knock in the air doesn't make a load the zero" {
  var crew = Crew(plain())
  crew.load(30, 26)
  crew.set(1, [954], 80.0)
  seat = crew.seats()[1]
  crew.expect_on_time(seat)
  expect_peaks(200.0, seat)
}

test "noise doesn't make a load or a drag the zero" {
  (load, length) = each((30, 26), (-48, 28))
  var crew = Crew(plain(), count: 300)
  crew.load(load, length)
  crew.expect_only_the_noise_shows(1)
}

// With the stroke, a longer one would leave under 0.4 s of air in 2.5 s, and so be a hold. One
// under 5 N would be in the zero's own band, and so be a drift.
test "a long, light load before the first stroke isn't the zero" {
  var crew = Crew(plain(), count: 5)
  (load, length) = (each(-20.0, -6.0, 5.0, 9.0, 20.0), each(50, 80, 120, 150))
  crew.draw(1, 500 - length, flat(load, length))
  crew.shift(1, each(0, 50))
  seat = crew.seats()[1]
  crew.expect_on_time(seat)
  expect_peaks(200.0, seat)
}

// From 40 N a load would be a plain stroke's entry. The blade is in the air for 0.2 s at least.
type Load = Int where -100 <= it < 40
type LoadLength = Int where 1 <= it <= 30

// Under 10 N is a sensor's noise.
type FirmLoad = Load where it.abs() >= 10

test "no load or drag is taken for the zero, even before every catch" (
  load: FirmLoad,
  length: LoadLength,
) {
  var crew = Crew(plain(), count: 10)
  crew.draw_in_each(1, 1 - length, flat(F64(load), length))
  crew.shift(1, each(0, -30, 120))
  seats = crew.seats()
  expect seats[1].strokes == seats[0].strokes
}

// A knock comes between two strokes, and stands clear of them.
type AirKnock { at: AirKnockTime, length: KnockLength, force: i16 }
type AirKnockTime = Int where 50 <= it <= 98

test "no load or drag changes a stroke, however faint it is and wherever the knocks come" (
  load: Load,
  length: LoadLength,
  zero: ExactZero,
  knocks: [AirKnock?; 10],
) {
  var crew = Crew(plain(), count: 10)
  crew.load(load, length)
  for beat, knock in knocks {
    if knock is some(it) {
      crew.draw(1, crew.starts[beat] + it.at, flat(F64(it.force), it.length))
    }
  }

  crew.shift(1, zero)
  seats = crew.seats()
  expect seats[1].strokes == seats[0].strokes
}

// README.md gives a faint load in noise as a limit, and noise would take one of over 30 N to the
// edge.
type ClearLoad = Load where it <= 30 and it.abs() >= 15

// In noise, a zero of about 5 N counts as 0 at some times and not at others.
type ClearZero = ExactZero where it == 0 or it.abs() >= 10

test "no load or drag that's clear of the noise is taken for the zero" (
  load: ClearLoad,
  length: LoadLength,
  zero: ClearZero,
  seed: u32,
) {
  var crew = Crew(plain(), count: 20)
  crew.load(load, length)
  for seat in [1, 2] { crew.shift(seat, zero) }
  crew.expect_only_the_noise_shows(seed)
}
