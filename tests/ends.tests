// A recording starts or stops in the middle of the paddling.

import /paddle { analyze }

import ./support/checks { offsets }
import ./support/crew { Crew, usual }
import ./support/drawn_crews { Effort, hides_the_zero, rough_lead }
import ./support/inputs { Zero }
import ./support/shapes { arch, flat }

test "a stroke that the recording cuts off isn't marked as missed" {
  var crew = Crew.idle(555)
  crew.draw_at(0, [5, 105, 205, 305, 405, 505], flat())
  crew.draw(1, 1, flat(length: 37))
  crew.draw(4, 0, flat(length: 38))
  for seat in [1, 4] { crew.draw_at(seat, [102, 202, 302, 402, 502], flat()) }
  crew.draw_at(2, [15, 115, 215, 315, 415], flat())
  crew.draw(2, 515, flat(length: 40))
  seats = crew.seats()
  expect offsets(seats[1]) == "cut -3 -3 -3 -3 -3"
  expect offsets(seats[2]) == "10 10 10 10 10 cut"
  expect offsets(seats[3]) == "cut missed missed missed missed cut"
  expect offsets(seats[4]) == "cut cut cut -3 -3 -3"
}

test "a miss near an end is still a miss, if the recording shows all of its time" {
  var crew = Crew.idle(324)
  crew.draw_at(0, [55, 155, 255], flat())
  crew.draw(1, 306, flat(length: 18))
  crew.draw(2, 305, flat(length: 19))

  // These two pulls keep rising, since a steady one would pass for the zero.
  rising = List.filled_by(220, i => F64(100 + 2 * i))
  crew.draw(3, 104, rising)
  crew.draw(4, 1, rising)

  seats = crew.seats()
  expect offsets(seats[1]) == "missed missed missed"
  expect offsets(seats[2]) == "missed missed cut"

  // A blade that's been in for longer than any stroke doesn't excuse the misses further in.
  expect offsets(seats[3]) == "missed cut cut"
  expect offsets(seats[4]) == "cut cut missed"
}

test "wherever the recording starts or stops, a crew that's in time misses nothing" {
  var crew = Crew.idle(1000)
  zero = each(0, 30)
  for seat, lag in [0, -48, -20, 3, 20, 48] {
    entries = [100, 200, 300, 400, 500, 600, 700, 800].map(entry => entry + lag)
    crew.draw_at(seat, entries, arch(200.0, 50))
    if seat > 0 {
      crew.draw_at(seat, entries.map(entry => entry + 10), flat(0.0, 4))
    }

    crew.disturb(seat, zero, seat)
  }

  cut = each(0..120)
  for forces in [crew.forces[6 * (40 + cut)..], crew.forces[..6 * (910 - cut)]] {
    for seat in analyze(forces, usual).seats {
      expect seat.timings.size >= 4 and not seat.timings.has(:missed)
    }
  }
}

test "a stroke isn't timed if the recording stops in its dip" {
  var crew = Crew.idle()
  for seat, delay in [0, 20] {
    crew.draw_at(seat, [100, 200, 300].map(entry => entry + delay), flat())
    crew.draw_at(seat, [130, 230, 330].map(entry => entry + delay), flat(0.0, 4))
  }

  seat = analyze(crew.forces[..6 * each(351..=354)], usual).seats[1]
  expect seat.average?.exit_offset == 20.0
  expect offsets(seat) == "20 20 cut"
}

test "a stroke isn't timed if the recording starts in its dip" {
  var crew = Crew.idle()
  crew.draw_at(0, [100, 200, 300], flat())
  crew.draw_at(1, [80, 180, 280], flat())
  crew.draw(1, 91, flat(0.0, 4))
  expect offsets(analyze(crew.forces[6 * each(91..=94)..], usual).seats[1]) == "cut -20 -20"
}

test "a soft catch at the start of the recording isn't taken for a raised zero" {
  var crew = Crew.idle()
  crew.draw_at(0, [5, 105, 205, 305, 405], arch(200.0, 50))
  crew.draw_at(1, [5, 105, 205, 305, 405], arch(200.0, 50))
  crew.draw_at(1, [0, 100, 200, 300, 400], flat(30.0, 8))
  expect offsets(crew.seats()[1]) == "cut cut cut 0 0"
}

test "a stroke that's too soon for its zero to be read isn't marked as missed" {
  var crew = Crew.idle()
  crew.draw(1, 0, flat(F64(each(5, 9, 30, -5, -200)), 1500))
  crew.draw_at(1, [20, 120, 220, 320, 420], flat(200.0))
  crew.draw_at(0, [65, 165, 265, 365, 465], flat())
  expect offsets(crew.seats()[1]) == "cut cut cut -45 -45"
}

test "a zero that a stroke's top hides at the start is followed like a jump" {
  steady = Effort { extra_force: 0, dip: 0, knock: none, recovery: :steady }
  forces = rough_lead(
    [steady, Effort { ..steady, extra_force: 44, recovery: :rest }, steady],
    -191,
    1,
  ).forces
  expect hides_the_zero(forces[6 * 650..], 0, -191)
  whole = analyze(forces, usual).seats[0].strokes
  kept = analyze(forces[6 * 650..], usual).seats[0].strokes
  expect kept.size == 2
  expect (650 + kept[1].entry, 650 + kept[1].exit) == (whole[5].entry, whole[5].exit)
}

test "trimming a recording may drop a stroke at an end, but doesn't change one" (
  efforts: [Effort; 2],
  zero: Zero,
  seed: u32,
) {
  forces = rough_lead(efforts, zero, seed).forces
  whole = analyze(forces, usual).seats[0].strokes

  // If noise takes a zero to both sides of 5 N, it may or may not count, which is worth a sample.
  // That sample can join a knock to the stroke.
  longest_knock = max(efforts[0].knock?.length else 0, efforts[1].knock?.length else 0)
  slack = if 2 <= zero.abs() < 8 { 1 + longest_knock } else { 0 }
  for cut in 300..400 {
    for (from, to) in [(cut, 1200), (cut + 300, 1200), (0, cut + 300)] {
      if slack == 0 and hides_the_zero(forces[6 * from..], 0, zero) { continue }
      kept = analyze(forces[6 * from..6 * to], usual).seats[0].strokes
      run_up = if zero.abs() < 2 and forces[6 * from].abs() < 5.0 { 30 } else { 300 + slack }
      expect kept.size
        >= whole.count(stroke => from + run_up < stroke.entry and stroke.exit + 30 < to)
      for stroke in kept {
        expect whole.any(original => {
          (from + stroke.entry - original.entry).abs() <= slack
            and (from + stroke.exit - original.exit).abs() <= slack
        })
      }
    }
  }
}

// The test above once drew this input, and fails on it. NOTES.md has the open question.
test "in noise, trimming can move the zero a little, and so an edge by a sample" {
  resting = Effort { extra_force: 0, dip: 0, knock: none, recovery: :rest }
  forces = rough_lead([resting, Effort { ..resting, recovery: :side_change }], 8, 1567132377).forces
  whole = analyze(forces, usual).seats[0].strokes[4]
  kept = analyze(forces[6 * 674..6 * 1200], usual).seats[0].strokes[0]
  expect (whole.entry, whole.exit) == (1034, 1076)
  expect (674 + kept.entry, 674 + kept.exit) == (1033, 1076)
  expect (kept.peak - whole.peak).abs() < 1.0
}
