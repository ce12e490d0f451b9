import ./src/timing { Pair }
import ./src/tuning { default_settings }

const usual = default_settings(100)

// A recording that a test draws strokes on.
type Outing { forces: List<F32> = List.filled(6 * 1500, F32(0)) }

fn Outing.pull(edit self, seat: Int, entries: [Int], force: F32 = 100.0, length: Int = 41) {
  for entry in entries {
    for sample in entry..entry + length { @forces[6 * sample + seat] = force }
  }
}

// Shows each entry offset, in brackets if it isn't counted.
fn offsets(seat: SeatReport) -> Text {
  cells: List<Text> = seat.timings.map(timing => match timing {
    :counted(pair) => "{pair.entry_offset}"
    :beside_pause(pair) => "({pair.entry_offset})"
    :missed => "missed"
  })

  cells.join(" ")
}

test "the table shows who is early, who is late and who isn't paddling" {
  var outing = Outing {}
  outing.pull(0, [100, 200, 300])
  outing.pull(1, [96, 198, 297])
  outing.pull(5, [105, 206, 307], length: 31)
  seats = analyze(outing.forces, usual).seats
  expect offsets(seats[0]) == "0 0 0"
  expect offsets(seats[1]) == "-4 -2 -3"
  expect offsets(seats[2]) == "missed missed missed"
  expect seats[5].timings[2] == :counted(Pair { stroke: 2, entry_offset: 7, exit_offset: -3 })
}

test "strokes beside the lead's pause or the seat's own aren't counted" {
  var outing = Outing {}
  outing.pull(0, [100, 200, 300, 460, 560, 660, 760, 860, 960])
  outing.pull(1, [101, 201, 320, 440, 561, 661, 861, 961])
  seats = analyze(outing.forces, usual).seats
  expect offsets(seats[1]) == "1 1 (20) (-20) 1 (1) missed (1) 1"
}

// A stroke of any shape, and the time in the air that follows it.
type Pull { forces: [u8; 20], recovery: u8 }
type Delay = Int where 0 <= it <= 25

test "a delayed copy of the lead lags by exactly its delay" (pulls: [Pull; 5], delays: [Delay; 5]) {
  var outing = Outing { forces: List.filled(6 * 1600, F32(0)) }, entry = 1
  for pull in pulls {
    for i, force in pull.forces { outing.forces[6 * (entry + i)] = 70.0 + F32(force) }
    entry += 50 + Int(pull.recovery)
  }

  for i, delay in delays {
    for sample in delay..1600 {
      outing.forces[6 * sample + i + 1] = outing.forces[6 * (sample - delay)]
    }
  }

  seats = analyze(outing.forces, usual).seats
  for i, delay in delays {
    expect seats[i + 1].timings.size == 5
    for stroke, timing in seats[i + 1].timings {
      expect timing.pair() == Pair { stroke, entry_offset: delay, exit_offset: delay }
    }
  }
}

test "an empty recording has empty tables" {
  expect analyze([], usual).seats.all(seat => seat.strokes.is_empty() and seat.timings.is_empty())
}
