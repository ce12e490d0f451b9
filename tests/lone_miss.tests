// Twelve strokes, of which the second seat sits out some.

import /paddle { Report, analyze_marked }
import /src/fixtures { change_at, draw_stroke, left_at, overall, right_at, shown }
import /src/marks { Mark }
import /src/timing { Timing }
import /src/tuning { default_settings }

type Outing {
  // The strokes that the second seat lacks.
  lacks: List<Int>,
  // Its strokes that aren't 3 samples late, each with its lag.
  lags: List<(Int, Int)> = [],
  // The starts of any strokes that it takes besides.
  strays: List<Int> = [],
  lead_lacks: List<Int> = [],
  // How many samples later everyone's strokes 6 to 11 start.
  pause: Int = 0,
  marks: List<Mark> = [],
}

fn Outing.report(self) -> Report {
  var forces = List.filled(6 * 2500, F32(0))
  for beat in 0..12 {
    start = 500 + 100 * beat + if beat >= 6 { @pause } else { 0 }
    lag = Map.of_pairs(@lags).get(beat) else 3
    if not @lead_lacks.has(beat) { draw_stroke(edit forces, 0, start) }
    if not @lacks.has(beat) { draw_stroke(edit forces, 1, start + lag) }
    for seat in 2..6 { draw_stroke(edit forces, seat, start) }
  }

  for start in @strays { draw_stroke(edit forces, 1, start) }
  analyze_marked(forces, @marks, default_settings(100))
}

table letter(timing: Timing) -> Str {
  :counted(_)      => "c"
  :beside_pause(_) => "b"
  :missed          => "m"
  :cut_off         => "x"
}

// Shows the second seat's rows and its average.
fn Outing.rows(self) -> Text {
  seat = @report().seats[1]
  letters = seat.timings.map(timing => letter(timing)).join("")
  "{letters} {shown(seat.average)}"
}

test "the strokes beside a lone miss are counted" {
  expect Outing { lacks: [5], lags: [(4, 14), (6, 14)] }.rows() == "cccccmcccccc 5 (11)"
}

test "a seat that skips every third stroke has all the others counted" {
  expect Outing { lacks: [1, 4, 7, 10] }.rows() == "cmccmccmccmc 3 (8)"
}

test "a stroke between two lone misses is counted" {
  expect Outing { lacks: [4, 6] }.rows() == "ccccmcmccccc 3 (10)"
}

test "two misses in a row cost their neighbors, even one that's beside a lone miss" {
  expect Outing { lacks: [3, 5, 6] }.rows() == "cccmbmmbcccc 3 (7)"
}

test "the strokes beside a lone miss are averaged in their piece and on their side" {
  outing = Outing {
    lacks: [2, 7],
    lags: [(8, 11)],
    pause: 500,
    marks: [left_at(0), right_at(1500)],
  }

  expect outing.rows() == "ccmccbbmcccc 4 (8)"

  report = outing.report()
  expect report.pauses.map(pause => (pause.kind, pause.after_stroke)) == [(:rest, 5)]
  expect overall(report.seats[1]) == "4 (8), 5 (4), 3 (4)"
  expect report.pieces.map(piece => piece.seats[1].missed) == [1, 1]
  expect report.pieces.map(piece => shown(piece.seats[1].average)) == ["3 (4)", "5 (4)"]
}

test "a lone miss in the seat's own rest costs its neighbors" {
  expect Outing { lacks: [6], pause: 500 }.rows() == "cccccbmbcccc 3 (9)"
}

test "a stroke between a lone miss and the lead's miss isn't counted" {
  outing = Outing { lacks: [3], lead_lacks: [5] }
  expect outing.rows() == "cccmbbccccc 3 (8)"
  expect outing.report().pauses.map(pause => (pause.kind, pause.after_stroke))
    == [(:lead_missed, 4)]
}

test "a miss in the first or last row costs nothing" {
  expect Outing { lacks: [0, 11] }.rows() == "mccccccccccm 3 (10)"
}

test "a side change stays out of the averages beside a lone miss, whether it's found or marked" {
  crew = each(
    Outing { lacks: [], pause: 50 },
    Outing { lacks: [], pause: 60 },
    Outing { lacks: [], marks: [change_at(1050)] },
  )
  expect Outing { ..crew, lacks: [4] }.rows() == "ccccmbbccccc 3 (9)"
  expect Outing { ..crew, lacks: [5] }.rows() == "ccccbmbccccc 3 (9)"
  expect Outing { ..crew, lacks: [6] }.rows() == "cccccbmbcccc 3 (9)"
  expect Outing { ..crew, lacks: [7] }.rows() == "cccccbbmcccc 3 (9)"
}

test "a paddler who loses a stroke at a change and comes back late isn't late on average" {
  expect Outing { lacks: [6], lags: [(7, 23)], pause: 50 }.rows() == "cccccbmbcccc 3 (9)"
}

test "a lone miss beside the lead's miss doesn't cost its other neighbor" {
  expect Outing { lacks: [4, 5], lead_lacks: [5] }.rows() == "ccccmbccccc 3 (9)"
}

test "a miss isn't lone if the seat took a stray stroke between the paired ones" {
  expect Outing { lacks: [5], lags: [(4, -28)], strays: [940] }.rows() == "cccccmbccccc -0.1 (10)"
  expect Outing { lacks: [5], lags: [(6, 28)], strays: [1060] }.rows() == "ccccbmcccccc 5.5 (10)"
}

test "a stroke between a lone miss and a long gap of the seat's own isn't counted" {
  expect Outing { lacks: [5], lags: [(4, 40)] }.rows() == "cccbbmcccccc 3 (9)"
  expect Outing { lacks: [5], lags: [(6, -30)] }.rows() == "cccccmbbcccc 3 (9)"
}
