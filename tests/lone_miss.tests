// Twelve strokes, of which the second seat sits out some.

import /paddle { Report }
import /src/fixtures { change_at, left_at, right_at }
import /src/marks { Mark }

import ./support/checks { overall, rows, shown }
import ./support/crew { Crew }
import ./support/shapes { plain }

type Drill {
  // The strokes that the second seat lacks.
  lacks: List<Int>,
  // Its strokes that aren't 3 samples late, each with its lag.
  lags: List<(Int, Int)> = [],
  // The starts of any strokes that it takes besides.
  strays: List<Int> = [],
  lead_lacks: List<Int> = [],
  // How many samples later everyone's strokes 6 to 11 start.
  pause: Int = 0,
  marks: List<Mark> = [],
}

fn Drill.report(self) -> Report {
  var crew = Crew.idle(2500)
  for beat in 0..12 {
    start = 500 + 100 * beat + if beat >= 6 { @pause } else { 0 }
    lag = Map.of_pairs(@lags).get(beat) else 3
    if not @lead_lacks.has(beat) { crew.draw(0, start, plain()) }
    if not @lacks.has(beat) { crew.draw(1, start + lag, plain()) }
    for seat in 2..6 { crew.draw(seat, start, plain()) }
  }

  crew.draw_at(1, @strays, plain())
  crew.report(@marks)
}

// Shows the second seat's rows and its average.
fn Drill.rows(self) -> Text {
  seat = @report().seats[1]
  "{rows(seat)} {shown(seat.average)}"
}

test "the strokes beside a lone miss are counted" {
  expect Drill { lacks: [5], lags: [(4, 14), (6, 14)] }.rows() == "cccccmcccccc 5 (11)"
}

test "a seat that skips every third stroke has all the others counted" {
  expect Drill { lacks: [1, 4, 7, 10] }.rows() == "cmccmccmccmc 3 (8)"
}

test "a stroke between two lone misses is counted" {
  expect Drill { lacks: [4, 6] }.rows() == "ccccmcmccccc 3 (10)"
}

test "two misses in a row cost their neighbors, even one that's beside a lone miss" {
  expect Drill { lacks: [3, 5, 6] }.rows() == "cccmbmmbcccc 3 (7)"
}

test "the strokes beside a lone miss are averaged in their piece and on their side" {
  drill = Drill { lacks: [2, 7], lags: [(8, 11)], pause: 500, marks: [left_at(0), right_at(1500)] }

  expect drill.rows() == "ccmccbbmcccc 4 (8)"

  report = drill.report()
  expect report.pauses.map(pause => (pause.kind, pause.after_stroke)) == [(:rest, 5)]
  expect overall(report.seats[1]) == "4 (8), 5 (4), 3 (4)"
  expect report.pieces.map(piece => piece.seats[1].missed) == [1, 1]
  expect report.pieces.map(piece => shown(piece.seats[1].average)) == ["3 (4)", "5 (4)"]
}

test "a lone miss in the seat's own rest costs its neighbors" {
  expect Drill { lacks: [6], pause: 500 }.rows() == "cccccbmbcccc 3 (9)"
}

test "a stroke between a lone miss and the lead's miss isn't counted" {
  drill = Drill { lacks: [3], lead_lacks: [5] }
  expect drill.rows() == "cccmbbccccc 3 (8)"
  expect drill.report().pauses.map(pause => (pause.kind, pause.after_stroke)) == [(:lead_missed, 4)]
}

test "a miss in the first or last row costs nothing" {
  expect Drill { lacks: [0, 11] }.rows() == "mccccccccccm 3 (10)"
}

test "a side change stays out of the averages beside a lone miss, whether it's found or marked" {
  change = each(
    Drill { lacks: [], pause: 50 },
    Drill { lacks: [], pause: 60 },
    Drill { lacks: [], marks: [change_at(1050)] },
  )
  expect Drill { ..change, lacks: [4] }.rows() == "ccccmbbccccc 3 (9)"
  expect Drill { ..change, lacks: [5] }.rows() == "ccccbmbccccc 3 (9)"
  expect Drill { ..change, lacks: [6] }.rows() == "cccccbmbcccc 3 (9)"
  expect Drill { ..change, lacks: [7] }.rows() == "cccccbbmcccc 3 (9)"
}

test "a paddler who loses a stroke at a change and comes back late isn't late on average" {
  expect Drill { lacks: [6], lags: [(7, 23)], pause: 50 }.rows() == "cccccbmbcccc 3 (9)"
}

test "a lone miss beside the lead's miss doesn't cost its other neighbor" {
  expect Drill { lacks: [4, 5], lead_lacks: [5] }.rows() == "ccccmbccccc 3 (9)"
}

test "a miss isn't lone if the seat took a stray stroke between the paired ones" {
  expect Drill { lacks: [5], lags: [(4, -28)], strays: [940] }.rows() == "cccccmbccccc -0.1 (10)"
  expect Drill { lacks: [5], lags: [(6, 28)], strays: [1060] }.rows() == "ccccbmcccccc 5.5 (10)"
}

test "a stroke between a lone miss and a long gap of the seat's own isn't counted" {
  expect Drill { lacks: [5], lags: [(4, 40)] }.rows() == "cccbbmcccccc 3 (9)"
  expect Drill { lacks: [5], lags: [(6, -30)] }.rows() == "cccccmbbcccc 3 (9)"
}
