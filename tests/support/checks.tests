// Shows and checks the parts of a report.

import /src/averaging { Average }
import /src/seat_report { SeatReport }
import /src/timing { Pair, Timing }

table letter(timing: Timing) -> Str {
  :counted(_)      => "c"
  :beside_pause(_) => "b"
  :missed          => "m"
  :cut_off         => "x"
}

// Shows a letter for each of a seat's rows.
pub fn rows(seat: SeatReport) -> Text { seat.timings.map(timing => letter(timing)).join("") }

// Shows an average's entry offset, and how many strokes it has.
pub fn shown(average: Average?) -> Text {
  if average is some(it) { "{it.entry_offset} ({it.stroke_count})" } else { "none" }
}

// Shows a seat's averages: of all its counted strokes, on its left and on its right.
pub fn overall(seat: SeatReport) -> Text {
  "{shown(seat.average)}, {shown(seat.left)}, {shown(seat.right)}"
}

pub fn expect_counted_within(samples: Int, seat: SeatReport, first: Int = 0) {
  for timing in seat.timings[first..] {
    expect timing is :counted(pair)
      and max(pair.entry_offset.abs(), pair.exit_offset.abs()) <= samples
  }
}

pub fn expect_peaks(peak: F32, seat: SeatReport) {
  for stroke in seat.strokes { expect stroke.peak == peak }
}

pub fn is_mean<T>(actual: F64, items: [T], value: fn(T) -> F64) -> Bool {
  (actual - items.sum(value) / F64(items.size)).abs() < 1e-9
}

// Shows each entry offset, in brackets if it isn't counted.
pub fn offsets(seat: SeatReport) -> Text {
  cells: List<Text> = seat.timings.map(timing => match timing {
    :counted(pair) => "{pair.entry_offset}"
    :beside_pause(pair) => "({pair.entry_offset})"
    :missed => "missed"
    :cut_off => "cut"
  })

  cells.join(" ")
}

// Returns the rows of a seat that takes all ten plain strokes with this lag.
pub fn ten_rows(lag: Int) -> List<Timing> {
  List.filled_by(10, stroke => Timing.counted(Pair { stroke, entry_offset: lag, exit_offset: lag }))
}

pub fn is_within_a_sample(timing: Timing) -> Bool {
  pair = timing.pair() else return true
  pair.entry_offset.abs() <= 1 and pair.exit_offset.abs() <= 1
}
