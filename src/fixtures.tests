// Helpers that several modules' tests share.

import ./averaging { Average }
import ./detection { Stroke }
import ./marks { Mark }
import ./rhythm { Rhythm }
import ./seat_report { SeatReport }
import ./sides { Side }
import ./tuning { default_settings }

// Returns a rhythm of one-sample strokes.
pub fn entering_at(entries: [Int]) -> Rhythm {
  Rhythm(entries.map(entry => Stroke { entry, exit: entry, peak: 100.0 }), default_settings(100))
}

// Returns a rhythm that starts at sample 0, with these gaps between its entries.
pub fn with_gaps(gaps: [Int]) -> Rhythm {
  entering_at(List.filled_by(gaps.size + 1, i => gaps[..i].sum()))
}

pub fn left_at(sample: Int) -> Mark { Mark { sample, kind: :left } }

pub fn right_at(sample: Int) -> Mark { Mark { sample, kind: :right } }

pub fn change_at(sample: Int) -> Mark { Mark { sample, kind: :change } }

table letter(side: Side) -> Str {
  :left    => "L"
  :right   => "R"
  :unknown => "?"
}

pub fn letters(sides: [Side]) -> Text { sides.map(side => letter(side)).join("") }

// Draws a stroke that enters 4 samples after its start, and exits after 46.
pub fn draw_stroke(edit forces: List<F32>, seat: Int, start: Int) {
  for t in 0..=50 {
    forces[6 * (start + t) + seat] = F32(min(200, 10 * min(t, 50 - t)))
  }
}

// Shows an average's entry offset, and how many strokes it has.
pub fn shown(average: Average?) -> Text {
  if average is some(it) { "{it.entry_offset} ({it.stroke_count})" } else { "none" }
}

// Shows a seat's averages: of all its counted strokes, on its left and on its right.
pub fn overall(seat: SeatReport) -> Text {
  "{shown(seat.average)}, {shown(seat.left)}, {shown(seat.right)}"
}
