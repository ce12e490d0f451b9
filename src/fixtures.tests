// Helpers that several modules' tests share.

import ./detection { Stroke }
import ./marks { Mark }
import ./rhythm { Rhythm }
import ./sides { Side }
import ./tuning { default_settings }

// Returns a rhythm of one-sample strokes.
pub fn entering_at(entries: [Int]) -> Rhythm {
  Rhythm(entries.map(entry => Stroke { entry, exit: entry, peak: 100.0 }), default_settings(100))
}

// Returns a rhythm that starts at sample 0, with these gaps between its entries.
pub fn with_gaps(gaps: [Int]) -> Rhythm {
  entering_at(List.filled_by(gaps.size + 1, i => gaps[..i].sum()))
}

pub fn left_at(sample: Int) -> Mark { Mark { sample, kind: :left } }

pub fn right_at(sample: Int) -> Mark { Mark { sample, kind: :right } }

pub fn change_at(sample: Int) -> Mark { Mark { sample, kind: :change } }

table letter(side: Side) -> Str {
  :left    => "L"
  :right   => "R"
  :unknown => "?"
}

pub fn letters(sides: [Side]) -> Text { sides.map(side => letter(side)).join("") }
