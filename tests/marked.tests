// An outing of two pieces with a side change in each, under different marks.

import /paddle { Report, analyze, analyze_marked }
import /src/fixtures { change_at, left_at, right_at }
import /src/marks { BadMark, Mark }
import /src/recording { BadRecording }
import /src/tuning { default_settings }

const usual = default_settings(100)

// Draws a stroke that enters 4 samples after its start, and exits after 46.
fn draw_stroke(edit forces: List<F32>, seat: Int, start: Int) {
  for t in 0..=50 {
    forces[6 * (start + t) + seat] = F32(min(200, 10 * min(t, 50 - t)))
  }
}

// The lead takes four runs of six strokes, apart from any that it skips.
fn four_runs(lead_skips: [Int] = []) -> List<F32> {
  var forces = List.filled(6 * 4000, F32(0))
  for beat in 0..24 {
    (run_start, moved) = [(500, -4), (1150, 5), (2500, -13), (3150, 14)][beat / 6]
    for seat, lag in [0, moved, moved, 7, 0, 0] {
      if seat == 0 and lead_skips.has(beat) or seat == 5 and beat == 14 { continue }
      draw_stroke(edit forces, seat, run_start + 100 * (beat % 6) + lag)
    }
  }

  forces
}

fn marked(marks: [Mark]) -> Report { analyze_marked(four_runs(), marks, usual) }

test "a call without marks means that there are none" {
  expect analyze(four_runs(), usual) == marked([])
}

test "a mark that's outside the recording or out of order is refused, with its index" {
  expect marked([left_at(4000)]) fails BadMark.outside_recording(0)
  expect marked([left_at(900), change_at(800)]) fails BadMark.out_of_order(1)
  expect marked([right_at(900), left_at(900)]) == marked([left_at(900)])
}

test "a bad recording is refused before its marks" {
  expect analyze_marked([0.0], [left_at(1)], usual) fails BadRecording.partial_sample(1)
}
