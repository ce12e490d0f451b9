// A sensor feels the paddle swing forward in the air, as a force backward.

import ./crew { Crew, arch }

// Fills the time from each stroke's end to the next one's start, or as long after the last.
fn Crew.swing(edit self, seat: Int, depth: F64, stroke_length: Int = 60) {
  starts = copy @starts
  for beat, start in starts {
    period = if beat + 1 < starts.size {
      starts[beat + 1] - start
    } else {
      start - starts[beat - 1]
    }

    @draw(seat, start + stroke_length, arch(-depth, period - stroke_length))
  }
}

test "a swing doesn't lose or move a stroke, whoever has it" {
  (peak, depth) = each((80.0, 30.0), (200.0, 40.0), (60.0, 20.0))
  var crew = Crew(arch(peak))
  crew.swing(each(0, 1), depth)
  for seat in crew.seats() { crew.expect_on_time(seat) }
}
