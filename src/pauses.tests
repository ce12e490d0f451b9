import ./fixtures { entering_at, with_gaps }

fn kinds(lead: Rhythm, followers: [Rhythm]) -> List<PauseKind> {
  find_pauses(lead, followers).map(pause => pause.kind)
}

test "a pause that the crew shares is a side change" {
  lead = entering_at([100, 200, 360, 460])
  followers = List.filled(5, entering_at([104, 210, 345, 463]))
  expect find_pauses(lead, followers)
    == [Pause { kind: :side_change, after_stroke: 1, from: 200, to: 360 }]
}

test "a pause of over three seconds is a rest" {
  lead = with_gaps([100, 300, 100, 301, 100])
  expect kinds(lead, [lead]) == [:side_change, :rest]
}

test "the lead missed a stroke if most of those who were paddling went on" {
  paused = entering_at([100, 200, 400, 500])
  steady = entering_at([100, 200, 300, 400, 500])
  empty = entering_at([])
  expect kinds(paused, [steady, steady, steady, paused, paused]) == [:lead_missed]
  expect kinds(paused, [steady, steady, paused, paused, empty]) == [:side_change]
  expect kinds(paused, [steady, empty, empty, empty, empty]) == [:lead_missed]
}

test "a seat paddled on unless it rested for over half of the lead's pause" {
  lead = entering_at([100, 200, 1000, 1100])
  expect kinds(lead, [entering_at([100, 200, 400, 600, 1000])]) == [:lead_missed]
  expect kinds(lead, [entering_at([100, 200, 400, 599, 1000])]) == [:rest]
  expect kinds(lead, [entering_at([100, 200, 400, 600, 5000])]) == [:lead_missed]
  expect kinds(lead, [entering_at([100, 200, 400, 599])]) == [:rest]
}

type Beats = Int where 15 <= it <= 300

// Returns a rhythm that leaves out these beats of a steady pace.
fn sitting_out(beat_count: Int, lag: i8, is_out: fn(Int) -> Bool) -> Rhythm {
  taken = List.filled_by(beat_count, beat => beat).filter(beat => not is_out(beat))
  entering_at(taken.map(beat => 100 + 100 * beat + Int(lag) / 4))
}

// A paddler may stop a little late, start a little early, and take a stray stroke in between.
type Straggler { lag: i8, stops_late: Straggle, starts_early: Straggle, stray: u16 }
type Straggle = Int where 0 <= it <= 2

test "a long stop by the whole crew is a rest, however ragged it is" (
  beats: Beats,
  crew: [Straggler; 5],
) {
  lead = sitting_out(beats + 10, 0, beat => 5 <= beat < 5 + beats)
  followers = crew.map(seat => {
    stray = 5 + Int(seat.stray) % beats
    (first, end) = (5 + seat.stops_late, 5 + beats - seat.starts_early)
    sitting_out(beats + 10, seat.lag, beat => first <= beat < end and beat != stray)
  })

  expect kinds(lead, followers) == [:rest]
}

test "a long stop by the lead alone is its own miss, even if the crew has a break in it" (
  beats: Beats,
  lag: i8,
  break_at: u16,
) {
  first = 5 + Int(break_at) % beats
  lead = sitting_out(beats + 10, 0, beat => 5 <= beat < 5 + beats)
  follower = sitting_out(beats + 10, lag, beat => first <= beat < first + beats / 3)
  expect kinds(lead, List.filled(5, follower)) == [:lead_missed]
}

test "a steady or absent lead has no pauses" {
  expect kinds(with_gaps([100, 110, 90]), []) == []
  expect kinds(entering_at([]), []) == []
}
