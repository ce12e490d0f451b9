import ./fixtures { entering_at, with_gaps }

fn kinds(lead: Rhythm, followers: [Rhythm]) -> List<PauseKind> {
  find_pauses(lead, followers).map(pause => pause.kind)
}

test "a pause that the crew shares is a side change" {
  lead = entering_at([100, 200, 360, 460])
  followers = List.filled(5, entering_at([104, 210, 345, 463]))
  expect find_pauses(lead, followers)
    == [Pause { kind: :side_change, after_stroke: 1, from: 200, to: 360 }]
}

test "a pause of over three seconds is a rest" {
  lead = with_gaps([100, 300, 100, 301, 100])
  expect kinds(lead, [lead]) == [:side_change, :rest]
}

test "the lead missed a stroke if most of those who were paddling went on" {
  paused = entering_at([100, 200, 400, 500])
  steady = entering_at([100, 200, 300, 400, 500])
  empty = entering_at([])
  expect kinds(paused, [steady, steady, steady, paused, paused]) == [:lead_missed]
  expect kinds(paused, [steady, steady, paused, paused, empty]) == [:side_change]
  expect kinds(paused, [steady, empty, empty, empty, empty]) == [:lead_missed]
}

test "a steady or absent lead has no pauses" {
  expect kinds(with_gaps([100, 110, 90]), []) == []
  expect kinds(entering_at([]), []) == []
}
