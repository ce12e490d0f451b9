import ./fixtures { change_at, left_at, letters, right_at }

// Returns the sides of five strokes, which last from 100 to 140, 200 to 240 and so on.
fn sides_of(marks: [Mark], gaps: [(Int, PauseKind)] = []) -> Text {
  lead = [100, 200, 300, 400, 500].map(entry => Stroke { entry, exit: entry + 40, peak: 100.0 })
  pauses = gaps.map(((beat, kind)) => {
    Pause { kind, after_stroke: beat, from: lead[beat].exit, to: lead[beat + 1].entry }
  })

  letters(lead_sides(marks, lead, pauses))
}

test "a side carries both ways, and swaps at each side change" {
  expect sides_of([left_at(300)]) == "LLLLL"
  expect sides_of([left_at(300)], [(0, :side_change), (2, :side_change), (3, :side_change)])
    == "RLLRL"
}

test "a side stops at a rest, and at the lead's miss" {
  kind = each(PauseKind.rest, PauseKind.lead_missed)
  expect sides_of([right_at(300)], [(0, kind), (3, kind)]) == "?RRR?"
}

test "a mark is for the first stroke that exits at or after it" {
  expect sides_of([left_at(240)], [(1, :rest)]) == "LL???"
  expect sides_of([left_at(241)], [(1, :rest)]) == "??LLL"
  expect sides_of([left_at(541)]) == "?????"
}

test "of several sides for one stroke, the last stands" {
  expect sides_of([left_at(141), right_at(200), change_at(240)]) == "RRRRR"
}

test "a side stops before another marked stroke, and is unknown between two that disagree" {
  expect sides_of([left_at(200), right_at(400)]) == "LL?RR"
  expect sides_of([left_at(200), right_at(300)]) == "LLRRR"
  expect sides_of([left_at(200), right_at(400)], [(1, :side_change)]) == "LLRRR"
}

test "a lead with no strokes has no sides" { expect lead_sides([left_at(0)], [], []) == [] }
