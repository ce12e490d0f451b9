import ./fixtures { entering_at }

// Returns the entry that's paired with each of the lead's.
fn paired(lead_entries: [Int], entries: [Int]) -> List<Int?> {
  lead = entering_at(lead_entries)
  seat = entering_at(entries)
  List.filled_by(lead_entries.size, beat => partner(lead, beat, seat).map(index => entries[index]))
}

test "a missed stroke doesn't shift the pairs that follow it" {
  expect paired([100, 200, 300, 400], [97, 304, 400]) == [97, none, 304, 400]
}

test "half a period is the limit, in both directions" {
  expect paired([100, 200], [50, 250]) == [50, 250]
  expect paired([100, 200], [49, 251]) == [none, none]
}

test "a pause doesn't widen the limit" {
  expect paired([100, 200, 600, 700], [251, 549]) == [none, none, none, none]
}

test "a stroke that's midway between two beats is late for the first" {
  expect paired([100, 200], [150]) == [150, none]
  expect paired([100, 200], [151]) == [none, 151]
}

test "two hurried lead strokes don't share a partner" {
  expect paired([100, 200, 230, 330], [220]) == [none, none, 220, none]
  expect paired([0, 100, 200, 230, 330, 430], [220]) == [none, none, none, 220, none, none]
}

test "the nearest of several strokes is paired, or the later of two" {
  expect paired([100, 200], [70, 95, 110, 190, 210, 220]) == [95, 210]
}

test "with no period, only a stroke at the very same sample is paired" {
  expect paired([100], [100]) == [100]
  expect paired([100], [101]) == [none]
}

expect paired([100, 200], []) == [none, none]
