import ./fixtures { change_at, left_at, right_at }

test "marks may be at either end of the recording, and may share a sample" {
  check_marks([], 0)
  check_marks([left_at(0), change_at(5), right_at(5), left_at(9)], 10)
}

test "a mark outside the recording is refused" {
  outside = each(Int.min_value(), -1, 10, Int.max_value())
  expect check_marks([left_at(0), left_at(outside)], 10) fails :outside_recording(1)
  expect check_marks([change_at(0)], 0) fails :outside_recording(0)
}

test "the first bad mark is the one that's named" {
  expect check_marks([left_at(5), left_at(4), left_at(10)], 10) fails :out_of_order(1)
  expect check_marks([left_at(5), left_at(10), left_at(4)], 10) fails :outside_recording(1)
}
