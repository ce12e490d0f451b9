test "a channel reads every sixth force" {
  forces = List.filled_by(18, i => F32(i))
  channel = Channel { forces, seat: 4 }
  expect channel.sample_count() == 3
  expect channel.force(0) == 4.0 and channel.force(2) == 16.0
}

test "a recording has to end on a whole sample" {
  check([])
  check(List.filled(12, F32(0)))
  expect check(List.filled(14, F32(0))) fails :partial_sample(2)
}

test "a force that isn't finite is refused, with its place" {
  var forces = List.filled(18, F32(0))
  forces[15] = each(F32.nan(), F32.infinity(), -F32.infinity())
  expect check(forces) fails :not_finite(2, 3)
}
