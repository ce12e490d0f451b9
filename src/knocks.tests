test "a held force is the least of a sample and those that follow it" {
  forces: List<F32> = [3.0, 9.0, 8.0, 5.0, 7.0, 1.0]
  signal = Signal { forces, dropouts: List.filled(6, false) }
  expect held_forces(signal, 0) == forces
  expect held_forces(signal, 2) == [3.0, 5.0, 5.0, 1.0]
  expect held_forces(signal, 5) == [1.0]
  expect held_forces(signal, each(6, 1 << 56)) == []
}

test "a force is held across a dropout, but not from one or up to one" {
  forces: List<F32> = [7.0, 9.0, 1.0, 8.0, 6.0, 7.0]
  signal = Signal { forces, dropouts: forces.map(force => force == 1.0) }
  expect held_forces(signal, 2) == [1.0, 8.0, 1.0, 6.0]
}
