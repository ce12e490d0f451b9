test "a held force is the least of a sample and those that follow it" {
  forces: List<F32> = [3.0, 9.0, 8.0, 5.0, 7.0, 1.0]
  expect held_forces(forces, 0) == forces
  expect held_forces(forces, 2) == [3.0, 5.0, 5.0, 1.0]
  expect held_forces(forces, 5) == [1.0]
  expect held_forces(forces, each(6, 1 << 56)) == []
}
