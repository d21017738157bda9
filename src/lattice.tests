fn stride_through(points: [Int]) -> Text {
  "{Lattice.through(points.map(point => Integer.from_int(point))).stride}"
}

test "the stride is that of the gaps, wherever the points start" {
  expect stride_through([7, 1007, -2993, 5007]) == "1000"
  expect stride_through([7, 8, 10]) == "1"
  expect stride_through([7]) == "1"
}

test "a last point is left off the lattice, unless the stride that has it is nearly as long" {
  expect stride_through([0, 1024, 2048, 3072, 4096, 1]) == "1024"
  expect stride_through([0, 1024, 2048, 3072, 4096, 512]) == "512"
}
