fn stride_through(nodes: [Int]) -> Text {
  "{Lattice.through(nodes.map(node => Integer.from_int(node))).stride}"
}

test "the stride is that of the gaps, wherever the nodes start" {
  expect stride_through([7, 1007, -2993, 5007]) == "1000"
  expect stride_through([7, 8, 10]) == "1"
  expect stride_through([7]) == "1"
}

test "a last node is left off the lattice, unless the stride that has it is nearly as long" {
  expect stride_through([0, 1024, 2048, 3072, 4096, 1]) == "1024"
  expect stride_through([0, 1024, 2048, 3072, 4096, 512]) == "512"
}
