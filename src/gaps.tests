// Each gap is its size, and whether that's in strides of 1000.
fn multiple_of(gaps: [(Int, Bool)]) -> Text {
  multiple = CommonMultiple(
    gaps.map(((size, is_in_strides)) => Gap { size: Integer.from_int(size), is_in_strides }),
    Integer.from_int(1000),
  )
  "{multiple.size} {multiple.cofactors}, leaving out {multiple.left_out?.decimal() else "nothing"}"
}

test "the gaps that are in strides share one stride" {
  expect multiple_of([]) == "1 [], leaving out nothing"
  expect multiple_of([(2, false), (-3, false)]) == "-6 [-3, 2], leaving out nothing"
  expect multiple_of([(2, true), (3, false)]) == "6000 [3, 2000], leaving out nothing"
  expect multiple_of([(2, true), (3, true), (5, true)]) == "30000 [15, 10, 6], leaving out 1000000"
}
