test "by default, a large tower's search is kept to the smaller subsets" {
  expect [2, 20, 21, 30, 40, 100, 1000].map(n => default_max_sensors(n, 1, Accuracy { degree: 2 }))
    == [2, 20, 10, 6, 5, 3, 3]
  expect default_max_sensors(100, 1, Accuracy { degree: 98 }) == 100
  expect default_max_sensors(100, 1, Accuracy { degree: 50 }) == 51
  expect default_max_sensors(100, 1, Accuracy { degree: Int.max_value() }) == 100
}
