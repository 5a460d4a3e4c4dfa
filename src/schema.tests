test "a name that's described twice is noticed" {
  expect has_distinct_names<Int>([("pin", 1), ("name", 2)])
  expect not has_distinct_names<Int>([("pin", 1), ("name", 2), ("pin", 3)])
}
