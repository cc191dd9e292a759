import ./helpers { infinity, range, sort }

test "an odd count has its middle value, and an even one the mean of two" {
  tree = sort([range("low", "all", "x", -infinity, 50)], [9, -1, 99, 7, 1, 4, 2, 30])
  expect tree[0].medians == [5.5, 5.5]
  expect tree[1].medians == [2, 4]
}

test "an empty population has no median" {
  expect sort([range("none", "all", "x", 5, 6)], [1, 2])[1].medians == [none, none]
}

test "the mean of two extreme values doesn't overflow" {
  most = F32.max_value()
  expect sort([], [most, most, most, -most])[0].medians == [F64(most), 0]
}
