test "a timeline is in order, and has one period for each gap" {
  expect timeline(List<Int>()) == []
  expect timeline([3, 1, 2]) == [1, 2, 3]
  expect timeline([9, 1, 3]) == [1, 2, 3, 4, 9]
  expect timeline([Int.max_value(), Int.min_value()])
    == [Int.min_value(), Int.min_value() + 1, Int.max_value()]
}
