test fewest_to_turn {
  [3, 9, 0, 5], 9  => [1]
  [3, 9, 0, 5], 10 => [1, 3]
  [3, 9, 0, 5], 17 => [1, 3, 0]
  [3, 9, 0, 5], 18 => none
  [4, 5, 4, 4], 10 => [1, 0, 2]
}

test "swings are ranked exactly, even where floats would be equal" {
  expect fewest_to_turn([1 << 60, (1 << 60) + 1], 1) == [1]
}
