test fewest_to_turn {
  [3, 9, 0, 5], 9  => [1]
  [3, 9, 0, 5], 10 => [1, 3]
  [3, 9, 0, 5], 17 => [1, 3, 0]
  [3, 9, 0, 5], 18 => none
  [4, 5, 4, 4], 10 => [1, 0, 2]
}

test "swings are ranked exactly, even where floats would be equal" {
  expect fewest_to_turn([1 << 60, (1 << 60) + 1], 1) == [1]
}

test "precincts are listed for as long as enough of the rest can turn the contest" {
  swings: List<Swing> = [3, 9, 0, 5, 3]
  none_listed = [false; 5]
  expect more_to_list(swings, 15, 2, none_listed) == []
  expect more_to_list(swings, 14, 2, none_listed) == [1]
  expect more_to_list(swings, 7, 2, none_listed) == [1, 3]
  expect more_to_list(swings, 6, 2, none_listed) == [1, 3, 0]
  expect more_to_list(swings, 1, Int.max_value(), none_listed) == [1, 3, 0, 4]
}

test "a precinct that's already listed can't turn the contest, and isn't listed again" {
  expect more_to_list([3, 9, 0, 5, 3], 6, 2, [true, true, false, false, false]) == [3]
  expect more_to_list([3, 9], 1, 2, [true, true]) == []
}
