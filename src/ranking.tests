test fewest_to_turn {
  [3, 9, 0, 5], 9  => [1]
  [3, 9, 0, 5], 10 => [1, 3]
  [3, 9, 0, 5], 17 => [1, 3, 0]
  [3, 9, 0, 5], 18 => none
  [4, 5, 4, 4], 10 => [1, 0, 2]
}

test "swings are ranked exactly, even where floats would be equal" {
  expect fewest_to_turn([1 << 60, (1 << 60) + 1], 1) == [1]
}

test "precincts are listed for as long as enough of the rest can turn the contest" {
  swings: List<Swing> = [3, 9, 0, 5, 3]
  (none_listed, none_sealed) = ([false; 5], [false; 5])
  expect more_to_list(swings, 15, 2, none_listed, none_sealed) == []
  expect more_to_list(swings, 14, 2, none_listed, none_sealed) == [1]
  expect more_to_list(swings, 7, 2, none_listed, none_sealed) == [1, 3]
  expect more_to_list(swings, 6, 2, none_listed, none_sealed) == [1, 3, 0]
  expect more_to_list(swings, 1, Int.max_value(), none_listed, none_sealed) == [1, 3, 0, 4]
}

test "a precinct that's already listed can't turn the contest, and isn't listed again" {
  expect more_to_list([3, 9, 0, 5, 3], 6, 2, [true, true, false, false, false], [false; 5]) == [3]
  expect more_to_list([3, 9], 1, 2, [true, true], [false; 2]) == []
}

test "a sealed precinct is passed over, but its swing still counts" {
  swings: List<Swing> = [3, 9, 0, 5, 3]
  is_sealed = [false, true, false, false, false]
  expect more_to_list(swings, 15, 2, [false; 5], is_sealed) == []
  expect more_to_list(swings, 14, 2, [false; 5], is_sealed) == [3]
  expect more_to_list(swings, 10, 2, [false; 5], is_sealed) == [3, 0, 4]
  expect more_to_list(swings, 9, 2, [false; 5], is_sealed) is none
}

test "no list will do just when few enough sealed precincts can turn the contest" {
  swings: List<Swing> = [3, 9, 0, 5, 3]
  is_sealed = [true, false, false, true, true]
  expect more_to_list(swings, 9, 2, [false; 5], is_sealed) == [1]
  expect more_to_list(swings, 9, each(3, Int.max_value()), [false; 5], is_sealed) is none
  expect more_to_list(swings, 15, 2, [false; 5], [true; 5]) == []
  expect more_to_list(swings, 14, 2, [false; 5], [true; 5]) is none
}
