import ./slips

fn expect_kept(pushed: [Text]) {
  var names = Names.new(), visited = List<Text>()
  for name in pushed { names.push(name) }
  names.each(name => visited.push(name))
  expect visited == pushed
  expect List.filled_by(names.size, position => names.at(position)) == pushed
  expect slips.may_repeat(names)
    == (Set.of(pushed.map(name => name.lower_ascii())).size < pushed.size)
}

test "names come back as they were pushed" (pushed: List<Text>) { expect_kept(pushed) }

test "so they do if they share a long start, part of a character, or nothing" {
  long = "x".repeat(300)
  expect_kept(["{long}a", "{long}b", long, "é", "è", "", "è"])
  different = each(299, 300)
  expect_kept(List.filled_by(300, number => "Ward {number % different}"))
}

test "a name is only found whole and as it's spelled" {
  var names = Names.new()
  for number in 0..300 { names.push("Ward {number}") }
  found = names.find_all(["Ward 299", "Ward", "Ward 2", "ward 2", "Ward 299"])
  expect found.keys() == ["Ward 299", "Ward", "Ward 2", "ward 2"]
  expect found.values() == [299, none, 2, none]
}
