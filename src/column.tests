import random

test "a column gives back what was pushed, however many kinds and blocks it has" {
  var rng = random.new(1), column = Column.new(), visited = List<Kind>()
  largest = each(3, 200, 1_000_000)
  pushed = List.filled_by(
    each(1, block_size, 2 * block_size + 900),
    _ => Kind.new(rng.below(largest), if rng.chance(0.5) { 1 } else { 2.5 }),
  )

  for kind in pushed { column.push(kind) }
  column.each((precinct, number) => {
    expect precinct == visited.size
    visited.push(column.kinds[number])
  })

  expect visited == pushed
  expect List.filled_by(pushed.size, precinct => column.at(precinct)) == pushed
  expect column.total == pushed.sum(kind => kind.count())
  expect column.kinds.size <= 2 * largest
}
