test "a jump leaves the generators where that many steps would" (seed: Int) {
  steps = each(0, 1, shortest_leap - 1, shortest_leap, 301)
  var jumped = Generators.new(seed, batches.filled_by(lane => u32(lane))), stepped = copy jumped
  Jump.new(steps).apply(edit jumped)
  for _ in 0..steps { stepped.lone_step() }
  expect jumped == stepped
}
