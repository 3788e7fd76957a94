fn expect_plain_bits(generators: Generators, edit plain: [Generator]) {
  bits = generators.bits()
  for lane in 0..batches.width {
    expect Int(bits[lane / row_width][lane % row_width]) + (1 << 31) == plain[lane].next()
  }
}

test "each lane gives the plain generator's bits" (seed: Int, first_trial: u16) {
  trials = batches.filled_by(lane => u32(first_trial) + u32(lane * lane))
  var generators = Generators.new(seed, trials)
  var plain = List.filled_by(batches.width, lane => Generator.new(seed, batches.at(trials, lane)))
  for _ in 0..3 {
    expect_plain_bits(generators, edit plain)
    generators.even_step()
    expect_plain_bits(generators, edit plain)
    generators.odd_step()
    expect_plain_bits(generators, edit plain)
    generators.lone_step()
  }
}
