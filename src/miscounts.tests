import ./counts_file

// Draws with 4,096 evenly spaced values, and counts how often each result comes up.
fn histogram(count: Count, rate: ErrorRate) -> List<(Int, Int)> {
  spread = Spread.new(count, rate)
  var seen = Map<Int, Int>()
  for step in 0..4096 { seen.increment(spread.draw(u32((step << 20) + (1 << 19)))) }
  seen.map((drawn, times) => (drawn, times))
}

test histogram {
  100, 0   => [(100, 4096)]
  0, 100   => [(0, 4096)]
  100, 1   => [(99, 1365), (100, 1366), (101, 1365)]
  100, 0.5 => [(99, 1024), (100, 2048), (101, 1024)]
  100, 1.5 => [(98, 512), (99, 1024), (100, 1024), (101, 1024), (102, 512)]
  1, 1     => [(0, 40), (1, 4016), (2, 40)]
}

test "the variance is that of the draws" {
  count = each(0, 30, 100, 1234)
  rate: ErrorRate = each(0, 1, 1.5)
  squares = histogram(count, rate).sum(((drawn, times)) => (drawn - count).pow(2) * times)
  expected = error_variance(count, rate)
  expect (F64(squares) / 4096.0 - expected).abs() <= expected / 500.0
}

test "the extreme draws are the largest errors, down and up" {
  count = each(1_000, 123_457, 2_000_000_000)
  rate: ErrorRate = each(0.0001, 0.3, 50, 100)
  spread = Spread.new(count, rate)
  expect spread.draw(0) == count - largest_error(count, rate)
  expect spread.draw(u32.max_value()) == count + largest_error(count, rate)
}

test "any count and rate can be drawn from" (count: Count, rate: ErrorRate, bits: u32) {
  expect 0 <= Spread.new(count, rate).draw(bits) <= 2 * count
}

test "the generator gives xoshiro128+'s numbers" {
  var generator = Generator { a: 1, b: 2, c: 3, d: 4 }
  expect List.filled_by(5, _ => generator.next()) == [5, 12_295, 25_178_119, 27_286_542, 39_879_690]
}

const two_precincts = "precinct,Red,Blue,error_percent\nMill,9000,8000,\nQuay,7000,6000,"

test "a trial depends on its seed and number" {
  reported = counts_file.parse(two_precincts, 10)
  first = Miscounts.new(reported, 1).trial(1)
  expect Miscounts.new(reported, 1).trial(1) == first
  expect Miscounts.new(reported, 1).trial(2) != first
  expect Miscounts.new(reported, 2).trial(1) != first
}

test "a trial's totals are those of its counts" {
  reported = counts_file.parse(two_precincts, 10)
  miscounts = Miscounts.new(reported, 1)
  expect miscounts.trial(3).totals == miscounts.votes(3).map(column => Votes(column.sum()))
}

test "marking one precinct as exact leaves the others' errors alone" {
  before = Miscounts.new(counts_file.parse(two_precincts, 10), 1).votes(1)
  after = Miscounts.new(counts_file.parse(two_precincts + "0", 10), 1).votes(1)
  expect after == [[before[0][0], 7000], [before[1][0], 6000]]
}
