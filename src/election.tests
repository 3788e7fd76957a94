import ./counts
import ./samples

test "counts in which no party qualifies are refused" {
  expect Election.new(counts.parse("precinct,Red\nA,0", 1), samples.dhondt(1, 1)) fails Invalid {
    ..,
  }
}
