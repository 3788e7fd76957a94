import ./counts_file
import ./samples { dhondt }

test "counts in which no party qualifies are refused" {
  expect Election.new(counts_file.parse("precinct,Red\nA,0", 1), dhondt(1, 1)) fails Invalid { .. }
}
