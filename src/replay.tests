import ./counts_file
import ./replay

test "it writes other counts for the same parties and precincts" {
  counts =
    counts_file.parse("Red,precinct,Blue,error_percent\n1,\"Mill, East\",2,5\n3,Quay,4,5\n", none)
  expect replay.write(counts, [[10, 30], [20, 40]])
    == "precinct,Red,Blue\n\"Mill, East\",10,20\nQuay,30,40\n"
}
