// The command's options and exit codes. Its other tests are in command/, by subject.
import server/scenarios { run_command, start_command, write_file }
import ./command/helpers { output_of, refusal, with_files }
import ./command/inputs { example_counts, example_rules, one_seat, two_seats }

test "--seed chooses the errors, for the trials and for a replay" with scenarios {
  with_files(example_rules, example_counts, () => {
    seed = each(-1, 0, 2, Int.max_value())
    reported = counts_file.parse(example_counts.utf8() else panic("it's text"), 0.5)
    drawn = replay.write(reported, Miscounts.new(reported, seed).votes(8))
    expect output_of("--error 0.5 --seed {seed} --replay 8") == drawn
    expect output_of("--error 0.5 --seed {seed} --trials 9").contains("9 trials with seed {seed}.")
  })
}

test "--precincts is how many are listed for a close call" with scenarios {
  rows = List.filled_by(8, name => "{name},50,50\n").join("")
  with_files(one_seat, "precinct,Red,Blue\n{rows}", () => {
    most = each(1, 7, 8, Int.max_value())
    lines = output_of("--error 10 --trials 1 --precincts {most}").lines().map(line => Text(line))
    expect lines.count(line => line.ends_with("12.50%  50 ±5  50 ±5")) == min(most, 8)
    expect lines.any(line => line.starts_with("The other ")) == (most < 8)
  })
}

test "each failure has its message and exit code" with scenarios {
  with_files(one_seat, "precinct,Red\nQuay,0", () => {
    write_file("bad.json", "\{}")
    expect run_command("rules.json counts.csv")
      == refusal(1, "counts.csv: line 2: no error rate: give --error, or an error_percent")
    expect run_command("bad.json counts.csv --error 1")
      == refusal(1, "bad.json: \"seats\": is needed")
    expect run_command("rules.json counts.csv --error 1")
      == refusal(1, "no party qualifies for a seat, so there's no result to test")
    expect run_command("rules.json x --error 1") == refusal(2, "\"x\": no such file or folder")
    expect run_command("rules.json counts.csv --error 101").exit_code == 2
    expect run_command("rules.json counts.csv --error 1 --trials 0").exit_code == 2
    expect run_command("--help").stdout.contains("usage")
  })
}

test "--error is needed if even one precinct has no rate of its own" with scenarios {
  with_files(two_seats, "precinct,Red,Blue,error_percent\nNorth,200,100,1\nSouth,50,60,\n", () => {
    expect run_command("rules.json counts.csv")
      == refusal(1, "counts.csv: line 3: no error rate: give --error, or an error_percent")
  })
}

test "the rules have to spell a party as the counts do" with scenarios {
  rules = `{"seats": 2, "divisors": "dhondt", "tie_order": ["Red", "blue"]}`
  with_files(rules, "precinct,Red,Blue\nNorth,200,100\n", () => {
    expect run_command("rules.json counts.csv --error 1")
      == refusal(1, `rules.json: tie_order leaves out "Blue"`)
  })
}

test "a reader that goes away ends the tool with 141" with scenarios {
  with_files(one_seat, "precinct,Red\nQuay,1", () => {
    process = start_command("rules.json counts.csv --error 0 --trials 1")
    process.close_output()
    expect process.wait_for_exit(1m) == 141
  })
}
