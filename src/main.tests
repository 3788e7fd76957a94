// These tests run the real main on a simulated machine.
import server/scenarios { CommandResult, run_command, start_command, write_file }

const example_rules: [u8] = embed "../example/rules.json"
const example_counts: [u8] = embed "../example/counts.csv"
const example_report: [u8] = embed "../example/report.txt"

fn with_files(rules: [u8], counts: [u8], scene: fn()) {
  scenarios.run(main, autostart: false, () => {
    write_file("rules.json", rules)
    write_file("counts.csv", counts)
    scene()
  })
}

// Returns what a successful run prints.
fn output_of(options: Str) -> Text {
  run = run_command("rules.json counts.csv {options}")
  expect run.exit_code == 0 and run.stderr == ""
  run.stdout
}

const one_seat = `{"seats": 1, "divisors": "dhondt"}`

test "the example gives its report" with scenarios {
  with_files(example_rules, example_counts, () => {
    expect output_of("--error 0.5 --trials 2000").bytes == example_report
  })
}

test "replaying an example gives counts with that example's result" with scenarios {
  with_files(example_rules, example_counts, () => {
    // The example's report shows Green going from 1,849 votes and a seat to 1,839 and none.
    write_file("counts.csv", output_of("--error 0.5 --replay 8"))
    expect output_of("--error 0 --trials 1").contains("Green       1,839   4.97%      0  below")
  })
}

test "--seed chooses the errors, for the trials and for a replay" with scenarios {
  with_files(example_rules, example_counts, () => {
    seed = each(-1, 0, 2, Int.max_value())
    reported = counts.parse(example_counts.utf8() else panic("it's text"), 0.5)
    drawn = reported.csv_with(Miscounts.new(reported, seed).votes(8))
    expect output_of("--error 0.5 --seed {seed} --replay 8") == drawn
    expect output_of("--error 0.5 --seed {seed} --trials 9").contains("9 trials with seed {seed}.")
  })
}

test "--precincts is how many are listed for a close call" with scenarios {
  rows = List.filled_by(8, name => "{name},50,50\n").join("")
  with_files(one_seat, "precinct,Red,Blue\n{rows}", () => {
    most = each(1, 7, 8, Int.max_value())
    lines = output_of("--error 10 --trials 1 --precincts {most}").lines().map(line => Text(line))
    expect lines.count(line => line.ends_with("12.50%  50 ±5  50 ±5")) == min(most, 8)
    expect lines.any(line => line.starts_with("The other ")) == (most < 8)
  })
}

test "a tie in the reported counts is reported, with or without errors" with scenarios {
  with_files(one_seat, "precinct,Red,Blue,Green\nQuay,7,7,7", () => {
    expect output_of("--error 0 --trials 20") == """
      REPORTED RESULT
      1 seat, 21 votes, 1 precinct

      Party  Votes   Share  Seats
      Red        7  33.33%      0  tied for one more
      Blue       7  33.33%      0  tied for one more
      Green      7  33.33%      0  tied for one more

      Unsettled tie: the rules can't decide between Red, Blue and Green for 1 seat.

      TRIALS
      20 trials with seed 1. No seat changed in any of them.
      A tie that the rules can't settle came up in 20 trials (100.00%).

      """
    expect output_of("--error 10 --trials 20").contains("FRAGILE SEATS\nSeat")
  })
}

test "a party below its threshold is marked" with scenarios {
  with_files(
    `{"seats": 50, "divisors": "dhondt", "threshold_percent": 10}`,
    "precinct,Red,Blue\nQuay,91,9",
    () => {
      expect output_of("--error 0 --trials 1")
        .contains("Blue       9   9.00%      0  below its 10% threshold\n")
    },
  )
}

test "a name can't send control characters to the terminal" with scenarios {
  with_files(one_seat, "precinct,R\u{1b}ed,B\u{1b}lue\nQu\u{1b}ay,7,7", () => {
    expect not output_of("--error 50 --trials 20").contains("\u{1b}")
  })
}

fn refusal(exit_code: u8, message: Str) -> CommandResult {
  CommandResult { exit_code, stderr: "seatstress: {message}\n" }
}

test "each failure has its message and exit code" with scenarios {
  with_files(one_seat, "precinct,Red\nQuay,0", () => {
    write_file("bad.json", "\{}")
    expect run_command("rules.json counts.csv")
      == refusal(1, "counts.csv: line 2: no error rate: give --error, or an error_percent")
    expect run_command("bad.json counts.csv --error 1")
      == refusal(1, "bad.json: \"seats\": is needed")
    expect run_command("rules.json counts.csv --error 1")
      == refusal(1, "no party qualifies for a seat, so there's no result to test")
    expect run_command("rules.json x --error 1") == refusal(2, "\"x\": no such file or folder")
    expect run_command("rules.json counts.csv --error 101").exit_code == 2
    expect run_command("rules.json counts.csv --error 1 --trials 0").exit_code == 2
    expect run_command("--help").stdout.contains("usage")
  })
}

test "a reader that goes away ends the tool with 141" with scenarios {
  with_files(one_seat, "precinct,Red\nQuay,1", () => {
    process = start_command("rules.json counts.csv --error 0 --trials 1")
    process.close_output()
    expect process.wait_for_exit(1m) == 141
  })
}
