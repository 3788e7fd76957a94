// The trials' report, and replaying a trial.
import server/scenarios { run_command, write_file }
import ./helpers { output_of, refusal, with_files }
import ./inputs { example_counts, example_rules, one_seat }

const example_report: [u8] = embed "../../example/report.txt"

test "the example gives its report" with scenarios {
  with_files(example_rules, example_counts, () => {
    expect output_of("--error 0.5 --trials 2000").bytes == example_report
  })
}

test "replaying an example gives counts with that example's result" with scenarios {
  with_files(example_rules, example_counts, () => {
    // The example's report shows Green going from 1,849 votes and a seat to 1,839 and none.
    write_file("counts.csv", output_of("--error 0.5 --replay 8"))
    expect output_of("--error 0 --trials 1").contains("Green       1,839   4.97%      0  below")
  })
}

test "a tie in the reported counts is reported, with or without errors" with scenarios {
  with_files(one_seat, "precinct,Red,Blue,Green\nQuay,7,7,7", () => {
    expect output_of("--error 0 --trials 20") == """
      REPORTED RESULT
      1 seat, 21 votes, 1 precinct

      Party  Votes   Share  Seats
      Red        7  33.33%      0  tied for one more
      Blue       7  33.33%      0  tied for one more
      Green      7  33.33%      0  tied for one more

      Unsettled tie: the rules can't decide between Red, Blue and Green for 1 seat.

      TRIALS
      20 trials with seed 1. No seat changed in any of them.
      A tie that the rules can't settle came up in 20 trials (100.00%).

      """
    expect output_of("--error 10 --trials 20").contains("FRAGILE SEATS\nSeat")
  })
}

test "a party below its threshold is marked" with scenarios {
  with_files(
    `{"seats": 50, "divisors": "dhondt", "threshold_percent": 10}`,
    "precinct,Red,Blue\nQuay,91,9",
    () => {
      expect output_of("--error 0 --trials 1")
        .contains("Blue       9   9.00%      0  below its 10% threshold\n")
    },
  )
}

test "a name can't send control characters to the terminal" with scenarios {
  with_files(one_seat, "precinct,R\u{1b}ed,B\u{1b}lue\nQu\u{1b}ay,7,7", () => {
    expect not output_of("--error 50 --trials 20").contains("\u{1b}")
    expect not output_of("--error 50 --plan 1").contains("\u{1b}")
  })
}

test "a replay with too many votes is printed, but refused when it's read back" with scenarios {
  with_files(one_seat, "precinct,Large,Small\nNorth,1999999990,1", () => {
    replay = output_of("--error 100 --replay 40")
    expect replay == "precinct,Large,Small\nNorth,3280959208,1\n"
    write_file("counts.csv", replay)
    expect run_command("rules.json counts.csv --error 0") == refusal(
      1,
      "counts.csv: line 2: the votes for Large must be a whole number from 0 to 2,000,000,000, not \"3280959208\"",
    )
  })
}
